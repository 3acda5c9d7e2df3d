// Engineers' accounts, panels' keys, and who may call each route.
import server/scenarios { TestClient, anonymous, as_user }
import /src/main { with_server }
import /src/sample_plant { by_source }
import ./helpers/requests {
  add_key, add_panel, log_in, login_of, named, revoke, rule, send_pairs, send_take, with_key,
}
import ./helpers/sample_station { Station, with_station }
import ./helpers/saved_rows { crosspoints }

with main

// ## Engineers

test "only the admin adds and removes engineers" {
  with_server(() => {
    chief = log_in("chief")
    id = chief.post("/engineers", login_of("ann")).text_at("id")
    ann = log_in("ann")
    expect ann.post("/routers", named("Studio")).status() == 201
    expect ann.post("/engineers", login_of("bo")).status() == 403
    expect ann.get("/engineers").status() == 403
    expect ann.delete("/engineers/{id}").status() == 403

    first = chief.get("/engineers?limit=1")
    expect first.text_at("items.0.name") == "chief"
    expect chief.get("/engineers?after={first.text_at("next")}").text_at("items.0.id") == id
    expect chief.delete("/engineers/{first.text_at("items.0.id")}").status() == 403

    expect chief.delete("/engineers/{id}").status() == 204
    expect ann.get("/routers").status() == 401
    expect anonymous().post("/login", login_of("ann")).status() == 401
  })
}

test "a session ends at a new password, or on logging out" {
  with_server(() => {
    chief = log_in("chief")
    guess = `{"password": "just a guess", "new_password": "a much better one"}`
    expect chief.post("/password", guess).status() == 403

    change = `{"password": "the password of chief", "new_password": "a much better one"}`
    renewed = as_user("chief").with_login(chief.post("/password", change))
    expect chief.get("/routers").status() == 401 and renewed.get("/routers").status() == 200
    expect anonymous().post("/login", login_of("chief")).status() == 401

    expect renewed.post("/logout", "").status() == 204
    expect renewed.get("/routers").status() == 401
  })
}

// ## Panels

test "a panel signs in with its key until that's revoked" {
  with_server(() => {
    chief = log_in("chief")
    id = add_panel(chief, "Studio 1")
    other_id = add_panel(chief, "Studio 2")
    expect chief.post("/panels", named("Studio 1")).text_at("code") == "name_taken"
    expect chief.get("/panels").int_at("items.size") == 2
    expect add_key(chief, id, "just a guess").status() == 403
    expect add_key(chief, 99).status() == 404

    (first, second) = (add_key(chief, id), add_key(chief, id))
    panel = with_key("panel", first)
    expect panel.get("/routers").status() == 200

    listed = chief.get("/panels/{id}/keys")
    expect listed.int_at("items.size") == 2 and not listed.contains(first.text_at("key"))

    expect chief.delete("/panels/{other_id}/keys/{first.text_at("id")}").status() == 404
    revoke(chief, id, first)
    expect panel.get("/routers").status() == 401
    expect with_key("panel", second).get("/routers").status() == 200
  })
}

test "a panel's key outlasts the engineer who made it" {
  with_server(() => {
    chief = log_in("chief")
    ann_id = chief.post("/engineers", login_of("ann")).text_at("id")
    id = add_panel(chief, "Studio 1")
    panel = with_key("panel", add_key(log_in("ann"), id, "the password of ann"))
    expect chief.delete("/engineers/{ann_id}").status() == 204
    expect panel.get("/routers").status() == 200

    // So the admin can find it, to replace it.
    expect chief.get("/panels/{id}/keys").text_at("items.0.creator") == ann_id
  })
}

// ## Who may call what

test "only an engineer reviews and edits, and only a panel routes" {
  with_station(station => {
    Station { chief, panel, camera, monitor, .. } = station
    (own, tie) = ("/panels/{station.panel_id}", station.add_tie("TL 1"))
    for caller in [
      panel,
      anonymous(),
      as_user("forger").with_header("authorization", "Bearer [REDACTED]"),
    ] {
      for path in [
        "/log",
        "/hold-log",
        "/tie-lines",
        "/panels",
        "/engineers",
        "{own}/rules",
        "{own}/keys",
      ] {
        expect caller.get(path).status() == 401
      }

      for path in [
        "/routers",
        "/routers/{station.studio}/ports",
        "/tie-lines",
        "/panels",
        "/engineers",
        "{own}/rules",
        "{own}/keys",
      ] {
        expect caller.post(path, named("X")).status() == 401
      }

      expect caller.put("{own}/rules/{station.rule_id}", rule("Open", "false")).status() == 401
      expect caller.put("/ports/{station.program}", `{"name": "X", "attributes": {}}`).status()
        == 401
      for path in [
        "{own}/rules/{station.rule_id}",
        "/tie-lines/{tie.id}",
        "{own}/keys/1",
        "/engineers/1",
      ] {
        expect caller.delete(path).status() == 401
      }
    }

    revoke(chief, station.panel_id, station.key)
    for caller in [chief, panel, anonymous()] {
      expect send_pairs(caller, [(camera, monitor)]).status() == 401
      expect send_take(caller, by_source(camera, monitor)).status() == 401
    }

    expect crosspoints() == []
  })
}

// A route that's added later counts as an engineer's, until it's listed here.
test "every route turns away each kind of caller that it isn't for" {
  with_station(station => {
    for_anyone = ["POST /login", "GET /healthz"]
    for_panels = ["POST /takes", "POST /salvos"]
    for_both = [
      "GET /routers",
      "GET /routers/:id/ports",
      "GET /routers/:id/crosspoints",
      "GET /holds",
      "POST /releases",
    ]

    routes = scenarios.served_routes()
    expect routes.has(("GET", "/log"))
    for (method, pattern) in routes {
      route = "{method} {pattern}"
      if for_anyone.has(route) { continue }
      var refused: List<TestClient> = [anonymous()]
      if for_panels.has(route) {
        refused.push(station.chief)
      } else if not for_both.has(route) {
        refused.push(station.panel)
      }

      for caller in refused {
        for path in scenarios.fill_in_path(pattern, ["1"]) {
          expect (route, caller.call(method, path, "").status()) == (route, 401)
        }
      }
    }
  })
}
