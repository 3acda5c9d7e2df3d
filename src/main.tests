// These tests run the real server beside an empty database, on a simulated network and clock.
import json
import keys { FakeKeys }
import server/db { Schema }
import server/scenarios { Reply, TestClient, anonymous, as_user }
import server/test_db

with scenarios

// The test database accepts any client, so its password is empty.
with Keys, KeyChecks = FakeKeys.with_keys([("DATABASE_URL", "".bytes)])

fn with_server(scene: fn()) {
  admin = ["ADMIN_NAME=chief", "ADMIN_PASSWORD=the password of chief"]
  test_db.run(main, database.Migrations.steps, settings: admin, scene)
}

fn login_of(name: Str) -> Text {
  json.object().put("name", name).put("password", "the password of {name}").finish()
}

fn log_in(name: Str) -> TestClient {
  as_user(name).with_login(anonymous().post("/login", login_of(name)))
}

fn named(name: Str) -> Text { json.object().put("name", name).finish() }

fn created_id(reply: Reply) -> Int {
  expect reply.status() == 201
  reply.int_at("id")
}

// ## Routers

test "an engineer adds routers, each with its own name" {
  with_server(() => {
    chief = log_in("chief")
    id = created_id(chief.post("/routers", named("Studio")))
    expect chief.post("/routers", named("Studio")).text_at("code") == "name_taken"
    expect chief.post("/routers", named("")).status() == 400
    listed = chief.get("/routers")
    expect listed.int_at("items.size") == 1 and listed.int_at("items.0.id") == id
    expect anonymous().post("/routers", named("Master")).status() == 401
    expect anonymous().get("/routers").status() == 401
  })
}

// ## Engineers

test "only the admin adds and removes engineers" {
  with_server(() => {
    chief = log_in("chief")
    id = chief.post("/engineers", login_of("ann")).text_at("id")
    ann = log_in("ann")
    expect ann.post("/routers", named("Studio")).status() == 201
    expect ann.post("/engineers", login_of("bo")).status() == 403
    expect ann.get("/engineers").status() == 403
    expect ann.delete("/engineers/{id}").status() == 403

    first = chief.get("/engineers?limit=1")
    expect first.text_at("items.0.name") == "chief"
    expect chief.get("/engineers?after={first.text_at("next")}").text_at("items.0.id") == id
    expect chief.delete("/engineers/{first.text_at("items.0.id")}").status() == 403

    expect chief.delete("/engineers/{id}").status() == 204
    expect ann.get("/routers").status() == 401
    expect anonymous().post("/login", login_of("ann")).status() == 401
  })
}

test "a session ends at a new password, or on logging out" {
  with_server(() => {
    chief = log_in("chief")
    guess = `{"password": "just a guess", "new_password": "a much better one"}`
    expect chief.post("/password", guess).status() == 403

    change = `{"password": "the password of chief", "new_password": "a much better one"}`
    renewed = as_user("chief").with_login(chief.post("/password", change))
    expect chief.get("/routers").status() == 401 and renewed.get("/routers").status() == 200
    expect anonymous().post("/login", login_of("chief")).status() == 401

    expect renewed.post("/logout", "").status() == 204
    expect renewed.get("/routers").status() == 401
  })
}
