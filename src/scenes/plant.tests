// Engineers' edits to routers and ports.
import json
import server/scenarios { anonymous }
import /src/main { with_server }
import ./helpers/requests { add_panel, add_port, add_router, created_id, log_in, named, rule }

with main

test "an engineer adds routers, each with its own name" {
  with_server(() => {
    chief = log_in("chief")
    id = add_router(chief, "Studio")
    expect chief.post("/routers", named("Studio")).text_at("code") == "name_taken"
    expect chief.post("/routers", named("")).status() == 400
    listed = chief.get("/routers")
    expect listed.int_at("items.size") == 1 and listed.int_at("items.0.id") == id
    expect anonymous().post("/routers", named("Master")).status() == 401
    expect anonymous().get("/routers").status() == 401
  })
}

test "a port has a name of its own, and attributes that an engineer can replace" {
  with_server(() => {
    chief = log_in("chief")
    studio = add_router(chief, "Studio")
    id = created_id(
      add_port(chief, studio, "source", "VTR", `{"hd": true, "tracks": 8, "category": "tape"}`)
    )
    expect chief.get("/routers/{studio}/ports").json_at("items.0.attributes")
      == `{"hd":true,"tracks":8,"category":"tape"}`

    expect add_port(chief, studio, "source", "VTR", `{}`).text_at("code") == "name_taken"
    expect add_port(chief, studio, "destination", "VTR", `{}`).status() == 201
    expect add_port(chief, studio, "source", "CAM", `{}`).status() == 201
    expect add_port(chief, 99, "source", "CAM", `{}`).status() == 404
    expect chief.get("/routers/99/ports").status() == 404

    expect chief.put("/ports/{id}", `{"name": "VTR 1", "attributes": {"hd": false}}`).status()
      == 200
    expect chief.get("/routers/{studio}/ports").json_at("items.0.attributes") == `{"hd":false}`
    expect chief.put("/ports/{id}", `{"name": "CAM", "attributes": {}}`).text_at("code")
      == "name_taken"
    expect chief.put("/ports/{id}", named("VTR 2")).status() == 400
    expect chief.put("/ports/99", `{"name": "CAM", "attributes": {}}`).status() == 404
  })
}

test "an attribute that no rule could name or compare is refused" {
  with_server(() => {
    chief = log_in("chief")
    studio = add_router(chief, "Studio")
    refused: List<Str> = [
      `{"name": "x"}`,
      `{"a.b": 1}`,
      `{"a": null}`,
      `{"a": 1.5}`,
      `{"a": [1]}`,
      `{"a": "\u0000"}`,
    ]
    for attributes in refused {
      expect add_port(chief, studio, "source", "CAM", attributes).status() == 400
    }
  })
}

test "a name, an attribute or a rule is accepted up to its limit, and no further" {
  with_server(() => {
    chief = log_in("chief")
    studio = add_router(chief, "Studio")
    rules = "/panels/{add_panel(chief, "Studio 1")}/rules"
    for (extra, status) in [(1, 400), (0, 201)] {
      text = "é".repeat(100 + extra)
      many = Map.of_pairs(List.filled_by(32 + extra, i => ("a{i}", i)))
      expect add_port(chief, studio, "source", text, `{}`).status() == status
      expect add_port(chief, studio, "source", "A", json.object().put("a", text).finish()).status()
        == status
      expect add_port(chief, studio, "source", "B", json.encode(many)).status() == status
      expect chief.post(rules, rule("Long", "true".pad_end(1_000 + extra))).status() == status
    }
  })
}
