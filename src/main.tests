// These tests run the real server beside an empty database, on a simulated network and clock.
import json
import keys { FakeKeys }
import server/db { Schema }
import server/scenarios { Reply, TestClient, anonymous, as_user }
import server/test_db

with scenarios

// The test database accepts any client, so its password is empty.
with Keys, KeyChecks = FakeKeys.with_keys([("DATABASE_URL", "".bytes)])

fn with_server(scene: fn()) {
  admin = ["ADMIN_NAME=chief", "ADMIN_PASSWORD=the password of chief"]
  test_db.run(main, database.Migrations.steps, settings: admin, scene)
}

fn login_of(name: Str) -> Text {
  json.object().put("name", name).put("password", "the password of {name}").finish()
}

fn log_in(name: Str) -> TestClient {
  as_user(name).with_login(anonymous().post("/login", login_of(name)))
}

fn named(name: Str) -> Text { json.object().put("name", name).finish() }

fn created_id(reply: Reply) -> Int {
  expect reply.status() == 201
  reply.int_at("id")
}

// ## Routers

test "an engineer adds routers, each with its own name" {
  with_server(() => {
    chief = log_in("chief")
    id = created_id(chief.post("/routers", named("Studio")))
    expect chief.post("/routers", named("Studio")).text_at("code") == "name_taken"
    expect chief.post("/routers", named("")).status() == 400
    listed = chief.get("/routers")
    expect listed.int_at("items.size") == 1 and listed.int_at("items.0.id") == id
    expect anonymous().post("/routers", named("Master")).status() == 401
    expect anonymous().get("/routers").status() == 401
  })
}
