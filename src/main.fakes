// Runs the real server beside an empty database, on a simulated network and clock. A file of tests
// that calls these begins with `with main`.
import keys { FakeKeys }
import sql
import server/db { Schema }
import server/scenarios
import server/test_db

with scenarios

// The test database accepts any client, so its password is empty.
with Keys, KeyChecks = FakeKeys.with_keys([("DATABASE_URL", "".bytes)])

const admin: List<Text> = ["ADMIN_NAME=chief", "ADMIN_PASSWORD=the password of chief"]

pub fn with_server(scene: fn()) {
  test_db.run(main, database.Migrations.steps, settings: admin, scene)
}

// The server finds a database that has had only the first migrations, and then these inserts.
pub fn with_older_database(migrations: Int, inserts: Sql, scene: fn()) {
  older = database.Migrations.steps[..migrations]
  test_db.run(main, older, settings: admin, inserts: [inserts], scene)
}
