// Starts the real server beside a database, on a simulated network and clock. The tests that do so
// are the scenes in src/scenes, which has a file for each topic.
import keys { FakeKeys }
import sql
import server/db { Schema }
import server/test_db

pub const admin_token: Str = "the admin's token for tests"

// The test database accepts any client, so its password is empty.
pub fn server_keys() -> FakeKeys {
  FakeKeys.with_keys([("DATABASE_URL", "".bytes), ("ADMIN_TOKEN", admin_token.bytes)])
}

pub fn with_server(scene: fn()) { test_db.run(main, database.Migrations.steps, scene) }

// The builds that the scenes upgrade from. Each is named for the first migration that it lacked.
pub table OlderBuild          | migrations: Size {
  before_record_foreign_fuel  | 10
  before_record_foreign_share | 19
  before_record_reported_step | 26
  before_record_intakes       | 30
}

// Starts the server on a database in which `build` left these rows.
pub fn with_upgrade(build: OlderBuild, rows: Sql, scene: fn()) {
  test_db.run(main, database.Migrations.steps[..build.migrations], inserts: [rows], scene)
}
