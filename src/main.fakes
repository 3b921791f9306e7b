// The tests in scenes/ run the real server beside an empty database, on a simulated network and
// clock, which starts on 2027-03-01. Each file gets the providers below by saying `with main`.
import keys { FakeKeys }
import sql
import server/db { Schema }
import server/scenarios
import server/test_db

with scenarios

pub const admin_token: Str = "the admin's token for tests"

// The test database accepts any client, so its password is empty.
with Keys, KeyChecks =
  FakeKeys.with_keys([("DATABASE_URL", "".bytes), ("ADMIN_TOKEN", admin_token.bytes)])

pub fn with_server(scene: fn()) { test_db.run(main, database.Migrations.steps, scene) }

// Earlier releases, and how many of today's migrations each had.
pub table Release       | steps: Size {
  before_one_token_each | 21  // It lacks store_no_token_for_first_admin, and all that follow.
  before_reversals      | 22  // It lacks allow_reversing, and so statements and corrected prices too.
}

// Starts today's server on a database in which that release had stored those rows.
pub fn with_upgrade(from: Release, stored: [Sql], scene: fn()) {
  test_db.run(main, database.Migrations.steps[..from.steps], inserts: stored, scene)
}
