// How a scene runs the real server: beside an empty database, on a simulated network and clock. The
// scenes are in scenes/, and the steps that they share are in scenes/steps.tests.
import server/db { Schema }
import server/test_db

pub const admin_token: Str = "the admin's token for tests"

pub fn with_server(scene: fn()) { run_server([], scene) }

pub fn with_server_in_zone(zone_name: Str, scene: fn()) { run_server(["TZ={zone_name}"], scene) }

fn run_server(more_settings: [Str], scene: fn()) {
  token: Text = "ADMIN_TOKEN={admin_token}"
  test_db.run(main, database.Migrations.steps, settings: [token[..]] + more_settings, scene)
}
