// These tests run the real server beside an empty database, on a simulated network and clock. The
// clock starts on 2027-03-01.
import json
import keys { FakeKeys }
import server/db { Schema }
import server/scenarios { Reply, TestClient, anonymous, as_user }
import server/test_db

with scenarios

const admin_token: Str = "the admin's token for tests"

// The test database accepts any client, so its password is empty.
with Keys, KeyChecks =
  FakeKeys.with_keys([("DATABASE_URL", "".bytes), ("ADMIN_TOKEN", admin_token.bytes)])

fn with_server(scene: fn()) { test_db.run(main, database.Migrations.steps, scene) }

// ## Accounts

fn with_token(name: Str, token: Str) -> TestClient {
  as_user(name).with_header("authorization", "Bearer {token}")
}

fn manager() -> TestClient { with_token("manager", admin_token) }

fn add_worker(name: Str) -> TestClient {
  body = json.object().put("name", name).put("role", "worker").finish()
  id = manager().post("/accounts", body).int_at("id")
  with_token(name, manager().post("/accounts/{id}/token", "").text_at("token"))
}

test "only the manager hands out tokens, and a new token ends the last one" {
  with_server(() => {
    ann = add_worker("ann")
    expect post_food(ann, "Kibble").status() == 201
    expect post_food(anonymous(), "Chunks").status() == 401
    expect ann.post("/accounts/2/token", "").status() == 403
    expect manager().post("/accounts/2/token", "").status() == 201
    expect post_food(ann, "Chunks").status() == 401
  })
}

// ## Foods

fn post_food(
  client: TestClient,
  name: Str,
  species: Str = "dog",
  kcal_per_kg: Int = 4000,
) -> Reply {
  body = json.object().put("name", name).put("species", species).put("kcal_per_kg", kcal_per_kg)
  client.post("/foods", body.finish())
}

test "a food is listed once for each species, with a believable energy" {
  with_server(() => {
    expect post_food(manager(), "Kibble").int_at("kcal_per_kg") == 4000
    expect post_food(manager(), "Kibble").text_at("code") == "name_taken"
    expect post_food(manager(), "Kibble", "cat").status() == 201
    expect post_food(manager(), "Kibble", "Cat").status() == 400
    expect post_food(manager(), "Air", kcal_per_kg: 0).status() == 400
  })
}
