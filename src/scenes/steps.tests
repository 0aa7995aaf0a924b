// What the scenes share: the steps that staff take, and ways to read the replies. A step that takes
// no client is the manager's. A helper that only one file needs is in that file.
import json { Json }
import sql
import time { Date }
import server/db
import server/scenarios { Reply, TestClient, as_user, day, kill, start, wait }
import server/test_db
import /src/main { admin_token }
import ./model

// ## Days

// The simulated clock starts on this day, which is day 0.
const first_day = Date { year: 2027, month: 3, day: 1 }

pub fn date(days_on: Int) -> Text { "{Date.from_day_number(first_day.day_number() + days_on)}" }

// Time passes quickest while the server is off.
pub fn skip_days(count: Int) {
  kill()
  wait(day * count)
  start([])
}

// ## Accounts

pub fn with_token(name: Str, token: Str) -> TestClient {
  as_user(name).with_header("authorization", "Bearer {token}")
}

pub fn manager() -> TestClient { with_token("manager", admin_token) }

pub fn add_account(name: Str, role: Str) -> Int {
  manager()
    .post("/accounts", json.object().put("name", name).put("role", role).finish())
    .int_at("id")
}

pub fn with_new_token(name: Str, id: Int) -> TestClient {
  with_token(name, manager().post("/accounts/{id}/token", "").text_at("token"))
}

pub fn add_worker(name: Str) -> TestClient { with_new_token(name, add_account(name, "worker")) }

// ## Foods

pub fn post_food(
  client: TestClient,
  name: Str,
  species: Str = "dog",
  kcal_per_kg: Int = 4000,
) -> Reply {
  body = json.object().put("name", name).put("species", species).put("kcal_per_kg", kcal_per_kg)
  client.post("/foods", body.finish())
}

pub fn add_food(name: Str) -> Int { post_food(manager(), name).int_at("id") }

pub fn add_prescription(name: Str) -> Int {
  body = json.object().put("name", name).put("species", "dog").put("kcal_per_kg", 4000)
  manager().post("/foods", body.put("is_prescription", true).finish()).int_at("id")
}

pub fn put_staple(
  client: TestClient,
  food_id: Int,
  bag_grams: Int = 1000,
  price: Int = 500,
  delivery_days: Int = 3,
) -> Reply {
  body = json.object().put("bag_grams", bag_grams).put("price", price)
  client.put("/foods/{food_id}/staple", body.put("delivery_days", delivery_days).finish())
}

pub fn add_staple(
  name: Str,
  bag_grams: Int = 1000,
  price: Int = 500,
  delivery_days: Int = 3,
) -> Int {
  put_staple(manager(), add_food(name), bag_grams, price, delivery_days).int_at("id")
}

// ## Bags

pub fn post_bag(
  client: TestClient,
  food_id: Int,
  grams: Int,
  expires_on: Str = "2028-01-01",
) -> Reply {
  body = json.object().put("food_id", food_id).put("grams", grams).put("expires_on", expires_on)
  client.post("/bags", body.finish())
}

pub fn donate(food_id: Int, grams: Int, expires_on: Str = "2028-01-01") -> Int {
  post_bag(manager(), food_id, grams, expires_on).int_at("id")
}

pub fn grams_left(bag_id: Int) -> Int { manager().get("/bags/{bag_id}").int_at("grams_left") }

pub fn listed_bags(food_id: Int? = none) -> List<Int> {
  path = food_id.map(id => "/bags?food_id={id}") else "/bags"
  json.parse(manager().get(path).body).at("items").items().map(each => each.at("id").int())
}

// What's left in each of a food's listed bags. That's 0 for one that's at a foster home.
pub fn listed_grams(food_id: Int) -> List<Int> {
  listed = json.parse(manager().get("/bags?food_id={food_id}").body)
  listed.at("items").items().map(each => each.at("grams_left").int())
}

pub fn recount(bag_id: Int, grams: Int) {
  body = json.object().put("grams_left", grams).finish()
  expect manager().patch("/bags/{bag_id}", body).status() == 200
}

pub fn open_bag(bag_id: Int) {
  expect manager().post("/bags/{bag_id}/open", "").status() == 200
}

pub fn redate(bag_id: Int, days_on: Int) {
  body = json.object().put("expires_on", date(days_on)).finish()
  expect manager().patch("/bags/{bag_id}", body).status() == 200
}

pub fn correct_food(bag_id: Int, food_id: Int) -> Reply {
  manager().patch("/bags/{bag_id}", json.object().put("food_id", food_id).finish())
}

// ## Animals

pub const ordinary: Str = `{"type":"ordinary"}`

pub fn restricted_to(food_ids: [Int]) -> Text {
  json.object().put("type", "restricted").put("approved_food_ids", food_ids).finish()
}

// The dog eats 100 g a day of a food from `add_food`.
pub fn post_dog(name: Str, on: Int? = none, diet: Str = ordinary) -> Reply {
  var body = json.object().put("name", name).put("species", "dog").put("kcal_per_day", 400)
  if on is some(food_id) { body = body.put("arrival_food_id", food_id) }
  manager().post("/animals", body.raw("diet", diet).finish())
}

pub fn add_dog(name: Str, on: Int? = none, diet: Str = ordinary) -> Int {
  post_dog(name, on, diet).int_at("id")
}

// Both are on the food, and Rex may eat no other.
pub fn add_rex_and_otto(on: Int) -> (Int, Int) {
  (add_dog("Rex", on, restricted_to([on])), add_dog("Otto", on))
}

pub fn put_diet(client: TestClient, id: Int, diet: Str) -> Reply {
  client.put("/animals/{id}/diet", json.object().raw("diet", diet).finish())
}

// ## Handouts

// Each portion is a food and its grams.
pub fn feed(id: Int, portions: [(Int, Int)], on_day: Str? = none) -> Reply {
  listed = portions.map(
    ((food_id, grams)) => json.object().put("food_id", food_id).put("grams", grams).finish()
  )
  var body = json.object().raw("portions", "[{listed.join(",")}]")
  if on_day is some(text) { body = body.put("day", text) }
  manager().post("/animals/{id}/feedings", body.finish())
}

pub fn foster(id: Int, home: Str = "The Lees") -> Int {
  manager().put("/animals/{id}/foster", json.object().put("home", home).finish()).int_at("id")
}

pub fn send_days(id: Int, days: Int) -> Reply {
  manager().post("/animals/{id}/foster/days", json.object().put("days", days).finish())
}

pub fn send_bag(id: Int, bag_id: Int, part: Int? = none) -> Reply {
  var body = json.object().put("bag_id", bag_id)
  if part is some(grams) { body = body.put("grams", grams) }
  manager().post("/animals/{id}/foster/bags", body.finish())
}

pub fn undo(handout: Reply) -> Reply { manager().delete("/handouts/{handout.int_at("id")}") }

pub fn meals_on_record(dog_id: Int) -> Int {
  shown = json.parse(manager().get("/animals/{dog_id}/handouts").body)
  shown.at("items").items().map(each => each.at("meals").items().count()).sum()
}

// ## Sheets and plans

pub fn sheet() -> Reply { manager().get("/sheet") }

pub fn sheet_lines() -> List<Text> {
  printed = sheet()
  List.filled_by(printed.int_at("animals.size"), at => printed.json_at("animals.{at}"))
}

// Records the bowl that an animal's line on a sheet has.
pub fn feed_as_listed(line: Str) -> Reply {
  listed = json.parse(line)
  portions = listed.at("meal").decode<ShownMeal>().portions
  feed(listed.at("animal_id").int(), portions.map(each => (each.food_id, each.grams)))
}

// Nobody in the kennels goes unfed on these days, or changes abruptly.
pub fn follow_sheets(days: Int) {
  for _ in 0..days {
    for line in sheet_lines() {
      expect feed_as_listed(line).json_at("meals.0.is_abrupt") == "false"
    }

    skip_days(1)
  }
}

pub data ShownMeal is Json { status: Text, portions: List<model.Portion> }

pub fn plan_of(dog_id: Int) -> List<ShownMeal> {
  shown = json.parse(manager().get("/animals/{dog_id}/plan").body)
  shown.at("days").items().map(each => each.at("meal").decode<ShownMeal>())
}

// An animal's whole plan as runs of days, such as "covered x1, 2+1 x5, 1 x20, no_food x2". A meal
// is given as its foods' ids, with the old food first.
pub fn menus_of(dog_id: Int) -> Text {
  words = plan_of(dog_id).map(shown => {
    expect shown.portions.is_empty() == (shown.status != "to_feed")
    if shown.portions.is_empty() { return copy shown.status }
    shown.portions.map(each => "{each.food_id}").join("+")
  })

  words.chunks_by(word => copy word).map(run => "{run[0]} x{run.size}").join(", ")
}

// ## Buying

// Rex is dog 1, and is on this much of a donated food, which is food 1. Returns a staple.
pub fn rex_with_donated(grams: Int) -> Int {
  donated = add_food("Donated")
  _ = (donate(donated, grams), add_dog("Rex", on: donated))
  add_staple("Kibble")
}

pub fn grams_to_buy() -> Int { manager().get("/shopping-list").int_at("must_buy.0.grams") }

// Each is a food, its grams and the first day that it's short.
pub fn must_buy() -> List<(Int, Int, Text)> {
  json.parse(manager().get("/shopping-list").body).at("must_buy").items().map(each => {
    (each.at("food_id").int(), each.at("grams").int(), each.at("short_from").text())
  })
}

pub fn order_list() -> Reply { manager().get("/order-list") }

// Each line is a food, its bags and the day to order it by.
pub fn lines_to_order() -> List<(Int, Int, Text)> {
  list = order_list()
  List.filled_by(
    list.int_at("lines.size"),
    n => (
      list.int_at("lines.{n}.food_id"),
      list.int_at("lines.{n}.bags"),
      list.text_at("lines.{n}.order_by"),
    ),
  )
}

pub fn post_order(client: TestClient, food_id: Int, bags: Int, due_on: Int? = none) -> Reply {
  var body = json.object().put("food_id", food_id).put("bags", bags)
  if due_on is some(days_on) { body = body.put("due_on", date(days_on)) }
  client.post("/orders", body.finish())
}

pub fn order(food_id: Int, bags: Int, due_on: Int? = none) -> Int {
  post_order(manager(), food_id, bags, due_on).int_at("id")
}

pub fn move_order(client: TestClient, id: Int, due_on: Int) -> Reply {
  client.patch("/orders/{id}", json.object().put("due_on", date(due_on)).finish())
}

pub fn deliver(client: TestClient, id: Int, bags: Int) -> Reply {
  body = json.object().put("bags", bags).put("expires_on", date(365))
  client.post("/orders/{id}/deliveries", body.finish())
}

// ## Going around the routes

// Runs a statement on the scene's database. Returns why it was refused, or else "saved".
pub fn refusal_of(statement: sql.Statement) -> Text {
  with db.Pool = db.new_pool(), db.Db = test_db.of_scene() {
    db.transaction(tx => tx.execute(statement)) catch e { return "{e}" }
  }

  "saved"
}
