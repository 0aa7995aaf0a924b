// These tests run the real server beside an empty database, on a simulated network and clock. The
// clock starts on 2027-03-01.
import json { Json }
import tasks
import server/db { Schema }
import server/scenarios { Reply, TestClient, anonymous, as_user, day, kill, start, wait }
import server/test_db
import ./scenes/model { Model, Refused }
import ./scenes/steps {
  ShownMeal, add_dog, add_food, add_prescription, add_staple, add_worker, correct_food, date,
  deliver, donate, feed, foster, grams_left, grams_to_buy, lines_to_order, listed_bags,
  listed_grams, manager, meals_on_record, menus_of, open_bag, order, ordinary, plan_of, post_food,
  put_diet, recount, redate, refusal_of, restricted_to, rex_with_donated, send_bag, send_days,
  sheet, skip_days, undo,
}

with scenarios

pub const admin_token: Str = "the admin's token for tests"

pub fn with_server(scene: fn()) { run_server([], scene) }

pub fn with_server_in_zone(zone_name: Str, scene: fn()) { run_server(["TZ={zone_name}"], scene) }

fn run_server(more: [Str], scene: fn()) {
  token: Text = "ADMIN_TOKEN={admin_token}"
  test_db.run(main, database.Migrations.steps, settings: [token[..]] + more, scene)
}

// ## A bag that was recorded as the wrong food

fn shown_bag(id: Int) -> Text { manager().get("/bags/{id}").body }

// A bag's reply as it would be with another food, and all else the same.
fn with_food(shown: Str, from: Int, to: Int) -> Text {
  shown.replace("\"food_id\":{from},", "\"food_id\":{to},")
}

test "a worker corrects a bag's food, and it keeps its id, donor, grams and dates" {
  with_server(() => {
    (ann, lamb, chicken) = (add_worker("ann"), add_food("Lamb"), add_food("Chicken"))
    body = json.object().put("food_id", lamb).put("grams", 1000).put("donor", "The Lees")
    before =
      ann.post("/bags", body.put("opened_on", date(-5)).put("expires_on", date(100)).finish())

    after = ann.patch("/bags/1", `{"food_id":2}`)
    expect after.body == with_food(before.body, lamb, chicken)
    expect after.text_at("donor") == "The Lees" and after.text_at("last_good_day") == date(37)
    expect ann.get("/bags?food_id={chicken}").json_at("items") == "[{after.body}]"
    expect listed_bags(lamb) == []
  })
}

test "a sealed, open, empty or expired bag can be corrected to any listed food" {
  with_server(() => {
    (lamb, renal) = (add_food("Lamb"), add_prescription("Renal"))
    tuna = post_food(manager(), "Tuna", "cat").int_at("id")
    (sealed, opened, empty) = (donate(lamb, 500), donate(lamb, 500), donate(lamb, 500))
    open_bag(opened)
    recount(empty, 0)

    for id in [sealed, opened, empty, donate(lamb, 500, date(-1))] {
      before = shown_bag(id)
      for food_id in [renal, tuna, lamb] {
        expect correct_food(id, food_id).int_at("food_id") == food_id
        expect shown_bag(id) == with_food(before, lamb, food_id)
      }
    }
  })
}

test "the sheet weighs a corrected bag as the right food" {
  with_server(() => {
    (lamb, chicken) = (add_food("Lamb"), post_food(manager(), "Chicken", "dog", 5000).int_at("id"))
    (id, _) = (donate(lamb, 2800), add_dog("Rex"))
    expect sheet().json_at("animals.0.meal.portions") == `[{"food_id":1,"food":"Lamb","grams":100}]`

    expect correct_food(id, chicken).status() == 200
    expect sheet().json_at("animals.0.meal.portions")
      == `[{"food_id":2,"food":"Chicken","grams":80}]`
    expect manager().get("/sheet.txt").body.ends_with("1    Chicken  80 g  open it\n")
  })
}

test "the plan changes over to a corrected bag" {
  with_server(() => {
    (lamb, chicken) = (add_food("Lamb"), add_food("Chicken"))
    (_, larger, rex) = (donate(lamb, 1000), donate(lamb, 3000), add_dog("Rex", on: lamb))
    expect menus_of(rex) == "1 x28"

    expect correct_food(larger, chicken).status() == 200
    expect menus_of(rex) == "1 x6, 1+2 x6, 2 x16"
    expect not manager().get("/plan").contains("abrupt")
  })
}

test "a feeding from a corrected bag stays as it is, and undoing it refills the bag" {
  with_server(() => {
    (lamb, chicken) = (add_food("Lamb"), add_food("Chicken"))
    (id, rex) = (donate(lamb, 3000), add_dog("Rex", on: lamb))
    fed = feed(rex, [(lamb, 100)])
    expect correct_food(id, chicken).int_at("grams_left") == 2900
    expect manager().get("/animals/{rex}/handouts").json_at("items") == "[{fed.body}]"
    expect manager().get("/plan").json_at("animals.0.changes")
      == `[{"day":"2027-03-02","from":1,"to":2,"abrupt":"not_enough_food"}]`

    expect undo(fed).status() == 204 and grams_left(id) == 3000
    expect listed_bags(lamb) == [] and listed_bags(chicken) == [id]
  })
}

test "both lists make up for a bag that turns out to be cat food" {
  with_server(() => {
    kibble = rex_with_donated(1000)
    (larger, tuna) = (donate(1, 1800), post_food(manager(), "Tuna", "cat").int_at("id"))
    before = manager().get("/shopping-list")
    expect before.json_at("must_buy") == "[]" and before.json_at("for_gradual_changes") == "[]"
    expect lines_to_order() == []

    expect correct_food(larger, tuna).status() == 200
    after = manager().get("/shopping-list")
    expect (after.int_at("must_buy.size"), after.int_at("must_buy.0.food_id")) == (1, 1)
    expect grams_to_buy() == 1800 and lines_to_order() == [(kibble, 2, date(4))]
  })
}

test "a corrected bag from an order still counts as delivered" {
  with_server(() => {
    (kibble, chicken) = (add_staple("Kibble"), add_food("Chicken"))
    id = order(kibble, 2)
    expect correct_food(deliver(manager(), id, 2).int_at("bag_ids.0"), chicken).status() == 200
    expect listed_grams(kibble) == [1000] and listed_grams(chicken) == [1000]
    expect manager().get("/orders").int_at("items.size") == 0

    refused = deliver(manager(), id, 1)
    expect refused.status() == 409 and refused.text_at("code") == "too_many"
  })
}

test "a bag's food, grams and date are corrected together, or not at all" {
  with_server(() => {
    (lamb, chicken) = (add_food("Lamb"), add_food("Chicken"))
    id = donate(lamb, 1000)
    before = shown_bag(id)

    refused = manager().patch("/bags/{id}", `{"food_id":99,"grams_left":600}`)
    expect refused.status() == 422 and refused.text_at("code") == "unknown_food"
    expect manager().patch("/bags/{id}", `{"food_id":2,"grams_left":-1}`).status() == 400
    expect correct_food(id + 1, chicken).status() == 404 and shown_bag(id) == before
    expect correct_food(id, lamb).body == before and shown_bag(id) == before

    body = json.object().put("food_id", chicken).put("grams_left", 600).put("expires_on", date(20))
    after = manager().patch("/bags/{id}", body.finish())
    expect (after.int_at("food_id"), after.int_at("grams_left")) == (chicken, 600)
    expect after.text_at("last_good_day") == date(20) and shown_bag(id) == after.body
  })
}

test "a sent bag stops counting once it's another food, and correcting it back restores nothing" {
  right_food = each(2, 3, 4, 5)
  with_server(() => {
    (lamb, chicken, _) = (add_food("Lamb"), add_food("Chicken"), add_food("Unapproved"))
    _ = (add_prescription("Renal"), post_food(manager(), "Tuna", "cat"))
    id = donate(lamb, 2000)
    fay = foster(add_dog("Fay", on: lamb, diet: restricted_to([lamb, chicken])))
    expect send_bag(fay, id).status() == 201
    skip_days(2)
    expect correct_food(id, lamb).status() == 200 and menus_of(fay) == "covered x18, no_food x10"

    for food_id in [right_food, lamb] {
      expect correct_food(id, food_id).int_at("grams_left") == 0
      expect menus_of(fay) == "no_food x28" and meals_on_record(fay) == 2
      expect sheet().text_at("fosters.0.food_due_on") == date(2) and grams_to_buy() == 2800
    }
  })
}

// Rex's first shipment is two days of kibble, six mixed days and two days of chunks. His second is
// three days from another bag of chunks. Fay has five days from that other bag.
test "after any bag's food is corrected on any day, a supply counts up to its first wrong meal" {
  (days_on, bag_id) = (each(0, 3, 7, 8, 10), each(1, 2))
  with_server(() => {
    (kibble, chunks, chicken) = (add_food("Kibble"), add_food("Chunks"), add_food("Chicken"))
    _ = (donate(kibble, 530), donate(chunks, 9000))
    (rex, fay) = (foster(add_dog("Rex", on: kibble)), foster(add_dog("Fay", on: chunks)))
    expect send_days(rex, 10).int_at("meals.2.changeover.day") == 1
    other = donate(chunks, 800)
    expect send_bag(rex, other, 300).status() == 201 and send_bag(fay, other).status() == 201
    skip_days(days_on)
    expect correct_food(bag_id, chicken).status() == 200

    (first_use, last_use) = if bag_id == 1 { (0, 7) } else { (2, 9) }
    for_rex = if days_on <= last_use { max(days_on, first_use) } else { 13 }
    expect (meals_on_record(rex), meals_on_record(fay)) == (for_rex, 5)
  })
}

test "a sent bag that's recalled as its food is corrected stops counting" {
  with_server(() => {
    (lamb, chicken) = (add_food("Lamb"), add_food("Chicken"))
    (id, rex) = (donate(lamb, 2000), foster(add_dog("Rex")))
    expect send_bag(rex, id).status() == 201
    body = json.object().put("food_id", chicken).put("expires_on", date(-1)).finish()
    expect manager().patch("/bags/{id}", body).status() == 200 and meals_on_record(rex) == 0
  })
}

test "a shipment that never left can be undone, and sent again as the right food" {
  with_server(() => {
    (lamb, chicken) = (add_food("Lamb"), post_food(manager(), "Chicken", "dog", 5000).int_at("id"))
    (id, rex) = (donate(lamb, 2000), foster(add_dog("Rex")))
    sent = send_bag(rex, id)
    expect correct_food(id, chicken).status() == 200
    expect undo(sent).status() == 204 and grams_left(id) == 2000
    expect send_bag(rex, id).int_at("meals.size") == 25
  })
}

// Handing food out takes longer, so it only wins with a head start.
test "a bag that's corrected as it's fed and sent loses no gram, and leaves no wrong meal counted" {
  head_start = 10ms * each(0..=20)
  with_server(() => {
    (lamb, renal) = (add_food("Lamb"), add_prescription("Renal"))
    (id, rex, bo) = (donate(lamb, 1000), foster(add_dog("Rex")), add_dog("Bo"))
    replies = tasks.map_index(3, at => match at {
      0 => send_bag(rex, id, 500)
      1 => feed(bo, [(lamb, 100)])
      else => {
        _ = tasks.sleep(head_start)
        correct_food(id, renal)
      }
    })

    (was_sent, was_fed) = (replies[0].status() == 201, replies[1].status() == 201)
    expect was_sent or replies[0].text_at("code") == "not_approved"
    expect was_fed or replies[1].text_at("code") == "not_enough_food"
    expect replies[2].status() == 200 and listed_bags(lamb) == [] and listed_bags(renal) == [id]
    expect grams_left(id)
      == 1000 - (if was_sent { 500 } else { 0 }) - (if was_fed { 100 } else { 0 })
    expect meals_on_record(rex) == 0
  })
}

// This runs many times, with crashes, lost replies and a failing database.
test "after any failure, a correction is saved whole or not at all" {
  set_time_limit(5m)
  with_server(() => {
    (lamb, chicken) = (add_food("Lamb"), add_food("Chicken"))
    (id, rex) = (donate(lamb, 1000), foster(add_dog("Rex")))
    expect send_bag(rex, id, 300).status() == 201
    reply = simulate(() => manager().patch("/bags/{id}", `{"food_id":2,"grams_left":600}`))

    saved = (manager().get("/bags/{id}").int_at("food_id"), grams_left(id), meals_on_record(rex))
    expect saved == (chicken, 600, 0) or (saved == (lamb, 700, 3) and reply.end != :status(200))
  })
}

// ## What the database refuses
// These go around the routes, as a route with a mistake in it might.

// Adds a meal to the animal's latest handout.
fn refusal_of_meal(animal_id: Int, on_day: Str, food_ids: [Int]) -> Text {
  items = food_ids.map(id => json.object().put("food_id", id).put("grams", 50).finish())
  portions = json.object().raw("items", "[{items.join(",")}]").finish()
  refusal_of("""
    insert into meal (animal_id, day, handout_id, food_id, is_abrupt, portions)
    select {animal_id}, {on_day}::text::date, max(id), {food_ids[0]}, false, {portions}::text::jsonb
    from handout where animal_id = {animal_id}
    """)
}

test "the database refuses a meal with any food that a restricted diet doesn't name" {
  with_server(() => {
    (kibble, chunks, renal) = (add_food("Kibble"), add_food("Chunks"), add_prescription("Renal"))
    (_, fay) = (donate(kibble, 500), add_dog("Fay", diet: restricted_to([kibble, renal])))
    expect feed(fay, [(kibble, 100)]).status() == 201

    expect refusal_of_meal(fay, "2027-03-02", [kibble, chunks]).contains("meal_is_approved")
    expect refusal_of_meal(fay, "2027-03-02", [kibble, renal]) == "saved"
    expect refusal_of("update meal set food_id = {chunks}").contains("meal_is_final")
  })
}

test "the database refuses a diet that leaves unapproved meals at a foster home" {
  with_server(() => {
    (kibble, renal) = (add_food("Kibble"), add_prescription("Renal"))
    rex = foster(add_dog("Rex", diet: restricted_to([renal])))
    expect send_bag(rex, donate(renal, 300)).int_at("meals.size") == 3
    expect refusal_of("update animal set approved_food_ids = array[{kibble}::bigint]")
      .contains("sent_meals_stay_approved")
    expect refusal_of("update animal set approved_food_ids = array[{renal}::bigint]") == "saved"

    // Meals that have been eaten stay on record.
    skip_days(3)
    expect put_diet(manager(), rex, restricted_to([kibble])).status() == 200
  })
}

test "a diet can change after the day's feeding in a zone that's a day ahead of UTC" {
  with_server_in_zone("LINT-14", () => {
    wait(2h)
    kibble = add_food("Kibble")
    (_, rex) = (donate(kibble, 500), add_dog("Rex"))
    expect feed(rex, [(kibble, 100)]).text_at("meals.0.day") == "2027-03-02"
    expect put_diet(manager(), rex, restricted_to([])).status() == 200
  })
}

test "the database refuses a second meal for a day, and a bag below zero" {
  with_server(() => {
    kibble = add_food("Kibble")
    (_, rex) = (donate(kibble, 500), add_dog("Rex"))
    expect feed(rex, [(kibble, 100)]).status() == 201
    expect refusal_of_meal(rex, "2027-03-01", [kibble]) == "it already exists"
    expect refusal_of("update bag set grams_left = grams_left - 401") == "a value is invalid"
    expect refusal_of("update bag set grams_left = grams_left - 400") == "saved"
  })
}

test "the database refuses a delivery that's too large, or isn't matched by its bags" {
  with_server(() => {
    id = order(add_staple("Kibble"), 2)
    expect deliver(manager(), id, 1).status() == 201
    expect refusal_of("update food_order set bags_to_come = 2") == "a value is invalid"
    expect refusal_of("update food_order set bags_delivered = 2, bags_to_come = 0")
      .contains("delivered_bags_are_stocked")
    expect refusal_of("""
      insert into bag (food_id, order_id, received_on, grams_received, grams_left, expires_on)
      select food_id, order_id, received_on, grams_received, grams_left, expires_on from bag
      """)
      .contains("delivered_bags_are_stocked")
  })
}

// ## Against a plain model

type DogId = Int where 1 <= it <= 2
type FoodId = Int where 1 <= it <= 3
type Fifties = Int where 1 <= it <= 12
type FewDays = Int where 0 <= it <= 3

// There's no food 4.
type MaybeListed = Int where 1 <= it <= 4

// Picks a bag or a handout, counting back from the newest.
type Back = Int where 0 <= it <= 4

// A dog that eats 100 g a day gets one food, or the first mix of a changeover to the next food.
type Bowl = single(FoodId) | mixed(FoodId)

type Action =
  | donate(FoodId, Fifties, FewDays?)
  | open(Back)
  | recount(Back, Fifties?)
  | redate(Back, FewDays?)
  | recall(FoodId)
  | correct_food(Back, MaybeListed, Fifties?, FewDays?)
  | feed(DogId, Bowl)
  | feed_late(DogId, Bowl, FewDays)
  | place(DogId)
  | send_days(DogId, Fifties)
  | send_bag(DogId, Back, Fifties?)
  | bring_back(DogId)
  | set_diet(DogId, List<FoodId>?)
  | undo(Back)
  | next_day
  | skip_fortnights(FewDays)

type Actions = List<Action> where 10 <= it.size <= 40

test "the records agree with a plain model, so each gram leaves once and returns at most once" (
  actions: Actions,
) {
  set_time_limit(5m)
  with_server(() => {
    _ = (add_food("Kibble"), add_food("Chunks"), add_prescription("Renal"))
    _ = (add_dog("Rex", on: 1), add_dog("Fay", on: 1))
    var expected = Model { dogs: [model.Dog {}, model.Dog {}] }, handout_ids = List<Int>()

    // There's food, a foster home and a missed day to begin with, so that few actions are refused.
    opening: List<Action> = [
      :donate(3, 8, none),
      :donate(2, 12, none),
      :donate(2, 12, none),
      :donate(1, 12, none),
      :place(1),
      :next_day,
    ]
    for action in opening + actions {
      act(edit expected, edit handout_ids, action)
      expect_same_bags(expected)
      for dog_id in 1..=2 { expect_same_handouts(expected, dog_id) }
      expect_plans_follow(expected)
    }

    for food_id in 1..=3 { recall_on_both(edit expected, food_id) }
  })
}

// Takes the action on both. `handout_ids` includes those that have been undone.
fn act(edit expected: Model, edit handout_ids: List<Int>, action: Action) {
  today = expected.today
  match action {
    :donate(food_id, fifties, keeps) => {
      (grams, expires_on) = (fifties * 50, today + (keeps.map(days => days * 3) else 300))
      id = donate(food_id, grams, date(expires_on))
      expected.bags.push(model.Bag { id, food_id, grams, received_on: today, expires_on })
    }
    :open(back) => {
      id = expected.bag_id(back)
      open_bag(id)
      expected.open(id, today)
    }
    :recount(back, fifties) => {
      (id, grams) = (expected.bag_id(back), (fifties else 0) * 50)
      recount(id, grams)
      expected.recount(id, grams)
    }
    :redate(back, keeps) => {
      (id, expires_on) = (expected.bag_id(back), today + (keeps.map(days => days * 2 - 1) else 300))
      redate(id, expires_on)
      expected.redate(id, expires_on)
    }
    :recall(food_id) => recall_on_both(edit expected, food_id)
    :correct_food(back, food_id, fifties, keeps) => {
      (grams, expires_on) = (fifties.map(n => n * 50), keeps.map(days => today + days * 2 - 1))
      correct_both(edit expected, expected.bag_id(back), food_id, grams, expires_on)
    }
    :feed(dog_id, bowl) => handout_ids.extend(feed_both(edit expected, dog_id, bowl, today))
    :feed_late(dog_id, bowl, days) => {
      handout_ids.extend(feed_both(edit expected, dog_id, bowl, today - 1 - days))
    }
    :place(dog_id) => expected.dogs[foster(dog_id) - 1].is_fostered = true
    :send_days(dog_id, days) => {
      planned = plan_of(dog_id).map(each => each.portions)
      handout_ids.extend(hand_out(edit expected, send_days(dog_id, days), today, before => {
        before.planned_days(dog_id, planned, days)
      }))
    }
    :send_bag(dog_id, back, fifties) => {
      bag_id = expected.bag_id(back)
      handout_ids.extend(send_bag_on_both(edit expected, dog_id, bag_id, fifties.map(n => n * 50)))
    }
    :bring_back(dog_id) => {
      expect manager().delete("/animals/{dog_id}/foster").status() == 200
      expected.bring_back(dog_id)
    }
    :set_diet(dog_id, food_ids) => {
      approved = food_ids.map(ids => ids.map(id => Int(id)))
      diet = approved.map(ids => restricted_to(ids)) else copy ordinary
      expect put_diet(manager(), dog_id, diet).status() == 200
      expected.set_diet(dog_id, approved)
    }
    :undo(back) => if not handout_ids.is_empty() {
      id = handout_ids[handout_ids.size - 1 - back % handout_ids.size]
      reply = manager().delete("/handouts/{id}")
      expected.undo(id) catch refused {
        expect (if reply.status() == 404 { "not_found" } else { reply.text_at("code") })
          == refused.code
        return
      }

      expect reply.status() == 204
    }
    :next_day => expected.skip(1)
    :skip_fortnights(count) => expected.skip(count * 14)
  }
}

fn Model.bag_id(self, back: Back) -> Int { @bags.size - back % @bags.size }

fn Model.skip(edit self, days: Int) {
  skip_days(days)
  @today += days
}

// This does as staff would, and knows only of the bags that the server lists.
fn recall_on_both(edit expected: Model, food_id: Int) {
  for id in listed_bags(food_id) {
    redate(id, expected.today - 1)
    expected.redate(id, expected.today - 1)
  }

  sent = expected.handouts.values().filter(each => each.is_sent).flat_map(each => each.meals)
  to_come = sent.filter(meal => meal.day >= expected.today).flat_map(meal => meal.portions)
  planned = (plan_of(1) + plan_of(2)).flat_map(shown => shown.portions)
  expect (to_come + planned).all(each => each.food_id != food_id)
}

fn correct_both(edit expected: Model, bag_id: Int, food_id: Int, grams: Int?, expires_on: Int?) {
  var body = json.object().put("food_id", food_id)
  if grams is some(counted) { body = body.put("grams_left", counted) }
  if expires_on is some(days_on) { body = body.put("expires_on", date(days_on)) }
  reply = manager().patch("/bags/{bag_id}", body.finish())

  expected.correct_food(bag_id, food_id) catch refused {
    expect reply.text_at("code") == refused.code
    return
  }

  expect reply.status() == 200
  if grams is some(counted) { expected.recount(bag_id, counted) }
  if expires_on is some(days_on) { expected.redate(bag_id, days_on) }
}

// Returns the handout's id, unless the model says that it's refused.
fn hand_out(
  edit expected: Model,
  reply: Reply,
  opened_on: Int?,
  predict: fn(Model) -> model.Handout fails Refused,
) -> List<Int> {
  handout = predict(expected) catch refused {
    expect reply.text_at("code") == refused.code
    return []
  }

  expected.record(reply.int_at("id"), handout, opened_on)
  [reply.int_at("id")]
}

fn feed_both(edit expected: Model, dog_id: Int, bowl: Bowl, on_day: Int) -> List<Int> {
  given: List<(Int, Int)> = match bowl {
    :single(food_id) => [(food_id, 100)]
    :mixed(food_id) => [(food_id, 75), (food_id % 3 + 1, 25)]
  }

  portions = given.map(((food_id, grams)) => model.Portion { food_id, grams })
  hand_out(edit expected, feed(dog_id, given, date(on_day)), on_day, before => {
    before.feeding(dog_id, model.Meal { day: on_day, portions })
  })
}

fn send_bag_on_both(edit expected: Model, dog_id: Int, bag_id: Int, part: Int?) -> List<Int> {
  bag = copy expected.bags[bag_id - 1]
  other_id = 3 - dog_id
  others_plan = plan_of(other_id)
  reply = send_bag(dog_id, bag_id, part)

  is_other_restricted = expected.dogs[other_id - 1].approved is not none
  if is_other_restricted {
    expect unfed_days(plan_of(other_id)) <= unfed_days(others_plan)
  }

  // The model has no planner, so the other dog's diet or changeover has to justify this refusal.
  // core/shipment.tests says exactly when it's due.
  if reply.status() == 409 and reply.text_at("code") == "reserved" {
    expect expected.bag_to_send(dog_id, bag_id, part) succeeds
    is_in_changeover = others_plan.first_where(each => each.status != "covered") is some(next)
      and next.portions.size == 2
      and next.portions.any(each => each.food_id == bag.food_id)
    expect is_other_restricted or is_in_changeover
    return []
  }

  opened_on = if (part else bag.grams) == bag.grams { none } else { expected.today }
  hand_out(edit expected, reply, opened_on, before => before.bag_to_send(dog_id, bag_id, part))
}

fn unfed_days(days: [ShownMeal]) -> Int { days[..28].count(each => each.status == "no_food") }

fn expect_same_bags(expected: Model) {
  stored = test_db.rows("select grams_left, opened_on, food_id, expires_on from bag order by id")
  expect stored.map(row => (row[0], row[1]))
    == expected.bags.map(bag => (some("{bag.grams}"), bag.opened_on.map(opened => date(opened))))
  expect stored.map(row => (row[2], row[3]))
    == expected.bags.map(bag => (some("{bag.food_id}"), some(date(bag.expires_on))))
  expect listed_bags() == expected.listed_bags()
}

fn expect_same_handouts(expected: Model, dog_id: Int) {
  shown = json.parse(manager().get("/animals/{dog_id}/handouts").body).at("items").items().list()
  ids = expected.handouts.keys().filter(id => expected.handouts[id].dog_id == dog_id).reversed()
  expect shown.map(each => each.at("id").int()) == ids

  for at, id in ids {
    handout = expected.handouts[id]
    draws =
      shown[at].at("bags").items().map(each => (each.at("bag_id").int(), each.at("grams").int()))
    expect draws == handout.draws.map(each => (each.bag_id, each.grams))

    meals = shown[at].at("meals").items().map(each => {
      (each.at("day").text(), each.at("portions").decode<List<model.Portion>>())
    })

    expect meals == handout.meals.map(each => (date(each.day), each.portions))

    // Whatever led here, no foster home is counted on to feed what's no longer approved, or what
    // will have spoiled.
    sent_from = handout.draws.map(each => expected.bags[each.bag_id - 1])
    for each in handout.meals {
      if handout.is_sent and each.day >= expected.today {
        expect each.portions.all(portion => expected.dogs[dog_id - 1].may_eat(portion.food_id))
        expect each.portions.all(portion => {
          sent_from.any(bag => bag.food_id == portion.food_id and each.day <= bag.last_good_day())
        })
      }
    }
  }
}

// The plans go by the same records: the days that are covered, the diets and the unexpired grams.
fn expect_plans_follow(expected: Model) {
  var planned = List<(Int, model.Portion)>()
  for dog_id in 1..=2 {
    for days_on, shown in plan_of(dog_id) {
      on_day = expected.today + days_on
      expect (shown.status == "covered") == expected.meal_days(dog_id).has(on_day)
      expect shown.portions.all(each => expected.dogs[dog_id - 1].may_eat(each.food_id))
      for portion in shown.portions { planned.push((on_day, portion)) }
    }
  }

  for (from_day, first) in planned {
    later = planned.filter(((on_day, each)) => on_day >= from_day and each.food_id == first.food_id)
    good =
      expected.bags.filter(bag => bag.food_id == first.food_id and bag.last_good_day() >= from_day)
    expect later.sum(((_, each)) => each.grams) <= good.sum(bag => bag.grams)
  }
}
