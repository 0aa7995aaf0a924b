// What the database refuses. These go around the routes, as a route with a mistake in it might.
import json
import server/scenarios { wait }
import /src/main { with_server, with_server_in_zone }
import ./steps {
  add_dog, add_food, add_prescription, add_staple, deliver, donate, feed, foster, manager, order,
  put_diet, refusal_of, restricted_to, send_bag, skip_days,
}

with scenarios

// Adds a meal to the animal's latest handout.
fn refusal_of_meal(animal_id: Int, on_day: Str, food_ids: [Int]) -> Text {
  items = food_ids.map(id => json.object().put("food_id", id).put("grams", 50).finish())
  portions = json.object().raw("items", "[{items.join(",")}]").finish()
  refusal_of("""
    insert into meal (animal_id, day, handout_id, food_id, is_abrupt, portions)
    select {animal_id}, {on_day}::text::date, max(id), {food_ids[0]}, false, {portions}::text::jsonb
    from handout where animal_id = {animal_id}
    """)
}

test "the database refuses a meal with any food that a restricted diet doesn't name" {
  with_server(() => {
    (kibble, chunks, renal) = (add_food("Kibble"), add_food("Chunks"), add_prescription("Renal"))
    (_, fay) = (donate(kibble, 500), add_dog("Fay", diet: restricted_to([kibble, renal])))
    expect feed(fay, [(kibble, 100)]).status() == 201

    expect refusal_of_meal(fay, "2027-03-02", [kibble, chunks]).contains("meal_is_approved")
    expect refusal_of_meal(fay, "2027-03-02", [kibble, renal]) == "saved"
    expect refusal_of("update meal set food_id = {chunks}").contains("meal_is_final")
  })
}

test "the database refuses a diet that leaves unapproved meals at a foster home" {
  with_server(() => {
    (kibble, renal) = (add_food("Kibble"), add_prescription("Renal"))
    rex = foster(add_dog("Rex", diet: restricted_to([renal])))
    expect send_bag(rex, donate(renal, 300)).int_at("meals.size") == 3
    expect refusal_of("update animal set approved_food_ids = array[{kibble}::bigint]")
      .contains("sent_meals_stay_approved")
    expect refusal_of("update animal set approved_food_ids = array[{renal}::bigint]") == "saved"

    // Meals that have been eaten stay on record.
    skip_days(3)
    expect put_diet(manager(), rex, restricted_to([kibble])).status() == 200
  })
}

test "a diet can change after the day's feeding in a zone that's a day ahead of UTC" {
  with_server_in_zone("LINT-14", () => {
    wait(2h)
    kibble = add_food("Kibble")
    (_, rex) = (donate(kibble, 500), add_dog("Rex"))
    expect feed(rex, [(kibble, 100)]).text_at("meals.0.day") == "2027-03-02"
    expect put_diet(manager(), rex, restricted_to([])).status() == 200
  })
}

test "the database refuses a second meal for a day, and a bag below zero" {
  with_server(() => {
    kibble = add_food("Kibble")
    (_, rex) = (donate(kibble, 500), add_dog("Rex"))
    expect feed(rex, [(kibble, 100)]).status() == 201
    expect refusal_of_meal(rex, "2027-03-01", [kibble]) == "it already exists"
    expect refusal_of("update bag set grams_left = grams_left - 401") == "a value is invalid"
    expect refusal_of("update bag set grams_left = grams_left - 400") == "saved"
  })
}

test "the database refuses a delivery that's too large, or isn't matched by its bags" {
  with_server(() => {
    id = order(add_staple("Kibble"), 2)
    expect deliver(manager(), id, 1).status() == 201
    expect refusal_of("update food_order set bags_to_come = 2") == "a value is invalid"
    expect refusal_of("update food_order set bags_delivered = 2, bags_to_come = 0")
      .contains("delivered_bags_are_stocked")
    expect refusal_of("""
      insert into bag (food_id, order_id, received_on, grams_received, grams_left, expires_on)
      select food_id, order_id, received_on, grams_received, grams_left, expires_on from bag
      """)
      .contains("delivered_bags_are_stocked")
  })
}
