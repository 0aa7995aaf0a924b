// Correcting a bag that was recorded as the wrong food.
import json
import tasks
import server/scenarios
import /src/main { with_server }
import ./steps {
  add_dog, add_food, add_prescription, add_staple, add_worker, correct_food, date, deliver, donate,
  feed, foster, grams_left, grams_to_buy, lines_to_order, listed_bags, listed_grams, manager,
  meals_on_record, menus_of, open_bag, order, post_food, recount, restricted_to, rex_with_donated,
  send_bag, send_days, sheet, skip_days, undo,
}

with scenarios

fn shown_bag(id: Int) -> Text { manager().get("/bags/{id}").body }

// A bag's reply as it would be with another food, and all else the same.
fn with_food(shown: Str, from: Int, to: Int) -> Text {
  shown.replace("\"food_id\":{from},", "\"food_id\":{to},")
}

test "a worker corrects a bag's food, and it keeps its id, donor, grams and dates" {
  with_server(() => {
    (ann, lamb, chicken) = (add_worker("ann"), add_food("Lamb"), add_food("Chicken"))
    body = json.object().put("food_id", lamb).put("grams", 1000).put("donor", "The Lees")
    before =
      ann.post("/bags", body.put("opened_on", date(-5)).put("expires_on", date(100)).finish())

    after = ann.patch("/bags/1", `{"food_id":2}`)
    expect after.body == with_food(before.body, lamb, chicken)
    expect after.text_at("donor") == "The Lees" and after.text_at("last_good_day") == date(37)
    expect ann.get("/bags?food_id={chicken}").json_at("items") == "[{after.body}]"
    expect listed_bags(lamb) == []
  })
}

test "a sealed, open, empty or expired bag can be corrected to any listed food" {
  with_server(() => {
    (lamb, renal) = (add_food("Lamb"), add_prescription("Renal"))
    tuna = post_food(manager(), "Tuna", "cat").int_at("id")
    (sealed, opened, empty) = (donate(lamb, 500), donate(lamb, 500), donate(lamb, 500))
    open_bag(opened)
    recount(empty, 0)

    for id in [sealed, opened, empty, donate(lamb, 500, date(-1))] {
      before = shown_bag(id)
      for food_id in [renal, tuna, lamb] {
        expect correct_food(id, food_id).int_at("food_id") == food_id
        expect shown_bag(id) == with_food(before, lamb, food_id)
      }
    }
  })
}

test "the sheet weighs a corrected bag as the right food" {
  with_server(() => {
    (lamb, chicken) = (add_food("Lamb"), post_food(manager(), "Chicken", "dog", 5000).int_at("id"))
    (id, _) = (donate(lamb, 2800), add_dog("Rex"))
    expect sheet().json_at("animals.0.meal.portions") == `[{"food_id":1,"food":"Lamb","grams":100}]`

    expect correct_food(id, chicken).status() == 200
    expect sheet().json_at("animals.0.meal.portions")
      == `[{"food_id":2,"food":"Chicken","grams":80}]`
    expect manager().get("/sheet.txt").body.ends_with("1    Chicken  80 g  open it\n")
  })
}

test "the plan changes over to a corrected bag" {
  with_server(() => {
    (lamb, chicken) = (add_food("Lamb"), add_food("Chicken"))
    (_, larger, rex) = (donate(lamb, 1000), donate(lamb, 3000), add_dog("Rex", on: lamb))
    expect menus_of(rex) == "1 x28"

    expect correct_food(larger, chicken).status() == 200
    expect menus_of(rex) == "1 x6, 1+2 x6, 2 x16"
    expect not manager().get("/plan").contains("abrupt")
  })
}

test "a feeding from a corrected bag stays as it is, and undoing it refills the bag" {
  with_server(() => {
    (lamb, chicken) = (add_food("Lamb"), add_food("Chicken"))
    (id, rex) = (donate(lamb, 3000), add_dog("Rex", on: lamb))
    fed = feed(rex, [(lamb, 100)])
    expect correct_food(id, chicken).int_at("grams_left") == 2900
    expect manager().get("/animals/{rex}/handouts").json_at("items") == "[{fed.body}]"
    expect manager().get("/plan").json_at("animals.0.changes")
      == `[{"day":"2027-03-02","from":1,"to":2,"abrupt":"not_enough_food"}]`

    expect undo(fed).status() == 204 and grams_left(id) == 3000
    expect listed_bags(lamb) == [] and listed_bags(chicken) == [id]
  })
}

test "both lists make up for a bag that turns out to be cat food" {
  with_server(() => {
    kibble = rex_with_donated(1000)
    (larger, tuna) = (donate(1, 1800), post_food(manager(), "Tuna", "cat").int_at("id"))
    before = manager().get("/shopping-list")
    expect before.json_at("must_buy") == "[]" and before.json_at("for_gradual_changes") == "[]"
    expect lines_to_order() == []

    expect correct_food(larger, tuna).status() == 200
    after = manager().get("/shopping-list")
    expect (after.int_at("must_buy.size"), after.int_at("must_buy.0.food_id")) == (1, 1)
    expect grams_to_buy() == 1800 and lines_to_order() == [(kibble, 2, date(4))]
  })
}

test "a corrected bag from an order still counts as delivered" {
  with_server(() => {
    (kibble, chicken) = (add_staple("Kibble"), add_food("Chicken"))
    id = order(kibble, 2)
    expect correct_food(deliver(manager(), id, 2).int_at("bag_ids.0"), chicken).status() == 200
    expect listed_grams(kibble) == [1000] and listed_grams(chicken) == [1000]
    expect manager().get("/orders").int_at("items.size") == 0

    refused = deliver(manager(), id, 1)
    expect refused.status() == 409 and refused.text_at("code") == "too_many"
  })
}

test "a bag's food, grams and date are corrected together, or not at all" {
  with_server(() => {
    (lamb, chicken) = (add_food("Lamb"), add_food("Chicken"))
    id = donate(lamb, 1000)
    before = shown_bag(id)

    refused = manager().patch("/bags/{id}", `{"food_id":99,"grams_left":600}`)
    expect refused.status() == 422 and refused.text_at("code") == "unknown_food"
    expect manager().patch("/bags/{id}", `{"food_id":2,"grams_left":-1}`).status() == 400
    expect correct_food(id + 1, chicken).status() == 404 and shown_bag(id) == before
    expect correct_food(id, lamb).body == before and shown_bag(id) == before

    body = json.object().put("food_id", chicken).put("grams_left", 600).put("expires_on", date(20))
    after = manager().patch("/bags/{id}", body.finish())
    expect (after.int_at("food_id"), after.int_at("grams_left")) == (chicken, 600)
    expect after.text_at("last_good_day") == date(20) and shown_bag(id) == after.body
  })
}

test "a sent bag stops counting once it's another food, and correcting it back restores nothing" {
  right_food = each(2, 3, 4, 5)
  with_server(() => {
    (lamb, chicken, _) = (add_food("Lamb"), add_food("Chicken"), add_food("Unapproved"))
    _ = (add_prescription("Renal"), post_food(manager(), "Tuna", "cat"))
    id = donate(lamb, 2000)
    fay = foster(add_dog("Fay", on: lamb, diet: restricted_to([lamb, chicken])))
    expect send_bag(fay, id).status() == 201
    skip_days(2)
    expect correct_food(id, lamb).status() == 200 and menus_of(fay) == "covered x18, no_food x10"

    for food_id in [right_food, lamb] {
      expect correct_food(id, food_id).int_at("grams_left") == 0
      expect menus_of(fay) == "no_food x28" and meals_on_record(fay) == 2
      expect sheet().text_at("fosters.0.food_due_on") == date(2) and grams_to_buy() == 2800
    }
  })
}

// Rex's first shipment is two days of kibble, six mixed days and two days of chunks. His second is
// three days from another bag of chunks. Fay has five days from that other bag.
test "after any bag's food is corrected on any day, a supply counts up to its first wrong meal" {
  (days_on, bag_id) = (each(0, 3, 7, 8, 10), each(1, 2))
  with_server(() => {
    (kibble, chunks, chicken) = (add_food("Kibble"), add_food("Chunks"), add_food("Chicken"))
    _ = (donate(kibble, 530), donate(chunks, 9000))
    (rex, fay) = (foster(add_dog("Rex", on: kibble)), foster(add_dog("Fay", on: chunks)))
    expect send_days(rex, 10).int_at("meals.2.changeover.day") == 1
    other = donate(chunks, 800)
    expect send_bag(rex, other, 300).status() == 201 and send_bag(fay, other).status() == 201
    skip_days(days_on)
    expect correct_food(bag_id, chicken).status() == 200

    (first_use, last_use) = if bag_id == 1 { (0, 7) } else { (2, 9) }
    for_rex = if days_on <= last_use { max(days_on, first_use) } else { 13 }
    expect (meals_on_record(rex), meals_on_record(fay)) == (for_rex, 5)
  })
}

test "a sent bag that's recalled as its food is corrected stops counting" {
  with_server(() => {
    (lamb, chicken) = (add_food("Lamb"), add_food("Chicken"))
    (id, rex) = (donate(lamb, 2000), foster(add_dog("Rex")))
    expect send_bag(rex, id).status() == 201
    body = json.object().put("food_id", chicken).put("expires_on", date(-1)).finish()
    expect manager().patch("/bags/{id}", body).status() == 200 and meals_on_record(rex) == 0
  })
}

test "a shipment that never left can be undone, and sent again as the right food" {
  with_server(() => {
    (lamb, chicken) = (add_food("Lamb"), post_food(manager(), "Chicken", "dog", 5000).int_at("id"))
    (id, rex) = (donate(lamb, 2000), foster(add_dog("Rex")))
    sent = send_bag(rex, id)
    expect correct_food(id, chicken).status() == 200
    expect undo(sent).status() == 204 and grams_left(id) == 2000
    expect send_bag(rex, id).int_at("meals.size") == 25
  })
}

// Handing food out takes longer, so it only wins with a head start.
test "a bag that's corrected as it's fed and sent loses no gram, and leaves no wrong meal counted" {
  head_start = 10ms * each(0..=20)
  with_server(() => {
    (lamb, renal) = (add_food("Lamb"), add_prescription("Renal"))
    (id, rex, bo) = (donate(lamb, 1000), foster(add_dog("Rex")), add_dog("Bo"))
    replies = tasks.map_index(3, at => match at {
      0 => send_bag(rex, id, 500)
      1 => feed(bo, [(lamb, 100)])
      else => {
        _ = tasks.sleep(head_start)
        correct_food(id, renal)
      }
    })

    (was_sent, was_fed) = (replies[0].status() == 201, replies[1].status() == 201)
    expect was_sent or replies[0].text_at("code") == "not_approved"
    expect was_fed or replies[1].text_at("code") == "not_enough_food"
    expect replies[2].status() == 200 and listed_bags(lamb) == [] and listed_bags(renal) == [id]
    expect grams_left(id)
      == 1000 - (if was_sent { 500 } else { 0 }) - (if was_fed { 100 } else { 0 })
    expect meals_on_record(rex) == 0
  })
}

// This runs many times, with crashes, lost replies and a failing database.
test "after any failure, a correction is saved whole or not at all" {
  set_time_limit(5m)
  with_server(() => {
    (lamb, chicken) = (add_food("Lamb"), add_food("Chicken"))
    (id, rex) = (donate(lamb, 1000), foster(add_dog("Rex")))
    expect send_bag(rex, id, 300).status() == 201
    reply = simulate(() => manager().patch("/bags/{id}", `{"food_id":2,"grams_left":600}`))

    saved = (manager().get("/bags/{id}").int_at("food_id"), grams_left(id), meals_on_record(rex))
    expect saved == (chicken, 600, 0) or (saved == (lamb, 700, 3) and reply.end != :status(200))
  })
}
