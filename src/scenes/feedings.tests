// Recording what an animal was given, and undoing a handout.
import tasks
import server/scenarios
import /src/main { with_server }
import ./model
import ./steps {
  add_dog, add_food, donate, feed, foster, grams_left, manager, plan_of, post_food, recount,
  restricted_to, send_days, sheet, skip_days, undo,
}

with scenarios

// ## Feeding

test "a feeding takes from the bag that spoils first, and opens the next" {
  with_server(() => {
    kibble = add_food("Kibble")
    (later, sooner) = (donate(kibble, 500), donate(kibble, 60, "2027-03-01"))
    expired = donate(kibble, 500, "2027-02-28")
    expect feed(add_dog("Rex"), [(kibble, 100)]).int_at("bags.size") == 2
    expect [later, sooner, expired].map(id => grams_left(id)) == [460, 0, 500]
    expect manager().get("/bags/{later}").text_at("opened_on") == "2027-03-01"
  })
}

test "a feeding that's refused takes nothing" {
  with_server(() => {
    (kibble, chunks) = (add_food("Kibble"), add_food("Chunks"))
    (id, _) = (donate(kibble, 500), donate(chunks, 20))
    (rex, fay) = (add_dog("Rex"), add_dog("Fay", diet: restricted_to([kibble])))
    expect feed(rex, [(kibble, 75), (chunks, 25)]).text_at("code") == "not_enough_food"
    expect feed(fay, [(kibble, 90), (chunks, 10)]).text_at("code") == "not_approved"
    expect feed(rex, [(kibble, 50), (kibble, 50)]).status() == 400 and feed(rex, []).status() == 400
    expect feed(rex, [(kibble, 100)], "2027-03-02").text_at("code") == "bad_day"
    expect feed(rex, [(kibble, 100)], "2027-02-28").text_at("code") == "bad_day"
    expect grams_left(id) == 500
  })
}

test "a feeding says whether it was a mixed day or a sudden change" {
  with_server(() => {
    (kibble, chunks) = (add_food("Kibble"), add_food("Chunks"))
    _ = (donate(kibble, 500), donate(chunks, 500))
    mixed = feed(add_dog("Rex", on: kibble), [(kibble, 75), (chunks, 25)])
    expect mixed.int_at("meals.0.changeover.day") == 1
      and mixed.json_at("meals.0.is_abrupt") == "false"
    expect feed(add_dog("Fay", on: kibble), [(chunks, 100)]).json_at("meals.0.is_abrupt") == "true"
  })
}

test "a bowl that's half a new food is flagged, whichever food is listed first" {
  with_server(() => {
    (kibble, chunks) = (add_food("Kibble"), add_food("Chunks"))
    _ = (donate(kibble, 500), donate(chunks, 500))
    for bowl in [[(chunks, 50), (kibble, 50)], [(kibble, 50), (chunks, 50)]] {
      expect feed(add_dog("Rex", on: kibble), bowl).json_at("meals.0.is_abrupt") == "true"
    }
  })
}

test "a feeding is flagged by its calories, and not by its weight" {
  with_server(() => {
    (stew, chunks) = (post_food(manager(), "Stew", "dog", 1000).int_at("id"), add_food("Chunks"))
    _ = (donate(stew, 90_000), donate(chunks, 9000))
    rex = add_dog("Rex", on: stew)
    fed = feed(rex, [(stew, 200), (chunks, 50)])
    expect fed.json_at("meals.0.is_abrupt") == "true" and not fed.contains("changeover")
    expect plan_of(rex)[1].portions == [model.Portion { food_id: stew, grams: 400 }]
  })
}

test "a mixed day that's over 40% new food is flagged, and still counts as that day" {
  with_server(() => {
    (kibble, chunks) = (add_food("Kibble"), add_food("Chunks"))
    _ = (donate(kibble, 9000), donate(chunks, 9000))
    for (old_grams, new_grams, is_abrupt) in [(75, 50, false), (75, 51, true), (60, 500, true)] {
      fed = feed(add_dog("Rex", on: kibble), [(kibble, old_grams), (chunks, new_grams)])
      expect fed.json_at("meals.0.changeover") == `{"from":1,"to":2,"day":1}`
      expect fed.json_at("meals.0.is_abrupt") == "{is_abrupt}"
    }
  })
}

test "a bag that a missed day is taken from has been open since that day" {
  with_server(() => {
    kibble = add_food("Kibble")
    (id, rex) = (donate(kibble, 9000), add_dog("Rex"))
    skip_days(3)
    expect feed(rex, [(kibble, 100)]).status() == 201
    expect feed(rex, [(kibble, 100)], "2027-03-01").status() == 201
    expect manager().get("/bags/{id}").text_at("last_good_day") == "2027-04-12"
  })
}

test "a missed day can be recorded later, from the bags that were good then" {
  with_server(() => {
    kibble = add_food("Kibble")
    (then, rex) = (donate(kibble, 150, "2027-03-01"), add_dog("Rex"))
    skip_days(1)
    now = donate(kibble, 500)
    expect feed(rex, [(kibble, 100)]).status() == 201
    expect feed(rex, [(kibble, 151)], "2027-03-01").text_at("code") == "not_enough_food"
    expect feed(rex, [(kibble, 100)], "2027-03-01").status() == 201
    expect (grams_left(then), grams_left(now)) == (50, 400)
  })
}

test "when several hands record at once, no animal is fed twice and no bag is overdrawn" {
  with_server(() => {
    kibble = add_food("Kibble")
    (id, dogs) = (donate(kibble, 250), [add_dog("Rex"), add_dog("Fay"), add_dog("Bo")])
    statuses = tasks.map_index(6, at => feed(dogs[at / 2], [(kibble, 100)]).status())
    expect statuses.sorted() == [201, 201, 409, 409, 409, 409]
    expect statuses.chunks(2).all(pair => pair.has(409)) and grams_left(id) == 50
  })
}

// This runs many times, with crashes, lost replies and a failing database.
test "a feeding that's tried again after any failure takes its food once" {
  set_time_limit(5m)
  with_server(() => {
    kibble = add_food("Kibble")
    (first, second, rex) = (donate(kibble, 60), donate(kibble, 500), add_dog("Rex"))
    _ = simulate(() => feed(rex, [(kibble, 100)]))
    expect feed(rex, [(kibble, 100)]).status() is 201 | 409
    expect (grams_left(first), grams_left(second)) == (0, 460)
    expect manager().get("/animals/{rex}/handouts").int_at("items.size") == 1
  })
}

// ## Undoing

test "undoing a feeding puts its food back once, and the changeover with it" {
  with_server(() => {
    (kibble, chunks) = (add_food("Kibble"), add_food("Chunks"))
    (old_bag, new_bag) = (donate(kibble, 300), donate(chunks, 9000))
    rex = add_dog("Rex", on: kibble)
    fed = feed(rex, [(kibble, 75), (chunks, 25)])
    expect manager().get("/animals/{rex}/handouts").json_at("items.0") == fed.body

    expect tasks.map_index(2, _ => undo(fed).status()).sorted() == [204, 404]
    expect (grams_left(old_bag), grams_left(new_bag)) == (300, 9000)
    expect sheet().int_at("animals.0.meal.changeover.day") == 1
    expect manager().get("/animals/{rex}/handouts").int_at("items.size") == 0
  })
}

test "undoing doesn't refill a bag that has since been thrown away" {
  with_server(() => {
    kibble = add_food("Kibble")
    id = donate(kibble, 500)
    fed = feed(add_dog("Rex"), [(kibble, 100)])
    recount(id, 0)
    expect undo(fed).status() == 204 and grams_left(id) == 0
  })
}

test "shipments are undone from the latest back" {
  with_server(() => {
    id = donate(add_food("Kibble"), 9000)
    rex = foster(add_dog("Rex"))
    (first, second) = (send_days(rex, 3), send_days(rex, 3))
    expect undo(first).text_at("code") == "not_latest"
    expect undo(second).status() == 204 and undo(first).status() == 204
    expect grams_left(id) == 9000 and sheet().text_at("fosters.0.food_due_on") == "2027-03-01"
  })
}
