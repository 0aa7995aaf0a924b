// Today's feeding sheet, and how it stands while its bowls are recorded.
import json
import random
import tasks
import server/scenarios
import /src/main { with_server }
import ./steps {
  add_dog, add_food, add_rex_and_otto, correct_food, date, donate, feed, feed_as_listed,
  follow_sheets, grams_left, manager, menus_of, ordinary, plan_of, post_dog, put_diet, recount,
  redate, restricted_to, sheet, sheet_lines, skip_days, undo,
}

with scenarios

// ## The feeding sheet

test "the printed sheet has each bowl in order of kennel, and the bags to use" {
  with_server(() => {
    (kibble, chunks, gone) = (add_food("Kibble"), add_food("Chunks"), add_food("Gone"))
    _ = (donate(kibble, 350), donate(chunks, 20_000))
    (rex, fay) = (add_dog("Rex", on: kibble), add_dog("Fay", on: gone))
    _ = add_dog("Bo", diet: restricted_to([gone]))
    expect feed(add_dog("Kit"), [(chunks, 100)]).status() == 201
    expect manager().patch("/animals/{rex}", `{"kennel":"B1"}`).status() == 200
    expect manager().patch("/animals/{fay}", `{"kennel":"A1"}`).status() == 200
    expect post_dog("Rex\n[ ] A2").status() == 400

    expect manager().get("/sheet.txt").body == """
      Feeding sheet for 2027-03-01

           Kennel  Animal  Food                       Notes
      [ ]  A1      Fay     100 g Chunks               ABRUPT CHANGE: watch for an upset stomach
      [ ]  B1      Rex     75 g Kibble + 25 g Chunks  changeover day 1 of 6
      [!]  -       Bo      NO FOOD: tell the manager  restricted diet
      [x]  -       Kit     already fed

      Bag  Food     Take
      2    Chunks  125 g
      1    Kibble   75 g  open it

      """
  })
}

test "the sheet follows a recall and a new restriction at once" {
  with_server(() => {
    (kibble, chunks, bland) = (add_food("Kibble"), add_food("Chunks"), add_food("Bland"))
    (recalled, _, _) = (donate(kibble, 9000), donate(chunks, 9000), donate(bland, 900))
    rex = add_dog("Rex", on: kibble)
    expect sheet().int_at("animals.0.meal.portions.0.food_id") == kibble

    recount(recalled, 0)
    expect sheet().int_at("animals.0.meal.portions.0.food_id") == chunks
    expect sheet().text_at("animals.0.meal.abrupt") == "not_enough_food"

    expect put_diet(manager(), rex, restricted_to([bland])).status() == 200
    expect sheet().int_at("animals.0.meal.portions.0.food_id") == bland
    expect sheet().text_at("animals.0.meal.abrupt") == "not_approved"
  })
}

test "a changeover waits for a day that wasn't recorded, and outlasts a restart" {
  with_server(() => {
    (kibble, chunks) = (add_food("Kibble"), add_food("Chunks"))
    _ = (donate(kibble, 300), donate(chunks, 9000))
    expect feed(add_dog("Rex", on: kibble), [(kibble, 75), (chunks, 25)]).status() == 201
    skip_days(3)
    expect sheet().int_at("animals.0.meal.changeover.day") == 2
    expect sheet().text_at("animals.0.fed_through") == "2027-03-01"
  })
}

test "a changeover starts while there's a tenth to spare, or else at once" {
  grams = each(430, 429, 400, 300)
  with_server(() => {
    (kibble, chunks) = (add_food("Kibble"), add_food("Chunks"))
    _ = (donate(kibble, grams), donate(chunks, 9000), add_dog("Rex", on: kibble))

    planned = manager().get("/plan")
    expect planned.text_at("animals.0.changes.0.day") == date(if grams == 430 { 1 } else { 0 })
    expect planned.int_at("animals.0.changes.size") == 1 and not planned.contains("abrupt")
    list = manager().get("/shopping-list")
    expect list.json_at("must_buy") == "[]" and list.json_at("for_gradual_changes") == "[]"
  })
}

test "a gram too many doesn't break a changeover that the sheet started" {
  with_server(() => {
    (kibble, chunks) = (add_food("Kibble"), add_food("Chunks"))
    _ = (donate(kibble, 400), donate(chunks, 9000))
    rex = add_dog("Rex", on: kibble)
    expect sheet().int_at("animals.0.meal.changeover.day") == 1
    expect feed(rex, [(kibble, 76), (chunks, 25)]).status() == 201
    skip_days(1)
    expect not sheet().contains("abrupt") and sheet().int_at("animals.0.meal.changeover.day") == 2
  })
}

// Rex's six mixed days, from food 1 to food 2, ending yesterday.
fn feed_whole_changeover(rex: Int) {
  for new_grams in [25, 25, 50, 50, 75, 75] {
    expect feed(rex, [(1, 100 - new_grams), (2, new_grams)]).status() == 201
    skip_days(1)
  }
}

test "using up the last scoop of the old food doesn't start a changeover back to it" {
  with_server(() => {
    (kibble, chunks) = (add_food("Kibble"), add_food("Chunks"))
    _ = (donate(kibble, 325), donate(chunks, 9000))
    rex = add_dog("Rex", on: kibble)
    feed_whole_changeover(rex)
    fed = feed(rex, [(kibble, 25), (chunks, 75)])
    skip_days(1)

    expect manager().get("/shopping-list").json_at("for_gradual_changes") == "[]"
    expect manager().get("/plan").json_at("animals.0.changes") == "[]"
    expect fed.json_at("meals.0.changeover") == `{"from":1,"to":2,"day":6}`
  })
}

test "the same bowl does start a changeover back when that's what the sheet asks for" {
  with_server(() => {
    (kibble, chunks) = (add_food("Kibble"), add_food("Chunks"))
    _ = (donate(kibble, 9000), donate(chunks, 650))
    rex = add_dog("Rex", on: kibble)
    feed_whole_changeover(rex)

    back = `{"from":2,"to":1,"day":1}`
    expect sheet().json_at("animals.0.meal.changeover") == back
    expect feed(rex, [(kibble, 25), (chunks, 75)]).json_at("meals.0.changeover") == back
    skip_days(1)
    expect sheet().json_at("animals.0.meal.changeover") == `{"from":2,"to":1,"day":2}`
  })
}

test "it's only the animal's own line on the sheet that starts a changeover back" {
  with_server(() => {
    (kibble, chunks) = (add_food("Kibble"), add_food("Chunks"))
    (old_bag, new_bag) = (donate(kibble, 9000), donate(chunks, 1080))
    rex = add_dog("Rex", on: kibble)
    feed_whole_changeover(rex)
    expect (grams_left(old_bag), grams_left(new_bag)) == (8700, 780)

    _ = add_dog("Bo", on: chunks)
    expect sheet().json_at("animals.0.meal.portions")
      == `[{"food_id":2,"food":"Chunks","grams":100}]`
    expect sheet().json_at("animals.1.meal.changeover") == `{"from":2,"to":1,"day":1}`

    fed = feed(rex, [(kibble, 25), (chunks, 75)])
    expect fed.json_at("meals.0.changeover") == `{"from":1,"to":2,"day":6}`
    expect fed.json_at("meals.0.is_abrupt") == "false"
  })
}

// ## The order in which bowls are recorded

test "recording a restricted dog's bowl leaves another's changeover on the sheet" {
  with_server(() => {
    (a, b) = (add_food("A"), add_food("B"))
    _ = (donate(a, 5000), donate(b, 600))
    (otto, rex) = (add_dog("Otto", on: b), add_dog("Rex", on: b, diet: restricted_to([b])))
    before = sheet()
    expect before.json_at("animals.0.meal.changeover") == `{"from":2,"to":1,"day":1}`

    expect feed(rex, [(b, 100)]).status() == 201
    expect sheet().json_at("animals.0") == before.json_at("animals.0")
    expect menus_of(otto) == "2+1 x6, 1 x22" and not manager().get("/plan").contains("abrupt")
  })
}

test "a bowl starts a changeover back as the sheet said, whichever dog is recorded first" {
  is_rex_first = each(false, true)
  with_server(() => {
    (a, b) = (add_food("A"), add_food("B"))
    (_, _, otto) = (donate(a, 300), donate(b, 900), add_dog("Otto", on: a))
    follow_sheets(6)
    (_, rex) = (donate(a, 5000), add_dog("Rex", on: b, diet: restricted_to([b])))

    if is_rex_first { expect feed(rex, [(b, 100)]).status() == 201 }
    fed = feed(otto, [(b, 75), (a, 25)])
    if not is_rex_first { expect feed(rex, [(b, 100)]).status() == 201 }

    expect fed.json_at("meals.0.changeover") == `{"from":2,"to":1,"day":1}`
    expect menus_of(otto) == "covered x1, 2+1 x5, 1 x22"
    expect menus_of(rex) == "covered x1, 2 x2, no_food x25"
  })
}

test "it starts one too if both are recorded at once, after a third dog's bowl of something else" {
  head_start = 10ms * each(0..=10)
  with_server(() => {
    (a, b, c) = (add_food("A"), add_food("B"), add_food("C"))
    (_, _, otto) = (donate(a, 300), donate(b, 900), add_dog("Otto", on: a))
    feed_whole_changeover(otto)
    (_, rex) = (donate(a, 5000), add_dog("Rex", on: b, diet: restricted_to([b])))
    _ = donate(c, 100)
    expect feed(add_dog("Bo", on: a), [(c, 100)]).status() == 201

    replies = tasks.map_index(2, at => {
      if at == 0 { return feed(rex, [(b, 100)]) }
      _ = tasks.sleep(head_start)
      feed(otto, [(b, 75), (a, 25)])
    })

    expect replies[0].status() == 201
    expect replies[1].json_at("meals.0.changeover") == `{"from":2,"to":1,"day":1}`
  })
}

test "a donation, a recount or a recall still changes a sheet that's under way" {
  (entry, expected) = each((0, "2 x28"), (1, "2 x1, 1 x27"), (2, "1 x28"))
  with_server(() => {
    (a, b) = (add_food("A"), add_food("B"))
    (_, of_b) = (donate(a, 5000), donate(b, 600))
    (rex, otto) = add_rex_and_otto(on: b)
    expect feed(rex, [(b, 100)]).status() == 201
    match entry {
      0 => _ = donate(b, 9000)
      1 => recount(of_b, 100)
      else => redate(of_b, -1)
    }

    expect menus_of(otto) == expected
  })
}

// Each is a bag, the grams to take from it and whether it's sealed.
fn bags_to_use() -> List<(Int, Int, Bool)> {
  json.parse(sheet().body).at("bags").items().map(each => {
    (each.at("bag_id").int(), each.at("grams").int(), each.at("is_sealed").bool())
  })
}

test "the bags to use are those that the rest of the sheet takes, as they are now" {
  with_server(() => {
    a = add_food("A")
    _ = (donate(a, 150, date(10)), donate(a, 9000, date(365)))
    (rex, _) = (add_dog("Rex", on: a), add_dog("Otto", on: a))
    expect bags_to_use() == [(1, 150, true), (2, 50, true)]
    expect feed(rex, [(a, 100)]).status() == 201
    expect bags_to_use() == [(1, 50, false), (2, 50, true)]
  })
}

test "undoing a bowl that wasn't the sheet's brings the morning's sheet back" {
  with_server(() => {
    (a, b) = (add_food("A"), add_food("B"))
    (of_a, of_b) = (donate(a, 5000, date(365)), donate(b, 600, date(365)))
    (otto, rex) = (add_dog("Otto", on: b), add_dog("Rex", on: b, diet: restricted_to([b])))
    that_morning = sheet_lines()

    expect undo(feed(rex, [(b, 150)])).status() == 204 and sheet_lines() == that_morning
    expect bags_to_use() == [(of_b, 175, false), (of_a, 25, true)]

    expect feed(rex, [(b, 100)]).status() == 201
    expect plan_of(otto)[0].portions.map(each => (each.food_id, each.grams)) == [(b, 75), (a, 25)]
  })
}

// There's plenty of food 1. Of the others, each dog comes with about enough for its mixed days.
fn fill_shelter(edit rng: random.Rng) -> List<Int> {
  for name in ["A", "B", "C"] { _ = add_food(name) }
  _ = donate(1, 5000, date(100 + rng.below(100)))
  List.filled_by(3 + rng.below(3), _ => {
    on = 2 + rng.below(2)
    _ = donate(on, 250 + 50 * rng.below(4), date(100 + rng.below(100)))
    diet = if rng.below(3) == 0 { restricted_to([on]) } else { copy ordinary }
    add_dog("Dog", if rng.below(5) > 0 { on } else { none }, diet)
  })
}

// It's anything but a bowl from the sheet, and may be refused.
fn record_something_else(edit rng: random.Rng, dogs: [Int]) {
  (dog_id, bag_id) = (dogs[rng.below(dogs.size)], 1 + rng.below(3))
  match rng.below(6) {
    0 => _ = donate(1 + rng.below(3), 50 + rng.below(300), date(rng.below(12)))
    1 => redate(bag_id, rng.below(12))
    2 => expect correct_food(bag_id, 1 + rng.below(3)).status() == 200
    3 => recount(bag_id, 400)
    else => expect feed(dog_id, [(1 + rng.below(3), 100 + rng.below(2))]).status() is 201 | 409
  }
}

// Each dog's planned meals, from today on.
fn meals_planned(dogs: [Int]) -> List<List<Text>> {
  dogs.map(id => {
    shown = json.parse(manager().get("/animals/{id}/plan").body)
    shown.at("days").items().map(each => copy each.at("meal").json())
  })
}

test "a bowl from the sheet counts as it said, and changes no other meal in any plan" (seed: u64) {
  set_time_limit(5m)
  with_server(() => {
    var rng = random.new(seed)
    dogs = fill_shelter(edit rng)
    for _ in 0..3 {
      var expected = meals_planned(dogs)
      loop {
        if rng.below(4) == 0 {
          record_something_else(edit rng, dogs)
          expected = meals_planned(dogs)
        }

        to_feed = sheet_lines().filter(line => line.contains("to_feed"))
        line = rng.choice(to_feed) else break
        (listed, fed) = (json.parse(line), json.parse(feed_as_listed(line).body))
        (said, saved) = (listed.at("meal"), fed.at("meals").item(0))
        expect saved.at("changeover").at("day").opt_int()
          == said.at("changeover").at("day").opt_int()
        expect saved.at("is_abrupt").bool() == line.contains("abrupt")

        expected[listed.at("animal_id").int() - 1][0] = `{"status":"covered","portions":[]}`
        expect meals_planned(dogs) == expected
      }

      skip_days(1)
    }
  })
}
