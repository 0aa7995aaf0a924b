// The four-week plan, and which food it chooses.
import server/scenarios
import /src/main { with_server }
import ./steps {
  add_dog, add_food, add_rex_and_otto, add_worker, date, donate, feed, follow_sheets, foster,
  grams_left, manager, menus_of, must_buy, open_bag, post_food, recount, restricted_to, send_bag,
  send_days, sheet,
}

with scenarios

// ## The weeks ahead

test "the plan shows each coming change, and what it takes of each food" {
  with_server(() => {
    (kibble, chunks, scrap) = (add_food("Kibble"), add_food("Chunks"), add_food("Scrap"))
    _ = (donate(kibble, 1000), donate(kibble, 5000, "2027-02-28"))
    _ = (donate(chunks, 20_000), donate(scrap, 250))
    _ = (add_dog("Rex", on: kibble), add_dog("Fay", on: scrap))

    planned = manager().get("/plan")
    expect planned.json_at("animals.0.changes") == `[{"day":"2027-03-07","from":1,"to":2}]`
    expect planned.json_at("animals.1.changes")
      == `[{"day":"2027-03-03","from":3,"to":2,"abrupt":"not_enough_food"}]`
    expect planned.int_at("foods.0.unexpired_grams") == 1000
    expect planned.int_at("foods.0.planned_grams") == 900
    expect planned.text_at("foods.0.last_planned_day") == "2027-03-12"
    expect planned.json_at("foods.1.animal_ids") == "[1,2]"
    expect manager().get("/animals/3/plan").status() == 404
  })
}

test "the manager is told what to buy, until it's been bought" {
  with_server(() => {
    kibble = add_food("Kibble")
    _ = (donate(kibble, 1000), add_dog("Rex", on: kibble), add_dog("Bo", diet: restricted_to([])))
    expect add_worker("ann").get("/shopping-list").status() == 403
    expect manager().get("/plan").text_at("animals.0.first_unfed_day") == "2027-03-11"

    list = manager().get("/shopping-list")
    expect (list.int_at("must_buy.0.grams"), list.int_at("must_buy.0.kcal")) == (1800, 7200)
    expect list.text_at("must_buy.0.short_from") == "2027-03-11"
    expect list.text_at("animals_without_food.0.name") == "Bo"

    _ = donate(kibble, 1800)
    expect manager().get("/shopping-list").int_at("must_buy.size") == 0
  })
}

test "the bowl of a dog that has since left stays eaten" {
  with_server(() => {
    a = add_food("A")
    (_, rex, otto) = (donate(a, 2800, date(365)), add_dog("Rex", on: a), add_dog("Otto", on: a))
    for id in [rex, otto] { expect feed(id, [(a, 100)]).status() == 201 }
    expect manager().delete("/animals/{otto}").status() == 204

    expect menus_of(rex) == "covered x1, 1 x26, no_food x1"
    expect must_buy() == [(a, 100, date(27))]
  })
}

test "the plan has one change for a dog in mid-changeover, whether or not it can finish" {
  with_server(() => {
    (a, b) = (add_food("A"), add_food("B"))
    (of_a, _, _) = (donate(a, 300, date(365)), donate(b, 9000, date(365)), add_dog("Rex", on: a))
    follow_sheets(2)
    expect manager().get("/plan").json_at("animals.0.changes")
      == `[{"day":"2027-03-03","from":1,"to":2}]`

    recount(of_a, 149)
    expect manager().get("/plan").json_at("animals.0.changes")
      == `[{"day":"2027-03-03","from":1,"to":2,"abrupt":"not_enough_food"}]`
  })
}

test "if staff follow each day's sheet, the days turn out as they were first planned" {
  set_time_limit(120s)
  with_server(() => {
    (kibble, chunks) =
      (add_food("Kibble"), post_food(manager(), "Chunks", "dog", 3100).int_at("id"))
    _ = (donate(kibble, 500), donate(kibble, 350, "2027-03-04"), donate(chunks, 9000))
    dogs = [add_dog("Rex", on: kibble), add_dog("Fay", on: kibble)]
    schedules = dogs.map(id => manager().get("/animals/{id}/plan"))

    for days_on in 0..9 {
      printed = sheet()
      for at, schedule in schedules {
        expect printed.json_at("animals.{at}.meal") == schedule.json_at("days.{days_on}.meal")
      }

      follow_sheets(1)
    }

    expect sheet().json_at("animals.0.meal.portions")
      == `[{"food_id":2,"food":"Chunks","grams":130}]`
  })
}

// ## How long a food would last

test "a dog still makes way once a foster home has been sent its month of the other food" {
  set_time_limit(120s)
  is_bag = each(false, true)
  with_server(() => {
    (a, b) = (add_food("A"), add_food("B"))
    (of_a, _, fay) = (donate(a, 5500), donate(b, 3100), foster(add_dog("Fay", on: a)))
    (rex, otto) = add_rex_and_otto(on: b)
    expect (if is_bag { send_bag(fay, of_a, 2800) } else { send_days(fay, 28) }).status() == 201

    expect menus_of(rex) == "2 x28" and menus_of(otto) == "2+1 x6, 1 x22"
    list = manager().get("/shopping-list")
    expect list.json_at("must_buy") == "[]" and list.json_at("for_gradual_changes") == "[]"

    follow_sheets(28)
    expect (grams_left(1), grams_left(2)) == (200, 0)
  })
}

test "a dog that may not eat the food that it came in on keeps nobody off it" {
  with_server(() => {
    (a, b, c) = (add_food("A"), add_food("B"), add_food("C"))
    _ = (donate(a, 2700), donate(b, 3100), add_dog("Bo", on: a, diet: restricted_to([c])))
    (rex, otto) = add_rex_and_otto(on: b)
    expect menus_of(rex) == "2 x28" and menus_of(otto) == "2+1 x6, 1 x22"
  })
}

test "a dog changes over just once, to a food that two foster homes have their own bags of" {
  with_server(() => {
    (a, b, c) = (add_food("A"), add_food("B"), add_food("C"))
    for name in ["Fay", "Bo"] {
      expect send_bag(foster(add_dog(name, on: a)), donate(a, 4000)).status() == 201
    }

    _ = (donate(a, 4000), donate(b, 1500), donate(c, 300))
    expect menus_of(add_dog("Otto", on: c)) == "3+1 x6, 1 x22"
  })
}

// ## Which food spoils first

// Food 1 is nearly all good through day 30, and food 2 is good for a year.
fn donate_short_dated_and_a_scrap() {
  (a, b) = (add_food("A"), add_food("B"))
  _ = (donate(a, 3000, date(30)), donate(a, 100, date(700)), donate(b, 3000, date(365)))
}

test "a small long-dated bag doesn't get a short-dated food passed over" {
  set_time_limit(120s)
  with_server(() => {
    donate_short_dated_and_a_scrap()
    rex = add_dog("Rex")
    expect menus_of(rex) == "1 x27, 1+2 x6"
    follow_sheets(27)
    expect menus_of(rex) == "1+2 x6, 2 x22"
    follow_sheets(33)
    expect menus_of(rex) == "no_food x28"
  })
}

test "a changeover goes to the short-dated food too" {
  with_server(() => {
    donate_short_dated_and_a_scrap()
    c = add_food("C")
    _ = donate(c, 300)
    expect menus_of(add_dog("Rex", on: c)).starts_with("3+1 x6, 1 x")
  })
}

test "a food spoils first by its earliest bag that's still good and isn't empty" {
  with_server(() => {
    (a, b) = (add_food("A"), add_food("B"))
    _ = (donate(a, 3000, date(300)), donate(b, 3000, date(200)), donate(a, 500, date(-1)))
    recount(donate(a, 500, date(10)), 0)
    _ = add_dog("Rex")
    expect sheet().int_at("animals.0.meal.portions.0.food_id") == b

    _ = donate(a, 100, date(10))
    expect sheet().int_at("animals.0.meal.portions.0.food_id") == a
  })
}

test "a bag that the sheet itself opens doesn't change a newcomer's bowl, as one opened by hand does" {
  (is_opened_by_hand, expected) = each((false, 2), (true, 1))
  with_server(() => {
    (a, b) = (add_food("A"), add_food("B"))
    (of_a, _) = (donate(a, 9000, date(300)), donate(b, 9000, date(200)))
    (_, rex) = (add_dog("Otto"), add_dog("Rex", on: a))
    if is_opened_by_hand { open_bag(of_a) }
    expect sheet().int_at("animals.0.meal.portions.0.food_id") == expected

    expect feed(rex, [(a, 100)]).status() == 201
    expect sheet().int_at("animals.0.meal.portions.0.food_id") == expected
  })
}
