// Food that spoils or is recalled while it's at a foster home.
import json
import tasks
import server/scenarios
import /src/main { with_server }
import ./model
import ./steps {
  add_dog, add_food, date, donate, feed, foster, grams_left, grams_to_buy, listed_bags, manager,
  meals_on_record, menus_of, plan_of, recount, redate, send_bag, send_days, sheet, skip_days,
}

with scenarios

// ## Food that spoils at a foster home

test "a sent bag stops counting after its corrected date, and a later date restores nothing" {
  with_server(() => {
    kibble = add_food("Kibble")
    (id, rex) = (donate(kibble, 2000), foster(add_dog("Rex", on: kibble)))
    expect send_bag(rex, id).status() == 201 and menus_of(rex) == "covered x20, no_food x8"
    recount(id, 0)
    expect menus_of(rex) == "covered x20, no_food x8"

    for days_on in [3, 365] {
      redate(id, days_on)
      expect menus_of(rex) == "covered x4, no_food x24"
      expect sheet().text_at("fosters.0.food_due_on") == date(4) and grams_to_buy() == 2400
    }

    redate(id, -1)
    expect sheet().text_at("fosters.0.food_due_on") == date(0) and grams_to_buy() == 2800
  })
}

test "days that were sent from two bags only count while both are good" {
  with_server(() => {
    kibble = add_food("Kibble")
    (small, large) = (donate(kibble, 300, date(20)), donate(kibble, 5000))
    rex = foster(add_dog("Rex", on: kibble))
    expect send_days(rex, 10).json_at("bags")
      == `[{"bag_id":1,"grams":300},{"bag_id":2,"grams":700}]`

    redate(small, 9)
    expect menus_of(rex) == "covered x10, 1 x18"
    redate(small, 5)
    expect menus_of(rex) == "covered x6, 1 x22"
    expect plan_of(rex)[6].portions == [model.Portion { food_id: kibble, grams: 100 }]
    expect grams_left(large) == 4300
  })
}

// Rex's first shipment is two days of kibble, six mixed days and two days of chunks. His second is
// three days from another bag. Fay has five days from the same chunks.
test "after any bag's date is corrected on any day, a supply counts up to its first spoiled meal" {
  (days_on, bag_id, last_good) = (each(0, 3, 8), each(1, 2), each(-1, 4, 7, 9))
  with_server(() => {
    (kibble, chunks) = (add_food("Kibble"), add_food("Chunks"))
    _ = (donate(kibble, 530), donate(chunks, 9000))
    (rex, fay) = (foster(add_dog("Rex", on: kibble)), foster(add_dog("Fay", on: chunks)))
    expect send_days(rex, 10).int_at("meals.2.changeover.day") == 1
    expect send_bag(rex, donate(chunks, 300)).status() == 201 and send_days(fay, 5).status() == 201
    skip_days(days_on)
    redate(bag_id, last_good)

    (first_use, last_use) = if bag_id == 1 { (0, 7) } else { (2, 9) }
    spoiled_from = max(days_on, last_good + 1)
    for_rex = if spoiled_from <= last_use { max(spoiled_from, first_use) } else { 13 }
    for_fay = if bag_id == 2 { min(spoiled_from, 5) } else { 5 }
    expect (meals_on_record(rex), meals_on_record(fay)) == (for_rex, for_fay)
  })
}

test "a bag that was sent sealed stops counting six weeks after it's recorded as opened" {
  with_server(() => {
    (kibble, rex) = (add_food("Kibble"), foster(add_dog("Rex")))
    (first, second) = (donate(kibble, 1000), donate(kibble, 9000))
    expect send_bag(rex, first).status() == 201 and send_bag(rex, second).status() == 201
    expect sheet().text_at("fosters.0.food_due_on") == date(53)
    expect manager().post("/bags/{second}/open", "").text_at("last_good_day") == date(42)
    expect sheet().text_at("fosters.0.food_due_on") == date(43)
  })
}

test "part of a bag counts for less once a missed day shows that the bag was opened sooner" {
  with_server(() => {
    kibble = add_food("Kibble")
    (id, rex, fay) = (donate(kibble, 9000), foster(add_dog("Rex")), add_dog("Fay"))
    skip_days(3)
    expect send_bag(rex, id, 8000).status() == 201
    expect sheet().text_at("fosters.0.food_due_on") == date(46)
    expect feed(fay, [(kibble, 100)], date(0)).status() == 201
    expect sheet().text_at("fosters.0.food_due_on") == date(43)
  })
}

test "a recount or a later date leaves sent days alone, even those that outlast the bag" {
  with_server(() => {
    kibble = add_food("Kibble")
    (small, _) = (donate(kibble, 300, date(2)), donate(kibble, 5000))
    rex = foster(add_dog("Rex", on: kibble))
    expect send_days(rex, 10).int_at("bags.size") == 2
    recount(small, 50)
    redate(small, 2)
    redate(small, 5)
    expect meals_on_record(rex) == 10
  })
}

// Sending takes longer, so it only wins with a head start.
test "a bag that's sent as it's recalled never counts" {
  head_start = 10ms * each(0..=15)
  with_server(() => {
    (id, rex) = (donate(add_food("Kibble"), 500), foster(add_dog("Rex")))
    _ = tasks.map_index(2, at => {
      if at == 0 {
        expect send_bag(rex, id).status() is 201 | 409
      } else {
        _ = tasks.sleep(head_start)
        redate(id, -1)
      }
    })

    expect meals_on_record(rex) == 0
  })
}

// ## Recalls

// Bag 1 has gone whole to a foster home, and bag 2 is on the shelf. Returns the dog.
fn send_first_of_two_bags() -> Int {
  a = add_food("A")
  (sent, _, fay) = (donate(a, 2000), donate(a, 3000), foster(add_dog("Fay", on: a)))
  expect send_bag(fay, sent).status() == 201
  fay
}

test "a recall finds a bag that went whole to a foster home" {
  with_server(() => {
    fay = send_first_of_two_bags()
    expect listed_bags() == [1, 2] and listed_bags(1) == [1, 2]
    expect manager().get("/bags").int_at("items.0.grams_left") == 0

    for id in listed_bags(1) { redate(id, -1) }
    expect menus_of(fay) == "no_food x28" and listed_bags() == [2]
  })
}

test "a sent bag is listed through the day of its last meal" {
  with_server(() => {
    _ = send_first_of_two_bags()
    skip_days(19)
    expect listed_bags() == [1, 2]
    skip_days(1)
    expect listed_bags() == [2]
  })
}

test "a sent bag leaves the list when its dog comes back, or is discharged" {
  (ending, status) = each(("/foster", 200), ("", 204))
  with_server(() => {
    fay = send_first_of_two_bags()
    expect listed_bags() == [1, 2]
    expect manager().delete("/animals/{fay}{ending}").status() == status
    expect listed_bags() == [2]
  })
}

test "a page of bags has the one that was sent whole, and skips the one that was written off" {
  with_server(() => {
    a = add_food("A")
    for _ in 0..3 { _ = donate(a, 1000, date(365)) }
    expect send_bag(foster(add_dog("Fay", on: a)), 1).status() == 201
    recount(2, 0)

    first = manager().get("/bags?food_id={a}&limit=1")
    expect first.int_at("items.size") == 1
    expect (first.int_at("items.0.id"), first.int_at("items.0.grams_left")) == (1, 0)
    last = manager().get("/bags?food_id={a}&limit=1&after={first.text_at("next")}")
    expect (last.int_at("items.size"), last.int_at("items.0.id")) == (1, 3)
    expect json.parse(last.body).at("next").opt_text() is none
  })
}
