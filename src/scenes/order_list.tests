// What the manager is told to order, and by when.
import server/scenarios
import /src/main { with_server }
import ./steps {
  add_dog, add_food, add_prescription, add_staple, add_worker, date, deliver, donate,
  feed_as_listed, follow_sheets, grams_left, lines_to_order, listed_grams, manager, meals_on_record,
  menus_of, move_order, must_buy, order, order_list, put_staple, restricted_to, rex_with_donated,
  sheet_lines,
}

with scenarios

test "the manager is told what to order in time for a changeover, until there's enough" {
  with_server(() => {
    _ = rex_with_donated(1000)
    expect add_worker("ann").get("/order-list").status() == 403

    list = order_list()
    expect list.json_at("lines")
      == `[{"food_id":2,"name":"Kibble","bags":2,"bag_grams":1000,"cost":1000,"order_by":"2027-03-05"}]`
    expect list.int_at("total_cost") == 1000 and list.json_at("still_short") == "[]"

    _ = donate(1, 1800)
    expect lines_to_order() == [] and order_list().int_at("total_cost") == 0
  })
}

test "the order list counts what's on order, and then what was delivered before a cancellation" {
  with_server(() => {
    (ann, kibble) = (add_worker("ann"), rex_with_donated(1000))
    id = order(kibble, 2)
    expect lines_to_order() == [] and menus_of(1) == "1 x10, no_food x18"

    expect put_staple(manager(), kibble, 5000).status() == 200
    expect deliver(ann, id, 1).status() == 201 and grams_left(2) == 1000
    expect deliver(ann, id, 2).status() == 409 and lines_to_order() == []

    expect put_staple(manager(), kibble).status() == 200
    expect manager().delete("/orders/{id}").status() == 204
    expect listed_grams(kibble) == [1000] and lines_to_order() == [(kibble, 1, date(16))]
  })
}

test "an order counts by its own bags still to come, even once its food is no staple" {
  with_server(() => {
    kibble = rex_with_donated(1000)
    id = order(kibble, 1)
    expect put_staple(manager(), kibble, 5000).status() == 200
    expect lines_to_order() == [(kibble, 1, date(16))]
    expect deliver(manager(), id, 1).status() == 201
    expect lines_to_order() == [(kibble, 1, date(16))]

    _ = order(kibble, 1)
    expect manager().delete("/foods/{kibble}/staple").status() == 200
    expect lines_to_order() == [] and order_list().json_at("still_short") == "[]"
  })
}

test "an overdue order isn't counted until it gets a new date" {
  with_server(() => {
    kibble = rex_with_donated(1000)
    id = order(kibble, 2)
    for days_on in 0..=3 {
      expect order_list().json_at("overdue_orders") == "[]"
      if days_on == 3 { expect lines_to_order() == [(kibble, 1, date(26))] }
      follow_sheets(1)
    }

    expect order_list().int_at("overdue_orders.0.id") == id
    expect lines_to_order() == [(kibble, 3, date(4))]

    expect move_order(manager(), id, 6).status() == 200
    expect order_list().json_at("overdue_orders") == "[]"
    expect lines_to_order() == [(kibble, 1, date(26))]
    expect move_order(manager(), id, 3).status() == 400
  })
}

test "the cheaper staple is ordered, unless it's too slow or a prescription" {
  with_server(() => {
    kibble = rex_with_donated(1000)
    expect put_staple(manager(), kibble, 2000, 1000).status() == 200
    cheaper = add_staple("Cheaper", 2000, 600, 5)
    expect lines_to_order() == [(cheaper, 1, date(2))]

    expect put_staple(manager(), cheaper, 2000, 600, 8).status() == 200
    expect lines_to_order() == [(kibble, 1, date(4))]
    expect put_staple(manager(), add_prescription("Renal"), 2000, 600, 5).status() == 200
    expect lines_to_order() == [(kibble, 1, date(4))]
  })
}

test "the order list says who is still short, and whether a staple suits them" {
  with_server(() => {
    kibble = rex_with_donated(200)
    cat = `{"name":"Tom","species":"cat","kcal_per_day":200,"diet":{"type":"ordinary"}}`
    expect manager().post("/animals", cat).status() == 201

    expect lines_to_order() == [(kibble, 3, date(0))]
    expect List.filled_by(2, n => order_list().json_at("still_short.{n}")) == [
      `{"animal_id":1,"name":"Rex","short_from":"2027-03-03","has_suitable_staple":true}`,
      `{"animal_id":2,"name":"Tom","short_from":"2027-03-01","has_suitable_staple":false}`,
    ]
  })
}

test "a staple is ordered in time for one dog to make way for another's diet" {
  with_server(() => {
    (donated, kibble) = (add_food("Donated"), add_staple("Kibble"))
    _ = (donate(donated, 3500), add_dog("Fay", on: donated, diet: restricted_to([donated])))
    _ = add_dog("Rex", on: donated)
    expect lines_to_order() == [(kibble, 3, date(1))]
      and order_list().json_at("still_short") == "[]"
  })
}

test "twenty lines of the shopping list are one of the order list" {
  set_time_limit(120s)
  with_server(() => {
    for n in 0..20 {
      donated = add_food("Donated {n}")
      _ = (donate(donated, 6000), List.filled_by(3, _ => add_dog("Rex", on: donated)))
    }

    kibble = add_staple("Kibble", 25_000, 4000)
    expect manager().get("/shopping-list").int_at("must_buy.size") == 20
    expect lines_to_order() == [(kibble, 3, date(14))]
      and order_list().int_at("total_cost") == 12_000
  })
}

test "recording the day's bowls changes neither list" {
  with_server(() => {
    (a, b) = (add_staple("A", price: 500), add_staple("B", price: 700))
    _ = (donate(a, 2000, date(365)), donate(b, 1000, date(365)))
    _ = (add_dog("Rex", a, restricted_to([a])), add_dog("Otto", b, restricted_to([b])))
    expect lines_to_order() == [(b, 2, date(7)), (a, 1, date(17))]
    expect order_list().int_at("total_cost") == 1900
    expect must_buy() == [(b, 1800, date(10)), (a, 800, date(20))]

    paths = ["/order-list", "/shopping-list"]
    before = paths.map(path => manager().get(path).body)
    for line in sheet_lines() { expect feed_as_listed(line).status() == 201 }
    expect paths.map(path => manager().get(path).body) == before
  })
}

test "if staff order on the list's day and follow the sheets, no meal is missed or abrupt" {
  set_time_limit(120s)
  with_server(() => {
    kibble = rex_with_donated(1000)
    for days_on in 0..28 {
      if days_on == 4 { _ = order(kibble, 2) }
      if days_on == 7 { expect deliver(manager(), 1, 2).status() == 201 }
      follow_sheets(1)
    }

    expect meals_on_record(1) == 28
  })
}
