// Orders for staples, and their deliveries.
import tasks
import server/scenarios
import /src/main { with_server }
import ./steps {
  add_dog, add_food, add_staple, add_worker, date, deliver, donate, feed, foster, listed_grams,
  manager, move_order, order, post_order, put_staple, send_days, skip_days,
}

with scenarios

// ## Orders

test "an order is for some bags of a staple, and isn't due in the past" {
  with_server(() => {
    (donated, kibble) = (add_food("Donated"), add_staple("Kibble"))
    refused = post_order(manager(), donated, 1)
    expect refused.status() == 409 and refused.text_at("code") == "not_a_staple"
    expect post_order(manager(), kibble + 1, 1).text_at("code") == "unknown_food"
    expect post_order(manager(), kibble, 0).status() == 400
    expect post_order(manager(), kibble, 1, due_on: -1).text_at("code") == "bad_day"

    expect post_order(manager(), kibble, 2).text_at("due_on") == date(3)
    expect post_order(manager(), kibble, 2, due_on: 0).text_at("due_on") == date(0)
    expect manager().get("/orders").int_at("items.size") == 2
  })
}

test "an order keeps its terms when the staple's change or end" {
  with_server(() => {
    kibble = add_staple("Kibble")
    placed = post_order(manager(), kibble, 2)
    expect (placed.int_at("bag_grams"), placed.int_at("price")) == (1000, 500)

    expect put_staple(manager(), kibble, 5000, 2000, 9).status() == 200
    expect manager().delete("/foods/{kibble}/staple").status() == 200
    expect manager().get("/orders").json_at("items.0") == placed.body
    expect post_order(manager(), kibble, 1).text_at("code") == "not_a_staple"
  })
}

test "an order is overdue from the day after it's due, until it's moved or cancelled" {
  with_server(() => {
    id = order(add_staple("Kibble"), 2)
    skip_days(3)
    expect manager().get("/orders").json_at("items.0.overdue") == "false"
    skip_days(1)
    expect manager().get("/orders").json_at("items.0.overdue") == "true"

    expect move_order(manager(), id, 3).text_at("code") == "bad_day"
    expect move_order(manager(), id, 4).json_at("overdue") == "false"
    expect manager().get("/orders").text_at("items.0.due_on") == date(4)

    expect manager().delete("/orders/{id}").status() == 204
    expect manager().get("/orders").int_at("items.size") == 0
    expect move_order(manager(), id, 9).text_at("code") == "nothing_to_come"
    expect move_order(manager(), id + 1, 9).status() == 404
    expect manager().delete("/orders/{id + 1}").status() == 404
  })
}

test "a worker sees orders, but can't place, move or cancel one" {
  with_server(() => {
    (ann, kibble) = (add_worker("ann"), add_staple("Kibble"))
    id = order(kibble, 2)
    expect post_order(ann, kibble, 1).status() == 403
    expect move_order(ann, id, 9).status() == 403 and ann.delete("/orders/{id}").status() == 403
    expect ann.get("/orders").int_at("items.0.bags_to_come") == 2
  })
}

// ## Deliveries

test "an order can come in parts, of sealed bags of the size that was ordered" {
  with_server(() => {
    (ann, kibble) = (add_worker("ann"), add_staple("Kibble"))
    id = order(kibble, 3)
    expect put_staple(manager(), kibble, 5000).status() == 200
    skip_days(5)

    part = deliver(ann, id, 2)
    expect part.json_at("bag_ids") == "[1,2]" and part.json_at("overdue") == "true"
    expect (part.int_at("bags_delivered"), part.int_at("bags_to_come")) == (2, 1)
    stocked = ann.get("/bags/2")
    expect stocked.int_at("grams_left") == 1000 and stocked.text_at("received_on") == date(5)
    expect stocked.text_at("last_good_day") == date(365) and not stocked.contains("opened_on")

    expect deliver(ann, id, 2).text_at("code") == "too_many"
    expect deliver(ann, id, 0).status() == 400 and deliver(ann, id + 1, 1).status() == 404
    expect deliver(ann, id, 1).json_at("overdue") == "false"
    expect ann.get("/orders").int_at("items.size") == 0
      and listed_grams(kibble) == [1000, 1000, 1000]
  })
}

test "no sheet, plan, shipment or shopping list counts on food until it's delivered" {
  with_server(() => {
    (donated, kibble) = (add_food("Donated"), add_food("Kibble"))
    (_, _, rex) = (donate(donated, 300), add_dog("Fay"), foster(add_dog("Rex", on: donated)))
    paths = ["/sheet", "/sheet.txt", "/plan", "/animals/{rex}/plan", "/shopping-list"]
    before = paths.map(path => manager().get(path).body)

    expect put_staple(manager(), kibble).status() == 200
    id = order(kibble, 9, due_on: 0)
    expect paths.map(path => manager().get(path).body) == before
    expect send_days(rex, 7).text_at("code") == "not_enough_food"
    expect feed(rex, [(kibble, 100)]).text_at("code") == "not_enough_food"

    expect deliver(manager(), id, 9).status() == 201 and send_days(rex, 7).status() == 201
  })
}

test "when two workers record the last bag at once, it enters the stock once" {
  with_server(() => {
    (workers, kibble) = ([add_worker("ann"), add_worker("bob")], add_staple("Kibble"))
    id = order(kibble, 1)
    expect manager().delete("/foods/{kibble}/staple").status() == 200

    replies = tasks.map_index(2, at => deliver(workers[at], id, 1)).sorted_by(each => each.status())
    expect replies.map(each => each.status()) == [201, 409]
    expect replies[1].text_at("code") == "too_many" and listed_grams(kibble) == [1000]
  })
}

test "an order that's cancelled as it's delivered keeps just the bags that were accepted" {
  with_server(() => {
    kibble = add_staple("Kibble")
    (id, canceller) = (order(kibble, 9), each(0..3))
    statuses = tasks.map_index(3, at => {
      (if at == canceller {
        manager().delete("/orders/{id}")
      } else {
        deliver(manager(), id, 2)
      }).status()
    })

    expect statuses[canceller] == 204 and statuses.all(status => status is 201 | 204 | 409)
    expect listed_grams(kibble) == List.filled(2 * statuses.count(status => status == 201), 1000)
    expect deliver(manager(), id, 1).text_at("code") == "too_many"
  })
}

// This runs many times, with crashes, lost replies and a failing database.
test "a delivery that's tried again after any failure is stocked once" {
  set_time_limit(5m)
  with_server(() => {
    (client, kibble) = (manager().with_header("idempotency-key", "k"), add_staple("Kibble"))
    id = order(kibble, 5)
    _ = simulate(() => deliver(client, id, 2))
    expect deliver(client, id, 2).int_at("bags_to_come") == 3
      and listed_grams(kibble) == [1000, 1000]
  })
}
