// Foster homes, and the food that's sent to them.
import tasks
import server/scenarios
import /src/main { with_server }
import ./steps {
  add_dog, add_food, add_prescription, date, donate, feed, foster, grams_left, manager,
  meals_on_record, menus_of, ordinary, plan_of, put_diet, restricted_to, send_bag, send_days, sheet,
  skip_days,
}

with scenarios

test "a foster home is sent its planned days, with the changeover in them" {
  with_server(() => {
    (kibble, chunks) = (add_food("Kibble"), add_food("Chunks"))
    (old_bag, new_bag) = (donate(kibble, 530), donate(chunks, 9000))
    rex = add_dog("Rex", on: kibble)
    expect send_days(rex, 5).text_at("code") == "not_fostered"

    _ = foster(rex)
    expect manager().get("/sheet.txt").body.ends_with("The Lees     Rex     TODAY\n")
    sent = send_days(rex, 5)
    expect sent.int_at("meals.size") == 5 and sent.int_at("meals.4.changeover.day") == 3
    expect (grams_left(old_bag), grams_left(new_bag)) == (130, 8900)
    expect sheet().int_at("animals.size") == 0
    expect sheet().text_at("fosters.0.food_due_on") == "2027-03-06"

    expect feed(rex, [(chunks, 100)]).text_at("code") == "already_fed"
    expect send_days(rex, 24).text_at("code") == "beyond_plan"
    expect send_days(rex, 23).int_at("meals.0.changeover.day") == 4
  })
}

test "a bag goes to a foster home once, unless a changeover needs it" {
  with_server(() => {
    (kibble, chunks) = (add_food("Kibble"), add_food("Chunks"))
    (old_bag, _, spare) = (donate(kibble, 300), donate(chunks, 9000), donate(chunks, 1050))
    expect feed(add_dog("Fay", on: kibble), [(kibble, 75), (chunks, 25)]).status() == 201

    rex = foster(add_dog("Rex", on: chunks))
    expect send_bag(rex, old_bag).text_at("code") == "reserved"
    expect send_bag(rex, 99).text_at("code") == "unknown_bag"
    expect send_bag(rex, spare).int_at("meals.size") == 10 and grams_left(spare) == 0
    expect send_bag(rex, spare).text_at("code") == "not_enough_food"
  })
}

test "a restricted animal's only bag isn't sent away, though a part that it won't need can be" {
  with_server(() => {
    (kibble, chunks) = (add_food("Kibble"), add_food("Chunks"))
    (id, _) = (donate(kibble, 5000), donate(chunks, 9000))
    fay = add_dog("Fay", on: kibble, diet: restricted_to([kibble]))
    rex = foster(add_dog("Rex", on: chunks))

    refused = send_bag(rex, id)
    expect refused.status() == 409 and refused.text_at("code") == "reserved"
    expect grams_left(id) == 5000 and meals_on_record(rex) == 0
    expect send_bag(rex, id, 1000).status() == 201 and menus_of(fay) == "1 x28"
  })
}

test "an animal that comes back early takes up its changeover where it had got to" {
  with_server(() => {
    (kibble, chunks) = (add_food("Kibble"), add_food("Chunks"))
    _ = (donate(kibble, 300), donate(chunks, 9000))
    rex = foster(add_dog("Rex", on: kibble))
    expect send_days(rex, 10).status() == 201
    skip_days(2)

    expect manager().delete("/animals/{rex}/foster").status() == 200
    expect sheet().text_at("animals.0.meal.abrupt") == "not_enough_food"
    _ = donate(kibble, 150)
    expect sheet().int_at("animals.0.meal.changeover.day") == 3
  })
}

test "coming back on the day that it left keeps its bowl, and drops its sent days" {
  with_server(() => {
    a = add_food("A")
    (id, fay) = (donate(a, 9000, date(365)), add_dog("Fay", on: a))
    expect feed(fay, [(a, 100)]).status() == 201
    sent = send_days(foster(fay), 3)
    expect sent.int_at("meals.size") == 3
    for n in 0..3 { expect sent.text_at("meals.{n}.day") == date(1 + n) }

    expect manager().delete("/animals/{fay}/foster").status() == 200
    expect menus_of(fay) == "covered x1, 1 x27" and grams_left(id) == 8600
  })
}

test "a new home or more calories leave a shipment as it was sent" {
  with_server(() => {
    a = add_food("A")
    _ = donate(a, 9000, date(365))
    (fay, _) = (foster(add_dog("Fay", on: a), "North"), foster(add_dog("Bo", on: a), "North"))
    sent = send_days(fay, 5)
    expect sent.text_at("foster_home") == "North" and sent.int_at("meals.size") == 5
    for n in 0..5 {
      expect sent.json_at("meals.{n}.portions") == `[{"food_id":1,"grams":100}]`
    }

    _ = foster(fay, "South")
    expect manager().patch("/animals/{fay}", `{"kcal_per_day":480}`).status() == 200
    expect List.filled_by(sheet().int_at("fosters.size"), n => sheet().json_at("fosters.{n}")) == [
      `{"animal_id":2,"name":"Bo","foster_home":"North","food_due_on":"2027-03-01"}`,
      `{"animal_id":1,"name":"Fay","foster_home":"South","food_due_on":"2027-03-06"}`,
    ]
    expect manager().get("/animals/{fay}/handouts").json_at("items") == "[{sent.body}]"
    expect plan_of(fay)[5].portions.map(each => (each.food_id, each.grams)) == [(a, 120)]
  })
}

test "food at a foster home stops counting once it's no longer approved" {
  with_server(() => {
    (kibble, chunks) = (add_food("Kibble"), add_food("Chunks"))
    _ = (donate(kibble, 530), donate(chunks, 9000))
    rex = foster(add_dog("Rex", on: kibble))
    expect send_days(rex, 10).status() == 201

    expect put_diet(manager(), rex, restricted_to([kibble])).status() == 200
    expect sheet().text_at("fosters.0.food_due_on") == "2027-03-03"
    expect put_diet(manager(), rex, restricted_to([chunks])).status() == 200
    expect sheet().text_at("fosters.0.food_due_on") == "2027-03-01"
    expect send_days(rex, 1).int_at("meals.0.portions.0.food_id") == chunks
  })
}

// The supply is two days of kibble, six mixed days, and two days of a prescription.
test "after any new diet on any day, a supply counts up to its first meal that's ruled out" {
  (days_on, approved) = (each(0, 1, 2, 7, 8, 9), each<List<Int>?>(none, [], [1], [2], [1, 2]))
  with_server(() => {
    (kibble, renal) = (add_food("Kibble"), add_prescription("Renal"))
    _ = (donate(kibble, 530), donate(renal, 9000))
    rex = foster(add_dog("Rex", on: kibble, diet: restricted_to([kibble, renal])))
    expect send_days(rex, 10).int_at("meals.2.changeover.day") == 1
    skip_days(days_on)

    diet = approved.map(ids => restricted_to(ids)) else copy ordinary
    expect put_diet(manager(), rex, diet).status() == 200

    (may_eat, due) = (approved else [kibble], sheet().text_at("fosters.0.food_due_on"))
    ruled_out = List.filled_by(10, n => n).first_where(n => {
      n >= days_on and ((n < 8 and not may_eat.has(kibble)) or (n >= 2 and not may_eat.has(renal)))
    })

    expect due == date(ruled_out else 10)
    expect manager().get("/animals/{rex}/handouts").int_at("items.0.meals.size")
      == (ruled_out else 10)
  })
}

// Sending takes longer, so it only wins with a head start.
test "a bag that's sent as its food loses approval never counts" {
  head_start = 10ms * each(0..=15)
  with_server(() => {
    id = donate(add_food("Kibble"), 500)
    rex = foster(add_dog("Rex"))
    replies = tasks.map_index(2, at => {
      if at == 0 { return send_bag(rex, id) }
      _ = tasks.sleep(head_start)
      put_diet(manager(), rex, restricted_to([]))
    })

    expect replies[1].status() == 200 and sheet().text_at("fosters.0.food_due_on") == "2027-03-01"
    if replies[0].status() == 201 {
      expect grams_left(id) == 0
    } else {
      expect replies[0].text_at("code") == "not_approved" and grams_left(id) == 500
    }
  })
}

test "an approved supply still counts when this morning's bowl in the kennel no longer would" {
  with_server(() => {
    (kibble, chunks) = (add_food("Kibble"), add_food("Chunks"))
    (_, of_chunks) = (donate(kibble, 500), donate(chunks, 500))
    rex = add_dog("Rex", on: kibble)
    expect feed(rex, [(kibble, 100)]).status() == 201
    expect send_bag(foster(rex), of_chunks).int_at("meals.size") == 5

    expect put_diet(manager(), rex, restricted_to([chunks])).status() == 200
    expect sheet().text_at("fosters.0.food_due_on") == "2027-03-07"
  })
}

test "shipments and feedings at the same time never share a gram" {
  with_server(() => {
    kibble = add_food("Kibble")
    id = donate(kibble, 1000)
    (rex, fay, bo) = (foster(add_dog("Rex")), foster(add_dog("Fay")), add_dog("Bo"))
    replies = tasks.map_index(3, at => match at {
      0 => send_bag(rex, id)
      1 => send_days(fay, 3)
      else => feed(bo, [(kibble, 100)])
    })

    expect replies[0].status() == 201 and replies.all(reply => reply.status() is 201 | 409)
    taken =
      replies.filter(reply => reply.status() == 201).sum(reply => reply.int_at("bags.0.grams"))
    expect taken == 1000 and grams_left(id) == 0
  })
}

test "two bags that are sent at once can't both go if a restricted animal needs one" {
  with_server(() => {
    kibble = add_food("Kibble")
    bag_ids = [donate(kibble, 2800), donate(kibble, 2800)]
    _ = donate(add_food("Chunks"), 9000)
    fay = add_dog("Fay", on: kibble, diet: restricted_to([kibble]))
    dogs = [foster(add_dog("Rex")), foster(add_dog("Bo"))]
    expect tasks.map_index(2, at => send_bag(dogs[at], bag_ids[at]).status()).sorted() == [201, 409]
    expect menus_of(fay) == "1 x28"
  })
}
