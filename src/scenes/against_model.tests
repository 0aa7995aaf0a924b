// Generated days of work, taken on both the server and the plain model in model.tests.
import json
import server/scenarios { Reply }
import server/test_db
import /src/main { with_server }
import ./model { Model, Refused }
import ./steps {
  ShownMeal, add_dog, add_food, add_prescription, correct_food, date, donate, feed, foster,
  listed_bags, manager, open_bag, ordinary, plan_of, put_diet, recount, redate, restricted_to,
  send_bag, send_days, skip_days, undo,
}

with scenarios

type DogId = Int where 1 <= it <= 2
type FoodId = Int where 1 <= it <= 3
type Fifties = Int where 1 <= it <= 12
type FewDays = Int where 0 <= it <= 3

// There's no food 4.
type MaybeListed = Int where 1 <= it <= 4

// Picks a bag or a handout, counting back from the newest.
type Back = Int where 0 <= it <= 4

// A dog that eats 100 g a day gets one food, or the first mix of a changeover to the next food.
type BowlKind = single(FoodId) | mixed(FoodId)

type Action =
  | donate(FoodId, Fifties, FewDays?)
  | open(Back)
  | recount(Back, Fifties?)
  | redate(Back, FewDays?)
  | recall(FoodId)
  | correct_food(Back, MaybeListed, Fifties?, FewDays?)
  | feed(DogId, BowlKind)
  | feed_late(DogId, BowlKind, FewDays)
  | place(DogId)
  | send_days(DogId, Fifties)
  | send_bag(DogId, Back, Fifties?)
  | bring_back(DogId)
  | set_diet(DogId, List<FoodId>?)
  | undo(Back)
  | next_day
  | skip_fortnights(FewDays)

type Actions = List<Action> where 10 <= it.size <= 40

test "the records agree with a plain model, so each gram leaves once and returns at most once" (
  actions: Actions,
) {
  set_time_limit(5m)
  with_server(() => {
    _ = (add_food("Kibble"), add_food("Chunks"), add_prescription("Renal"))
    _ = (add_dog("Rex", on: 1), add_dog("Fay", on: 1))
    var expected = Model { dogs: [model.Dog {}, model.Dog {}] }, handout_ids = List<Int>()

    // There's food, a foster home and a missed day to begin with, so that few actions are refused.
    opening: List<Action> = [
      :donate(3, 8, none),
      :donate(2, 12, none),
      :donate(2, 12, none),
      :donate(1, 12, none),
      :place(1),
      :next_day,
    ]
    for action in opening + actions {
      act(edit expected, edit handout_ids, action)
      expect_same_bags(expected)
      for dog_id in 1..=2 { expect_same_handouts(expected, dog_id) }
      expect_plans_follow(expected)
    }

    for food_id in 1..=3 { recall_on_both(edit expected, food_id) }
  })
}

// Takes the action on both. `handout_ids` includes those that have been undone.
fn act(edit expected: Model, edit handout_ids: List<Int>, action: Action) {
  today = expected.today
  match action {
    :donate(food_id, fifties, keeps) => {
      (grams, expires_on) = (fifties * 50, today + (keeps.map(days => days * 3) else 300))
      id = donate(food_id, grams, date(expires_on))
      expected.bags.push(model.Bag { id, food_id, grams, received_on: today, expires_on })
    }
    :open(back) => {
      id = expected.bag_id(back)
      open_bag(id)
      expected.open(id, today)
    }
    :recount(back, fifties) => {
      (id, grams) = (expected.bag_id(back), (fifties else 0) * 50)
      recount(id, grams)
      expected.recount(id, grams)
    }
    :redate(back, keeps) => {
      (id, expires_on) = (expected.bag_id(back), today + (keeps.map(days => days * 2 - 1) else 300))
      redate(id, expires_on)
      expected.redate(id, expires_on)
    }
    :recall(food_id) => recall_on_both(edit expected, food_id)
    :correct_food(back, food_id, fifties, keeps) => {
      (grams, expires_on) = (fifties.map(n => n * 50), keeps.map(days => today + days * 2 - 1))
      correct_both(edit expected, expected.bag_id(back), food_id, grams, expires_on)
    }
    :feed(dog_id, bowl) => handout_ids.extend(feed_both(edit expected, dog_id, bowl, today))
    :feed_late(dog_id, bowl, days) => {
      handout_ids.extend(feed_both(edit expected, dog_id, bowl, today - 1 - days))
    }
    :place(dog_id) => expected.dogs[foster(dog_id) - 1].is_fostered = true
    :send_days(dog_id, days) => {
      planned = plan_of(dog_id).map(each => each.portions)
      handout_ids.extend(hand_out(edit expected, send_days(dog_id, days), today, before => {
        before.planned_days(dog_id, planned, days)
      }))
    }
    :send_bag(dog_id, back, fifties) => {
      bag_id = expected.bag_id(back)
      handout_ids.extend(send_bag_on_both(edit expected, dog_id, bag_id, fifties.map(n => n * 50)))
    }
    :bring_back(dog_id) => {
      expect manager().delete("/animals/{dog_id}/foster").status() == 200
      expected.bring_back(dog_id)
    }
    :set_diet(dog_id, food_ids) => {
      approved = food_ids.map(ids => ids.map(id => Int(id)))
      diet = approved.map(ids => restricted_to(ids)) else copy ordinary
      expect put_diet(manager(), dog_id, diet).status() == 200
      expected.set_diet(dog_id, approved)
    }
    :undo(back) => if not handout_ids.is_empty() {
      id = handout_ids[handout_ids.size - 1 - back % handout_ids.size]
      reply = manager().delete("/handouts/{id}")
      expected.undo(id) catch refused {
        expect (if reply.status() == 404 { "not_found" } else { reply.text_at("code") })
          == refused.code
        return
      }

      expect reply.status() == 204
    }
    :next_day => expected.skip(1)
    :skip_fortnights(count) => expected.skip(count * 14)
  }
}

fn Model.bag_id(self, back: Back) -> Int { @bags.size - back % @bags.size }

fn Model.skip(edit self, days: Int) {
  skip_days(days)
  @today += days
}

// This does as staff would, and knows only of the bags that the server lists.
fn recall_on_both(edit expected: Model, food_id: Int) {
  for id in listed_bags(food_id) {
    redate(id, expected.today - 1)
    expected.redate(id, expected.today - 1)
  }

  sent = expected.handouts.values().filter(each => each.is_sent).flat_map(each => each.meals)
  to_come = sent.filter(meal => meal.day >= expected.today).flat_map(meal => meal.portions)
  planned = (plan_of(1) + plan_of(2)).flat_map(shown => shown.portions)
  expect (to_come + planned).all(each => each.food_id != food_id)
}

fn correct_both(edit expected: Model, bag_id: Int, food_id: Int, grams: Int?, expires_on: Int?) {
  var body = json.object().put("food_id", food_id)
  if grams is some(counted) { body = body.put("grams_left", counted) }
  if expires_on is some(days_on) { body = body.put("expires_on", date(days_on)) }
  reply = manager().patch("/bags/{bag_id}", body.finish())

  expected.correct_food(bag_id, food_id) catch refused {
    expect reply.text_at("code") == refused.code
    return
  }

  expect reply.status() == 200
  if grams is some(counted) { expected.recount(bag_id, counted) }
  if expires_on is some(days_on) { expected.redate(bag_id, days_on) }
}

// Returns the handout's id, unless the model says that it's refused.
fn hand_out(
  edit expected: Model,
  reply: Reply,
  opened_on: Int?,
  predict: fn(Model) -> model.Handout fails Refused,
) -> List<Int> {
  handout = predict(expected) catch refused {
    expect reply.text_at("code") == refused.code
    return []
  }

  expected.record(reply.int_at("id"), handout, opened_on)
  [reply.int_at("id")]
}

fn feed_both(edit expected: Model, dog_id: Int, bowl: BowlKind, on_day: Int) -> List<Int> {
  given: List<(Int, Int)> = match bowl {
    :single(food_id) => [(food_id, 100)]
    :mixed(food_id) => [(food_id, 75), (food_id % 3 + 1, 25)]
  }

  portions = given.map(((food_id, grams)) => model.Portion { food_id, grams })
  hand_out(edit expected, feed(dog_id, given, date(on_day)), on_day, before => {
    before.feeding(dog_id, model.Meal { day: on_day, portions })
  })
}

fn send_bag_on_both(edit expected: Model, dog_id: Int, bag_id: Int, part: Int?) -> List<Int> {
  bag = copy expected.bags[bag_id - 1]
  other_id = 3 - dog_id
  others_plan = plan_of(other_id)
  reply = send_bag(dog_id, bag_id, part)

  is_other_restricted = expected.dogs[other_id - 1].approved is not none
  if is_other_restricted {
    expect unfed_days(plan_of(other_id)) <= unfed_days(others_plan)
  }

  // The model has no planner, so the other dog's diet or changeover has to justify this refusal.
  // core/shipment.tests says exactly when it's due.
  if reply.status() == 409 and reply.text_at("code") == "reserved" {
    expect expected.bag_to_send(dog_id, bag_id, part) succeeds
    is_in_changeover = others_plan.first_where(each => each.status != "covered") is some(next)
      and next.portions.size == 2
      and next.portions.any(each => each.food_id == bag.food_id)
    expect is_other_restricted or is_in_changeover
    return []
  }

  opened_on = if (part else bag.grams) == bag.grams { none } else { expected.today }
  hand_out(edit expected, reply, opened_on, before => before.bag_to_send(dog_id, bag_id, part))
}

fn unfed_days(days: [ShownMeal]) -> Int { days[..28].count(each => each.status == "no_food") }

fn expect_same_bags(expected: Model) {
  stored = test_db.rows("select grams_left, opened_on, food_id, expires_on from bag order by id")
  expect stored.map(row => (row[0], row[1]))
    == expected.bags.map(bag => (some("{bag.grams}"), bag.opened_on.map(opened => date(opened))))
  expect stored.map(row => (row[2], row[3]))
    == expected.bags.map(bag => (some("{bag.food_id}"), some(date(bag.expires_on))))
  expect listed_bags() == expected.listed_bags()
}

fn expect_same_handouts(expected: Model, dog_id: Int) {
  shown = json.parse(manager().get("/animals/{dog_id}/handouts").body).at("items").items().list()
  ids = expected.handouts.keys().filter(id => expected.handouts[id].dog_id == dog_id).reversed()
  expect shown.map(each => each.at("id").int()) == ids

  for at, id in ids {
    handout = expected.handouts[id]
    draws =
      shown[at].at("bags").items().map(each => (each.at("bag_id").int(), each.at("grams").int()))
    expect draws == handout.draws.map(each => (each.bag_id, each.grams))

    meals = shown[at].at("meals").items().map(each => {
      (each.at("day").text(), each.at("portions").decode<List<model.Portion>>())
    })

    expect meals == handout.meals.map(each => (date(each.day), each.portions))

    // Whatever led here, no foster home is counted on to feed what's no longer approved, or what
    // will have spoiled.
    sent_from = handout.draws.map(each => expected.bags[each.bag_id - 1])
    for each in handout.meals {
      if handout.is_sent and each.day >= expected.today {
        expect each.portions.all(portion => expected.dogs[dog_id - 1].may_eat(portion.food_id))
        expect each.portions.all(portion => {
          sent_from.any(bag => bag.food_id == portion.food_id and each.day <= bag.last_good_day())
        })
      }
    }
  }
}

// The plans go by the same records: the days that are covered, the diets and the unexpired grams.
fn expect_plans_follow(expected: Model) {
  var planned = List<(Int, model.Portion)>()
  for dog_id in 1..=2 {
    for days_on, shown in plan_of(dog_id) {
      on_day = expected.today + days_on
      expect (shown.status == "covered") == expected.meal_days(dog_id).has(on_day)
      expect shown.portions.all(each => expected.dogs[dog_id - 1].may_eat(each.food_id))
      for portion in shown.portions { planned.push((on_day, portion)) }
    }
  }

  for (from_day, first) in planned {
    later = planned.filter(((on_day, each)) => on_day >= from_day and each.food_id == first.food_id)
    good =
      expected.bags.filter(bag => bag.food_id == first.food_id and bag.last_good_day() >= from_day)
    expect later.sum(((_, each)) => each.grams) <= good.sum(bag => bag.grams)
  }
}
