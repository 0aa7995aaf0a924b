import random
import ../animal { Animal }
import ../samples {
  bag, delivered_by_hand, delivery, dog, random_orders, random_shelter, random_staples, restricted,
  shelter_with, staple, ten_days_of_food,
}

fn short(at: Size, first_short_day: Size, has_suitable_staple: Bool) -> StillShort {
  StillShort { at, first_short_day, has_suitable_staple }
}

test "an animal is still short if its staple comes too late, or if it has none" {
  cat = Animal { ..dog(2), species: "cat" }
  state = shelter_with([(1, bag(1, 200))], [dog(1, on: 1), cat, restricted(dog(3), [3])])
  expect order_list(state, [staple(2)], []).still_short
    == [short(0, 2, true), short(1, 0, false), short(2, 0, false)]
}

test "an abrupt change is a shortage, unless a diet is its cause" {
  expect order_list(ten_days_of_food(), [staple(2, delivery_days: 8)], []).still_short
    == [short(0, 10, true)]

  state = shelter_with([(1, bag(1, 9000))], [restricted(dog(1, on: 1), [2])])
  expect order_list(state, [staple(2, delivery_days: 0)], []).still_short == []
}

test "the check doesn't let one animal's gain, or a day fed, make up for another harm" {
  (unfed, abrupt) = (Hardship { unfed_days: 1 }, Hardship { abrupt_changes: 1 })
  expect is_no_worse([unfed, Hardship {}], [unfed, abrupt])
  expect not is_no_worse([unfed, abrupt], [abrupt, unfed]) and not is_no_worse([abrupt], [unfed])
}

test "just the animals that a plain simulation leaves short are named" (seed: u64) {
  var rng = random.new(seed)
  (state, on_order) = (random_shelter(edit rng), random_orders(edit rng))
  list = order_list(state, random_staples(edit rng), on_order)
  days = delivered_by_hand(
    state,
    on_order + list.lines.map(line => {
      terms = line.staple.terms
      delivery(Int(line.staple.food_id), terms.delivery_days, line.bags, terms.bag_grams)
    }),
  )

  for at in 0..state.animals.size {
    first_short_day = days.find_where(servings => {
      servings[at] is :unfed
        or (servings[at] is :meal(given) and given.abrupt is some(:not_enough_food))
    })

    expect list.still_short.first_where(each => each.at == at)?.first_short_day == first_short_day
  }
}
