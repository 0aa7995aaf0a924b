import random
import ../plan { Plan }
import ../samples {
  bag, delivered_by_hand, delivery, dog, random_shelter, restricted, shelter_with, ten_days_of_food,
}

test "a changeover can't start until its new food has come" {
  expect hardships(ten_days_of_food(), [delivery(2, day: 7, bags: 2)]) == [Hardship {}]
  expect hardships(ten_days_of_food(), [delivery(2, day: 8, bags: 2)])
    == [Hardship { abrupt_changes: 1, first_short_day: 10 }]
  expect hardships(ten_days_of_food(), [delivery(2, day: 12, bags: 2)])
    == [Hardship { unfed_days: 2, abrupt_changes: 1, first_short_day: 10 }]
}

test "food can be eaten on the day that it comes, and only the 28 days count" {
  expect hardships(ten_days_of_food(), [delivery(1, day: 10, bags: 2)]) == [Hardship {}]
  expect hardships(ten_days_of_food(), [delivery(1, day: 28, bags: 2)])
    == [Hardship { unfed_days: 18, first_short_day: 10 }]
}

test "a change that a diet forces is abrupt, but isn't a shortage" {
  state = shelter_with([(1, bag(1, 9000))], [restricted(dog(1, on: 1), [2])])
  expect hardships(state, [delivery(2, day: 0, bags: 3)]) == [Hardship { abrupt_changes: 1 }]
}

test "the largest order that can be placed is tried at once" {
  largest = delivery(2, day: 7, bags: 2_147_483_647, bag_grams: each(1, 1_000_000))
  expect hardships(ten_days_of_food(), [largest]) == [Hardship {}]
}

test "with nothing to come, a trial has the plan's unfed days" (seed: u64) {
  var rng = random.new(seed)
  state = random_shelter(edit rng)
  expect hardships(state, []).map(each => each.unfed_days)
    == Plan.new(state).schedules.map(each => each.unfed_days())
}

// Some of these are far more than plenty, and some fill several lots.
fn random_delivery(edit rng: random.Rng) -> Delivery {
  bag_grams = [250, 1000, 2700, 400_000][rng.below(4)]
  bags = rng.below(if rng.below(4) == 0 { 400 } else { 8 })
  delivery(1 + rng.below(4), rng.below(30), bags, bag_grams)
}

test "each day's meals are those that stocking every bag by itself would give" (seed: u64) {
  var rng = random.new(seed)
  state = random_shelter(edit rng)
  deliveries = List.filled_by(rng.below(6), _ => random_delivery(edit rng))

  var trial = Trial(state), last_menus = state.animals.map(each => each.last_menu)
  for servings in delivered_by_hand(state, deliveries) {
    for at, serving in servings {
      if serving is :meal(given) { last_menus[at] = given.menu }
    }

    trial.live_a_day(deliveries)
    expect trial.state.animals.map(each => each.last_menu) == last_menus
  }
}
