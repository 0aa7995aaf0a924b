import random
import ../planner { Serving }
import ../samples {
  Appetite, DrawnAnimal, DrawnBag, FoodNumber, NearDay, bag, dog, drawn_shelter, random_shelter,
  restricted, shelter_with,
}

// Each is a food, its grams and the first day that it's short.
fn brief(purchases: [Purchase]) -> List<(Int, Int, Int)> {
  purchases.map(each => (Int(each.food_id), each.grams, Int(each.first_short_day)))
}

test "nothing is bought while donations will do" {
  list = shopping_list(shelter_with([(1, bag(1, 900)), (2, bag(2, 1900))], [dog(1, on: 1)]))
  expect list == ShoppingList { must_buy: [], for_gradual_changes: [], without_food: [] }
}

// Each pair is just 28 days' food. The cat's shortage has nothing to do with the dog.
test "nothing is bought for lack of a spare alone" {
  (old_food, new_food) = each((300, 2500), (329, 2500), (400, 2400), (429, 2400), (430, 2400))
  cat = Animal { ..dog(2), species: "cat" }
  var state = shelter_with([(1, bag(1, old_food)), (2, bag(2, new_food))], [dog(1, on: 1), cat])
  state.foods[FoodId(4)].species = "cat"
  list = shopping_list(state)
  expect brief(list.must_buy) == [(4, 2800, 0)] and list.for_gradual_changes.is_empty()
}

test "an unfed day is bought even if it's because a spare has spoiled" {
  list = shopping_list(shelter_with([(1, bag(1, 900, 15)), (2, bag(2, 1900))], [dog(1, on: 1)]))
  expect brief(list.must_buy) == [(2, 100, 27)] and list.for_gradual_changes.is_empty()
}

test "the unfed days are bought in the food that the animals are on" {
  list = shopping_list(shelter_with([(2, bag(1, 2000))], [dog(1, on: 2), dog(2, on: 2)]))
  expect brief(list.must_buy) == [(2, 3600, 10)] and list.must_buy[0].animal_ids.size == 2
}

test "only an approved food is bought for a restricted animal" {
  list = shopping_list(shelter_with([(1, bag(1, 9000))], [restricted(dog(1, on: 1), [3])]))
  expect brief(list.must_buy) == [(3, 2800, 0)] and list.for_gradual_changes.is_empty()
}

test "a little of the old food makes an abrupt change gradual" {
  list = shopping_list(shelter_with([(1, bag(1, 250)), (2, bag(2, 9000))], [dog(1, on: 1)]))
  expect list.must_buy.is_empty() and brief(list.for_gradual_changes) == [(1, 300, 2)]
}

test "an animal that no listed food suits is named" {
  cat = Animal { ..dog(1), species: "cat" }
  list = shopping_list(shelter_with([(1, bag(1, 9000))], [cat, dog(2)]))
  expect list.without_food == [cat] and list.must_buy.is_empty()
}

test "a shortage that's first seen in a late round isn't bought many times over" {
  expect grams_to_add(300, 0, 10) == 300
  expect grams_to_add(300, 1000, 10) == 1000 and grams_to_add(300, 1000, 4) == 600
}

test "buying the list ends every shortage" (bags: List<DrawnBag>, animals: List<DrawnAnimal>) {
  expect_list_is_enough(drawn_shelter(bags, animals))
}

test "a list that takes several rounds is enough when each food comes in one bag" {
  animals: List<Animal> = [
    restricted(dog(0, kcal_per_day: 170), [1]),
    restricted(dog(1, kcal_per_day: 170), [1]),
    restricted(dog(2, kcal_per_day: 340), [2]),
    dog(3, kcal_per_day: 170),
    dog(4, on: 2, kcal_per_day: 340),
    Animal { ..dog(5, on: 2, kcal_per_day: 170), fed_through: 37 },
  ]
  expect_list_is_enough(Shelter { ..drawn_shelter([], []), animals })
}

fn expect_list_is_enough(take start: Shelter) {
  lacks_only_spares = Plan.new(Shelter { ..start, spare_percent: 0 }).schedules.all(schedule => {
    start.foods.all((_, food) => not schedule.animal.may_eat(food))
      or schedule.servings.all(serving => serving is not :unfed and not is_abrupt_for_lack(serving))
  })

  var state = start
  list = shopping_list(state)
  expect list.without_food.all(each => state.foods.all((_, food) => not each.may_eat(food)))

  for purchase in list.must_buy { buy(edit state, purchase) }
  for schedule in Plan.new(state).schedules {
    expect list.without_food.has(schedule.animal) or not schedule.servings.has(:unfed)
  }

  for purchase in list.for_gradual_changes { buy(edit state, purchase) }
  for schedule in Plan.new(state).schedules {
    for serving in schedule.servings {
      expect list.without_food.has(schedule.animal) or serving is not :unfed
      expect lacks_only_spares or not is_abrupt_for_lack(serving)
    }
  }
}

fn is_abrupt_for_lack(serving: Serving) -> Bool {
  serving is :meal(given) and given.abrupt is some(:not_enough_food)
}

// ## It isn't far too much

// The calories of the days that would go unfed.
fn kcal_unfed(planned: Plan) -> Int {
  planned.schedules.sum(
    each => each.servings.count(serving => serving is :unfed) * each.animal.kcal_per_day
  )
}

// A day's calories for each change that's abrupt for lack of food.
fn kcal_of_abrupt_days(planned: Plan) -> Int {
  planned.schedules.sum(each => {
    each.animal.kcal_per_day * each.servings.count(serving => is_abrupt_for_lack(serving))
  })
}

fn kcal_in(state: Shelter, purchases: [Purchase]) -> Int {
  purchases.sum(each => each.grams * state.food(each.food_id).kcal_per_kg) / 1000
}

test "when no animal has a choice of food, just the unfed days are bought" (
  bags: List<DrawnBag>,
  animals: List<(Appetite, FoodNumber, NearDay?)>,
) {
  state = drawn_shelter(bags, animals.map(((appetite, food, fed_through)) => {
    DrawnAnimal { appetite, on: food, changing_to: none, approved: [food], fed_through }
  }))

  (list, planned) = (shopping_list(state), Plan.new(state))
  expect list.for_gradual_changes.is_empty()
  for food_id, food in state.foods {
    unfed_grams = planned.schedules.filter(each => each.animal.may_eat(food)).sum(each => {
      each.servings.count(serving => serving is :unfed)
        * food.grams_for(each.animal.kcal_per_day, 100)
    })

    expect list.must_buy.filter(each => each.food_id == food_id).sum(each => each.grams)
      == unfed_grams
  }
}

// Bought food can draw other animals onto it, so one shelter's list has no tight bound.
test "nothing is bought without a shortage, or over twice what could be eaten" (
  bags: List<DrawnBag>,
  animals: List<DrawnAnimal>,
) {
  state = drawn_shelter(bags, animals.map(each => as_it_could_be_sent(each)))
  (list, planned) = (shopping_list(state), Plan.new(state))
  if kcal_unfed(planned) == 0 {
    expect list.must_buy.is_empty()
    expect list.for_gradual_changes.is_empty() == (kcal_of_abrupt_days(planned) == 0)
  }

  for purchase in list.must_buy + list.for_gradual_changes {
    food = state.food(purchase.food_id)
    eaters = state.animals.filter(each => each.may_eat(food))
    expect purchase.animal_ids.all(id => eaters.any(each => each.id == id))
    expect purchase.grams
      <= 2 * (28 + 6) * eaters.sum(each => food.grams_for(each.kcal_per_day, 100))
  }
}

// Only planned days can leave a changeover unfinished, and those past the 28 are refused.
fn as_it_could_be_sent(drawn: DrawnAnimal) -> DrawnAnimal {
  if drawn.changing_to is none { return drawn }
  DrawnAnimal { ..drawn, fed_through: drawn.fed_through.map(day => min(day, 27)) }
}

// The mixed days take three days' calories of the old food, so that's the least for most changes.
test "over many shelters, the list is close to what's short" {
  var rng = random.new(1), unfed = 0, must_buy = 0, abrupt = 0, for_changes = 0
  for _ in 0..200 {
    var state = random_shelter(edit rng)
    list = shopping_list(copy state)
    unfed += kcal_unfed(Plan.new(state))
    must_buy += kcal_in(state, list.must_buy)

    for purchase in list.must_buy { buy(edit state, purchase) }
    abrupt += kcal_of_abrupt_days(Plan.new(state))
    for_changes += kcal_in(state, list.for_gradual_changes)
  }

  expect 0 < must_buy <= unfed * 11 / 10
  expect 0 < for_changes <= abrupt * 6
}
