import ./samples { DrawnAnimal, DrawnBag, bag, dog, drawn_shelter, restricted, shelter_with }

// Each is a food, its grams and the first day that it's short.
fn brief(purchases: [Purchase]) -> List<(Int, Int, Int)> {
  purchases.map(each => (Int(each.food_id), each.grams, Int(each.first_short_day)))
}

test "nothing is bought while donations will do" {
  list = shopping_list(shelter_with([(1, bag(1, 900)), (2, bag(2, 1900))], [dog(1, on: 1)]))
  expect list == ShoppingList { must_buy: [], for_gradual_changes: [], without_food: [] }
}

test "the unfed days are bought in the food that the animals are on" {
  list = shopping_list(shelter_with([(2, bag(1, 2000))], [dog(1, on: 2), dog(2, on: 2)]))
  expect brief(list.must_buy) == [(2, 3600, 10)] and list.must_buy[0].animal_ids.size == 2
}

test "only an approved food is bought for a restricted animal" {
  list = shopping_list(shelter_with([(1, bag(1, 9000))], [restricted(dog(1, on: 1), [3])]))
  expect brief(list.must_buy) == [(3, 2800, 0)] and list.for_gradual_changes.is_empty()
}

test "a little of the old food makes an abrupt change gradual" {
  list = shopping_list(shelter_with([(1, bag(1, 250)), (2, bag(2, 9000))], [dog(1, on: 1)]))
  expect list.must_buy.is_empty() and brief(list.for_gradual_changes) == [(1, 300, 2)]
}

test "an animal that no listed food suits is named" {
  cat = Animal { ..dog(1), species: "cat" }
  list = shopping_list(shelter_with([(1, bag(1, 9000))], [cat, dog(2)]))
  expect list.without_food == [cat] and list.must_buy.is_empty()
}

test "a shortage that's first seen in a late round isn't bought many times over" {
  expect grams_to_add(300, 0, 10) == 300
  expect grams_to_add(300, 1000, 10) == 1000 and grams_to_add(300, 1000, 4) == 600
}

test "buying the list ends every shortage" (bags: List<DrawnBag>, animals: List<DrawnAnimal>) {
  expect_list_is_enough(drawn_shelter(bags, animals))
}

test "a list that takes several rounds is enough when each food comes in one bag" {
  animals: List<Animal> = [
    restricted(dog(0, kcal_per_day: 170), [1]),
    restricted(dog(1, kcal_per_day: 170), [1]),
    restricted(dog(2, kcal_per_day: 340), [2]),
    dog(3, kcal_per_day: 170),
    dog(4, on: 2, kcal_per_day: 340),
    Animal { ..dog(5, on: 2, kcal_per_day: 170), fed_through: 37 },
  ]
  expect_list_is_enough(Shelter { ..drawn_shelter([], []), animals })
}

fn expect_list_is_enough(take start: Shelter) {
  var state = start
  list = shopping_list(state)
  expect list.without_food.all(each => state.foods.all((_, food) => not each.may_eat(food)))

  for purchase in list.must_buy { put_on_shelf(edit state, purchase) }
  for schedule in Plan.new(state).schedules {
    expect list.without_food.has(schedule.animal) or not schedule.servings.has(:unfed)
  }

  for purchase in list.for_gradual_changes { put_on_shelf(edit state, purchase) }
  for schedule in Plan.new(state).schedules {
    for serving in schedule.servings {
      expect list.without_food.has(schedule.animal) or serving is not :unfed
      expect not (serving is :meal(given) and given.abrupt is some(:not_enough_food))
    }
  }
}
