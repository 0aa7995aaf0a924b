import ./samples { dog_food }

test "calories become whole grams, rounded up" {
  expect dog_food(1, 4000).grams_for(400, 100) == 100
  expect dog_food(1, 3500).grams_for(1000, 100) == 286
  expect dog_food(1, 10_000).grams_for(1, 25) == 1
  expect dog_food(1, 100).grams_for(20_000, 100) == 200_000
}

test "a changeover mixes by calories, and not by weight" {
  (rich, light) = (dog_food(1, 4000), dog_food(2, 2000))
  days: [MixedDay; 6] = [1, 2, 3, 4, 5, 6]
  expect days.map(day => old_portion(rich, 400, day).grams) == [75, 75, 50, 50, 25, 25]
  expect days.map(day => new_portion(light, 400, day).grams) == [50, 50, 100, 100, 150, 150]
}

test "a changeover ends after its sixth day" {
  fifth = Mix { from: FoodId(1), to: FoodId(2), day: 5 }
  sixth = Mix { ..fifth, day: 6 }
  expect Menu.mixed(fifth).next_mix() == sixth
  expect Menu.mixed(sixth).next_mix() is none and Menu.mixed(sixth).food_id() == FoodId(2)
}
