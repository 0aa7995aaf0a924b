import ./samples { dog, dog_food, restricted }

test "an ordinary diet is any food for the species that needs no prescription" {
  expect dog(1).may_eat(dog_food(1))
  expect not dog(1).may_eat(Food { ..dog_food(1), species: "cat" })
  expect not dog(1).may_eat(Food { ..dog_food(1), is_prescription: true })
}

test "a restricted diet is only what's approved, which may be nothing" {
  patient = restricted(dog(1), [1])
  expect patient.may_eat(Food { ..dog_food(1), is_prescription: true })
  expect not patient.may_eat(dog_food(2))
  expect not restricted(dog(1), []).may_eat(dog_food(1))
}

test "an animal is next due today, unless it has today's meal" {
  expect dog(1).next_due(10) == 10
  expect Animal { ..dog(1), fed_through: 3 }.next_due(10) == 10
  expect Animal { ..dog(1), fed_through: 10 }.next_due(10) == 11
}
