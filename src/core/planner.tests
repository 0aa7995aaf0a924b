import ./samples { bag, describe, dog, restricted, shelter_with }
import ./stock { Bag }

// Each dog eats 100 g a day.
fn today(donated: [(Int, Bag)], animals: [Animal]) -> List<Text> {
  plan_day(shelter_with(donated, animals)).map(serving => describe(serving))
}

test "an animal stays on its food, even if there's more of another" {
  expect today([(1, bag(1, 900)), (2, bag(2, 90_000))], [dog(1, on: 1)]) == ["1"]
}

test "newcomers gather on one food for as long as it would last them all" {
  dogs = [dog(1), dog(2), dog(3)]
  expect today([(1, bag(1, 500)), (2, bag(2, 6000)), (3, bag(3, 6000))], dogs) == ["2", "2", "3"]
}

test "of the foods that will last, a newcomer gets the one that spoils first" {
  donated = [(1, bag(1, 9000, 300)), (2, bag(2, 9000, 60)), (3, bag(3, 9000, 5))]
  expect today(donated, [dog(1)]) == ["2"]
}

test "a newcomer is kept off a food that a restricted diet depends on" {
  donated = [(1, bag(1, 9000)), (2, bag(2, 9000))]
  expect today(donated, [dog(1), restricted(dog(2), [1])]) == ["2", "1"]
}

test "a change with no old food to mix in is flagged, with the reason" {
  donated = [(1, bag(1, 9000, -1)), (2, bag(2, 9000)), (3, bag(3, 9000))]
  expect today(donated, [dog(1, on: 1)]) == ["2 not_enough_food"]
  expect today(donated, [restricted(dog(1, on: 2), [3])]) == ["3 not_approved"]
}

test "a restricted animal goes unfed before it gets a food that isn't approved" {
  expect today([(2, bag(1, 9000))], [restricted(dog(1, on: 1), [1])]) == ["unfed"]
}

test "the last ration goes to the animal that may eat nothing else" {
  expect today([(1, bag(1, 100))], [dog(1, on: 1), restricted(dog(2), [1])]) == ["unfed", "1"]
}

test "an animal that has today's meal gets no other" {
  expect today([(1, bag(1, 900))], [Animal { ..dog(1, on: 1), fed_through: 0 }]) == ["covered"]
}
