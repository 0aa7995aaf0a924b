import ./samples { bag, dog, restricted, shelter_with, summarize }
import ./stock { Bag }

// Each dog eats 100 g a day.
fn month(donated: [(Int, Bag)], animals: [Animal]) -> List<Text> {
  simulate_days(shelter_with(donated, animals)).map(schedule => summarize(schedule))
}

test "a food is used up by the end of its changeover" {
  donated = [(1, bag(1, 1000)), (2, bag(2, 90_000))]
  expect month(donated, [dog(1, on: 1)]) == ["1 x7, 1>2 x6, 2 x15"]
}

test "animals that share a food all leave it gradually" {
  donated = [(1, bag(1, 2000)), (2, bag(2, 90_000))]
  expect month(donated, [dog(1, on: 1), dog(2, on: 1), dog(3, on: 1)])
    == ["1 x4, 1>2 x6, 2 x18", "1 x4, 1>2 x6, 2 x18", "1 x3, 1>2 x6, 2 x19"]
}

test "an animal goes from bag to bag, and is unfed after the last" {
  donated = [(1, bag(1, 500)), (2, bag(2, 800)), (3, bag(3, 700))]
  expect month(donated, [dog(1, on: 1)]) == ["1 x2, 1>2 x6, 2 x2, 2>3 x6, 3 x4, unfed x8"]
}

test "a change that will be abrupt is known in advance" {
  donated = [(1, bag(1, 250)), (2, bag(2, 90_000))]
  expect month(donated, [dog(1, on: 1)]) == ["1 x2, 2 not_enough_food x1, 2 x25"]
}

test "an open bag's six weeks count as its expiry" {
  donated = [(1, Bag { ..bag(1, 9000), opened_on: -32 }), (2, bag(2, 90_000))]
  expect month(donated, [dog(1, on: 1)]) == ["1 x5, 1>2 x6, 2 x17"]
}

test "a changeover that starts on the last day is planned to its end" {
  donated = [(1, bag(1, 3000)), (2, bag(2, 90_000))]
  expect month(donated, [dog(1, on: 1)]) == ["1 x27, 1>2 x6"]
}

test "a changeover that a foster supply leaves unfinished is planned to its end" {
  begun = meal.Mix { from: FoodId(1), to: FoodId(2), day: 2 }
  fostered = Animal { ..dog(1), last_menu: :mixed(begun), fed_through: 27 }
  expect month([(1, bag(1, 150)), (2, bag(2, 900))], [fostered]) == ["covered x28, 1>2 x4"]
}

test "if there's only enough for one of two changeovers, the same one has it every day" {
  begun = meal.Menu.mixed(meal.Mix { from: FoodId(1), to: FoodId(2), day: 1 })
  first = Animal { ..dog(1), last_menu: begun }
  second = Animal { ..restricted(dog(2), [1, 2]), last_menu: begun, fed_through: 0 }
  expect month([(1, bag(1, 300)), (2, bag(2, 9000))], [first, second])
    == ["1>2 x5, 2 x23", "covered x1, 2 not_enough_food x1, 2 x26"]
}

test "a fostered animal is planned for from the day that its supply ends" {
  fostered = Animal { ..dog(1, on: 1), fed_through: 9 }
  donated = [(1, bag(1, 300)), (2, bag(2, 90_000))]
  expect month(donated, [fostered]) == ["covered x10, 1>2 x6, 2 x12"]
}

test "an ordinary animal makes way on a food that a restricted one needs" {
  donated = [(1, bag(1, 3300)), (2, bag(2, 90_000))]
  expect month(donated, [dog(1, on: 1), restricted(dog(2, on: 1), [1])])
    == ["1>2 x6, 2 x22", "1 x28"]
}

test "it also makes way on the food that a restricted one will change to" {
  donated = [(1, bag(1, 1000)), (2, bag(2, 2400)), (3, bag(3, 90_000))]
  expect month(donated, [dog(1, on: 2), restricted(dog(2, on: 1), [1, 2])])
    == ["2>3 x6, 3 x22", "1 x7, 1>2 x6, 2 x15"]
}

test "it doesn't make way by going unfed, or for a scrap of another food" {
  animals = [dog(1, on: 1), restricted(dog(2, on: 1), [1])]
  expect month([(1, bag(1, 2000))], animals) == ["1 x10, unfed x18", "1 x10, unfed x18"]

  // After seven days, just the two exits are left.
  expect month([(1, bag(1, 2000)), (2, bag(2, 500))], animals)
    == ["1 x7, 1>2 x6, 2 x2, unfed x13", "1 x10, unfed x18"]
}
