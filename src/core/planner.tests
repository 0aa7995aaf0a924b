import ./samples { bag, describe, dog, restricted, shelter_with }
import ./stock { Bag }

// Each dog eats 100 g a day.
fn today(donated: [(Int, Bag)], animals: [Animal]) -> List<Text> {
  plan_day(shelter_with(donated, animals)).map(serving => describe(serving))
}

test "an animal stays on its food, even if there's more of another" {
  expect today([(1, bag(1, 900)), (2, bag(2, 90_000))], [dog(1, on: 1)]) == ["1"]
}

test "newcomers gather on one food for as long as it would last them all" {
  dogs = [dog(1), dog(2), dog(3)]
  expect today([(1, bag(1, 500)), (2, bag(2, 6000)), (3, bag(3, 6000))], dogs) == ["2", "2", "3"]
}

test "of the foods that will last, a newcomer gets the one that spoils first" {
  donated = [(1, bag(1, 9000, 300)), (2, bag(2, 9000, 60)), (3, bag(3, 9000, 5))]
  expect today(donated, [dog(1)]) == ["2"]
}

test "a newcomer is kept off a food that a restricted diet depends on" {
  donated = [(1, bag(1, 9000)), (2, bag(2, 9000))]
  expect today(donated, [dog(1), restricted(dog(2), [1])]) == ["2", "1"]
}

test "a change with no old food to mix in is flagged, with the reason" {
  donated = [(1, bag(1, 9000, -1)), (2, bag(2, 9000)), (3, bag(3, 9000))]
  expect today(donated, [dog(1, on: 1)]) == ["2 not_enough_food"]
  expect today(donated, [restricted(dog(1, on: 2), [3])]) == ["3 not_approved"]
}

test "a restricted animal goes unfed before it gets a food that isn't approved" {
  expect today([(2, bag(1, 9000))], [restricted(dog(1, on: 1), [1])]) == ["unfed"]
}

test "the last ration goes to the animal that may eat nothing else" {
  expect today([(1, bag(1, 100))], [dog(1, on: 1), restricted(dog(2), [1])]) == ["unfed", "1"]
}

test "the last of a food goes to a restricted animal before one that could change gradually" {
  large = restricted(dog(2, on: 1, kcal_per_day: 1000), [1])
  expect today([(1, bag(1, 300)), (2, bag(2, 9000))], [dog(1, on: 1), large])
    == ["2 not_enough_food", "1"]

  newcomers = [2, 3, 4].map(id => restricted(dog(id), [1]))
  expect today([(1, bag(1, 300))], [dog(1, on: 1)] + newcomers) == ["unfed", "1", "1", "1"]
}

test "an animal that has today's meal gets no other" {
  expect today([(1, bag(1, 900))], [Animal { ..dog(1, on: 1), fed_through: 0 }]) == ["covered"]
}

// ## Changeovers
// A dog's mixed days take 300 g of each food.

const plenty: (Int, Bag) = (2, Bag { id: stock.BagId(99), grams: 90_000, expires_on: 1000 })

fn changing(id: Int, days_done: MixedDay) -> Animal {
  Animal { ..dog(id), last_menu: :mixed(Mix { from: FoodId(1), to: FoodId(2), day: days_done }) }
}

test "a changeover starts on the last day that leaves a tenth more than its mixed days need" {
  expect today([(1, bag(1, 430)), plenty], [dog(1, on: 1)]) == ["1"]
  expect today([(1, bag(1, 429)), plenty], [dog(1, on: 1)]) == ["1>2 day 1"]
  expect today([(1, bag(1, 399)), plenty], [dog(1, on: 1)]) == ["1>2 day 1"]
  expect today([(1, bag(1, 300)), plenty], [dog(1, on: 1)]) == ["1>2 day 1"]
}

test "a changeover starts in time to end before the old food expires" {
  expect today([(1, bag(1, 9000, 6)), plenty], [dog(1, on: 1)]) == ["1"]
  expect today([(1, bag(1, 9000, 5)), plenty], [dog(1, on: 1)]) == ["1>2 day 1"]
}

test "an animal that's too late for a changeover, or has nothing to change to, eats what's left" {
  expect today([(1, bag(1, 299)), plenty], [dog(1, on: 1)]) == ["1"]
  expect today([(1, bag(1, 300)), (2, bag(2, 399))], [dog(1, on: 1)]) == ["1"]
}

test "nobody stays an extra day on food that another needs for its changeover" {
  dogs = [dog(1, on: 1), dog(2, on: 1), dog(3, on: 1)]
  expect today([(1, bag(1, 1090)), plenty], dogs) == ["1", "1>2 day 1", "1>2 day 1"]
  expect today([(1, bag(1, 1089)), plenty], dogs) == ["1>2 day 1", "1>2 day 1", "1>2 day 1"]
}

// Food 2 would last the small dog 15 days and the large one 7. If the large one chooses first, its
// mixed days and its exit leave too little for the other.
test "those with a good food to go to choose first, unless theirs is the strictest restricted diet" {
  donated = [(1, bag(1, 900)), (2, bag(2, 1500))]
  dogs = [dog(1, on: 1, kcal_per_day: 800), dog(2, on: 1)]
  expect today(donated, dogs) == ["1>2 day 1", "1>2 day 1"]
  expect today(donated, dogs.map(each => restricted(each, [1, 2]))) == ["1>2 day 1", "1"]
}

test "a changeover that has begun keeps its old food from everyone else" {
  animals = [restricted(dog(1), [1]), changing(2, 2)]
  expect today([(1, bag(1, 150)), plenty], animals) == ["unfed", "1>2 day 3"]
}

test "a changeover that can't be finished is cut short, and flagged" {
  expect today([(1, bag(1, 149)), plenty], [changing(1, 2)]) == ["2 not_enough_food"]
  expect today([(1, bag(1, 9000))], [changing(1, 2)]) == ["1 not_enough_food"]
  expect today([(1, bag(1, 9000)), plenty], [restricted(changing(1, 2), [1])]) == ["1 not_approved"]
  expect today([plenty], [changing(1, 6)]) == ["2"]
}

test "nobody goes unfed today to save food for a changeover that hasn't begun" {
  dogs = [dog(1, on: 1), dog(2, on: 1), dog(3, on: 1)]
  expect today([(1, bag(1, 300))], dogs) == ["1", "1", "1"]
}

test "an exit is held for an animal whose foster supply is still to run out" {
  fostered = Animal { ..dog(2, on: 1), fed_through: 9 }
  expect today([(1, bag(1, 600)), plenty], [dog(1, on: 1), fostered]) == ["1>2 day 1", "covered"]
}

test "nothing is reserved for a day that its bag, once opened, wouldn't last until" {
  far_off = Animal { ..changing(1, 2), fed_through: 39 }
  expect today([(1, bag(1, 150)), plenty], [far_off, restricted(dog(2), [1])]) == ["covered", "1"]
}

// ## The spare

// The least of food 1 with which the first of these animals stays on it today.
fn least_to_stay(animals: [Animal]) -> Int? {
  for grams in reverse 0..2000 {
    if today([(1, bag(1, grams)), plenty], animals)[0] != "1" { return grams + 1 }
  }

  none
}

// It eats 101 g a day, and its mixed days take 306 g.
test "the tenth is rounded up, once" {
  expect least_to_stay([dog(1, on: 1, kcal_per_day: 404)]) == 101 + 306 + 31
}

test "the others on a food have their tenth too, even if they're fostered or changing" {
  expect least_to_stay([dog(1, on: 1), Animal { ..dog(2, on: 1), fed_through: 9 }]) == 430 + 330
  expect least_to_stay([dog(1, on: 1), changing(2, 2)]) == 430 + 165
  expect least_to_stay([restricted(dog(1, on: 1), [1, 2]), dog(2, on: 1)]) == 430 + 330
}

// Tomorrow's changeover would end on day 6, with 25 g.
test "a spare that would spoil before the last mixed day is no use to that day" {
  soon = (1, bag(1, 9000, 5))
  expect today([soon, (1, bag(2, 28)), plenty], [dog(1, on: 1)]) == ["1"]
  expect today([soon, (1, bag(2, 27)), plenty], [dog(1, on: 1)]) == ["1>2 day 1"]
}

test "a spare is never held back from another animal's meal or mixed days" {
  dogs = [dog(1, on: 1), dog(2, on: 1)]
  expect today([(1, bag(1, 600)), plenty], dogs) == ["1>2 day 1", "1>2 day 1"]
  expect today([(1, bag(1, 450)), plenty], [changing(1, 2), dogs[1]]) == ["1>2 day 3", "1>2 day 1"]

  newcomer = restricted(dog(2), [1])
  expect today([(1, bag(1, 400)), plenty], [dogs[0], newcomer]) == ["1>2 day 1", "1"]
  expect today([(1, bag(1, 250)), plenty], [changing(1, 2), newcomer]) == ["1>2 day 3", "1"]

  joining = restricted(dog(2, on: 3), [1, 3])
  expect today([(1, bag(1, 550)), plenty, (3, bag(3, 300))], [changing(1, 2), joining])
    == ["1>2 day 3", "3>1 day 1"]
}

// The exits take 2,100 g, which leaves the large dog's 600 g but not the other's 100 g as well.
test "one that has nothing to change to stays without its spare, and the others allow for that" {
  large = restricted(dog(2, on: 1, kcal_per_day: 2400), [1])
  expect today([(1, bag(1, 2750)), plenty], [dog(1, on: 1), large]) == ["1>2 day 1", "1"]
}
