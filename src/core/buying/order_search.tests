import random
import ../samples {
  bag, delivered_by_hand, delivery, dog, dog_food, random_orders, random_shelter, random_staples,
  restricted, shelter_with, staple, ten_days_of_food,
}

// Each is a food and its bags.
fn bags_for(state: Shelter, staples: [Staple], on_order: [Delivery] = []) -> List<(Int, Int)> {
  propose(state, staples, on_order).map(line => (Int(line.staple.food_id), Int(line.bags)))
}

test "just the whole bags that the 28 days need are ordered" {
  expect bags_for(ten_days_of_food(), [staple(2)]) == [(2, 2)]
  expect bags_for(shelter_with([(1, bag(1, 2800))], [dog(1, on: 1)]), [staple(2)]) == []
  expect bags_for(ten_days_of_food(), []) == []
    and bags_for(shelter_with([], []), [staple(2)]) == []
}

test "what's on order counts if it comes in time" {
  expect bags_for(ten_days_of_food(), [staple(2)], [delivery(2, day: 3, bags: 2)]) == []
  expect bags_for(ten_days_of_food(), [staple(2)], [delivery(2, day: 9, bags: 2)]) == [(2, 1)]
  expect bags_for(ten_days_of_food(), [staple(2)], [delivery(2, day: 28, bags: 2)]) == [(2, 2)]
}

test "the cheapest per calorie is preferred, and then the first listed" {
  expect bags_for(ten_days_of_food(), [staple(3, 2000, 1000), staple(2)]) == [(2, 2)]
  expect bags_for(ten_days_of_food(), [staple(2), staple(3, 2000, 999)]) == [(3, 1)]

  var state = ten_days_of_food()
  state.foods[FoodId(3)] = dog_food(3, 5000)
  expect bags_for(state, [staple(2), staple(3, price: 624)]) == [(3, 2)]
  expect bags_for(state, [staple(2), staple(3, price: 626)]) == [(2, 2)]
}

test "the highest prices are compared exactly" {
  staples = [staple(2, 1_000_000, 2_147_483_647), staple(3, 1_000_000, 2_147_483_646)]
  var state = ten_days_of_food()
  for id in 2..=3 { state.foods[FoodId(id)] = dog_food(id, 10_000) }
  expect bags_for(state, staples) == [(3, 1)]
}

test "a dearer staple only bridges the days until a cheaper one can come" {
  staples = [staple(2), staple(3, price: 300, delivery_days: 8)]
  expect bags_for(ten_days_of_food(), staples).sorted() == [(2, 1), (3, 1)]
}

test "a staple is ordered so that an animal can make way for a restricted one" {
  state = shelter_with([(1, bag(1, 3500))], [restricted(dog(1, on: 1), [1]), dog(2, on: 1)])
  expect bags_for(state, [staple(2)]) == [(2, 3)]
}

// ## By when

// Each is a food, its bags and its `order_by`.
fn list_for(state: Shelter, staples: [Staple]) -> List<(Int, Int, Int)> {
  propose(state, staples, []).map(line => {
    (Int(line.staple.food_id), Int(line.bags), Int(line.order_by))
  })
}

test "a new food comes on the last day that a changeover can start" {
  delivery_days = each(0..=7)
  expect list_for(ten_days_of_food(), [staple(2, delivery_days: delivery_days)])
    == [(2, 2, 7 - delivery_days)]
}

test "more of the same food comes on the day that it would run out" {
  expect list_for(ten_days_of_food(), [staple(1)]) == [(1, 2, 7)]
  expect list_for(shelter_with([(1, bag(1, 2700))], [dog(1, on: 1)]), [staple(1)]) == [(1, 1, 24)]
}

test "food that's too late for a changeover comes before the first unfed day, or else at once" {
  expect list_for(ten_days_of_food(), [staple(2, delivery_days: 8)]) == [(2, 2, 2)]
  expect list_for(ten_days_of_food(), [staple(2, delivery_days: 21)]) == [(2, 1, 0)]
}

test "a staple that's too slow, or a prescription, gives way to a dearer one" {
  var state = ten_days_of_food()
  dearer = staple(2, 2000, 1000)
  expect list_for(state, [dearer, staple(3, 2000, 600, 5)]) == [(3, 1, 2)]
  expect list_for(state, [dearer, staple(3, 2000, 600, 8)]) == [(2, 1, 4)]

  state.foods[FoodId(3)].is_prescription = true
  expect list_for(state, [dearer, staple(3, 2000, 600, 5)]) == [(2, 1, 4)]
}

// One bag of food 2 is enough if it comes on day 7, but not if it comes sooner and leaves a spare.
// Topping it up with the cheaper food 3 would give that line no last day.
test "a cheaper staple is passed over if no day would be too late for it" {
  staples = [staple(2, 1800, 900), staple(3, price: 100, delivery_days: 8)]
  expect list_for(ten_days_of_food(), staples) == [(2, 2, 4)]
}

test "the most urgent line is first" {
  animals = [restricted(dog(1, on: 1), [1]), restricted(dog(2, on: 2), [2])]
  state = shelter_with([(1, bag(1, 2000)), (2, bag(2, 1000))], animals)
  expect list_for(state, [staple(1), staple(2)]) == [(2, 2, 7), (1, 1, 17)]
}

// ## Generated shelters
// These judge a list by what NOTES.md calls enough, and use neither the search's trials nor its
// plenty.

data Case { state: Shelter, staples: List<Staple>, on_order: List<Delivery> }

fn random_case(seed: u64) -> Case {
  var rng = random.new(seed)
  Case {
    state: random_shelter(edit rng),
    staples: random_staples(edit rng),
    on_order: random_orders(edit rng),
  }
}

// Each animal's unfed days and abrupt changes.
fn Case.harm_with(self, lines: [Line]) -> List<(Int, Int)> {
  ordered = lines.map(line => {
    terms = line.staple.terms
    delivery(
      Int(line.staple.food_id),
      line.order_by + terms.delivery_days,
      line.bags,
      terms.bag_grams,
    )
  })

  days = delivered_by_hand(@state, @on_order + ordered)
  List.filled_by(
    @state.animals.size,
    at => (
      days.count(servings => servings[at] is :unfed),
      days.count(servings => servings[at] is :meal(given) and given.abrupt is not none),
    ),
  )
}

fn tonnes_of(staples: [Staple]) -> List<Line> {
  staples.map(each => Line {
    staple: staple(Int(each.food_id), 1_000_000, 0, each.terms.delivery_days),
    bags: 9,
  })
}

fn Case.is_enough(self, lines: [Line]) -> Bool {
  (harm, least) = (@harm_with(lines), @harm_with(tonnes_of(@staples)))
  List
    .filled_by(harm.size, at => at)
    .all(at => harm[at].0 <= least[at].0 and harm[at].1 <= least[at].1)
}

fn Case.expect_just_enough_bags(self, lines: [Line]) {
  expect Set.of(lines.map(line => line.staple.food_id)).size == lines.size
  expect lines.all(line => line.bags > 0 and @staples.has(line.staple))

  var today = lines.map(line => Line { ..line, order_by: 0 })
  expect @is_enough(today)
  for at in 0..today.size {
    today[at].bags -= 1
    expect not @is_enough(today)
    today[at].bags += 1
  }
}

fn Case.is_just_in_time(self, lines: [Line]) -> Bool {
  for at in 0..lines.size {
    var later = copy lines
    later[at].order_by += 1
    if @is_enough(later) { return false }
  }

  @is_enough(lines)
}

test "a list is just enough" (seed: u64) {
  case = random_case(seed)
  lines = propose(case.state, case.staples, case.on_order)
  case.expect_just_enough_bags(lines)
  expect case.is_enough(lines)
}

test "once a list has been ordered, nothing more is asked for" (seed: u64) {
  case = random_case(seed)
  lines = propose(case.state, case.staples, case.on_order)
  today = lines.map(line => Line { ..line, order_by: 0 }.delivery())
  expect propose(case.state, case.staples, case.on_order + today).is_empty()
}

// The seeds are fixed, since a few shelters in a million are like the next test's.
test "a list is just in time" {
  set_time_limit(120s)
  for seed in 0..500 {
    case = random_case(u64(seed))
    lines = propose(case.state, case.staples, case.on_order)
    case.expect_just_enough_bags(lines)
    expect case.is_just_in_time(lines) and lines.map(line => line.order_by).is_sorted()
  }
}

// Each staple suits one dog, so there's no other choice.
test "a line that can have no last day is ordered to come on the last of the 28" {
  set_time_limit(120s)
  animals = [
    restricted(dog(1, on: 3, kcal_per_day: 694), [3, 4]),
    restricted(dog(2, on: 2, kcal_per_day: 678), [2, 5]),
    restricted(dog(3, on: 1, kcal_per_day: 732), [1, 2, 3]),
  ]
  var state = shelter_with([(2, bag(1, 4812, 6)), (2, bag(2, 5030)), (3, bag(3, 11_724))], animals)
  state.stock[FoodId(5)] = []
  for (id, kcal_per_kg) in [(2, 3646), (3, 3060), (4, 3674), (5, 3370)] {
    state.foods[FoodId(id)] = dog_food(id, kcal_per_kg)
  }

  case = Case { state, staples: [staple(4, 5000, 1800, 2), staple(5, 2000, 880, 3)], on_order: [] }
  lines = propose(case.state, case.staples, [])
  case.expect_just_enough_bags(lines)
  expect case.is_enough(lines) and lines.map(line => line.delivery().day) == [23, 27]

  for first in 0..horizon_days {
    for second in 0..horizon_days {
      dated = [Line { ..lines[0], order_by: first }, Line { ..lines[1], order_by: second }]
      expect not case.is_just_in_time(dated)
    }
  }
}
