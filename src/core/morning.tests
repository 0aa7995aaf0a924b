import random
import ./buying/order_list
import ./buying/shopping_list
import ./food { FoodId }
import ./forecast { Schedule }
import ./meal { Menu }
import ./plan { Plan }
import ./samples { bag, describe, dog, random_shelter, restricted, shelter_with }

// Records today's bowl as the server would, if there's the food for it.
fn record(edit state: Shelter, at: Size, menu: Menu) {
  var after = copy state, taken = Stock()
  for portion in state.portions(menu, state.animals[at].kcal_per_day) {
    edit bags = after.stock[portion.food_id]
    if not stock.draw(edit bags, portion.grams, 0, 0) { return }
    for n, was in state.stock[portion.food_id] {
      grams = was.grams - bags[n].grams
      if grams > 0 {
        taken.get_or_insert(portion.food_id, []).push(Bag { ..was, grams })
      }
    }

    bags = stock.in_order_of_use(bags.filter(each => each.grams > 0))
  }

  after.bowls.push(Bowl { at, menu_before: state.animals[at].last_menu, taken })
  after.animals[at].last_menu = menu
  after.animals[at].fed_through = 0
  state = after
}

fn donate(edit state: Shelter, food: Int, donated: Bag) {
  state.stock[FoodId(food)] = stock.in_order_of_use(state.stock[FoodId(food)] + [donated])
}

fn sheet(state: Shelter) -> List<Text> {
  Plan.new(state).schedules.map(schedule => describe(schedule.servings[0]))
}

// The first dog is to start a changeover, which it wouldn't if the rest of the day were planned
// afresh once the second had been fed. The others are on food 3.
fn making_way(others: Size = 0) -> Shelter {
  shelter_with(
    [(1, bag(1, 5000)), (2, bag(2, 600)), (3, bag(3, 900_000))],
    [dog(1, on: 2), restricted(dog(2, on: 2), [2])]
      + List.filled_by(others, n => dog(3 + n, on: 3)),
  )
}

test "a bowl is put back in the bags that it emptied or opened" {
  start = shelter_with([(1, bag(1, 60, 5)), (1, bag(2, 500)), (1, bag(3, 500))], [dog(1, on: 2)])
  var state = copy start
  record(edit state, 0, :single(FoodId(1)))
  restored = Morning.before(state, state.bowls)
  expect restored.state == start and restored.put_back == [0]
}

// Otherwise the plan would take the new bag for eaten, and count on 100 g of the old that's gone.
test "a bowl stays given if a bag that spoils sooner has come since" {
  var state = making_way()
  record(edit state, 1, :single(FoodId(2)))
  donate(edit state, 2, bag(4, 100, expires_on: 0))
  expect Morning.before(state, state.bowls).put_back.is_empty()
}

test "a large shelter's sheet stands through any number of its own bowls, and a few others" {
  (off_sheet, expected) = each((0, "2>1 day 1"), (50, "2>1 day 1"), (51, "2"))
  var state = making_way(others: 198)
  donate(edit state, 1, bag(4, 900_000))
  for at in 1..200 {
    record(
      edit state,
      at,
      :single(FoodId(if at == 1 { 2 } else if at < 2 + off_sheet { 1 } else { 3 })),
    )
  }

  expect sheet(state)[0] == expected
}

fn days_of(schedules: [Schedule]) -> List<List<Text>> {
  schedules.map(schedule => schedule.servings.map(serving => describe(serving)))
}

// Making each plan also checks it against the stock as it really is.
test "whatever was recorded before it, a bowl from the sheet changes no other meal" (seed: u64) {
  var rng = random.new(seed)
  var state = random_shelter(edit rng)
  for n in 0..12 {
    planned = Plan.new(copy state).schedules
    (at, food) = (rng.below(planned.size), 1 + rng.below(4))
    :meal(given) = planned[at].servings[0] else continue
    match rng.below(5) {
      0 => donate(edit state, food, bag(100 + n, rng.below(500), rng.below(8)))
      1 => record(edit state, at, :single(FoodId(food)))
      else => {
        record(edit state, at, given.menu)
        var expected = days_of(planned)
        expected[at][0] = "covered"
        expect days_of(Plan.new(copy state).schedules) == expected
      }
    }
  }
}

// ## Food that's only supposed to come

test "both lists are made after a bowl has emptied the newest bag, however much they buy" {
  dog_count = each(1, 20)
  dogs = List.filled_by(dog_count, id => dog(id, on: 1, kcal_per_day: 20_000))
  var state = shelter_with([(1, bag(1, 5000))], dogs)
  record(edit state, 0, :single(FoodId(1)))

  expect shopping_list.shopping_list(state).must_buy.map(each => each.grams)
    == [(dog_count * 28 - 1) * 5000]
  sacks = samples.staple(1, bag_grams: 1_000_000, delivery_days: 0)
  list = order_list.order_list(state, [sacks], [])
  expect list.still_short.is_empty()
    and list.lines.map(line => line.bags) == [(dog_count * 28 - 1).ceil_div(200)]
}
