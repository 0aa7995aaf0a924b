import ./animal { Animal }
import ./meal { Menu, Mix }
import ./samples {
  DrawnAnimal, DrawnBag, Hundreds, bag, dog, drawn_shelter, restricted, shelter_with,
}

fn left(packed: Shipment, food_id: Int) -> List<Int> {
  packed.stock_left[FoodId(food_id)].map(each => Int(each.grams))
}

test "planned days include the mixed ones, and start after the last supply" {
  fostered = Animal { ..dog(1, on: 1), fed_through: 1 }
  packed = as_planned(shelter_with([(1, bag(1, 430)), (2, bag(2, 9000))], [fostered]), 0, 4)
  expect packed.meals.map(each => each.day) == [2, 3, 4, 5]
  expect packed.meals.map(each => each.menu.mix()?.day) == [none, 1, 2, 3]
  expect left(packed, 1) == [130] and left(packed, 2) == [8900]
}

test "each planned day comes from a bag that's still good then" {
  state = shelter_with([(1, bag(1, 900, 1)), (1, bag(2, 9000))], [dog(1, on: 1)])
  expect left(as_planned(state, 0, 5), 1) == [700, 8700]
}

test "days that the plan has no food for aren't packed" {
  state = shelter_with([(1, bag(1, 500))], [dog(1, on: 1)])
  expect as_planned(state, 0, 6) fails :not_enough_food
  expect as_planned(state, 0, 29) fails :beyond_plan
}

test "nothing is packed past the horizon, even to finish a changeover" {
  begun = Menu.mixed(Mix { from: FoodId(1), to: FoodId(2), day: 1 })
  far_off = Animal { ..dog(1), last_menu: begun, fed_through: 41 }
  state = shelter_with([(1, bag(1, 900)), (2, bag(2, 900))], [far_off])
  expect as_planned(state, 0, 2) fails :beyond_plan
}

fn send(state: Shelter, grams: BagGrams) -> Shipment {
  from_bag(state, 0, FoodId(1), BagId(1), grams)
}

test "a bag counts for the whole meals that it holds before it spoils" {
  expect send(shelter_with([(1, bag(1, 9000))], [dog(1)]), 1050).meals.size == 10
  expect send(shelter_with([(1, bag(1, 9000, 3))], [dog(1)]), 1050).meals.size == 4
  expect send(shelter_with([(1, bag(1, 9000))], [dog(1)]), 99).meals.is_empty()
}

test "a bag's six weeks start when it's split, or else when it's needed" {
  state = shelter_with([(1, bag(1, 9000))], [Animal { ..dog(1), fed_through: 9 }])
  expect send(state, 8000).meals.last()?.day == 42
  expect send(state, 9000).meals.last()?.day == 52
}

test "a bag of another food is flagged as an abrupt change" {
  packed = send(shelter_with([(1, bag(1, 200))], [dog(1, on: 2)]), 200)
  expect packed.meals.map(each => each.is_abrupt) == [true, false]
}

test "a bag isn't sent if it's unapproved, too small, expired or reserved" {
  expect send(shelter_with([(1, bag(1, 500))], [restricted(dog(1), [2])]), 500) fails :not_approved
  expect send(shelter_with([(1, bag(1, 500))], [dog(1)]), 501) fails :not_enough_food
  expect send(shelter_with([(1, bag(1, 500, -1))], [dog(1)]), 500) fails :not_enough_food

  changing = Animal { ..dog(2), last_menu: :mixed(Mix { from: FoodId(1), to: FoodId(2), day: 2 }) }
  state = shelter_with([(1, bag(1, 500)), (2, bag(2, 9000))], [dog(1), changing])
  expect left(send(state, 350), 1) == [150]
  expect send(state, 351) fails :reserved
}

test "a bag is kept for just the days that another restricted animal would lose" {
  patient = restricted(dog(2, on: 1), [1])
  state = shelter_with([(1, bag(1, 5000)), (2, bag(2, 9000))], [dog(1, on: 1), patient])
  expect send(state, 2201) fails :reserved

  // It's short already, but the odd 50 g make no meal.
  short = shelter_with([(1, bag(1, 1050)), (2, bag(2, 9000))], [dog(1, on: 2), patient])
  expect left(send(short, 50), 1) == [1000]
  expect send(short, 51) fails :reserved

  expect send(shelter_with([(1, bag(1, 1000))], [patient, dog(3, on: 1)]), 1000).meals.size == 10
}

// Once the 20 days are over, the dog's changeover back would take another 300 g.
test "a bag is kept if it would draw its animal onto a restricted animal's food" {
  animals = [dog(1, on: 2), restricted(dog(2, on: 1), [1])]
  state = shelter_with([(1, bag(1, 5000)), (2, bag(2, 9000))], animals)
  expect send(state, 1900).meals.size == 19
  expect send(state, 2000) fails :reserved
}

// Animal 0 is sent one of the drawn bags. Any other changeover that had its food still has it, and
// no other restricted animal goes unfed for longer.
test "a bag is sent exactly when it may be, as all of the meals that it's good for" (
  first_bag: DrawnBag,
  bags: List<DrawnBag>,
  first: DrawnAnimal,
  others: List<DrawnAnimal>,
  part: Hundreds?,
) {
  state = drawn_shelter([first_bag] + bags, [first] + others)
  (eater, food_id) = (state.animals[0], FoodId(first_bag.food))
  whole = state.stock[food_id].first_where(each => each.id == BagId(0)) else panic("it's drawn")
  grams = part.map(hundreds => hundreds * 100) else whole.grams

  first_day = max((first.fed_through else -1) + 1, 0)
  opened_on = whole.opened_on else (if grams == whole.grams { first_day } else { 0 })
  good_days = min(whole.expires_on, opened_on + 42) - first_day + 1
  is_approved = first.approved?.has(first_bag.food) else (first_bag.food != 4)
  is_there = grams <= whole.grams and good_days > 0

  var rest = Shelter { ..state, animals: copy state.animals }
  for edit each in rest.stock[food_id] {
    if each.id == BagId(0) and is_there and grams > 0 { each.take_out(grams, 0) }
  }

  rest.stock[food_id] = stock.in_order_of_use(rest.stock[food_id].filter(each => each.grams > 0))
  days = min(grams / state.food(food_id).grams_for(eater.kcal_per_day, 100), good_days)
  if days > 0 {
    rest.animals[0] = Animal {
      ..eater,
      last_menu: :single(food_id),
      fed_through: first_day + days - 1,
    }
  }

  is_reserved = starves_another(state, rest)
    or unfinished_changeovers(rest).any(at => at > 0 and not unfinished_changeovers(state).has(at))

  packed = from_bag(state, 0, food_id, BagId(0), grams) catch refusal {
    expect match refusal {
      :not_approved => not is_approved
      :not_enough_food => is_approved and not is_there
      :reserved => is_approved and is_there and is_reserved
      :beyond_plan => false
    }

    return
  }

  expect is_approved and is_there and not is_reserved
  expect packed.meals.size == days

  was_on_it = match eater.last_menu {
    none => true
    some(:single(was)) => was == food_id
    some(:mixed(mix)) => mix.to == food_id and mix.day == 6
  }

  for n, sent in packed.meals { expect sent.is_abrupt == (n == 0 and not was_on_it) }
}

// The places of the animals whose changeover has begun, and can't be finished.
fn unfinished_changeovers(state: Shelter) -> List<Size> {
  reserved = planner.reserved_changeovers(state)
  List.filled_by(state.animals.size, at => Size(at)).filter(at => {
    state.animals[at].last_menu?.next_mix() is not none and not reserved.has(at)
  })
}

// Whether a restricted animal, other than the first, has more unfed days in the next four weeks.
fn starves_another(before: Shelter, after: Shelter) -> Bool {
  (was, now) = (Plan.new(before).schedules, Plan.new(after).schedules)
  for at in 1..was.size {
    unfed = [was[at], now[at]].map(each => each.servings[..28].count(serving => serving is :unfed))
    if before.animals[at].diet is not :ordinary and unfed[1] > unfed[0] { return true }
  }

  false
}

type FewDays = Int where 1 <= it <= 28

test "packing planned days never takes another changeover's food" (
  bags: List<DrawnBag>,
  first: DrawnAnimal,
  others: List<DrawnAnimal>,
  days: FewDays,
) {
  state = drawn_shelter(bags, [first] + others)
  packed = as_planned(state, 0, days) catch _ { return }
  last = packed.meals[days - 1]

  var after = Shelter { ..state, stock: packed.stock_left }
  after.animals[0] = Animal { ..state.animals[0], last_menu: last.menu, fed_through: last.day }
  still_changing = planner.reserved_changeovers(after)
  for other in planner.reserved_changeovers(state) {
    expect other == 0 or still_changing.has(other)
  }
}

test "planned days are packed as the plan has them, and take just their own grams" (
  bags: List<DrawnBag>,
  first: DrawnAnimal,
  others: List<DrawnAnimal>,
  days: FewDays,
) {
  state = drawn_shelter(bags, [first] + others)
  first_day = max((first.fed_through else -1) + 1, 0)
  planned = Plan.new(state).schedules[0].servings
  packed = as_planned(state, 0, days) catch refusal {
    if first_day + days > 28 {
      expect refusal is :beyond_plan
    } else {
      expect refusal is :not_enough_food and planned[first_day..first_day + days].has(:unfed)
    }

    return
  }

  for sent in packed.meals {
    expect planned[sent.day] is :meal(given)
      and (given.menu, given.abrupt is not none) == (sent.menu, sent.is_abrupt)
  }

  for food_id, before in state.stock {
    sent_grams =
      packed.meals.flat_map(sent => sent.portions).filter(each => each.food_id == food_id)
    expect before.sum(each => each.grams) - packed.stock_left[food_id].sum(each => each.grams)
      == sent_grams.sum(each => each.grams)
  }
}
