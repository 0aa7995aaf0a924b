// Food for a foster home. It's an animal's coming meals, taken off the shelf in advance.
import ./food { FoodId }
import ./meal { DatedMeal }
import ./plan { Plan }
import ./planner
import ./shelter { Shelter, horizon_days }
import ./stock { BagGrams, BagId, Stock }

// The meals are for the days that follow the animal's latest.
pub data Shipment { meals: List<DatedMeal>, stock_left: Stock }

pub type Refusal = beyond_plan | not_enough_food | not_approved | reserved

// They're full meals that the animal may eat, one for each day from the first that it has none for.
spec fn are_next_meals(state: Shelter, at: Int, meals: [DatedMeal]) -> Bool {
  state.animals.get(at) is some(eater) and every n, sent in meals {
    sent.day == eater.next_due(state.today) + n
      and state.is_full_meal(sent.portions, sent.menu, eater.kcal_per_day)
      and every portion in sent.portions {
        state.foods.get(portion.food_id) is some(food) and eater.may_eat(food)
      }
  }
}

// Packs the next `days` of the plan for the animal at this place in the shelter's list.
pub fn as_planned(state: Shelter, at: Size, days: Size) -> Shipment {
  claim if succeeds {
    result.meals.size == days and are_next_meals(state, at, result.meals)
  }

  claim if succeeds {
    every sent in result.meals { sent.day < state.today + 28 }
  }

  first_day = state.animals[at].next_due(state.today) - state.today
  if days > horizon_days - first_day { fail Refusal.beyond_plan }

  servings = Plan.new(state).schedules[at].servings
  var packed = Shipment { meals: [], stock_left: state.stock }
  for days_ahead in first_day..first_day + days {
    :meal(given) = servings[days_ahead] else fail Refusal.not_enough_food
    day = state.today + days_ahead
    for portion in given.portions {
      if not stock.draw(edit packed.stock_left[portion.food_id], portion.grams, day, state.today) {
        panic("a plan fits the stock")
      }
    }

    is_abrupt = given.abrupt is not none
    packed.meals.push(DatedMeal { day, menu: given.menu, portions: given.portions, is_abrupt })
  }

  packed
}

// Sends `grams` of one bag. That counts for as many whole meals as it holds before it spoils.
pub fn from_bag(
  state: Shelter,
  at: Size,
  food_id: FoodId,
  bag_id: BagId,
  grams: BagGrams,
) -> Shipment {
  claim if succeeds { are_next_meals(state, at, result.meals) }
  claim (fails Refusal.not_approved) == not state.animals[at].may_eat(state.food(food_id))

  // The meals are all of the bag's food, and are no more than was sent.
  claim if succeeds {
    every sent in result.meals { sent.menu == :single(food_id) }
  }

  claim if succeeds {
    result.meals.sum(sent => sent.portions.sum(each => each.grams)) <= grams
  }

  // Just those grams leave the stock, from that bag, and no meal is for a day after it has spoiled.
  claim if succeeds {
    every other: FoodId {
      other == food_id or result.stock_left.get(other) == state.stock.get(other)
    }
  }

  claim if succeeds {
    state.stock.get(food_id) is some(before)
      and result.stock_left.get(food_id) is some(after)
      and before.find_where(bag => bag.id == bag_id) is some(place)
      and after.size == before.size
      and after[place].grams == before[place].grams - grams
      and (every other in 0..before.size { other == place or after[other] == before[other] })
      and after[place].last_good_day() <= before[place].last_good_day()
      and (after[place].grams == 0 or after[place].opened_on is not none)
      and every sent in result.meals { sent.day <= after[place].last_good_day() }
  }

  eater = state.animals[at]
  if not eater.may_eat(state.food(food_id)) { fail Refusal.not_approved }

  var after = copy state
  first_day = eater.next_due(state.today)
  edit bags = after.stock.get(food_id) else fail Refusal.not_enough_food
  edit bag = bags.first_where(each => each.id == bag_id) else fail Refusal.not_enough_food
  if grams > bag.grams { fail Refusal.not_enough_food }

  // A whole bag stays sealed until it's needed.
  if grams == bag.grams { bag.grams = 0 } else { bag.take_out(grams, state.today) }
  good_days =
    stock.Bag { ..bag, opened_on: bag.opened_on else first_day }.last_good_day() - first_day + 1
  if good_days <= 0 { fail Refusal.not_enough_food }

  portion = state.food(food_id).portion(eater.kcal_per_day)
  var meals = List<DatedMeal>()
  for day in first_day..first_day + min(grams / portion.grams, good_days) {
    is_abrupt = meal.is_sudden(after.animals[at].last_menu, :single(food_id))
    meals.push(DatedMeal { day, menu: :single(food_id), portions: [portion], is_abrupt })
    after.animals[at].last_menu = :single(food_id)
  }

  still_changing = planner.reserved_changeovers(after)
  for other in planner.reserved_changeovers(state) {
    if other != at and not still_changing.has(other) { fail Refusal.reserved }
  }

  packed = Shipment { meals, stock_left: after.stock }
  if costs_a_restricted_diet_days(state, at, packed) { fail Refusal.reserved }
  packed
}

// Whether another animal, on a restricted diet, would go unfed for longer. It needn't eat the food
// that's sent, since those that lose that food move to others.
fn costs_a_restricted_diet_days(state: Shelter, at: Size, packed: Shipment) -> Bool {
  everyone = List.filled_by(state.animals.size, place => place)
  others = everyone.filter(other => other != at and state.animals[other].diet is not :ordinary)
  if others.is_empty() { return false }

  before = Plan.new(state).schedules
  after = Plan.new(once_sent(state, at, packed)).schedules
  others.any(other => after[other].unfed_days() > before[other].unfed_days())
}

// The shelter as the next request will find it.
fn once_sent(state: Shelter, at: Size, packed: Shipment) -> Shelter {
  var after = Shelter { ..state, stock: packed.stock_left }
  for _, edit bags in after.stock { bags = stock.in_order_of_use(bags) }
  if packed.meals.last() is some(last) {
    after.animals[at].last_menu = last.menu
    after.animals[at].fed_through = last.day
  }

  after
}
