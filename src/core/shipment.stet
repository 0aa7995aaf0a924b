// Food for a foster home. It's an animal's coming meals, taken off the shelf in advance.
import time { DayNumber }
import ./meal { Menu }
import ./food { FoodId, Portion }
import ./plan { Plan }
import ./planner
import ./shelter { Shelter, horizon_days }
import ./stock { BagGrams, BagId, Stock }

pub data SentMeal { day: DayNumber, menu: Menu, portions: List<Portion>, is_abrupt: Bool }

// The meals are for the days that follow the animal's latest.
pub data Shipment { meals: List<SentMeal>, stock_left: Stock }

pub type Refusal = beyond_plan | not_enough_food | not_approved | reserved

// Packs the next `days` of the plan for the animal at this place in the shelter's list.
pub fn as_planned(state: Shelter, at: Size, days: Size) -> Shipment {
  first_day = state.animals[at].next_due(state.today) - state.today
  if days > horizon_days - first_day { fail Refusal.beyond_plan }

  servings = Plan.new(state).schedules[at].servings
  var packed = Shipment { meals: [], stock_left: state.stock }
  for days_ahead in first_day..first_day + days {
    :meal(given) = servings[days_ahead] else fail Refusal.not_enough_food
    day = state.today + days_ahead
    for portion in given.portions {
      if not stock.draw(edit packed.stock_left[portion.food_id], portion.grams, day, state.today) {
        panic("a plan fits the stock")
      }
    }

    is_abrupt = given.abrupt is not none
    packed.meals.push(SentMeal { day, menu: given.menu, portions: given.portions, is_abrupt })
  }

  packed
}

// Sends `grams` of one bag. That counts for as many whole meals as it holds before it spoils.
pub fn from_bag(
  state: Shelter,
  at: Size,
  food_id: FoodId,
  bag_id: BagId,
  grams: BagGrams,
) -> Shipment {
  eater = state.animals[at]
  if not eater.may_eat(state.food(food_id)) { fail Refusal.not_approved }

  var after = copy state
  first_day = eater.next_due(state.today)
  edit bags = after.stock.get(food_id) else fail Refusal.not_enough_food
  edit bag = bags.first_where(each => each.id == bag_id) else fail Refusal.not_enough_food
  if grams > bag.grams { fail Refusal.not_enough_food }

  // A whole bag stays sealed until it's needed.
  if grams == bag.grams { bag.grams = 0 } else { bag.take_out(grams, state.today) }
  good_days =
    stock.Bag { ..bag, opened_on: bag.opened_on else first_day }.last_good_day() - first_day + 1
  if good_days <= 0 { fail Refusal.not_enough_food }

  portion = state.food(food_id).portion(eater.kcal_per_day)
  var meals = List<SentMeal>()
  for day in first_day..first_day + min(grams / portion.grams, good_days) {
    is_abrupt = meal.is_sudden(after.animals[at].last_menu, :single(food_id))
    meals.push(SentMeal { day, menu: :single(food_id), portions: [portion], is_abrupt })
    after.animals[at].last_menu = :single(food_id)
  }

  still_changing = planner.reserved_changeovers(after)
  for other in planner.reserved_changeovers(state) {
    if other != at and not still_changing.has(other) { fail Refusal.reserved }
  }

  Shipment { meals, stock_left: after.stock }
}
