// Which food an animal should go on, by how long each would last. Days are counted from today,
// which is 0.
import ./animal { Animal }
import ./food { FoodId }
import ./ledger { Ledger }
import ./shelter { Shelter, horizon_days }

pub type Choices {
  state: read Shelter,

  // The foods in stock, in the order in which they're tried.
  pub readonly food_ids: List<FoodId>,

  // For each food in stock, the grams that the animals on it need on each day to the horizon.
  daily_grams: Map<FoodId, List<Int>>,
}

pub fn Choices.new(state: Shelter, in_stock: [FoodId]) -> Choices {
  var choices = Choices {
    state,
    food_ids: in_order_of_choice(state, in_stock),
    daily_grams: Map.of(in_stock, food_id => (food_id, List.filled(horizon_days, 0))),
  }

  for each in state.animals {
    if each.last_menu is some(menu) { choices.count_as_on(each, menu.food_id()) }
  }

  choices
}

// The first food that will last is chosen, so animals gather on few foods. One that a restricted
// diet depends on comes last, and among the rest, the one that would go to waste soonest is first.
fn in_order_of_choice(state: Shelter, food_ids: [FoodId]) -> List<FoodId> {
  var depended_on = Set<FoodId>()
  for each in state.animals {
    if each.diet is :restricted(list) { depended_on.extend(list.approved_food_ids) }
  }

  var ranked = List<(Bool, Int, Int)>()
  for food_id in food_ids {
    next_bag = state.stock.get(food_id)?.first_where(bag => bag.good_grams(state.today) > 0)
      else panic("these foods are in stock")
    ranked.push((depended_on.has(food_id), next_bag.last_good_day(), Int(food_id)))
  }

  ranked.sorted().map(each => FoodId(each.2))
}

// An animal only needs a food that it may eat, and only from the day that it's due.
pub fn Choices.count_as_on(edit self, eater: Animal, food_id: FoodId) {
  wanted = @state.food(food_id)
  if not eater.may_eat(wanted) { return }
  (first_day, ration) = (eater.next_due(@state.today) - @state.today, eater.ration_of(wanted))
  edit daily_grams = @daily_grams.get(food_id) else return
  for day in first_day..horizon_days { daily_grams[day] += ration }
}

// Returns for how many days what isn't `reserved` of the food would feed this animal, as well as
// those that are on it.
pub fn Choices.days_it_would_last(self, eater: Animal, food_id: FoodId, reserved: Ledger) -> Size {
  (daily_grams, ration) = (@daily_grams[food_id], eater.ration_of(@state.food(food_id)))
  reserved.days_covered(food_id, 0, horizon_days, day => daily_grams[day] + ration)
}

// Of these foods that the animal may eat and that fit, returns the first that lasts to the horizon,
// or else the one that lasts longest.
pub fn Choices.longest_lasting(
  self,
  eater: Animal,
  food_ids: [FoodId],
  reserved: Ledger,
  fits: fn(FoodId) -> Bool,
) -> FoodId? {
  var best: FoodId? = none, best_days = -1
  for food_id in food_ids {
    if not (eater.may_eat(@state.food(food_id)) and fits(food_id)) { continue }
    days = @days_it_would_last(eater, food_id, reserved)
    if days == horizon_days { return food_id }
    if days > best_days {
      best = food_id
      best_days = days
    }
  }

  best
}
