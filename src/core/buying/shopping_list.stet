// What has to be bought. New food changes who eats what, so the list is found by planning again
// with it on the shelf, until nothing is short.
import ../animal { Animal, AnimalId }
import ../food { FoodId }
import ../forecast { Schedule }
import ../meal { Menu, mixed_days }
import ../plan { Plan }
import ../shelter { Shelter }
import ./supposed_food

pub data Purchase {
  food_id: FoodId,
  grams: Int,

  // Counted from today, which is 0.
  first_short_day: Size,
  animal_ids: Set<AnimalId>,
}

pub data ShoppingList {
  // With these, no animal goes unfed before the horizon, apart from those `without_food`.
  must_buy: List<Purchase>,

  // With these as well, no change is abrupt for lack of food, unless only a spare is lacking.
  for_gradual_changes: List<Purchase>,

  // None of the foods that the shelter has listed suits these animals.
  without_food: List<Animal>,
}

pub fn shopping_list(state: Shelter) -> ShoppingList {
  short_species = species_short_of_more_than_spares(state)
  var planned = Plan.new(state)
  must_buy = buy_until_enough(edit planned, schedule => for_hunger(state, schedule))
  for_gradual_changes = buy_until_enough(edit planned, schedule => {
    if not short_species.has(schedule.animal.species) { return for_hunger(state, schedule) }
    for_any_shortage(state, schedule)
  })

  without_food = planned.schedules
    .filter(schedule => schedule.servings.has(:unfed))
    .map(schedule => schedule.animal)
  ShoppingList { must_buy, for_gradual_changes, without_food }
}

// Returns the purchases, most urgent first, and leaves `planned` as it would be with them.
fn buy_until_enough(
  edit planned: Plan,
  shortages_of: fn(Schedule) -> List<Purchase>,
) -> List<Purchase> {
  start = copy planned.state
  var basket = Map<FoodId, Purchase>(), round = 0
  loop {
    shortages = planned.schedules.flat_map(schedule => shortages_of(schedule))
    if shortages.is_empty() {
      return basket.values().sorted_by(each => each.first_short_day)
    }

    round += 1
    var short = Map<FoodId, Purchase>()
    for shortage in shortages { add_to(edit short, shortage) }
    for shortage in take short.values() {
      grams = grams_to_add(shortage.grams, basket.get(shortage.food_id)?.grams else 0, round)
      add_to(edit basket, Purchase { ..shortage, grams })
    }

    // Each food goes on the shelf in one lot, as it's listed. Opening a bag shortens its life, so a
    // bag for each round could be planned differently.
    var state = copy start
    for _, purchase in basket { buy(edit state, purchase) }
    planned = Plan.new(state)
  }
}

// Shortages may be chased from one animal to the next, a few grams at a time. So after this many
// rounds, each buys twice as much for a shortage as the last did, which soon ends any such chase.
const exact_rounds = 3

// Returns how much more to buy of a food that's still `short`, with `bought` on the list already.
fn grams_to_add(short: Size, bought: Size, round: Size) -> Size {
  // It's just what's short, or else it at most doubles an amount that has proved too little.
  claim result == short or short < result <= bought

  min(short * 2.pow(max(round - exact_rounds, 0)), max(short, bought))
}

fn add_to(edit basket: Map<FoodId, Purchase>, purchase: Purchase) {
  edit total = basket.get_or_insert(purchase.food_id, Purchase { ..purchase, grams: 0 })
  total.grams += purchase.grams
  total.first_short_day = min(total.first_short_day, purchase.first_short_day)
  total.animal_ids.add_all(purchase.animal_ids)
}

// Bought food is taken to arrive today.
fn buy(edit state: Shelter, purchase: Purchase) {
  supposed_food.put_on_shelf(
    edit state,
    purchase.food_id,
    supposed_food.purchase_id,
    purchase.grams,
  )
}

// ## Shortages

// A changeover that starts early for its spare takes more of the new food. That alone is no reason
// to buy for an abrupt change, so this plans without spares. Two species never share a food.
fn species_short_of_more_than_spares(state: Shelter) -> Set<Text> {
  schedules = Plan.new(Shelter { ..state, spare_percent: 0 }).schedules
  short = schedules.filter(schedule => not for_any_shortage(state, schedule).is_empty())
  Set.of(short.map(schedule => schedule.animal.species))
}

fn for_any_shortage(state: Shelter, schedule: Schedule) -> List<Purchase> {
  for_hunger(state, schedule) + for_abrupt_change(state, schedule)
}

// An animal's unfed days, in the food that it's on by then if it may still eat that.
fn for_hunger(state: Shelter, schedule: Schedule) -> List<Purchase> {
  eater = schedule.animal
  first_day = schedule.servings.find(:unfed) else return []
  own = schedule.menu_before(first_day)?.food_id()
  food_id = (if own is some(id) and eater.may_eat(state.food(id)) {
    own
  } else {
    any_food_for(state, eater)
  }) else return []

  days = schedule.servings.count(serving => serving is :unfed)
  [rations(state, eater, food_id, days, first_day)]
}

fn any_food_for(state: Shelter, eater: Animal) -> FoodId? {
  for food_id, food in state.foods {
    if eater.may_eat(food) { return food_id }
  }

  none
}

// Enough of the food that an animal first has to drop for the mixed days of a changeover, which
// come to half a ration each.
fn for_abrupt_change(state: Shelter, schedule: Schedule) -> List<Purchase> {
  day = schedule.servings.find_where(serving => {
    serving is :meal(given) and given.abrupt is some(:not_enough_food)
  }) else return []

  dropped = schedule.menu_before(day) else panic("a change is from some food")
  dropped.familiar_food_ids().map(food_id => {
    rations(state, schedule.animal, food_id, mixed_days / 2, day)
  })
}

fn rations(
  state: Shelter,
  eater: Animal,
  food_id: FoodId,
  days: Size,
  first_short_day: Size,
) -> Purchase {
  grams = days * eater.ration_of(state.food(food_id))
  Purchase { food_id, grams, first_short_day, animal_ids: Set.of([eater.id]) }
}
