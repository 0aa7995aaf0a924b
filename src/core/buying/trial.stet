// Tries out the coming four weeks with food that's still to be delivered. Each day is planned from
// what has come by that morning, as its sheet would be. Days are counted from today, which is 0.
import ../food { FoodId }
import ../forecast
import ../planner { Serving }
import ../shelter { Shelter, horizon_days }
import ../stock { SomeGrams }
import ./supposed_food

// It comes before that day's feeding.
pub data Delivery { food_id: FoodId, day: Size, bags: Size, bag_grams: SomeGrams }

// What one animal goes through.
pub data Hardship {
  unfed_days: Size = 0,
  abrupt_changes: Size = 0,

  // The first day that it's unfed, or changes abruptly for lack of food.
  first_short_day: Size? = none,
}

// Returns a hardship for each of the shelter's animals, in their order.
pub fn hardships(start: Shelter, deliveries: [Delivery]) -> List<Hardship> {
  var trial = Trial(start)
  while trial.day < horizon_days { trial.live_a_day(deliveries) }
  trial.hardships
}

// Whether no animal has more unfed days or abrupt changes than it's `allowed`. Most trials that a
// search makes aren't, so this stops on the day that one has.
pub fn stays_within(start: Shelter, deliveries: [Delivery], allowed: [Hardship]) -> Bool {
  var trial = Trial(start)
  while trial.day < horizon_days {
    trial.live_a_day(deliveries)
    for at, so_far in trial.hardships {
      if so_far.unfed_days > allowed[at].unfed_days { return false }
      if so_far.abrupt_changes > allowed[at].abrupt_changes { return false }
    }
  }

  true
}

// Returns so many bags that more would change nothing. They'd feed the whole species for the 28
// days, and still look to the planner as if they'd never run out, even with one of them open.
pub fn plenty(state: Shelter, food_id: FoodId, bag_grams: SomeGrams) -> Size {
  wanted = state.food(food_id)
  of_species = state.animals.filter(each => each.species == wanted.species)
  daily_grams = of_species.sum(each => each.ration_of(wanted))
  (daily_grams * 4 * horizon_days).ceil_div(bag_grams) + 1
}

type Trial { state: Shelter, day: Size = 0, hardships: List<Hardship> }

fn Trial.new(start: Shelter) -> Trial {
  Trial { state: start, hardships: start.animals.map(_ => Hardship {}) }
}

fn Trial.live_a_day(edit self, deliveries: [Delivery]) {
  for n, Delivery { food_id, day, bags, bag_grams } in deliveries {
    id = supposed_food.delivery_id(n)
    if day < @day { supposed_food.reseal(edit @state, food_id, id, bag_grams) }
    if day == @day {
      grams = min(bags, plenty(@state, food_id, bag_grams)) * bag_grams
      supposed_food.put_on_shelf(edit @state, food_id, id, grams, bag_grams)
    }
  }

  for at, serving in forecast.follow_sheet(edit @state) { @hardships[at].add(serving, @day) }
  @day += 1
}

fn Hardship.add(edit self, serving: Serving, day: Size) {
  abrupt = if serving is :meal(given) { given.abrupt } else { none }
  if serving is :unfed { @unfed_days += 1 }
  if abrupt is not none { @abrupt_changes += 1 }
  if serving is :unfed or abrupt is some(:not_enough_food) {
    @first_short_day = @first_short_day else day
  }
}
