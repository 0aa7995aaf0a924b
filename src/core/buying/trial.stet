// Tries out the coming four weeks with food that's still to be delivered. Each day is planned from
// what has come by that morning, as its sheet would be. Days are counted from today, which is 0.
import ../food { FoodId }
import ../forecast
import ../planner { Serving }
import ../shelter { Shelter, horizon_days }
import ../stock { Bag, BagId, SomeGrams }

// It comes before that day's feeding, sealed and good for a year.
pub data Delivery { food_id: FoodId, day: Size, bags: Size, bag_grams: SomeGrams }

// What one animal goes through.
pub data Hardship {
  unfed_days: Size = 0,
  abrupt_changes: Size = 0,

  // The first day that it's unfed, or changes abruptly for lack of food.
  first_short_day: Size? = none,
}

// Returns a hardship for each of the shelter's animals, in their order.
pub fn hardships(start: Shelter, deliveries: [Delivery]) -> List<Hardship> {
  var trial = Trial(start)
  while trial.day < horizon_days { trial.live_a_day(deliveries) }
  trial.hardships
}

// Whether no animal has more unfed days or abrupt changes than it's `allowed`. Most trials that a
// search makes aren't, so this stops on the day that one has.
pub fn stays_within(start: Shelter, deliveries: [Delivery], allowed: [Hardship]) -> Bool {
  var trial = Trial(start)
  while trial.day < horizon_days {
    trial.live_a_day(deliveries)
    for at, so_far in trial.hardships {
      if so_far.unfed_days > allowed[at].unfed_days { return false }
      if so_far.abrupt_changes > allowed[at].abrupt_changes { return false }
    }
  }

  true
}

// Returns so many bags that more would change nothing. They'd feed the whole species for the 28
// days, and still look to the planner as if they'd never run out, even with one of them open.
pub fn plenty(state: Shelter, food_id: FoodId, bag_grams: SomeGrams) -> Size {
  wanted = state.food(food_id)
  of_species = state.animals.filter(each => each.species == wanted.species)
  daily_grams = of_species.sum(each => each.ration_of(wanted))
  (daily_grams * 4 * horizon_days).ceil_div(bag_grams) + 1
}

type Trial {
  state: Shelter,
  day: Size = 0,
  hardships: List<Hardship>,

  // The deliveries' bags are numbered from here, since they're recorded after all the others.
  first_bag_id: Int,
}

fn Trial.new(start: Shelter) -> Trial {
  on_record = start.stock.values() + start.bowls.flat_map(bowl => bowl.taken.values())
  bag_ids = on_record.flat_map(bags => bags.map(bag => Int(bag.id)))
  Trial {
    state: start,
    hardships: start.animals.map(_ => Hardship {}),
    first_bag_id: (bag_ids.max() else 0) + 1,
  }
}

fn Trial.live_a_day(edit self, deliveries: [Delivery]) {
  for n, delivery in deliveries {
    id = BagId(@first_bag_id + n)
    if delivery.day == @day { @put_on_shelf(delivery, id) }
    if delivery.day < @day { @reseal(delivery, id) }
  }

  for at, serving in forecast.follow_sheet(edit @state) { @hardships[at].add(serving, @day) }
  @day += 1
}

fn Hardship.add(edit self, serving: Serving, day: Size) {
  abrupt = if serving is :meal(given) { given.abrupt } else { none }
  if serving is :unfed { @unfed_days += 1 }
  if abrupt is not none { @abrupt_changes += 1 }
  if serving is :unfed or abrupt is some(:not_enough_food) {
    @first_short_day = @first_short_day else day
  }
}

// A month of small pouches is too many bags to go through each day, so they're shelved in lots.
fn Trial.put_on_shelf(edit self, delivery: Delivery, id: BagId) {
  var left = min(delivery.bags, plenty(@state, delivery.food_id, delivery.bag_grams))
  edit bags = @state.stock.get_or_insert(delivery.food_id, [])
  while left > 0 {
    in_lot = min(left, stock.max_bag_grams / delivery.bag_grams)
    bags.push(Bag { id, grams: in_lot * delivery.bag_grams, expires_on: @state.today + 365 })
    left -= in_lot
  }

  bags = stock.in_order_of_use(bags)
}

// Taking from a lot opens all of it, but only the bag that was taken from is really open.
fn Trial.reseal(edit self, delivery: Delivery, id: BagId) {
  edit bags = @state.stock[delivery.food_id]
  at = bags.find_where(bag => {
    bag.id == id and bag.opened_on is not none and bag.grams >= delivery.bag_grams
  }) else return

  lot = copy bags[at]
  bags[at].grams = lot.grams % delivery.bag_grams
  bags.insert(at + 1, Bag { ..lot, grams: lot.grams - bags[at].grams, opened_on: none })
}
