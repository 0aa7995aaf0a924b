// The planner's account of who has a claim on which food. It's kept in three books, and only the
// methods here change them, so they stay in step. Days are counted from today, which is 0.
//
// An animal is known by its place in the shelter's list. planner.stet says what exits and spares
// are.
import ./food { FoodId }
import ./ledger { Ledger, Need }
import ./shelter { Shelter }

pub type Books {
  // Has today's meals and the mixed days of every changeover. It's never overdrawn.
  pub readonly reserved: Ledger,

  // Has all of that, and the exits and the food that's kept back too. Those are only wishes, and an
  // animal that would otherwise go unfed may eat into them.
  pub readonly outlook: Ledger,

  // By food and animal, the spare that goes with each exit and each changeover's old food. These
  // only decide when a changeover starts, and mustn't keep food from anyone, so they're in neither
  // ledger.
  spares: Map<FoodId, Map<Size, Need>> = Map(),
  spare_percent: Size,
}

pub fn Books.new(state: Shelter) -> Books {
  reserved = Ledger.new(state.stock, state.today)
  Books { outlook: reserved, reserved, spare_percent: state.spare_percent }
}

pub fn Books.reserve(edit self, need: Need) {
  if not @reserved.try_hold(need) { panic("food is only reserved once it's known to be there") }
  @outlook.hold(need)
}

// Reserves both foods for the rest of a changeover, or else neither.
pub fn Books.try_reserve_changeover(edit self, at: Size, old_food: Need, new_food: Need) -> Bool {
  if not (@reserved.covers(old_food) and @reserved.covers(new_food)) { return false }
  @reserve(old_food)
  @reserve(new_food)
  @note_spare(at, old_food)
  true
}

pub fn Books.try_hold_exit(edit self, at: Size, exit: Need) -> Bool {
  if not @outlook.try_hold(exit) { return false }
  @note_spare(at, exit)
  true
}

// It's spread so that on each mixed day there's the spare for the days that are left, in bags that
// are still good.
fn Books.note_spare(edit self, at: Size, old_food: Need) {
  var spare = copy old_food, needed = 0, spared = 0
  for day, grams in reverse old_food.grams {
    needed += grams
    spare.grams[day] = (needed * @spare_percent).ceil_div(100) - spared
    spared += spare.grams[day]
  }

  @spares.get_or_insert(old_food.food_id, Map())[at] = spare
}

// Food is kept back for a restricted diet's coming meals, so that others see it as taken.
pub fn Books.keep_back(edit self, need: Need) { @outlook.hold(need) }

pub fn Books.stop_keeping_back(edit self, need: Need) { @outlook.release(need) }

// ## Stays

// An animal that's served its own food today, and hasn't yet chosen whether to stay on it. It has
// today's ration in `reserved`, and an exit that starts today in `outlook`, which covers that
// ration. Either the exit is then put off until tomorrow, or it's reserved for a changeover.
pub type Stay { pub readonly at: Size, ration: Int, exit: Need }

pub fn Stay.food_id(self) -> FoodId { @exit.food_id }

fn Stay.todays_need(self) -> Need { Need { food_id: @food_id(), first_day: 0, grams: [@ration] } }

// Today's ration, and then the exit.
fn Stay.one_day_longer(self) -> Need {
  Need { food_id: @food_id(), first_day: 0, grams: [@ration] + @exit.grams }
}

// Returns none if there isn't enough for the exit.
pub fn Books.begin_stay(edit self, at: Size, ration: Int, take exit: Need) -> Stay? {
  if not @try_hold_exit(at, exit) { return none }
  stay = Stay { at, ration, exit }

  // The exit is three days' rations, so today's is there.
  @reserved.hold(stay.todays_need())
  stay
}

// Undoes `begin_stay`.
pub fn Books.take_back(edit self, stay: Stay) {
  @reserved.release(stay.todays_need())
  @outlook.release(stay.exit)
  _ = @spares[stay.food_id()].swap_remove(stay.at)
}

// Puts each of these exits off until tomorrow, along with its spare. Returns the stays whose food
// won't allow that and still leave everyone's spare.
pub fn Books.extend_stays(edit self, stays: [Stay]) -> List<Stay> {
  var with_spares = @outlook_with_spares(Set.of(stays.map(stay => stay.food_id())))
  var leaving = List<Stay>()
  for stay in stays {
    edit spare = @spares[stay.food_id()][stay.at]
    with_spares.move_hold(edit spare, first_day: 1)
    longer = stay.one_day_longer()
    if with_spares.try_swap(stay.exit, longer) {
      @outlook.release(stay.exit)
      @outlook.hold(longer)
    } else {
      with_spares.move_hold(edit spare, first_day: 0)
      leaving.push(stay)
    }
  }

  leaving
}

// A copy of the outlook for these foods, with their spares held too.
fn Books.outlook_with_spares(self, food_ids: Set<FoodId>) -> Ledger {
  var with_spares = @outlook.only(food_ids)
  for food_id in food_ids {
    for _, spare in @spares[food_id] { with_spares.hold(spare) }
  }

  with_spares
}

// Puts the exit off until tomorrow if its food allows, whatever that leaves of the spares.
pub fn Books.extend_without_spare(edit self, stay: Stay) {
  _ = @outlook.try_swap(stay.exit, stay.one_day_longer())
}

// Reserves the exit in place of today's ration, for a changeover that starts today. The outlook has
// it already, but an animal with nothing else may have eaten into it.
pub fn Books.try_reserve_exit(edit self, stay: Stay) -> Bool {
  @reserved.try_swap(stay.todays_need(), stay.exit)
}
