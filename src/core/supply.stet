// The check that a plan's meals can really be taken from the bags. It shares nothing with the
// planner's ledger.
import time { DayNumber }
import ./food { FoodId, Portion }
import ./forecast { Schedule }
import ./shelter { Shelter }
import ./stock { Bag, draw, is_draw }

// Goes through each food's bags as the coming days' feedings would.
pub fn fits_stock(state: Shelter, schedules: [Schedule]) -> Bool {
  // Each day's grams can be drawn on that day, counting the bags that the earlier days opened.
  claim if result {
    every food_id: FoodId {
      lasts(bags_of(state, food_id), daily_grams(schedules, food_id), state.today)
    }
  } by {
    prove every food_id: FoodId {
      if result and not state.stock.has(food_id) {
        lasts([], daily_grams(schedules, food_id), state.today)
      }
    } by {
      nothing_is_needed(daily_grams(schedules, food_id), state.today)
    }
  }

  totals = total_grams(schedules)
  if not totals.all((key, _) => state.stock.has(key.0)) { return false }

  days = days_planned(schedules)
  state.stock.all((food_id, bags) => {
    needed = List.filled_by(days, day => totals.get((food_id, day)) else 0)
    can_supply(bags, needed, state.today)
  })
}

pub spec fn bags_of(state: Shelter, food_id: FoodId) -> [Bag] { state.stock.get(food_id) else [] }

// What all of the animals eat of one food, on each day of the plan.
pub spec fn daily_grams(schedules: [Schedule], food_id: FoodId) -> List<Int> {
  range_list(0, days_planned(schedules)).map(day => grams_on(schedules, food_id, day))
}

spec fn grams_on(schedules: [Schedule], food_id: FoodId, day: Int) -> Int {
  schedules.sum(schedule => eaten_on(schedule, food_id, day))
}

spec fn eaten_on(schedule: Schedule, food_id: FoodId, day: Int) -> Int {
  if schedule.servings.get(day) is some(:meal(given)) {
    grams_in(given.portions, food_id)
  } else {
    0
  }
}

spec fn grams_in(portions: [Portion], food_id: FoodId) -> Int {
  portions.sum(portion => if portion.food_id == food_id { portion.grams } else { 0 })
}

fn days_planned(schedules: [Schedule]) -> Size {
  claim every schedule in schedules { schedule.servings.size <= result }

  schedules.map(schedule => schedule.servings.size).max() else 0
}

// ## Day after day

// Whether one food's bags, used in their order, can give these grams on each day from `today` on.
fn can_supply(bags: [Bag], daily_grams: [Size], today: DayNumber) -> Bool {
  claim if result { lasts(bags, daily_grams, today) }

  var left = copy bags
  spec var mornings: List<List<Bag>> = [left]
  for day, grams in daily_grams {
    invariant mornings.size == day + 1 and mornings[0] == bags and mornings[day] == left
    invariant is_history(mornings, daily_grams[..day], today)

    if not draw(edit left, grams, today + day, today + day) { return false }
    spec mornings = mornings + [left]
  }

  // The draws that were just made are the way that the claim asks for.
  proof shows_it_lasts(History { mornings }, daily_grams, today)
  true
}

// There's a way to draw each day's grams on that day. So a sealed bag's six weeks start when it's
// first needed.
spec fn lasts(bags: [Bag], daily_grams: [Int], today: Int) -> Bool {
  any history: History {
    is_history(history.mornings, daily_grams, today) and history.mornings[0] == bags
  }
}

// The bags as they are on each morning.
spec data History { mornings: List<List<Bag>> }

spec fn is_history(mornings: [List<Bag>], daily_grams: [Int], today: Int) -> Bool {
  mornings.size == daily_grams.size + 1 and every day in 0..daily_grams.size {
    is_draw(mornings[day], mornings[day + 1], daily_grams[day], today + day, today + day)
  }
}

// ## Adding up

// Grams, by food and day.
type Totals = Map<(FoodId, Int), Size>

spec fn total_of(totals: Totals, food_id: FoodId, day: Int) -> Int {
  totals.get((food_id, day)) else 0
}

fn total_grams(schedules: [Schedule]) -> Totals {
  claim every food_id: FoodId, day: Int {
    total_of(result, food_id, day) == grams_on(schedules, food_id, day)
  }

  var totals = Totals()
  for schedule in schedules { add_schedule(edit totals, schedule) }

  totals
}

fn add_schedule(edit totals: Totals, schedule: Schedule) {
  claim every food_id: FoodId, day: Int {
    total_of(totals, food_id, day)
      == total_of(old totals, food_id, day) + eaten_on(schedule, food_id, day)
  }

  for at, serving in schedule.servings {
    invariant every food_id: FoodId, day: Int {
      total_of(totals, food_id, day)
        == total_of(old totals, food_id, day)
          + if day < at { eaten_on(schedule, food_id, day) } else { 0 }
    }

    add_portions(edit totals, serving.portions(), at)
  }
}

fn add_portions(edit totals: Totals, portions: [Portion], on_day: Int) {
  claim every food_id: FoodId, day: Int {
    total_of(totals, food_id, day)
      == total_of(old totals, food_id, day)
        + if day == on_day { grams_in(portions, food_id) } else { 0 }
  }

  for at, portion in portions {
    invariant every food_id: FoodId, day: Int {
      total_of(totals, food_id, day)
        == total_of(old totals, food_id, day)
          + if day == on_day { grams_in(portions[..at], food_id) } else { 0 }
    }

    totals.get_or_insert((portion.food_id, on_day), 0) += portion.grams
  }
}

// ## Lemmas

// The grams in the bags that are unexpired on this day.
pub spec fn good_on(bags: [Bag], day: Int) -> Int { bags.sum(bag => good_in(bag, day)) }

spec fn good_in(bag: Bag, day: Int) -> Int {
  if day <= bag.expires_on and not (bag.opened_on is some(opened) and day > opened + 42) {
    bag.grams
  } else {
    0
  }
}

// If bags last, what's needed from any day on is no more than they now have that's unexpired on it.
pub proof fn needs_are_within_stock(bags: [Bag], daily_grams: [Int], today: Int, day: Int) {
  require lasts(bags, daily_grams, today), 0 <= day <= daily_grams.size
  claim daily_grams[day..].sum() <= good_on(bags, today + day)

  prove every history: History {
    if is_history(history.mornings, daily_grams, today) {
      daily_grams[day..].sum() <= good_on(history.mornings[0], today + day)
    }
  } by {
    drawn_so_far(history.mornings, daily_grams, today, day, daily_grams.size)
  }
}

proof fn shows_it_lasts(history: History, daily_grams: [Int], today: Int) {
  require is_history(history.mornings, daily_grams, today)
  claim lasts(history.mornings[0], daily_grams, today)
}

proof fn nothing_is_needed(daily_grams: [Int], today: Int) {
  require every grams in daily_grams { grams == 0 }
  claim lasts([], daily_grams, today)

  mornings = range_list(0, daily_grams.size + 1).map(_ => List<Bag>())
  shows_it_lasts(History { mornings }, daily_grams, today)
}

proof fn drawn_so_far(mornings: [List<Bag>], daily_grams: [Int], today: Int, from: Int, end: Int) {
  require is_history(mornings, daily_grams, today), 0 <= from, 0 <= end <= daily_grams.size
  claim daily_grams[min(from, end)..end].sum() + good_on(mornings[end], today + from)
    <= good_on(mornings[0], today + from)
  decreases end

  if end > 0 {
    drawn_so_far(mornings, daily_grams, today, from, end - 1)
    day = end - 1
    a_draw_uses_good_food(mornings[day], mornings[end], daily_grams[day], today + day, today + from)
  }
}

// What's drawn on one day was good on every earlier day, and no day gains by it.
proof fn a_draw_uses_good_food(before: [Bag], after: [Bag], grams: Int, drawn_on: Int, day: Int) {
  require is_draw(before, after, grams, drawn_on, drawn_on)
  claim good_on(after, day) <= good_on(before, day) - if day <= drawn_on { grams } else { 0 }
  decreases before.size

  if before.size > 0 {
    from_others = grams - (before[0].grams - after[0].grams)
    a_draw_uses_good_food(before[1..], after[1..], from_others, drawn_on, day)
  }
}
