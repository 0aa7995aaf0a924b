// How much of each food is still free for the coming days. Days are counted from today, which is 0.
//
// A bag that's good on some day is good on every day before it. So a set of needs can be met
// exactly when, for each day, what's needed from that day on is no more than what's good on it.
import time { DayNumber }
import ./food { FoodId }
import ./stock { Stock }

// Any sealed bag may be opened today, so none can be counted on for longer than an open one keeps.
const days_tracked = stock.days_an_open_bag_keeps + 1

// The grams of one food that are needed on each of several days in a row.
pub data Need { food_id: FoodId, first_day: Size, grams: List<Int> }

// For each food and day, what's good on that day, less what's needed from that day on.
pub type Ledger { free: Map<FoodId, List<Int>> }

pub fn Ledger.new(on_hand: Stock, today: DayNumber) -> Ledger {
  var free = Map<FoodId, List<Int>>()
  for food_id, bags in on_hand {
    var grams = List.filled(days_tracked, 0)
    for bag in bags {
      days_left = bag.last_good_day() - today
      if days_left >= 0 { grams[min(days_left, days_tracked - 1)] += bag.grams }
    }

    for day in reverse 1..days_tracked { grams[day - 1] += grams[day] }
    if grams[0] > 0 { free[food_id] = grams }
  }

  Ledger { free }
}

// The foods that had any unexpired grams to begin with.
pub fn Ledger.food_ids(self) -> List<FoodId> { @free.keys() }

// A copy with just these foods, which have to be among its own.
pub fn Ledger.only(self, food_ids: Set<FoodId>) -> Ledger {
  Ledger { free: Map.of(food_ids.keys(), food_id => (food_id, @free[food_id])) }
}

pub fn Ledger.covers(self, need: Need) -> Bool {
  free = @free.get(need.food_id) else return false
  end = need.first_day + need.grams.size
  if end > days_tracked { return false }

  var from_then_on = 0
  for day in reverse 0..end {
    if day >= need.first_day { from_then_on += need.grams[day - need.first_day] }
    if from_then_on > free[day] { return false }
  }

  true
}

// Sets the need aside, if there's enough for it.
pub fn Ledger.try_hold(edit self, need: Need) -> Bool {
  if not @covers(need) { return false }
  @hold(need)
  true
}

// Sets the need aside, even if that overdraws the food.
pub fn Ledger.hold(edit self, need: Need) { @add(need, -1) }

pub fn Ledger.release(edit self, need: Need) { @add(need, 1) }

// Holds `wanted` in place of a need that's `held`, if there's enough for that.
pub fn Ledger.try_swap(edit self, held: Need, wanted: Need) -> Bool {
  @release(held)
  fits = @try_hold(wanted)
  if not fits { @hold(held) }
  fits
}

// Has a need that's held start on another day, even if that overdraws the food.
pub fn Ledger.move_hold(edit self, edit held: Need, first_day: Size) {
  @release(held)
  held.first_day = first_day
  @hold(held)
}

fn Ledger.add(edit self, need: Need, sign: Int) {
  edit free = @free.get(need.food_id) else panic("only a food in stock is held")
  var from_then_on = 0
  for day in reverse 0..need.first_day + need.grams.size {
    if day >= need.first_day { from_then_on += need.grams[day - need.first_day] }
    free[day] += sign * from_then_on
  }
}

// Returns for how many days in a row, from `first_day` and before `end`, the food could supply each
// day's grams.
pub fn Ledger.days_covered(
  self,
  food_id: FoodId,
  first_day: Size,
  end: Size,
  grams_on: fn(Size) -> Int,
) -> Size {
  require end <= days_tracked

  free = @free.get(food_id) else return 0
  var left = free[0]
  for day in 0..end {
    left = min(left, free[day])
    if day < first_day { continue }
    left -= grams_on(day)
    if left < 0 { return day - first_day }
  }

  max(end - first_day, 0)
}
