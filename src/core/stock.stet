// The bags on hand, and which of them food is taken from.
import json { Json }
import sql { Row }
import time { DayNumber }
import ./food { FoodId }

pub const days_an_open_bag_keeps = 42

pub type BagId = distinct Int
pub BagId is Json, Row

pub const max_bag_grams = 1_000_000
pub type BagGrams = Int where 0 <= it <= max_bag_grams
pub type SomeGrams = BagGrams where it > 0

pub data Bag { id: BagId, grams: BagGrams, expires_on: DayNumber, opened_on: DayNumber? = none }

// Each food's bags, as `in_order_of_use` sorts them.
pub type Stock = Map<FoodId, List<Bag>>

pub fn Bag.last_good_day(self) -> DayNumber {
  claim result <= @expires_on
  claim if @opened_on is some(opened) { result <= opened + 42 }
  claim result == @expires_on or (@opened_on is some(opened) and result == opened + 42)

  opened = @opened_on else return @expires_on
  min(@expires_on, opened + days_an_open_bag_keeps)
}

pub fn Bag.good_grams(self, day: Int) -> BagGrams {
  if day <= @last_good_day() { @grams } else { 0 }
}

pub fn unexpired_grams(bags: [Bag], day: Int) -> Int { bags.sum(bag => bag.good_grams(day)) }

// What spoils first is used first, which leaves the most for later days. The plan counts on that.
pub fn in_order_of_use(bags: [Bag]) -> List<Bag> {
  bags.sorted_by(bag => (bag.last_good_day(), bag.opened_on is none, Int(bag.id)))
}

// Takes `grams` that will be eaten on `eaten_on` from one food's bags, in their order, and opens
// any sealed bag that it takes from. Returns false if there isn't enough.
pub fn draw(edit bags: List<Bag>, grams: Size, eaten_on: Int, opened_on: DayNumber) -> Bool {
  claim result == (grams <= unexpired_grams(old bags, eaten_on))
  claim if not result { bags == old bags }
  claim if result { is_draw(old bags, bags, grams, eaten_on, opened_on) }

  if unexpired_grams(bags, eaten_on) < grams { return false }
  var wanted: Int = grams
  for at in 0..bags.size {
    invariant 0 <= wanted <= (old bags)[at..].sum(bag => bag.good_grams(eaten_on))
    invariant bags.sum(bag => bag.grams) == (old bags).sum(bag => bag.grams) - grams + wanted

    taken = min(wanted, bags[at].good_grams(eaten_on))
    if taken > 0 {
      bags[at].take_out(taken, opened_on)
      wanted -= taken
    }
  }

  true
}

// Just these grams are gone. No bag gains food, an expired one is left alone, and one that's taken
// from is open.
pub spec fn is_draw(before: [Bag], after: [Bag], grams: Int, day: Int, opened_on: Int) -> Bool {
  after.sum(bag => bag.grams) == before.sum(bag => bag.grams) - grams
    and after.size == before.size
    and every at in 0..after.size { is_drawn_from(before[at], after[at], day, opened_on) }
}

spec fn is_drawn_from(before: Bag, after: Bag, day: Int, opened_on: Int) -> Bool {
  after == before
    or (after.id == before.id
      and after.expires_on == before.expires_on
      and after.opened_on is some(opened)
      and opened == min(before.opened_on else opened_on, opened_on)
      and after.grams < before.grams
      and day <= before.last_good_day())
}

// A feeding that's recorded late can show that the bag was opened sooner than was thought.
pub fn Bag.take_out(edit self, grams: BagGrams, day: DayNumber) {
  require grams <= @grams

  @grams -= grams
  @opened_on = min(@opened_on else day, day)
}
