// Loads all that the plan depends on. The plan itself is never stored: each report works it out
// from these records, so it can't be out of date.
import time { Date }
import server/db { Tx }
import /src/access
import /src/calendar
import /src/core/food { Food }
import /src/core/shelter { Shelter }
import ./animals { AnimalRow }
import ./bags { BagRow }
import ./handouts { MealRow }

// `rows` has the shelter's animals, in the same order.
pub data Records { state: Shelter, rows: List<AnimalRow> }

pub fn load(edit tx: Tx) -> Records {
  today = calendar.today()
  foods = tx.all<Food>("select * from {access.foods()} order by id")
  on_hand =
    tx.all<BagRow>("select * from {access.bags()} where grams_left > 0 and expires_on >= {today}")
  rows = tx.all<AnimalRow>("select * from {access.animals()} order by id")
  latest_meals = tx.all<MealRow>("""
    select latest.* from {access.animals()} cross join lateral (
      select * from {access.meals()} where meal.animal_id = animal.id order by day desc limit 1
    ) latest
    """)

  latest = Map.of(latest_meals, each => (each.animal_id, each))
  state = Shelter {
    today: today.day_number(),
    // allow(slow-guard): it's one more pass over the foods that were just loaded
    foods: Map.of(foods, each => (each.id, each)),
    stock: bags.stock_of(on_hand),
    animals: rows.map(each => each.animal(latest.get(each.id))),
  }

  Records { state, rows }
}

// Planning takes a while in a large shelter, so a report gives up its connection first.
pub fn snapshot() -> Records { db.snapshot(tx => load(edit tx)) }

pub fn Records.date(self, days_ahead: Size) -> Date {
  Date.from_day_number(@state.today + days_ahead)
}
