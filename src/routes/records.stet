// Loads all that the plan depends on. The plan itself is never stored: each report works it out
// from these records, so it can't be out of date.
import sql { Row }
import time { Date }
import server/db { Tx }
import /src/access
import /src/calendar
import /src/core/food { Food }
import /src/core/shelter { Bowl, Shelter }
import /src/core/stock { Bag, BagGrams, Stock }
import ./animals { AnimalRow }
import ./bags { BagRow }
import ./draws
import ./meals { MealRow }

// `rows` has the shelter's animals, in the same order.
pub data Records { state: Shelter, rows: List<AnimalRow> }

pub fn load(edit tx: Tx) -> Records {
  today = calendar.today()
  foods = tx.all<Food>("select * from {access.foods()} order by id")
  on_hand =
    tx.all<BagRow>("select * from {access.bags()} where grams_left > 0 and expires_on >= {today}")
  rows = tx.all<AnimalRow>("select * from {access.animals()} order by id")
  latest = meals.latest_of_each(edit tx, access.animals(), access.meals())
  for_today = latest.filter((_, each) => each.day == today).values()
  state = Shelter {
    today: today.day_number(),
    // allow(slow-guard): it's one more pass over the foods that were just loaded
    foods: Map.of(foods, each => (each.id, each)),
    stock: bags.stock_of(on_hand),
    animals: rows.map(each => each.animal(latest.get(each.id))),
    bowls: todays_bowls(edit tx, rows, for_today, today),
  }

  Records { state, rows }
}

data TakenRow is Row { handout_id: Int, grams: BagGrams, was_sealed: Bool, source: BagRow }

fn TakenRow.bag(self) -> Bag {
  now = @source.bag()
  Bag { ..now, grams: @grams, opened_on: if @was_sealed { none } else { now.opened_on } }
}

// What could be put back of these meals, as core/morning.stet does to plan the day. One that was
// sent to a foster home is no bowl.
fn todays_bowls(edit tx: Tx, rows: [AnimalRow], for_today: [MealRow], today: Date) -> List<Bowl> {
  if for_today.is_empty() { return [] }
  taken_by = tx.all<TakenRow>("""
    select draw.handout_id, draw.grams, draw.was_sealed, bag.*
    from {draws.returnable()}
      join {access.bags()} on bag.id = draw.bag_id
      join {access.handouts()} on handout.id = draw.handout_id
    where draw.handout_id = any({for_today.map(each => each.handout_id)})
      and handout.foster_home is null
    """)
    .group_by(each => each.handout_id)
  earlier = meals.latest_of_each(
    edit tx,
    access.animals().where("id = any({for_today.map(each => each.animal_id)})"),
    access.meals().where("day < {today}"),
  )

  places = Map.of_pairs(List.filled_by(rows.size, at => (rows[at].id, Size(at))))
  for_today.sorted_by(each => each.handout_id).filter_map(given => {
    var taken = Stock()
    for each in try taken_by.get(given.handout_id) {
      taken.get_or_insert(each.source.food_id, []).push(each.bag())
    }

    at = places[given.animal_id]
    Bowl { at, menu_before: rows[at].animal(earlier.get(given.animal_id)).last_menu, taken }
  })
}

// Planning takes a while in a large shelter, so a report gives up its connection first.
pub fn snapshot() -> Records { db.snapshot(tx => load(edit tx)) }

pub fn Records.date(self, days_ahead: Size) -> Date {
  Date.from_day_number(@state.today + days_ahead)
}
