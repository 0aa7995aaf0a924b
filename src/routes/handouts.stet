// A handout is food that has left the shelf for one animal, in a bowl or for a foster home. It's
// stored as the meals that it stands for, and the grams that it drew from each bag.
import error
import json { Json }
import sql { Row }
import time { Date }
import server/db { Page, Tx }
import server/http
import server/row
import server/row_ids
import server/verbs { Verbs }
import /src/access { Worker }
import /src/calendar
import /src/core/animal { AnimalId }
import /src/core/food { Portion }
import /src/core/meal { DatedMeal, Mix }
import /src/core/stock { BagId, Stock }
import ./animals
import ./inputs { Paging }
import ./meals { MealRow }
import ./sent_meals

pub fn add_routes(edit router: http.Router<Text>) {
  router.query("GET /animals/:id/handouts", list_handouts)
  router.change("DELETE /handouts/:id", undo)
}

// ## Recording

// The stock before and after a handout's draws, with the same bags in the same order.
pub data Drawn { before: Stock, after: Stock }

data DrawRow is Json, Row { bag_id: BagId, grams: Int }

pub fn record(
  edit tx: Tx,
  worker: Worker,
  animal_id: AnimalId,
  meals: [DatedMeal],
  drawn: Drawn,
  foster_home: Text? = none,
) -> HandoutView {
  handout = row.required(tx.execute_one<HandoutRow>("""
    insert into {access.handouts()} (animal_id, foster_home, recorded_on, recorded_by)
    values ({animal_id}, {foster_home}, {calendar.today()}, {worker.id}::bigint) returning *
    """))
  _ = tx.insert_all(access.meals(), meals.map(each => MealRow(each, animal_id, handout.id)))

  for food_id, bags in drawn.after {
    for at, bag in bags {
      before = drawn.before[food_id][at]
      grams = before.grams - bag.grams
      if grams == 0 { continue }

      opened_on = bag.opened_on.map(day => Date.from_day_number(day))
      tx.must_change("""
        update {access.bags()} set grams_left = grams_left - {grams}, opened_on = {opened_on}
        where id = {bag.id}
        """)
      sent_meals.stop_if_spoils_sooner(edit tx, food_id, before, bag)
      tx.execute("""
        insert into {access.draws()} (handout_id, bag_id, grams, was_sealed)
        values ({handout.id}, {bag.id}, {grams}, {before.opened_on is none})
        """)
    }
  }

  view(edit tx, handout)
}

// ## Undoing

// Takes back a handout that was recorded by mistake. A bag that it opened stays open.
fn undo(_: Worker, edit tx: Tx, id: Int) {
  handout = error.found(tx.find<HandoutRow>(access.handouts(), id))

  // An animal counts as fed up to its latest meal, so a gap before that would go unnoticed.
  to_come = tx.all<MealRow>(
    "select * from {access.meals()} where animal_id = {handout.animal_id} and day > {calendar.today()}"
  )
  if to_come.any(each => each.handout_id > id) {
    fail error.conflict("Undo the food that was sent after it first.", code: "not_latest")
  }

  returned =
    tx.all<DrawRow>("select * from {access.draws()} where handout_id = {id} and is_returnable")
  for each in returned {
    tx.must_change(
      "update {access.bags()} set grams_left = grams_left + {each.grams} where id = {each.bag_id}"
    )
  }

  tx.must_change("delete from {access.handouts()} where id = {id}")
}

// A recount has the last word on what's in a bag, so undoing an earlier handout mustn't add to it.
pub fn settle_draws(edit tx: Tx, bag_id: BagId) {
  tx.execute(
    "update {access.draws()} set is_returnable = false where bag_id = {bag_id} and is_returnable"
  )
}

// ## Showing

data HandoutRow is Row {
  id: Int,
  animal_id: AnimalId,
  foster_home: Text?,
  recorded_on: Date,
  recorded_by: Int,
}

data MealView is Json { day: Date, portions: List<Portion>, changeover: Mix?, is_abrupt: Bool }

pub data HandoutView is Json {
  id: Int,
  animal_id: AnimalId,
  foster_home: Text?,
  recorded_on: Date,
  recorded_by: Int,
  meals: List<MealView>,
  bags: List<DrawRow>,
}

// Any worker may see all of this, so a repeated request may be shown it again.
pub HandoutView is row_ids.Searchable {
  skip foster_home
  skip recorded_on
  skip meals
}

fn view(edit tx: Tx, handout: HandoutRow) -> HandoutView {
  meals =
    tx.all<MealRow>("select * from {access.meals()} where handout_id = {handout.id} order by day")
  HandoutView {
    id: handout.id,
    animal_id: handout.animal_id,
    foster_home: handout.foster_home,
    recorded_on: handout.recorded_on,
    recorded_by: handout.recorded_by,
    meals: meals.map(each => MealView {
      day: each.day,
      portions: each.portions.value.items,
      changeover: each.menu().mix(),
      is_abrupt: each.is_abrupt,
    }),
    bags: tx.all<DrawRow>(
      "select * from {access.draws()} where handout_id = {handout.id} order by bag_id"
    ),
  }
}

// Lists the newest first.
fn list_handouts(_: Worker, edit tx: Tx, id: AnimalId, paging: Paging) -> Page<HandoutView> {
  rows = access.handouts().where("animal_id = {animals.find(edit tx, id).id}")
  page = tx.page<HandoutRow>(rows, "id desc", paging.page())
  Page { items: page.items.map(each => view(edit tx, each)), next: page.next }
}
