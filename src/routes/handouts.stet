// A handout is food that has left the shelf for one animal, in a bowl or for a foster home. It's
// stored as the meals that it stands for, and the grams that it drew from each bag.
import error
import json { Json }
import sql { Row }
import time { Date }
import server/db { Page, Tx }
import server/http
import server/row
import server/row_ids
import server/verbs { Verbs }
import /src/access { Worker }
import /src/calendar
import /src/core/animal { AnimalId }
import /src/core/food { FoodId, Portion }
import /src/core/meal { DatedMeal, Mix }
import /src/core/stock { Bag, BagId, Stock }
import ./animals
import ./inputs { Paging }
import ./meals { MealRow }

pub fn add_routes(edit router: http.Router<Text>) {
  router.query("GET /animals/:id/handouts", list_handouts)
  router.change("DELETE /handouts/:id", undo)
}

// ## Meals

fn meals_from(edit tx: Tx, animal_id: AnimalId, day: Date) -> List<MealRow> {
  tx.all<MealRow>(
    "select * from {access.meals()} where animal_id = {animal_id} and day >= {day} order by day"
  )
}

// Those that were sent to a foster home, and not those that were put in a bowl here.
pub fn sent_meals_from(edit tx: Tx, animal_id: AnimalId, day: Date) -> List<MealRow> {
  tx.all<MealRow>("""
    select * from {access.meals()} where animal_id = {animal_id} and day >= {day} and handout_id in (
      select id from {access.handouts()} where animal_id = {animal_id} and foster_home is not null)
    order by day
    """)
}

// Forgets the meals that were sent to a foster home for this day and later. Their food stays out of
// the stock.
pub fn cancel_sent_meals(edit tx: Tx, animal_id: AnimalId, day: Date) {
  tx.execute("""
    delete from {access.meals()} where animal_id = {animal_id} and day >= {day} and handout_id in (
      select id from {access.handouts()} where animal_id = {animal_id} and foster_home is not null)
    """)
}

// The bags that a shipment drew on, if it has a meal to come for an animal that's still in care.
pub fn bags_in_use_at_foster_homes(edit tx: Tx) -> List<BagId> {
  tx.all<BagId>("""
    select distinct bag_id from {access.draws()} where handout_id in (
      select meal.handout_id
      from {access.animals()}
        join {access.meals()} on meal.animal_id = animal.id
        join {access.handouts()} on handout.id = meal.handout_id
      where meal.day >= {calendar.today()} and handout.foster_home is not null)
    """)
}

// This follows every change to a bag.
pub fn withdraw_spoiled_meals(edit tx: Tx, food_id: FoodId, before: Bag, after: Bag) {
  if after.last_good_day() >= before.last_good_day() { return }
  withdraw_sent_meals(edit tx, after.id, food_id, Date.from_day_number(after.last_good_day() + 1))
}

// The bag can't supply this food from this day on. We can't know which bag a foster home uses
// first, so any such meal in a shipment that drew on it may depend on it. Past meals stay.
pub fn withdraw_sent_meals(edit tx: Tx, bag_id: BagId, food_id: FoodId, from_day: Date) {
  later = tx.all<MealRow>("""
    select * from {access.meals()}
    where day >= {calendar.today()} and day >= {from_day}
      and handout_id in (select handout_id from {access.draws()} where bag_id = {bag_id})
      and handout_id in (select id from {access.handouts()} where foster_home is not null)
    order by day
    """)

  in_doubt = later.filter(sent => sent.portions.value.items.any(each => each.food_id == food_id))
  for animal_id, meals in in_doubt.group_by(sent => sent.animal_id) {
    cancel_sent_meals(edit tx, animal_id, meals[0].day)
  }
}

// ## Recording

// The stock before and after a handout's draws, with the same bags in the same order.
pub data Drawn { before: Stock, after: Stock }

data DrawRow is Json, Row { bag_id: BagId, grams: Int }

pub fn record(
  edit tx: Tx,
  worker: Worker,
  animal_id: AnimalId,
  meals: [DatedMeal],
  drawn: Drawn,
  foster_home: Text? = none,
) -> HandoutView {
  handout = row.required(tx.execute_one<HandoutRow>("""
    insert into {access.handouts()} (animal_id, foster_home, recorded_on, recorded_by)
    values ({animal_id}, {foster_home}, {calendar.today()}, {worker.id}::bigint) returning *
    """))
  _ = tx.insert_all(access.meals(), meals.map(each => MealRow(each, animal_id, handout.id)))

  for food_id, bags in drawn.after {
    for at, bag in bags {
      before = drawn.before[food_id][at]
      grams = before.grams - bag.grams
      if grams == 0 { continue }

      opened_on = bag.opened_on.map(day => Date.from_day_number(day))
      tx.must_change("""
        update {access.bags()} set grams_left = grams_left - {grams}, opened_on = {opened_on}
        where id = {bag.id}
        """)
      withdraw_spoiled_meals(edit tx, food_id, before, bag)
      tx.execute("""
        insert into {access.draws()} (handout_id, bag_id, grams, was_sealed)
        values ({handout.id}, {bag.id}, {grams}, {before.opened_on is none})
        """)
    }
  }

  view(edit tx, handout)
}

// ## Undoing

// Takes back a handout that was recorded by mistake. A bag that it opened stays open.
fn undo(_: Worker, edit tx: Tx, id: Int) {
  handout = error.found(tx.find<HandoutRow>(access.handouts(), id))

  // An animal counts as fed up to its latest meal, so a gap before that would go unnoticed.
  later = meals_from(edit tx, handout.animal_id, calendar.today())
  if later.any(each => each.handout_id > id and each.day > calendar.today()) {
    fail error.conflict("Undo the food that was sent after it first.", code: "not_latest")
  }

  returned =
    tx.all<DrawRow>("select * from {access.draws()} where handout_id = {id} and is_returnable")
  for each in returned {
    tx.must_change(
      "update {access.bags()} set grams_left = grams_left + {each.grams} where id = {each.bag_id}"
    )
  }

  tx.must_change("delete from {access.handouts()} where id = {id}")
}

// A recount has the last word on what's in a bag, so undoing an earlier handout mustn't add to it.
pub fn settle_draws(edit tx: Tx, bag_id: BagId) {
  tx.execute(
    "update {access.draws()} set is_returnable = false where bag_id = {bag_id} and is_returnable"
  )
}

// ## Showing

data HandoutRow is Row {
  id: Int,
  animal_id: AnimalId,
  foster_home: Text?,
  recorded_on: Date,
  recorded_by: Int,
}

data MealView is Json { day: Date, portions: List<Portion>, changeover: Mix?, is_abrupt: Bool }

pub data HandoutView is Json {
  id: Int,
  animal_id: AnimalId,
  foster_home: Text?,
  recorded_on: Date,
  recorded_by: Int,
  meals: List<MealView>,
  bags: List<DrawRow>,
}

// Any worker may see all of this, so a repeated request may be shown it again.
pub HandoutView is row_ids.Searchable {
  skip foster_home
  skip recorded_on
  skip meals
}

fn view(edit tx: Tx, handout: HandoutRow) -> HandoutView {
  meals =
    tx.all<MealRow>("select * from {access.meals()} where handout_id = {handout.id} order by day")
  HandoutView {
    id: handout.id,
    animal_id: handout.animal_id,
    foster_home: handout.foster_home,
    recorded_on: handout.recorded_on,
    recorded_by: handout.recorded_by,
    meals: meals.map(each => MealView {
      day: each.day,
      portions: each.portions.value.items,
      changeover: each.menu().mix(),
      is_abrupt: each.is_abrupt,
    }),
    bags: tx.all<DrawRow>(
      "select * from {access.draws()} where handout_id = {handout.id} order by bag_id"
    ),
  }
}

// Lists the newest first.
fn list_handouts(_: Worker, edit tx: Tx, id: AnimalId, paging: Paging) -> Page<HandoutView> {
  rows = access.handouts().where("animal_id = {animals.find(edit tx, id).id}")
  page = tx.page<HandoutRow>(rows, "id desc", paging.page())
  Page { items: page.items.map(each => view(edit tx, each)), next: page.next }
}
