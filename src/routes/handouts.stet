// A handout is food that has left the shelf for one animal, in a bowl or for a foster home. It's
// stored with the meals that it stands for (meals.stet), and its draws on the bags (draws.stet).
import error
import json { Json }
import sql { Row }
import time { Date }
import server/db { Page, Tx }
import server/http
import server/row
import server/row_ids
import server/verbs { Verbs }
import /src/access { Worker }
import /src/calendar
import /src/core/animal { AnimalId }
import /src/core/food { Portion }
import /src/core/meal { DatedMeal, Mix }
import ./animals
import ./draws { DrawRow, Drawn }
import ./inputs { Paging }
import ./meals { MealRow }

pub fn add_routes(edit router: http.Router<Text>) {
  router.query("GET /animals/:id/handouts", list_handouts)
  router.change("DELETE /handouts/:id", undo)
}

data HandoutRow is Row {
  id: Int,
  animal_id: AnimalId,
  foster_home: Text?,
  recorded_on: Date,
  recorded_by: Int,
}

pub fn record(
  edit tx: Tx,
  worker: Worker,
  animal_id: AnimalId,
  meals: [DatedMeal],
  drawn: Drawn,
  foster_home: Text? = none,
) -> HandoutView {
  handout = row.required(tx.execute_one<HandoutRow>("""
    insert into {access.handouts()} (animal_id, foster_home, recorded_on, recorded_by)
    values ({animal_id}, {foster_home}, {calendar.today()}, {worker.id}::bigint) returning *
    """))
  _ = tx.insert_all(access.meals(), meals.map(each => MealRow(each, animal_id, handout.id)))
  draws.take_from_bags(edit tx, handout.id, drawn)
  view(edit tx, handout)
}

// Takes back a handout that was recorded by mistake.
fn undo(_: Worker, edit tx: Tx, id: Int) {
  handout = error.found(tx.find<HandoutRow>(access.handouts(), id))

  // An animal counts as fed up to its latest meal, so a gap before that would go unnoticed.
  to_come = tx.all<MealRow>(
    "select * from {access.meals()} where animal_id = {handout.animal_id} and day > {calendar.today()}"
  )
  if to_come.any(each => each.handout_id > id) {
    fail error.conflict("Undo the food that was sent after it first.", code: "not_latest")
  }

  draws.return_to_bags(edit tx, id)
  tx.must_change("delete from {access.handouts()} where id = {id}")
}

// ## Showing

data MealView is Json { day: Date, portions: List<Portion>, changeover: Mix?, is_abrupt: Bool }

pub data HandoutView is Json {
  id: Int,
  animal_id: AnimalId,
  foster_home: Text?,
  recorded_on: Date,
  recorded_by: Int,
  meals: List<MealView>,
  bags: List<DrawRow>,
}

// Any worker may see all of this, so a repeated request may be shown it again.
pub HandoutView is row_ids.Searchable {
  skip foster_home
  skip recorded_on
  skip meals
}

fn view(edit tx: Tx, handout: HandoutRow) -> HandoutView {
  meals =
    tx.all<MealRow>("select * from {access.meals()} where handout_id = {handout.id} order by day")
  HandoutView {
    id: handout.id,
    animal_id: handout.animal_id,
    foster_home: handout.foster_home,
    recorded_on: handout.recorded_on,
    recorded_by: handout.recorded_by,
    meals: meals.map(each => MealView {
      day: each.day,
      portions: each.portions.value.items,
      changeover: each.menu().mix(),
      is_abrupt: each.is_abrupt,
    }),
    bags: tx.all<DrawRow>(
      "select * from {access.draws()} where handout_id = {handout.id} order by bag_id"
    ),
  }
}

// Lists the newest first.
fn list_handouts(_: Worker, edit tx: Tx, id: AnimalId, paging: Paging) -> Page<HandoutView> {
  rows = access.handouts().where("animal_id = {animals.find(edit tx, id).id}")
  page = tx.page<HandoutRow>(rows, "id desc", paging.page())
  Page { items: page.items.map(each => view(edit tx, each)), next: page.next }
}
