// Donations, opened bags and corrections.
import error
import format
import json { Json }
import sql { Row }
import time { Date }
import server/db { Page, Tx }
import server/http { Created }
import server/row
import server/row_ids
import server/verbs { Verbs }
import /src/access { Worker }
import /src/calendar
import /src/core/food { FoodId }
import /src/core/stock { Bag, BagGrams, BagId, SomeGrams, Stock }
import ./draws
import ./foods
import ./inputs { Name, Paging }
import ./sent_meals

pub fn add_routes(edit router: http.Router<Text>) {
  router.change("POST /bags", record_donation)
  router.query("GET /bags", list_bags)
  router.query("GET /bags/:id", show_bag)
  router.change("POST /bags/:id/open", open_bag)
  router.change("PATCH /bags/:id", correct_bag)
}

pub data BagRow is Json, Row {
  id: BagId,
  food_id: FoodId,
  donor: Text?,
  received_on: Date,
  grams_received: Int,
  grams_left: BagGrams,
  expires_on: Date,
  opened_on: Date?,
}

pub fn BagRow.bag(self) -> Bag {
  Bag {
    id: @id,
    grams: @grams_left,
    expires_on: @expires_on.day_number(),
    opened_on: @opened_on?.day_number(),
  }
}

pub fn stock_of(rows: [BagRow]) -> Stock {
  var on_hand = Stock()
  for food_id, of_food in rows.group_by(each => each.food_id) {
    on_hand[food_id] = stock.in_order_of_use(of_food.map(each => each.bag()))
  }

  on_hand
}

pub fn not_enough() -> error.Error {
  error.conflict("There isn't that much unexpired food on record.", code: "not_enough_food")
}

data BagView is Json { stored: format.Flat<BagRow>, last_good_day: Date }

// A bag is never deleted, so a repeated request may be shown its text again.
BagView is row_ids.Searchable { skip stored }

fn BagRow.view(self) -> BagView {
  BagView { stored: format.Flat(self), last_good_day: Date.from_day_number(@bag().last_good_day()) }
}

// Finds a bag that a request's body refers to.
pub fn named_in_body(edit tx: Tx, id: BagId) -> BagRow {
  tx.find<BagRow>(access.bags(), id)
    else fail error.new(422, "No bag has that id.", code: "unknown_bag")
}

fn find(edit tx: Tx, id: BagId) -> BagRow { error.found(tx.find<BagRow>(access.bags(), id)) }

fn save(edit tx: Tx, before: BagRow, after: BagRow) {
  tx.save(access.bags(), before, after)
  sent_meals.stop_if_bag_was_wrong(edit tx, before, after)
}

data Donation is Json {
  food_id: FoodId,
  grams: SomeGrams,
  expires_on: Date,
  opened_on: Date? = none,
  donor: Name? = none,
}

fn record_donation(_: Worker, edit tx: Tx, new: Donation) -> Created<BagView> {
  today = calendar.today()
  given = foods.named_in_body(edit tx, new.food_id)
  if new.opened_on is some(day) and day > today {
    fail error.bad_request("A bag can't have been opened in the future.", code: "bad_day")
  }

  added = tx.execute_one<BagRow>("""
    insert into {access.bags()}
      (food_id, donor, received_on, grams_received, grams_left, expires_on, opened_on)
    values
      ({given.id}, {new.donor}, {today}, {new.grams}, {new.grams}, {new.expires_on}, {new.opened_on})
    returning *
    """)
  Created(row.required(added).view())
}

data Filter is http.Query { food_id: FoodId? = none }

// Lists the bags that a recall has to find: those that aren't empty, even if they've expired, and
// those that a foster home's coming meals may count on.
fn list_bags(_: Worker, edit tx: Tx, filter: Filter, paging: Paging) -> Page<BagView> {
  in_use = sent_meals.bags_counted_on(edit tx)
  var rows = access.bags().where("(grams_left > 0 or id = any({in_use}))")
  if filter.food_id is some(food_id) { rows = rows.where("food_id = {food_id}") }
  page = tx.page<BagRow>(rows, "id", paging.page())
  Page { items: page.items.map(each => each.view()), next: page.next }
}

fn show_bag(_: Worker, edit tx: Tx, id: BagId) -> BagView { find(edit tx, id).view() }

// A bag that's already open keeps its day, so that this can't make it last longer.
fn open_bag(_: Worker, edit tx: Tx, id: BagId) -> BagView {
  before = find(edit tx, id)
  after = BagRow { ..before, opened_on: before.opened_on else calendar.today() }
  save(edit tx, before, after)
  after.view()
}

data Correction is Json {
  food_id: FoodId? = none,
  grams_left: BagGrams? = none,
  expires_on: Date? = none,
}

// A bag that has been thrown away is recounted as 0, and one that's recalled is dated yesterday.
fn correct_bag(_: Worker, edit tx: Tx, id: BagId, correction: Correction) -> BagView {
  before = find(edit tx, id)
  if correction.food_id is some(food_id) { _ = foods.named_in_body(edit tx, food_id) }
  after = BagRow {
    ..before,
    food_id: correction.food_id else before.food_id,
    grams_left: correction.grams_left else before.grams_left,
    expires_on: correction.expires_on else before.expires_on,
  }

  save(edit tx, before, after)
  if correction.grams_left is not none { draws.end_returns_to(edit tx, id) }
  after.view()
}
