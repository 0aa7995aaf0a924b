// Orders for staples. Food that's on order isn't stock, so nothing that plans meals reads these.
import error
import format
import json { Json }
import sql { Row }
import time { Date }
import server/db { Page, Tx }
import server/http { Created }
import server/row
import server/row_ids
import server/verbs { Verbs }
import /src/access { Manager, Worker }
import /src/calendar
import /src/core/buying/staple { Cents }
import /src/core/food { FoodId }
import /src/core/stock { BagId, SomeGrams }
import ./foods
import ./inputs { Paging }

pub fn add_routes(edit router: http.Router<Text>) {
  router.change("POST /orders", place_order)
  router.query("GET /orders", list_orders)
  router.change("PATCH /orders/:id", move_order)
  router.change("DELETE /orders/:id", cancel_order)
  router.change("POST /orders/:id/deliveries", record_delivery)
}

// The bags that are neither delivered nor to come were cancelled.
pub data OrderRow is Json, Row {
  id: Int,
  food_id: FoodId,
  bags: Int,
  bag_grams: SomeGrams,
  price: Cents,
  placed_on: Date,
  due_on: Date,
  bags_delivered: Size,
  bags_to_come: Size,
}

pub fn OrderRow.is_overdue(self, today: Date) -> Bool { @bags_to_come > 0 and @due_on < today }

pub data OrderView is Json { stored: format.Flat<OrderRow>, overdue: Bool }

// An order is never deleted, so a repeated request may be shown it again.
pub OrderView is row_ids.Searchable { skip stored }

pub fn OrderRow.view(self, today: Date) -> OrderView {
  OrderView { stored: format.Flat(self), overdue: @is_overdue(today) }
}

fn find(edit tx: Tx, id: Int) -> OrderRow { error.found(tx.find<OrderRow>(access.orders(), id)) }

fn open_orders() -> sql.Writable<access.Orders, sql.Everyone> {
  access.orders().where("bags_to_come > 0")
}

pub fn all_open(edit tx: Tx) -> List<OrderRow> {
  tx.all<OrderRow>("select * from {open_orders()} order by id")
}

fn check_due_on(due_on: Date, today: Date) {
  if due_on < today {
    fail error.bad_request("An order can't be due in the past.", code: "bad_day")
  }
}

// The most is what its column holds.
type BagCount = Int where 1 <= it <= 2_147_483_647

data NewOrder is Json { food_id: FoodId, bags: BagCount, due_on: Date? = none }

fn place_order(_: Manager, edit tx: Tx, new: NewOrder) -> Created<OrderView> {
  today = calendar.today()
  wanted = foods.named_in_body(edit tx, new.food_id)
  terms = foods.terms_of(edit tx, wanted.id)
    else fail error.conflict("Only a staple can be ordered.", code: "not_a_staple")
  due_on = new.due_on else Date.from_day_number(today.day_number() + terms.delivery_days)
  check_due_on(due_on, today)

  added = tx.execute_one<OrderRow>("""
    insert into {access.orders()} (food_id, bags, bag_grams, price, placed_on, due_on, bags_to_come)
    values
      ({wanted.id}, {new.bags}, {terms.bag_grams}, {terms.price}, {today}, {due_on}, {new.bags})
    returning *
    """)
  Created(row.required(added).view(today))
}

fn list_orders(_: Worker, edit tx: Tx, paging: Paging) -> Page<OrderView> {
  today = calendar.today()
  page = tx.page<OrderRow>(open_orders(), "id", paging.page())
  Page { items: page.items.map(each => each.view(today)), next: page.next }
}

data NewDate is Json { due_on: Date }

fn move_order(_: Manager, edit tx: Tx, id: Int, new: NewDate) -> OrderView {
  (before, today) = (find(edit tx, id), calendar.today())
  check_due_on(new.due_on, today)
  if before.bags_to_come == 0 {
    fail error.conflict("That order has no bags to come.", code: "nothing_to_come")
  }

  after = OrderRow { ..before, due_on: new.due_on }
  tx.save(access.orders(), before, after)
  after.view(today)
}

fn cancel_order(_: Manager, edit tx: Tx, id: Int) {
  tx.must_change("update {access.orders()} set bags_to_come = 0 where id = {id}")
}

data NewDelivery is Json { bags: BagCount, expires_on: Date }

// The sheet names each bag by its id, so staff need those to label them.
data DeliveryView is Json { order: format.Flat<OrderView>, bag_ids: List<BagId> }

fn record_delivery(_: Worker, edit tx: Tx, id: Int, new: NewDelivery) -> Created<DeliveryView> {
  (before, today) = (find(edit tx, id), calendar.today())
  if new.bags > before.bags_to_come {
    fail error.conflict("That's more bags than are still to come.", code: "too_many")
  }

  after = OrderRow {
    ..before,
    bags_delivered: before.bags_delivered + new.bags,
    bags_to_come: before.bags_to_come - new.bags,
  }

  tx.save(access.orders(), before, after)
  bag_ids = tx.execute_all<BagId>("""
    insert into {access.bags()}
      (food_id, order_id, received_on, grams_received, grams_left, expires_on)
    select
      {after.food_id}, {id}, {today}::date, {after.bag_grams}, {after.bag_grams}, {new.expires_on}::date
    from generate_series(1, {new.bags}::int)
    returning id
    """)
  Created(DeliveryView { order: format.Flat(after.view(today)), bag_ids })
}
