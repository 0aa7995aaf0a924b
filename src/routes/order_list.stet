// The staples to order, and by when. orders.stet records what has been ordered.
import json { Json }
import time { Date }
import server/db
import server/http
import server/verbs { Verbs }
import /src/access { Manager }
import /src/core/animal { AnimalId }
import /src/core/buying/order_list { StillShort }
import /src/core/buying/order_search { Line }
import /src/core/buying/trial { Delivery }
import /src/core/food { FoodId }
import /src/core/shelter { horizon_days }
import ./foods
import ./orders { OrderRow, OrderView }
import ./records { Records }

pub fn add_routes(edit router: http.Router<Text>) {
  // This plans the four weeks hundreds of times.
  router.with(http.Options { time_limit: 10m }, group => {
    group.read("GET /order-list", show_order_list)
  })
}

data LineView is Json {
  food_id: FoodId,
  name: Text,
  bags: Int,
  bag_grams: Int,
  cost: Int,
  order_by: Date,
}

data StillShortView is Json {
  animal_id: AnimalId,
  name: Text,
  short_from: Date,
  has_suitable_staple: Bool,
}

data OrderListView is Json {
  through: Date,
  lines: List<LineView>,
  total_cost: Int,
  overdue_orders: List<OrderView>,
  still_short: List<StillShortView>,
}

// It's one snapshot, so a bag that's being delivered is either in stock or on order.
fn show_order_list(_: Manager, request: http.Request) -> OrderListView {
  (found, staples, open) = db.snapshot(tx => {
    (records.load(edit tx), foods.all_staples(edit tx), orders.all_open(edit tx))
  })

  today = found.date(0)
  on_order = open.filter(each => not each.is_overdue(today)).map(each => to_come(each, today))
  list = request.compute(() => order_list.order_list(found.state, staples, on_order))
  lines = list.lines.map(line => LineView(found, line))
  OrderListView {
    through: found.date(horizon_days - 1),
    total_cost: lines.sum(line => line.cost),
    lines,
    overdue_orders: open.filter(each => each.is_overdue(today)).map(each => each.view(today)),
    still_short: list.still_short.map(each => StillShortView(found, each)),
  }
}

fn to_come(order: OrderRow, today: Date) -> Delivery {
  Delivery {
    food_id: order.food_id,
    day: order.due_on.day_number() - today.day_number(),
    bags: order.bags_to_come,
    bag_grams: order.bag_grams,
  }
}

fn LineView.new(found: Records, line: Line) -> LineView {
  LineView {
    food_id: line.staple.food_id,
    name: found.state.food(line.staple.food_id).name,
    bags: line.bags,
    bag_grams: line.staple.terms.bag_grams,
    cost: line.bags * line.staple.terms.price,
    order_by: found.date(line.order_by),
  }
}

fn StillShortView.new(found: Records, short: StillShort) -> StillShortView {
  StillShortView {
    animal_id: found.rows[short.at].id,
    name: found.rows[short.at].name,
    short_from: found.date(short.first_short_day),
    has_suitable_staple: short.has_suitable_staple,
  }
}
