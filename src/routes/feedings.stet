// Daily feeding. A feeding says what was given, since the sheet may have changed since it was
// printed.
import error
import json { Json }
import time { Date }
import server/db { Tx }
import server/http { Created }
import server/verbs { Verbs }
import /src/access { Worker }
import /src/calendar
import /src/core/animal { AnimalId }
import /src/core/feeding { Given }
import /src/core/food { Portion }
import /src/core/meal { DatedMeal, Menu }
import /src/core/plan { Plan }
import /src/core/stock
import ./animals
import ./bags { BagRow }
import ./draws { Drawn }
import ./foods
import ./handouts { HandoutView }
import ./meals { MealRow }
import ./records

pub fn add_routes(edit router: http.Router<Text>) {
  // Now and then, this plans for the whole shelter inside its transaction.
  router.with(http.Options { cpu: 10s }, group => {
    group.change("POST /animals/:id/feedings", record_feeding)
  })
}

type DistinctPortions = List<Portion>
  where not it.is_empty() and Set.of(it.map(each => each.food_id)).size == it.size,
    "must have at least one food, and none twice"

// All that the animal got on one day.
data Feeding is Json { portions: DistinctPortions, day: Date? = none }

fn record_feeding(worker: Worker, edit tx: Tx, id: AnimalId, new: Feeding) -> Created<HandoutView> {
  found = animals.find(edit tx, id)
  day = new.day else calendar.today()
  if not found.arrived_on <= day <= calendar.today() {
    fail error.bad_request("The day has to be from the animal's arrival to today.", code: "bad_day")
  }

  latest = tx.one<MealRow>("""
    select * from {access.meals()} where animal_id = {id} and day <= {day} order by day desc limit 1
    """)
  if latest?.day == day {
    fail error.conflict("It has its food for that day.", code: "already_fed")
  }

  eater = found.animal(latest)
  var bowl = List<Given>()
  for portion in new.portions {
    food = foods.named_in_body(edit tx, portion.food_id)
    if not eater.may_eat(food) { fail animals.not_approved() }
    bowl.push(Given { food, grams: portion.grams })
  }

  var menu = feeding.menu_given(eater.last_menu, bowl, eater.kcal_per_day)
  if feeding.as_way_back(eater.last_menu, menu) is some(back) and is_on_sheet(edit tx, id, back) {
    menu = back
  }

  is_abrupt = feeding.is_abrupt(eater.last_menu, menu, bowl, eater.kcal_per_day)
  given = DatedMeal { day: day.day_number(), menu, portions: new.portions, is_abrupt }
  drawn = draw(edit tx, new.portions, day)
  Created(handouts.record(edit tx, worker, id, [given], drawn))
}

fn is_on_sheet(edit tx: Tx, id: AnimalId, menu: Menu) -> Bool {
  Plan.new(records.load(edit tx).state).schedules.any(schedule => {
    schedule.animal.id == id and schedule.servings[0] is :meal(planned) and planned.menu == menu
  })
}

fn draw(edit tx: Tx, portions: [Portion], day: Date) -> Drawn {
  before = bags.stock_of(tx.all<BagRow>("""
    select * from {access.bags()}
    where food_id = any({portions.map(each => each.food_id)}) and grams_left > 0 and received_on <= {day}
    """))

  var after = copy before
  for portion in portions {
    edit of_food = after.get(portion.food_id) else fail bags.not_enough()
    if not stock.draw(edit of_food, portion.grams, day.day_number(), day.day_number()) {
      fail bags.not_enough()
    }
  }

  Drawn { before, after }
}
