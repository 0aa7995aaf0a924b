// Daily feeding. A feeding says what was given, since the sheet may have changed since it was
// printed.
import error
import json { Json }
import time { Date }
import server/db { Tx }
import server/http { Created }
import server/verbs { Verbs }
import /src/access { Worker }
import /src/calendar
import /src/core/animal { AnimalId }
import /src/core/feeding { Given }
import /src/core/food { Portion }
import /src/core/meal
import /src/core/stock
import ./animals
import ./bags { BagRow }
import ./foods
import ./handouts { Drawn, HandoutView, MealGiven, MealRow }

pub fn add_routes(edit router: http.Router<Text>) {
  router.change("POST /animals/:id/feedings", record_feeding)
}

type Bowl = List<Portion>
  where not it.is_empty() and Set.of(it.map(each => each.food_id)).size == it.size,
    "must have at least one food, and none twice"

// All that the animal got on one day.
data Feeding is Json { portions: Bowl, day: Date? = none }

fn record_feeding(worker: Worker, edit tx: Tx, id: AnimalId, new: Feeding) -> Created<HandoutView> {
  found = animals.find(edit tx, id)
  day = new.day else calendar.today()
  if not found.arrived_on <= day <= calendar.today() {
    fail error.bad_request("The day has to be from the animal's arrival to today.", code: "bad_day")
  }

  latest = tx.one<MealRow>("""
    select * from {access.meals()} where animal_id = {id} and day <= {day} order by day desc limit 1
    """)
  if latest?.day == day {
    fail error.conflict("It has its food for that day.", code: "already_fed")
  }

  eater = found.animal(latest)
  var bowl = List<Given>()
  for portion in new.portions {
    food = foods.named_in_body(edit tx, portion.food_id)
    if not eater.may_eat(food) { fail animals.not_approved() }
    bowl.push(Given { food, grams: portion.grams })
  }

  menu = feeding.menu_given(eater.last_menu, bowl, eater.kcal_per_day)
  is_abrupt = meal.is_sudden(eater.last_menu, menu)
  given = MealGiven { day, menu, portions: new.portions, is_abrupt }
  drawn = draw(edit tx, new.portions, day)
  Created(handouts.record(edit tx, worker, id, [given], drawn))
}

fn draw(edit tx: Tx, portions: [Portion], day: Date) -> Drawn {
  before = bags.stock_of(tx.all<BagRow>("""
    select * from {access.bags()}
    where food_id = any({portions.map(each => each.food_id)}) and grams_left > 0 and received_on <= {day}
    """))

  var after = copy before
  for portion in portions {
    edit of_food = after.get(portion.food_id) else fail bags.not_enough()
    if not stock.draw(edit of_food, portion.grams, day.day_number(), day.day_number()) {
      fail bags.not_enough()
    }
  }

  Drawn { before, after }
}
