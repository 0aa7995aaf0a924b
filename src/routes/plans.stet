// The weeks ahead: who eats what, and which changes are coming.
import error
import json { Json }
import time { Date }
import server/http
import server/verbs { Verbs }
import /src/access { Worker }
import /src/core/animal { AnimalId }
import /src/core/food { FoodId }
import /src/core/forecast { Schedule }
import /src/core/meal { Abrupt }
import /src/core/plan { Plan }
import /src/core/shelter { horizon_days }
import /src/core/stock
import ./records { Records }
import ./sheet { ServingView }

pub fn add_routes(edit router: http.Router<Text>) {
  router.read("GET /plan", show_plan)
  router.read("GET /animals/:id/plan", show_schedule)
}

// ## The whole plan

data PlanView is Json {
  from: Date,
  through: Date,
  animals: List<AnimalPlan>,
  foods: List<FoodPlan>,
}

data AnimalPlan is Json {
  animal_id: AnimalId,
  name: Text,
  changes: List<Change>,
  first_unfed_day: Date?,
}

// It's gradual unless it says why it's abrupt. One that's under way is listed by its next day.
data Change is Json { day: Date, from: FoodId, to: FoodId, abrupt: Abrupt? = none }

data FoodPlan is Json {
  food_id: FoodId,
  name: Text,
  unexpired_grams: Int,
  planned_grams: Int = 0,
  last_planned_day: Date? = none,

  // Those that will eat any of it.
  animal_ids: Set<AnimalId> = Set(),
}

fn show_plan(_: Worker, request: http.Request) -> PlanView {
  found = records.snapshot()
  request.compute(() => {
    schedules = Plan.new(found.state).schedules
    PlanView {
      from: found.date(0),
      through: found.date(horizon_days - 1),
      animals: List.filled_by(schedules.size, at => AnimalPlan {
        animal_id: found.rows[at].id,
        name: found.rows[at].name,
        changes: changes_in(found, schedules[at]),
        first_unfed_day: schedules[at].servings.find(:unfed).map(day => found.date(day)),
      }),
      foods: food_plans(found, schedules),
    }
  })
}

fn changes_in(found: Records, schedule: Schedule) -> List<Change> {
  var changes = List<Change>()
  for day, serving in schedule.servings {
    :meal(given) = serving else continue
    to = given.menu.food_id()
    if given.menu is :mixed(mix) and (mix.day == 1 or changes.is_empty()) {
      changes.push(Change { day: found.date(day), from: mix.from, to })
    } else if given.abrupt is not none {
      from = schedule.menu_before(day)?.familiar_food_ids().first_where(id => id != to)
        else panic("an abrupt change drops a food")
      changes.push(Change { day: found.date(day), from, to, abrupt: given.abrupt })
    }
  }

  changes
}

// Lists the foods that are in stock.
fn food_plans(found: Records, schedules: [Schedule]) -> List<FoodPlan> {
  var by_food = Map<FoodId, FoodPlan>()
  for food_id, bags in found.state.stock {
    unexpired_grams = stock.unexpired_grams(bags, found.state.today)
    if unexpired_grams == 0 { continue }
    by_food[food_id] = FoodPlan { food_id, name: found.state.food(food_id).name, unexpired_grams }
  }

  for schedule in schedules {
    for day, serving in schedule.servings {
      date = found.date(day)
      for portion in serving.portions() {
        edit of_food = by_food.get(portion.food_id) else panic("a plan fits the stock")
        of_food.planned_grams += portion.grams
        of_food.last_planned_day = max(of_food.last_planned_day else date, date)
        of_food.animal_ids.add(schedule.animal.id)
      }
    }
  }

  by_food.values().sorted_by(each => Int(each.food_id))
}

// ## One animal's days

data PlannedDay is Json { day: Date, meal: ServingView }
data ScheduleView is Json { days: List<PlannedDay> }

fn show_schedule(_: Worker, request: http.Request, id: AnimalId) -> ScheduleView {
  found = records.snapshot()
  at = error.found(found.rows.find_where(each => each.id == id))
  request.compute(() => {
    servings = Plan.new(found.state).schedules[at].servings
    ScheduleView {
      days: List.filled_by(servings.size, day => PlannedDay {
        day: found.date(day),
        meal: ServingView(found.state, servings[day]),
      }),
    }
  })
}
