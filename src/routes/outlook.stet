// The weeks ahead: who eats what, which changes are coming, and what must be bought.
import error
import json { Json }
import time { Date }
import server/http
import server/verbs { Verbs }
import /src/access { Manager, Worker }
import /src/core/animal { AnimalId }
import /src/core/food { FoodId }
import /src/core/forecast { Schedule }
import /src/core/meal { Abrupt }
import /src/core/plan { Plan }
import /src/core/shelter { horizon_days }
import /src/core/shopping { Purchase }
import /src/core/stock
import ./records { Records }
import ./sheet { ServingView }

pub fn add_routes(edit router: http.Router<Text>) {
  router.read("GET /plan", show_plan)
  router.read("GET /animals/:id/plan", show_schedule)
  router.read("GET /shopping-list", show_shopping_list)
}

// ## The whole plan

data PlanView is Json {
  from: Date,
  through: Date,
  animals: List<AnimalOutlook>,
  foods: List<FoodOutlook>,
}

data AnimalOutlook is Json {
  animal_id: AnimalId,
  name: Text,
  changes: List<Change>,
  first_unfed_day: Date?,
}

// It's gradual unless it says why it's abrupt. One that's under way is listed by its next day.
data Change is Json { day: Date, from: FoodId, to: FoodId, abrupt: Abrupt? = none }

data FoodOutlook is Json {
  food_id: FoodId,
  name: Text,
  unexpired_grams: Int,
  planned_grams: Int = 0,
  last_planned_day: Date? = none,

  // Those that will eat any of it.
  animal_ids: Set<AnimalId> = Set(),
}

fn show_plan(_: Worker, request: http.Request) -> PlanView {
  found = records.snapshot()
  request.compute(() => {
    schedules = Plan.new(found.state).schedules
    PlanView {
      from: found.date(0),
      through: found.date(horizon_days - 1),
      animals: List.filled_by(schedules.size, at => AnimalOutlook {
        animal_id: found.rows[at].id,
        name: found.rows[at].name,
        changes: changes_in(found, schedules[at]),
        first_unfed_day: schedules[at].servings.find(:unfed).map(day => found.date(day)),
      }),
      foods: food_outlooks(found, schedules),
    }
  })
}

fn changes_in(found: Records, schedule: Schedule) -> List<Change> {
  var changes = List<Change>()
  for day, serving in schedule.servings {
    :meal(given) = serving else continue
    to = given.menu.food_id()
    if given.menu is :mixed(mix) and (mix.day == 1 or changes.is_empty()) {
      changes.push(Change { day: found.date(day), from: mix.from, to })
    } else if given.abrupt is not none {
      from = schedule.menu_before(day)?.familiar_food_ids().first_where(id => id != to)
        else panic("an abrupt change drops a food")
      changes.push(Change { day: found.date(day), from, to, abrupt: given.abrupt })
    }
  }

  changes
}

// Lists the foods that are in stock.
fn food_outlooks(found: Records, schedules: [Schedule]) -> List<FoodOutlook> {
  var outlooks = Map<FoodId, FoodOutlook>()
  for food_id, bags in found.state.stock {
    unexpired_grams = stock.unexpired_grams(bags, found.state.today)
    if unexpired_grams == 0 { continue }
    outlooks[food_id] = FoodOutlook {
      food_id,
      name: found.state.food(food_id).name,
      unexpired_grams,
    }
  }

  for schedule in schedules {
    for day, serving in schedule.servings {
      date = found.date(day)
      for portion in serving.portions() {
        edit outlook = outlooks.get(portion.food_id) else panic("a plan fits the stock")
        outlook.planned_grams += portion.grams
        outlook.last_planned_day = max(outlook.last_planned_day else date, date)
        outlook.animal_ids.add(schedule.animal.id)
      }
    }
  }

  outlooks.values().sorted_by(each => Int(each.food_id))
}

// ## One animal's days

data PlannedDay is Json { day: Date, meal: ServingView }
data ScheduleView is Json { days: List<PlannedDay> }

fn show_schedule(_: Worker, request: http.Request, id: AnimalId) -> ScheduleView {
  found = records.snapshot()
  at = error.found(found.rows.find_where(each => each.id == id))
  request.compute(() => {
    servings = Plan.new(found.state).schedules[at].servings
    ScheduleView {
      days: List.filled_by(servings.size, day => PlannedDay {
        day: found.date(day),
        meal: ServingView(found.state, servings[day]),
      }),
    }
  })
}

// ## The shopping list

// The calories let the manager buy a similar food in its place.
data Item is Json {
  food_id: FoodId,
  name: Text,
  species: Text,
  grams: Int,
  kcal: Int,
  short_from: Date,
  animal_ids: Set<AnimalId>,
}

data WithoutFood is Json { animal_id: AnimalId, name: Text, species: Text, kcal_per_day: Int }

data ShoppingView is Json {
  through: Date,
  must_buy: List<Item>,
  for_gradual_changes: List<Item>,
  animals_without_food: List<WithoutFood>,
}

fn show_shopping_list(_: Manager, request: http.Request) -> ShoppingView {
  found = records.snapshot()
  list = request.compute(() => shopping.shopping_list(found.state))
  without_food = Set.of(list.without_food.map(each => each.id))
  ShoppingView {
    through: found.date(horizon_days - 1),
    must_buy: list.must_buy.map(purchase => Item(found, purchase)),
    for_gradual_changes: list.for_gradual_changes.map(purchase => Item(found, purchase)),
    animals_without_food: found.rows.filter(each => without_food.has(each.id)).map(each => {
      WithoutFood {
        animal_id: each.id,
        name: each.name,
        species: each.species,
        kcal_per_day: each.kcal_per_day,
      }
    }),
  }
}

fn Item.new(found: Records, purchase: Purchase) -> Item {
  wanted = found.state.food(purchase.food_id)
  Item {
    food_id: wanted.id,
    name: wanted.name,
    species: wanted.species,
    grams: purchase.grams,
    kcal: (purchase.grams * wanted.kcal_per_kg).ceil_div(1000),
    short_from: found.date(purchase.first_short_day),
    animal_ids: purchase.animal_ids,
  }
}
