// Looks ahead, by planning a day, feeding it, and planning the next.
import ./animal { Animal }
import ./food { FoodId, Portion }
import ./meal { Meal, Menu }
import ./planner { Serving }
import ./shelter { Shelter, horizon_days }
import ./stock

// An animal as it is today, and what it gets on each day from today on. That runs to the horizon,
// or to the end of a changeover that's under way there.
pub data Schedule { animal: Animal, servings: List<Serving> }

// Returns the latest menu that the animal has had by the morning of this day.
pub fn Schedule.menu_before(self, day: Size) -> Menu? {
  for serving in reverse @servings[..day] {
    if serving is :meal(given) { return given.menu }
  }

  @animal.last_menu
}

// Returns what will be fed if staff follow each day's sheet, and nothing else happens.
pub fn simulate_days(start: Shelter) -> List<Schedule> {
  var state = copy start
  var schedules = start.animals.map(each => Schedule { animal: each, servings: [] })
  for _ in 0..horizon_days {
    servings = planner.plan_day(state)
    feed(edit state, servings)
    for at, serving in take servings { schedules[at].servings.push(serving) }
  }

  for edit schedule in schedules { schedule.finish_changeover(start) }
  schedules
}

// Moves the shelter on to the next morning.
fn feed(edit state: Shelter, servings: [Serving]) {
  var totals = Map<FoodId, Int>()
  for at, serving in servings {
    :meal(given) = serving else continue
    state.animals[at].last_menu = given.menu
    for portion in given.portions { totals.get_or_insert(portion.food_id, 0) += portion.grams }
  }

  for food_id, grams in totals {
    edit bags = state.stock.get(food_id) else panic("a planned food is in stock")
    if not stock.draw(edit bags, grams, state.today, state.today) { panic("it was reserved") }
  }

  state.today += 1
}

// The remaining days are reserved already, so they're part of the plan.
fn Schedule.finish_changeover(edit self, state: Shelter) {
  while @servings.last() is some(:meal(last)) and last.menu.next_mix() is some(mix) {
    portions = state.portions(:mixed(mix), @animal.kcal_per_day)
    @servings.push(:meal(Meal { menu: :mixed(mix), portions }))
  }
}
