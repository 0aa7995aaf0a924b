// Looks ahead, by planning a day, feeding it, and planning the next.
import ./animal { Animal }
import ./food { FoodId }
import ./meal { Menu }
import ./morning
import ./planner { Serving }
import ./shelter { Shelter, horizon_days }
import ./stock

// An animal as it is today, and what it gets on each day from today on. That runs to the horizon,
// or to the end of a changeover that's under way there.
pub data Schedule { animal: Animal, servings: List<Serving> }

// Returns the latest menu that the animal has had by the morning of this day.
pub fn Schedule.menu_before(self, day: Size) -> Menu? {
  for serving in reverse @servings[..day] {
    if serving is :meal(given) { return given.menu }
  }

  @animal.last_menu
}

pub fn Schedule.unfed_days(self) -> Size {
  @servings[..horizon_days].count(serving => serving is :unfed)
}

// Returns what will be fed if staff follow each day's sheet, and nothing else happens.
pub fn simulate_days(start: Shelter) -> List<Schedule> {
  var state = copy start
  var schedules = start.animals.map(each => Schedule { animal: each, servings: [] })
  while schedules.any(schedule => not schedule.is_complete()) {
    for at, serving in take follow_sheet(edit state) {
      if not schedules[at].is_complete() { schedules[at].servings.push(serving) }
    }
  }

  schedules
}

// A changeover's remaining days are reserved, so they're part of the plan even past the horizon.
fn Schedule.is_complete(self) -> Bool {
  if @servings.size < horizon_days { return false }
  @servings.last() is some(:unfed) or @menu_before(@servings.size)?.next_mix() is none
}

// Feeds what today's sheet would say, and returns that.
pub fn follow_sheet(edit state: Shelter) -> List<Serving> {
  servings = morning.todays_sheet(state)
  feed(edit state, servings)
  servings
}

// Moves the shelter on to the next morning.
fn feed(edit state: Shelter, servings: [Serving]) {
  var totals = Map<FoodId, Int>()
  for at, serving in servings {
    :meal(given) = serving else continue
    state.animals[at].last_menu = given.menu
    for portion in given.portions { totals.get_or_insert(portion.food_id, 0) += portion.grams }
  }

  for food_id, grams in totals {
    edit bags = state.stock.get(food_id) else panic("a planned food is in stock")
    if not stock.draw(edit bags, grams, state.today, state.today) { panic("it was reserved") }
  }

  state.bowls = []
  state.today += 1
}
