// The plan that staff are shown. The planner only proposes it, and the checks here decide. They use
// none of the planner's logic, so a mistake there fails the request and never reaches a bowl.
import ./animal { Animal }
import ./food { FoodId }
import ./forecast { Schedule }
import ./meal { Meal, Menu, Mix }
import ./planner { Serving }
import ./shelter { Shelter, horizon_days }
import ./supply { fits_stock }

pub type Plan { pub readonly state: Shelter, pub readonly schedules: List<Schedule> }
  claim @schedules.map(schedule => schedule.animal) == @state.animals
  claim every schedule in @schedules { keeps_to_diet(@state, schedule) }
  claim every schedule in @schedules { changes_safely(schedule) }
  claim every schedule in @schedules { meets_needs(@state, schedule) }
  claim fits_stock(@state, @schedules)

pub fn Plan.new(take state: Shelter) -> Plan {
  claim identical(result.state, old state)

  schedules = forecast.simulate_days(state)
  Plan.checked(state, schedules) else panic("the planner broke a rule")
}

fn Plan.checked(take state: Shelter, take schedules: List<Schedule>) -> Plan? {
  is_sound = schedules.map(schedule => schedule.animal) == state.animals
    and schedules.all(schedule => keeps_to_diet(state, schedule))
    and schedules.all(schedule => changes_safely(schedule))
    and schedules.all(schedule => meets_needs(state, schedule))
    and fits_stock(state, schedules)
  if is_sound { Plan { state, schedules } } else { none }
}

// ## Diets

fn keeps_to_diet(state: Shelter, schedule: Schedule) -> Bool {
  // An animal on a restricted diet is assigned only food that's approved for it.
  claim if result and schedule.animal.diet is :restricted(list) {
    every serving in schedule.servings {
      every portion in serving.portions() { list.approved_food_ids.has(portion.food_id) }
    }
  }

  // No animal is assigned another species' food, or a prescription that isn't its own.
  claim if result {
    every serving in schedule.servings {
      every portion in serving.portions() {
        state.foods.get(portion.food_id) is some(food)
          and food.species == schedule.animal.species
          and not (food.is_prescription and schedule.animal.diet is :ordinary)
      }
    }
  }

  schedule.servings.all(serving => {
    serving.portions().all(portion => {
      state.foods.get(portion.food_id) is some(food) and schedule.animal.may_eat(food)
    })
  })
}

// ## Changeovers

fn changes_safely(schedule: Schedule) -> Bool {
  // No changeover that the plan has a day of is left unfinished.
  claim if result {
    every day, serving in schedule.servings {
      if serving is :meal(given) and given.menu is :mixed(mix) and mix.day < 6 {
        schedule.servings.get(day + 1) is some(:meal(next))
          and next.menu is :mixed(then)
          and (then.from, then.to, then.day) == (mix.from, mix.to, mix.day + 1)
      }
    }
  }

  // A meal is flagged as abrupt exactly when it isn't the same food or a changeover's next step.
  claim if result {
    every day, serving in schedule.servings {
      if serving is :meal(given) {
        (given.abrupt is none) == is_gradual(menu_before(schedule, day), given.menu)
      }
    }
  }

  var last_menu = schedule.animal.last_menu
  for day, serving in schedule.servings {
    invariant last_menu == menu_before(schedule, day)

    :meal(given) = serving else continue
    if (given.abrupt is none) != follows_gently(last_menu, given.menu) { return false }

    // A mixed day is only planned along with all of those that are left.
    if given.menu is :mixed(mix) and mix.day < meal.mixed_days {
      some(:meal(next)) = schedule.servings.get(day + 1) else return false
      if next.menu != :mixed(Mix { ..mix, day: mix.day + 1 }) { return false }
    }

    last_menu = given.menu
  }

  true
}

// The latest menu that the animal has had by the morning of this day.
spec fn menu_before(schedule: Schedule, day: Int) -> Menu? {
  if day <= 0 { return schedule.animal.last_menu }
  if schedule.servings.get(day - 1) is some(:meal(given)) { return given.menu }
  menu_before(schedule, day - 1)
}

spec fn is_gradual(last: Menu?, next: Menu) -> Bool {
  was = last else return next is :single(_)
  if was is :mixed(mix) and mix.day < 6 {
    return next is :mixed(then)
      and (then.from, then.to, then.day) == (mix.from, mix.to, mix.day + 1)
  }

  match next {
    :single(food_id) => food_id == was.food_id()
    :mixed(mix) => mix.from == was.food_id() and mix.day == 1
  }
}

// The harm that a changeover is there to prevent. Without a flag, no food's share of the calories
// moves by more than a quarter from one meal to the next.
pub proof fn an_unflagged_meal_is_much_like_the_last(
  planned: Plan,
  at: Size,
  day: Size,
  id: FoodId,
) {
  claim if planned.schedules.get(at) is some(schedule)
      and schedule.servings.get(day) is some(:meal(given))
      and given.abrupt is none
      and menu_before(schedule, day) is some(last) {
    -25 <= share_in(given.menu, id) - share_in(last, id) <= 25
  }
}

spec fn share_in(menu: Menu, food_id: FoodId) -> Int {
  match menu {
    :single(only) => if only == food_id { 100 } else { 0 }
    :mixed(mix) => (if mix.to == food_id { meal.new_share(mix.day) } else { 0 })
      + (if mix.from == food_id { 100 - meal.new_share(mix.day) } else { 0 })
  }
}

fn follows_gently(last: Menu?, next: Menu) -> Bool {
  match (last, next) {
    (none, :single(_)) => true
    (none, :mixed(_)) => false
    (some(:single(was)), :single(now)) => now == was
    (some(:single(was)), :mixed(now)) => now.from == was and now.day == 1
    (some(:mixed(was)), :single(now)) => was.day == meal.mixed_days and now == was.to
    (some(:mixed(was)), :mixed(now)) => if was.day == meal.mixed_days {
      now.from == was.to and now.day == 1
    } else {
      now.from == was.from and now.to == was.to and now.day == was.day + 1
    }
  }
}

// ## Calories

fn meets_needs(state: Shelter, schedule: Schedule) -> Bool {
  // Each of the 28 days has a full meal, or says that the animal goes unfed. The only exceptions
  // are the days whose food has been handed out already, and those get no second meal.
  claim if result { schedule.servings.size >= 28 }
  claim if result {
    every day, serving in schedule.servings {
      (serving is :covered)
        == (schedule.animal.fed_through is some(last) and state.today + day <= last)
    }
  }

  claim if result {
    every serving in schedule.servings {
      if serving is :meal(given) {
        state.is_full_meal(given.portions, given.menu, schedule.animal.kcal_per_day)
      }
    }
  }

  if schedule.servings.size < horizon_days { return false }
  for day, serving in schedule.servings {
    is_handed_out = schedule.animal.fed_through is some(last) and state.today + day <= last
    if (serving is :covered) != is_handed_out { return false }

    :meal(given) = serving else continue
    if given.portions != state.portions(given.menu, schedule.animal.kcal_per_day) { return false }
  }

  true
}

// ## Stock

// Planned grams never exceed the unexpired grams on hand, for any food and from any day on.
pub proof fn a_plan_is_within_the_stock(planned: Plan, food_id: FoodId, day: Size) {
  spec bags = supply.bags_of(planned.state, food_id)
  spec daily_grams = supply.daily_grams(planned.schedules, food_id)

  require day <= daily_grams.size

  claim daily_grams[day..].sum() <= supply.good_on(bags, planned.state.today + day)

  supply.needs_are_within_stock(bags, daily_grams, planned.state.today, day)
}
