import ./samples {
  Appetite, DrawnAnimal, DrawnBag, Hundreds, NearDay, bag, dog, dog_food, drawn_shelter, restricted,
  shelter_with,
}
import ./stock

// ## The checks refuse bad plans

// The dog has seven days of food 1, six mixed days, and then food 2, of which 100 g is left over.
fn example() -> Shelter {
  shelter_with([(1, bag(1, 1030, 12)), (2, bag(2, 1900))], [restricted(dog(1, on: 1), [1, 2])])
}

fn passes(spoil: fn(edit Shelter, edit List<Serving>)) -> Bool {
  var state = example()
  var servings = copy forecast.simulate_days(state)[0].servings
  spoil(edit state, edit servings)
  Plan.checked(state, [Schedule { animal: state.animals[0], servings }]) is not none
}

fn single(food_id: Int, abrupt: meal.Abrupt? = none) -> Serving {
  :meal(Meal { menu: :single(FoodId(food_id)), portions: [dog_food(food_id).portion(400)], abrupt })
}

fn mixed(state: Shelter, from: Int, to: Int, day: meal.MixedDay) -> Serving {
  menu = Menu.mixed(Mix { from: FoodId(from), to: FoodId(to), day })
  :meal(Meal { menu, portions: state.portions(menu, 400) })
}

test "a food that isn't approved is refused" {
  expect passes((_, _) => {})
  expect not passes((state, _) => state.animals[0] = restricted(dog(1, on: 1), [1]))
}

test "a gram too many is refused, and so is food that has expired by its day" {
  expect passes((state, _) => state.stock[FoodId(2)] = [bag(2, 1800, 27)])
  expect not passes((state, _) => state.stock[FoodId(2)] = [bag(2, 1799)])
  expect not passes((state, _) => state.stock[FoodId(2)] = [bag(2, 1701, 26), bag(3, 99)])
  expect not passes((state, _) => state.stock[FoodId(1)] = [bag(1, 1000, 11)])
}

test "a food that has never been donated is refused" {
  expect not passes((state, _) => state.stock.retain((food_id, _) => food_id != FoodId(2)))
}

// Food 2 is first needed on day 7, so its bag is good through day 49.
test "a sealed bag is refused six weeks after the plan opens it, and no sooner" {
  expect passes_for(50, [bag(2, 9000)])
  expect not passes_for(51, [bag(2, 9000)])
  expect passes_for(51, [bag(2, 9000), bag(3, 100)])
}

fn passes_for(days: Size, of_food_2: [stock.Bag]) -> Bool {
  passes((state, servings) => {
    state.stock[FoodId(2)] = copy of_food_2
    servings.grow_to(days, single(2))
  })
}

test "animals that each fit the stock are refused if they don't together" {
  var state = shelter_with([(1, bag(1, 5600))], [dog(1, on: 1), dog(2, on: 1)])
  schedules = forecast.simulate_days(state)
  expect Plan.checked(state, schedules) is not none
  state.stock[FoodId(1)] = [bag(1, 5599)]
  expect Plan.checked(state, schedules) is none
}

test "a sudden change is refused unless it's flagged, and so is a false alarm" {
  expect not passes((_, servings) => for day in 7..13 { servings[day] = :unfed })
  expect passes((_, servings) => {
    for day in 7..13 { servings[day] = :unfed }
    servings[13] = single(2, :not_enough_food)
  })

  expect not passes((_, servings) => servings[20] = single(2, :not_enough_food))
}

test "a changeover that lacks a mixed day is refused, even with a flag" {
  expect not passes((_, servings) => servings[12] = single(2, :not_enough_food))
}

test "a changeover that the plan's last day leaves unfinished is refused" {
  expect not passes((state, servings) => {
    state.stock[FoodId(1)] = [bag(1, 2000)]
    servings[27] = mixed(state, from: 2, to: 1, day: 1)
  })
}

test "a changeover is refused if it skips its first days, or starts from an unknown food" {
  expect not passes((_, servings) => for day in 7..9 { servings[day] = :unfed })
  expect not passes((state, servings) => {
    state.animals[0].last_menu = none
    for day in 0..7 { servings[day] = :unfed }
  })
}

test "a day that's left out, or a portion that's short, is refused" {
  expect not passes((_, servings) => servings.truncate(27))
  expect not passes((_, servings) => servings[20] = :covered)
  expect not passes((state, _) => state.animals[0].kcal_per_day = 401)
}

// ## The planner passes them

test "every shelter gets a plan that passes the checks" (
  bags: List<DrawnBag>,
  animals: List<DrawnAnimal>,
) {
  state = drawn_shelter(bags, animals)
  expect Plan.checked(state, forecast.simulate_days(state)) is not none
}

test "nobody is unfed today while a ration that it may eat is free" (
  bags: List<DrawnBag>,
  animals: List<DrawnAnimal>,
) {
  planned = Plan.new(drawn_shelter(bags, animals))
  for food_id, food in planned.state.foods {
    // Today's meals are taken, and the rest of any changeover that began before tomorrow.
    var free = stock.unexpired_grams(planned.state.stock[food_id], 0)
    for schedule in planned.schedules {
      var is_changing = schedule.animal.last_menu?.next_mix() is not none
      for day, serving in schedule.servings {
        :meal(given) = serving else continue
        if day == 0 or (is_changing and given.menu is :mixed(_)) {
          free -= given.portions.sum(each => if each.food_id == food_id { each.grams } else { 0 })
          is_changing = given.menu.next_mix() is not none
        }
      }
    }

    for schedule in planned.schedules {
      if schedule.servings[0] is :unfed and schedule.animal.may_eat(food) {
        expect free < food.grams_for(schedule.animal.kcal_per_day, 100)
      }
    }
  }
}

type Appetites = List<Appetite> where it.size <= 12

test "with enough warning and a food to go to, no change is abrupt" (
  appetites: Appetites,
  spare: Hundreds,
  expires_on: NearDay,
) {
  // Each dog eats 100 g for each unit of its appetite, so its mixed days take 300 g.
  dogs = List.filled_by(appetites.size, id => dog(id, 1, appetites[id] * 400))
  old_food = bag(1, appetites.sum() * 300 + spare * 100, 5 + expires_on.abs())
  for schedule in Plan.new(shelter_with([(1, old_food), (2, bag(2, 900_000))], dogs)).schedules {
    expect schedule.servings.all(serving => serving is :meal(given) and given.abrupt is none)
  }
}
