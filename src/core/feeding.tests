import ./food { FoodId, KcalPerKg }
import ./samples { dog_food }

fn single(id: Int) -> Menu { :single(FoodId(id)) }
fn mixed(day: MixedDay) -> Menu { :mixed(Mix { from: FoodId(1), to: FoodId(2), day }) }

// The bowl has foods by their numbers, for a dog that eats 100 g a day.
fn after(last: Menu?, bowl: [(Int, PortionGrams)]) -> Menu {
  menu_given(last, bowl.map(((id, grams)) => Given { food: dog_food(id), grams }), 400)
}

test "a mix that's roughly as planned moves a changeover on" {
  expect after(single(1), [(2, 22), (1, 80)]) == mixed(1)
  expect after(mixed(2), [(1, 55), (2, 45)]) == mixed(3)
}

test "an earlier day's mix holds a changeover back" {
  expect after(mixed(2), [(1, 75), (2, 25)]) == mixed(2)
  expect after(mixed(5), [(1, 50), (2, 50)]) == mixed(4)
}

test "any other bowl counts as its main food" {
  expect after(single(1), [(1, 100), (2, 5)]) == single(1)
  expect after(single(1), [(1, 5), (2, 100)]) == single(2)
  expect after(mixed(2), [(1, 40), (3, 60)]) == single(3)
  expect after(none, [(1, 75), (2, 25)]) == single(1)
  expect after(single(2), [(1, 50), (2, 50)]) == single(2)
}

test "a changeover that's fed exactly as planned is read back, day by day" (
  old_energy: KcalPerKg,
  new_energy: KcalPerKg,
  kcal: KcalPerDay,
) {
  (from, to) = (dog_food(1, old_energy), dog_food(2, new_energy))
  var last = single(1)
  for day in 1..=meal.mixed_days {
    bowl = [
      Given { food: from, grams: meal.old_portion(from, kcal, day).grams },
      Given { food: to, grams: meal.new_portion(to, kcal, day).grams },
    ]
    menu = menu_given(last, bowl, kcal)
    expect menu == mixed(day) and not is_abrupt(last, menu, bowl, kcal)
    last = menu
  }
}

test "any mix that an animal has had, given again, is still a day of the same changeover" (
  old_energy: KcalPerKg,
  new_energy: KcalPerKg,
  kcal: KcalPerDay,
  days: (MixedDay, MixedDay),
) {
  (from, to) = (dog_food(1, old_energy), dog_food(2, new_energy))
  (repeated, latest) = (min(days.0, days.1), max(days.0, days.1))
  bowl = [
    Given { food: from, grams: meal.old_portion(from, kcal, repeated).grams },
    Given { food: to, grams: meal.new_portion(to, kcal, repeated).grams },
  ]
  expect menu_given(mixed(latest), bowl, kcal) is :mixed(mix)
    and (mix.from, mix.to) == (from.id, to.id)
    and repeated <= mix.day <= latest + 1
}

// ## The flag

// Every way to make up 100 g from three foods, in scoops of 5 g.
fn every_bowl() -> List<List<Given>> {
  var bowls = List<List<Given>>()
  for first in 0..=100 by 5 {
    for second in 0..=100 - first by 5 {
      var bowl = List<Given>()
      for at, grams in [first, second, 100 - first - second] {
        if grams > 0 { bowl.push(Given { food: dog_food(at + 1), grams }) }
      }

      bowls.push(bowl)
    }
  }

  bowls
}

// A changeover moves by 25 g at a time, and a scoop may be 15 g short of its 75.
test "a bowl that replaces over 40% of the last meal is flagged, in any order" {
  days_done = each(0..=6)
  last = if days_done == 0 { single(1) } else { mixed(days_done) }
  new_grams = [0, 25, 25, 50, 50, 75, 75][days_done]
  last_grams = [100 - new_grams, new_grams, 0]

  for bowl in every_bowl() {
    menu = menu_given(last, bowl, 400)
    replaced = bowl.sum(given => max(given.grams - last_grams[Int(given.food.id) - 1], 0))
    is_flagged = is_abrupt(last, menu, bowl, 400)
    expect is_flagged or replaced <= 40

    // Only dropping a food halfway through a changeover is flagged for less than a quarter.
    if replaced <= 25 and (menu is :mixed(_) or days_done is 0 | 6) { expect not is_flagged }
    expect menu_given(last, bowl.reversed(), 400) == menu
  }
}

type PercentOfPlan = Int where 80 <= it <= 2000

// Either scoop is anything from a fifth short to twenty times too much.
test "a mixed day is flagged exactly when it's off the plan and its calories move by over 40%" (
  old_energy: KcalPerKg,
  new_energy: KcalPerKg,
  kcal: KcalPerDay,
  day: MixedDay,
  scoops: (PercentOfPlan, PercentOfPlan),
) {
  (from, to) = (dog_food(1, old_energy), dog_food(2, new_energy))
  planned = (meal.old_portion(from, kcal, day).grams, meal.new_portion(to, kcal, day).grams)

  // A larger portion is refused.
  old_grams = PortionGrams.of((planned.0 * scoops.0).ceil_div(100)) else return
  new_grams = PortionGrams.of((planned.1 * scoops.1).ceil_div(100)) else return
  bowl = [Given { food: from, grams: old_grams }, Given { food: to, grams: new_grams }]

  last = if day == 1 { single(1) } else { mixed(day - 1) }
  expect menu_given(last, bowl, kcal) == mixed(day)

  total = old_grams * old_energy + new_grams * new_energy
  moved = (100 * new_grams * new_energy - [0, 25, 25, 50, 50, 75][day - 1] * total).abs()
  expect is_abrupt(last, mixed(day), bowl, kcal)
    == (moved > 40 * total and (old_grams, new_grams) != planned)
}

// A gram of the new food has more calories than all 8 g of the old.
test "the planned portions aren't flagged, even where whole grams make them a large step" {
  bowl = [Given { food: dog_food(1, 100), grams: 8 }, Given { food: dog_food(2), grams: 1 }]
  expect menu_given(single(1), bowl, 1) == mixed(1) and not is_abrupt(single(1), mixed(1), bowl, 1)
}
