// Reads a menu from what was really put in a bowl. A changeover only moves on as it's fed, so a
// missed or a repeated day never makes it steeper.
import ./food { Food, FoodId, KcalPerDay, Percent, Portion, PortionGrams }
import ./meal { Menu, Mix, MixedDay }

pub data Given { food: Food, grams: PortionGrams }

// Scoops aren't exact, so this much of a planned portion counts as that portion.
const close_enough_percent = 80

// A bowl that's no day of a changeover counts as the food that most of its calories came from. A
// tie goes to the food that the animal is on, and then to the one that the shelter listed first.
pub fn menu_given(last: Menu?, bowl: [Given], kcal: KcalPerDay) -> Menu {
  require not bowl.is_empty()

  if last is some(menu) and mix_given(menu, bowl, kcal) is some(mix) { return :mixed(mix) }
  on = last?.food_id()
  main = bowl.max_by(each => (each.energy(), on == each.food.id, -Int(each.food.id)))
    else panic("it isn't empty")
  :single(main.food.id)
}

// Whether a bowl, which counts as `menu`, drops a food or replaces too much of the last meal's
// calories.
pub fn is_abrupt(last: Menu?, menu: Menu, bowl: [Given], kcal: KcalPerDay) -> Bool {
  was = last else return false
  if meal.is_sudden(was, menu) { return true }

  calories = bowl.map(each => (each.food.id, each.energy()))
  if menu is :single(_) { return replaces_over(25, was, calories) }

  // Scoops aren't exact, so on a changeover's day only the planned shares are held to a quarter.
  shares = bowl.map(each => (each.food.id, menu.share_of(each.food.id)))
  if replaces_over(25, was, shares) { return true }

  // Whole grams can put a tiny animal's planned portions far from their shares.
  is_as_planned =
    bowl.all(each => each.grams == each.food.grams_for(kcal, menu.share_of(each.food.id)))
  not is_as_planned and replaces_over(40, was, calories)
}

// Whether a meal with these amounts of each food replaces more than this much of the last one.
fn replaces_over(percent: Percent, last: Menu, amounts: [(FoodId, Int)]) -> Bool {
  total = amounts.sum(((_, amount)) => amount)
  replaced =
    amounts.sum(((food_id, amount)) => max(amount * 100 - last.share_of(food_id) * total, 0))
  replaced > percent * total
}

// A changeover's last bowl is also the first of a changeover back to the old food. If `given`
// repeats that bowl, this returns its other reading, which only the plan can tell apart.
pub fn as_way_back(last: Menu?, given: Menu) -> Menu? {
  :mixed(mix) = given else return none
  if last != given or mix.day < meal.mixed_days { return none }
  :mixed(Mix { from: mix.to, to: mix.from, day: 1 })
}

// Returns the latest day of a changeover that the bowl matches, without skipping one.
fn mix_given(last: Menu, bowl: [Given], kcal: KcalPerDay) -> Mix? {
  if bowl.size != 2 { return none }
  furthest = try furthest_mix(last, bowl)
  from = try bowl.first_where(each => each.food.id == furthest.from)
  to = try bowl.first_where(each => each.food.id == furthest.to)

  for day in reverse 1..=furthest.day {
    if from.amounts_to(meal.old_portion(from.food, kcal, day))
        and to.amounts_to(meal.new_portion(to.food, kcal, day)) {
      return Mix { ..furthest, day }
    }
  }

  none
}

// The changeover that a bowl of two foods could belong to, and how far it could take that.
fn furthest_mix(last: Menu, bowl: [Given]) -> Mix? {
  if last.next_mix() is some(next) { return next }
  other = try bowl.first_where(each => each.food.id != last.food_id())
  if last is :mixed(ended) and ended.from == other.food.id { return ended }
  Mix { from: last.food_id(), to: other.food.id, day: 1 }
}

// In thousandths of a kcal.
fn Given.energy(self) -> Int { @grams * @food.kcal_per_kg }

fn Given.amounts_to(self, planned: Portion) -> Bool {
  @grams * 100 >= planned.grams * close_enough_percent
}
