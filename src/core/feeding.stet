// Reads a menu from what was really put in a bowl. A changeover only moves on as it's fed, so a
// missed or a repeated day never makes it steeper.
import ./food { Food, KcalPerDay, Portion, PortionGrams }
import ./meal { Menu, Mix, MixedDay }

pub data Given { food: Food, grams: PortionGrams }

// Scoops aren't exact, so this much of a planned portion counts as that portion.
const close_enough_percent = 80

// A bowl that's no day of a changeover counts as the food that most of its calories came from.
pub fn menu_given(last: Menu?, bowl: [Given], kcal: KcalPerDay) -> Menu {
  require not bowl.is_empty()

  if last is some(menu) and mix_given(menu, bowl, kcal) is some(mix) { return :mixed(mix) }
  main = bowl.max_by(each => each.grams * each.food.kcal_per_kg) else panic("it isn't empty")
  :single(main.food.id)
}

// Returns the latest day of a changeover that the bowl matches, without skipping one.
fn mix_given(last: Menu, bowl: [Given], kcal: KcalPerDay) -> Mix? {
  if bowl.size != 2 { return none }
  from_id = last.next_mix()?.from else last.food_id()
  from = try bowl.first_where(each => each.food.id == from_id)
  to = try bowl.first_where(each => each.food.id != from_id)

  var latest: MixedDay = 1
  if last.next_mix() is some(next) {
    if next.to != to.food.id { return none }
    latest = next.day
  }

  for day in reverse 1..=latest {
    if from.amounts_to(meal.old_portion(from.food, kcal, day))
        and to.amounts_to(meal.new_portion(to.food, kcal, day)) {
      return Mix { from: from_id, to: to.food.id, day }
    }
  }

  none
}

fn Given.amounts_to(self, planned: Portion) -> Bool {
  @grams * 100 >= planned.grams * close_enough_percent
}
