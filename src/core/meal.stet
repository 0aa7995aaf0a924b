// What goes in a bowl: one food, or one mixed day of a changeover.
import json { Json }
import time { DayNumber }
import ./food { Food, FoodId, KcalPerDay, Percent, Portion }

pub const mixed_days = 6
pub type MixedDay = Int where 1 <= it <= mixed_days

// The new food's share of the calories.
pub table new_share(day: MixedDay) -> Percent {
  1..=2 => 25
  3..=4 => 50
  else  => 75
}

pub data Mix is Json { from: FoodId, to: FoodId, day: MixedDay }
pub type Menu = single(FoodId) | mixed(Mix)

// The food that an animal on this menu is on, or is changing to.
pub fn Menu.food_id(self) -> FoodId {
  match self {
    :single(food_id) => food_id
    :mixed(mix) => mix.to
  }
}

// The percentage of the calories that come from this food.
pub fn Menu.share_of(self, food_id: FoodId) -> Int {
  match self {
    :single(only) if only == food_id => 100
    :mixed(mix) if mix.to == food_id => new_share(mix.day)
    :mixed(mix) if mix.from == food_id => 100 - new_share(mix.day)
    else => 0
  }
}

pub fn Menu.mix(self) -> Mix? {
  if self is :mixed(mix) { mix } else { none }
}

// Returns the mix that has to follow this menu, if it leaves a changeover unfinished.
pub fn Menu.next_mix(self) -> Mix? {
  :mixed(mix) = self else return none
  if mix.day == mixed_days { none } else { Mix { ..mix, day: mix.day + 1 } }
}

pub fn old_portion(from: Food, kcal: KcalPerDay, day: MixedDay) -> Portion {
  from.portion(kcal, 100 - new_share(day))
}

pub fn new_portion(to: Food, kcal: KcalPerDay, day: MixedDay) -> Portion {
  to.portion(kcal, new_share(day))
}

// A mixed day has all of the day's calories, and less than a gram of each food too many.
pub proof fn a_mix_is_a_full_meal(from: Food, to: Food, kcal: KcalPerDay, day: MixedDay) {
  claim kcal * 1000
    <= old_portion(from, kcal, day).grams * from.kcal_per_kg
      + new_portion(to, kcal, day).grams * to.kcal_per_kg
    < kcal * 1000 + from.kcal_per_kg + to.kcal_per_kg
}

// No day of a changeover, from the last on the old food to the first on the new, replaces more than
// a quarter of the calories.
claim new_share(1) <= 25 and new_share(mixed_days) >= 75
claim every day in 1..mixed_days { 0 <= new_share(day + 1) - new_share(day) <= 25 }

// Why an animal has to change food without all of the mixed days.
pub type Abrupt = not_approved | not_enough_food
pub Abrupt is Json

pub data Meal { menu: Menu, portions: List<Portion>, abrupt: Abrupt? = none }

// A meal as it's recorded for its day, whether it went in a bowl or to a foster home.
pub data DatedMeal { day: DayNumber, menu: Menu, portions: List<Portion>, is_abrupt: Bool }

// The foods that an animal is used to after this menu, which are two during a changeover.
pub fn Menu.familiar_food_ids(self) -> List<FoodId> {
  if @next_mix() is some(mix) { [mix.to, mix.from] } else { [@food_id()] }
}

// Whether `next` drops a food that the animal was eating, with mixed days still to go.
pub fn is_sudden(last: Menu?, next: Menu) -> Bool {
  claim result == match (last, next) {
    (some(:single(was)), :single(now)) => now != was
    (some(:mixed(was)), :single(now)) => now != was.to or was.day < 6
    else => false
  }

  last is some(menu) and next is :single(food_id) and menu.familiar_food_ids() != [food_id]
}
