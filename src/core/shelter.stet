// All that the plan depends on.
import time { DayNumber }
import ./animal { Animal }
import ./food { Food, FoodId, KcalPerDay, Portion }
import ./meal { Menu }
import ./stock { Stock }

// How far ahead the plan looks.
pub const horizon_days = 28

pub data Shelter { today: DayNumber, foods: Map<FoodId, Food>, stock: Stock, animals: List<Animal> }

pub fn Shelter.food(self, id: FoodId) -> read Food {
  @foods.get(id) else panic("a food is never deleted")
}

pub fn Shelter.portions(self, menu: Menu, kcal: KcalPerDay) -> List<Portion> {
  // The planner and the plan's checks both rely on this. It's a full day's calories.
  claim if menu is :single(food_id) {
    result is [only] and only.grams * @food(food_id).kcal_per_kg >= kcal * 1000
  }

  claim if menu is :mixed(mix) {
    result is [from, to]
      and from.grams * @food(mix.from).kcal_per_kg + to.grams * @food(mix.to).kcal_per_kg
        >= kcal * 1000
  }

  match menu {
    :single(food_id) => [@food(food_id).portion(kcal)]
    :mixed(mix) => [
      meal.old_portion(@food(mix.from), kcal, mix.day),
      meal.new_portion(@food(mix.to), kcal, mix.day),
    ]
  }
}
