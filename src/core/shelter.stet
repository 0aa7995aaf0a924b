// All that the plan depends on.
import time { DayNumber }
import ./animal { Animal }
import ./food { Food, FoodId, KcalPerDay, Portion }
import ./meal { Menu }
import ./stock { Stock }

// How far ahead the plan looks.
pub const horizon_days = 28

pub data Shelter { today: DayNumber, foods: Map<FoodId, Food>, stock: Stock, animals: List<Animal> }

pub fn Shelter.food(self, id: FoodId) -> read Food {
  @foods.get(id) else panic("a food is never deleted")
}

pub fn Shelter.portions(self, menu: Menu, kcal: KcalPerDay) -> List<Portion> {
  match menu {
    :single(food_id) => [@food(food_id).portion(kcal)]
    :mixed(mix) => [
      meal.old_portion(@food(mix.from), kcal, mix.day),
      meal.new_portion(@food(mix.to), kcal, mix.day),
    ]
  }
}
