// All that the plan depends on.
import time { DayNumber }
import ./animal { Animal }
import ./food { Food, FoodId, KcalPerDay, Portion }
import ./meal { Menu }
import ./stock { Stock }

// How far ahead the plan looks.
pub const horizon_days = 28

pub type Foods = Map<FoodId, Food> where every id, food in it { food.id == id }

// A feeding that was recorded for today, for the animal at this place in the shelter's list.
// `taken` has each bag that it drew on, sealed if it was then, with just the grams that it took.
pub data Bowl { at: Size, menu_before: Menu?, taken: Stock }

pub data Shelter {
  today: DayNumber,
  foods: Foods,
  stock: Stock,
  animals: List<Animal>,

  // In the order of recording. The stock and the animals are as these left them.
  bowls: List<Bowl> = [],

  // Scoops aren't exact, so a changeover starts while there's this much more old food than it
  // needs.
  spare_percent: Size = 10,
}

pub fn Shelter.food(self, id: FoodId) -> read Food {
  @foods.get(id) else panic("a food is never deleted")
}

pub fn Shelter.portions(self, menu: Menu, kcal: KcalPerDay) -> List<Portion> {
  // The planner and the plan's checks both rely on this.
  claim @is_full_meal(result, menu, kcal)

  match menu {
    :single(food_id) => [@food(food_id).portion(kcal)]
    :mixed(mix) => [
      meal.old_portion(@food(mix.from), kcal, mix.day),
      meal.new_portion(@food(mix.to), kcal, mix.day),
    ]
  }
}

// The portions are of the menu's own foods, and each has that food's share of a day's calories.
pub spec fn Shelter.is_full_meal(self, portions: [Portion], menu: Menu, kcal: Int) -> Bool {
  match menu {
    :single(food_id) => portions is [only] and @supplies(only, food_id, kcal, 100)
    :mixed(mix) => portions is [from, to]
      and @supplies(from, mix.from, kcal, 100 - meal.new_share(mix.day))
      and @supplies(to, mix.to, kcal, meal.new_share(mix.day))
  }
}

// It's enough, and a gram less wouldn't be.
spec fn Shelter.supplies(self, portion: Portion, food_id: FoodId, kcal: Int, percent: Int) -> Bool {
  portion.food_id == food_id
    and @foods.get(food_id) is some(food)
    and (portion.grams - 1) * food.kcal_per_kg < kcal * percent * 10
    and kcal * percent * 10 <= portion.grams * food.kcal_per_kg
}
