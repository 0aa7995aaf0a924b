// Values that the core's tests build on.
import time { DayNumber }
import ./animal { Animal, AnimalId, Approved }
import ./food { Food, FoodId, KcalPerDay, KcalPerKg }
import ./stock { Bag, BagGrams, BagId }

pub fn dog_food(id: Int, kcal_per_kg: KcalPerKg = 4000) -> Food {
  Food { id: FoodId(id), name: "food {id}", species: "dog", kcal_per_kg, is_prescription: false }
}

// By default it eats 100 g of a `dog_food` a day.
pub fn dog(id: Int, on: Int? = none, kcal_per_day: KcalPerDay = 400) -> Animal {
  var made = Animal { id: AnimalId(id), species: "dog", kcal_per_day, diet: :ordinary }
  if on is some(food_id) { made.last_menu = :single(FoodId(food_id)) }
  made
}

pub fn restricted(take patient: Animal, to: [Int]) -> Animal {
  Animal { ..patient, diet: :restricted(Approved { approved_food_ids: to.map(id => FoodId(id)) }) }
}

pub fn bag(id: Int, grams: BagGrams, expires_on: DayNumber = 1000) -> Bag {
  Bag { id: BagId(id), grams, expires_on }
}
