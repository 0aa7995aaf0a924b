// An animal's needs, and which foods it may eat.
import json { Json }
import sql { Row }
import time { DayNumber }
import ./food { Food, FoodId, KcalPerDay, PortionGrams }
import ./meal { Menu }

pub type AnimalId = distinct Int
pub AnimalId is Json, Row

pub data Approved { approved_food_ids: List<FoodId> }
pub type Diet = ordinary | restricted(Approved)
pub Diet is Json { tag = :member("type") }

pub data Animal {
  id: AnimalId,
  species: Text,
  kcal_per_day: KcalPerDay,
  diet: Diet,

  // Its latest meal, or else the food that it came in on, if that's known.
  last_menu: Menu? = none,

  // The day of its latest meal. That's in the future if food has been sent to its foster home.
  fed_through: DayNumber? = none,
}

pub fn Animal.may_eat(self, food: Food) -> Bool {
  claim if result { food.species == @species }
  claim if @diet is :restricted(list) {
    result == (food.species == @species and list.approved_food_ids.has(food.id))
  }

  // A prescription food can harm an animal that it wasn't approved for.
  claim if @diet is :ordinary {
    result == (food.species == @species and not food.is_prescription)
  }

  if food.species != @species { return false }
  match @diet {
    :ordinary => not food.is_prescription
    :restricted(list) => list.approved_food_ids.has(food.id)
  }
}

// The grams that it eats in a day, if it has just this food.
pub fn Animal.ration_of(self, food: Food) -> PortionGrams { food.grams_for(@kcal_per_day, 100) }

// Returns the first day, from `today` on, that it has no meal for.
pub fn Animal.next_due(self, today: DayNumber) -> Int {
  claim result >= today and not (@fed_through is some(day) and result <= day)
  claim result == today or (@fed_through is some(day) and result == day + 1)

  if @fed_through is some(day) { max(today, day + 1) } else { today }
}
