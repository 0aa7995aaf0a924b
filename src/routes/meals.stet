// The meals on record. An animal has at most one for each day, and each belongs to a handout.
import json { Json }
import sql { Row }
import time { Date }
import server/db { Tx }
import /src/access
import /src/core/animal { AnimalId }
import /src/core/food { FoodId, Portion }
import /src/core/meal { DatedMeal, Menu, Mix, MixedDay }

pub data Portions { items: List<Portion> }
pub Portions is Json { is_saved = true }

pub data MealRow is Row {
  animal_id: AnimalId,
  day: Date,
  handout_id: Int,

  // On a mixed day, this is the new food.
  food_id: FoodId,
  old_food_id: FoodId?,
  mixed_day: MixedDay?,
  is_abrupt: Bool,
  portions: json.AsText<Portions>,
}

pub fn MealRow.new(given: DatedMeal, animal_id: AnimalId, handout_id: Int) -> MealRow {
  MealRow {
    animal_id,
    day: Date.from_day_number(given.day),
    handout_id,
    food_id: given.menu.food_id(),
    old_food_id: given.menu.mix()?.from,
    mixed_day: given.menu.mix()?.day,
    is_abrupt: given.is_abrupt,
    portions: json.AsText(Portions { items: given.portions }),
  }
}

pub fn MealRow.menu(self) -> Menu {
  if @old_food_id is some(from) and @mixed_day is some(day) {
    return :mixed(Mix { from, to: @food_id, day })
  }

  :single(@food_id)
}

pub fn MealRow.food_ids(self) -> List<FoodId> { @portions.value.items.map(each => each.food_id) }

// Returns the latest of these meals for each of these animals that has any.
pub fn latest_of_each(
  edit tx: Tx,
  animals: sql.Writable<access.Animals, sql.Everyone>,
  among: sql.Writable<access.Meals, sql.Everyone>,
) -> Map<AnimalId, MealRow> {
  rows = tx.all<MealRow>("""
    select latest.* from {animals} cross join lateral (
      select * from {among} where meal.animal_id = animal.id order by day desc limit 1
    ) latest
    """)
  Map.of(rows, each => (each.animal_id, each))
}
