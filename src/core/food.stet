// Foods, and how calories become grams.
import json { Json }
import sql { Row }
import server/row_ids

pub type FoodId = distinct Int
pub FoodId is Json, Row

// Lower case only, so that "Dog" and "dog" can't become two species.
pub type Species = Text
  where 1 <= it.size <= 40 and it.bytes.all(byte => byte is 'a'..='z' | '_'),
    "must be lower-case letters and underscores, such as dog or guinea_pig"

// Pure fat has about 9,000.
pub type KcalPerKg = Int where 100 <= it <= 10_000

pub data Food is Json, Row {
  id: FoodId,
  name: Text,
  species: Text,
  kcal_per_kg: KcalPerKg,
  is_prescription: Bool,
}

// A food is never deleted, so a repeated request may be shown its text again.
pub Food is row_ids.Searchable {
  skip name
  skip species
}

pub type KcalPerDay = Int where 1 <= it <= 20_000
pub type Percent = Int where 1 <= it <= 100

// The most that `grams_for` can give.
pub type PortionGrams = Int where 1 <= it <= 200_000

pub data Portion is Json { food_id: FoodId, grams: PortionGrams }

// Returns the whole grams that supply this share of a day's calories.
pub fn Food.grams_for(self, kcal: KcalPerDay, share: Percent) -> PortionGrams {
  // It's enough, and a gram less wouldn't be. Both sides are in thousandths of a kcal.
  claim result * @kcal_per_kg >= kcal * share * 10
  claim (result - 1) * @kcal_per_kg < kcal * share * 10

  (kcal * share * 10).ceil_div(@kcal_per_kg)
}

pub fn Food.portion(self, kcal: KcalPerDay, share: Percent = 100) -> Portion {
  Portion { food_id: @id, grams: @grams_for(kcal, share) }
}
