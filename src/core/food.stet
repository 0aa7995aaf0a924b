// Foods, and how calories become grams.
import json { Json }
import sql { Row }
import server/row_ids

pub type FoodId = distinct Int
pub FoodId is Json, Row

// Lower case only, so that "Dog" and "dog" can't become two species.
pub type Species = Text
  where 1 <= it.size <= 40 and it.bytes.all(byte => byte is 'a'..='z' | '_'),
    "must be lower-case letters and underscores, such as dog or guinea_pig"

// Pure fat has about 9,000.
pub type KcalPerKg = Int where 100 <= it <= 10_000

pub data Food is Json, Row {
  id: FoodId,
  name: Text,
  species: Text,
  kcal_per_kg: KcalPerKg,
  is_prescription: Bool,
}

// A food is never deleted, so a repeated request may be shown its text again.
pub Food is row_ids.Searchable {
  skip name
  skip species
}
