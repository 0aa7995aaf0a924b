// The kinds of food that the shelter knows.
import error
import json { Json }
import server/db { Tx }
import server/http { Created }
import server/verbs { Verbs }
import /src/access { Worker }
import /src/core/food { Food, KcalPerKg, Species }
import ./inputs { Name }

pub fn add_routes(edit router: http.Router<Text>) { router.change("POST /foods", add_food) }

data NewFood is Json {
  name: Name,
  species: Species,
  kcal_per_kg: KcalPerKg,
  is_prescription: Bool = false,
}

fn add_food(_: Worker, edit tx: Tx, new: NewFood) -> Created<Food> {
  added = tx.execute_one<Food>("""
    insert into {access.foods()} (name, species, kcal_per_kg, is_prescription)
    values ({new.name}, {new.species}, {new.kcal_per_kg}, {new.is_prescription})
    on conflict (species, name) do nothing returning *
    """)
  Created(added else fail error.conflict("That food is already listed.", code: "name_taken"))
}
