// The kinds of food that the shelter knows.
import error
import json { Json }
import server/db { Page, Tx }
import server/http { Created }
import server/verbs { Verbs }
import /src/access { Manager, Worker }
import /src/core/food { Food, FoodId, KcalPerKg, Species }
import ./inputs { Name, Paging }

pub fn add_routes(edit router: http.Router<Text>) {
  router.change("POST /foods", add_food)
  router.query("GET /foods", list_foods)
  router.change("PATCH /foods/:id", correct_food)
}

// Finds a food that a request's body refers to.
pub fn named_in_body(edit tx: Tx, id: FoodId) -> Food {
  tx.find<Food>(access.foods(), id)
    else fail error.new(422, "No food has that id.", code: "unknown_food")
}

data NewFood is Json {
  name: Name,
  species: Species,
  kcal_per_kg: KcalPerKg,
  is_prescription: Bool = false,
}

fn add_food(_: Worker, edit tx: Tx, new: NewFood) -> Created<Food> {
  added = tx.execute_one<Food>("""
    insert into {access.foods()} (name, species, kcal_per_kg, is_prescription)
    values ({new.name}, {new.species}, {new.kcal_per_kg}, {new.is_prescription})
    on conflict (species, name) do nothing returning *
    """)
  Created(added else fail error.conflict("That food is already listed.", code: "name_taken"))
}

fn list_foods(_: Worker, edit tx: Tx, paging: Paging) -> Page<Food> {
  tx.page<Food>(access.foods(), "id", paging.page())
}

// Who may eat a food is fixed, since meals that have been sent to foster homes depend on it.
data Correction is Json { name: Name? = none, kcal_per_kg: KcalPerKg? = none }

fn correct_food(_: Manager, edit tx: Tx, id: FoodId, correction: Correction) -> Food {
  before = error.found(tx.find<Food>(access.foods(), id))
  after = Food {
    ..before,
    name: correction.name else before.name,
    kcal_per_kg: correction.kcal_per_kg else before.kcal_per_kg,
  }

  tx.save(access.foods(), before, after)
  after
}
