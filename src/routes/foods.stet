// The kinds of food that the shelter knows, and which of them are staples.
import error
import format
import json { Json }
import server/db { Page, Tx }
import server/http { Created }
import server/verbs { Verbs }
import /src/access { Manager, Worker }
import /src/core/buying/staple { Staple, Terms }
import /src/core/food { Food, FoodId, KcalPerKg, Species }
import ./inputs { Name, Paging }

pub fn add_routes(edit router: http.Router<Text>) {
  router.change("POST /foods", add_food)
  router.query("GET /foods", list_foods)
  router.change("PATCH /foods/:id", correct_food)
  router.change("PUT /foods/:id/staple", make_staple)
  router.change("DELETE /foods/:id/staple", end_staple)
}

data FoodView is Json { food: format.Flat<Food>, staple: Terms? = none }

fn view(edit tx: Tx, food: Food) -> FoodView {
  FoodView { food: format.Flat(food), staple: terms_of(edit tx, food.id) }
}

fn find(edit tx: Tx, id: FoodId) -> Food { error.found(tx.find<Food>(access.foods(), id)) }

// Finds a food that a request's body refers to.
pub fn named_in_body(edit tx: Tx, id: FoodId) -> Food {
  tx.find<Food>(access.foods(), id)
    else fail error.new(422, "No food has that id.", code: "unknown_food")
}

data NewFood is Json {
  name: Name,
  species: Species,
  kcal_per_kg: KcalPerKg,
  is_prescription: Bool = false,
}

fn add_food(_: Worker, edit tx: Tx, new: NewFood) -> Created<FoodView> {
  added = tx.execute_one<Food>("""
    insert into {access.foods()} (name, species, kcal_per_kg, is_prescription)
    values ({new.name}, {new.species}, {new.kcal_per_kg}, {new.is_prescription})
    on conflict (species, name) do nothing returning *
    """)
    else fail error.conflict("That food is already listed.", code: "name_taken")
  Created(FoodView { food: format.Flat(added) })
}

fn list_foods(_: Worker, edit tx: Tx, paging: Paging) -> Page<FoodView> {
  page = tx.page<Food>(access.foods(), "id", paging.page())
  terms = Map.of(all_staples(edit tx), each => (each.food_id, each.terms))
  items = page.items.map(each => FoodView { food: format.Flat(each), staple: terms.get(each.id) })
  Page { items, next: page.next }
}

// Who may eat a food is fixed, since meals that have been sent to foster homes depend on it.
data Correction is Json { name: Name? = none, kcal_per_kg: KcalPerKg? = none }

fn correct_food(_: Manager, edit tx: Tx, id: FoodId, correction: Correction) -> FoodView {
  before = find(edit tx, id)
  after = Food {
    ..before,
    name: correction.name else before.name,
    kcal_per_kg: correction.kcal_per_kg else before.kcal_per_kg,
  }

  tx.save(access.foods(), before, after)
  view(edit tx, after)
}

// ## Staples

pub fn all_staples(edit tx: Tx) -> List<Staple> {
  tx.all<Staple>("select * from {access.staples()} order by food_id")
}

// Returns none unless the food is a staple.
pub fn terms_of(edit tx: Tx, id: FoodId) -> Terms? {
  tx.one<Terms>("select * from {access.staples()} where food_id = {id}")
}

fn make_staple(_: Manager, edit tx: Tx, id: FoodId, terms: Terms) -> FoodView {
  chosen = find(edit tx, id)
  tx.execute("""
    insert into {access.staples()} (food_id, bag_grams, price, delivery_days)
    values ({id}, {terms.bag_grams}, {terms.price}, {terms.delivery_days})
    on conflict (food_id) do update
    set bag_grams = excluded.bag_grams, price = excluded.price, delivery_days = excluded.delivery_days
    """)
  view(edit tx, chosen)
}

// Its orders stay open.
fn end_staple(_: Manager, edit tx: Tx, id: FoodId) -> FoodView {
  chosen = find(edit tx, id)
  tx.execute("delete from {access.staples()} where food_id = {id}")
  view(edit tx, chosen)
}
