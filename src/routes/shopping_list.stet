// The wish list for donors: the grams of each food that are lacking.
import json { Json }
import time { Date }
import server/http
import server/verbs { Verbs }
import /src/access { Manager }
import /src/core/animal { AnimalId }
import /src/core/buying/shopping_list { Purchase }
import /src/core/food { FoodId }
import /src/core/shelter { horizon_days }
import ./records { Records }

pub fn add_routes(edit router: http.Router<Text>) {
  router.read("GET /shopping-list", show_shopping_list)
}

// The calories let the manager buy a similar food in its place.
data Item is Json {
  food_id: FoodId,
  name: Text,
  species: Text,
  grams: Int,
  kcal: Int,
  short_from: Date,
  animal_ids: Set<AnimalId>,
}

data WithoutFood is Json { animal_id: AnimalId, name: Text, species: Text, kcal_per_day: Int }

data ShoppingView is Json {
  through: Date,
  must_buy: List<Item>,
  for_gradual_changes: List<Item>,
  animals_without_food: List<WithoutFood>,
}

fn show_shopping_list(_: Manager, request: http.Request) -> ShoppingView {
  found = records.snapshot()
  list = request.compute(() => shopping_list.shopping_list(found.state))
  without_food = Set.of(list.without_food.map(each => each.id))
  ShoppingView {
    through: found.date(horizon_days - 1),
    must_buy: list.must_buy.map(purchase => Item(found, purchase)),
    for_gradual_changes: list.for_gradual_changes.map(purchase => Item(found, purchase)),
    animals_without_food: found.rows.filter(each => without_food.has(each.id)).map(each => {
      WithoutFood {
        animal_id: each.id,
        name: each.name,
        species: each.species,
        kcal_per_day: each.kcal_per_day,
      }
    }),
  }
}

fn Item.new(found: Records, purchase: Purchase) -> Item {
  wanted = found.state.food(purchase.food_id)
  Item {
    food_id: wanted.id,
    name: wanted.name,
    species: wanted.species,
    grams: purchase.grams,
    kcal: (purchase.grams * wanted.kcal_per_kg).ceil_div(1000),
    short_from: found.date(purchase.first_short_day),
    animal_ids: purchase.animal_ids,
  }
}
