// The animals in the shelter's care, and their diets.
import error
import json { Json }
import sql { Row }
import time { Date }
import server/db { Page, Tx }
import server/http { Created }
import server/row
import server/row_ids
import server/verbs { Verbs }
import /src/access { Manager, Worker }
import /src/calendar
import /src/core/animal { Animal, AnimalId, Approved, Diet }
import /src/core/food { FoodId, KcalPerDay, Species }
import /src/core/meal { Menu }
import ./foods
import ./inputs { Name, Paging }
import ./meals { MealRow }
import ./sent_meals

pub fn add_routes(edit router: http.Router<Text>) {
  router.change("POST /animals", admit_animal)
  router.query("GET /animals", list_animals)
  router.query("GET /animals/:id", show_animal)
  router.change("PATCH /animals/:id", edit_animal)
  router.change("PUT /animals/:id/diet", set_diet)
  router.change("DELETE /animals/:id", discharge)
}

pub data AnimalRow is Row {
  id: AnimalId,
  name: Text,
  species: Text,
  kcal_per_day: KcalPerDay,
  kennel: Text?,
  foster_home: Text?,
  is_restricted: Bool,
  approved_food_ids: List<FoodId>,
  arrival_food_id: FoodId?,
  arrived_on: Date,
}

pub fn AnimalRow.diet(self) -> Diet {
  if not @is_restricted { return :ordinary }
  :restricted(Approved { approved_food_ids: @approved_food_ids })
}

// Returns the animal as it is after this meal, which is none if it hasn't had any here.
pub fn AnimalRow.animal(self, latest: MealRow?) -> Animal {
  Animal {
    id: @id,
    species: @species,
    kcal_per_day: @kcal_per_day,
    diet: @diet(),
    last_menu: latest?.menu() else @arrival_food_id.map(food_id => Menu.single(food_id)),
    fed_through: latest?.day.day_number(),
  }
}

pub fn not_approved() -> error.Error {
  error.conflict("That food isn't approved for this animal.", code: "not_approved")
}

pub data AnimalView is Json {
  id: AnimalId,
  name: Text,
  species: Text,
  kcal_per_day: Int,
  kennel: Text?,
  foster_home: Text?,
  diet: Diet,
  arrival_food_id: FoodId?,
  arrived_on: Date,
}

// An animal's row is kept after it leaves, so a repeated request may be shown its text again.
pub AnimalView is row_ids.Searchable {
  skip name
  skip species
  skip kennel
  skip foster_home
  skip arrived_on
}

pub fn AnimalRow.view(self) -> AnimalView {
  AnimalView {
    id: @id,
    name: @name,
    species: @species,
    kcal_per_day: @kcal_per_day,
    kennel: @kennel,
    foster_home: @foster_home,
    diet: @diet(),
    arrival_food_id: @arrival_food_id,
    arrived_on: @arrived_on,
  }
}

pub fn find(edit tx: Tx, id: AnimalId) -> AnimalRow {
  error.found(tx.find<AnimalRow>(access.animals(), id))
}

// The diet has no default, so that leaving it out can't lift a restriction.
data NewAnimal is Json {
  name: Name,
  species: Species,
  kcal_per_day: KcalPerDay,
  diet: Diet,
  kennel: Name? = none,
  arrival_food_id: FoodId? = none,
}

fn admit_animal(_: Worker, edit tx: Tx, new: NewAnimal) -> Created<AnimalView> {
  approved_food_ids = approved_foods(edit tx, new.species, new.diet)
  if new.arrival_food_id is some(food_id) { check_species(edit tx, new.species, food_id) }

  added = tx.execute_one<AnimalRow>("""
    insert into {access.animals()}
      (name, species, kcal_per_day, kennel, is_restricted, approved_food_ids, arrival_food_id,
        arrived_on)
    values (
      {new.name}, {new.species}, {new.kcal_per_day}, {new.kennel}, {new.diet is not :ordinary},
      {approved_food_ids}::bigint[], {new.arrival_food_id}, {calendar.today()})
    returning *
    """)
  Created(row.required(added).view())
}

// Checks the foods that a diet names, and returns them as they're stored.
fn approved_foods(edit tx: Tx, species: Str, diet: Diet) -> List<FoodId> {
  :restricted(list) = diet else return []
  food_ids = Set.of(list.approved_food_ids).keys()
  for food_id in food_ids { check_species(edit tx, species, food_id) }
  food_ids
}

fn check_species(edit tx: Tx, species: Str, food_id: FoodId) {
  if foods.named_in_body(edit tx, food_id).species != species {
    fail error.new(422, "That food is for another species.", code: "wrong_species")
  }
}

fn list_animals(_: Worker, edit tx: Tx, paging: Paging) -> Page<AnimalView> {
  page = tx.page<AnimalRow>(access.animals(), "id", paging.page())
  Page { items: page.items.map(each => each.view()), next: page.next }
}

fn show_animal(_: Worker, edit tx: Tx, id: AnimalId) -> AnimalView { find(edit tx, id).view() }

// A null clears the kennel.
data Changes is Json { name: Name? = none, kcal_per_day: KcalPerDay? = none, kennel: Name?? = none }

fn edit_animal(_: Worker, edit tx: Tx, id: AnimalId, changes: Changes) -> AnimalView {
  before = find(edit tx, id)
  var after = copy before
  if changes.name is some(name) { after.name = name }
  if changes.kcal_per_day is some(kcal) { after.kcal_per_day = kcal }
  if changes.kennel is some(kennel) { after.kennel = kennel }
  tx.save(access.animals(), before, after)
  after.view()
}

data NewDiet is Json { diet: Diet }

fn set_diet(_: Manager, edit tx: Tx, id: AnimalId, new: NewDiet) -> AnimalView {
  before = find(edit tx, id)
  after = AnimalRow {
    ..before,
    is_restricted: new.diet is not :ordinary,
    approved_food_ids: approved_foods(edit tx, before.species, new.diet),
  }

  tx.save(access.animals(), before, after)
  sent_meals.stop_if_unapproved(edit tx, after.animal(none))
  after.view()
}

// The animal has been adopted, or has left in some other way.
fn discharge(_: Worker, edit tx: Tx, id: AnimalId) {
  tx.must_change("update {access.animals()} set left_on = {calendar.today()} where id = {id}")
}
