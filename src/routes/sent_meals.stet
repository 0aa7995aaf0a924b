// When the meals that were sent to a foster home stop counting.
//
// An animal counts as fed up to its latest meal. So once one of its sent meals can't be relied on,
// that meal and all later ones are deleted, and the home is due for food on that day. Meals for
// past days stay, and no food goes back in stock.
import sql
import time { Date }
import server/db { Tx }
import /src/access
import /src/calendar
import /src/core/animal { Animal, AnimalId }
import /src/core/food { Food, FoodId }
import /src/core/stock { Bag, BagId }
import ./bags { BagRow }
import ./meals { MealRow }

// The meals for this day and later that were sent to a foster home, and not put in a bowl here.
fn sent_from(day: Date) -> sql.Writable<access.Meals, sql.Everyone> {
  access.meals().where("""
    day >= {day} and handout_id in (select id from {access.handouts()} where foster_home is not null)
    """)
}

fn stop_from(edit tx: Tx, animal_id: AnimalId, day: Date) {
  tx.execute("delete from {sent_from(day)} where animal_id = {animal_id}")
}

// ## When an animal changes

pub fn stop_on_return(edit tx: Tx, animal_id: AnimalId) {
  stop_from(edit tx, animal_id, calendar.today())
}

// `eater` has its new diet.
pub fn stop_if_unapproved(edit tx: Tx, eater: Animal) {
  to_come = tx.all<MealRow>(
    "select * from {sent_from(calendar.today())} where animal_id = {eater.id} order by day"
  )

  for sent in to_come {
    in_bowl = tx.all<Food>("select * from {access.foods()} where id = any({sent.food_ids()})")
    if not in_bowl.all(each => eater.may_eat(each)) {
      return stop_from(edit tx, eater.id, sent.day)
    }
  }
}

// ## When a bag changes

pub fn stop_if_bag_was_wrong(edit tx: Tx, before: BagRow, after: BagRow) {
  // Meals that were sent from it were approved, weighed and flagged for a food that isn't there.
  if after.food_id != before.food_id {
    stop_counting_on(edit tx, before.id, before.food_id, calendar.today())
  }

  stop_if_spoils_sooner(edit tx, after.food_id, before.bag(), after.bag())
}

// This has to follow every change to a bag's dates, even that of opening it for a handout.
pub fn stop_if_spoils_sooner(edit tx: Tx, food_id: FoodId, before: Bag, after: Bag) {
  if after.last_good_day() >= before.last_good_day() { return }
  stop_counting_on(edit tx, after.id, food_id, Date.from_day_number(after.last_good_day() + 1))
}

// The bag can't supply this food from this day on. We can't know which bag a foster home uses
// first, so any such meal in a shipment that drew on it may depend on it.
fn stop_counting_on(edit tx: Tx, bag_id: BagId, food_id: FoodId, day: Date) {
  later = tx.all<MealRow>("""
    select * from {sent_from(max(day, calendar.today()))}
    where handout_id in (select handout_id from {access.draws()} where bag_id = {bag_id})
    order by day
    """)

  in_doubt = later.filter(sent => sent.food_ids().has(food_id))
  for animal_id, of_animal in in_doubt.group_by(sent => sent.animal_id) {
    stop_from(edit tx, animal_id, of_animal[0].day)
  }
}

// The bags that a shipment drew on, if it has a meal to come for an animal that's still in care.
pub fn bags_counted_on(edit tx: Tx) -> List<BagId> {
  tx.all<BagId>("""
    select distinct bag_id from {access.draws()} where handout_id in (
      select meal.handout_id
      from {access.animals()} join {sent_from(calendar.today())} on meal.animal_id = animal.id)
    """)
}
