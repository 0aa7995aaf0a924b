// The shelter's records as plain lists, written from NOTES.md. It uses none of the server's code.
// Days are counted from the scene's first, and ids are the server's, which start at 1.
import json { Json }

// Foods 1 and 2 are ordinary, and 3 is a prescription. A day's ration of each is 100 g.
pub const prescription = 3

pub data Bag {
  id: Int,
  food_id: Int,
  grams: Int,
  received_on: Int,
  expires_on: Int,
  opened_on: Int? = none,
}

pub data Dog { approved: List<Int>? = none, is_fostered: Bool = false }
pub data Portion is Json { food_id: Int, grams: Int }
pub data Meal { day: Int, portions: List<Portion> }
pub data Draw { bag_id: Int, grams: Int, is_returnable: Bool = true }
pub data Handout { dog_id: Int, is_sent: Bool, meals: List<Meal>, draws: List<Draw> }

// The code that the server should refuse a request with.
pub data Refused { code: Text }

pub data Model {
  today: Int = 0,
  bags: List<Bag> = [],
  dogs: List<Dog> = [],

  // By id, oldest first.
  handouts: Map<Int, Handout> = Map(),
}

pub fn Bag.last_good_day(self) -> Int {
  if @opened_on is some(day) { min(@expires_on, day + 42) } else { @expires_on }
}

pub fn Dog.may_eat(self, food_id: Int) -> Bool {
  @approved?.has(food_id) else (food_id != prescription)
}

pub fn Model.meal_days(self, dog_id: Int) -> List<Int> {
  @handouts.values()
    .filter(each => each.dog_id == dog_id)
    .flat_map(each => each.meals.map(meal => meal.day))
}

pub fn Model.next_due(self, dog_id: Int) -> Int {
  max(@today, (@meal_days(dog_id).max() else -1) + 1)
}

// Those with food left, and those that a shipment with a meal to come drew on.
pub fn Model.listed_bags(self) -> List<Int> {
  in_use = @handouts.values()
    .filter(each => each.is_sent and each.meals.any(meal => meal.day >= @today))
    .flat_map(each => each.draws.map(draw => draw.bag_id))
  @bags.filter(bag => bag.grams > 0 or in_use.has(bag.id)).map(bag => bag.id)
}

// ## Handing food out
// Each returns what would be handed out, and `record` then takes it from the bags.

pub fn Model.feeding(self, dog_id: Int, meal: Meal) -> Handout {
  if meal.day < 0 { fail Refused { code: "bad_day" } }
  if @meal_days(dog_id).has(meal.day) { fail Refused { code: "already_fed" } }
  if not meal.portions.all(each => @dogs[dog_id - 1].may_eat(each.food_id)) {
    fail Refused { code: "not_approved" }
  }

  Handout { dog_id, is_sent: false, meals: [meal], draws: @draws_for([meal]) }
}

// `planned` is the dog's plan from today, with no portions on a day that it's unfed.
pub fn Model.planned_days(self, dog_id: Int, planned: [List<Portion>], days: Int) -> Handout {
  if not @dogs[dog_id - 1].is_fostered { fail Refused { code: "not_fostered" } }
  first = @next_due(dog_id)
  if first + days > @today + 28 { fail Refused { code: "beyond_plan" } }

  meals = List.filled_by(days, n => Meal { day: first + n, portions: planned[first + n - @today] })
  if meals.any(meal => meal.portions.is_empty()) { fail Refused { code: "not_enough_food" } }
  Handout { dog_id, is_sent: true, meals, draws: @draws_for(meals) }
}

fn Model.draws_for(self, meals: [Meal]) -> List<Draw> {
  in_order = @bags.sorted_by(bag => (bag.last_good_day(), bag.opened_on is none, bag.id))
  var taken = List.filled(@bags.size, 0)
  for meal in meals {
    for portion in meal.portions {
      var wanted = portion.grams
      for bag in in_order {
        if bag.food_id == portion.food_id and bag.received_on <= meal.day <= bag.last_good_day() {
          grams = min(wanted, bag.grams - taken[bag.id - 1])
          taken[bag.id - 1] += grams
          wanted -= grams
        }
      }

      if wanted > 0 { fail Refused { code: "not_enough_food" } }
    }
  }

  @bags.map(bag => Draw { bag_id: bag.id, grams: taken[bag.id - 1] }).filter(each => each.grams > 0)
}

pub fn Model.bag_to_send(self, dog_id: Int, bag_id: Int, part: Int?) -> Handout {
  (dog, bag) = (@dogs[dog_id - 1], @bags[bag_id - 1])
  if not dog.is_fostered { fail Refused { code: "not_fostered" } }
  if not dog.may_eat(bag.food_id) { fail Refused { code: "not_approved" } }

  (first, grams) = (@next_due(dog_id), part else bag.grams)
  opened_on = bag.opened_on else (if grams == bag.grams { first } else { @today })
  good_days = Bag { ..bag, opened_on }.last_good_day() - first + 1
  if not 0 < grams <= bag.grams or good_days <= 0 { fail Refused { code: "not_enough_food" } }

  meals = List.filled_by(min(grams / 100, good_days), n => {
    Meal { day: first + n, portions: [Portion { food_id: bag.food_id, grams: 100 }] }
  })

  Handout { dog_id, is_sent: true, meals, draws: [Draw { bag_id, grams }] }
}

// A bag that's sent whole has no `opened_on`.
pub fn Model.record(edit self, id: Int, handout: Handout, opened_on: Int?) {
  for draw in handout.draws {
    @bags[draw.bag_id - 1].grams -= draw.grams
    if opened_on is some(day) { @open(draw.bag_id, day) }
  }

  @handouts[id] = handout
}

// ## Corrections

pub fn Model.undo(edit self, id: Int) {
  handout = copy @handouts.get(id) else fail Refused { code: "not_found" }
  for later_id, later in @handouts {
    if later_id > id
        and later.dog_id == handout.dog_id
        and later.meals.any(meal => meal.day > @today) {
      fail Refused { code: "not_latest" }
    }
  }

  for draw in handout.draws {
    if draw.is_returnable { @bags[draw.bag_id - 1].grams += draw.grams }
  }

  @handouts.retain((each, _) => each != id)
}

pub fn Model.recount(edit self, bag_id: Int, grams: Int) {
  @bags[bag_id - 1].grams = grams
  for _, edit handout in @handouts {
    for edit draw in handout.draws {
      if draw.bag_id == bag_id { draw.is_returnable = false }
    }
  }
}

pub fn Model.open(edit self, bag_id: Int, day: Int) {
  bag = @bags[bag_id - 1]
  @replace_bag(Bag { ..bag, opened_on: min(bag.opened_on else day, day) })
}

pub fn Model.redate(edit self, bag_id: Int, expires_on: Int) {
  @replace_bag(Bag { ..@bags[bag_id - 1], expires_on })
}

fn Model.replace_bag(edit self, bag: Bag) {
  spoils_sooner = bag.last_good_day() < @bags[bag.id - 1].last_good_day()
  @bags[bag.id - 1] = bag
  if spoils_sooner { @stop_counting_on(bag, from_day: bag.last_good_day() + 1) }
}

pub fn Model.correct_food(edit self, bag_id: Int, food_id: Int) {
  if not 1 <= food_id <= 3 { fail Refused { code: "unknown_food" } }
  mistaken = copy @bags[bag_id - 1]
  @bags[bag_id - 1].food_id = food_id
  if food_id != mistaken.food_id { @stop_counting_on(mistaken, from_day: @today) }
}

fn Model.stop_counting_on(edit self, bag: Bag, from_day: Int) {
  for handout in @handouts.values() {
    if not (handout.is_sent and handout.draws.any(draw => draw.bag_id == bag.id)) { continue }
    lost = handout.meals
      .filter(meal => meal.day >= @today and meal.day >= from_day)
      .filter(meal => meal.portions.any(each => each.food_id == bag.food_id))
    if lost.first() is some(meal) { @stop_sent_meals(handout.dog_id, meal.day) }
  }
}

pub fn Model.bring_back(edit self, dog_id: Int) {
  @dogs[dog_id - 1].is_fostered = false
  @stop_sent_meals(dog_id, @today)
}

pub fn Model.set_diet(edit self, dog_id: Int, approved: List<Int>?) {
  @dogs[dog_id - 1].approved = approved
  unapproved = @handouts.values()
    .filter(each => each.dog_id == dog_id and each.is_sent)
    .flat_map(each => each.meals)
    .filter(meal => meal.day >= @today)
    .filter(meal => meal.portions.any(each => not @dogs[dog_id - 1].may_eat(each.food_id)))
  if unapproved.map(meal => meal.day).min() is some(day) { @stop_sent_meals(dog_id, day) }
}

fn Model.stop_sent_meals(edit self, dog_id: Int, from_day: Int) {
  for _, edit handout in @handouts {
    if handout.dog_id == dog_id and handout.is_sent {
      handout.meals.retain(meal => meal.day < from_day)
    }
  }
}
