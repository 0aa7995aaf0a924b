// Values that the core's tests build on.
import random
import time { DayNumber }
import ./animal { Animal, AnimalId, Approved }
import ./buying/staple { Cents, DeliveryDays, Staple, Terms }
import ./buying/trial
import ./food { Food, FoodId, KcalPerDay, KcalPerKg }
import ./forecast
import ./meal { Mix }
import ./planner
import ./shelter { Shelter }
import ./stock { Bag, BagGrams, BagId, SomeGrams }

pub fn dog_food(id: Int, kcal_per_kg: KcalPerKg = 4000) -> Food {
  Food { id: FoodId(id), name: "food {id}", species: "dog", kcal_per_kg, is_prescription: false }
}

// By default it eats 100 g of a `dog_food` a day.
pub fn dog(id: Int, on: Int? = none, kcal_per_day: KcalPerDay = 400) -> Animal {
  var made = Animal { id: AnimalId(id), species: "dog", kcal_per_day, diet: :ordinary }
  if on is some(food_id) { made.last_menu = :single(FoodId(food_id)) }
  made
}

pub fn restricted(take patient: Animal, to: [Int]) -> Animal {
  Animal { ..patient, diet: :restricted(Approved { approved_food_ids: to.map(id => FoodId(id)) }) }
}

pub fn bag(id: Int, grams: BagGrams, expires_on: DayNumber = 1000) -> Bag {
  Bag { id: BagId(id), grams, expires_on }
}

// A shelter on day 0, with dog foods 1 to 4. Each bag comes with its food's number.
pub fn shelter_with(donated: [(Int, Bag)], animals: [Animal]) -> Shelter {
  var made = Shelter { today: 0, foods: Map(), stock: Map(), animals: copy animals }
  for id in 1..=4 {
    made.foods[FoodId(id)] = dog_food(id)
    bags = donated.filter(each => each.0 == id).map(each => each.1)
    made.stock[FoodId(id)] = stock.in_order_of_use(bags)
  }

  made
}

// An animal's serving in a few words, such as "1", "1>2 day 3" or "2 not_approved".
pub fn describe(serving: planner.Serving) -> Text {
  :meal(given) = serving else return "{serving}"
  menu: Text = match given.menu {
    :single(food_id) => "{Int(food_id)}"
    :mixed(mix) => "{Int(mix.from)}>{Int(mix.to)} day {mix.day}"
  }

  if given.abrupt is some(why) { "{menu} {why}" } else { menu }
}

// A schedule as runs of days, such as "1 x4, 1>2 x6, 2 x18".
pub fn summarize(schedule: forecast.Schedule) -> Text {
  words = schedule.servings.map(serving => copy describe(serving).cut_text(" day").0)
  var runs = List<Text>()
  for run in words.chunks_by(word => copy word) { runs.push("{run[0]} x{run.size}") }
  runs.join(", ")
}

// ## Generated shelters
// They have few foods and little of each, so that animals often compete.

pub type FoodNumber = Int where 1 <= it <= 4
pub type Appetite = Int where 1 <= it <= 6
pub type Hundreds = Int where 0 <= it <= 40
pub type NearDay = Int where -3 <= it <= 45

pub data DrawnBag {
  food: FoodNumber,
  hundreds: Hundreds,
  expires_on: NearDay?,
  opened_ago: NearDay?,
}

pub data DrawnAnimal {
  appetite: Appetite,
  on: FoodNumber?,
  changing_to: (FoodNumber, meal.MixedDay)?,
  approved: List<FoodNumber>?,
  fed_through: NearDay?,
}

pub fn drawn_shelter(bags: [DrawnBag], animals: [DrawnAnimal]) -> Shelter {
  var donated = List<(Int, Bag)>()
  for id, each in bags {
    var made = bag(id, each.hundreds * 100, each.expires_on else 1000)
    if each.opened_ago is some(days) { made.opened_on = -days.abs() }
    donated.push((each.food, made))
  }

  var state = shelter_with(donated, [])
  state.foods[FoodId(2)] = dog_food(2, 3100)
  state.foods[FoodId(4)] = Food { ..dog_food(4, 4700), is_prescription: true }
  for id, each in animals {
    var made = Animal { ..dog(id, each.on, each.appetite * 170), fed_through: each.fed_through }
    if each.on is some(from) and each.changing_to is some((to, day)) and from != to {
      made.last_menu = :mixed(Mix { from: FoodId(from), to: FoodId(to), day })
    }

    if each.approved is some(numbers) {
      made = restricted(made, numbers.map(number => Int(number)))
    }

    state.animals.push(made)
  }

  state
}

// Generated values lean towards tiny bags and animals with no food yet. These shelters are busier.
pub fn random_shelter(edit rng: random.Rng) -> Shelter {
  var bags = List<DrawnBag>(), animals = List<DrawnAnimal>()
  for _ in 0..rng.below(10) {
    bags.push(DrawnBag {
      food: 1 + rng.below(4),
      hundreds: rng.below(41),
      expires_on: if rng.below(2) == 0 { rng.below(45) } else { none },
      opened_ago: if rng.below(3) == 0 { rng.below(45) } else { none },
    })
  }

  for _ in 0..=rng.below(8) {
    animals.push(DrawnAnimal {
      appetite: 1 + rng.below(6),
      on: if rng.below(4) > 0 { 1 + rng.below(4) } else { none },
      changing_to: if rng.below(3) == 0 { (1 + rng.below(4), 1 + rng.below(6)) } else { none },
      approved: if rng.below(3) == 0 { [1 + rng.below(4), 1 + rng.below(4)] } else { none },
      fed_through: if rng.below(3) == 0 { rng.below(28) } else { none },
    })
  }

  drawn_shelter(bags, animals)
}

// ## Deliveries

// Returns each of the 28 days' servings. It's the plain version of a trial, and stocks each bag by
// itself and sorts the shelves each morning, as the server would.
pub fn delivered_by_hand(
  start: Shelter,
  deliveries: [trial.Delivery],
) -> List<List<planner.Serving>> {
  var state = copy start, days = List<List<planner.Serving>>(), next_id = 1000
  for day in 0..28 {
    for arrival in deliveries.filter(each => each.day == day) {
      for _ in 0..arrival.bags {
        state.stock[arrival.food_id].push(bag(next_id, arrival.bag_grams, state.today + 365))
        next_id += 1
      }
    }

    for _, edit bags in state.stock { bags = stock.in_order_of_use(bags) }
    days.push(forecast.follow_sheet(edit state))
  }

  days
}

pub fn delivery(food: Int, day: Size, bags: Size, bag_grams: SomeGrams = 1000) -> trial.Delivery {
  trial.Delivery { food_id: FoodId(food), day, bags, bag_grams }
}

// The dog is on food 1, and the last day that it can start a changeover is day 7.
pub fn ten_days_of_food() -> Shelter { shelter_with([(1, bag(1, 1000))], [dog(1, on: 1)]) }

// ## Staples

pub fn staple(
  food: Int,
  bag_grams: SomeGrams = 1000,
  price: Cents = 500,
  delivery_days: DeliveryDays = 3,
) -> Staple {
  Staple { food_id: FoodId(food), terms: Terms { bag_grams, price, delivery_days } }
}

pub fn random_staples(edit rng: random.Rng) -> List<Staple> {
  var staples = List<Staple>()
  for food in 1..=4 {
    if rng.below(4) == 0 { continue }
    delivery_days = rng.below(if rng.below(3) == 0 { 22 } else { 6 })
    staples.push(staple(food, 100 * (3 + rng.below(40)), 100 * rng.below(9), delivery_days))
  }

  staples
}

pub fn random_orders(edit rng: random.Rng) -> List<trial.Delivery> {
  List.filled_by(rng.below(3), _ => delivery(1 + rng.below(4), rng.below(30), 1 + rng.below(4)))
}
