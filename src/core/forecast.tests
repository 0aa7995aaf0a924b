import random
import ./animal { Diet }
import ./samples {
  Appetite, DrawnAnimal, DrawnBag, NearDay, bag, dog, drawn_shelter, random_shelter, restricted,
  shelter_with, summarize,
}
import ./shelter
import ./stock { Bag }

// Each dog eats 100 g a day.
fn month(donated: [(Int, Bag)], animals: [Animal]) -> List<Text> {
  simulate_days(shelter_with(donated, animals)).map(schedule => summarize(schedule))
}

test "a food is used up by the end of its changeover, apart from the spare" {
  donated = [(1, bag(1, 1030)), (2, bag(2, 90_000))]
  expect month(donated, [dog(1, on: 1)]) == ["1 x7, 1>2 x6, 2 x15"]
}

test "animals that share a food all leave it gradually" {
  donated = [(1, bag(1, 2090)), (2, bag(2, 90_000))]
  expect month(donated, [dog(1, on: 1), dog(2, on: 1), dog(3, on: 1)])
    == ["1 x4, 1>2 x6, 2 x18", "1 x4, 1>2 x6, 2 x18", "1 x3, 1>2 x6, 2 x19"]
}

test "an animal goes from bag to bag, and is unfed after the last" {
  donated = [(1, bag(1, 530)), (2, bag(2, 830)), (3, bag(3, 700))]
  expect month(donated, [dog(1, on: 1)]) == ["1 x2, 1>2 x6, 2 x2, 2>3 x6, 3 x4, unfed x8"]
}

test "a ration that's left over from a changeover is eaten rather than go unfed" {
  expect month([(1, bag(1, 400)), (2, bag(2, 800))], [dog(1, on: 1)])
    == ["1>2 x6, 2 x5, 1 not_enough_food x1, unfed x16"]
}

test "a change that will be abrupt is known in advance" {
  donated = [(1, bag(1, 250)), (2, bag(2, 90_000))]
  expect month(donated, [dog(1, on: 1)]) == ["1 x2, 2 not_enough_food x1, 2 x25"]
}

test "an open bag's six weeks count as its expiry" {
  donated = [(1, Bag { ..bag(1, 9000), opened_on: -32 }), (2, bag(2, 90_000))]
  expect month(donated, [dog(1, on: 1)]) == ["1 x5, 1>2 x6, 2 x17"]
}

test "a changeover that starts on the last day is planned to its end" {
  donated = [(1, bag(1, 3030)), (2, bag(2, 90_000))]
  expect month(donated, [dog(1, on: 1)]) == ["1 x27, 1>2 x6"]
}

test "a changeover that a foster supply leaves unfinished is planned to its end" {
  begun = meal.Mix { from: FoodId(1), to: FoodId(2), day: 2 }
  fostered = Animal { ..dog(1), last_menu: :mixed(begun), fed_through: 27 }
  expect month([(1, bag(1, 150)), (2, bag(2, 900))], [fostered]) == ["covered x28, 1>2 x4"]
}

test "if there's only enough for one of two changeovers, the same one has it every day" {
  begun = meal.Menu.mixed(meal.Mix { from: FoodId(1), to: FoodId(2), day: 1 })
  first = Animal { ..dog(1), last_menu: begun }
  second = Animal { ..restricted(dog(2), [1, 2]), last_menu: begun, fed_through: 0 }
  expect month([(1, bag(1, 300)), (2, bag(2, 9000))], [first, second])
    == ["1>2 x5, 2 x23", "covered x1, 2 not_enough_food x1, 2 x26"]
}

test "a fostered animal is planned for from the day that its supply ends" {
  fostered = Animal { ..dog(1, on: 1), fed_through: 9 }
  donated = [(1, bag(1, 300)), (2, bag(2, 90_000))]
  expect month(donated, [fostered]) == ["covered x10, 1>2 x6, 2 x12"]
}

test "an ordinary animal makes way on a food that a restricted one needs" {
  donated = [(1, bag(1, 3300)), (2, bag(2, 90_000))]
  expect month(donated, [dog(1, on: 1), restricted(dog(2, on: 1), [1])])
    == ["1>2 x6, 2 x22", "1 x28"]
}

test "it also makes way on the food that a restricted one will change to" {
  donated = [(1, bag(1, 1030)), (2, bag(2, 2400)), (3, bag(3, 90_000))]
  expect month(donated, [dog(1, on: 2), restricted(dog(2, on: 1), [1, 2])])
    == ["2>3 x6, 3 x22", "1 x7, 1>2 x6, 2 x15"]
}

test "it doesn't make way by going unfed, or for a scrap of another food" {
  animals = [dog(1, on: 1), restricted(dog(2, on: 1), [1])]
  expect month([(1, bag(1, 2000))], animals) == ["1 x10, unfed x18", "1 x10, unfed x18"]

  // After seven days, just the two exits and their spares are left.
  expect month([(1, bag(1, 2060)), (2, bag(2, 500))], animals)
    == ["1 x7, 1>2 x6, 2 x2, unfed x13", "1 x10, unfed x18"]
}

test "a restricted animal makes way for one with fewer approved foods" {
  animals = [restricted(dog(1, on: 1), [1, 2]), restricted(dog(2, on: 1), [1])]
  expect month([(1, bag(1, 2800)), (2, bag(2, 9000))], animals)
    == ["1>2 x6, 2 x22", "1 x25, unfed x3"]
}

test "those with equally many approved foods don't make way for each other" {
  animals = [restricted(dog(1, on: 1), [1, 2]), restricted(dog(2, on: 1), [1, 3])]
  expect month([(1, bag(1, 2860)), (2, bag(2, 9000))], animals)
    == ["1 x11, 1>2 x6, 2 x11", "1 x14, unfed x14"]
}

// An ordinary diet is foods 1 to 3, and the drawn diets have two. The added dogs name all three, so
// that naming them again can't change which food is preferred.
test "an animal makes way for stricter diets in the same way, whether or not it's restricted" (
  seed: u64,
) {
  var rng = random.new(seed)
  var state = random_shelter(edit rng)
  state.animals += [restricted(dog(-1), [1, 2]), restricted(dog(-2), [3])]
  as_ordinary = simulate_days(state).map(schedule => summarize(schedule))

  for edit each in state.animals {
    if each.diet is :ordinary { each = restricted(each, [1, 2, 3]) }
  }

  expect simulate_days(state).map(schedule => summarize(schedule)) == as_ordinary
}

// ## No change is made without need
// A plan's checks would pass a planner that changed foods at whim, as long as it flagged them. So
// these go through generated shelters, and ask for the reason behind each change.

// Grams of one food that are wanted this many days from today.
data Want { day: Int, grams: Int }

const old_shares = [75, 75, 50, 50, 25, 25]

// A run of days on which the animal gets these shares of its calories from the food.
fn wants(state: Shelter, at: Size, food_id: FoodId, first_day: Int, shares: [Int]) -> List<Want> {
  List.filled_by(shares.size, n => Want {
    day: first_day + n,
    grams: state.food(food_id).grams_for(state.animals[at].kcal_per_day, shares[n]),
  })
}

fn first_day_due(state: Shelter, at: Size) -> Int {
  state.animals[at].next_due(state.today) - state.today
}

// What an animal that has just had `last` wants of the food, to finish any changeover and then be
// able to leave its food gradually.
fn wants_after(
  state: Shelter,
  at: Size,
  food_id: FoodId,
  last: Menu?,
  first_day: Int,
) -> List<Want> {
  menu = last else return []
  mixes_left = old_shares[(menu.mix()?.day else 6)..]
  if menu.food_id() == food_id {
    return wants(state, at, food_id, first_day, mixes_left.map(share => 100 - share) + old_shares)
  }

  if menu.mix()?.from == food_id { wants(state, at, food_id, first_day, mixes_left) } else { [] }
}

// All that the other animals have a claim to, given today's servings.
fn wants_of_others(state: Shelter, servings: [Serving], at: Size, food_id: FoodId) -> List<Want> {
  var all = List<Want>()
  for other, eater in state.animals {
    if other == at or not eater.may_eat(state.food(food_id)) { continue }
    if servings[other] is :meal(given) {
      for portion in given.portions {
        if portion.food_id == food_id { all.push(Want { day: 0, grams: portion.grams }) }
      }

      all += wants_after(state, other, food_id, given.menu, 1)
    } else {
      all += wants_after(state, other, food_id, eater.last_menu, first_day_due(state, other))
    }
  }

  all
}

// A tenth of the food that each animal's mixed days still take, today's included, if this one stays
// on it.
fn spares_wanted(state: Shelter, servings: [Serving], at: Size, food_id: FoodId) -> List<Want> {
  var all = List<Want>()
  for other, eater in state.animals {
    wanted = match servings[other] {
      :meal(_) if other == at => wants(state, at, food_id, 1, old_shares)
      :meal(given) => if given.menu is :mixed(mix) and mix.from == food_id {
        wants(state, other, food_id, 0, old_shares[mix.day - 1..])
      } else {
        wants_after(state, other, food_id, given.menu, 1)
      }
      else => wants_after(state, other, food_id, eater.last_menu, first_day_due(state, other))
    }

    if eater.may_eat(state.food(food_id)) and wanted.last() is some(last) {
      all.push(Want { ..last, grams: wanted.last_items(6).sum(each => each.grams).ceil_div(10) })
    }
  }

  all
}

// An animal makes way for what those with fewer approved foods may need within the 28 days.
fn wants_of_stricter(state: Shelter, than: Diet, food_id: FoodId) -> List<Want> {
  var all = List<Want>()
  for at, eater in state.animals {
    :restricted(list) = eater.diet else continue
    if than is :restricted(own) and own.approved_food_ids.size <= list.approved_food_ids.size {
      continue
    }

    if not eater.may_eat(state.food(food_id)) { continue }
    first_day = max(first_day_due(state, at), 1)
    all += wants(state, at, food_id, first_day, List.filled(max(28 - first_day, 0), 100))
  }

  all
}

// A sealed bag may be opened today, so nothing is counted on past six weeks.
fn is_enough(state: Shelter, food_id: FoodId, all: [Want]) -> Bool {
  all.all(want => {
    want.day <= 42
      and all.filter(each => each.day >= want.day).sum(each => each.grams)
        <= stock.unexpired_grams(state.stock[food_id], state.today + want.day)
  })
}

fn expect_reason_for_any_change(state: Shelter, servings: [Serving], at: Size) {
  eater = state.animals[at]
  :meal(given) = servings[at] else return
  last = eater.last_menu else return

  // A diet is the reason whenever it rules out a food that the animal is on, and only then.
  is_approved = last.familiar_food_ids().all(food_id => eater.may_eat(state.food(food_id)))
  expect (given.abrupt is some(:not_approved)) == not is_approved
  if not is_approved { return }

  if last.next_mix() is some(mix) {
    // A changeover is only cut short if one of its foods won't stretch to every one that has begun.
    if given.abrupt is not none {
      expect [mix.from, mix.to].any(
        food_id => not is_enough(state, food_id, wants_of_changeovers(state, food_id))
      )
    }

    return
  }

  food_id = last.food_id()
  if given.menu == :single(food_id) { return }
  others = wants_of_others(state, servings, at, food_id)
  if given.abrupt is not none {
    // A food is only dropped if there isn't even today's ration to spare.
    expect not is_enough(state, food_id, others + wants(state, at, food_id, 0, [100]))
  } else {
    // A changeover only starts if tomorrow would be too late to have the spares.
    staying = wants(state, at, food_id, 0, [100]) + wants(state, at, food_id, 1, old_shares)
    stricter = wants_of_stricter(state, eater.diet, food_id)
    spares = spares_wanted(state, servings, at, food_id)
    expect not is_enough(state, food_id, others + stricter + spares + staying)
  }
}

fn wants_of_changeovers(state: Shelter, food_id: FoodId) -> List<Want> {
  var all = List<Want>()
  for at, eater in state.animals {
    mix = eater.last_menu?.next_mix() else continue
    if not (eater.may_eat(state.food(mix.from)) and eater.may_eat(state.food(mix.to))) { continue }
    (first_day, shares) = (first_day_due(state, at), old_shares[mix.day - 1..])
    if mix.from == food_id { all += wants(state, at, food_id, first_day, shares) }
    if mix.to == food_id {
      all += wants(state, at, food_id, first_day, shares.map(share => 100 - share))
    }
  }

  all
}

test "an animal only leaves its food, or its changeover, when the food won't stretch" (
  bags: List<DrawnBag>,
  animals: List<DrawnAnimal>,
) {
  expect_reasons_for_changes(drawn_shelter(bags, animals))
}

test "the same goes for a busy shelter" (seed: u64) {
  var rng = random.new(seed)
  expect_reasons_for_changes(random_shelter(edit rng))
}

fn expect_reasons_for_changes(take start: Shelter) {
  var state = start
  for _ in 0..horizon_days {
    servings = planner.plan_day(state)
    for at in 0..servings.size { expect_reason_for_any_change(state, servings, at) }
    feed(edit state, servings)
  }
}

// Food 3 is plentiful, and everyone may eat it. Of the others, there are the drawn bags, and just
// what each animal needs to finish its changeover and leave, in bags that spoil as soon as it
// could.
test "in any shelter that has the food for gradual changes, none is abrupt" (
  bags: List<DrawnBag>,
  animals: List<DrawnAnimal>,
) {
  var state = drawn_shelter(bags, animals.map(each => with_a_way_out(each)))
  for at, eater in copy state.animals {
    state.stock[FoodId(3)].push(bag(-1, 20_000))
    for food_id in eater.last_menu?.familiar_food_ids() else [] {
      needed = wants_after(state, at, food_id, eater.last_menu, first_day_due(state, at))
      state.stock[food_id].push(
        bag(-1, needed.sum(each => each.grams), needed[needed.size - 1].day)
      )
    }
  }

  for _, edit of_food in state.stock { of_food = stock.in_order_of_use(of_food) }
  for schedule in simulate_days(state) {
    for serving in schedule.servings {
      expect serving is :covered or (serving is :meal(given) and given.abrupt is none)
    }
  }
}

// It may eat food 3 and what it's on, and its foster supply is no longer than the plan.
fn with_a_way_out(drawn: DrawnAnimal) -> DrawnAnimal {
  var made = DrawnAnimal { ..drawn, fed_through: drawn.fed_through.map(day => min(day, 27)) }
  on = [drawn.on, drawn.changing_to?.0].filter_map(number => number)
  if drawn.approved is not none or on.has(4) { made.approved = (drawn.approved else []) + on + [3] }
  made
}

// ## Which food is chosen

// A newcomer, who is first in the list, is the only one to be served today. Each of the others is
// settled on a food, and has some days' meals already or else may eat nothing.
fn shelter_with_newcomer(edit rng: random.Rng) -> Shelter {
  var state = random_shelter(edit rng)
  for edit each in state.animals {
    each.last_menu = :single(FoodId(1 + rng.below(4)))
    each.fed_through = if rng.below(4) > 0 { rng.below(40) } else { none }
    if each.fed_through is none { each = restricted(each, []) }
  }

  for food_id, edit bags in state.stock {
    bags = stock.in_order_of_use(bags + [bag(-Int(food_id), rng.below(6000), 20 + rng.below(200))])
  }

  state.animals.insert(0, dog(-1))
  state
}

// Takes each day's rations from the bags, for the newcomer and for those on the food that need it.
fn days_it_lasts(state: Shelter, food_id: FoodId) -> Int {
  food = state.food(food_id)
  on_it = state.animals.filter(each => (each.last_menu?.food_id() else food_id) == food_id)
  var bags = copy state.stock[food_id]
  for day in 0..28 {
    eaters = on_it.filter(each => each.may_eat(food) and (each.fed_through else -1) < day)
    grams = eaters.sum(each => food.grams_for(each.kcal_per_day, 100))
    if not stock.draw(edit bags, grams, day, day) { return day }
  }

  28
}

// The newcomer's foods that have a ration to spare, even if everyone else is to leave gradually.
fn foods_on_offer(state: Shelter, servings: [Serving]) -> List<FoodId> {
  [FoodId(1), FoodId(2), FoodId(3)].filter(food_id => {
    all = wants_of_others(state, servings, 0, food_id) + wants(state, 0, food_id, 0, [100])
    is_enough(state, food_id, all)
  })
}

test "no food on offer would last longer than the one that a newcomer gets" (seed: u64) {
  var rng = random.new(seed)
  state = shelter_with_newcomer(edit rng)
  servings = planner.plan_day(state)
  for other in foods_on_offer(state, servings) {
    expect servings[0] is :meal(given)
      and days_it_lasts(state, given.menu.food_id()) >= days_it_lasts(state, other)
  }
}

// The first day on which there's less of the food than today, if nobody eats any.
fn first_loss(state: Shelter, food_id: FoodId) -> Int {
  (bags, today) = (state.stock[food_id], state.today)
  var day = today
  while stock.unexpired_grams(bags, day) == stock.unexpired_grams(bags, today) { day += 1 }
  day
}

test "of the foods that would last as long, a newcomer gets the first that would go to waste" (
  seed: u64,
) {
  var rng = random.new(seed)
  var state = shelter_with_newcomer(edit rng)
  state.animals.retain(each => each.diet is :ordinary)
  servings = planner.plan_day(state)
  for other in foods_on_offer(state, servings) {
    :meal(given) = servings[0] else panic("there's food on offer")
    chosen = given.menu.food_id()
    if days_it_lasts(state, other) == days_it_lasts(state, chosen) {
      expect first_loss(state, chosen) <= first_loss(state, other)
    }
  }
}

test "a donation of the food that a newcomer would get never sends it to another" (
  seed: u64,
  hundreds: samples.Hundreds,
  expires_on: NearDay?,
) {
  var rng = random.new(seed)
  var state = shelter_with_newcomer(edit rng)
  servings = planner.plan_day(state)
  :meal(given) = servings[0] else return
  if not foods_on_offer(state, servings).has(given.menu.food_id()) { return }

  edit bags = state.stock[given.menu.food_id()]
  bags = stock.in_order_of_use(bags + [bag(99, hundreds * 100, expires_on else 2000)])
  expect planner.plan_day(state)[0] == servings[0]
}

// The last of the 28 days' sheets looks another six weeks ahead.
test "an animal that needs nothing from the shelves changes nobody's plan" (
  seed: u64,
  appetite: Appetite,
  on: samples.FoodNumber,
  is_supplied: Bool,
) {
  var rng = random.new(seed)
  var state = random_shelter(edit rng)
  without_it = simulate_days(state)

  added = dog(-1, on, appetite * 170)
  state.animals.push(
    if is_supplied { Animal { ..added, fed_through: 28 + 42 } } else { restricted(added, []) }
  )
  for at, schedule in simulate_days(state)[..without_it.size] {
    expect summarize(schedule) == summarize(without_it[at])
  }
}

// ## Scoops aren't exact

type Appetites = List<Appetite> where it.size <= 12
type PercentOff = Int where -5 <= it <= 5
type Scoops = List<PercentOff> where not it.is_empty()
type ExtraGrams = Int where 0 <= it <= 5000

// Each dog eats 100 g for each unit of its appetite. All are on food 1, which has their mixed days
// and a tenth more, and some extra. Food 2 is plentiful.
test "with scoops that are up to 5% off, no change is abrupt" (
  appetites: Appetites,
  extra: ExtraGrams,
  scoops: Scoops,
) {
  dogs = List.filled_by(appetites.size, id => dog(id, 1, appetites[id] * 400))
  var state = shelter_with([(1, bag(1, appetites.sum() * 330 + extra)), (2, bag(2, 900_000))], dogs)
  var scooped = 0
  for _ in 0..horizon_days {
    var servings = planner.plan_day(state)
    for edit serving in servings {
      expect serving is :meal(planned) and planned.abrupt is none
      if edit serving is :meal(given) {
        for edit portion in given.portions {
          portion.grams += portion.grams * scoops[scooped % scoops.size] / 100
          scooped += 1
        }
      }
    }

    feed(edit state, servings)
  }
}

// ## Who goes without

// The lowest is fed first. The shelter lists its animals in order of arrival.
fn place_in_line(state: Shelter, at: Size) -> (Bool, Int, Int) {
  :restricted(list) = state.animals[at].diet else return (true, 0, at)
  (false, list.approved_food_ids.size, at)
}

// Today's rations of the food for those that are ahead of this animal. One that starts a changeover
// would otherwise have had a ration of its old food.
fn wants_of_those_ahead(
  state: Shelter,
  servings: [Serving],
  at: Size,
  food_id: FoodId,
) -> List<Want> {
  var all = List<Want>()
  for other, serving in servings {
    :meal(given) = serving else continue
    is_on_it = match given.menu {
      :single(only) => only == food_id
      :mixed(mix) => mix.day == 1 and mix.from == food_id
    }

    if is_on_it and place_in_line(state, other) < place_in_line(state, at) {
      all += wants(state, other, food_id, 0, [100])
    }
  }

  all
}

test "an animal only goes unfed for changeovers that have begun, and for those ahead of it" (
  bags: List<DrawnBag>,
  animals: List<DrawnAnimal>,
) {
  var state = drawn_shelter(bags, animals)
  for _ in 0..horizon_days {
    servings = planner.plan_day(state)
    for at, eater in state.animals {
      for food_id, food in state.foods {
        if servings[at] is not :unfed or not eater.may_eat(food) { continue }
        before_it =
          wants_of_changeovers(state, food_id) + wants_of_those_ahead(state, servings, at, food_id)
        expect not is_enough(state, food_id, before_it + wants(state, at, food_id, 0, [100]))
      }
    }

    feed(edit state, servings)
  }
}
