// Today's sheet, once some of the day's bowls have been recorded.
//
// A fed animal has other claims on the food than one that's waiting, so a plan for just the rest of
// the day could differ from the sheet that staff are working through. So the day is planned from
// the morning, with its bowls *put back*: their food is in the bags, and their animals are waiting.
// A bowl that the morning's plan wouldn't give isn't put back, and *stays given*.
import time { DayNumber }
import ./food { FoodId }
import ./planner { Serving }
import ./shelter { Bowl, Shelter }
import ./stock { Bag, Stock }

// Returns a serving for each of the shelter's animals, in their order.
pub fn todays_sheet(now: Shelter) -> List<Serving> {
  var to_put_back = copy now.bowls
  while not to_put_back.is_empty() {
    morning = Morning.before(now, to_put_back)
    var servings = planner.plan_day(morning.state)
    off_sheet = morning.put_back.filter(at => {
      not (servings[at] is :meal(planned) and planned.menu == now.animals[at].last_menu)
    })

    if off_sheet.is_empty() {
      for at in morning.put_back { servings[at] = :covered }
      return servings
    }

    off_sheet_so_far = now.bowls.size - to_put_back.size
    if off_sheet_so_far + off_sheet.size > most_off_sheet(now) { break }

    // Only the first stays given, since the rest may have followed the sheet that it led to.
    to_put_back.retain(bowl => bowl.at != off_sheet[0])
  }

  planner.plan_day(now)
}

// Each such bowl takes another plan of the day, in every trial that the order list makes. Only a
// shelter of over 100 animals can have too many.
fn most_off_sheet(state: Shelter) -> Size { 10_000 / state.animals.size }

// ## Putting bowls back

// `put_back` has the places of the animals whose bowls were put back, in the order of recording.
type Morning { state: Shelter, put_back: List<Size> }

// A draw leaves food in at most one of its bags. That one and the bag behind it are enough to show
// whether the draw would be made in the same way again.
const front_size = 2

// Each food's first good bags, in their order of use, which grow as bowls go back in ahead of them.
// The bags behind them never change, and may be thousands of pouches, so they stay in the stock.
type Shelves = Map<FoodId, Deque<Bag>>

// Puts back each of these bowls if serving its menu would leave the stock just as it is now. So one
// stays given if it wasn't weighed exactly, or if other bags would now be used for it.
fn Morning.before(now: Shelter, bowls: [Bowl]) -> Morning {
  var state = Shelter { ..now, bowls: [] }, shelves = Shelves(), put_back = List<Size>()
  for food_id, edit bags in state.stock {
    bags.retain(bag => bag.good_grams(now.today) > 0)
    shelves[food_id] = Deque.of(copy bags.first_items(front_size))
    bags.remove_range(0, shelves[food_id].size)
  }

  for bowl in reverse bowls {
    if not return_food(edit shelves, now, bowl) { continue }
    state.animals[bowl.at].last_menu = bowl.menu_before
    state.animals[bowl.at].fed_through = none
    put_back.push(bowl.at)
  }

  for food_id, shelf in take shelves {
    edit bags = state.stock.get_or_insert(food_id, [])
    bags = shelf.into_list() + bags
  }

  Morning { state, put_back: put_back.reversed() }
}

// Returns false, and changes nothing, if the bowl stays given.
fn return_food(edit shelves: Shelves, now: Shelter, bowl: Bowl) -> Bool {
  // Food has since been sent to its foster home.
  eater = now.animals[bowl.at]
  if eater.fed_through != now.today { return false }

  menu = eater.last_menu else panic("it has been fed")
  var fronts = Stock()
  for portion in now.portions(menu, eater.kcal_per_day) {
    taken = bowl.taken.get(portion.food_id) else return false
    fronts[portion.food_id] = before_draw(
      front_of(shelves, portion.food_id),
      taken,
      portion.grams,
      now.today,
    ) else return false
  }

  for food_id, front in fronts {
    edit shelf = shelves.get_or_insert(food_id, Deque())
    for _ in 0..front_size { shelf.pop_front() }
    for bag in reverse front { shelf.push_front(bag) }
  }

  true
}

fn front_of(shelves: Shelves, food_id: FoodId) -> List<Bag> {
  shelf = shelves.get(food_id) else return []
  List.filled_by(min(shelf.size, front_size), at => shelf[at])
}

// Returns the front of a shelf with what was `taken` back in it, provided that drawing `grams` from
// that would leave the front as it is now.
fn before_draw(front: [Bag], taken: [Bag], grams: Size, today: DayNumber) -> List<Bag>? {
  var bags = copy taken
  for bag in front {
    if taken.find_where(each => each.id == bag.id) is some(at) {
      bags[at].grams += bag.grams
    } else {
      bags.push(bag)
    }
  }

  bags = stock.in_order_of_use(bags)
  var after = copy bags
  is_drawn = stock.draw(edit after, grams, today, today)
  if is_drawn and after.filter(bag => bag.grams > 0) == front { bags } else { none }
}
