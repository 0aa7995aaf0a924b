// The shelter as it would be if today's bowls were still to be given.
import time { DayNumber }
import ./shelter { Bowl, Shelter }
import ./stock { Bag, Stock }

// `unfed` has the places of the animals whose bowls were put back, in the order of recording.
pub data Morning { state: Shelter, unfed: List<Size> }

// Puts back each of these bowls if serving its menu would leave the stock just as it is now. So one
// stays given if it wasn't weighed exactly, or if other bags would now be used for it.
pub fn before(now: Shelter, bowls: [Bowl]) -> Morning {
  var state = Shelter { ..now, bowls: [] }, unfed = List<Size>()

  // The bags that are used next go last, where they're quick to replace.
  for _, edit bags in state.stock {
    bags.retain(bag => bag.good_grams(now.today) > 0)
    bags.reverse()
  }

  for bowl in reverse bowls {
    if put_back(edit state, bowl) { unfed.push(bowl.at) }
  }

  for _, edit bags in state.stock { bags.reverse() }
  Morning { state, unfed: unfed.reversed() }
}

// Returns false, and changes nothing, if the bowl stays given.
fn put_back(edit state: Shelter, bowl: Bowl) -> Bool {
  // Food has since been sent to its foster home.
  eater = state.animals[bowl.at]
  if eater.fed_through != state.today { return false }

  menu = eater.last_menu else panic("it has been fed")
  var restored = Stock()
  for portion in state.portions(menu, eater.kcal_per_day) {
    taken = bowl.taken.get(portion.food_id) else return false
    next = (state.stock.get(portion.food_id) else []).last_items(2).reversed()
    restored[portion.food_id] =
      before_draw(next, taken, portion.grams, state.today) else return false
  }

  for food_id, first in restored {
    edit bags = state.stock.get_or_insert(food_id, [])
    bags.truncate(max(bags.size - 2, 0))
    bags += first.reversed()
  }

  state.animals[bowl.at].last_menu = bowl.menu_before
  state.animals[bowl.at].fed_through = none
  true
}

// `next` has the two bags that are now first in order of use: any that the draw left food in, and
// the one behind it. Returns them with what was `taken`, if drawing `grams` would leave `next`.
fn before_draw(next: [Bag], taken: [Bag], grams: Size, today: DayNumber) -> List<Bag>? {
  var bags = copy taken
  for bag in next {
    if taken.find_where(each => each.id == bag.id) is some(at) {
      bags[at].grams += bag.grams
    } else {
      bags.push(bag)
    }
  }

  bags = stock.in_order_of_use(bags)
  var after = copy bags
  is_drawn = stock.draw(edit after, grams, today, today)
  if is_drawn and after.filter(bag => bag.grams > 0) == next { bags } else { none }
}
