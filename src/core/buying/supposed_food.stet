// Food that's only supposed to come, on the shelves of a shelter that's being tried out. Both lists
// put it there, and no sheet, plan or shipment may.
import ../food { FoodId }
import ../shelter { Shelter }
import ../stock { Bag, BagId, SomeGrams }

// It comes sealed, with a year to its date.
const days_to_its_date = 365

// ## Ids
// Of two sealed bags with the same date, the lower id is opened first, and that can change a list.
// A made-up id also mustn't be a real bag's, even an empty one's, or a bowl from that bag would be
// put back in it. The database counts up from 1, so these are below and far above its ids.

// The shopping list's food goes ahead of the real bags.
pub const purchase_id = BagId(0)

// The order list's deliveries go behind them, and in their own order, as they'd be recorded.
pub fn delivery_id(place_in_list: Size) -> BagId { BagId((1 << 62) + place_in_list) }

// ## Lots
// A month of small pouches is too many bags to go through each day, so they're shelved in *lots*.
// A lot is one Bag that stands for as many whole bags as it can hold.

// Shelves `grams` that come today, in bags of `bag_grams`. A lot's bags all share its id.
pub fn put_on_shelf(
  edit state: Shelter,
  food_id: FoodId,
  id: BagId,
  grams: Size,
  bag_grams: SomeGrams = stock.max_bag_grams,
) {
  edit bags = state.stock.get_or_insert(food_id, [])
  var left = grams
  while left > 0 {
    in_lot = min(left, stock.max_bag_grams / bag_grams * bag_grams)
    bags.push(Bag { id, grams: in_lot, expires_on: state.today + days_to_its_date })
    left -= in_lot
  }

  bags = stock.in_order_of_use(bags)
}

// Taking from a lot opens all of it, but only the bag that was taken from is really open.
pub fn reseal(edit state: Shelter, food_id: FoodId, id: BagId, bag_grams: SomeGrams) {
  edit bags = state.stock[food_id]
  at = bags.find_where(bag => bag.id == id and bag.opened_on is not none and bag.grams >= bag_grams)
    else return

  lot = copy bags[at]
  bags[at].grams = lot.grams % bag_grams
  bags.insert(at + 1, Bag { ..lot, grams: lot.grams - bags[at].grams, opened_on: none })
}
