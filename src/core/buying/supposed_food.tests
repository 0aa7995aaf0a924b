import ../samples { bag, shelter_with }

test "among bags of one date, a purchase is used first and deliveries last, in their order" {
  var state = shelter_with([(1, bag(1, 30, 365)), (1, bag(2, 60, 366))], [])
  for (id, grams) in [(delivery_id(1), 50), (delivery_id(0), 40), (purchase_id, 20)] {
    put_on_shelf(edit state, FoodId(1), id, grams)
  }

  expect state.stock[FoodId(1)].map(each => each.grams) == [20, 30, 40, 50, 60]
}

test "a lot has whole bags, and only the one that's taken from stays open" {
  var state = shelter_with([], [])
  put_on_shelf(edit state, FoodId(1), delivery_id(0), 1_200_000, bag_grams: 400_000)
  expect state.stock[FoodId(1)].map(each => each.grams) == [800_000, 400_000]

  expect stock.draw(edit state.stock[FoodId(1)], 100, 0, 0)
  reseal(edit state, FoodId(1), delivery_id(0), 400_000)
  expect state.stock[FoodId(1)].map(each => (each.grams, each.opened_on is none))
    == [(399_900, false), (400_000, true), (400_000, true)]
}
