import ./samples { bag }

test "a bag is good through its printed date, and for six weeks once it's open" {
  expect bag(1, 500, 10).good_grams(10) == 500 and bag(1, 500, 10).good_grams(11) == 0
  expect Bag { ..bag(1, 500, 100), opened_on: 5 }.last_good_day() == 47
  expect Bag { ..bag(1, 500, 20), opened_on: 5 }.last_good_day() == 20
}

test "the bag that spoils first is used first, and an open one wins a tie" {
  open = Bag { ..bag(3, 500, 30), opened_on: 0 }
  ordered = in_order_of_use([bag(1, 500, 90), bag(2, 500, 30), open, bag(4, 500, 20)])
  expect ordered.map(each => Int(each.id)) == [4, 3, 2, 1]
}

test "a draw skips expired bags, empties one and opens the next" {
  var bags: List<Bag> = [bag(1, 500, 9), bag(2, 60, 10), bag(3, 500), bag(4, 500)]
  expect draw(edit bags, 100, 10, 10)
  expect bags.map(each => each.grams) == [500, 0, 460, 500]
  expect bags[2].opened_on == 10 and bags[3].opened_on is none

  expect not draw(edit bags, 961, 11, 11)
  expect draw(edit bags, 960, 11, 11) and bags[2].opened_on == 10
}
