import ./samples { bag }

fn ledger_of(bags: [stock.Bag]) -> Ledger { Ledger.new(Map.of_pairs([(FoodId(1), copy bags)]), 0) }

fn need(first_day: Size, grams: [Int]) -> Need {
  Need { food_id: FoodId(1), first_day, grams: copy grams }
}

test "food that's held for a later day can't be eaten today, until it's released" {
  var ledger = ledger_of([bag(1, 100, 1), bag(2, 100)])
  expect ledger.try_hold(need(5, [100]))
  expect ledger.covers(need(0, [50, 50])) and not ledger.covers(need(0, [101]))
  expect not ledger.covers(need(2, [1]))

  ledger.release(need(5, [100]))
  expect ledger.covers(need(0, [200]))
}

test "a swap that doesn't fit leaves the first need held" {
  var ledger = ledger_of([bag(1, 300)])
  ledger.hold(need(0, [200]))
  expect not ledger.try_swap(need(0, [200]), need(0, [301]))
  expect ledger.covers(need(0, [100])) and not ledger.covers(need(0, [101]))
  expect ledger.try_swap(need(0, [200]), need(0, [300])) and not ledger.covers(need(0, [1]))
}

test "an expired food, or one that was never donated, covers nothing" {
  expect not ledger_of([bag(1, 100, -1)]).covers(need(0, [1]))
  expect ledger_of([]).days_covered(FoodId(2), 0, 28, _ => 1) == 0
}

type Small = Int where 0 <= it <= 9
type Ration = Int where 1 <= it <= 4

test "a need is covered exactly when it can be drawn from the bags, day by day" (
  donated: List<(Small, Small)>,
  first_day: Small,
  ration: Ration,
) {
  var bags = stock.in_order_of_use(donated.map(((grams, expires_on)) => bag(1, grams, expires_on)))
  ledger = ledger_of(bags)
  var days = 0
  while stock.draw(edit bags, ration, first_day + days, 0) { days += 1 }

  expect ledger.days_covered(FoodId(1), first_day, 28, _ => ration) == days
  expect days == 0 or ledger.covers(need(first_day, List.filled(days, Int(ration))))
  expect not ledger.covers(need(first_day, List.filled(days + 1, Int(ration))))
}
