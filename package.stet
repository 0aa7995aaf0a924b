stet 55 sha384:26ddffcae810c9e652173bd82c143449b901fbec22662ef3d37be99e9c436ea6b13803723d2f2c6d0cbd96cded67af8a

// All that this program may access. If its code needs more, stet check says what to add.
limits src/main.stet
  may listen on ($HOST or 127.0.0.1):($PORT or 8080)
  may connect to $DATABASE_URL
  may read /etc/localtime, /usr/share/zoneinfo

  // One file says which rows a statement can reach. Plain SQL can reach any.
  only src/access may use server/tables
  nobody may use db.unchecked

  // The planner's proposals only get out as a Plan, which has been checked.
  only src/core/morning may use src/core/planner.plan_day
  only src/core/forecast may use src/core/morning.todays_sheet
  only src/core/plan may use src/core/forecast.simulate_days

  // A trial counts on food that hasn't come, so it only gives out tallies, and never meals.
  only src/core/buying/trial may use src/core/forecast.follow_sheet
  only src/core/buying/order_list may use src/core/buying/order_search.propose

  // No sheet, plan or shipment can count on food that's only on order.
  only src/core/buying/ may use src/core/buying/supposed_food.put_on_shelf
  only src/routes/orders may use src/access.orders
  only src/routes/order_list may use src/routes/orders.all_open

  // Every route but the health check needs a token.
  nobody may use http.Anyone.admit, http.IfSignedIn.admit
