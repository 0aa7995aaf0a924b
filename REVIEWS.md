# Reviews

## 2027-01-09, at 846aa6d
Two bugs were found. In the cases below, today is day 0, foods have 4,000 kcal per kg, and bags are
sealed and good for a year. A dog is ordinary and needs 400 kcal, which is 100 g, unless it says
otherwise.

### What was tried
All of it went through the server, on Postgres. Days were passed by moving the stored dates back.
- 273 generated shelters were fed from the sheets for 28 days. Half were compared with their first
  plan, and half had their order list delivered on its dates. All went as was foretold.
- About 300 runs of 50 mixed requests: shipments, recalls, corrected foods, diets, missed days and
  undoing. None failed with a 5xx, or left a gap in an animal's coming meals.
- About 12,000 small shelters were searched for needless unfed days, changes and purchases. That
  found bug 1.
- Strangers and workers on the manager's routes, repeats with an `idempotency-key`, and 10 to 30
  callers racing for one meal, bag, undo or delivery. Also fresh starts on the same database in other
  time zones, odd names, unknown fields, and dates from year 1 to 9999.
- 1,000 cats on 81,000 pouches. The sheet took 0.3 s and the order list up to 27 s. A shipment took
  13 s while eight hands were recording feedings, and nothing was refused.

### Bug 1. A restricted dog goes unfed for 12 days while there's enough food for everyone
**Input.** There's 5,500 g of A and 3,100 g of B, and three dogs:
1. Fay is on A, in a foster home.
2. Rex is on B, and is restricted to B.
3. Otto is on B.

The plan feeds all three for the 28 days: Otto starts a changeover to A today, which leaves B for
Rex. Now send Fay just what the plan gave her, by `POST /animals/1/foster/days` with `{"days": 28}`.
That leaves 2,700 g of A.

**Right answer.** Otto still starts today, and Rex has all 28 days. NOTES.md says that an ordinary
animal leaves a food early if a restricted one needs it, "provided that another food would last it
14". Nobody else needs any A within the 28 days, so it would last Otto 27 whole rations. NOTES.md
allows planned days to cost a restricted animal "when food is short", but it isn't short here.

**What it did.** Otto stays on B until day 12, and **Rex has no food on days 16 to 27**. The shopping
list, which was empty, asks for 2,300 g of B. Following the sheets for 28 days gave just that, with
1,400 g of A left over. If Fay is discharged after the shipment, the same stock feeds both dogs again.

**Also seen**
- Sending Fay 2,800 g by `/foster/bags` instead is refused with 409 `reserved`, though it leaves
  enough for both of the others.
- Rex loses the same 12 days with 10,000 g of A on the shelf, if seven fostered dogs on A each have
  40 days at home. With two such dogs and 4,000 g, and B a staple that takes 21 days, the order list
  names him as `still_short`.
- He also loses them with 2,700 g of A if, in Fay's place, there's a dog that arrived on A but is
  restricted to a food that's out of stock, and so eats no A.
- Two fostered dogs on A each have 40 days at home. There's 4,000 g of A, 1,500 g of B and 300 g of
  C. A dog on C changes to B today, and again to A on day 14. It should change once, to A, which
  would last the 28 days. It does once the fostered dogs are discharged.

### Bug 2. Replacing the first manager's token doesn't end the old one
**Input.** With `ADMIN_TOKEN` as the bearer, `POST /accounts/1/token`, as a manager would after that
token had leaked. Then `GET /order-list` with `ADMIN_TOKEN` again.

**Right answer.** README.md calls `ADMIN_TOKEN` the first manager's token, and says that this route
"ends its last one". So the second request gets 401, as it does for any other account, or else the
first is refused.

**What it did.** 201 with a new token, and then 200. The old token keeps a manager's rights, and
nothing says so.

### For the owner to decide
These were all seen, and aren't counted as bugs. Most are named in README.md or NOTES.md, but each
could hurt an animal or cost money.

**Animals that go without**
- **Odd bags are never combined.** With 150 g each of ten foods, a dog that needs 200 g has no food
  on any day.
- **Half a bowl counts as the day's food.** After 50 g of 100 g, the sheet says "already fed", and
  the other 50 g is refused as `already_fed`.
- **Equally strict diets don't make way, even when one's other food is out of stock.** There's
  2,800 g of A, 9,000 g of B and no C. Of two dogs on A, one may eat A or B, and the other A or C. The
  second is unfed for 14 days.
- **A spare can cost a meal.** With 400 g of A that's good through day 6, and 400 g of B, a dog on A
  starts its changeover at once. A ration of A spoils, and the dog is unfed from day 7.
- **Correcting a food's calories leaves sent meals counted.** After 20 days are sent, correct the food
  from 4,000 to 1,000 kcal per kg. The home has a quarter of the calories, and shows as supplied.
- **An opened tin keeps for 42 days,** as kibble does. Wet food that was opened 30 days ago is planned
  for 13 more days.

**Wrong or sudden food**
- **Nothing warns that a restricted animal ate from a bag that was then corrected** to a food that it
  may not eat. Its next sheet is as usual. Nothing lists who ate from a bag, and a discharged animal's
  handouts give 404.
- **A recall that's recorded by recounting to 0 leaves the foster home's days counted.**
- **Correcting a sent bag to a food that the dog may eat** shows it as unfed for all 28 days, and asks
  for 2,800 g, though the home has 20 days of food. That's the open question in NOTES.md.
- **Sending a bag can force an abrupt change on a restricted animal.** Its only bag of A can go to
  another dog's home, without a warning, so long as it has another approved food.

**Stock that drifts**
- **A feeding can't name its bag.** The sheet says to use bag 1, which is open. If a bag that spoils
  sooner is recorded before the feeding is, the grams come off that one, and it counts as opened. A
  later recall or correction then points at the wrong animals.
- **Some real feedings can't be recorded:** one for an animal that has since been discharged (404), or
  of a food that has since lost its approval (409). Their grams stay in stock until a recount.
- **Food can be counted twice.** Recount 1,000 g to 900 g and then record the 100 g feeding, and there's
  800 g. Send 1,000 g, record its return as a donation and undo the shipment, and there's 2,000 g.

**Buying**
- **The shopping list can be many times the shortage.** With 900 g of A, and 4,700 g of B that's good
  through day 23, a dog on A lacks 300 g. The list asks for 3,000 g of A, which with the 900 g is
  more than the dog eats in 28 days.
- **The order list can be twice what would do.** There's 700 g of A through day 25, 4,100 g of B, and
  800 g of C through day 13, with one dog on C and then one on A. C is a staple, in 100 g bags that take
  3 days. The list has 4 bags, but with 2 on order it's empty.
- **With 21 delivery days, ordering on time each day isn't always enough.** In 1 of 49 shelters that
  did so for 55 days, a dog still changed abruptly.

## 2027-01-09, second review, at fce6bfe
Three more bugs were found, and they're numbered on from the first review's. Its two weren't tried
again, since no code has changed. The cases have the same defaults as there.

### What was tried
All of it went through the server, on Postgres, and days were again passed by moving the dates back.
- 788 generated shelters were fed from the morning's sheet for 16 days. The feedings were recorded in
  a random order, and the sheet was read again before each. That found bug 4.
- About 60,000 shelters bought their shopping list, 4,300 of them with foster homes and changeovers
  under way. That found bug 5.
- Two copies of the server were killed 146 times while eight callers wrote, retrying by
  `idempotency-key`. No handout, delivery or gram was lost or counted twice.
- Reports, feedings and shipments across midnight, and a misspelled `TZ`, which is refused. Also
  contradictory diets, nulls, paging, names in other scripts, and a repeated delivery of 20,000 bags.
- With three years of feedings for 300 dogs, each request that was timed took under 0.1 s. Both lists
  were also made for 807 shelters of up to 150 dogs and 150 odd foods, and none failed.

### Bug 3. A donation of 100 g makes 2,900 g spoil, and the dog runs out 26 days sooner
**Input.** There's 3,000 g of A that's good through day 30, and 3,000 g of B. One dog's earlier food
is unknown. Its sheet has A, and following the sheets feeds it for 58 days, with a gradual change to
B. Start again, with one more bag: 100 g of A that's good through day 700.

**Right answer.** The dog still starts on A. Both foods would last the 28 days, and NOTES.md says
that among equals it's "the one that spoils first". All but 100 g of A spoils eleven months before B.

**What it did.** The dog is put on B. Following the sheets, it changes abruptly to A on day 30, and
**has no food from day 32, with 2,900 g of A spoiled.** A changeover from a third food likewise goes
to B, and to A if the small bag isn't there.

### Bug 4. The order in which a sheet's feedings are recorded can turn a gradual change abrupt
**Input.** Otto is on A, with 300 g of A and 900 g of B in stock. Follow the sheets for six days,
which finishes his changeover to B and leaves 600 g. The next morning is day 0. Record 5,000 g of A,
and admit Rex, who's on B and is restricted to B. The sheet says:

    Otto    75 g B + 25 g A  changeover day 1 of 6
    Rex     100 g B          restricted diet

Give just that. Record Rex's bowl, and then Otto's.

**Right answer.** Otto's bowl is day 1 of the change from B to A, and the other five days follow.
That's what happens if his is recorded first. SPEC.md says that a planned changeover reserves its old
food, and so does rule 2 in NOTES.md. A sheet may change during the day, but nothing has happened here
except what it asked for.

**What it did.** Otto's bowl is saved as day 6 of the old changeover, from A to B. The next sheets
give him only B for two days, and then **an abrupt change to A on day 3.** Rex gets the same three
meals either way.

**Also seen.** It doesn't need an earlier changeover. With the same 5,000 g of A and 600 g of B, admit
Otto on B, and Rex as above. Otto's changeover starts today. Record Rex's 100 g, and it's gone from the
plan: Otto has three days of B, and then an abrupt change.

### Bug 5. Buying the shopping list can still leave a restricted dog unfed
This is rare. It was seen in 7 of about 19,000 small shelters like this one, and only on the last two
of the 28 days.

**Input.** There's 2,400 g of A, 1,200 g of B, 400 g of C, and 500 g of C that's good through day 21.
There are three dogs:
1. One is on B.
2. One is on A, and is restricted to A.
3. One is on B, and is restricted to B.

`must_buy` has 2,100 g of B, 1,300 g of A and 500 g of C. Record each today as one bag, good for a
year.

**Right answer.** No dog goes unfed in the 28 days. NOTES.md says that the list is enough if each food
arrives today, in one lot.

**What it did.** **The third dog has no food on days 26 and 27,** in the plan and when the sheets are
followed. It's the same if the bought bags are good for 500 days. The list does then ask for 300 g
more of B.

**Also seen.** Buying both parts of the list can leave an abrupt change. There's 1,900 g of A, 2,300 g
of B and 800 g of C, all good through day 200. Four dogs are on B, A, B and A, and the last two are
restricted to their foods. Buy the list as one bag of each: 2,100 g of A, 1,500 g of B and 2,900 g of
C. The first dog changes abruptly on day 27, and the list is empty. It doesn't if A comes as two
bags, of 1,800 g and 300 g.

### For the owner to decide
These were all seen, aren't counted as bugs, and aren't in the first review.

**Foster homes**
- **A recall can miss the bags at foster homes.** A bag that was sent whole is empty, so
  `GET /bags?food_id=` leaves it out. Date every listed bag yesterday, and the home still shows as
  supplied for 20 days, on the recalled food.
- **Pouches that are sent one by one count for nothing.** A cat needs 223 g a day. Sending it nine
  bags of 85 g takes them all from stock, and it's still shown as unfed from today.
- **A sent bag's abrupt change isn't in the plan.** Send a dog five days of A, and then a bag of B.
  The shipment flags day 5, but `GET /plan` doesn't list that change.

**Changeovers that are cut short**
- **A slightly small bowl ends a changeover.** On day 3, give 39 g of each food in place of 50 g. That
  feeding is flagged, but the next sheet goes from half B to all B with no flag.
- **So does a day that's recorded late.** Record day 3's bowl before the forgotten day 2. The next
  sheet is again all B, with no flag, even once day 2 has been recorded.
- **Lacking a few grams drops all of the mixed days.** After day 1, with 255 g of the old food left,
  raise the dog to 480 kcal. The other days would need 270 g, so it changes abruptly that day.

**Mistakes that can't be put right**
- **A missed day with the wrong date can spoil a whole sack.** A feeding for day -45 is taken from a
  sealed bag of 20 kg that was on record then. It counts as spoiled at once, and the dog has no food.
  Undoing the feeding doesn't help, and `opened_on` can't be corrected.
- **A discharge can't be undone.** Admitting the dog again loses its place in a changeover.
- **A delivery that has already expired is accepted,** as when the year is mistyped. It closes the
  order without a warning, and each bag has to be corrected by itself.

**The printed sheet**
- **It has no species and no animal ids.** A dog food and a cat food that are both named Chicken look
  the same on it, in the bowls and among the bags. It also puts kennel A10 before A2.
