# Reviews

## 2027-01-09, at 846aa6d
Two bugs were found. In the cases below, today is day 0, foods have 4,000 kcal per kg, and bags are
sealed and good for a year. A dog is ordinary and needs 400 kcal, which is 100 g, unless it says
otherwise.

### What was tried
All of it went through the server, on Postgres. Days were passed by moving the stored dates back.
- 273 generated shelters were fed from the sheets for 28 days. Half were compared with their first
  plan, and half had their order list delivered on its dates. All went as was foretold.
- About 300 runs of 50 mixed requests: shipments, recalls, corrected foods, diets, missed days and
  undoing. None failed with a 5xx, or left a gap in an animal's coming meals.
- About 12,000 small shelters were searched for needless unfed days, changes and purchases. That
  found bug 1.
- Strangers and workers on the manager's routes, repeats with an `idempotency-key`, and 10 to 30
  callers racing for one meal, bag, undo or delivery. Also fresh starts on the same database in other
  time zones, odd names, unknown fields, and dates from year 1 to 9999.
- 1,000 cats on 81,000 pouches. The sheet took 0.3 s and the order list up to 27 s. A shipment took
  13 s while eight hands were recording feedings, and nothing was refused.

### Bug 1. A restricted dog goes unfed for 12 days while there's enough food for everyone
**Input.** There's 5,500 g of A and 3,100 g of B, and three dogs:
1. Fay is on A, in a foster home.
2. Rex is on B, and is restricted to B.
3. Otto is on B.

The plan feeds all three for the 28 days: Otto starts a changeover to A today, which leaves B for
Rex. Now send Fay just what the plan gave her, by `POST /animals/1/foster/days` with `{"days": 28}`.
That leaves 2,700 g of A.

**Right answer.** Otto still starts today, and Rex has all 28 days. NOTES.md says that an ordinary
animal leaves a food early if a restricted one needs it, "provided that another food would last it
14". Nobody else needs any A within the 28 days, so it would last Otto 27 whole rations. NOTES.md
allows planned days to cost a restricted animal "when food is short", but it isn't short here.

**What it did.** Otto stays on B until day 12, and **Rex has no food on days 16 to 27**. The shopping
list, which was empty, asks for 2,300 g of B. Following the sheets for 28 days gave just that, with
1,400 g of A left over. If Fay is discharged after the shipment, the same stock feeds both dogs again.

**Also seen**
- Sending Fay 2,800 g by `/foster/bags` instead is refused with 409 `reserved`, though it leaves
  enough for both of the others.
- Rex loses the same 12 days with 10,000 g of A on the shelf, if seven fostered dogs on A each have
  40 days at home. With two such dogs and 4,000 g, and B a staple that takes 21 days, the order list
  names him as `still_short`.
- He also loses them with 2,700 g of A if, in Fay's place, there's a dog that arrived on A but is
  restricted to a food that's out of stock, and so eats no A.
- Two fostered dogs on A each have 40 days at home. There's 4,000 g of A, 1,500 g of B and 300 g of
  C. A dog on C changes to B today, and again to A on day 14. It should change once, to A, which
  would last the 28 days. It does once the fostered dogs are discharged.

### Bug 2. Replacing the first manager's token doesn't end the old one
**Input.** With `ADMIN_TOKEN` as the bearer, `POST /accounts/1/token`, as a manager would after that
token had leaked. Then `GET /order-list` with `ADMIN_TOKEN` again.

**Right answer.** README.md calls `ADMIN_TOKEN` the first manager's token, and says that this route
"ends its last one". So the second request gets 401, as it does for any other account, or else the
first is refused.

**What it did.** 201 with a new token, and then 200. The old token keeps a manager's rights, and
nothing says so.

### For the owner to decide
These were all seen, and aren't counted as bugs. Most are named in README.md or NOTES.md, but each
could hurt an animal or cost money.

**Animals that go without**
- **Odd bags are never combined.** With 150 g each of ten foods, a dog that needs 200 g has no food
  on any day.
- **Half a bowl counts as the day's food.** After 50 g of 100 g, the sheet says "already fed", and
  the other 50 g is refused as `already_fed`.
- **Equally strict diets don't make way, even when one's other food is out of stock.** There's
  2,800 g of A, 9,000 g of B and no C. Of two dogs on A, one may eat A or B, and the other A or C. The
  second is unfed for 14 days.
- **A spare can cost a meal.** With 400 g of A that's good through day 6, and 400 g of B, a dog on A
  starts its changeover at once. A ration of A spoils, and the dog is unfed from day 7.
- **Correcting a food's calories leaves sent meals counted.** After 20 days are sent, correct the food
  from 4,000 to 1,000 kcal per kg. The home has a quarter of the calories, and shows as supplied.
- **An opened tin keeps for 42 days,** as kibble does. Wet food that was opened 30 days ago is planned
  for 13 more days.

**Wrong or sudden food**
- **Nothing warns that a restricted animal ate from a bag that was then corrected** to a food that it
  may not eat. Its next sheet is as usual. Nothing lists who ate from a bag, and a discharged animal's
  handouts give 404.
- **A recall that's recorded by recounting to 0 leaves the foster home's days counted.**
- **Correcting a sent bag to a food that the dog may eat** shows it as unfed for all 28 days, and asks
  for 2,800 g, though the home has 20 days of food. That's the open question in NOTES.md.
- **Sending a bag can force an abrupt change on a restricted animal.** Its only bag of A can go to
  another dog's home, without a warning, so long as it has another approved food.

**Stock that drifts**
- **A feeding can't name its bag.** The sheet says to use bag 1, which is open. If a bag that spoils
  sooner is recorded before the feeding is, the grams come off that one, and it counts as opened. A
  later recall or correction then points at the wrong animals.
- **Some real feedings can't be recorded:** one for an animal that has since been discharged (404), or
  of a food that has since lost its approval (409). Their grams stay in stock until a recount.
- **Food can be counted twice.** Recount 1,000 g to 900 g and then record the 100 g feeding, and there's
  800 g. Send 1,000 g, record its return as a donation and undo the shipment, and there's 2,000 g.

**Buying**
- **The shopping list can be many times the shortage.** With 900 g of A, and 4,700 g of B that's good
  through day 23, a dog on A lacks 300 g. The list asks for 3,000 g of A, which with the 900 g is
  more than the dog eats in 28 days.
- **The order list can be twice what would do.** There's 700 g of A through day 25, 4,100 g of B, and
  800 g of C through day 13, with one dog on C and then one on A. C is a staple, in 100 g bags that take
  3 days. The list has 4 bags, but with 2 on order it's empty.
- **With 21 delivery days, ordering on time each day isn't always enough.** In 1 of 49 shelters that
  did so for 55 days, a dog still changed abruptly.
