# Donated Food, Steady Diets

An HTTP service on Postgres that assigns an animal shelter's donated food, so that each animal stays
on one food, with enough left for a gradual change. Staff record donations, opened bags, feedings
and food for foster homes. From those records it works out today's feeding sheet, a four-week plan,
the staples to order and a wish list for donors. NOTES.md has the rules that it goes by.

## Running it
`stet build` writes the server to tmp/main. It needs Postgres 14 or later, in DATABASE_URL, and makes
its own tables. To try it out, kit/bin/with-database starts a database for it.

    export ADMIN_TOKEN=$(openssl rand -hex 16)   # the first manager's token
    export TZ=Europe/London                      # the shelter's time zone
    kit/bin/with-database tmp/main &             # listens on 127.0.0.1:8080, or HOST and PORT

Once it's ready:

    api() { path=$1; shift; curl -s "127.0.0.1:8080$path" -H "Authorization: Bearer $ADMIN_TOKEN" "$@"; }
    api /foods --json '{"name": "Lamb Kibble", "species": "dog", "kcal_per_kg": 4000}'
    api /foods --json '{"name": "Chicken Bites", "species": "dog", "kcal_per_kg": 3500}'
    api /bags --json '{"food_id": 1, "grams": 700, "expires_on": "2035-01-01"}'
    api /bags --json '{"food_id": 2, "grams": 4000, "expires_on": "2035-01-01"}'
    api /animals --json '{"name": "Rex", "species": "dog", "kcal_per_day": 800, "kennel": "A1",
      "diet": {"type": "ordinary"}, "arrival_food_id": 1}'
    api /sheet.txt
    api /animals/1/feedings --json '{"portions": [{"food_id": 1, "grams": 150}, {"food_id": 2, "grams": 58}]}'
    api /shopping-list

Rex's kibble is nearly gone, so the sheet starts his changeover:

         Kennel  Animal  Food                                    Notes
    [ ]  A1      Rex     150 g Lamb Kibble + 58 g Chicken Bites  changeover day 1 of 6

## The API
Each route but `/healthz` needs a bearer token, and those marked * need a manager's. A field with `?`
may be left out. Lists take `after` and `limit`. To retry a write safely, send an `idempotency-key`
header.

| Route | Body | What it does |
|-|-|-|
| `POST /accounts` * | `name`, `role` (`worker` or `manager`) | Adds an account |
| `POST /accounts/:id/token` * | | Gives it a token, and ends its last one. For account 1, it's refused with 409 `admin_token` |
| `POST /foods`, `GET /foods` | `name`, `species`, `kcal_per_kg`, `is_prescription?` | Adds or lists kinds of food |
| `PATCH /foods/:id` * | `name?`, `kcal_per_kg?` | Corrects a food |
| `PUT`, `DELETE /foods/:id/staple` * | `bag_grams`, `price`, `delivery_days` | Makes it a staple, or ends that. A food shows these as its `staple` |
| `POST /bags` | `food_id`, `grams`, `expires_on`, `opened_on?`, `donor?` | Records a donation or a purchase |
| `GET /bags`, `GET /bags/:id` | | Lists bags with food left, and empty ones that a foster home's meals still count on. `?food_id=` picks one food's |
| `POST /bags/:id/open` | | Records that a bag was opened today |
| `PATCH /bags/:id` | `food_id?`, `grams_left?`, `expires_on?` | Recounts a bag, writes it off with 0, or corrects its food or date |
| `POST /animals` | `name`, `species`, `kcal_per_day`, `diet`, `kennel?`, `arrival_food_id?` | Admits an animal |
| `GET /animals`, `GET /animals/:id` | | Shows those in the shelter's care |
| `PATCH /animals/:id` | `name?`, `kcal_per_day?`, `kennel?` | Changes its details |
| `PUT /animals/:id/diet` * | `diet` | Changes its diet |
| `DELETE /animals/:id` | | Records that it has left |
| `POST /animals/:id/feedings` | `portions`, `day?` | Records all that it was given on one day |
| `PUT`, `DELETE /animals/:id/foster` | `home` | Moves it to a foster home, or back |
| `POST /animals/:id/foster/days` | `days` | Sends its next planned days, and says what to pack |
| `POST /animals/:id/foster/bags` | `bag_id`, `grams?` | Sends a bag, or part of one |
| `GET /animals/:id/handouts` | | Lists its feedings and shipments |
| `DELETE /handouts/:id` | | Undoes one that was a mistake |
| `GET /sheet`, `GET /sheet.txt` | | Today's bowls, the bags to use, and when foster homes need food |
| `GET /plan` | | Coming changes and unfed days, and who will eat how much of each food |
| `GET /animals/:id/plan` | | One animal's meals, day by day |
| `POST /orders` * | `food_id`, `bags`, `due_on?` | Records an order for a staple |
| `GET /orders` | | Lists those with bags to come, and says which are `overdue` |
| `PATCH`, `DELETE /orders/:id` * | `due_on` | Moves an order, or cancels what's still to come |
| `POST /orders/:id/deliveries` | `bags`, `expires_on` | Puts that many sealed bags in stock, and gives their ids |
| `GET /order-list` * | | The staples to order and by when, the overdue orders, and who is `still_short` |
| `GET /shopping-list` * | | The grams of each food that are lacking, for donors, and what would make abrupt changes gradual |

A `diet` is `{"type": "ordinary"}` or `{"type": "restricted", "approved_food_ids": [1, 2]}`.

Prices and costs are in whole cents, and a `price` is for one bag.

## For the manager
- **To replace the first manager's token, change `ADMIN_TOKEN` and restart** every copy of the server.
  It's the only token of account 1, and no request can replace it. Any other account keeps its token,
  even one that was added with the old `ADMIN_TOKEN`.
- **Buy from the order list.** It has whole bags of your staples, each with the last day to order
  it. Record what you order, so that it isn't asked for again.
- **The shopping list is the wish list for donors.** It has the brands that the animals are on, in
  grams. Like the sheets and plans, it ignores staples and orders, so it shows a shortage until the
  food is delivered.
- **Give each staple generous delivery days.** `order_by` leaves no slack for a late van, or for a
  changeover's spare.
- Give an overdue order a new date, or cancel it. Until then the list asks for its food again.
- An animal that's `still_short` can't be helped by ordering more. It needs food sooner than a
  staple can come, or has none that it may eat, as `has_suitable_staple` says. `short_from` is the
  first day that it's unfed or changes abruptly.

## For staff
- **Record feedings before you recount a bag.** A feeding that's recorded afterwards is still
  deducted, so its food would come off twice.
- **If a bag was recorded as the wrong food, correct its `food_id`.** It keeps its id and label. But
  recorded feedings don't change, so **an animal that ate from it is still taken to be on the wrong
  food.** Its next sheet may flag a change that isn't one, or miss one that is. Check who ate from
  the bag, above all on a restricted diet.
- Correcting a bag's food also stops counting the meals still to come that were sent from it to
  foster homes, and the sheet shows when those homes need food. **Tell them,** since the animal may
  not be allowed what they have. If the shipment never left, undo it and send it again.
- **A small short-dated bag can draw animals onto its food.** Among foods that would last as long, the
  plan picks the one whose next good bag spoils first, however little is in it. An opened bag counts
  by its six weeks.
- **Record a delivery against its order,** and not as a donation too, or it's counted twice.
- We can't know which bag a foster home uses first. So when one bag of a shipment turns out to spoil
  sooner, the home's supply ends at the first meal of that food after the new date, even if other
  bags were sent with it.

## Recalling a food
1. List its bags with `GET /bags?food_id=`, through every page. One with 0 g left may be at a foster
   home.
2. Date each one yesterday, with `PATCH /bags/:id` and `expires_on`. That also stops counting what
   was sent from it to foster homes, **which a recount to 0 doesn't.** Do so before you write it off.
3. Read the new sheet, which shows when each foster home now needs food. **Tell those homes** to stop
   feeding it, and send them something else.

Those steps can't find:
- **Food at a foster home that no meal counts on,** once its bag is empty here. That's so if it was
  less than a ration, is left over after its last day, or stopped counting for another reason, such
  as a new diet. `GET /animals/:id/handouts` has the bags that each animal was sent, and
  `GET /bags/:id` shows any bag.
- Food that went with an animal that has been discharged.
- Which animals have already eaten it. Each one's handouts show that.
- A bag that was never recorded, or was recorded as another food.
- Food that enters the stock later, by a delivery or a donation. Undoing a handout or recounting can
  also refill an empty bag that wasn't listed, so list the food again after either.

## How far it can be trusted
The proofs are about the calculations. Loading the records from the database, saving them and writing
the sheets and replies are only tested. They also take the records to be right, so they can't help
with a bag that was recorded as the wrong food.

**Proved**
- A planned meal has the day's calories, in the right shares, with less than a gram too much of each
  food. No day of a changeover moves the new food's share by more than a quarter.
- An animal may eat just its own species' food: the approved foods if its diet is restricted, and
  otherwise any that isn't a prescription.
- Taking a portion from a food's bags takes exactly its grams, never from an expired bag, and opens
  each bag that it takes from. It takes nothing just when there's too little. That the bag which
  spoils first goes first is only tested.
- The meals that are packed for a foster home are full meals that the animal may eat, one a day from
  the first day that it has none for. Their flags are only tested, and so is keeping back the food
  that other animals need.
- Sending a bag, or part of one, takes just those grams from just that bag. It counts for no more
  meals than they make, and for none after the bag has spoiled. That it counts for all that it could
  is only tested, and so is the six-week limit on a bag that's sent sealed.
- Sending planned days packs as many days as were asked for, or is refused. It's only tested that
  they're the plan's meals, that the right grams leave the stock, and that the food keeps until its day.

**Checked on every plan,** by src/core/plan.stet. It's proved that no plan can be made without
passing the checks, and that one which passes has all of the following. The planner itself isn't
proved. A plan that broke one of these rules would fail the request, but a poor plan wouldn't: **the
checks don't show that an unfed day or an abrupt change was needed.** That's only tested.
- An animal on a restricted diet is assigned only approved food. No animal is assigned another
  species' food, or a prescription that isn't its own.
- A planned changeover has all of its remaining mixed days, and just the other changes are flagged
  as abrupt. So with no flag, no food's share moves by more than a quarter from an animal's last
  meal. A recorded meal is taken to be one food or one day of a changeover, whatever else was in the
  bowl.
- Each day's grams can be taken from bags that are good on that day, counting the six weeks of those
  that the plan opens. So for each food and day, the grams planned from that day on are no more than
  are unexpired on it.
- On each of the 28 days an animal has a full meal or is shown as unfed, apart from the days up to
  its latest recorded or sent meal. Those count as fed, however little was given. That none of them
  is missing its meal is only tested.

**Checked on every order list,** by src/core/buying/order_list.stet, which simulates the 28 days. It's
proved that no list is returned unless that simulation shows the following. The simulation itself is
only tested, and so are how much counts as plenty and which orders it's given. So is all else on the
list: that it doesn't order too much or too soon, that each line has a staple's real terms, and the
costs.
- Whether it's ordered today or on its dates, no animal has more unfed days or abrupt changes than
  with plenty of every staple.
- `still_short` names just the animals that would be short with it all ordered today, each with its
  first such day.

**Checked by the compiler,** in package.stet
- Only the routes for orders and the order list can read orders, so no sheet, plan or shipment
  counts on them.

**Checked whenever a bag is sent,** by src/core/shipment.stet. The check itself is only tested.
- No other animal on a restricted diet has more unfed days in the plan afterwards than before. It can
  still be left with an abrupt change, and sending planned days has no such check.

**Checked by the database at each commit**
- An animal has at most one meal for a day, and no bag goes below zero.
- An order has put just as many bags in stock as it has delivered, and no more than were ordered.
- When a meal is saved for an animal on a restricted diet, it has only approved food.
- A new restricted diet leaves no unapproved meal at a foster home for a day after tomorrow, in UTC.
  Withdrawing the nearer ones, and keeping prescriptions from ordinary animals' saved meals, are
  only tested.

**Only tested**
- On generated shelters: that the planner passes its checks, leaves nobody unfed while a ration is
  free or goes to an animal behind it in line, changes a food only when it won't stretch, and makes
  no abrupt change when there's enough for gradual ones and a plentiful food to go to. With a tenth
  more, scoops that are 5% off cause none either. A restricted animal makes way for stricter diets
  as an ordinary one does. A newcomer gets the food that lasts longest, and among equals the one
  that spoils first. An animal that needs nothing from the shelves changes nobody's plan.
- Also on those: that buying the shopping list ends every shortage, apart from abrupt changes in a
  shelter that lacked only its changeovers' spares. What must be bought is exact when no animal has
  a choice of food, and within a tenth of the total shortage of 200 mixed shelters. One shelter's
  list can still be many times its shortage, since bought food draws other animals onto it. There
  it's only held to twice what all who may eat a food could get through. Rarely, buying it still
  leaves an animal short on the last days, as in bug 5 of REVIEWS.md.
- On generated days of work, through the routes and beside a plain model (src/scenes/model.tests): that
  each gram leaves the stock once and comes back at most once, that sent meals stop counting when
  their bag spoils sooner or turns out to be another food, and which requests are refused. So too
  that correcting a bag's food moves just its grams to the right food's stock, that a refused
  correction changes nothing, and that dating a food's listed bags yesterday leaves no meal to come
  with that food.
- On generated shelters, beside a plainer simulation: that the order list is enough, and wouldn't be
  with a bag fewer or a day later on any line. NOTES.md has a rare exception about the day. More
  food can draw animals onto it, so several bags fewer are sometimes enough where one fewer isn't.
  That's so in up to a tenth of those shelters, and can be half of the cost or more.
- On generated shelters, alone and through the routes: that a bowl from the sheet counts as the sheet
  said, and changes no other planned meal, in any order and after other entries. NOTES.md has an
  exception for a large shelter that has strayed from its sheet.
- On generated requests: that just the latest token of each account works.
- On generated bowls: which food or mixed day a feeding counts as, and whether it's flagged.
- On examples: the reports, which staple is preferred, and writes that race or crash.

With 1,000 animals and 3,000 bags, the sheet takes up to 0.5 s and the shopping list up to 6 s.
Sending a bag takes two plans, so about twice as long as the sheet.
If every animal is restricted, to up to 150 foods each, the shopping list takes 11 s.

With ten staples, the order list takes about 0.2 s for 100 animals, and 1 to 7 s for 1,000. If food
is short and every animal is restricted, to up to 150 foods each, that's 3 s and a minute. It's
slower for tiny bags, and several times slower when it has to try other staples. It gives up after
10 minutes. While the day's feedings are being recorded, either list can take two or three times as
long if food is short.
