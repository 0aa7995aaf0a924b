# Donated Food, Steady Diets

Animal shelters are given odd bags of many different pet foods, and a sudden change of food upsets an
animal's stomach. This service shares out those donations so that each animal stays on one food, and
starts a gradual *changeover* to another while there's still enough of the old one to mix in.

Staff record donations, opened bags, feedings and food that's sent to foster homes. From those
records the service works out today's feeding sheet and a plan for 28 days. It also gives the manager
two lists: an *order list* of the *staples* that the shelter buys, and a *shopping list* for donors.

It's an HTTP service that keeps its data in Postgres. NOTES.md has the finer rules that it goes by,
and AGENTS.md says where things are in the code.

## Running it
The server needs Postgres 14 or later, named by `DATABASE_URL`, and makes its own tables. It listens
on 127.0.0.1:8080, unless you set `HOST` or `PORT`. To try it out, leave `DATABASE_URL` unset, and
kit/bin/with-database will start an empty database for it:

    stet build
    export ADMIN_TOKEN=$(openssl rand -hex 16)   # the first manager's token
    export TZ=Europe/London                      # the shelter's time zone
    DATA=$(mktemp -d) kit/bin/with-database tmp/main 2> tmp/server.log &
    until curl -sf -o /dev/null 127.0.0.1:8080/healthz; do sleep 1; done

Record two foods, a bag of each and a dog. Each request prints what it saved, as one line of JSON.

    api() {
      route=$1; shift
      curl -sS -w '\n' "127.0.0.1:8080$route" -H "Authorization: Bearer $ADMIN_TOKEN" "$@"
    }
    api /foods --json '{"name": "Lamb Kibble", "species": "dog", "kcal_per_kg": 4000}'
    api /foods --json '{"name": "Chicken Bites", "species": "dog", "kcal_per_kg": 3500}'
    api /bags --json '{"food_id": 1, "grams": 700, "expires_on": "2035-01-01"}'
    api /bags --json '{"food_id": 2, "grams": 4000, "expires_on": "2035-01-01"}'
    api /animals --json '{"name": "Rex", "species": "dog", "kcal_per_day": 800, "kennel": "A1",
      "diet": {"type": "ordinary"}, "arrival_food_id": 1}'

Now print the feeding sheet:

    api /sheet.txt

Rex's kibble is nearly gone, so the sheet starts his changeover. Yours will have today's date.

```text
Feeding sheet for 2027-01-09

     Kennel  Animal  Food                                    Notes
[ ]  A1      Rex     150 g Lamb Kibble + 58 g Chicken Bites  changeover day 1 of 6

Bag  Food            Take
1    Lamb Kibble    150 g  open it
2    Chicken Bites   58 g  open it
```

Record what he was given, and then ask what the shelter lacks:

    api /animals/1/feedings --json '{"portions": [{"food_id": 1, "grams": 150}, {"food_id": 2, "grams": 58}]}'
    api /shopping-list

The first reply is the feeding. The second says how much more he needs to get through the 28 days:

```text
{"through":"2027-02-05","must_buy":[{"food_id":2,"name":"Chicken Bites","species":"dog","grams":1832,"kcal":6412,"short_from":"2027-01-29","animal_ids":[1]}],"for_gradual_changes":[],"animals_without_food":[]}
```

The server's log is in tmp/server.log. Stop it with `kill $!`.

## The API
Each route but `/healthz` needs a bearer token, and those marked * need a manager's. A field with `?`
may be left out. Lists take `after` and `limit`. To retry a write safely, send an `idempotency-key`
header.

| Route | Body | What it does |
|-|-|-|
| `POST /accounts` * | `name`, `role` (`worker` or `manager`) | Adds an account |
| `POST /accounts/:id/token` * | | Gives it a token, and ends its last one. For account 1, it's refused with 409 `admin_token` |
| `POST /foods`, `GET /foods` | `name`, `species`, `kcal_per_kg`, `is_prescription?` | Adds or lists kinds of food |
| `PATCH /foods/:id` * | `name?`, `kcal_per_kg?` | Corrects a food |
| `PUT`, `DELETE /foods/:id/staple` * | `bag_grams`, `price`, `delivery_days` | Makes it a staple, or ends that. A food shows these as its `staple` |
| `POST /bags` | `food_id`, `grams`, `expires_on`, `opened_on?`, `donor?` | Records a donation or a purchase |
| `GET /bags`, `GET /bags/:id` | | Lists bags with food left, and empty ones that a foster home's meals still count on. `?food_id=` picks one food's |
| `POST /bags/:id/open` | | Records that a bag was opened today |
| `PATCH /bags/:id` | `food_id?`, `grams_left?`, `expires_on?` | Recounts a bag, writes it off with 0, or corrects its food or date |
| `POST /animals` | `name`, `species`, `kcal_per_day`, `diet`, `kennel?`, `arrival_food_id?` | Admits an animal, on any diet. Its calories are entered, and not worked out from its weight |
| `GET /animals`, `GET /animals/:id` | | Shows those in the shelter's care |
| `PATCH /animals/:id` | `name?`, `kcal_per_day?`, `kennel?` | Changes its details |
| `PUT /animals/:id/diet` * | `diet` | Changes its diet |
| `DELETE /animals/:id` | | Records that it has left |
| `POST /animals/:id/feedings` | `portions`, `day?` | Records all that it was given on one day |
| `PUT`, `DELETE /animals/:id/foster` | `home` | Moves it to a foster home, or back |
| `POST /animals/:id/foster/days` | `days` | Sends its next planned days, and says what to pack |
| `POST /animals/:id/foster/bags` | `bag_id`, `grams?` | Sends a bag, or part of one |
| `GET /animals/:id/handouts` | | Lists its feedings and shipments |
| `DELETE /handouts/:id` | | Undoes one that was a mistake |
| `GET /sheet`, `GET /sheet.txt` | | Today's bowls, the bags to use, and when foster homes need food |
| `GET /plan` | | Coming changes and unfed days, and who will eat how much of each food |
| `GET /animals/:id/plan` | | One animal's meals, day by day |
| `POST /orders` * | `food_id`, `bags`, `due_on?` | Records an order for a staple |
| `GET /orders` | | Lists those with bags to come, and says which are `overdue` |
| `PATCH`, `DELETE /orders/:id` * | `due_on` | Moves an order, or cancels what's still to come |
| `POST /orders/:id/deliveries` | `bags`, `expires_on` | Puts that many sealed bags in stock, and gives their ids |
| `GET /order-list` * | | The staples to order and by when, the overdue orders, and who is `still_short` |
| `GET /shopping-list` * | | The grams of each food that are lacking, for donors, and what would make abrupt changes gradual |

A `diet` is `{"type": "ordinary"}` or `{"type": "restricted", "approved_food_ids": [1, 2]}`.

Prices and costs are in whole cents, and a `price` is for one bag.

## For the manager
- **To replace the first manager's token, change `ADMIN_TOKEN` and restart** every copy of the server.
  It's the only token of account 1, and no request can replace it. Any other account keeps its token,
  even one that was added with the old `ADMIN_TOKEN`.
- **Buy from the order list.** It has whole bags of your staples, each with the last day to order
  it. Record what you order, so that it isn't asked for again.
- **The shopping list is the wish list for donors.** It has the brands that the animals are on, in
  grams. Like the sheets and plans, it ignores staples and orders, so it shows a shortage until the
  food is delivered.
- **Give each staple generous delivery days.** `order_by` leaves no slack for a late van, or for a
  changeover's spare.
- Give an overdue order a new date, or cancel it. Until then the list asks for its food again.
- An animal that's `still_short` can't be helped by ordering more. It needs food sooner than a
  staple can come, or has none that it may eat, as `has_suitable_staple` says. `short_from` is the
  first day that it's unfed or changes abruptly.

## For staff
- **Record feedings before you recount a bag.** A feeding that's recorded afterwards is still
  deducted, so its food would come off twice.
- **If a bag was recorded as the wrong food, correct its `food_id`.** It keeps its id and label. But
  recorded feedings don't change, so **an animal that ate from it is still taken to be on the wrong
  food.** Its next sheet may flag a change that isn't one, or miss one that is. Check who ate from
  the bag, above all on a restricted diet.
- Correcting a bag's food also stops counting the meals still to come that were sent from it to
  foster homes, and the sheet shows when those homes need food. **Tell them,** since the animal may
  not be allowed what they have. If the shipment never left, undo it and send it again.
- **A small short-dated bag can draw animals onto its food.** Among foods that would last as long, the
  plan picks the one whose next good bag spoils first, however little is in it. An opened bag counts
  by its six weeks.
- **Record a delivery against its order,** and not as a donation too, or it's counted twice.
- We can't know which bag a foster home uses first. So when one bag of a shipment turns out to spoil
  sooner, the home's supply ends at the first meal of that food after the new date, even if other
  bags were sent with it.

## Recalling a food
1. List its bags with `GET /bags?food_id=`, through every page. One with 0 g left may be at a foster
   home.
2. Date each one yesterday, with `PATCH /bags/:id` and `expires_on`. That also stops counting what
   was sent from it to foster homes, **which a recount to 0 doesn't.** Do so before you write it off.
3. Read the new sheet, which shows when each foster home now needs food. **Tell those homes** to stop
   feeding it, and send them something else.

Those steps can't find:
- **Food at a foster home that no meal counts on,** once its bag is empty here. That's so if it was
  less than a ration, is left over after its last day, or stopped counting for another reason, such
  as a new diet. `GET /animals/:id/handouts` has the bags that each animal was sent, and
  `GET /bags/:id` shows any bag.
- Food that went with an animal that has been discharged.
- Which animals have already eaten it. Each one's handouts show that.
- A bag that was never recorded, or was recorded as another food.
- Food that enters the stock later, by a delivery or a donation. Undoing a handout or recounting can
  also refill an empty bag that wasn't listed, so list the food again after either.

## Known limits
- Rarely, buying the shopping list leaves an animal short on the last days, so read it again
  afterwards.
- Either list can ask for much more than would do, because bought food draws other animals onto it.
  The shopping list can be many times the shortage. In up to a tenth of the shelters that were tried,
  the order list would have been enough with several bags fewer, sometimes at half the cost or less.
- A bowl that's even a gram off the sheet can change the rest of that sheet.
- Half a bowl counts as the day's food. A small bowl, or days that are recorded out of order, can end
  a changeover with no flag on the next sheet.
- Odd bags of different foods are never combined to make a ration. Pouches that hold less than a
  ration count for nothing when they're sent to a foster home one by one.
- Correcting a food's calories leaves the meals that were sent to foster homes counted.
- Sending a bag to a foster home can force an abrupt change on a restricted animal. When food is
  short, sending planned days can even cost it meals.
- A discharge can't be undone, and a bag's `opened_on` can't be corrected.

## What is proved, and what is only tested
The proofs are about the calculations, and take the records to be right. Loading the records, saving
them and writing the replies are only tested. `stet prove` checks the proofs, and
`stet test --scripts` runs the tests.

### Proved
- An animal may eat only its own species' food. If its diet is restricted, it may eat just the
  approved foods, and otherwise it may eat any that isn't a prescription.
- A planned meal has the day's calories in the right shares, with less than a gram too much of each
  food. No day of a changeover moves the new food's share by more than a quarter.
- Taking a portion from a food's bags takes exactly its grams, never from an expired bag, and opens
  each bag that it takes from. It's refused just when there's too little.
- A foster home is sent full meals that the animal may eat, one a day from the first day that it has
  none for. A request for planned days gets as many as it asked for, or is refused.
- Sending a bag, or part of one, takes just those grams from just that bag. It counts for no more
  meals than they make, and for none after the bag has spoiled.

### Checked every time, by a check that's proved
The planner itself isn't proved. But every plan has to pass the checks in src/core/plan.stet, or the
request fails, and it's proved that a plan which passes keeps these rules:
- No animal is assigned a food that it may not eat.
- A planned changeover has all of its remaining mixed days, and every other change of food is flagged
  as abrupt. So without a flag, no food's share moves by more than a quarter from the last meal. A
  recorded meal is taken to be one food or one day of a changeover, whatever else was in the bowl.
- Each day's grams can be taken from bags that are good on that day, even once the plan has opened
  them. So the planned grams never exceed the unexpired grams on hand.
- On each of the 28 days, an animal has a full meal or is shown as unfed. The days up to its latest
  recorded or sent meal are left out, since those count as fed.

Every order list is likewise checked against a simulation of the 28 days, in
src/core/buying/order_list.stet. It's proved that a list is only returned if the simulation shows
these two things:
- Whether the list is ordered today or on its dates, no animal has more unfed days or abrupt changes
  than it would with plenty of every staple.
- `still_short` names just the animals that would be short with it all ordered today, each with its
  first such day.

### Checked every time, without a proof
- The compiler lets only the routes for orders and the order list read orders, so no sheet, plan or
  shipment counts on them.
- Before a bag is sent, the server plans with and without it. It refuses if another animal on a
  restricted diet would have more unfed days.
- The database refuses a second meal for an animal's day, a bag below zero, and a meal with a food
  that a restricted diet doesn't approve.
- The database refuses a new restricted diet that leaves an unapproved meal at a foster home for a
  day after tomorrow, in UTC.
- The database holds each order to just as many bags in stock as it has delivered, and to no more
  than were ordered.

### Only tested
Everything else is only tested. Above all, **nothing proves that a plan is a good one,** so an unfed
day or an abrupt change might have been avoidable.
- **The planner** is tried on generated shelters. The tests check that it has a reason for each unfed
  day and each change, that it picks the right new food, and that scoops which are 5% off break no
  changeover when there's a tenth to spare. They also check that a bowl from the sheet changes no
  other meal.
- **Feedings and shipments** are tried on generated bowls and shelters. That covers which bag is used
  first, what a bowl counts as and which meals are flagged. It also covers that sent days are the
  plan's own and keep until their day, that a sent bag counts for all that it could within its six
  weeks, and that the food which others need is kept back.
- **The shopping list** is bought in generated shelters, to see that it ends their shortages and isn't
  far too much.
- **The order list's** simulation is compared with a plainer one. Only tests show that the list
  counts the right orders, has the right terms and costs, and has no bag or day to spare.
- **The records** are compared with a plain model, src/scenes/model.tests, over generated days of
  work. That covers each gram that leaves the stock or comes back, when sent meals stop counting,
  corrections, recalls and which requests are refused. It also checks that no day before an animal's
  latest sent meal is missing its own.
- **Tokens** are tried on generated requests. The reports, and writes that race or crash, are tried
  on examples.

## Speed
With 1,000 animals and 3,000 bags, the sheet takes up to 0.5 s and the shopping list up to 6 s.
Sending a bag takes about twice as long as the sheet. With ten staples, the order list takes about
0.2 s for 100 animals, and 1 to 7 s for 1,000.

The lists are slowest when food is short and every animal is restricted, to up to 150 foods each. For
1,000 such animals, the shopping list takes 11 s and the order list a minute. If food is short,
either can take two or three times as long while the day's feedings are being recorded. The order
list is also slower for tiny bags, or when it has to try other staples, and gives up after 10 minutes.
