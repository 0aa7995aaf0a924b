# Notes

## Open questions
None.

## What must always hold
1. An animal on a restricted diet is only given food that's approved for it.
2. A changeover that's shown as gradual has enough of both foods for every mixed day. Any other
   change of food is flagged as abrupt.
3. The plan never counts on food that isn't on hand. No meal counts on food that will have spoiled
   by its day, here or in a foster home.
4. Every animal gets its calories every day, or the plan says that it goes unfed, and the shopping
   list says what to buy for it.
5. Food leaves the stock once: no animal is fed twice for one day, and no bag goes below zero.
6. Sending one animal a bag never gives another, on a restricted diet, more unfed days.
7. The order list is enough, whether it's ordered today or on its dates, and names every animal
   that's still short.
8. No sheet, plan or shipment counts on food that's only on order.
9. Each delivered bag enters the stock once, and no order delivers more than was ordered.
10. Correcting a bag's food neither adds nor loses a gram, and a bag is in just one food's stock.
11. A refused correction changes nothing.
12. Bowls that are given just as the sheet says count as it says, in whatever order they're recorded.
13. Dating every listed bag of a food yesterday leaves no meal to come that counts on that food, here
    or in a foster home.
14. Once a token is said to have been replaced, the old one no longer works.

## Other rules
**Animals**
- Staff enter each animal's kcal per day. Nothing is derived from its weight.
- Any worker states a diet when admitting an animal, prescriptions included. Only a manager changes
  it.

**The plan**
- It looks 28 days ahead, and on to the end of any changeover that's under way then. It's worked out
  afresh for each request. Recording a bowl just as today's sheet has it changes no other meal. Any
  other entry can change the sheet, so a feeding names what was given.
- After another entry, the new sheet stands in the same way. The exception is a shelter of over 100
  animals, when many of the day's bowls weren't the sheet's: more than 10,000 divided by the number
  of animals. Each further bowl can then change that day's sheet.
- A changeover is six mixed days: two each with a quarter, a half and three quarters of the calories
  from the new food.
- An animal stays on its food as long as it can. Its changeover starts on the last day that leaves a
  tenth more old food, rounded up, than its own mixed days need, and likewise for the others on that
  food. For a changeover that has begun, that's a tenth of the days that are left.
- If the mixed days are there but the tenth isn't, it starts at once, and is still gradual. The
  spare is never held back from another animal's meal or mixed days.
- It starts early for its spare even when the new food is short too. That can leave a whole ration
  of the old food, and use up the new one a day sooner. The animal then goes back to that ration,
  flagged as abrupt, or goes unfed if it has spoiled.
- If it's too late for the mixed days, or there's nothing to change to, it eats what's left. Less
  than a whole ration is never planned.
- A new food is one that would last the 28 days for everyone on it, or else the longest. Among
  equals, it's one that no restricted diet names, and then the one that spoils first. That goes by
  the earliest last good day among its bags that have food left and are still good.
- In judging how long a food would last, an animal that's on it counts from the first day that it
  has no meal for, here or in its foster home. One that may not eat the food doesn't count.
- When food is short, changeovers that have begun come first, then today's meals, and last new
  changeovers. For today's meals, restricted diets are ahead of the rest, those with the fewest
  approved foods first, and then earlier arrivals are.
- An ordinary animal leaves a food early if a restricted one needs it within the 28 days, provided
  that another food would last it 14. So does a restricted animal, for one with fewer approved
  foods. Those with equally many don't make way for each other.
- A food that loses its approval is dropped at once, and that's flagged as abrupt.
- The first meal of an animal whose earlier food is unknown isn't flagged as a change.

**Food and bags**
- A prescription food only goes to animals that it's approved for.
- A food's species and whether it's a prescription can't be changed. List a new food, and correct
  its bags to that.
- Any bag can be corrected to any listed food. It keeps its id, donor, grams and dates, and one that
  came from an order still counts as delivered. Naming the food that it has changes nothing.
- An empty bag is listed only while a shipment that drew on it has a meal that still counts, today or
  later, for an animal in our care. That meal needn't have the bag's food.
- A bag is good through its last day. The one that spoils first is used first, and taking from a
  sealed bag opens it.
- An opened bag keeps for 42 days, or until its printed date if that's sooner. Wet food that spoils
  sooner has to be written off by a recount.

**Feeding**
- Stock only goes down, and a changeover only moves on, when a feeding is recorded.
- A mix counts as a changeover's day if it has at least 80% of both of that day's portions, and no
  day is skipped. Any other bowl counts as the food that gave most of its calories, and in a tie, as
  the one that the animal is on.
- A feeding is flagged as abrupt if it counts as another food, cuts a changeover short, or replaces
  more than a quarter of the last meal's calories. A mixed day is judged by its planned shares.
- A mixed day is also flagged if its real calories replace more than 40% of the last meal, unless
  it's exactly that day's planned portions. It still counts as that day.
- For both flags, the last meal is taken to be the food or mixed day that it counts as. A saved
  feeding keeps its flag.
- A changeover's last mix can be repeated. That only counts as the start of a changeover back to the
  old food if today's sheet asks for one.
- A missed day can be recorded later, back to the animal's arrival. It's taken from bags that were
  on record and good on that day, and they count as open from then.
- A feeding is refused if it has a food that the animal may not eat, or more than is on record.
  Recount the bag to correct the stock.
- A feeding that's recorded after a recount is still deducted, even if it was given before it.
- Undoing a handout returns its food, except to a bag that has been recounted since. It's refused
  while a later shipment for that animal has days to come. Food that has come back as a donation
  would be counted twice, so undo only a shipment that never left. A bag that it opened stays open.
- Correcting a bag's food leaves recorded feedings and their flags alone, so an animal is still taken
  to be on the food that they name. Undoing one returns its grams to the bag, as the right food.
- Recording or undoing a day doesn't change what the meals after it count as.

**Foster homes**
- A fostered animal is planned for from the day that its supply ends. Planned days can be sent up to
  the end of the 28.
- A bag counts for the whole rations that it holds before it spoils. It's refused if another
  animal's changeover has begun and needs it, or if any other restricted animal would have more
  unfed days within the 28. The same goes for part of a bag.
- Planned days aren't refused for a restricted animal's sake, since the plan had given that food to
  the fostered one. When food is short, the next plan can still give it more unfed days.
- Sent meals stop counting from the first one that's no longer approved, or from the day that the
  animal comes back. Food that comes back is recorded as a donation.
- When a bag's last good day comes forward, each shipment that drew on it is looked at. The animal's
  sent meals stop counting from that shipment's first meal, today or later, that has the bag's food
  and falls after the new day. A corrected date can do that, and so can recording that the bag was
  opened, or a missed day that shows it was opened sooner.
- When a bag's food is corrected, the same happens from each such shipment's first meal, today or
  later, that has the food that the bag was taken for. That's so even if the animal may eat the right
  food, so a home can be shown as due while it has food that would do. Sent meals for earlier days
  stay as they are.
- Neither a later date nor correcting the food back restores sent meals. A recount doesn't touch
  them.
- A change in calories doesn't alter meals that have been sent.

**The shopping list**
- It buys the food that an animal is on when it runs short, or else the first listed one that it may
  eat. It supposes that each food arrives today, in one lot.
- It's enough, but not always the least that would do. Bought food can draw other animals onto it,
  and the list then covers them too.
- The lack of a spare alone puts nothing on it. If no animal of a species would be short of anything
  with no spares, nothing is bought for that species' abrupt changes. Unfed days are always bought,
  even one whose only cause is a spare that spoiled.

**Staples and orders**
- Only a staple can be ordered. An order keeps the bag size and price that it was placed with, and
  stays open if its food stops being a staple.
- An order is due after the staple's delivery days, unless it's given a date. No date can be set in
  the past. It's overdue from the day after it's due, for as long as it has bags to come.
- A delivery can be early, late or in part. Its bags are sealed, and are received on the day that
  it's recorded.
- Cancelling ends what's still to come, and delivered bags stay. An order with nothing to come can't
  be moved, and takes no delivery.

**The order list**
- It supposes that staff follow the sheets, and that bought food comes before its day's feeding,
  sealed and good for a year. Open orders come on their dates, and overdue ones never do.
- A list is *enough* if no animal has more unfed days, or more abrupt changes, within the 28 days
  than it would if plenty of every staple were ordered today.
- It's enough if it's all ordered today, and wouldn't be with a bag fewer on any line.
- It's enough if each line is ordered on its `order_by`, and wouldn't be with any one a day later.
  If several sets of dates would do, the lines are put off together, a day at a time.
- The exception is a line that no day is too late for: it's needed if it's all ordered today, but not
  once the others wait for their dates. The list then tries other staples, even dearer ones. If that
  doesn't help, the line is dated to come on the last of the 28 days.
- Where several staples would do, it prefers the cheapest per calorie, and then the food that was
  listed first. It needn't be the cheapest list possible. A dearer staple may be ordered just to
  bridge the days until a cheaper one can come, so that an animal changes food twice.
- An animal is still short if, with it all ordered today, it goes unfed or changes abruptly for lack
  of food within the 28 days. A staple suits it if it may eat that food, however late it would come.
