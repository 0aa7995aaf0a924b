# Notes

## Open questions
None.

## What must always hold
1. An animal on a restricted diet is only given food that's approved for it.
2. A changeover that's shown as gradual has enough of both foods for every mixed day. Any other
   change of food is flagged as abrupt.
3. No sheet, plan or shipment counts on food that isn't on hand, even if it's on order. No meal counts
   on food that will have spoiled by its day, here or in a foster home.
4. Every animal gets its calories every day, or the plan says that it goes unfed, and the shopping
   list says what to buy for it.
5. Food leaves the stock once: no animal is fed twice for one day, and no bag goes below zero.
6. Sending one animal a bag never gives another, on a restricted diet, more unfed days.
7. The order list is *enough*, whether it's ordered today or on its dates: no animal has more unfed
   days, or more abrupt changes, within the 28 days than if plenty of every staple were ordered
   today. It names every animal that's still short.
8. Each delivered bag enters the stock once, and no order delivers more than was ordered.
9. Correcting a bag's food neither adds nor loses a gram, and a bag is in just one food's stock. A
   refused correction changes nothing.
10. Bowls that are given just as the sheet says count as it says, in whatever order they're recorded.
11. Dating every listed bag of a food yesterday leaves no meal to come that counts on that food, here
    or in a foster home.
12. Once a token is said to have been replaced, the old one no longer works.

## Other rules
These are the ones that neither SPEC.md nor README.md gives.

**The plan**
- It runs past the 28 days to the end of any changeover that's under way then. A fostered animal is
  planned for from the day that its supply ends.
- It's worked out afresh for each request. Any entry but a bowl from the sheet can change the sheet,
  and the new one then stands through its own bowls. The exception is a shelter of over 100 animals,
  once more than 10,000 ÷ animals of the day's bowls weren't the sheet's. Each further bowl can then
  change that day's sheet.
- A changeover is six mixed days: two each with a quarter, a half and three quarters of the calories
  from the new food.
- An animal stays on its food as long as it can. Its changeover starts on the last day that leaves a
  *spare* of a tenth more old food, rounded up, than its mixed days need, and likewise for the others
  on that food. For a changeover that has begun, that's a tenth of the days that are left.
- If the mixed days are there but the spare isn't, it starts at once, and is still gradual. The spare
  is never held back from another animal's meal or mixed days.
- It starts early for its spare even when the new food is short too. That can leave a whole ration
  of the old food, and use up the new one a day sooner. The animal then goes back to that ration,
  flagged as abrupt, or goes unfed if it has spoiled.
- If it's too late for the mixed days, or there's nothing to change to, it eats what's left. Less
  than a whole ration is never planned.
- A new food is one that would last the 28 days for everyone on it, or else the longest. An animal
  counts as on a food only if it may eat it, and from the first day that it has no meal for. Among
  equals, it's one that no restricted diet names, and then the one whose next good bag spoils first.
- When food is short, changeovers that have begun come first, then today's meals, and last new
  changeovers. For today's meals, restricted diets are ahead of the rest, those with the fewest
  approved foods first, and then earlier arrivals are.
- An animal leaves a food early if one on a stricter diet needs it within the 28 days, provided that
  another food would last it 14. A restricted diet is stricter than an ordinary one, and than one
  with more approved foods. Equally strict diets don't make way for each other.
- A food that loses its approval is dropped at once, and that's flagged as abrupt. The first meal of
  an animal whose earlier food is unknown isn't flagged.

**Food and bags**
- A food's species and whether it's a prescription can't be changed. List a new food, and correct
  its bags to that.
- Any bag can be corrected to any listed food. It keeps its donor, grams and dates, and one that came
  from an order still counts as delivered.
- An empty bag is listed while a shipment that drew on it has a meal that still counts, today or
  later, for an animal in our care. That meal needn't have the bag's food.
- A bag is good through its printed date, or through 42 days after it's opened if that's sooner. The
  one that spoils first is used first. Wet food that won't keep has to be written off by a recount.

**Feeding**
- Food only leaves the stock for a bowl, and a changeover only moves on, when a feeding is recorded.
  It's refused if it has a food that the animal may not eat, or more than is on record.
- A mix counts as a changeover's day if it has at least 80% of both of that day's portions, and no
  day is skipped. Any other bowl counts as the food that gave most of its calories, and in a tie, as
  the one that the animal is on.
- A changeover's last mix can be repeated. That only counts as the start of a changeover back to the
  old food if today's sheet asks for one.
- A feeding is flagged as abrupt if it counts as another food, cuts a changeover short, or replaces
  more than a quarter of the calories of what the last meal counts as. A mixed day is held to that by
  its planned shares. It's also flagged if its real calories replace more than 40%, unless it's
  exactly the planned portions, but it still counts as that day.
- A missed day can be recorded later, back to the animal's arrival. It's taken from bags that were
  on record and good on that day, and they count as open from then.
- Recording or undoing a day doesn't change what the meals after it count as, or their flags.
- Undoing a handout returns its grams to their bags, whatever food those now are, except to a bag
  that has been recounted since. A bag that it opened stays open. It's refused while a later shipment
  for that animal has days to come.

**Foster homes**
- Planned days can be sent up to the end of the 28.
- A bag, or part of one, counts for the whole rations that it holds before it spoils. It's refused if
  another animal's changeover has begun and needs it.
- An animal's sent meals stop counting, for good, from the first one today or later that can't be
  relied on. That's any once it has come back, and one with a food that it may no longer eat. It's
  also one with a bag's food, in a shipment that drew on the bag, if the bag turns out to be another
  food, or its last good day comes forward to before the meal's. A corrected date can bring that day
  forward, and so can opening the bag or recording a missed day. Nothing else stops or alters a sent
  meal, short of undoing its shipment.
- Food that comes back is recorded as a donation. Undoing its shipment too would count it twice.

**The shopping list**
- It buys the food that an animal is on when it runs short, or else the first listed one that it may
  eat. It supposes that each food arrives today, in one lot.
- It's nearly always enough, though not always the least that would do. Rarely, buying it leaves an
  animal short on the last days, as README.md warns.
- The lack of a spare alone puts nothing on it. If no animal of a species would be short of anything
  with no spares, nothing is bought for that species' abrupt changes. Unfed days are always bought,
  even one whose only cause is a spare that spoiled.

**Staples and orders**
- Only a staple can be ordered. An order keeps the bag size and price that it was placed with, and
  stays open if its food stops being a staple.
- An order is due after the staple's delivery days, unless it's given a date. No date can be set in
  the past. It's overdue from the day after it's due, for as long as it has bags to come.
- A delivery can be early, late or in part, and is received on the day that it's recorded. An order
  with nothing to come can't be moved, and takes no delivery.

**The order list**
- It supposes that staff follow the sheets, and that bought food comes before its day's feeding,
  sealed and good for a year. Open orders come on their dates, and overdue ones never do.
- Ordered today, it wouldn't be enough with a bag fewer on any line. Ordered on its dates, it wouldn't
  be with any one line a day later. If several sets of dates would do, the lines are put off together,
  a day at a time.
- The exception is a line that no day is too late for: it's needed if it's all ordered today, but not
  once the others wait for their dates. The list then tries other staples, even dearer ones. If that
  doesn't help, the line is dated to come on the last of the 28 days.
- Where several staples would do, it prefers the cheapest per calorie, and then the food that was
  listed first. It needn't be the cheapest list possible. A dearer staple may be ordered just to
  bridge the days until a cheaper one can come, so that an animal changes food twice.
- An abrupt change only makes an animal still short if it's for lack of food. A staple suits an animal
  that may eat it, however late it would come.
