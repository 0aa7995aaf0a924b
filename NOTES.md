# Notes

## Open questions
- **How gradual is a changeover?** The spec doesn't say. Here it's six mixed days: two each with a
  quarter, a half and three quarters of the calories from the new food.
- **How long does an opened bag keep?** Here it's 42 days, or until its printed date if that's
  sooner. That suits dry food. Wet food that spoils within days of opening has to be written off by
  a recount.
- **Who works out calorie needs?** Here staff enter each animal's kcal per day. Nothing is derived
  from its weight.

## What must always hold
1. An animal on a restricted diet is only given food that's approved for it.
2. A changeover that's shown as gradual has enough of both foods for every mixed day. Any other
   change of food is flagged as abrupt.
3. The plan never counts on food that isn't on hand, or that will have expired by the day it's fed.
4. Every animal gets its calories every day, or the plan says that it goes unfed, and the shopping
   list says what to buy for it.
5. Food leaves the stock once: no animal is fed twice for one day, and no bag goes below zero.
