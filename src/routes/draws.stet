// A draw is the grams that one handout took from one bag.
import json { Json }
import sql { Row }
import time { Date }
import server/db { Tx }
import /src/access
import /src/core/stock { BagId, Stock }
import ./sent_meals

// The stock before and after a handout's draws, with the same bags in the same order.
pub data Drawn { before: Stock, after: Stock }

pub data DrawRow is Json, Row { bag_id: BagId, grams: Int }

pub fn take_from_bags(edit tx: Tx, handout_id: Int, drawn: Drawn) {
  for food_id, bags in drawn.after {
    for at, bag in bags {
      before = drawn.before[food_id][at]
      grams = before.grams - bag.grams
      if grams == 0 { continue }

      opened_on = bag.opened_on.map(day => Date.from_day_number(day))
      tx.must_change("""
        update {access.bags()} set grams_left = grams_left - {grams}, opened_on = {opened_on}
        where id = {bag.id}
        """)
      sent_meals.stop_if_spoils_sooner(edit tx, food_id, before, bag)
      tx.execute("""
        insert into {access.draws()} (handout_id, bag_id, grams, was_sealed)
        values ({handout_id}, {bag.id}, {grams}, {before.opened_on is none})
        """)
    }
  }
}

// A bag that the handout opened stays open.
pub fn return_to_bags(edit tx: Tx, handout_id: Int) {
  for each in tx.all<DrawRow>("select * from {returnable()} where handout_id = {handout_id}") {
    tx.must_change(
      "update {access.bags()} set grams_left = grams_left + {each.grams} where id = {each.bag_id}"
    )
  }
}

// The draws whose grams can go back in their bags, whether to undo a handout or to plan from the
// morning. That's all of them until their bag is recounted, since a recount has the last word on
// what's in it.
pub fn returnable() -> sql.Writable<access.Draws, sql.Everyone> {
  access.draws().where("is_returnable")
}

pub fn end_returns_to(edit tx: Tx, recounted: BagId) {
  tx.execute("update {returnable()} set is_returnable = false where bag_id = {recounted}")
}
