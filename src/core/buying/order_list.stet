// The order list that the manager is shown. The search only proposes it, and whole trials of what
// it proposes decide, so a mistake there fails the request.
import ../animal { Animal }
import ../shelter { Shelter }
import ./order_search { Line, outcome }
import ./staple { Staple }
import ./trial { Delivery, Hardship }

// `at` is the animal's place in the shelter's list, and the day is counted from today, which is 0.
pub data StillShort { at: Size, first_short_day: Size, has_suitable_staple: Bool }

pub data OrderList { lines: List<Line>, still_short: List<StillShort> }

pub fn order_list(state: Shelter, staples: [Staple], on_order: [Delivery]) -> OrderList {
  // It's enough, whether it's ordered today or on its dates.
  claim is_no_worse(
    outcome(state, on_order, all_today(result.lines)),
    outcome(state, on_order, order_search.plenty_of(state, staples)),
  )
  claim is_no_worse(
    outcome(state, on_order, result.lines),
    outcome(state, on_order, order_search.plenty_of(state, staples)),
  )

  claim names_the_short(result.still_short, outcome(state, on_order, all_today(result.lines)))

  lines = order_search.propose(state, staples, on_order)
  with_plenty = outcome(state, on_order, order_search.plenty_of(state, staples))
  if_today = outcome(state, on_order, all_today(lines))
  if not (is_no_worse(if_today, with_plenty)
      and is_no_worse(outcome(state, on_order, lines), with_plenty)) {
    panic("the search's list isn't enough")
  }

  OrderList { lines, still_short: still_short(state, staples, if_today) }
}

fn all_today(lines: [Line]) -> List<Line> { lines.map(line => Line { ..line, order_by: 0 }) }

fn is_no_worse(hardships: [Hardship], than: [Hardship]) -> Bool {
  claim result
    == (hardships.size == than.size and every at, hardship in hardships {
      hardship.unfed_days <= than[at].unfed_days
        and hardship.abrupt_changes <= than[at].abrupt_changes
    })

  if hardships.size != than.size { return false }
  for at, hardship in hardships {
    if hardship.unfed_days > than[at].unfed_days { return false }
    if hardship.abrupt_changes > than[at].abrupt_changes { return false }
  }

  true
}

// Each animal that's short is named with its first such day, and no other is.
spec fn names_the_short(named: [StillShort], hardships: [Hardship]) -> Bool {
  (every at, hardship in hardships {
    hardship.first_short_day is none or named.any(each => each.at == at)
  })
    and every each in named {
      hardships.get(each.at) is some(hardship)
        and hardship.first_short_day == some(each.first_short_day)
    }
}

fn still_short(state: Shelter, staples: [Staple], hardships: [Hardship]) -> List<StillShort> {
  claim names_the_short(result, hardships)

  var named = List<StillShort>()
  for at, hardship in hardships {
    first_short_day = hardship.first_short_day else continue
    has_suitable_staple = staples.any(each => state.animals[at].may_eat(state.food(each.food_id)))
    named.push(StillShort { at, first_short_day, has_suitable_staple })
  }

  named
}
