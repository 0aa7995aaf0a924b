// Foster homes, and the food that's sent to them.
import error
import json { Json }
import server/db { Tx }
import server/http { Created }
import server/verbs { Verbs }
import /src/access { Worker }
import /src/core/animal { AnimalId }
import /src/core/shelter { Shelter, horizon_days }
import /src/core/shipment { Refusal, Shipment }
import /src/core/stock { BagId, SomeGrams }
import ./animals { AnimalRow, AnimalView }
import ./bags
import ./draws { Drawn }
import ./handouts { HandoutView }
import ./inputs { Name }
import ./records
import ./sent_meals

pub fn add_routes(edit router: http.Router<Text>) {
  router.change("PUT /animals/:id/foster", place)
  router.change("DELETE /animals/:id/foster", bring_back)

  // These plan for the whole shelter inside their transaction.
  router.with(http.Options { cpu: 10s }, group => {
    group.change("POST /animals/:id/foster/days", send_days)
    group.change("POST /animals/:id/foster/bags", send_bag)
  })
}

data Placement is Json { home: Name }

// If it moves from one foster home to another, its food goes with it.
fn place(_: Worker, edit tx: Tx, id: AnimalId, new: Placement) -> AnimalView {
  before = animals.find(edit tx, id)
  after = AnimalRow { ..before, foster_home: new.home }
  tx.save(access.animals(), before, after)
  after.view()
}

// It's on today's sheet again. Food that comes back with it is recorded as a donation.
fn bring_back(_: Worker, edit tx: Tx, id: AnimalId) -> AnimalView {
  before = animals.find(edit tx, id)
  after = AnimalRow { ..before, foster_home: none }
  tx.save(access.animals(), before, after)
  sent_meals.stop_on_return(edit tx, id)
  after.view()
}

type DayCount = Int where 1 <= it <= horizon_days
data Days is Json { days: DayCount }

fn send_days(worker: Worker, edit tx: Tx, id: AnimalId, new: Days) -> Created<HandoutView> {
  send(edit tx, worker, animals.find(edit tx, id), (state, at) => {
    shipment.as_planned(state, at, new.days)
  })
}

// With no grams, it's all that's left in the bag.
data FromBag is Json { bag_id: BagId, grams: SomeGrams? = none }

fn send_bag(worker: Worker, edit tx: Tx, id: AnimalId, new: FromBag) -> Created<HandoutView> {
  fostered = animals.find(edit tx, id)
  bag = bags.named_in_body(edit tx, new.bag_id)
  send(edit tx, worker, fostered, (state, at) => {
    shipment.from_bag(state, at, bag.food_id, bag.id, new.grams else bag.grams_left)
  })
}

fn send(
  edit tx: Tx,
  worker: Worker,
  fostered: AnimalRow,
  pack: fn(Shelter, Size) -> Shipment fails Refusal,
) -> Created<HandoutView> {
  home = fostered.foster_home
    else fail error.conflict("It isn't in a foster home.", code: "not_fostered")

  found = records.load(edit tx)
  at = found.rows.find_where(each => each.id == fostered.id) else panic("it was just found")
  packed = pack(found.state, at) catch refusal { fail as_error(refusal) }
  drawn = Drawn { before: found.state.stock, after: packed.stock_left }
  Created(handouts.record(edit tx, worker, fostered.id, packed.meals, drawn, foster_home: home))
}

fn as_error(refusal: Refusal) -> error.Error {
  match refusal {
    :beyond_plan => error.conflict("The plan doesn't reach that far ahead.", code: "beyond_plan")
    :not_enough_food => bags.not_enough()
    :not_approved => animals.not_approved()
    :reserved => error.conflict(
      "That food is reserved for a changeover or a restricted diet.",
      code: "reserved",
    )
  }
}
