// Today's feeding sheet, for kennel hands.
import json { Json }
import time { Date }
import unicode
import server/http
import server/verbs { Verbs }
import /src/access { Worker }
import /src/core/animal { AnimalId }
import /src/core/food { FoodId }
import /src/core/meal { Abrupt, Mix, mixed_days }
import /src/core/plan { Plan }
import /src/core/planner { Serving }
import /src/core/shelter { Shelter }
import /src/core/stock { BagId }
import ./records { Records }

pub fn add_routes(edit router: http.Router<Text>) {
  router.read("GET /sheet", show_sheet)
  router.read("GET /sheet.txt", print_sheet)
}

fn show_sheet(_: Worker, request: http.Request) -> Sheet {
  found = records.snapshot()
  request.compute(() => Sheet.new(found))
}

fn print_sheet(worker: Worker, request: http.Request) -> http.Response {
  http.text(200, show_sheet(worker, request).printed())
}

// ## What an animal gets on one day

pub type Status = to_feed | covered | no_food

pub data NamedPortion is Json { food_id: FoodId, food: Text, grams: Int }

pub data ServingView is Json {
  status: Status,
  portions: List<NamedPortion> = [],
  changeover: Mix? = none,
  abrupt: Abrupt? = none,
}

pub fn ServingView.new(state: Shelter, serving: Serving) -> ServingView {
  match serving {
    :covered => ServingView { status: :covered }
    :unfed => ServingView { status: :no_food }
    :meal(given) => ServingView {
      status: :to_feed,
      portions: given.portions.map(each => NamedPortion {
        food_id: each.food_id,
        food: state.food(each.food_id).name,
        grams: each.grams,
      }),
      changeover: given.menu.mix(),
      abrupt: given.abrupt,
    }
  }
}

// ## The sheet

data Line is Json {
  animal_id: AnimalId,
  name: Text,
  kennel: Text?,
  is_restricted: Bool,
  fed_through: Date?,
  meal: ServingView,
}

data BagToUse is Json { bag_id: BagId, food_id: FoodId, food: Text, grams: Int, is_sealed: Bool }

data FosterLine is Json { animal_id: AnimalId, name: Text, foster_home: Text, food_due_on: Date }

data Sheet is Json {
  day: Date,
  animals: List<Line>,
  bags: List<BagToUse>,
  fosters: List<FosterLine>,
}

fn Sheet.new(found: Records) -> Sheet {
  planned = Plan.new(found.state)
  var lines = List<Line>(), fosters = List<FosterLine>()
  for at, each in found.rows {
    schedule = planned.schedules[at]
    if each.foster_home is some(foster_home) {
      food_due_on = Date.from_day_number(schedule.animal.next_due(found.state.today))
      fosters.push(FosterLine { animal_id: each.id, name: each.name, foster_home, food_due_on })
      continue
    }

    lines.push(Line {
      animal_id: each.id,
      name: each.name,
      kennel: each.kennel,
      is_restricted: each.is_restricted,
      fed_through: schedule.animal.fed_through.map(day => Date.from_day_number(day)),
      meal: ServingView(found.state, schedule.servings[0]),
    })
  }

  lines.sort_by(line => (line.kennel is none, copy (line.kennel else "")))
  fosters.sort_by(line => line.food_due_on)
  Sheet { day: found.date(0), bags: bags_to_use(found.state, lines), animals: lines, fosters }
}

// The bags that these meals will be taken from when they're recorded.
fn bags_to_use(state: Shelter, lines: [Line]) -> List<BagToUse> {
  var to_use = List<BagToUse>()
  for food_id, portions in lines
      .flat_map(line => line.meal.portions)
      .group_by(each => each.food_id) {
    var after = copy state.stock[food_id]
    if not stock.draw(edit after, portions.sum(each => each.grams), state.today, state.today) {
      panic("a plan fits the stock")
    }

    for at, bag in state.stock[food_id] {
      grams = bag.grams - after[at].grams
      if grams == 0 { continue }
      food = state.food(food_id).name
      to_use.push(BagToUse {
        bag_id: bag.id,
        food_id,
        food,
        grams,
        is_sealed: bag.opened_on is none,
      })
    }
  }

  to_use
}

// ## On paper

fn Sheet.printed(self) -> Text {
  var meals: List<List<Text>> = [["", "Kennel", "Animal", "Food", "Notes"]]
  for line in @animals { meals.push(line.cells()) }

  var bags: List<List<Text>> = [["Bag", "Food", "Take", ""]]
  for each in @bags {
    bags.push([
      "{Int(each.bag_id)}",
      each.food,
      "{each.grams} g",
      if each.is_sealed { "open it" } else { "" },
    ])
  }

  meal_table = unicode.format_table(meals, [:left, :left, :left, :left, :left])
  bag_table = unicode.format_table(bags, [:left, :left, :right, :left])
  "Feeding sheet for {@day}\n\n{meal_table}\n{bag_table}{@printed_fosters()}"
}

fn Sheet.printed_fosters(self) -> Text {
  if @fosters.is_empty() { return "" }
  var rows: List<List<Text>> = [["Foster home", "Animal", "Needs food"]]
  for line in @fosters {
    rows.push([
      line.foster_home,
      line.name,
      if line.food_due_on == @day { "TODAY" } else { "{line.food_due_on}" },
    ])
  }

  "\n{unicode.format_table(rows, [:left, :left, :left])}"
}

fn Line.cells(self) -> List<Text> {
  (tick, food): (Text, Text) = match @meal.status {
    :to_feed => ("[ ]", @meal.portions.map(each => "{each.grams} g {each.food}").join(" + "))
    :covered => ("[x]", "already fed")
    :no_food => ("[!]", "NO FOOD: tell the manager")
  }

  var notes = List<Text>()
  if @is_restricted { notes.push("restricted diet") }
  if @meal.changeover is some(mix) { notes.push("changeover day {mix.day} of {mixed_days}") }
  if @meal.abrupt is not none { notes.push("ABRUPT CHANGE: watch for an upset stomach") }
  [tick, @kennel else "-", @name, food, notes.join("; ")]
}
