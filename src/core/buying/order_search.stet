// Searches for what to order. More food, or sooner, isn't always better for every animal, since it
// changes who eats what. So nothing is worked out from the grams that are short. The search starts
// from plenty, which is enough by definition, and only takes a step that a trial shows is enough.
import ../food { FoodId }
import ../shelter { Shelter, horizon_days }
import ./staple { Staple }
import ./trial { Delivery, Hardship }

// `order_by` is counted from today, which is 0.
pub data Line { staple: Staple, bags: Size, order_by: Size = 0 }

pub fn Line.delivery(self) -> Delivery {
  Delivery {
    food_id: @staple.food_id,
    day: @order_by + @staple.terms.delivery_days,
    bags: @bags,
    bag_grams: @staple.terms.bag_grams,
  }
}

pub fn plenty_of(state: Shelter, staples: [Staple]) -> List<Line> {
  staples.map(staple => {
    Line { staple, bags: trial.plenty(state, staple.food_id, staple.terms.bag_grams) }
  })
}

// Returns what each animal goes through if each line is ordered on its day.
pub fn outcome(state: Shelter, on_order: [Delivery], lines: [Line]) -> List<Hardship> {
  trial.hardships(state, on_order + lines.map(line => line.delivery()))
}

// Returns at most one line for each staple, most urgent first.
pub fn propose(state: Shelter, staples: [Staple], on_order: [Delivery]) -> List<Line> {
  plenty = plenty_of(state, cheapest_first(state, staples))
  search = Search { state, on_order, allowed: outcome(state, on_order, plenty) }
  search.with_last_days(plenty).sorted_by(line => (line.order_by, Int(line.staple.food_id)))
}

// By the price of a calorie, and then in the order in which the foods were listed.
fn cheapest_first(state: Shelter, staples: [Staple]) -> List<Staple> {
  var ranked = staples.sorted_by(each => Int(each.food_id))
  ranked.sort_with((a, b) => {
    i128(a.terms.price) * energy_in_bag(state, b) < i128(b.terms.price) * energy_in_bag(state, a)
  })

  ranked
}

// In thousandths of a kcal.
fn energy_in_bag(state: Shelter, staple: Staple) -> Int {
  staple.terms.bag_grams * state.food(staple.food_id).kcal_per_kg
}

type Search { state: read Shelter, on_order: [Delivery], allowed: List<Hardship> }

fn Search.is_enough(self, lines: [Line]) -> Bool {
  trial.stays_within(@state, @on_order + lines.map(line => line.delivery()), @allowed)
}

// ## How many bags

// `plenty` is in order of preference. The last line is cut first, while there's plenty of the rest
// to take its place. Cutting one can leave another with bags to spare, so this goes round again.
fn Search.fewest_bags(self, plenty: [Line]) -> List<Line> {
  var needed = 0
  while needed < plenty.size and not @is_enough(plenty[..needed]) { needed += 1 }

  var lines = copy plenty[..needed]
  loop {
    before = copy lines
    for at in reverse 0..lines.size { lines[at].bags = @fewest_on_line(lines, at) }
    lines.retain(line => line.bags > 0)
    if lines == before { return lines }
  }
}

// Returns a number of bags that's enough on this line, where one fewer wouldn't be.
fn Search.fewest_on_line(self, lines: [Line], at: Size) -> Size {
  var too_few: Size = 0, enough = lines[at].bags
  if @is_enough_with(lines, at, 0) { return 0 }
  if enough == 1 or not @is_enough_with(lines, at, enough - 1) { return enough }

  // This doubles up from nothing, so as to find a small number that will do if there are several.
  enough -= 1
  while enough - too_few > 1 {
    bags = min(2 * too_few + 1, (too_few + enough) / 2)
    if @is_enough_with(lines, at, bags) { enough = bags } else { too_few = bags }
  }

  enough
}

fn Search.is_enough_with(self, lines: [Line], at: Size, bags: Size) -> Bool {
  var changed = copy lines
  changed[at].bags = bags
  @is_enough(changed)
}

// ## By when

// Puts the lines off together, a day at a time, as a manager who waited would. Putting one off can
// let another wait longer, so those that have stopped are tried again once all have.
fn Search.latest_dates(self, take lines: List<Line>) -> List<Line> {
  loop {
    before = copy lines
    var moving = List.filled_by(lines.size, at => Size(at))
    while not moving.is_empty() {
      moving.retain(at => {
        moves = lines[at].delivery().day < horizon_days - 1 and @can_wait(lines, at)
        if moves { lines[at].order_by += 1 }
        moves
      })
    }

    if lines == before { return lines }
  }
}

fn Search.can_wait(self, lines: [Line], at: Size) -> Bool {
  var changed = copy lines
  changed[at].order_by += 1
  @is_enough(changed)
}

// Food that comes later can save a changeover's spare. So a line that's needed if it's all ordered
// today may never be needed once the others wait, and then it has no last day. Another choice of
// staples nearly always avoids that.
fn Search.with_last_days(self, plenty: [Line]) -> List<Line> {
  preferred = @latest_dates(@fewest_bags(plenty))
  endless = @without_last_day(preferred) else return preferred
  for choice in other_choices(@state, plenty, endless) {
    lines = @latest_dates(@fewest_bags(choice))
    if @without_last_day(lines) is none { return lines }
  }

  preferred
}

fn Search.without_last_day(self, lines: [Line]) -> FoodId? {
  for at, line in lines {
    if line.delivery().day == horizon_days - 1 and @can_wait(lines, at) {
      return line.staple.food_id
    }
  }

  none
}

// Other orders of preference: with this food last, and then with each of its species first.
fn other_choices(state: Shelter, plenty: [Line], food_id: FoodId) -> List<List<Line>> {
  var choices: List<List<Line>> = [plenty.sorted_by(line => line.staple.food_id == food_id)]
  for rival in plenty {
    if state.food(rival.staple.food_id).species == state.food(food_id).species {
      choices.push_unique(plenty.sorted_by(line => line != rival))
    }
  }

  choices.filter(choice => choice != plenty)
}
