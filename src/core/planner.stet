// Decides what each animal eats today. Days are counted from today, which is 0.
import ./animal { Animal }
import ./food { FoodId }
import ./ledger { Ledger, Need }
import ./meal { Abrupt, Meal, Menu }
import ./shelter { Shelter, horizon_days }

// An animal is `covered` if it has been fed, or its foster home has the day's food.
pub type Serving = covered | unfed | meal(Meal)

// Returns a serving for each of the shelter's animals, in their order.
pub fn plan_day(state: Shelter) -> List<Serving> {
  var planner = Planner.new(state)
  for at in by_priority(state.animals) { planner.feed_what_there_is(at) }
  planner.servings
}

// Those with the fewest foods to choose from go first, and then those that came first.
fn by_priority(animals: [Animal]) -> List<Size> {
  List.filled_by(animals.size, at => Size(at)).sorted_by(at => match animals[at].diet {
    :restricted(list) => (0, list.approved_food_ids.size)
    :ordinary => (1, 0)
  })
}

// Its methods take an animal by its place in the shelter's list.
type Planner {
  state: read Shelter,
  servings: List<Serving>,

  // The foods in stock, in the order in which they're tried.
  choices: List<FoodId>,

  // The grams a day that the animals on each food eat.
  daily_grams: Map<FoodId, Int>,

  // Has today's meals. It's never overdrawn.
  reserved: Ledger,
}

fn Planner.new(state: Shelter) -> Planner {
  reserved = Ledger.new(state.stock, state.today)
  var daily_grams = Map<FoodId, Int>()
  for each in state.animals {
    food_id = each.last_menu?.food_id() else continue
    daily_grams.get_or_insert(food_id, 0) += state.food(food_id).grams_for(each.kcal_per_day, 100)
  }

  Planner {
    state,
    servings: state.animals.map(each => {
      if each.next_due(state.today) == state.today { Serving.unfed } else { :covered }
    }),
    choices: in_order_of_choice(state, reserved.food_ids()),
    daily_grams,
    reserved,
  }
}

// The first food that will last is chosen, so animals gather on few foods. One that a restricted
// diet depends on comes last, and among the rest, the one that would go to waste soonest is first.
fn in_order_of_choice(state: Shelter, food_ids: [FoodId]) -> List<FoodId> {
  var depended_on = Set<FoodId>()
  for each in state.animals {
    if each.diet is :restricted(list) { depended_on.extend(list.approved_food_ids) }
  }

  var ranked = List<(Bool, Int, Int)>()
  for food_id in food_ids {
    last_bag = state.stock.get(food_id)?.last_where(bag => bag.grams > 0)
      else panic("these foods are in stock")
    ranked.push((depended_on.has(food_id), last_bag.last_good_day(), Int(food_id)))
  }

  ranked.sorted().map(rank => FoodId(rank.2))
}

// ## Needs

fn Planner.may_eat(self, at: Size, food_id: FoodId) -> Bool {
  @state.animals[at].may_eat(@state.food(food_id))
}

fn Planner.ration(self, at: Size, food_id: FoodId) -> Int {
  @state.food(food_id).grams_for(@state.animals[at].kcal_per_day, 100)
}

fn Planner.todays_need(self, at: Size, food_id: FoodId) -> Need {
  Need { food_id, first_day: 0, grams: [@ration(at, food_id)] }
}

// ## Choosing a food

// Returns for how many days the food would feed this animal as well as those that are on it.
fn Planner.days_it_would_last(self, at: Size, food_id: FoodId) -> Size {
  daily_grams = (@daily_grams.get(food_id) else 0) + @ration(at, food_id)
  @reserved.days_covered(food_id, daily_grams, 0, horizon_days)
}

// Returns the first food that lasts to the horizon, or else the one that lasts longest.
fn Planner.longest_lasting(
  self,
  at: Size,
  food_ids: [FoodId],
  fits: fn(FoodId) -> Bool,
) -> FoodId? {
  var best: FoodId? = none, best_days = -1
  for food_id in food_ids {
    if not (@may_eat(at, food_id) and fits(food_id)) { continue }
    days = @days_it_would_last(at, food_id)
    if days == horizon_days { return food_id }
    if days > best_days {
      best = food_id
      best_days = days
    }
  }

  best
}

// Returns a food that `ledger` has today's ration of, and a familiar one if it can.
fn Planner.food_for_today(self, at: Size, ledger: Ledger) -> FoodId? {
  familiar = @state.animals[at].last_menu?.familiar_food_ids() else []
  @longest_lasting(at, familiar, food_id => ledger.covers(@todays_need(at, food_id)))
    else @longest_lasting(at, @choices, food_id => ledger.covers(@todays_need(at, food_id)))
}

// ## Serving

fn Planner.serve(edit self, at: Size, menu: Menu, abrupt: Abrupt? = none) {
  eater = @state.animals[at]
  if eater.last_menu?.food_id() != menu.food_id() {
    @daily_grams.get_or_insert(menu.food_id(), 0) += @ration(at, menu.food_id())
  }

  @servings[at] = :meal(Meal { menu, portions: @state.portions(menu, eater.kcal_per_day), abrupt })
}

// Gives an animal that has no meal yet a day's ration of one food, if there's any that it may eat.
fn Planner.feed_what_there_is(edit self, at: Size) {
  if @servings[at] is not :unfed { return }
  food_id = @food_for_today(at, @reserved) else return
  @reserved.hold(@todays_need(at, food_id))
  @serve(at, :single(food_id), @why_abrupt(at, food_id))
}

// Returns none if a bowl of just this food is no change for the animal.
fn Planner.why_abrupt(self, at: Size, food_id: FoodId) -> Abrupt? {
  familiar = (try @state.animals[at].last_menu).familiar_food_ids()
  if familiar == [food_id] { return none }
  if familiar.all(each => @may_eat(at, each)) { :not_enough_food } else { :not_approved }
}
