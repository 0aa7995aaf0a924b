// Decides what each animal eats today. Days are counted from today, which is 0.
//
// An animal stays on its food for as long as there will still be an *exit* tomorrow, which is
// enough of that food for the mixed days of a changeover, with a *spare* for scoops that are too
// full. Once there won't be, its changeover starts today, while there still is.
//
// books.stet keeps account of the food that's spoken for, and choice.stet picks a new food.
import ./animal { Animal, Diet }
import ./books { Books, Stay }
import ./choice { Choices }
import ./food { Food, FoodId, KcalPerDay, Portion }
import ./ledger { Ledger, Need }
import ./meal { Abrupt, Meal, Menu, Mix, MixedDay, mixed_days }
import ./shelter { Shelter, horizon_days }

// An animal is `covered` if it has been fed, or its foster home has the day's food.
pub type Serving = covered | unfed | meal(Meal)

pub fn Serving.portions(self) -> [Portion] {
  if self is :meal(given) { given.portions } else { [] }
}

// How long a food has to last for an animal to be moved to it before it has to be.
const days_worth_a_change = 14

// Returns a serving for each of the shelter's animals, in their order.
pub fn plan_day(state: Shelter) -> List<Serving> {
  var planner = Planner.new(state)
  everyone = by_priority(state.animals)

  // A changeover that has begun comes before all else, and then today's meals come before new ones.
  changing = planner.continue_changeovers()
  for_meals = copy planner.books.reserved

  var stays = List<Stay>()
  for at in everyone {
    if changing.has(at) {
      planner.hold_exit_after_changeover(at)
    } else if planner.keep_on_its_food(at) is some(stay) {
      stays.push(stay)
    }
  }

  planner.feed_in_turn(everyone.filter(at => not changing.has(at)), for_meals, edit stays)

  // The strictest diets choose first, and the rest make way for them.
  var kept_back = List<Need>()
  for equals in everyone.chunks_by(at => rank(state.animals[at].diet)) {
    diet = state.animals[equals[0]].diet
    choosing = stays.filter(stay => rank(state.animals[stay.at].diet) == rank(diet))
    planner.choose(diet, choosing, kept_back)
    kept_back += planner.keep_back_for_restricted(equals)
  }

  planner.servings
}

// Returns the places in the shelter's list of the animals whose changeover has begun, and has the
// food to finish.
pub fn reserved_changeovers(state: Shelter) -> Set<Size> {
  var planner = Planner.new(state)
  planner.continue_changeovers()
}

// Those with the fewest foods to choose from go first, and then those that came first.
fn by_priority(animals: [Animal]) -> List<Size> {
  List.filled_by(animals.size, at => Size(at)).sorted_by(at => rank(animals[at].diet))
}

// A stricter diet has a lower rank.
fn rank(diet: Diet) -> (Int, Int) {
  match diet {
    :restricted(list) => (0, list.approved_food_ids.size)
    :ordinary => (1, 0)
  }
}

// Its methods take an animal by its place in the shelter's list.
type Planner { state: read Shelter, servings: List<Serving>, books: Books, choices: Choices }

fn Planner.new(state: Shelter) -> Planner {
  books = Books(state)
  Planner {
    state,
    servings: state.animals.map(each => {
      if each.next_due(state.today) == state.today { Serving.unfed } else { :covered }
    }),
    choices: Choices(state, books.reserved.food_ids()),
    books,
  }
}

// ## Needs

fn Planner.may_eat(self, at: Size, food_id: FoodId) -> Bool {
  @state.animals[at].may_eat(@state.food(food_id))
}

fn Planner.ration(self, at: Size, food_id: FoodId) -> Int {
  @state.animals[at].ration_of(@state.food(food_id))
}

fn Planner.todays_need(self, at: Size, food_id: FoodId) -> Need {
  Need { food_id, first_day: 0, grams: [@ration(at, food_id)] }
}

fn Planner.first_day_due(self, at: Size) -> Size {
  @state.animals[at].next_due(@state.today) - @state.today
}

// The first day that it's due and has no changeover to finish.
fn Planner.first_settled_day(self, at: Size) -> Size {
  mix = @state.animals[at].last_menu?.next_mix() else return @first_day_due(at)
  @first_day_due(at) + mixed_days - mix.day + 1
}

fn Planner.exit_need(self, at: Size, food_id: FoodId, first_day: Size) -> Need {
  @mixed_need(at, food_id, meal.old_portion, first_day)
}

// One food's `portion` on each of a changeover's days from `mixed_day` on, if that's fed on
// `first_day`.
fn Planner.mixed_need(
  self,
  at: Size,
  food_id: FoodId,
  portion: fn(Food, KcalPerDay, MixedDay) -> Portion,
  first_day: Size = 0,
  mixed_day: MixedDay = 1,
) -> Need {
  (wanted, kcal) = (@state.food(food_id), @state.animals[at].kcal_per_day)
  var grams = List<Int>()
  for day in mixed_day..=mixed_days { grams.push(portion(wanted, kcal, day).grams) }
  Need { food_id, first_day, grams }
}

// ## Serving

fn Planner.serve(edit self, at: Size, menu: Menu, abrupt: Abrupt? = none) {
  eater = @state.animals[at]
  if eater.last_menu?.food_id() != menu.food_id() { @choices.count_as_on(eater, menu.food_id()) }
  @servings[at] = :meal(Meal { menu, portions: @state.portions(menu, eater.kcal_per_day), abrupt })
}

// Feeds those in `line` that have no meal yet. The `stays` were served out of turn, so they
// give their meals back if one that's ahead of them would otherwise go unfed.
fn Planner.feed_in_turn(edit self, line: [Size], take for_meals: Ledger, edit stays: List<Stay>) {
  var left = for_meals
  for at in line {
    @feed_what_there_is(at)
    if @servings[at] is :unfed and @food_for_today(at, left) is some(food_id) {
      @take_back_meals(@todays_need(at, food_id), edit stays)
      @feed_what_there_is(at)
    }

    if @servings[at] is :meal(given) { left.hold(@todays_need(at, given.menu.food_id())) }
  }
}

// Takes back meals and exits, from the end of the line, until there's enough for the need.
fn Planner.take_back_meals(edit self, need: Need, edit stays: List<Stay>) {
  while not @books.reserved.covers(need) {
    place = stays.find_last_where(stay => stay.food_id() == need.food_id)
      else panic("the rest of the food was served out of turn")
    last = stays.remove(place)
    @books.take_back(last)
    @servings[last.at] = :unfed
  }
}

// Gives an animal that has no meal yet a day's ration of one food, if there's any that it may eat.
fn Planner.feed_what_there_is(edit self, at: Size) {
  if @servings[at] is not :unfed { return }
  food_id =
    @food_for_today(at, @books.outlook) else @food_for_today(at, @books.reserved) else return
  @books.reserve(@todays_need(at, food_id))
  @hold_exit(at, food_id, 1)
  @serve(at, :single(food_id), @why_abrupt(at, food_id))
}

// Returns a food that `ledger` has today's ration of, and a familiar one if it can.
fn Planner.food_for_today(self, at: Size, ledger: Ledger) -> FoodId? {
  familiar = @state.animals[at].last_menu?.familiar_food_ids() else []
  @best_food(at, familiar, food_id => ledger.covers(@todays_need(at, food_id)))
    else @best_food(at, @choices.food_ids, food_id => ledger.covers(@todays_need(at, food_id)))
}

fn Planner.best_food(self, at: Size, food_ids: [FoodId], fits: fn(FoodId) -> Bool) -> FoodId? {
  @choices.longest_lasting(@state.animals[at], food_ids, @books.reserved, fits)
}

// Returns none if a bowl of just this food is no change for the animal.
fn Planner.why_abrupt(self, at: Size, food_id: FoodId) -> Abrupt? {
  last_menu = try @state.animals[at].last_menu
  if not meal.is_sudden(last_menu, :single(food_id)) { return none }

  familiar = last_menu.familiar_food_ids()
  if familiar.all(each => @may_eat(at, each)) { :not_enough_food } else { :not_approved }
}

// ## Staying on a food

// This holds nothing if there isn't enough for it.
fn Planner.hold_exit(edit self, at: Size, food_id: FoodId, first_day: Size) {
  _ = @books.try_hold_exit(at, @exit_need(at, food_id, first_day))
}

// Holds an exit for an animal that's settled on a food it may eat, and serves it that food if it's
// due today. Returns its stay if it did both.
fn Planner.keep_on_its_food(edit self, at: Size) -> Stay? {
  last_menu = try @state.animals[at].last_menu
  food_id = last_menu.food_id()
  if last_menu.next_mix() is not none or not @may_eat(at, food_id) { return none }

  first_day = @first_day_due(at)
  if first_day > 0 {
    @hold_exit(at, food_id, first_day)
    return none
  }

  stay = try @books.begin_stay(at, @ration(at, food_id), @exit_need(at, food_id, 0))
  @serve(at, :single(food_id))
  stay
}

// Has each of these animals stay another day, or else start a changeover to a food that would last
// `least_days`. Returns those that can do neither, which are still served their food today.
fn Planner.stay_or_change(edit self, stays: [Stay], least_days: Size) -> List<Stay> {
  var stuck = List<Stay>()
  for stay in take @books.extend_stays(stays) {
    if not @start_changeover(stay, least_days) { stuck.push(stay) }
  }

  stuck
}

// As `stay_or_change`, but any food will do. One that has none to go to stays without its spare.
fn Planner.settle(edit self, stays: [Stay]) {
  for stay in @stay_or_change(stays, least_days: 0) { @books.extend_without_spare(stay) }
}

// ## Changeovers

// Returns the animals whose changeovers go on. They get their food in the order in which they end,
// which is the same tomorrow. In another order, one that has its food today could lose it then.
fn Planner.continue_changeovers(edit self) -> Set<Size> {
  var changing = Set<Size>()
  for at in by_priority(@state.animals).sorted_by(each => @first_settled_day(each)) {
    if @continue_changeover(at) { changing.add(at) }
  }

  changing
}

// Reserves the rest of the changeover that an animal is in, and serves today's part of it. Returns
// false if it's in none, or if that can't be finished.
fn Planner.continue_changeover(edit self, at: Size) -> Bool {
  mix = @state.animals[at].last_menu?.next_mix() else return false
  if not (@may_eat(at, mix.from) and @may_eat(at, mix.to)) { return false }

  first_day = @first_day_due(at)
  old_food = @mixed_need(at, mix.from, meal.old_portion, first_day, mix.day)
  new_food = @mixed_need(at, mix.to, meal.new_portion, first_day, mix.day)
  if not @books.try_reserve_changeover(at, old_food, new_food) { return false }

  if first_day == 0 { @serve(at, :mixed(mix)) }
  true
}

fn Planner.hold_exit_after_changeover(edit self, at: Size) {
  last_menu = @state.animals[at].last_menu else panic("its changeover has begun")
  @hold_exit(at, last_menu.food_id(), @first_settled_day(at))
}

// Turns an animal's exit into a changeover that starts today. Returns false, and leaves it on its
// food, if there's nothing to change to.
fn Planner.start_changeover(edit self, stay: Stay, least_days: Size) -> Bool {
  (at, from) = (stay.at, stay.food_id())
  to = @best_food(at, @choices.food_ids, food_id => food_id != from and @can_change_to(at, food_id))
    else return false
  if @choices.days_it_would_last(@state.animals[at], to, @books.reserved) < least_days {
    return false
  }

  if not @books.try_reserve_exit(stay) { return false }

  @books.reserve(@mixed_need(at, to, meal.new_portion))
  @hold_exit(at, to, mixed_days)
  @serve(at, :mixed(Mix { from, to, day: 1 }))
  true
}

// A food is only worth changing to if there's a whole meal of it after the mixed days.
fn Planner.can_change_to(self, at: Size, food_id: FoodId) -> Bool {
  var need = @mixed_need(at, food_id, meal.new_portion)
  need.grams.push(@ration(at, food_id))
  @books.outlook.covers(need)
}

// ## Restricted diets

// Has each of these animals, whose diets are as strict as `diet`, stay on its food or leave it.
//
// Making way takes two rounds, so it also lets those with a good food to go to choose ahead of
// their turn. A restricted diet only gives up its turn like that when food is kept back for a
// stricter one. Ordinary animals always do, so they choose alike whether or not any is kept back.
fn Planner.choose(edit self, diet: Diet, stays: [Stay], kept_back: [Need]) {
  keeps_to_turns = diet is not :ordinary and kept_back.is_empty()
  if keeps_to_turns { @settle(stays) } else { @make_way(stays, kept_back) }
}

// Has these animals leave a food that's kept back, but only if they have a good food to go to. The
// rest then settle as if nothing were kept back.
fn Planner.make_way(edit self, stays: [Stay], kept_back: [Need]) {
  stuck = @stay_or_change(stays, least_days: days_worth_a_change)
  if stuck.is_empty() { return }

  for need in kept_back { @books.stop_keeping_back(need) }
  @settle(stuck)
  for need in kept_back { @books.keep_back(need) }
}

// Holds what there is of each restricted animal's meals from tomorrow to the horizon, in its own
// food and then in the others that are approved for it. Returns what it held.
fn Planner.keep_back_for_restricted(edit self, animals: [Size]) -> List<Need> {
  var held = List<Need>()
  for at in animals {
    patient = @state.animals[at]
    :restricted(list) = patient.diet else continue
    own = patient.last_menu?.food_id()

    var first_day = max(@first_day_due(at), 1)
    for food_id in list.approved_food_ids.sorted_by(each => own != each) {
      ration = @ration(at, food_id)
      days = @books.outlook.days_covered(food_id, first_day, horizon_days, _ => ration)
      if days == 0 or not @may_eat(at, food_id) { continue }

      need = Need { food_id, first_day, grams: List.filled(days, ration) }
      @books.keep_back(need)
      held.push(need)
      first_day += days
    }
  }

  held
}
