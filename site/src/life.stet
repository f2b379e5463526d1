// A whole life, and the moves that take it down the river. Its past is private to this file, so
// the page can only read the years that `diary` gives out.
import json { Json }
import ./bends { Bend, last_age }
import ./bluff { Reply }
import ./dice { Seed }
import ./habits { Habit, Practice }
import ./kitchen { Exchange, Hint, Kitchen, Spot }
import ./past { Ledger, Past, Year, first_age }
import ./people { Cast, Person }
import ./promises { Answer, Call, Promise, Status }
import ./story/script

// Each dull year that you live uses up one spark, and a skip brings them all back.
pub const full_spark = 12

// Whoever is fond enough of you at the end comes down to the shore.
pub const most_fondness = 5
pub const shore_fondness = 4

pub type Stage =
  | living
  | at_neck(Bend)
  | in_kitchen(Kitchen, after: Bend)
  | called(Promise)
  | answered(Call)
  | near_sea
  | at_sea

pub type Move =
  | choose(Habit)
  | go_round
  | pinch
  | look(Spot)
  | open_door
  | reply(Reply)
  | leave_kitchen
  | visit_lake(Bend)
  | sail
  | answer(Answer)
  | end_call

pub Move is Json

// In a life that was begun before there were calls, `has_promises` is false and none falls due.
pub type Life {
  seed: Seed,
  pub readonly has_promises: Bool,
  past: Past = Past(),
  pub readonly stage: Stage = :living,
  pub readonly spark: Int = full_spark,
  fondness_by_person: Map<Person, Int> = Map(),
  pub readonly lakes: List<Bend> = [],
  pub readonly visited_lake: Bend? = none,
  pub readonly exchanges: List<Exchange> = [],
  pub readonly calls: List<Call> = [],
  // What you found in the kitchens that you've left.
  hints: List<Hint> = [],
}
  // A kitchen's hints come from this life's own past, and from the bend that was just skipped.
  claim if @stage is :in_kitchen(kitchen, _) { kitchen.follows(@past.years) }
  claim if @stage is :in_kitchen(kitchen, bend) {
    @past.age() == bend.to and kitchen.is_made_from(@past.years[bend.from - first_age..], @seed)
  }
  // You can only visit a lake that you cut off, and only near the sea.
  claim if @visited_lake is some(bend) {
    @lakes.has(bend)
      and @past.age() == last_age
      and @stage is :near_sea | :called(_) | :answered(_) | :at_sea
  }
  // The lakes are just the bends whose years were skipped. Each is behind you, and is listed once.
  claim every year in @past.years {
    year.is_skipped == any bend in @lakes { bend.from <= year.age < bend.to }
  }
  claim every bend in @lakes { bend.to <= @past.age() }
  claim every i in 1..@lakes.size { @lakes[i - 1].to <= @lakes[i].from }
  // You've only been asked about years that you skipped.
  claim every exchange in @exchanges {
    any bend in @lakes { bend.from <= exchange.age < bend.to }
  }
  // The sea comes at the last age, and you live no year beyond it.
  claim if @stage is :near_sea | :at_sea { @past.age() == last_age }
  claim if @stage is :living { @past.age() < last_age }
  claim if @stage is :at_neck(bend) { @past.age() == bend.from }
  // A call comes at its promise's age, and its verdict is that of the answer you've just given.
  claim if @stage is :called(promise) { @has_promises and @past.age() == promise.due_at }
  claim if @stage is :answered(call) {
    @past.age() == call.promise.due_at and @calls.last() == call
  }
  // A promise that's behind you was settled just once, by a call or a pinch, and no other has been.
  claim every promise: Promise {
    if @has_promises {
      times_settled(promise, @calls, @lakes)
        == (if is_behind(promise, @past.age(), @stage) { 1 } else { 0 })
    }
  }
  claim @has_promises or @calls.is_empty()
  claim 0 <= @spark <= full_spark
  claim every _, fondness in @fondness_by_person { 0 <= fondness <= most_fondness }
  // The first year is always lived, so the autopilot always has a habit to use.
  claim if @past.years.is_empty() { @spark == full_spark }
  claim if @past.years.is_empty() { @stage is :living } else { not @past.years[0].is_skipped }

spec fn times_settled(promise: Promise, calls: [Call], lakes: [Bend]) -> Int {
  calls.count(call => call.promise == promise)
    + lakes.count(bend => bend.from <= promise.due_at < bend.to)
}

spec fn is_behind(promise: Promise, age: Int, stage: Stage) -> Bool {
  promise.due_at < age or (promise.due_at == age and stage is :answered(_) | :living | :at_sea)
}

pub fn Life.new(seed: Seed, has_promises: Bool = true) -> Life { Life { seed, has_promises } }

// A move that isn't allowed is passed over.
pub fn replay(seed: Seed, moves: [Move], has_promises: Bool = true) -> Life {
  // No list of moves, even one that was saved by hand, can make this panic or hang.
  claim never panics
  claim terminates
  claim result.has_promises == has_promises

  var life = Life(seed, has_promises: has_promises)
  for move in moves { _ = life.make(move) }
  life
}

// Returns false if the move isn't allowed now.
pub fn Life.make(edit self, move: Move) -> Bool {
  claim never panics

  // A move that's refused changes nothing, so a save that holds one replays as if it didn't.
  claim result or identical(self, old self)

  // Every move that's taken brings the sea nearer, and until then there's always one to take.
  claim if result { 0 <= @distance_to_sea() < old @distance_to_sea() }
  claim if move == old @way_onward() and old @stage is not :at_sea { result }

  // Once you've visited a lake, no move takes you to another.
  claim if old @visited_lake is not none { @visited_lake == old @visited_lake }

  // Until then any lake is open to you near the sea, and you go only to the one that you ask for.
  claim if move is :visit_lake(bend) {
    result == (old @stage is :near_sea and old @visited_lake is none and @lakes.has(bend))
      and (not result or @visited_lake == bend)
  } else {
    @visited_lake == old @visited_lake
  }

  // No move rewrites the past, or rolls the dice afresh, or changes which rules a life has.
  claim @past.years.starts_with(old @past.years) and @seed == old @seed
  claim @has_promises == old @has_promises

  // Any bend can be pinched off, and then every one of its years is played out.
  claim if move is :pinch and old @stage is :at_neck(bend) {
    result
      and @past.age() == bend.to
      and @past.ledger().skipped == old @past.ledger().skipped + bend.length()
      and @lakes == old @lakes + [bend]
  }

  // A pinch always lands you in that bend's kitchen, before you've looked at anything or met
  // anyone.
  claim if move is :pinch and old @stage is :at_neck(bend) {
    @stage is :in_kitchen(kitchen, after) and after == bend and kitchen.is_untouched()
  }

  // Only you can put out to sea, so nothing takes you past your chance to visit a lake.
  claim if @has_set_sail() {
    old @has_set_sail() or (old @stage is :near_sea and move is :sail)
  }

  // A call takes any answer that you can afford, and nothing else ends it or adds to the record.
  claim if move is :answer(answer) {
    result == (old @stage is :called(_) and (answer is :let_drop or old @spark >= 2))
      and (not result or @has_answered_call(old self, answer))
  } else {
    @calls == old @calls and (old @stage is not :called(_) or not result)
  }

  // You keep just the hints that you found in a kitchen.
  claim if result and move is :leave_kitchen and old @stage is :in_kitchen(kitchen, _) {
    @hints == old @hints + kitchen.hints()
  } else {
    @hints == old @hints
  }

  // What you've told people stays on record, and only a reply to a question adds to it.
  claim (move is :reply(_) and old @is_being_asked()) or @exchanges == old @exchanges

  // Only a pinch skips a year, and only a choice lives one.
  claim match move {
    :choose(habit) if result =>
      @past.years == old @past.years + [Year { age: old @age(), habit, is_skipped: false }]
    :pinch if result => old @stage is :at_neck(_)
    else => @past.years == old @past.years
  }

  // No move carries you past a bend's neck. You stop there, until you pinch it or go round.
  claim every bend: Bend {
    if old @age() < bend.from { @age() <= bend.from }
  }

  claim every bend: Bend {
    if result and @age() == bend.from and move is not :go_round {
      @stage is :in_kitchen(_, _) or (@stage is :at_neck(ahead) and ahead == bend)
    }
  }

  // With no spark left, you can only do what the autopilot would.
  claim if move is :choose(habit) {
    result
      == (old @stage is :living and (old @spark > 0 or habits.is_well_worn(old @practice(), habit)))
  }

  // Any photograph can be turned over, and any three places searched, even with someone at the
  // door.
  claim if move is :look(spot) and old @stage is :in_kitchen(before, _) {
    is_in_time = spot.is_photo or before.seen.count(it => not it.is_photo) < 3
    result == (is_in_time and not before.seen.has(spot))
      and (not result
        or (@stage is :in_kitchen(kitchen, _) and kitchen.seen == before.seen + [spot]))
  }

  // There's no way out of a kitchen while someone is still to be answered.
  claim if old @stage is :in_kitchen(kitchen, _) and kitchen.visitors_left() > 0 {
    @stage is :in_kitchen(_, _)
  }

  // Whoever is at the door takes any reply, and judges it by what happened in this life.
  claim if move is :reply(reply) and old @is_being_asked() {
    result and @has_answered(old self, reply)
  }

  // Hearts and spark go as the page says that they will.
  claim every person: Person {
    if result {
      @fondness(person) == (old @fondness(person) + @hearts_won(old self, move, person)).clamp(0, 5)
    }
  }

  claim @spark == match move {
    :pinch if result => 12
    :answer(:offer(_)) if result => old @spark - 2
    :choose(_) if result and script.episode_at(old @age()) is none => max(old @spark - 1, 0)
    else => old @spark
  }

  // Nobody thinks less of you unless you've told them a false story, or not kept a promise to them.
  claim every person: Person {
    if @fondness(person) < old @fondness(person) {
      match move {
        :reply(:bluff(story)) => @exchanges.last() is some(exchange)
          and exchange.asker == person
          and story != @habit_at(exchange.age)
        :answer(answer) => old @stage is :called(promise)
          and ((promise.person == person and answer != :offer(@habit_at(promise.made_at)))
            or @has_fooled(person, promise))
        :pinch => @has_skipped_a_promise_to(person, old @age())
        else => false
      }
    }
  }

  match move {
    :choose(habit) => @choose(habit)
    :go_round => @go_round()
    :pinch => @pinch()
    :look(spot) => if edit @stage is :in_kitchen(kitchen, _) { kitchen.look(spot) } else { false }
    :open_door => if edit @stage is :in_kitchen(kitchen, _) { kitchen.open_door() } else { false }
    :reply(reply) => @reply(reply)
    :leave_kitchen => @leave_kitchen()
    :visit_lake(bend) => @visit_lake(bend)
    :sail => @sail()
    :answer(answer) => @answer(answer)
    :end_call => @end_call()
  }
}

// A limit on the moves that are left. A year counts for more than all the moves of a kitchen.
spec fn Life.distance_to_sea(self) -> Int {
  within_year = match @stage {
    :living | :at_sea => 0
    :at_neck(_) | :answered(_) => 1
    :called(_) => 2
    :near_sea => if @visited_lake is none { 4 } else { 3 }
    :in_kitchen(kitchen, _) => 5 + kitchen.moves_left()
  }

  40 * (last_age - @age()) + within_year
}

// A move that's open to you wherever you are, even with no spark.
spec fn Life.way_onward(self) -> Move {
  match @stage {
    :living => :choose(habits.most_practiced(@practice()))
    :at_neck(_) => :go_round
    :in_kitchen(_, _) if @is_being_asked() => :reply(:own_up)
    :in_kitchen(kitchen, _) => if kitchen.visitors_left() > 0 { :open_door } else { :leave_kitchen }
    :called(_) => :answer(:let_drop)
    :answered(_) => :end_call
    :near_sea | :at_sea => :sail
  }
}

// What `move`, which led here from `before`, won from `person` or lost with them.
spec fn Life.hearts_won(self, before: Life, move: Move, person: Person) -> Int {
  if move is :choose(_) {
    is_about_them = script.episode_at(before.age())?.subject == person
    return if is_about_them and before.spark > 0 { 1 } else { 0 }
  }

  if move is :pinch {
    return if @has_skipped_a_promise_to(person, before.age()) { -1 } else { 0 }
  }

  if move is :answer(answer) and before.stage is :called(promise) {
    won = match answer {
      :offer(habit) => if habit == @habit_at(promise.made_at) { 1 } else { -2 }
      :let_drop => -1
    }

    return (if promise.person == person { won } else { 0 })
      + (if @has_fooled(person, promise) { -2 } else { 0 })
  }

  exchange = @exchanges.last() else return 0
  if move is not :reply(:bluff(_)) or exchange.asker != person { return 0 }
  if exchange.verdict == :caught { -2 } else { 1 }
}

spec fn Life.habit_at(self, age: Int) -> Habit { @past.years[age - first_age].habit }

spec fn Life.has_skipped_a_promise_to(self, person: Person, since: Int) -> Bool {
  @has_promises and any promise: Promise {
    promise.person == person and since <= promise.due_at < @age()
  }
}

// Whether `person` believed a story about `promise` that wasn't true.
spec fn Life.has_fooled(self, person: Person, promise: Promise) -> Bool {
  any exchange in @exchanges {
    (exchange.asker, exchange.age, exchange.verdict) == (person, promise.made_at, :believed)
      and exchange.reply != :bluff(@habit_at(promise.made_at))
  }
}

// The caller says what you really promised, and word of it reaches just those that you had fooled.
spec fn Life.has_answered_call(self, before: Life, answer: Answer) -> Bool {
  :called(promise) = before.stage else return false
  :answered(call) = @stage else return false
  @calls == before.calls + [call]
    and (call.promise, call.answer, call.truth) == (promise, answer, @habit_at(promise.made_at))
    and every person: Person { call.undeceived.has(person) == @has_fooled(person, promise) }
}

spec fn Life.has_set_sail(self) -> Bool {
  @age() == last_age and @stage is :called(_) | :answered(_) | :at_sea
}

spec fn Life.is_being_asked(self) -> Bool {
  @stage is :in_kitchen(kitchen, _) and kitchen.question() is not none
}

// You're caught just when your story isn't what happened in the year that you were asked about, and
// whoever asked is in that year's photograph. Only such a person tells you the truth.
spec fn Life.has_answered(self, before: Life, reply: Reply) -> Bool {
  :in_kitchen(kitchen, _) = before.stage else return false
  question = kitchen.question() else return false
  exchange = @exchanges.last() else return false
  truth = before.past.years[question.age - first_age].habit
  is_false = reply is :bluff(story) and story != truth
  @exchanges == before.exchanges + [exchange]
    and (exchange.asker, exchange.age, exchange.reply) == (question.asker, question.age, reply)
    and (exchange.verdict == :caught)
      == (is_false and kitchen.pictures(question.asker, question.age))
    and (exchange.truth is not none) == kitchen.pictures(question.asker, question.age)
}

// With no spark left, you can only do what the autopilot would.
pub fn Life.can_choose(self, habit: Habit) -> Bool {
  @stage is :living and (@spark > 0 or habits.is_well_worn(@practice(), habit))
}

// Whether the last move lived a dull year, and the next can only live another. In a bend's first
// year, the last move was to go round, and in a year with a call it was to end that.
pub fn Life.can_hurry(self) -> Bool {
  @stage is :living
    and @age() > first_age
    and bends.starting_at(@age()) is none
    and @promise_due() is none
    and script.episode_at(@age() - 1) is none
    and script.episode_at(@age()) is none
}

fn Life.choose(edit self, habit: Habit) -> Bool {
  if not @can_choose(habit) { return false }
  if script.episode_at(@age()) is some(episode) {
    if @spark > 0 { @change_fondness(episode.subject, 1) }
  } else {
    @spark = max(@spark - 1, 0)
  }

  @past.live(habit)
  @stage = stage_at(@past.age(), @has_promises)
  true
}

fn stage_at(age: Int, has_promises: Bool) -> Stage {
  if age >= last_age { return :near_sea }
  if has_promises and promises.due_at(age) is some(promise) { return :called(promise) }
  if bends.starting_at(age) is some(bend) { :at_neck(bend) } else { :living }
}

fn Life.go_round(edit self) -> Bool {
  if @stage is not :at_neck(_) { return false }
  @stage = :living
  true
}

fn Life.pinch(edit self) -> Bool {
  :at_neck(bend) = @stage else return false
  if @promise_due_in(bend) is some(promise) {
    @change_fondness(promise.person, Status.missed.fondness)
  }

  skipped = @past.skip(bend.length(), @seed)
  @lakes.push(bend)
  @spark = full_spark
  @stage = :in_kitchen(Kitchen(skipped, @seed), bend)
  true
}

fn Life.reply(edit self, reply: Reply) -> Bool {
  claim if old @is_being_asked() { result and @has_answered(old self, reply) }

  answered = if edit @stage is :in_kitchen(kitchen, _) { kitchen.reply(reply) } else { none }
  exchange = answered else return false
  @change_fondness(exchange.asker, exchange.verdict.fondness)
  @exchanges.push(exchange)
  true
}

fn Life.leave_kitchen(edit self) -> Bool {
  :in_kitchen(kitchen, _) = @stage else return false
  if kitchen.visitors_left() > 0 { return false }
  @hints.extend(kitchen.hints())
  @stage = stage_at(@age(), @has_promises)
  true
}

pub fn Life.can_visit_a_lake(self) -> Bool {
  @stage is :near_sea and @visited_lake is none and not @lakes.is_empty()
}

fn Life.visit_lake(edit self, bend: Bend) -> Bool {
  if not @can_visit_a_lake() or not @lakes.has(bend) { return false }
  @visited_lake = bend
  true
}

fn Life.sail(edit self) -> Bool {
  if @stage is not :near_sea { return false }
  @stage = if @promise_due() is some(promise) { :called(promise) } else { :at_sea }
  true
}

fn Life.promise_due(self) -> Promise? {
  if @has_promises { promises.due_at(@age()) } else { none }
}

// The promise that pinching off `bend` misses.
pub fn Life.promise_due_in(self, bend: Bend) -> Promise? {
  if @has_promises { promises.due_in(bend) } else { none }
}

// A call has its own order, which says nothing of the order at the kitchen door.
pub fn Life.versions_of(self, promise: Promise) -> List<Habit> {
  claim every habit: Habit { result.has(habit) }

  bluff.answer_order(@seed, promise.due_at)
}

pub fn Life.can_afford_a_promise(self) -> Bool { @spark >= promises.spark_cost }

fn Life.answer(edit self, answer: Answer) -> Bool {
  claim every person: Person {
    if result and @stage is :answered(call) {
      @fondness(person) == (old @fondness(person) + call.hearts_from(person)).clamp(0, 5)
    }
  }

  claim if result { @has_answered_call(old self, answer) }

  :called(promise) = @stage else return false
  if answer is :offer(_) and not @can_afford_a_promise() { return false }
  truth = @past.years[promise.made_at - first_age].habit
  undeceived = Person.all.filter(person => @has_deceived(person, promise.made_at, truth))
  call = Call { promise, answer, truth, undeceived }
  for person in Person.all { @change_fondness(person, call.hearts_from(person)) }
  if answer is :offer(_) { @spark -= promises.spark_cost }
  @calls.push(call)
  @stage = :answered(call)
  true
}

fn Life.has_deceived(self, person: Person, age: Int, truth: Habit) -> Bool {
  @exchanges.any(it => {
    it.asker == person and it.age == age and it.verdict == :believed and it.reply != :bluff(truth)
  })
}

fn Life.end_call(edit self) -> Bool {
  :answered(call) = @stage else return false
  @stage = if call.promise.is_last() { :at_sea } else { :living }
  true
}

fn Life.change_fondness(edit self, person: Person, change: Int) {
  @fondness_by_person[person] = (@fondness(person) + change).clamp(0, most_fondness)
}

pub fn Life.fondness(self, person: Person) -> Int {
  @fondness_by_person.get(person) else person.first_fondness
}

pub fn Life.on_the_shore(self) -> List<Person> {
  Person.all.filter(person => @fondness(person) >= shore_fondness)
}

pub fn Life.age(self) -> Int { @past.age() }

pub fn Life.ledger(self) -> Ledger {
  claim result.lived + result.skipped == result.age and result.age == @age()

  @past.ledger()
}

pub fn Life.practice(self) -> Practice { @past.practice() }

// The years that you can read: those that you lived, and those in the lake that you visited.
pub fn Life.diary(self) -> List<Year> {
  claim every year in result {
    not year.is_skipped or (@visited_lake is some(bend) and bend.from <= year.age < bend.to)
  }

  claim every year in result { @past.years.has(year) }
  claim every year in @past.years { year.is_skipped or result.has(year) }

  // A visit gives you the whole of its lake.
  claim if @visited_lake is some(bend) {
    every age in bend.from..bend.to { result.has(@past.years[age - first_age]) }
  }

  @past.years.filter(year => not year.is_skipped or @is_in_visited_lake(year))
}

fn Life.is_in_visited_lake(self, year: Year) -> Bool {
  @visited_lake is some(bend) and bend.holds(year.age)
}

// A promise on your list. It has its `version` if you know that, and otherwise your `hints` at it.
// `exchange` is what you told the visitor who asked about it.
pub data Entry {
  promise: Promise,
  status: Status,
  version: Habit?,
  hints: List<Hint>,
  exchange: Exchange?,
}

pub fn Life.promise_list(self) -> List<Entry> {
  // A promise is on the list once you've lived its year or left its kitchen.
  claim every promise: Promise {
    is_in_its_kitchen = @stage is :in_kitchen(_, bend) and bend.from <= promise.made_at < bend.to
    result.count(entry => entry.promise == promise)
      == (if @has_promises and promise.made_at < @age() and not is_in_its_kitchen { 1 } else { 0 })
  }

  // It says what you promised just when you're allowed to know, and otherwise has what you found.
  claim every entry in result {
    if @may_know(entry.promise) {
      entry.version == @habit_at(entry.promise.made_at) and entry.hints.is_empty()
    } else {
      entry.version is none and entry.hints == @hints.filter(it => it.age == entry.promise.made_at)
    }
  }

  claim every entry in result { entry.status == @status_of(entry.promise) }

  // It has an exchange just when someone asked about that promise, and then it's one that you had.
  claim every entry in result {
    if entry.exchange is some(exchange) {
      @exchanges.has(exchange) and exchange.age == entry.promise.made_at
    } else {
      every exchange in @exchanges { exchange.age != entry.promise.made_at }
    }
  }

  // That's never about a year that you lived, and never carries a truth that you may not know.
  claim every entry in result {
    if entry.exchange is some(exchange) {
      @past.years[entry.promise.made_at - first_age].is_skipped
        and (exchange.truth is none or @may_know(entry.promise))
    }
  }

  Promise.all.filter(promise => @is_listed(promise)).map(promise => @entry_for(promise))
}

// You lived that year, or someone who was there has told or confirmed it, or you've visited its
// lake.
spec fn Life.may_know(self, promise: Promise) -> Bool {
  not @past.years[promise.made_at - first_age].is_skipped
    or (any exchange in @exchanges {
      exchange.age == promise.made_at and exchange.truth is not none
    })
    or (any call in @calls { call.promise == promise })
    or (@visited_lake is some(bend) and bend.from <= promise.made_at < bend.to)
}

fn Life.is_listed(self, promise: Promise) -> Bool {
  if @stage is :in_kitchen(_, bend) and bend.holds(promise.made_at) { return false }
  @has_promises and promise.made_at < @age()
}

fn Life.entry_for(self, promise: Promise) -> Entry {
  status = @status_of(promise)
  year = @past.years[promise.made_at - first_age]
  exchange = @exchanges.first_where(it => it.age == year.age)
  is_known = not year.is_skipped
    or @is_in_visited_lake(year)
    or @exchanges.any(it => it.age == year.age and it.truth is not none)
    or @calls.any(call => call.promise == promise)
  if is_known {
    return Entry { promise, status, version: year.habit, hints: [], exchange }
  }

  hints = @hints.filter(hint => hint.age == promise.made_at)
  Entry { promise, status, version: none, hints, exchange }
}

pub fn Life.status_of(self, promise: Promise) -> Status {
  claim (result == :open) == not (@has_promises and is_behind(promise, @age(), @stage))
  claim (result == :missed)
    == (@has_promises and any bend in @lakes { bend.from <= promise.due_at < bend.to })
  claim every call in @calls {
    if call.promise == promise { result == call.status() }
  }

  if @calls.first_where(call => call.promise == promise) is some(call) { return call.status() }
  if @lakes.any(bend => @promise_due_in(bend) == promise) { :missed } else { :open }
}

// If you skipped your wedding, you meet your other half once you've left that kitchen.
pub fn Life.cast(self) -> Cast {
  claim if @age() <= people.wedding_age or @stage is :in_kitchen(_, :first_job) {
    result.match_made is none
  } else {
    result.match_made == @past.years[people.wedding_age - first_age].habit
  }

  if @stage is :in_kitchen(_, bend) and bend.holds(people.wedding_age) { return Cast {} }
  Cast { match_made: @past.years.first_where(year => year.age == people.wedding_age)?.habit }
}

// By the time you're at sea, each promise has been settled exactly once.
pub proof fn every_promise_is_settled(life: Life, promise: Promise) {
  claim if life.has_promises and life.stage is :at_sea {
    times_settled(promise, life.calls, life.lakes) == 1 and life.status_of(promise) != :open
  }
}

// A quick press is heeded only while you can hurry. It then never decides an eventful year, a neck,
// a call or an answer, and never takes a verdict off the screen, since it can only live a dull
// year.
pub proof fn hurrying_is_harmless(life: Life, move: Move) {
  claim if life.can_hurry() and after(life, move) is some(next) {
    move is :choose(_)
      and life.stage is :living
      and script.episode_at(life.age()) is none
      and next.age() == life.age() + 1
      and every person: Person { next.fondness(person) == life.fondness(person) }
  }
}

// You can hurry exactly when the last move lived a dull year, and another is there to be lived.
pub proof fn hurrying_follows_a_dull_year(life: Life, move: Move) {
  claim if after(life, move) is some(next) {
    next.can_hurry()
      == (move is :choose(_)
        and script.episode_at(life.age()) is none
        and next.stage is :living
        and script.episode_at(next.age()) is none)
  }
}

// Where a move leads, or none if it's refused.
spec fn after(life: Life, move: Move) -> Life? {
  var next = life
  if next.make(move) { next } else { none }
}
