// A whole life, and what's true of every life. Its past is private to this file and its parts, so
// the page can only read the years that `diary` gives out.
import json { Json }
import ./bends { Bend, last_age }
import ./bluff { Reply }
import ./dice { Seed }
import ./habits { Habit, Practice }
import ./kitchen { Exchange, Hint, Kitchen, Spot }
import ./past { Ledger, Past, Year, first_age }
import ./people { Cast, Person }
import ./promises { Answer, Call, Promise, Status }
import ./story/script

part life/moves, life/move_specs, life/diary, life/promise_list, life/hurrying

// Each dull year that you live uses up one spark, and a skip brings them all back.
pub const full_spark = 12

// Whoever is fond enough of you at the end comes down to the shore.
pub const most_fondness = 5
pub const shore_fondness = 4

pub type Stage =
  | living
  | at_neck(Bend)
  | in_kitchen(Kitchen, after: Bend)
  | called(Promise)
  | answered(Call)
  | near_sea
  | at_sea

pub type Move =
  | choose(Habit)
  | go_round
  | pinch
  | look(Spot)
  | open_door
  | reply(Reply)
  | leave_kitchen
  | visit_lake(Bend)
  | sail
  | answer(Answer)
  | end_call

pub Move is Json

// A life without promises was begun before the game had them, and none falls due in it.
pub type Life {
  seed: Seed,
  pub readonly has_promises: Bool,
  past: Past = Past(),
  pub readonly stage: Stage = :living,
  pub readonly spark: Int = full_spark,
  fondness_by_person: Map<Person, Int> = Map(),
  pub readonly lakes: List<Bend> = [],
  pub readonly visited_lake: Bend? = none,
  pub readonly exchanges: List<Exchange> = [],
  pub readonly calls: List<Call> = [],
  // What you found in the kitchens that you've left.
  hints: List<Hint> = [],
}
  // A kitchen's hints come from this life's own past, and from the bend that was just skipped.
  claim if @stage is :in_kitchen(kitchen, _) { kitchen.follows(@past.years) }
  claim if @stage is :in_kitchen(kitchen, bend) {
    @past.age() == bend.to and kitchen.is_made_from(@past.years[bend.from - first_age..], @seed)
  }
  // You can only visit a lake that you cut off, and only near the sea.
  claim if @visited_lake is some(bend) {
    @lakes.has(bend)
      and @past.age() == last_age
      and @stage is :near_sea | :called(_) | :answered(_) | :at_sea
  }
  // The lakes are just the bends whose years were skipped. Each is behind you, and is listed once.
  claim every year in @past.years {
    year.is_skipped == any bend in @lakes { bend.from <= year.age < bend.to }
  }
  claim every bend in @lakes { bend.to <= @past.age() }
  claim every i in 1..@lakes.size { @lakes[i - 1].to <= @lakes[i].from }
  // You've only been asked about years that you skipped.
  claim every exchange in @exchanges {
    any bend in @lakes { bend.from <= exchange.age < bend.to }
  }
  // The sea comes at the last age, and you live no year beyond it.
  claim if @stage is :near_sea | :at_sea { @past.age() == last_age }
  claim if @stage is :living { @past.age() < last_age }
  claim if @stage is :at_neck(bend) { @past.age() == bend.from }
  // A call comes at its promise's age, and its verdict is that of the answer you've just given.
  claim if @stage is :called(promise) { @has_promises and @past.age() == promise.due_at }
  claim if @stage is :answered(call) {
    @past.age() == call.promise.due_at and @calls.last() == call
  }
  // A promise that's behind you was settled just once, by a call or a pinch, and no other has been.
  claim every promise: Promise {
    if @has_promises {
      times_settled(promise, @calls, @lakes)
        == (if is_behind(promise, @past.age(), @stage) { 1 } else { 0 })
    }
  }
  claim @has_promises or @calls.is_empty()
  claim 0 <= @spark <= full_spark
  claim every _, fondness in @fondness_by_person { 0 <= fondness <= most_fondness }
  // The first year is always lived, so the autopilot always has a habit to use.
  claim if @past.years.is_empty() { @spark == full_spark }
  claim if @past.years.is_empty() { @stage is :living } else { not @past.years[0].is_skipped }

spec fn times_settled(promise: Promise, calls: [Call], lakes: [Bend]) -> Int {
  calls.count(call => call.promise == promise)
    + lakes.count(bend => bend.from <= promise.due_at < bend.to)
}

spec fn is_behind(promise: Promise, age: Int, stage: Stage) -> Bool {
  promise.due_at < age or (promise.due_at == age and stage is :answered(_) | :living | :at_sea)
}

pub fn Life.new(seed: Seed, has_promises: Bool = true) -> Life { Life { seed, has_promises } }

// A move that isn't allowed is passed over.
pub fn replay(seed: Seed, moves: [Move], has_promises: Bool = true) -> Life {
  // No list of moves, even one that was saved by hand, can make this panic or hang.
  claim never panics
  claim terminates
  claim result.has_promises == has_promises

  var life = Life(seed, has_promises: has_promises)
  for move in moves { _ = life.make(move) }
  life
}

pub fn Life.fondness(self, person: Person) -> Int {
  @fondness_by_person.get(person) else person.first_fondness
}

pub fn Life.on_the_shore(self) -> List<Person> {
  Person.all.filter(person => @fondness(person) >= shore_fondness)
}

pub fn Life.age(self) -> Int { @past.age() }

pub fn Life.ledger(self) -> Ledger {
  claim result.lived + result.skipped == result.age and result.age == @age()

  @past.ledger()
}

pub fn Life.practice(self) -> Practice { @past.practice() }

// If you skipped your wedding, you meet your other half once you've left that kitchen.
pub fn Life.cast(self) -> Cast {
  claim if @age() <= people.wedding_age or @stage is :in_kitchen(_, :first_job) {
    result.match_made is none
  } else {
    result.match_made == @past.years[people.wedding_age - first_age].habit
  }

  if @stage is :in_kitchen(_, bend) and bend.holds(people.wedding_age) { return Cast {} }
  Cast { match_made: @past.years.first_where(year => year.age == people.wedding_age)?.habit }
}
