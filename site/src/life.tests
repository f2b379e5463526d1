import random
import ./bluff { Verdict }
import ./lives { life_at, moves_until }

test "any set of bends can be pinched off, and the years still add up" (skipped: Set<Bend>) {
  chosen = Bend.all.filter(bend => skipped.has(bend))
  life = life_at(75, :roam, chosen)
  missed = chosen.sum(bend => bend.to - bend.from)
  expect life.stage is :near_sea and life.lakes == chosen
  expect life.ledger() == Ledger { age: 75, lived: 75 - missed, skipped: missed }
}

test "a bend can't be pinched off once you're in it" {
  var life = life_at(12, :toil, [])
  expect life.make(:go_round) and not life.make(:pinch)
}

test "dull years use up your spark, and a skip brings it back" {
  expect life_at(20, :toil, []).spark == 7
  expect life_at(27, :toil, []).spark == 3
  expect life_at(35, :toil, []).spark == 0
  expect life_at(46, :toil, [:commute]).spark == 12
}

test "with no spark, only a well-worn habit can be chosen" {
  var life = life_at(36, :toil, [])
  expect not life.make(:choose(:roam)) and life.make(:choose(:toil))
}

test "people grow fond of you only while you have some spark" {
  // The spark runs out at 30, between Nell's birth and the promise over the washing.
  life = life_at(75, :toil, [], has_promises: false)
  expect Person.all.map(person => life.fondness(person)) == [4, 4, 3, 3, 2]
  expect life.on_the_shore() == [:wren, :otto]
}

test "you can't leave a kitchen until everyone has had a reply" {
  var life = life_at(12, :toil, [])
  expect life.make(:pinch)
  for _ in 0..3 {
    expect not life.make(:leave_kitchen)
    expect life.make(:open_door) and life.make(:reply(:bluff(:toil)))
  }

  expect life.make(:leave_kitchen) and life.stage is :at_neck(:first_job)
}

test "a skipped wedding stays a secret until you leave the kitchen" {
  var life = life_at(20, :bristle, [])
  expect life.make(:pinch) and life.cast().name(:spouse) == "Someone"
  expect life_at(27, :bristle, [:first_job]).cast().name(:spouse) == "Marit"
}

test "just one lake can be read, and only near the sea" {
  var early = life_at(64, :toil, [:school])
  expect not early.make(:visit_lake(:school))

  var life = life_at(75, :toil, [:school, :baby])
  expect not life.make(:visit_lake(:commute))
  expect life.make(:visit_lake(:baby)) and not life.make(:visit_lake(:school))
  readable = life.diary().filter(year => year.is_skipped).map(year => year.age)
  expect readable == [27, 28, 29, 30, 31, 32, 33, 34]
}

// Every move that the page can offer, apart from leaving for the sea.
fn every_move() -> List<Move> {
  Habit.all.flat_map(habit => [
    Move.choose(habit),
    Move.reply(:bluff(habit)),
    Move.answer(:offer(habit)),
  ])
    + Spot.all.map(spot => Move.look(spot))
    + Bend.all.map(bend => Move.visit_lake(bend))
    + [
      :go_round, :pinch, :open_door, :reply(:own_up), :leave_kitchen, :answer(:let_drop), :end_call,
    ]
}

test "however you play, hearts and spark stay in range, and you reach the sea" (seed: Seed) {
  var life = Life(seed), turn = 0
  while life.stage is not :near_sea {
    allowed = every_move().filter(move => is_allowed(life, move))
    expect not allowed.is_empty()
    expect life.make(allowed[dice.roll(seed, :habit, turn) % allowed.size])
    expect Person.all.all(person => 0 <= life.fondness(person) <= 5) and 0 <= life.spark <= 12
    turn += 1
  }

  expect life.age() == 75
}

fn is_allowed(life: Life, move: Move) -> Bool {
  var trial = copy life
  trial.make(move)
}

test "the order of a call's versions depends on the dice, and not on which is true" (
  promise: Promise,
  truth: Habit,
  other: Habit,
  seed: Seed,
) {
  versions = life_at(promise.due_at, truth, [], seed: seed).versions_of(promise)
  expect versions.size == 4
  expect versions == life_at(promise.due_at, other, [], seed: seed).versions_of(promise)
}

test "the true version of a skipped promise comes in each place about as often" {
  var places = [0; 4]
  for seed in 0..400 {
    start = [Habit.please, :toil, :roam].map(habit => Move.choose(habit))
    life = replay(Seed(seed), start + moves_until(24, :toil, [:school])[3..])
    truth = life.past.years[14 - first_age].habit
    places[life.versions_of(:trip).find(truth) else panic("it's on offer")] += 1
  }

  expect places.all(times => 70 <= times <= 130)
}

// Whom each promise is to, when it's made and when it's due, as the rules give them.
const schedule = [
  (Person.wren, 14, 24), (:otto, 21, 30), (:spouse, 31, 41), (:nell, 36, 49), (:wren, 53, 60),
  (:otto, 57, 68), (:nell, 66, 75),
]

// A plain account of the promises, which only watches the moves. Its lists follow `schedule`.
data Model {
  hearts: List<Int> = [1, 1, 0, 2, 2],
  spark: Int = 12,
  statuses: List<Status> = List.filled(7, :open),
  listed: Set<Int> = Set(),
  known: Set<Int> = Set(),
  found: List<Hint> = [],
  said: Map<Int, Exchange> = Map(),
  fooled: List<(Int, Person)> = [],
  found_out: Int = 0,
}

fn Model.win(edit self, person: Person, hearts: Int) {
  @hearts[Int(person)] = (@hearts[Int(person)] + hearts).clamp(0, 5)
}

fn Model.settle(edit self, i: Int, status: Status, hearts: Int) {
  expect @statuses[i] == :open
  @statuses[i] = status
  @win(schedule[i].0, hearts)
}

fn Model.follow(edit self, before: Life, move: Move, after: Life) {
  age = before.age()
  match (before.stage, move) {
    (_, :choose(_)) => {
      subject = script.episode_at(age)?.subject
      if subject is some(person) and @spark > 0 { @win(person, 1) }
      if subject is none and @spark > 0 { @spark -= 1 }
      _ = @listed.add(age)
      _ = @known.add(age)
    }
    (_, :pinch) => {
      @spark = 12
      for i, (_, _, due) in schedule {
        if age <= due < after.age() { @settle(i, :missed, -1) }
      }
    }
    (:in_kitchen(kitchen, _), :reply(reply)) => {
      question = kitchen.question() else panic("someone is waiting")
      was_there = kitchen.snapshots()
        .any(it => { it.age == question.age and it.witnesses.has(question.asker) })

      if was_there { _ = @known.add(question.age) }
      truth = before.past.years[question.age - 9].habit
      @note_reply(question.asker, question.age, reply, if was_there { some(truth) } else { none })
      :bluff(story) = reply else return
      is_false = story != truth
      @win(question.asker, if is_false and was_there { -2 } else { 1 })
      if is_false and not was_there { @fooled.push((question.age, question.asker)) }
    }
    (:in_kitchen(kitchen, bend), :leave_kitchen) => {
      @found += kitchen.hints()
      for year in bend.from..bend.to { _ = @listed.add(year) }
    }
    (_, :visit_lake(bend)) => for year in bend.from..bend.to { _ = @known.add(year) }
    (_, :answer(answer)) => @answer(before, answer)
    else => {}
  }
}

// `truth` is what the asker knows. Nobody asks about a year twice.
fn Model.note_reply(edit self, asker: Person, age: Int, reply: Reply, truth: Habit?) {
  verdict: Verdict = match (reply, truth) {
    (:own_up, none) => :shrugged
    (:own_up, some(_)) => :forgiven
    (:bluff(_), none) => :believed
    (:bluff(story), some(habit)) => if story == habit { :remembered } else { :caught }
  }

  expect not @said.has(age)
  @said[age] = Exchange { asker, age, reply, verdict, truth }
}

fn Model.answer(edit self, life: Life, answer: Answer) {
  i = schedule.find_where(it => it.2 == life.age()) else panic("no promise is due")
  made = schedule[i].1
  if answer is :offer(habit) {
    expect @spark >= 2
    @spark -= 2
    is_right = habit == life.past.years[made - 9].habit
    if is_right { @settle(i, :kept, 1) } else { @settle(i, :botched, -2) }
  } else {
    @settle(i, :dropped, -1)
  }

  _ = @known.add(made)
  for (age, person) in copy @fooled {
    if age == made {
      @win(person, -2)
      @found_out += 1
    }
  }
}

fn Model.list(self, life: Life) -> List<Entry> {
  var entries = List<Entry>()
  for i, (_, made, _) in schedule {
    if not @listed.has(made) { continue }
    version = if @known.has(made) { some(life.past.years[made - 9].habit) } else { none }
    hints = @found.filter(hint => hint.age == made and version is none)
    exchange = @said.get(made)
    expect (exchange is not none) == life.past.years[made - 9].is_skipped
    entries.push(Entry { promise: Promise.all[i], status: @statuses[i], version, hints, exchange })
  }

  entries
}

test "however you play, the hearts, the spark and the list agree with a plain account" (
  seed: Seed,
) {
  moves = every_move() + [:sail]
  var life = Life(seed), model = Model {}, rng = random.new(seed)
  while life.stage is not :at_sea {
    move = moves[rng.below(moves.size)]
    before = copy life
    if not life.make(move) { continue }
    model.follow(before, move, life)
    expect Person.all.map(person => life.fondness(person)) == model.hearts
    expect life.spark == model.spark and life.promise_list() == model.list(life)
  }

  expect not model.statuses.has(:open)
  expect life.calls.sum(call => call.undeceived.size) == model.found_out
}
