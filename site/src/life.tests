import ./lives { life_at, moves_until }

test "any set of bends can be pinched off, and the years still add up" (skipped: Set<Bend>) {
  chosen = Bend.all.filter(bend => skipped.has(bend))
  life = life_at(75, :roam, chosen)
  missed = chosen.sum(bend => bend.to - bend.from)
  expect life.stage is :near_sea and life.lakes == chosen
  expect life.ledger() == Ledger { age: 75, lived: 75 - missed, skipped: missed }
}

test "a bend can't be pinched off once you're in it" {
  var life = life_at(12, :toil, [])
  expect life.make(:go_round) and not life.make(:pinch)
}

test "dull years use up your spark, and a skip brings it back" {
  expect life_at(20, :toil, []).spark == 7
  expect life_at(27, :toil, []).spark == 3
  expect life_at(35, :toil, []).spark == 0
  expect life_at(46, :toil, [:commute]).spark == 12
}

test "with no spark, only a well-worn habit can be chosen" {
  var life = life_at(36, :toil, [])
  expect not life.make(:choose(:roam)) and life.make(:choose(:toil))
}

test "people grow fond of you only while you have some spark" {
  // The spark runs out at 30, between Nell's birth and the promise over the washing.
  life = life_at(75, :toil, [], has_promises: false)
  expect Person.all.map(person => life.fondness(person)) == [4, 4, 3, 3, 2]
  expect life.on_the_shore() == [:wren, :otto]
}

test "you can't leave a kitchen until everyone has had a reply" {
  var life = life_at(12, :toil, [])
  expect life.make(:pinch)
  for _ in 0..3 {
    expect not life.make(:leave_kitchen)
    expect life.make(:open_door) and life.make(:reply(:bluff(:toil)))
  }

  expect life.make(:leave_kitchen) and life.stage is :at_neck(:first_job)
}

test "a skipped wedding stays a secret until you leave the kitchen" {
  var life = life_at(20, :bristle, [])
  expect life.make(:pinch) and life.cast().name(:spouse) == "Someone"
  expect life_at(27, :bristle, [:first_job]).cast().name(:spouse) == "Marit"
}

test "just one lake can be read, and only near the sea" {
  var early = life_at(64, :toil, [:school])
  expect not early.make(:visit_lake(:school))

  var life = life_at(75, :toil, [:school, :baby])
  expect not life.make(:visit_lake(:commute))
  expect life.make(:visit_lake(:baby)) and not life.make(:visit_lake(:school))
  readable = life.diary().filter(year => year.is_skipped).map(year => year.age)
  expect readable == [27, 28, 29, 30, 31, 32, 33, 34]
}

// Every move that the page can offer, apart from leaving for the sea.
fn every_move() -> List<Move> {
  Habit.all.flat_map(habit => [
    Move.choose(habit),
    Move.reply(:bluff(habit)),
    Move.answer(:offer(habit)),
  ])
    + Spot.all.map(spot => Move.look(spot))
    + Bend.all.map(bend => Move.visit_lake(bend))
    + [
      :go_round, :pinch, :open_door, :reply(:own_up), :leave_kitchen, :answer(:let_drop), :end_call,
    ]
}

test "however you play, hearts and spark stay in range, and you reach the sea" (seed: Seed) {
  var life = Life(seed), turn = 0
  while life.stage is not :near_sea {
    allowed = every_move().filter(move => is_allowed(life, move))
    expect not allowed.is_empty()
    expect life.make(allowed[dice.roll(seed, :habit, turn) % allowed.size])
    expect Person.all.all(person => 0 <= life.fondness(person) <= 5) and 0 <= life.spark <= 12
    turn += 1
  }

  expect life.age() == 75
}

fn is_allowed(life: Life, move: Move) -> Bool {
  var trial = copy life
  trial.make(move)
}

test "the order of a call's versions depends on the dice, and not on which is true" (
  promise: Promise,
  truth: Habit,
  other: Habit,
  seed: Seed,
) {
  versions = life_at(promise.due_at, truth, [], seed: seed).versions_of(promise)
  expect versions.size == 4
  expect versions == life_at(promise.due_at, other, [], seed: seed).versions_of(promise)
}

test "the true version of a skipped promise comes in each place about as often" {
  var places = [0; 4]
  for seed in 0..400 {
    start = [Habit.please, :toil, :roam].map(habit => Move.choose(habit))
    life = replay(Seed(seed), start + moves_until(24, :toil, [:school])[3..])
    truth = life.past.years[14 - first_age].habit
    places[life.versions_of(:trip).find(truth) else panic("it's on offer")] += 1
  }

  expect places.all(times => 70 <= times <= 130)
}
