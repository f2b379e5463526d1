fn kitchen_after(bend: Bend, habit: Habit, seed: Seed) -> Kitchen {
  years = List.filled_by(bend.length(), i => Year { age: bend.from + i, habit, is_skipped: true })
  Kitchen(years, seed)
}

test "every spot holds a hint, and every question has its keepsake somewhere" (
  bend: Bend,
  seed: Seed,
) {
  kitchen = kitchen_after(bend, :toil, seed)
  expect Spot.all.all(spot => kitchen.source(spot) is not none)
  expect kitchen.visits.size == 3
  expect kitchen.visits.all(visit => kitchen.hidden.has(visit.year))
}

test "a photograph's caption follows what the autopilot did" {
  var dutiful = kitchen_after(:school, :toil, 1), wayward = kitchen_after(:school, :roam, 1)
  expect dutiful.look(:middle_photo) and wayward.look(:middle_photo)
  expect dutiful.hints()[0].text == "Show day. Pike, with his empty wheelbarrow."
  expect wayward.hints()[0].text == "Show day. Pike, with his empty hutch."
}

test "three places can be searched, once each, and the photographs are free" {
  var kitchen = kitchen_after(:school, :toil, 1)
  expect kitchen.look(:tin) and not kitchen.look(:tin)
  expect kitchen.look(:left_photo) and kitchen.searches_left() == 2
  expect kitchen.look(:coat) and kitchen.look(:drawer) and not kitchen.look(:fridge)
  expect kitchen.look(:right_photo)
  expect kitchen.hints().map(hint => hint.spot) == [:tin, :left_photo, :coat, :drawer, :right_photo]
}

test "a false story is caught exactly when the asker is in its photograph" (
  bend: Bend,
  seed: Seed,
) {
  var kitchen = kitchen_after(bend, :toil, seed)
  for snapshot in kitchen.snapshots() {
    expect kitchen.open_door()
    exchange = kitchen.reply(:bluff(:roam)) else panic("someone is waiting")
    is_pictured = snapshot.witnesses.has(exchange.asker)
    expect exchange.age == snapshot.age
    expect exchange.verdict == (if is_pictured { Verdict.caught } else { Verdict.believed })
    expect exchange.truth == (if is_pictured { some(Habit.toil) } else { none })
  }

  expect not kitchen.open_door()
}

test "a visitor has to be let in, and gets only one reply" {
  var kitchen = kitchen_after(:school, :toil, 1)
  expect kitchen.question() is none and kitchen.reply(:own_up) is none
  expect kitchen.open_door() and not kitchen.open_door()
  expect kitchen.reply(:own_up) is not none and kitchen.reply(:own_up) is none
  expect kitchen.visitors_left() == 2
}

test "all four answers are offered, and their order gives nothing away" {
  var firsts = Set<Habit>()
  for seed in 0..40 {
    var kitchen = kitchen_after(:school, :toil, Seed(seed))
    expect kitchen.open_door()
    answers = kitchen.question()?.answers else panic("someone is waiting")
    expect answers.size == 4 and Set.of(answers).size == 4
    firsts.add(answers[0])
  }

  expect firsts.size == 4
}

test "the answers come in the same order whichever of them is true" (
  bend: Bend,
  truth: Habit,
  other: Habit,
  seed: Seed,
) {
  var kitchen = kitchen_after(bend, truth, seed), otherwise = kitchen_after(bend, other, seed)
  for _ in 0..3 {
    expect kitchen.open_door() and otherwise.open_door()
    expect kitchen.question() is not none and kitchen.question() == otherwise.question()
    expect kitchen.reply(:own_up) is not none and otherwise.reply(:own_up) is not none
  }
}
