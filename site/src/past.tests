fn past_of(lived: [Habit]) -> Past {
  var past = Past()
  for habit in lived { past.live(habit) }
  past
}

test "the ledger counts childhood as lived" {
  var past = past_of([:toil, :roam, :roam])
  _ = past.skip(8, 1)
  past.live(:please)
  expect past.ledger() == Ledger { age: 21, lived: 13, skipped: 8 }
}

test "skipped years are no practice" (seed: Seed) {
  var past = past_of([:toil, :roam, :roam])
  _ = past.skip(8, seed)
  expect past.practice() == Practice { please: 0, toil: 1, roam: 2, bristle: 0 }
}

test "a long skip uses both of the most practiced habits, and not the third" {
  var past = past_of([:toil, :toil, :roam, :roam, :roam, :please])
  skipped = past.skip(40, 7)
  expect Habit.all.filter(habit => skipped.any(year => year.habit == habit)) == [:toil, :roam]
}
