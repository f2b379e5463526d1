const year = Year { age: 14, habit: :roam, is_skipped: true }

fn asked_by(asker: Person) -> Visit { Visit { year, asker, witnesses: [:wren, :pike] } }

test "a witness can tell a true story from a false one" {
  expect judge(asked_by(:pike), :bluff(:roam)) == :remembered
  expect judge(asked_by(:pike), :bluff(:toil)) == :caught
  expect judge(asked_by(:pike), :own_up) == :forgiven
}

test "someone who wasn't there believes anything" (habit: Habit) {
  expect judge(asked_by(:otto), :bluff(habit)) == :believed
  expect judge(asked_by(:otto), :own_up) == :shrugged
}

test "nobody asks or witnesses before you know them" (seed: Seed) {
  visit = visit_about(year, :wren, seed)
  expect (visit.witnesses + [visit.asker]).all(person => person is :wren | :otto | :pike)
}

test "some askers are the subject, some were bystanders, and some weren't there" {
  visits = List.filled_by(60, seed => visit_about(year, :wren, Seed(seed)))
  expect visits.any(visit => visit.asker == :wren)
  expect visits.any(visit => visit.asker != :wren and visit.witnesses.has(visit.asker))
  expect visits.any(visit => not visit.witnesses.has(visit.asker))
}
