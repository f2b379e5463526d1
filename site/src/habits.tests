fn draws(practice: Practice, count: Size) -> List<Habit> {
  List.filled_by(count, luck => autopilot(practice, luck))
}

test "someone with one habit always falls back on it" {
  practice = Practice { please: 0, toil: 0, roam: 3, bristle: 0 }
  expect draws(practice, 10).all(habit => habit == :roam)
}

test "the two most practiced habits share the years by how practiced they are" {
  practice = Practice { please: 1, toil: 2, roam: 0, bristle: 3 }
  expect draws(practice, 5) == [:toil, :toil, :bristle, :bristle, :bristle]
}

test "habits that tie for second place are both well worn" {
  practice = Practice { please: 1, toil: 2, roam: 1, bristle: 0 }
  expect Habit.all.filter(habit => is_well_worn(practice, habit)) == [:please, :toil, :roam]
}
