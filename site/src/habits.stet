// The four ways of meeting a year, and how an absent mind chooses among them.

// Each habit is a different pair of the two traits. A photograph gives away one trait and a
// keepsake the other, so it takes both hints to name the habit.
pub table Habit | label: Str      | color: Literal | is_dutiful: Bool | is_easygoing: Bool {
  please        | "Saying yes"    | "#d9961a"      | true             | true
  toil          | "Keeping busy"  | "#4a4fa3"      | true             | false
  roam          | "Slipping away" | "#3f8a45"      | false            | true
  bristle       | "Digging in"    | "#c4432f"      | false            | false
}

claim every a: Habit {
  every b: Habit {
    a == b or a.is_dutiful != b.is_dutiful or a.is_easygoing != b.is_easygoing
  }
}

pub data PerHabit<T> { please: T, toil: T, roam: T, bristle: T }

pub fn PerHabit.at(self, habit: Habit) -> read T {
  match habit {
    :please => @please
    :toil => @toil
    :roam => @roam
    :bristle => @bristle
  }
}

// How many times you have shown each habit.
pub type Practice = PerHabit<Size>

// A habit is well worn if you have shown it, and at most one other has had more practice.
pub fn is_well_worn(practice: Practice, habit: Habit) -> Bool {
  times = practice.at(habit)
  times > 0 and Habit.all.count(other => practice.at(other) > times) <= 1
}

pub spec fn most_practiced(practice: Practice) -> Habit {
  dutiful: Habit = if practice.please >= practice.toil { :please } else { :toil }
  wayward: Habit = if practice.roam >= practice.bristle { :roam } else { :bristle }
  if practice.at(dutiful) >= practice.at(wayward) { dutiful } else { wayward }
}

// The habit that the absent-minded you falls back on. Each well-worn habit holds one ticket for
// every time that it was practiced, and `luck` draws a ticket.
pub fn autopilot(practice: Practice, luck: Size) -> Habit {
  require Habit.all.any(habit => practice.at(habit) > 0)
  claim practice.at(result) > 0
  claim Habit.all.count(other => practice.at(other) > practice.at(result)) <= 1

  var ticket = luck % Habit.all.sum(habit => tickets(practice, habit))
  for habit in Habit.all {
    if ticket < tickets(practice, habit) { return habit }
    ticket -= tickets(practice, habit)
  }

  panic("every ticket belongs to a habit")
}

fn tickets(practice: Practice, habit: Habit) -> Int {
  if is_well_worn(practice, habit) { practice.at(habit) } else { 0 }
}
