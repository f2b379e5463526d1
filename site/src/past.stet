// The years so far, each either lived or skipped.
import ./dice { Seed }
import ./habits { Habit, Practice }

// The game begins at this age. The years before it count as lived, and show no habits.
pub const first_age = 9

// `age` is how old you were when the year began.
pub data Year { age: Int, habit: Habit, is_skipped: Bool }

pub type Past { pub readonly years: List<Year> = [] }
  // No year is missing or played twice.
  claim every i, year in @years { year.age == first_age + i }
  // A skipped year uses a habit that you had shown in a year that you lived before it.
  claim every i, year in @years {
    if year.is_skipped {
      any j in 0..i { not @years[j].is_skipped and @years[j].habit == year.habit }
    }
  }
  // By then, at most one other habit had had more practice.
  claim every i, year in @years {
    if year.is_skipped {
      Habit.all.count(
        other => times_lived(@years[..i], other) > times_lived(@years[..i], year.habit)
      ) <= 1
    }
  }

spec fn times_lived(years: [Year], habit: Habit) -> Int {
  years.count(year => year.habit == habit and not year.is_skipped)
}

pub data Ledger { age: Int, lived: Int, skipped: Int }

pub fn Past.new() -> Past {
  claim result.years.is_empty()

  Past {}
}

// Only a year that you were there for counts as practice.
fn shows(year: Year, habit: Habit) -> Bool { not year.is_skipped and year.habit == habit }

pub fn Past.age(self) -> Int { first_age + @years.size }

pub fn Past.ledger(self) -> Ledger {
  claim result.lived + result.skipped == result.age
  claim result.age == first_age + @years.size
  claim result.skipped == @years.count(year => year.is_skipped)

  Ledger {
    age: @age(),
    lived: first_age + @years.count(year => not year.is_skipped),
    skipped: @years.count(year => year.is_skipped),
  }
}

pub fn Past.practice(self) -> Practice {
  claim every habit: Habit {
    result.at(habit) == @years.count(year => year.habit == habit and not year.is_skipped)
  }

  Practice {
    please: @years.count(year => shows(year, :please)),
    toil: @years.count(year => shows(year, :toil)),
    roam: @years.count(year => shows(year, :roam)),
    bristle: @years.count(year => shows(year, :bristle)),
  }
}

pub fn Past.live(edit self, habit: Habit) {
  claim @years == old @years + [Year { age: old @age(), habit, is_skipped: false }]

  @years.push(Year { age: @age(), habit, is_skipped: false })
}

// Plays out the next `count` years on autopilot, and returns them.
pub fn Past.skip(edit self, count: Size, seed: Seed) -> List<Year> {
  require @years.any(year => not year.is_skipped)
  claim @years == old @years + result
  claim result.size == count
  claim every year in result {
    year.is_skipped and habits.is_well_worn(old @practice(), year.habit)
  }

  practice = @practice()
  var skipped = List<Year>()
  for age in @age()..@age() + count {
    habit = habits.autopilot(practice, dice.roll(seed, :habit, age))
    skipped.push(Year { age, habit, is_skipped: true })
  }

  @years.extend(skipped)
  skipped
}
