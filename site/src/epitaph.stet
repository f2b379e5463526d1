// What's said of a life once it's over.
import ./habits { Habit, Practice }
import ./past { Ledger }

// A tie goes to the habit that's listed first.
pub fn character(practice: Practice) -> Str {
  usual = Habit.all.min_by(habit => -practice.at(habit)) else panic("there are four habits")
  match usual {
    :please => "Never could say no."
    :toil => "Was just finishing something."
    :roam => "Has only stepped out."
    :bristle => "Would like that noted."
  }
}

pub fn attendance(ledger: Ledger) -> Str {
  match ledger.skipped {
    0 => "Present throughout."
    1..=20 => "Mostly present."
    21..=45 => "Present on and off."
    else => "Is said to have had a lovely time."
  }
}

expect character(Practice { please: 1, toil: 2, roam: 5, bristle: 4 }) == "Has only stepped out."

test "only someone who skipped nothing was present throughout" {
  said = [0, 7, 20, 21, 45, 46].map(skipped => {
    Text(attendance(Ledger { age: 75, lived: 75 - skipped, skipped }))
  })

  expect said == [
    "Present throughout.", "Mostly present.", "Mostly present.", "Present on and off.",
    "Present on and off.", "Is said to have had a lovely time.",
  ]
}
