// Being asked about a year that you missed.
import ./dice { Seed }
import ./habits { Habit }
import ./past { Year }
import ./people { Person }

// `asker` wants to hear about `year`. Only the `witnesses` know what happened in it.
pub data Visit { year: Year, asker: Person, witnesses: List<Person> }

// A bluff tells the story that goes with a habit. It may happen to be true.
pub type Reply = bluff(Habit) | own_up

// Two verdicts come from someone who wasn't there: `believed` and `shrugged`.
pub table Verdict | fondness: Int | reveals_truth: Bool {
  remembered      | 1             | true
  believed        | 1             | false
  caught          | -2            | true
  forgiven        | 0             | true
  shrugged        | 0             | false
}

// The subject of a year is always a witness, and sometimes so is a bystander. The subject asks
// about it half of the time.
pub fn visit_about(year: Year, subject: Person, seed: Seed) -> Visit {
  claim result.year == year and result.witnesses.has(subject)
  claim result.witnesses.size <= 2

  others = people.known_at(year.age).filter(person => person != subject)
  bystander = others.get(dice.roll(seed, :bystander, year.age) % (others.size + 1))
  asker = others.get(dice.roll(seed, :asker, year.age) % (2 * others.size)) else subject
  var witnesses: List<Person> = [subject]
  if bystander is some(person) { witnesses.push(person) }
  Visit { year, asker, witnesses }
}

// The order in which the four answers are offered. It's given no habit, so it can't hint at one.
pub fn answer_order(seed: Seed, age: Int) -> List<Habit> {
  Habit.all.sorted_by(habit => dice.roll(seed, :answer_order, age * Habit.all.size + Int(habit)))
}

pub fn judge(visit: Visit, reply: Reply) -> Verdict {
  claim (result == :caught) == knows_better(visit, reply)

  // Neither the truth nor an admission ever costs you anything.
  claim if reply == :bluff(visit.year.habit) or reply == :own_up { result.fondness >= 0 }
  claim result.reveals_truth == visit.witnesses.has(visit.asker)

  was_there = visit.witnesses.has(visit.asker)
  match reply {
    :own_up => if was_there { :forgiven } else { :shrugged }
    :bluff(_) if not was_there => :believed
    :bluff(habit) => if habit == visit.year.habit { :remembered } else { :caught }
  }
}

// The asker was there, and what you've told them isn't what happened.
pub spec fn knows_better(visit: Visit, reply: Reply) -> Bool {
  :bluff(story) = reply else return false
  story != visit.year.habit and visit.witnesses.any(witness => witness == visit.asker)
}

// Someone who wasn't there reacts to a false story just as they do to the true one.
pub proof fn outsiders_cannot_tell(visit: Visit, one: Habit, other: Habit) {
  claim visit.witnesses.has(visit.asker) or judge(visit, :bluff(one)) == judge(visit, :bluff(other))
}

// Who was there, and who asks, give nothing away about what you did.
pub proof fn company_is_no_clue(year: Year, other: Habit, subject: Person, seed: Seed) {
  claim if visit_about(year, subject, seed) returns visit {
    if visit_about(Year { ..year, habit: other }, subject, seed) returns otherwise {
      visit.asker == otherwise.asker and visit.witnesses == otherwise.witnesses
    }
  }
}
