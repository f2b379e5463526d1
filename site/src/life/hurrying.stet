// When a quick press may make a move, and why that does no harm.
part of life

// Whether the last move lived a dull year, and the next can only live another. In a bend's first
// year, the last move was to go round, and in a year with a call it was to end that.
pub fn Life.can_hurry(self) -> Bool {
  @stage is :living
    and @age() > first_age
    and bends.starting_at(@age()) is none
    and promise_due(@age(), @has_promises) is none
    and script.episode_at(@age() - 1) is none
    and script.episode_at(@age()) is none
}

// A quick press is heeded only while you can hurry. It then never decides an eventful year, a neck,
// a call or an answer, and never takes a verdict off the screen, since it can only live a dull
// year.
pub proof fn hurrying_is_harmless(life: Life, move: Move) {
  claim if life.can_hurry() and after(life, move) is some(next) {
    move is :choose(_)
      and life.stage is :living
      and script.episode_at(life.age()) is none
      and next.age() == life.age() + 1
      and every person: Person { next.fondness(person) == life.fondness(person) }
  }
}

// You can hurry exactly when the last move lived a dull year, and another is there to be lived.
pub proof fn hurrying_follows_a_dull_year(life: Life, move: Move) {
  claim if after(life, move) is some(next) {
    next.can_hurry()
      == (move is :choose(_)
        and script.episode_at(life.age()) is none
        and next.stage is :living
        and script.episode_at(next.age()) is none)
  }
}

// Where a move leads, or none if it's refused.
spec fn after(life: Life, move: Move) -> Life? {
  var next = life
  if next.make(move) { next } else { none }
}
