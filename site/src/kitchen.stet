// The kitchen that you arrive in after a skip: its hints, and the visitors who come to the door.
// What really happened is private to this file, and the page only gets what you've found out.
import ./bends { Bend, last_age }
import ./bluff { Reply, Verdict, Visit }
import ./dice { Seed }
import ./habits { Habit }
import ./past { Year }
import ./people { Person }
import ./story/scene { Backdrop }
import ./story/script

// You can turn over every photograph, but there's only time to search this many places.
pub const search_limit = 3

// `slot` counts the photographs and the hiding places separately.
pub table Spot | label: Str              | is_photo: Bool | slot: Size {
  left_photo   | "The left photograph"   | true           | 0
  middle_photo | "The middle photograph" | true           | 1
  right_photo  | "The right photograph"  | true           | 2
  fridge       | "The top of the fridge" | false          | 0
  tin          | "The biscuit tin"       | false          | 1
  drawer       | "The drawer"            | false          | 2
  cupboard     | "Under the sink"        | false          | 3
  coat         | "Your coat pocket"      | false          | 4
}

const hiding_places = Spot.all.count(spot => not spot.is_photo)

// `age` is the year that the hint comes from.
pub data Hint { spot: Spot, age: Int, text: Text }

// The front of a photograph. It shows everyone who was there.
pub data Snapshot { age: Int, backdrop: Backdrop, witnesses: List<Person> }

pub data Question { asker: Person, age: Int, answers: List<Habit> }

// `truth` is there only if the asker knew it.
pub data Exchange { asker: Person, age: Int, reply: Reply, verdict: Verdict, truth: Habit? }

pub type Kitchen {
  seed: Seed,
  years: List<Year>,
  visits: List<Visit>,
  hidden: List<Year>,
  pub readonly seen: List<Spot> = [],
  pub readonly exchanges: List<Exchange> = [],
  is_anyone_waiting: Bool = false,
}
  // Every photograph, question and keepsake comes from one of the skipped years.
  claim every visit in @visits { @years.has(visit.year) }
  claim every year in @hidden { @years.has(year) }
  // Those years are in the bends, and the story has a mystery for each that's asked about.
  claim every year in @years { Bend.school.from <= year.age < last_age }
  claim every visit in @visits { script.episode_at(visit.year.age) is not none }
  claim @seen.count(spot => not spot.is_photo) <= 3
  // Each eventful year has a photograph, and no hiding place is empty while there's a year to fill
  // it.
  claim every year in @years {
    script.episode_at(year.age) is none or any visit in @visits { visit.year == year }
  }
  claim @visits.size <= @years.size
  claim @hidden.size == min(hiding_places, @years.size)
  // A dull year's relic never takes the place of a keepsake that settles a question.
  claim every visit in @visits {
    @hidden.has(visit.year) or every year in @hidden { script.episode_at(year.age) is not none }
  }
  // No two photographs are of the same year, and each has room for its people.
  claim every later in 0..@visits.size {
    every earlier in 0..later { @visits[earlier].year.age < @visits[later].year.age }
  }
  claim every visit in @visits { 1 <= visit.witnesses.size <= 2 }
  // The dice settle who was there and who asks, and nothing that you do in the kitchen changes it.
  claim every visit in @visits { is_as_rolled(visit, @seed) }
  // Each visitor gets one reply, and has caught it only if they knew better.
  claim @exchanges.size + (if @is_anyone_waiting { 1 } else { 0 }) <= @visits.size
  claim every i, exchange in @exchanges {
    exchange.asker == @visits[i].asker
      and (exchange.verdict == :caught) == bluff.knows_better(@visits[i], exchange.reply)
  }
  // Anyone who wasn't there takes every story in the same way.
  claim every i, exchange in @exchanges {
    if exchange.reply is :bluff(_) and not @visits[i].witnesses.has(exchange.asker) {
      exchange.verdict == :believed
    }
  }

spec fn is_as_rolled(visit: Visit, seed: Seed) -> Bool {
  episode = script.episode_at(visit.year.age) else return false
  visit == bluff.visit_about(visit.year, episode.subject, seed)
}

pub fn Kitchen.new(years: [Year], seed: Seed) -> Kitchen {
  proved require every i, year in years { year.age == years[0].age + i }
  proved require every year in years { Bend.school.from <= year.age < last_age }
  claim result.is_made_from(years, seed) and result.is_untouched()

  var visits = List<Visit>()
  for i, year in years {
    invariant every visit in visits { visit.year.age < years[0].age + i }

    if script.episode_at(year.age) is some(episode) {
      visits.push(bluff.visit_about(year, episode.subject, seed))
    }
  }

  Kitchen { seed, years, visits, hidden: hide_keepsakes(years, seed) }
}

pub spec fn Kitchen.is_made_from(self, years: [Year], seed: Seed) -> Bool {
  @years == years and @seed == seed
}

pub spec fn Kitchen.is_untouched(self) -> Bool {
  @seen.is_empty() and @exchanges.is_empty() and not @is_anyone_waiting
}

// The kitchen's years are the latest ones of `past`, and were all skipped.
pub spec fn Kitchen.follows(self, past: [Year]) -> Bool {
  past.ends_with(@years) and @years.all(year => year.is_skipped)
}

// Every eventful year leaves a keepsake, and dull years fill the places that are left over.
fn hide_keepsakes(years: [Year], seed: Seed) -> List<Year> {
  var kept = years.sorted_by(year => {
    (script.episode_at(year.age) is none, dice.roll(seed, :keepsake, year.age))
  })

  kept.truncate(hiding_places)
  kept.sorted_by(year => dice.roll(seed, :hiding_place, year.age))
}

// The habits that the autopilot turned out to use, which may be fewer than it could have.
pub fn Kitchen.habits_used(self) -> List<Habit> {
  claim every habit: Habit {
    result.has(habit) == any year in @years { year.habit == habit }
  }

  Habit.all.filter(habit => @years.any(year => year.habit == habit))
}

pub fn Kitchen.snapshots(self) -> List<Snapshot> {
  claim never panics
  claim every snapshot in result {
    any year in @years { snapshot.age == year.age }
  }

  // There's a photograph for each visitor, and its people are the witnesses who judge that bluff.
  claim result.size == @visits.size
  claim every i, snapshot in result {
    snapshot.age == @visits[i].year.age and snapshot.witnesses == @visits[i].witnesses
  }

  claim every snapshot in result {
    every person: Person {
      snapshot.witnesses.has(person) == @pictures(person, snapshot.age)
    }
  }

  @visits.map(visit => Snapshot {
    age: visit.year.age,
    backdrop: script.mystery_at(visit.year.age).photo(visit.year.habit).backdrop,
    witnesses: visit.witnesses,
  })
}

// Whether `person` is in a photograph of the year in which you were `age`.
pub spec fn Kitchen.pictures(self, person: Person, age: Int) -> Bool {
  any visit in @visits { visit.year.age == age and visit.witnesses.has(person) }
}

pub fn Kitchen.searches_left(self) -> Int { search_limit - @seen.count(spot => not spot.is_photo) }

pub fn Kitchen.can_look(self, spot: Spot) -> Bool {
  not @seen.has(spot) and (spot.is_photo or @searches_left() > 0)
}

pub fn Kitchen.look(edit self, spot: Spot) -> Bool {
  if not @can_look(spot) { return false }
  @seen.push(spot)
  true
}

// What you've found so far, in the order that you found it.
pub fn Kitchen.hints(self) -> List<Hint> {
  claim never panics
  claim every hint in result {
    any year in @years {
      hint.age == year.age
        and (if hint.spot.is_photo {
          hint.text == script.caption_of(year)
        } else {
          hint.text == script.keepsake_of(year)
        })
    }
  }

  // You get a hint only from where you've looked, and a caption is on the back of its own
  // photograph.
  claim every hint in result {
    @seen.has(hint.spot)
      and (if hint.spot.is_photo { hint.age == @visits[hint.spot.slot].year.age })
  }

  // Wherever you've looked, you get what's there.
  claim every spot in @seen {
    if spot.slot < (if spot.is_photo { @visits.size } else { @hidden.size }) {
      any hint in result { hint.spot == spot }
    }
  }

  var hints = List<Hint>()
  for spot in @seen {
    if @source(spot) is some(year) { hints.push(hint_from(year, spot)) }
  }

  hints
}

fn Kitchen.source(self, spot: Spot) -> Year? {
  if spot.is_photo { @visits.get(spot.slot)?.year } else { @hidden.get(spot.slot) }
}

fn hint_from(year: Year, spot: Spot) -> Hint {
  text = if spot.is_photo { script.caption_of(year) } else { script.keepsake_of(year) }
  Hint { spot, age: year.age, text }
}

// How many visitors haven't had a reply yet.
pub fn Kitchen.visitors_left(self) -> Int { @visits.size - @exchanges.size }

// Each spot can be looked at once, and each visitor takes two moves.
pub spec fn Kitchen.moves_left(self) -> Int {
  Spot.all.count(spot => not @seen.has(spot))
    + 2 * (@visits.size - @exchanges.size)
    - (if @is_anyone_waiting { 1 } else { 0 })
}

pub fn Kitchen.open_door(edit self) -> Bool {
  if @is_anyone_waiting or @visitors_left() == 0 { return false }
  @is_anyone_waiting = true
  true
}

pub fn Kitchen.question(self) -> Question? {
  claim never panics
  claim (result is not none) == @is_anyone_waiting
  claim if result is some(question) {
    question.asker == @visits[@exchanges.size].asker
      and question.age == @visits[@exchanges.size].year.age
  }

  // Every story is on offer, so the true one is.
  claim if result is some(question) {
    every habit: Habit { question.answers.has(habit) }
  }

  if not @is_anyone_waiting { return none }
  visit = @visits[@exchanges.size]
  order = bluff.answer_order(@seed, visit.year.age)
  Question { asker: visit.asker, age: visit.year.age, answers: order }
}

// Returns none if nobody is waiting for a reply.
pub fn Kitchen.reply(edit self, reply: Reply) -> Exchange? {
  // Someone who isn't in the photograph never catches you, and never gives the truth away.
  claim if result is some(exchange) {
    (exchange.truth is not none) == (old self).pictures(exchange.asker, exchange.age)
  }

  claim if result is some(exchange) and exchange.truth is some(habit) {
    any year in @years { year.age == exchange.age and year.habit == habit }
  }

  if not @is_anyone_waiting { return none }
  visit = @visits[@exchanges.size]
  verdict = bluff.judge(visit, reply)
  truth = if verdict.reveals_truth { some(visit.year.habit) } else { none }
  exchange = Exchange { asker: visit.asker, age: visit.year.age, reply, verdict, truth }
  @exchanges.push(exchange)
  @is_anyone_waiting = false
  exchange
}
