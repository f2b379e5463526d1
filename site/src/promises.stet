// The seven promises, and what comes of one when it falls due.
import ./bends { Bend, last_age }
import ./bluff { Verdict }
import ./habits { Habit }
import ./people { Person }

// The habit of the year in which a promise was made decides which of four versions it was.
pub table Promise | person: Person | made_at: Int | due_at: Int {
  trip            | :wren          | 14           | 24
  venture         | :otto          | 21           | 30
  night_out       | :spouse        | 31           | 41
  pet             | :nell          | 36           | 49
  ashes           | :wren          | 53           | 60
  recovery        | :otto          | 57           | 68
  heirloom        | :nell          | 66           | 75
}

// The last call comes once you've chosen to sail.
pub fn Promise.is_last(self) -> Bool { @due_at == last_age }

pub fn due_at(age: Int) -> Promise? { Promise.all.first_where(promise => promise.due_at == age) }

pub fn due_in(bend: Bend) -> Promise? {
  claim every promise: Promise {
    (result == promise) == (bend.from <= promise.due_at < bend.to)
  }

  Promise.all.first_where(promise => bend.holds(promise.due_at))
}

// A promise is made in one bend, and falls due inside a later one or at the sea.
claim every promise: Promise {
  any bend: Bend {
    bend.holds(promise.made_at) and bend.to <= promise.due_at <= last_age
  }
}

claim every promise: Promise { bends.starting_at(promise.due_at) is none }

// What it costs to offer a version of a promise, whether or not it's the right one.
pub const spark_cost = 2

pub type Answer = offer(Habit) | let_drop

// `fondness` is what it wins from the person that you promised.
pub table Status | fondness: Int {
  open           | 0
  kept           | 1
  botched        | -2
  dropped        | -1
  missed         | -1
}

// A call that you've answered. The caller has told you the `truth`, and word of it has reached the
// `undeceived`, who had believed a false story.
pub data Call { promise: Promise, answer: Answer, truth: Habit, undeceived: List<Person> }

pub fn Call.status(self) -> Status {
  claim (result == :kept) == (@answer == :offer(@truth))
  claim (result == :dropped) == (@answer == :let_drop)
  claim result is :kept | :botched | :dropped

  match @answer {
    :offer(habit) => if habit == @truth { :kept } else { :botched }
    :let_drop => :dropped
  }
}

// Finding out later costs as much as being caught at the door.
pub fn Call.hearts_from(self, person: Person) -> Int {
  (if person == @promise.person { @status().fondness } else { 0 })
    + (if @undeceived.has(person) { Verdict.caught.fondness } else { 0 })
}
