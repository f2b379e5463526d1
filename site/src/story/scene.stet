// The shape of the story. Each year of a life has one scene.
import ../habits { Habit, PerHabit }
import ../people { Person }

pub type Scene = dull(Chore) | eventful(Episode)

// A year in which nothing happens. If it's skipped, `relic` may turn up in the kitchen.
pub data Chore { line: Text, relic: Text }

pub fn dull(line: Str, relic: Str) -> Scene { :dull(Chore { line, relic }) }

// A year in which something happens between you and `subject`. Childhood can't be skipped, so its
// episodes have no mystery.
pub data Episode { subject: Person, prompt: Text, ways: PerHabit<Way>, mystery: Mystery? = none }

// One way to meet an episode: what you choose, what comes of it, and how you'd tell it later.
pub data Way { choice: Text, outcome: Text, answer: Text = "" }

// What an episode leaves behind when it's skipped. The subject asks `question`, and anyone else
// asks `gossip`, whether they were there or not. So that invites the story, and neither admits to
// knowing it nor pleads ignorance.
pub data Mystery {
  topic: Topic,
  question: Text,
  gossip: Text,
  dutiful_photo: Photo,
  wayward_photo: Photo,
  easygoing_keepsake: Text,
  stubborn_keepsake: Text,
}

pub table Topic | label: Str {
  promise       | "What you promised"
  wedding       | "Whom you married"
  family        | "What everyone remembers"
  feud          | "Why the neighbor is cold"
}

// `caption` is written on the back.
pub data Photo { backdrop: Backdrop, caption: Text }

pub type Backdrop = indoors | party | garden | town | seaside | hills | night | snow

pub fn photo(backdrop: Backdrop, caption: Str) -> Photo { Photo { backdrop, caption } }

pub fn Mystery.photo(self, habit: Habit) -> read Photo {
  if habit.is_dutiful { @dutiful_photo } else { @wayward_photo }
}

pub fn Mystery.keepsake(self, habit: Habit) -> Str {
  if habit.is_easygoing { @easygoing_keepsake } else { @stubborn_keepsake }
}
