// The whole story, by age, and the words for a dull year.
import ../bends { Bend, last_age }
import ../habits { Habit, PerHabit }
import ../past { Year, first_age }
import ../people { Person }
import ./baby
import ./childhood
import ./committees
import ./commute
import ./first_job
import ./quiet_house
import ./scene { Episode, Mystery, Scene }
import ./school
import ./waiting

const scenes: List<Scene> = childhood.years
  + school.years
  + first_job.years
  + baby.years
  + commute.years
  + committees.years
  + quiet_house.years
  + waiting.years

pub const eventful_years = scenes.count(scene => scene is :eventful(_))

pub fn scene_at(age: Int) -> read Scene { scenes[age - first_age] }

pub fn episode_at(age: Int) -> read Episode? {
  :eventful(episode) = scene_at(age) else return none
  episode
}

pub fn dull_years_in(bend: Bend) -> Int {
  scenes[bend.from - first_age..bend.to - first_age].count(scene => scene is :dull(_))
}

pub fn prompt_at(age: Int) -> Str {
  match scene_at(age) {
    :dull(chore) => chore.line
    :eventful(episode) => episode.prompt
  }
}

pub fn choice_at(age: Int, habit: Habit) -> Str {
  episode = episode_at(age) else return dull_choices.at(habit)
  episode.ways.at(habit).choice
}

pub fn outcome_at(age: Int, habit: Habit) -> Str {
  if episode_at(age) is some(episode) { return episode.ways.at(habit).outcome }
  outcomes = dull_outcomes.at(habit)
  outcomes[age % outcomes.size]
}

pub fn question_at(age: Int, asker: Person) -> Str {
  if episode_at(age)?.subject == asker { mystery_at(age).question } else { mystery_at(age).gossip }
}

pub fn answer_at(age: Int, habit: Habit) -> Str {
  episode = episode_at(age) else panic("nobody asks about a dull year")
  episode.ways.at(habit).answer
}

// What a skipped year leaves for you to find. A dull one only shows which habit was in charge.
pub fn keepsake_of(year: Year) -> Text {
  match scene_at(year.age) {
    :dull(chore) => "{chore.relic}, {marks.at(year.habit)}"
    :eventful(_) => mystery_at(year.age).keepsake(year.habit)
  }
}

pub fn caption_of(year: Year) -> Text { mystery_at(year.age).photo(year.habit).caption }

pub fn mystery_at(age: Int) -> read Mystery {
  require Bend.school.from <= age < last_age and episode_at(age) is not none
  claim never panics

  episode = episode_at(age) else panic("a dull year has no mystery")
  episode.mystery else panic("childhood has no mysteries")
}

const dull_choices = PerHabit<Text> {
  please: "Smile through it",
  toil: "Get on with it",
  roam: "Stare out of the window",
  bristle: "Complain",
}

const dull_outcomes = PerHabit<List<Text>> {
  please: [
    "You say that it’s no trouble at all.",
    "You’re described as a pleasure to have around.",
    "You apologize to a door.",
    "You agree to do it again next year.",
    "You sign a card for someone you’ve never met.",
  ],
  toil: [
    "You make a list, and then a list of the lists.",
    "You finish early, and are given more.",
    "You develop a system.",
    "You work through lunch, and then through autumn.",
    "You get to the bottom of the pile. There’s a pile under it.",
  ],
  roam: [
    "A heron goes by. It’s the best part of the year.",
    "You plan a life in Patagonia, down to the curtains.",
    "Somebody has been saying your name since March.",
    "You take the long way round.",
    "You get to know one cloud quite well.",
  ],
  bristle: [
    "You write a stiff letter, and feel better.",
    "You ask to speak to whoever is in charge of time.",
    "You turn out to be right, which helps nobody.",
    "You sigh so that it carries.",
    "You mention it again.",
  ],
}

const marks = PerHabit<Text> {
  please: "on which you’ve written “Happy to!” twice.",
  toil: "which you’ve dated, indexed and filed.",
  roam: "on which you’ve doodled an island.",
  bristle: "which you’ve corrected in furious red ink.",
}
