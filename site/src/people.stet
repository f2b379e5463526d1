// The people who remember.
import ./habits { Habit, PerHabit }

// `since` is your age when they start to turn up in photographs and ask you things.
pub table Person | role: Str            | since: Int | first_fondness: Int {
  wren           | "your sister"        | 0          | 1
  otto           | "your oldest friend" | 0          | 1
  pike           | "next door"          | 0          | 0
  spouse         | "married to you"     | 27         | 2
  nell           | "your daughter"      | 35         | 2
}

pub fn known_at(age: Int) -> List<Person> { Person.all.filter(person => person.since <= age) }

// Whom you marry depends on the habit with which you meet this year.
pub const wedding_age = 25

pub const nell_born = 28

const suitors = PerHabit<Text> { please: "Ines", toil: "Callum", roam: "Sunil", bristle: "Marit" }

// What people are called in one life. `match_made` is the habit of the wedding year, once you know
// whom you married.
pub data Cast { match_made: Habit? = none }

pub fn Cast.name(self, person: Person) -> Text {
  match person {
    :wren => "Wren"
    :otto => "Otto"
    :pike => "Pike"
    :spouse => if @match_made is some(habit) { suitors.at(habit) } else { "Someone" }
    :nell => "Nell"
  }
}

// The story writes "$spouse" wherever that name belongs.
pub fn Cast.fill_in(self, text: Str) -> Text { text.replace("$spouse", @name(:spouse)) }
