import ../promises { Promise }

fn eventful_ages(bend: Bend) -> List<Int> {
  List.filled_by(bend.length(), i => bend.from + i).filter(age => episode_at(age) is not none)
}

test "every year up to the sea has a scene" { expect first_age + scenes.size == bends.last_age }

test "the wedding is in the year that decides whom you marry, and its answers name that person" {
  expect mystery_at(people.wedding_age).topic == :wedding
  wedding = episode_at(people.wedding_age) else panic("it's eventful")
  for habit in Habit.all {
    name = people.Cast { match_made: habit }.name(:spouse)
    expect wedding.ways.at(habit).answer.starts_with(name)
    expect wedding.ways.at(habit).outcome.contains(name)
  }
}

test "each bend has a promise, a feud, and a wedding or a family story" {
  for bend in Bend.all {
    topics = eventful_ages(bend).map(age => mystery_at(age).topic)
    expect topics.size == 3 and topics.has(:promise) and topics.has(:feud)
    expect topics.has(if bend.holds(people.wedding_age) { :wedding } else { :family })
  }
}

test "the promises that fall due are the story's own, and are made to the same people" {
  told = Bend.all.flat_map(eventful_ages).filter(age => mystery_at(age).topic == :promise)
  expect Promise.all.map(promise => promise.made_at) == told
  for promise in Promise.all {
    expect episode_at(promise.made_at)?.subject == promise.person
  }
}

test "a photograph and a keepsake together fit just one answer, and either alone fits two" {
  for bend in Bend.all {
    for age in eventful_ages(bend) {
      mystery = mystery_at(age)
      ways = (episode_at(age) else panic("it's eventful")).ways
      for truth in Habit.all {
        by_photo = Habit.all.filter(it => mystery.photo(it).caption == mystery.photo(truth).caption)
        by_keepsake = Habit.all.filter(it => mystery.keepsake(it) == mystery.keepsake(truth))
        expect by_photo.size == 2 and by_keepsake.size == 2
        expect by_photo.filter(it => by_keepsake.has(it)) == [truth]
        expect not ways.at(truth).answer.is_empty()
        expect Habit.all.count(it => ways.at(it).answer == ways.at(truth).answer) == 1
      }
    }
  }
}

test "nobody has an episode before you know them" {
  for i in 0..scenes.size {
    if episode_at(first_age + i) is some(episode) { expect episode.subject.since <= first_age + i }
  }
}

test "a dull year leaves a relic that's marked by its habit" {
  year = Year { age: 12, habit: :roam, is_skipped: true }
  expect keepsake_of(year) == "A maths exercise book, on which you’ve doodled an island."
}

test "each habit meets a dull year in its own way, and leaves its own mark" {
  expect Habit.all.map(habit => Text(choice_at(12, habit)))
    == ["Smile through it", "Get on with it", "Stare out of the window", "Complain"]
  expect Habit.all.map(habit => Text(outcome_at(12, habit))) == [
    "You apologize to a door.",
    "You develop a system.",
    "Somebody has been saying your name since March.",
    "You turn out to be right, which helps nobody.",
  ]

  expect Habit.all.map(habit => keepsake_of(Year { age: 37, habit, is_skipped: true })) == [
    "A railway timetable, on which you’ve written “Happy to!” twice.",
    "A railway timetable, which you’ve dated, indexed and filed.",
    "A railway timetable, on which you’ve doodled an island.",
    "A railway timetable, which you’ve corrected in furious red ink.",
  ]
}

test "an episode names its subject, who doesn't ask about it in the third person" {
  age = each(Bend.all.flat_map(eventful_ages))
  subject = episode_at(age)?.subject else panic("it's eventful")
  cast = people.Cast { match_made: :toil }
  expect cast.fill_in(prompt_at(age)).contains(cast.name(subject))
  expect not cast.fill_in(question_at(age, subject)).contains(cast.name(subject))
}
