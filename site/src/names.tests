// The story writes "$spouse" for a name that depends on the life, and the player must never read
// it.
import test_tabs { css }
import ./bends { Bend, last_age }
import ./habits { Habit }
import ./life { Move }
import ./lives { moves_until }
import ./past { Year, first_age }
import ./people { Cast, Person }
import ./promises { Promise }
import ./story/calls
import ./story/script
import ./tabs { click_slowly, let_drop, open_after, text_of }

// The words of a year that the page fills a name into.
fn filled_words(age: Int, habit: Habit) -> List<Text> {
  year = Year { age, habit, is_skipped: true }
  var words: List<Text> = [script.prompt_at(age), script.outcome_at(age, habit)]
  if age < Bend.school.from { return words }
  words.push(script.keepsake_of(year))
  if script.episode_at(age) is none { return words }
  words.push(script.caption_of(year))
  for asker in Person.all { words.push(script.question_at(age, asker)) }
  words
}

test "the story has no blank but the spouse's name, and none until that's known" {
  age = each(first_age..last_age)
  for habit in Habit.all {
    for text in filled_words(age, habit) {
      expect not Cast { match_made: habit }.fill_in(text).has('$')
      expect age >= Bend.first_job.to or not text.has('$')
    }
  }
}

test "a call names its caller, and has no blank but the spouse's name" {
  promise = each(Promise.all)
  words = calls.about(promise)
  cast = Cast { match_made: :toil }
  expect cast.fill_in(words.prompt).contains(cast.name(promise.person))
  for text in Habit.all.map(habit => words.kept.at(habit))
      + [words.prompt, words.botched, words.dropped] {
    expect not cast.fill_in(text).has('$')
  }
}

test "choices and answers have no blanks, since they're shown as they're written" {
  age = each(first_age..last_age)
  for habit in Habit.all {
    expect not script.choice_at(age, habit).has('$')
    expect script.episode_at(age) is none or not script.answer_at(age, habit).has('$')
  }
}

test "a kitchen's notes, questions and true stories name the person you married" with test_tabs {
  wedding: [Move] = moves_until(27, :bristle, [])
  skipped_wedding: [Move] = moves_until(27, :bristle, [:first_job])

  // With this seed, Pike asks about the promise over the washing, and was there for it.
  tab = open_after(each(wedding, skipped_wedding) + [:pinch, :open_door, :reply(:own_up)], seed: 1)
  tab.click("The middle photograph")
  expect text_of(tab, ".hints small") == "Aged 31, with Marit and Pike. On the back:"
  expect text_of(tab, ".hints p") == "Choosing a flat bit. Marit has the mallet."
  tab.click(css("#onward"))
  expect text_of(tab, "#question")
    == "“I’m to babysit, so that you can keep your promise to Marit. My fee is to hear you say it out loud.”"
  click_slowly(tab, "Admit that you don’t remember")
  expect text_of(tab, ".truth").contains("over a basket of washing, Marit asks when")
  expect text_of(tab, ".truth").ends_with("every midwinter. Marit calls your bluff.")
}

test "a year that you've just lived names the person you married" with test_tabs {
  tab = open_after(moves_until(32, :bristle, []))
  expect text_of(tab, ".last-year").ends_with("Marit calls your bluff.")
}

test "a lake and the diary name the person you married" with test_tabs {
  tab = open_after(moves_until(75, :toil, [:commute]) + [:visit_lake(:commute)])
  expect text_of(tab, ".diary").contains("Callum reads aloud to you and your broken leg.")
  expect not tab.screen().has('$')
  tab.click("Sail out to sea")
  let_drop(tab)
  tab.click("Read what you remember")
  expect text_of(tab, ".diary").contains("You and Callum get the giggles")
  expect not text_of(tab, ".diary").has('$')
}
