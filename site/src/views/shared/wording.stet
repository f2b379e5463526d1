// The words that more than one screen uses.
import ../../game
import ../../habits { Habit }
import ../../kitchen { Exchange }
import ../../promises { Call }
import ../../story/calls
import ../../story/script

// "Wren", "Wren and Otto", or "Wren, Otto and Pike".
pub fn listed(names: [Text]) -> Text {
  if names.size < 2 { return names.join("") }
  "{names[..names.size - 1].join(", ")} and {names[names.size - 1]}"
}

expect listed(["Wren"]) == "Wren" and listed(["Wren", "Otto", "Pike"]) == "Wren, Otto and Pike"

// As in "keeping busy and slipping away".
pub fn in_words(list: [Habit]) -> Text { listed(list.map(habit => habit.label.lower_ascii())) }

// The story of the year in which you were `age`, as you would tell it if `habit` had been in
// charge.
pub fn quoted(age: Int, habit: Habit) -> Text { "“{script.answer_at(age, habit)}”" }

// What a year brought, what you did, and what came of it.
pub view Account(age: Int, habit: Habit) {
  "{game.cast.fill_in(script.prompt_at(age))} "
  if script.episode_at(age) is not none { <b>"{script.choice_at(age, habit)}. "</b> }
  {game.cast.fill_in(script.outcome_at(age, habit))}
}

// What came of your answer to a call.
pub fn outcome_of(call: Call) -> Text {
  words = calls.about(call.promise)
  :offer(habit) = call.answer else return game.cast.fill_in(words.dropped)
  game.cast.fill_in(if habit == call.truth { words.kept.at(habit) } else { words.botched })
}

// What you said at the door, and how it stands now. `truth` is none while you don't know it.
pub fn looking_back(exchange: Exchange, truth: Habit?) -> Text {
  name = game.cast.name(exchange.asker)
  :bluff(story) = exchange.reply else return "You told {name} that you didn’t remember."
  verdict = if truth is none {
    "{name} believes it. It may or may not be true."
  } else if truth == story {
    "It was true."
  } else if exchange.verdict == :caught {
    "{name} knew better."
  } else if game.life.calls.first_where(call => exposes(call, exchange)) is some(call) {
    "It wasn’t true, and {name} found that out when you were {call.promise.due_at}."
  } else {
    "It wasn’t true, and {name} still believes it."
  }

  "You told {name}, {quoted(exchange.age, story)} {verdict}"
}

fn exposes(call: Call, exchange: Exchange) -> Bool {
  call.promise.made_at == exchange.age and call.undeceived.has(exchange.asker)
}
