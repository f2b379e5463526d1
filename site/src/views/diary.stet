// Years to read back, with whatever you said about them in a kitchen, and the promises that fell
// due in them.
import ../bends { last_age }
import ../game
import ../habits { Habit }
import ../kitchen { Exchange }
import ../past { Year }
import ../promises { Call }
import ../story/script
import ./call { outcome_of }
import ./habit_tag { HabitTag }
import ./visitors { quoted }

pub view Diary(years: List<Year>, label: Str) {
  <ol class="diary" aria-label={label} tabindex="0">
    for year in years key year.age {
      <li class.dull={script.episode_at(year.age) is none}>
        <header><strong>"Age {year.age}"</strong><HabitTag habit={year.habit}/></header>
        <FellDue age={year.age}/>
        <p><Account age={year.age} habit={year.habit}/></p>
        if game.life.exchanges.first_where(exchange => exchange.age == year.age) is some(exchange) {
          <p class="you-said">{looking_back(exchange, year.habit)}</p>
        }
      </li>
    }
    if game.life.calls.any(call => call.promise.is_last()) {
      <li><header><strong>"Age {last_age}"</strong></header><FellDue age={last_age}/></li>
    }
  </ol>
}

view FellDue(age: Int) {
  promise = promises.due_at(age) else return
  name = game.cast.name(promise.person)

  if game.life.calls.first_where(call => call.promise == promise) is some(call) {
    <p class="fell-due">
      "{name} called about the promise that you made at {promise.made_at}: {quoted(promise.made_at, call.truth)} "
      <b>"You {call.status().name} it. "</b>
      {outcome_of(call)}
      for person in call.undeceived {
        " {game.cast.name(person)} found out that your story was false."
      }
    </p>
  } else if game.life.status_of(promise) == :missed {
    <p class="fell-due">
      "The promise that you made to {name} at {promise.made_at} fell due. " <b>"You missed it."</b>
    </p>
  }
}

// What a year brought, what you did, and what came of it.
pub view Account(age: Int, habit: Habit) {
  "{game.cast.fill_in(script.prompt_at(age))} "
  if script.episode_at(age) is not none { <b>"{script.choice_at(age, habit)}. "</b> }
  {game.cast.fill_in(script.outcome_at(age, habit))}
}

// What you said at the door, and how it stands now. `truth` is none while you don't know it.
pub fn looking_back(exchange: Exchange, truth: Habit?) -> Text {
  name = game.cast.name(exchange.asker)
  :bluff(story) = exchange.reply else return "You told {name} that you didn’t remember."
  verdict = if truth is none {
    "{name} believes it. It may or may not be true."
  } else if truth == story {
    "It was true."
  } else if exchange.verdict == :caught {
    "{name} knew better."
  } else if game.life.calls.first_where(call => exposes(call, exchange)) is some(call) {
    "It wasn’t true, and {name} found that out when you were {call.promise.due_at}."
  } else {
    "It wasn’t true, and {name} still believes it."
  }

  "You told {name}, “{script.answer_at(exchange.age, story)}” {verdict}"
}

fn exposes(call: Call, exchange: Exchange) -> Bool {
  call.promise.made_at == exchange.age and call.undeceived.has(exchange.asker)
}
