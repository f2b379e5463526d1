// Years to read back, with whatever you said about them in a kitchen, and the promises that fell
// due in them.
import ../../bends { last_age }
import ../../game
import ../../past { Year }
import ../../promises
import ../../story/script
import ./habit_tag { HabitTag }
import ./wording { Account, looking_back, outcome_of, quoted }

pub view Diary(years: List<Year>, label: Str) {
  <ol class="diary" aria-label={label} tabindex="0">
    for year in years key year.age {
      <li class.dull={script.episode_at(year.age) is none}>
        <header><strong>"Age {year.age}"</strong><HabitTag habit={year.habit}/></header>
        <FellDue age={year.age}/>
        <p><Account age={year.age} habit={year.habit}/></p>
        if game.life.exchanges.first_where(exchange => exchange.age == year.age) is some(exchange) {
          <p class="you-said">{looking_back(exchange, year.habit)}</p>
        }
      </li>
    }
    if game.life.calls.any(call => call.promise.is_last()) {
      <li><header><strong>"Age {last_age}"</strong></header><FellDue age={last_age}/></li>
    }
  </ol>
}

view FellDue(age: Int) {
  promise = promises.due_at(age) else return
  name = game.cast.name(promise.person)

  if game.life.calls.first_where(call => call.promise == promise) is some(call) {
    <p class="fell-due">
      "{name} called about the promise that you made at {promise.made_at}: {quoted(promise.made_at, call.truth)} "
      <b>"You {call.status().name} it. "</b>
      {outcome_of(call)}
      for person in call.undeceived {
        " {game.cast.name(person)} found out that your story was false."
      }
    </p>
  } else if game.life.status_of(promise) == :missed {
    <p class="fell-due">
      "The promise that you made to {name} at {promise.made_at} fell due. " <b>"You missed it."</b>
    </p>
  }
}
