// The conversation at the kitchen door.
import ../bends { Bend }
import ../game
import ../kitchen { Exchange, Kitchen, Question }
import ../story/script
import ./shared/hearts { StandingNow }
import ./shared/move_button { MoveButton }
import ./shared/sight { ArrivingHeading, ArrivingVerdict }
import ./shared/wording { Account, in_words, quoted }

pub view VisitorsPanel(kitchen: Kitchen, bend: Bend) {
  if kitchen.question() is some(question) {
    <Asking key={question.age} question={question}/>
    return
  }

  if kitchen.exchanges.last() is some(exchange) {
    <Reaction key={exchange.age} exchange={exchange}/>
  } else {
    <Arrival kitchen={kitchen} bend={bend}/>
  }

  left = kitchen.visitors_left()

  <MoveButton
    class="primary onward"
    id="onward"
    autofocus={not kitchen.exchanges.is_empty()}
    on.press={game.play(if left > 0 { :open_door } else { :leave_kitchen })}
  >
    if left > 0 { "Answer the door ({left} waiting)" } else { "Back to the river" }
  </MoveButton>
}

view Arrival(kitchen: Kitchen, bend: Bend) {
  <hgroup>
    <p class="eyebrow">"{bend.length()} years later"</p>
    <h2 tabindex="-1" autofocus>"You are {bend.to}, and in a kitchen."</h2>
  </hgroup>
  <p class="prompt">
    "The kettle is on. Someone with your face has been living here, and getting by on {in_words(kitchen.habits_used())}."
  </p>
  if game.life.promise_due_in(bend) is some(promise) {
    name = game.cast.name(promise.person)

    <p class="overdue">
      "Your promise to {name} fell due at {promise.due_at}, and the other you missed it. That has cost you a heart."
    </p>
  }
  <p>
    "Look around. Each thing that happened has left a photograph and, somewhere, a keepsake. Either one rules out half of the answers."
  </p>
  <p>
    "Notice who’s in each photograph. They were there, and will catch a false story. Anyone else will believe you."
  </p>
}

view Asking(question: Question) {
  live mystery = script.mystery_at(question.age)

  <ArrivingHeading
    eyebrow="{@mystery.topic.label} · aged {question.age}"
    title="{game.cast.name(question.asker)} asks"
    down_to="question"
  />
  <p class="prompt" id="question" tabindex="-1" autofocus>
    "“{game.cast.fill_in(script.question_at(question.age, question.asker))}”"
  </p>
  <div class="choices" role="group" aria-labelledby="question">
    for i, habit in question.answers key i {
      <MoveButton class="plain choice answer" on.press={game.play(:reply(:bluff(habit)))}>
        {quoted(question.age, habit)}
      </MoveButton>
    }
    <MoveButton class="plain choice own-up" on.press={game.play(:reply(:own_up))}>
      "Admit that you don’t remember"
    </MoveButton>
  </div>
  <p class="note">
    "A story that goes down well wins a heart, and being caught costs two. Admitting it costs nothing. You can still look around."
  </p>
  if game.life.has_promises and @mystery.topic == :promise {
    <p class="note">
      "A false story may be found out when the promise falls due, and would cost two hearts then."
    </p>
  }
}

view Reaction(exchange: Exchange) {
  live name = game.cast.name(exchange.asker)

  <ArrivingVerdict headline={headline(exchange, @name)} outcome={exchange.verdict.name}>
    <p class="said">
      if exchange.reply is :bluff(habit) {
        {quoted(exchange.age, habit)}
      } else {
        "“I’m sorry. I was miles away.”"
      }
    </p>
    <p class="prompt">{response(exchange, @name)}</p>
    <StandingNow person={exchange.asker}/>
    if exchange.truth is some(habit) {
      <p class="truth"><Account age={exchange.age} habit={habit}/></p>
    }
  </ArrivingVerdict>
}

fn headline(exchange: Exchange, name: Str) -> Text {
  match exchange.verdict {
    :remembered => "{name} is touched."
    :believed => "{name} believes you."
    :caught => "{name} knows better."
    :forgiven => "{name} sighs."
    :shrugged => "{name} shrugs."
  }
}

fn response(exchange: Exchange, name: Str) -> Text {
  match exchange.verdict {
    :remembered => "That’s just how it was, and {name} was there to see it."
    :believed => "{name} wasn’t there, and goes away happy. It may even be true."
    :caught => "There’s a long silence. {name} was there, and tells you how it really went."
    :forgiven => "“You often were.” {name} was there, and tells you how it went."
    :shrugged => "{name} wasn’t there either, so that makes two of you."
  }
}
