// A call about a promise that has fallen due, and what came of your answer.
import ../game
import ../promises { Call, Promise }
import ../story/calls
import ./shared/hearts { StandingNow }
import ./shared/last_year { LastYear }
import ./shared/move_button { MoveButton }
import ./shared/sight { ArrivingHeading, ArrivingVerdict }
import ./shared/wording { outcome_of, quoted }

pub view CallPanel(promise: Promise) {
  if not promise.is_last() { <LastYear/> }
  <ArrivingHeading
    eyebrow="Age {promise.due_at} · what you promised at {promise.made_at}"
    title="{game.cast.name(promise.person)} calls"
    down_to="call"
  />
  <p class="prompt" id="call" tabindex="-1" autofocus>
    {game.cast.fill_in(calls.about(promise).prompt)}
  </p>
  <p class="note" id="stakes">
    "The right version costs two spark, and wins a heart. A wrong one costs two spark and two hearts. Letting it drop costs one heart."
    if not game.life.can_afford_a_promise() {
      <strong class="worn-out">" With under two spark, you can only let it drop."</strong>
    }
  </p>
  <div class="choices" role="group" aria-labelledby="call">
    for habit in game.life.versions_of(promise) {
      <MoveButton
        class="plain choice answer"
        is_disabled={not game.life.can_afford_a_promise()}
        on.press={game.play(:answer(:offer(habit)))}
      >
        {quoted(promise.made_at, habit)}
      </MoveButton>
    }
    <MoveButton class="plain choice let-drop" on.press={game.play(:answer(:let_drop))}>
      "Let it drop"
    </MoveButton>
  </div>
}

pub view VerdictPanel(call: Call) {
  live name = game.cast.name(call.promise.person)

  <ArrivingVerdict headline={headline(call)} outcome={call.status().name}>
    if call.answer is :offer(habit) and habit != call.truth {
      <p class="said">{quoted(call.promise.made_at, habit)}</p>
    }
    <p class="prompt">{outcome_of(call)}</p>
    <p class="truth">
      "{@name} has your promise by heart: {quoted(call.promise.made_at, call.truth)}"
    </p>
    <StandingNow person={call.promise.person}/>
    for person in call.undeceived {
      <p class="found-out">
        "Word gets round. {game.cast.name(person)} believed your story about this, and now knows better. That costs two hearts."
      </p>
      <StandingNow person={person}/>
    }
  </ArrivingVerdict>
  <MoveButton class="primary onward" id="onward" autofocus on.press={game.play(:end_call)}>
    if call.promise.is_last() { "Cast off" } else { "Get on with the year" }
  </MoveButton>
}

fn headline(call: Call) -> Text {
  :offer(habit) = call.answer else return "You let it drop."
  if habit == call.truth { "You keep your promise." } else { "That wasn’t the promise." }
}
