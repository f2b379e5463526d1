// The choice at the neck of a bend.
import ../bends { Bend }
import ../game
import ../habits { Habit }
import ../pinching
import ../story/script
import ./shared/last_year { LastYear }
import ./shared/move_button { MoveButton }
import ./shared/sight { ArrivingHeading }
import ./shared/wording { in_words }

pub view NeckPanel(bend: Bend) {
  live dull = script.dull_years_in(bend)
  live due = game.life.promise_due_in(bend)

  <LastYear/>
  <ArrivingHeading
    eyebrow="A bend ahead · {bend.ages()}"
    title={bend.title}
    down_to={if @due is none { none } else { some("due") }}
  />
  <p class="prompt">
    "{bend.length()} years: {@dull} dull ones, and {bend.length() - @dull} that people will remember."
  </p>
  if @due is some(promise) {
    name = game.cast.name(promise.person)

    <p class="overdue" id="due">
      "Your promise to {name} falls due at {promise.due_at}. Pinch off this bend and you’ll miss it, which costs a heart."
    </p>
  }
  <div class="choices">
    <MoveButton class="plain choice large" id="go-round" autofocus on.press={game.play(:go_round)}>
      <strong>"Go the long way round"</strong>
      <small>
        "Choose every year yourself. The dull ones cost {@dull} spark, and you have {game.life.spark}."
      </small>
    </MoveButton>
    <MoveButton
      class="plain choice large"
      id="pinch"
      aria-describedby="due"
      on.press={pinching.cut()}
    >
      <strong>"Pinch it off"</strong>
      <small>
        "Wake up at {bend.to} with all your spark, and some explaining to do. The other you will get by on {autopilot_habits()}."
      </small>
    </MoveButton>
  </div>
}

pub view CrossingPanel(bend: Bend) {
  <hgroup role="status">
    <p class="eyebrow">"{bend.title} · {bend.ages()}"</p>
    <h2>"You let your mind wander…"</h2>
  </hgroup>
  <p class="prompt">"The river takes the short way. Somebody very like you takes the long one."</p>
}

fn autopilot_habits() -> Text {
  practice = game.life.practice()
  in_words(Habit.all.filter(habit => habits.is_well_worn(practice, habit)))
}
