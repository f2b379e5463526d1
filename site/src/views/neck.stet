// The choice at the neck of a bend.
import ../bends { Bend }
import ../game
import ../story/script
import ./year { LastYear }

pub view NeckPanel(bend: Bend) {
  live dull = script.dull_years_in(bend)

  <LastYear/>
  <hgroup>
    <p class="eyebrow">"A bend ahead · {bend.ages()}"</p>
    <h2>{bend.title}</h2>
  </hgroup>
  <p class="prompt">
    "{bend.length()} years: {@dull} dull ones, and {bend.length() - @dull} that people will remember."
  </p>
  <div class="choices">
    <button class="plain choice large" id="go-round" autofocus on.click={game.play(:go_round)}>
      <strong>"Go the long way round"</strong>
      <small>
        "Choose every year yourself. The dull ones cost {@dull} spark, and you have {game.life.spark}."
      </small>
    </button>
  </div>
}
