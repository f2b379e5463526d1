// How the life stands: its years, its habits and its people.
import ../bends { last_age }
import ../game
import ../habits { Habit }
import ../life { full_spark, shore_fondness }
import ../people
import ./shared/habit_tag { HabitTag }
import ./shared/hearts { Hearts }

pub view Standing() {
  <div class="standing">
    <Years/>
    <Habits/>
    <People/>
  </div>
}

fn percent(part: Int, whole: Int) -> F64 { 100.0 * F64(part) / F64(max(whole, 1)) }

view Years() {
  live ledger = game.life.ledger()

  <section aria-label="Years">
    <h3>"Years"</h3>
    <p id="ledger">
      "{@ledger.lived} lived + {@ledger.skipped} skipped = " <strong>"age {@ledger.age}"</strong>
    </p>
    <div class="bar" aria-hidden="true">
      <i class="lived" style.width="{percent(@ledger.lived, last_age)}%"></i>
      <i class="skipped" style.width="{percent(@ledger.skipped, last_age)}%"></i>
    </div>
    <p id="spark">"Spark: {game.life.spark} of {full_spark}"</p>
    <div class="sparks" aria-hidden="true">
      for i in 0..full_spark { <span class.spent={i >= game.life.spark}>"✦"</span> }
    </div>
  </section>
}

view Habits() {
  live practice = game.life.practice()
  live most = Habit.all.map(habit => @practice.at(habit)).max() else 0

  <section aria-label="Habits">
    <h3>"Habits " <small>"The autopilot uses those in bold"</small></h3>
    <ul class="habits">
      for habit in Habit.all {
        <li class.well-worn={habits.is_well_worn(@practice, habit)}>
          <HabitTag habit={habit}/>
          <div class="bar" aria-hidden="true">
            <i
              style.width="{percent(@practice.at(habit), @most)}%"
              style.background-color={habit.color}
            ></i>
          </div>
          <span class="times">"{@practice.at(habit)}"</span>
        </li>
      }
    </ul>
  </section>
}

view People() {
  <section aria-label="People">
    <h3>"People " <small>"{shore_fondness} hearts, and they’ll see you off"</small></h3>
    <ul class="people">
      for person in people.known_at(game.life.age()) {
        <li>
          <span>{game.cast.name(person)} " " <small>{person.role}</small></span>
          <Hearts count={game.life.fondness(person)}/>
        </li>
      }
    </ul>
  </section>
}
