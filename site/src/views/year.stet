// Living one year.
import ../bends
import ../game
import ../habits { Habit }
import ../life { most_fondness }
import ../story/script
import ./shared/habit_tag { HabitTag }
import ./shared/last_year { LastYear }
import ./shared/move_button { MoveButton }

pub view YearPanel() {
  live age = game.life.age()
  live is_dull = script.episode_at(@age) is none
  live place = bends.holding(@age)?.title else "Childhood"
  live in_focus = habit_to_focus()

  <LastYear/>
  <hgroup>
    <p class="eyebrow">
      "{@place} · "
      if @is_dull { "a dull year" } else { "something happens" }
    </p>
    <h2>"Age {@age}"</h2>
  </hgroup>
  <p class="prompt" aria-live="polite">{game.cast.fill_in(script.prompt_at(@age))}</p>

  // The last spark may disable the choice that has the focus, so the key has autofocus run again.
  <div class="choices" key={game.life.spark == 0}>
    for habit in Habit.all {
      <MoveButton
        class="plain choice"
        data-habit={habit.name}
        autofocus={habit == @in_focus}
        is_disabled={not game.life.can_choose(habit)}
        on.press={game.play(:choose(habit))}
      >
        <span>{script.choice_at(@age, habit)}</span>
        <HabitTag habit={habit}/>
      </MoveButton>
    }
  </div>
  <p class="note" id="stakes" class.worn-out={game.life.spark == 0}>{stakes(@age)}</p>
}

// The keyboard stays on the habit that you last chose, for as long as that's open to you.
fn habit_to_focus() -> Habit? {
  if game.life.diary().last() is some(year) and game.life.can_choose(year.habit) {
    return year.habit
  }

  Habit.all.first_where(habit => game.life.can_choose(habit))
}

fn stakes(age: Int) -> Text {
  if game.life.spark == 0 {
    return "You have no spark left. You can only do what you usually do, and it wins no hearts."
  }

  person = script.episode_at(age)?.subject else return "Whatever you do, this year costs a spark."
  name = game.cast.name(person)
  if game.life.fondness(person) == most_fondness { return "{name} couldn’t be fonder of you." }
  "Whatever you do, being here for this wins a heart from {name}."
}
