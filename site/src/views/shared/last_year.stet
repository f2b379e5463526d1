import ../../game
import ../../story/script

// What came of the year before this one, if you were there for it.
pub view LastYear() {
  <div class="last-year" aria-live="polite">
    if game.life.diary().last() is some(year) and year.age + 1 == game.life.age() {
      <p key={year.age} style.border-color={year.habit.color}>
        {game.cast.fill_in(script.outcome_at(year.age, year.habit))}
      </p>
    } else if game.life.lakes.is_empty() {
      <p>
        "The first nine years go by in a blur of jam. Whatever you do from here on becomes a habit."
      </p>
    } else {
      <p>"You wash up the cups, and pick up the life where the other you left it."</p>
    }
  </div>
}
