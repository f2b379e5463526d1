// A run of quick presses hurries through dull years, and stops at anything else until you pause.
import browser
import ./game

const pause = 500ms

// When a move's button was last pressed, whether or not that made a move, or a dialog was answered.
var last_press: Duration? = none

// Notes a press, and returns whether it may act.
pub fn heed(press: PointerEvent) -> Bool {
  is_quick = @last_press is some(last) and to_time(press.time_stamp) - last < pause
  note(press)
  not is_quick or game.life.can_hurry()
}

// A busy page may hear a press late, so this goes by when it was made.
pub fn note(press: PointerEvent) {
  @last_press = to_time(press.time_stamp)
  in_a_run()
}

// A dialog keeps its events to itself, so this reads the clock that they're stamped by.
pub fn note_answer(is_yes: Bool) {
  @last_press = to_time(window.performance.now())

  // After a no you may be free to hurry, but the rest of a double click mustn't choose for you.
  if is_yes or not game.life.can_hurry() { in_a_run() }
}

fn to_time(time_stamp: F64) -> Duration { Duration.from_ms(time_stamp.round().to_int_clamped()) }

// Stet drops the second half of a double click if the first put a new button under it. We have to
// hear those presses, so that's turned off during a run. At other times it stays on, and stops a
// double click in a dialog from pressing the button behind.
pub action in_a_run() {
  restart if running

  await sleep(pause)
}
