// A run of quick presses hurries through dull years, and stops at anything else until you pause.
// It never says yes to a question.
import browser
import ./game

const pause = 500ms

// When a move's button or a yes was last pressed, whether or not that counted, or a question was
// last asked or answered.
var last_press: Duration? = none

// Notes a press, and returns whether it may act.
pub fn heed(press: PointerEvent) -> Bool {
  was_quick = is_quick(press)
  note(press)
  not was_quick or game.life.can_hurry()
}

// A busy page may hear a press late, so this goes by when it was made.
pub fn note(press: PointerEvent) {
  @last_press = to_time(press.time_stamp)
  in_a_run()
}

pub fn note_question() { @last_press = now() }

// Notes a press on a question's yes, and returns whether it counts.
pub fn heed_yes(press: PointerEvent) -> Bool {
  was_quick = is_quick(press)
  @last_press = to_time(press.time_stamp)
  not was_quick
}

// Stet drops the click of a tap that lands on a yes as it appears, so that's noted as it lifts. A
// slow press is left for its click, which would otherwise seem quick.
pub fn note_quick_yes(release: PointerEvent) {
  if is_quick(release) { @last_press = to_time(release.time_stamp) }
}

pub fn note_answer(is_yes: Bool) {
  @last_press = now()

  // After a no you may be free to hurry, but the rest of a double click mustn't choose for you.
  if is_yes or not game.life.can_hurry() { in_a_run() }
}

fn is_quick(press: PointerEvent) -> Bool {
  @last_press is some(last) and to_time(press.time_stamp) - last < pause
}

// The clock that presses are stamped by.
fn now() -> Duration { to_time(window.performance.now()) }

fn to_time(time_stamp: F64) -> Duration { Duration.from_ms(time_stamp.round().to_int_clamped()) }

// Stet drops the second half of a double click if the first put a new button under it. We have to
// hear those presses, so that's turned off during a run. At other times it stays on, and stops a
// double click in a dialog from pressing the button behind.
pub action in_a_run() {
  restart if running

  await sleep(pause)
}
