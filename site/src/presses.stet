// A press is quick if it comes less than half a second after the last one that was noted. That's
// any press on a `MoveButton` or on a dialog's yes, whether or not it counted, and the opening or
// answering of that dialog.
//
// A quick press does nothing, except that on a `MoveButton` it may hurry through a dull year.
import browser

const pause = 500ms

var last_press: Duration? = none

pub fn is_quick(press: PointerEvent) -> Bool {
  @last_press is some(last) and time_of(press) - last < pause
}

// With no `press`, this notes the present moment.
pub fn note(press: PointerEvent? = none) { @last_press = time_of(press) }

// A busy page may hear a press late, so this goes by when it was made.
fn time_of(press: PointerEvent?) -> Duration {
  stamp = press?.time_stamp else window.performance.now()
  Duration.from_ms(stamp.round().to_int_clamped())
}

// Stet drops the second half of a double click if the first put a new button under it. We have to
// hear those presses, so that's turned off during a run. At other times it stays on, and stops a
// double click in a dialog from pressing the button behind.
pub action in_a_run() {
  restart if running

  await sleep(pause)
}
