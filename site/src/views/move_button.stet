// Every button in the panel that starts a life or makes a move. A run of quick presses hurries
// through dull years, and stops at anything else until you pause.
import ../game

const pause = 500ms

// When any of these buttons was last pressed, whether or not that made a move.
var last_press: Duration? = none

pub view MoveButton(on.press, children: view(), ...button) {
  <button
    data-allow-double-press={if in_a_run.running { some("") } else { none }}
    on.click={if is_heeded(event) { await on.press() }}
    ...
  >
    children()
  </button>
}

fn is_heeded(press: PointerEvent) -> Bool {
  // A busy page may hear a press late, so this goes by when it was made.
  time = Duration.from_ms(press.time_stamp.round().to_int_clamped())
  is_quick = @last_press is some(last) and time - last < pause
  @last_press = time
  in_a_run()
  not is_quick or game.life.can_hurry()
}

// Stet drops the second half of a double click if the first put a new button under it. We have to
// hear those presses, so that's turned off during a run. At other times it stays on, and stops a
// double click in a dialog from pressing the button behind.
action in_a_run() {
  restart if running

  await sleep(pause)
}
