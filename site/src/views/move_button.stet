// Every button in the panel that starts a life or makes a move. A run of quick presses hurries
// through dull years, and stops at anything else until you pause.
import ../game

const pause = 500ms

// When any of these buttons was last pressed, whether or not that made a move.
var last_press: Duration? = none

pub view MoveButton(on.press, is_disabled: Bool = false, children: view(), ...button) {
  // A disabled button hears no click, but a press on it still keeps a run going.
  <button
    disabled={is_disabled}
    data-allow-double-press={if in_a_run.running { some("") } else { none }}
    on.click={if heed(event) { await on.press() }}
    on.pointerup={if is_disabled { note(event) }}
    ...
  >
    children()
  </button>
}

// Notes a press, and returns whether it may act.
fn heed(press: PointerEvent) -> Bool {
  is_quick = @last_press is some(last) and time_of(press) - last < pause
  note(press)
  not is_quick or game.life.can_hurry()
}

fn note(press: PointerEvent) {
  @last_press = time_of(press)
  in_a_run()
}

// A busy page may hear a press late, so this goes by when it was made.
fn time_of(press: PointerEvent) -> Duration {
  Duration.from_ms(press.time_stamp.round().to_int_clamped())
}

// Stet drops the second half of a double click if the first put a new button under it. We have to
// hear those presses, so that's turned off during a run. At other times it stays on, and stops a
// double click in a dialog from pressing the button behind.
action in_a_run() {
  restart if running

  await sleep(pause)
}
