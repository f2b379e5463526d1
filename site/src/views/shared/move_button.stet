// Every button in the panel that starts a life or makes a move. A run of quick presses on these
// hurries through dull years, and stops at anything else until you pause.
import ../../game
import ../../presses

pub view MoveButton(on.press, is_disabled: Bool = false, children: view(), ...button) {
  // A disabled button hears no click, but a press on it still keeps a run going.
  <button
    disabled={is_disabled}
    data-allow-double-press={if presses.in_a_run.running { some("") } else { none }}
    on.click={if heed(event) { await on.press() }}
    on.pointerup={if is_disabled { _ = heed(event) }}
    ...
  >
    children()
  </button>
}

// Notes a press, and returns whether it may act.
fn heed(press: PointerEvent) -> Bool {
  was_quick = presses.is_quick(press)
  presses.note(press)
  presses.in_a_run()
  not was_quick or game.life.can_hurry()
}
