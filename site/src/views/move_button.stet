// Every button in the panel that starts a life or makes a move, with the rule for quick presses.
import ../presses

pub view MoveButton(on.press, is_disabled: Bool = false, children: view(), ...button) {
  // A disabled button hears no click, but a press on it still keeps a run going.
  <button
    disabled={is_disabled}
    data-allow-double-press={if presses.in_a_run.running { some("") } else { none }}
    on.click={if presses.heed(event) { await on.press() }}
    on.pointerup={if is_disabled { presses.note(event) }}
    ...
  >
    children()
  </button>
}
