// The dialog that asks whether you're sure. Stet's `dialog.confirm` would take a yes at once, and
// here a quick one doesn't count.
import widgets/dialog
import ./presses

data Confirmation { title: Text, accept: Text, detail: Text, is_destructive: Bool }

var open: Confirmation? = none
var is_yes = false

// Asks in the page's `<ConfirmationDialog/>`, and waits for the answer.
pub fn ask(title: Str, accept: Str, detail: Str, is_destructive: Bool) -> Bool {
  @open = Confirmation { title, accept, detail, is_destructive }
  presses.note()
  await until @open is none
  presses.note()
  @is_yes
}

fn answer(is_sure: Bool) {
  @is_yes = is_sure
  @open = none
}

fn press_yes(press: PointerEvent) {
  was_quick = presses.is_quick(press)
  presses.note(press)
  if not was_quick { answer(true) }
}

// Stet drops the click of a tap that lands on a yes as it appears, so that's noted as it lifts. A
// slow press is left for its click, which would otherwise seem quick.
fn lift_from_yes(release: PointerEvent) {
  if presses.is_quick(release) { presses.note(release) }
}

pub view ConfirmationDialog() {
  asked = @open else return

  <dialog.AlertDialog
    class="confirm"
    aria-labelledby="confirm-title"
    aria-describedby={if asked.detail.is_empty() { none } else { some("confirm-detail") }}
    on.close={answer(false)}
  >
    <h2 id="confirm-title">{asked.title}</h2>
    if not asked.detail.is_empty() { <p id="confirm-detail">{asked.detail}</p> }
    <div class="confirm-buttons">
      <button type="button" autofocus on.click={answer(false)}>"Cancel"</button>
      <button
        type="button"
        class={if asked.is_destructive { "danger" } else { "primary" }}
        on.pointerup={lift_from_yes(event)}
        on.click={press_yes(event)}
      >
        {asked.accept}
      </button>
    </div>
  </dialog.AlertDialog>
}
