// A yes-or-no question. Stet's `dialog.confirm` would take a yes at once, and here it has to wait.
import widgets/dialog
import ./presses

data Question { title: Text, accept: Text, detail: Text, is_destructive: Bool }

var open: Question? = none
var is_yes = false

// Shows a question in the page's `<QuestionDialog/>`, and waits for the answer.
pub fn ask(title: Str, accept: Str, detail: Str, is_destructive: Bool) -> Bool {
  @open = Question { title, accept, detail, is_destructive }
  presses.note_question()
  await until @open is none
  presses.note_answer(@is_yes)
  @is_yes
}

fn answer(is_sure: Bool) {
  @is_yes = is_sure
  @open = none
}

pub view QuestionDialog() {
  question = @open else return

  <dialog.AlertDialog
    class="confirm"
    aria-labelledby="confirm-title"
    aria-describedby={if question.detail.is_empty() { none } else { some("confirm-detail") }}
    on.close={answer(false)}
  >
    <h2 id="confirm-title">{question.title}</h2>
    if not question.detail.is_empty() { <p id="confirm-detail">{question.detail}</p> }
    <div class="confirm-buttons">
      <button type="button" autofocus on.click={answer(false)}>"Cancel"</button>
      <button
        type="button"
        class={if question.is_destructive { "danger" } else { "primary" }}
        on.pointerup={presses.note_quick_yes(event)}
        on.click={if presses.heed_yes(event) { answer(true) }}
      >
        {question.accept}
      </button>
    </div>
  </dialog.AlertDialog>
}
