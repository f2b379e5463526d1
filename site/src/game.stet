// The life that the page shows, and all that a player can do to it.
import ./bends { Bend }
import ./confirmation
import ./dice { Seed }
import ./life { Move, replay }
import ./presses
import ./saving { Saved }

pub live seed = saving.saved.seed
pub live life = replay(@seed else 0, saving.saved.moves, has_promises: saving.saved.has_promises)
pub live cast = @life.cast()

pub fn play(move: Move) {
  var trial = copy @life
  if trial.make(move) {
    shown = copy saving.saved
    saving.save(shown, Saved { ..shown, moves: shown.moves + [move] })
  }
}

// Begins a life, and asks first if there's one to erase.
pub fn set_off() {
  shown = copy saving.saved
  if shown.seed is not none {
    is_sure = await confirm(
      "Live again?",
      accept: "Begin a new life",
      detail: "This life and its diary will go, and you can’t come back to them.",
      is_destructive: true,
    )

    if not is_sure { return }
  }

  saving.save(shown, Saved { seed: Seed(Random.below(1_000_000_000)), has_promises: true })
}

pub fn start_over() {
  is_sure = await confirm(
    "Give up this life?",
    accept: "Give it up",
    detail: "You can’t come back to it.",
    is_destructive: true,
  )

  if is_sure { saving.save(saving.saved, Saved {}) }
}

pub fn visit_lake(bend: Bend) {
  detail = if @life.lakes.size > 1 { "The others will stay under the mist for good." } else { "" }

  if await confirm("Visit {bend.title}?", accept: "Walk back", detail: detail) {
    play(:visit_lake(bend))
  }
}

pub fn sail() {
  if @life.can_visit_a_lake() {
    is_sure = await confirm("Leave without visiting a lake?", accept: "Leave them be")
    if not is_sure { return }
  }

  play(:sail)
}

// Asks before a step that can't be undone. A yes doesn't count if another tab has changed the life
// meanwhile.
fn confirm(title: Str, accept: Str, detail: Str = "", is_destructive: Bool = false) -> Bool {
  asked_about = copy saving.saved
  is_sure = await confirmation.ask(title, accept, detail, is_destructive)

  // After a no you may be free to hurry, but the rest of a double click mustn't choose for you.
  if is_sure or not @life.can_hurry() { presses.in_a_run() }
  is_sure and saving.saved == asked_about
}
