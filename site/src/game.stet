// The page's state. Only a seed and a list of moves are saved, and the life is replayed from them,
// so no saved text can make a life that breaks its rules.
import json { Json }
import storage
import ./confirmation
import ./dice { Seed }
import ./life { Move, replay }
import ./presses

// There's no seed until you set off. A save from before there were calls has no `has_promises`.
pub data Saved { seed: Seed? = none, has_promises: Bool = false, moves: List<Move> = [] }
Saved is Json

// Only `:unsent` outlasts a crash. Earlier builds saved in `:local`, and that life stands in until
// the first save here.
live earlier = storage.slot("life", Saved {})
live saved = storage.slot("life", @earlier.value, area: :unsent)

// What a crash took is put back a moment after the page opens. Until then `saved` may have a life
// that you gave up, so nothing is shown.
pub var is_loaded = false

// A browser whose storage never answers can still play.
const longest_load = 5s

task load {
  // Stet reads no file until it has put that back, which site/test/crashes.py checks.
  _ = await race(() => { _ = await Storage.get_file("life") }, () => await sleep(longest_load))
  @is_loaded = true
}

pub live seed = @saved.value.seed
pub live life = replay(@seed else 0, @saved.value.moves, has_promises: @saved.value.has_promises)
pub live cast = @life.cast()

// Begins a life, and asks first if there's one to erase.
pub fn set_off() {
  shown = copy @saved.value
  if shown.seed is not none {
    is_sure = await confirm(
      "Live again?",
      accept: "Begin a new life",
      detail: "This life and its diary will go, and you can’t come back to them.",
      is_destructive: true,
    )

    if not is_sure { return }
  }

  save(shown, Saved { seed: Seed(Random.below(1_000_000_000)), has_promises: true })
}

pub fn forget() { save(@saved.value, Saved {}) }

pub fn play(move: Move) {
  var trial = copy @life
  if trial.make(move) {
    shown = copy @saved.value
    save(shown, Saved { ..shown, moves: shown.moves + [move] })
  }
}

// Every change is saved here. A tab that was frozen may have missed another's moves, and then its
// press was meant for a screen that's gone, so it only catches up.
fn save(take shown: Saved, next: Saved) {
  @saved.change(newest => if newest == shown { newest = copy next })

  // If that failed, an earlier build's life is the only copy, so it's kept unless you've ended it.
  if @earlier.value.seed is not none and (not @saved.has_failed or @seed != @earlier.value.seed) {
    @earlier.set(Saved {})
  }
}

// Whether saving `next` in place of `shown` would lose a life, its rules or any of its moves.
pub spec fn erases(shown: Saved, next: Saved) -> Bool {
  is_same_life = next.seed == shown.seed and next.has_promises == shown.has_promises
  shown.seed is not none and not (is_same_life and next.moves.starts_with(shown.moves))
}

// Asks before a step that can't be undone. A yes doesn't count if another tab has changed the life
// meanwhile.
pub fn confirm(title: Str, accept: Str, detail: Str = "", is_destructive: Bool = false) -> Bool {
  asked_about = copy @saved.value
  is_sure = await confirmation.ask(title, accept, detail, is_destructive)

  // After a no you may be free to hurry, but the rest of a double click mustn't choose for you.
  if is_sure or not @life.can_hurry() { presses.in_a_run() }
  is_sure and @saved.value == asked_about
}
