// Keeps the life in the browser. Only a seed and a list of moves are saved, and the life is
// replayed from them, so no saved text can make a life that breaks its rules.
import json { Json }
import storage
import ./dice { Seed }
import ./life { Move }

// There's no seed until you set off. A life without promises was saved with no `has_promises`.
pub data Saved { seed: Seed? = none, has_promises: Bool = false, moves: List<Move> = [] }
Saved is Json

// Saves used to go in `:local`, which doesn't outlast a crash. A life in that former place stands
// in until the first save in the current one.
live former_place = storage.slot("life", Saved {})
live current_place = storage.slot("life", @former_place.value, area: :unsent)

pub live saved = @current_place.value

// What a crash took is put back a moment after the page opens. Until then `saved` may have a life
// that you gave up, so nothing is shown.
pub var is_loaded = false

// A browser whose storage never answers can still play.
const longest_load = 5s

task load {
  // Stet reads no file until it has put that back, which site/test/crashes.py checks.
  _ = await race(() => { _ = await Storage.get_file("life") }, () => await sleep(longest_load))
  @is_loaded = true
}

// Every change is saved here. A tab that was frozen may have missed another's moves, and then its
// press was meant for a screen that's gone, so it only catches up.
pub fn save(take shown: Saved, next: Saved) {
  @current_place.change(newest => if newest == shown { newest = copy next })

  // If that failed, the former place has the only copy of its life, which stays unless you've ended
  // it.
  former_seed = @former_place.value.seed
  if former_seed is not none and (not @current_place.has_failed or @saved.seed != former_seed) {
    @former_place.set(Saved {})
  }
}

// Whether saving `next` in place of `shown` would lose a life, its rules or any of its moves.
pub spec fn erases(shown: Saved, next: Saved) -> Bool {
  is_same_life = next.seed == shown.seed and next.has_promises == shown.has_promises
  shown.seed is not none and not (is_same_life and next.moves.starts_with(shown.moves))
}
