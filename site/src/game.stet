// The page's state. Only a seed and a list of moves are saved, and the life is replayed from them,
// so no saved text can make a life that breaks its rules.
import json { Json }
import storage
import ./dice { Seed }
import ./life { Move, replay }

// There's no seed until you set off.
data Saved { seed: Seed? = none, moves: List<Move> = [] }
Saved is Json

live saved = storage.slot("life", Saved {})

pub live seed = @saved.value.seed
pub live life = replay(@seed else 0, @saved.value.moves)
pub live cast = @life.cast()

pub fn set_off() {
  @saved.set(Saved { seed: Seed(Random.below(1_000_000_000)) })
}

pub fn forget() { @saved.set(Saved {}) }

pub fn play(move: Move) {
  var trial = copy @life
  if trial.make(move) { @saved.change(it => it.moves.push(move)) }
}
