// Ways to play part of a life, for other tests to start from.
import ./bends { Bend }
import ./dice { Seed }
import ./habits { Habit }
import ./life { Life, Move }

// Plays one habit all the way to `age`. It pinches off `skipped`, and owns up in each kitchen.
pub fn moves_until(age: Int, habit: Habit, skipped: [Bend]) -> List<Move> {
  var moves = List<Move>(), life = Life(0)
  while life.age() < age or life.stage is :in_kitchen(_, _) {
    move: Move = match life.stage {
      :at_neck(bend) => if skipped.has(bend) { :pinch } else { :go_round }
      :in_kitchen(kitchen, _) if kitchen.question() is not none => :reply(:own_up)
      :in_kitchen(kitchen, _) => if kitchen.visitors_left() > 0 {
        :open_door
      } else {
        :leave_kitchen
      }
      else => :choose(habit)
    }

    if not life.make(move) { panic("the move was refused") }
    moves.push(move)
  }

  moves
}

pub fn life_at(age: Int, habit: Habit, skipped: [Bend], seed: Seed = 1) -> Life {
  life.replay(seed, moves_until(age, habit, skipped))
}
