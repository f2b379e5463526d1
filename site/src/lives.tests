// Ways to play part of a life, for other tests to start from.
import ./bends { Bend }
import ./bluff { Reply }
import ./dice { Seed }
import ./habits { Habit }
import ./life { Life, Move, replay }

// Plays one habit until you reach `age`, and stops before any call that comes then. It pinches off
// `skipped`, owns up in each kitchen, and lets each promise drop. The moves begin with `start`.
pub fn moves_until(
  age: Int,
  habit: Habit,
  skipped: [Bend],
  has_promises: Bool = true,
  start: List<Move> = [],
) -> List<Move> {
  var moves = start, life = replay(0, start, has_promises: has_promises)
  while life.age() < age or life.stage is :in_kitchen(_, _) {
    move: Move = match life.stage {
      :at_neck(bend) => if skipped.has(bend) { :pinch } else { :go_round }
      :in_kitchen(kitchen, _) if kitchen.question() is not none => :reply(:own_up)
      :in_kitchen(kitchen, _) => if kitchen.visitors_left() > 0 {
        :open_door
      } else {
        :leave_kitchen
      }
      :called(_) => :answer(:let_drop)
      :answered(_) => :end_call
      else => :choose(habit)
    }

    if not life.make(move) { panic("the move was refused") }
    moves.push(move)
  }

  moves
}

// Lets in a kitchen's visitors, one for each of `replies`.
pub fn answering(replies: [Reply]) -> List<Move> {
  replies.flat_map(reply => [Move.open_door, Move.reply(reply)])
}

// Gives all three visitors the same reply.
pub fn answering_all(reply: Reply) -> List<Move> { answering([reply, reply, reply]) }

// Pinches off the first bend, turns over the photograph of Wren's tonsils, and tells a story about
// that promise. With seed 1 it's Otto who asks, and he wasn't there.
pub fn telling_otto(story: Habit) -> List<Move> {
  moves_until(12, :toil, []) + [:pinch, :look(:left_photo)] + answering([:bluff(story)])
}

pub const drop_call: List<Move> = [:answer(:let_drop), :end_call]

// From near the sea, out to it.
pub const sail_away: List<Move> = [Move.sail] + drop_call

pub fn life_at(
  age: Int,
  habit: Habit,
  skipped: [Bend],
  seed: Seed = 1,
  has_promises: Bool = true,
) -> Life {
  moves = moves_until(age, habit, skipped, has_promises: has_promises)
  replay(seed, moves, has_promises: has_promises)
}
