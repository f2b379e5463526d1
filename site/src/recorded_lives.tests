// Lives with promises and without, whose outcomes were recorded from the game. People have such
// lives saved, so these figures should never change.
import codec
import random
import sha256
import ./bends { Bend }
import ./habits { Habit }
import ./kitchen { Spot }
import ./life { Life, Move }
import ./people { Person }

// The recorded lives were drawn from these moves, in this order.
fn river_moves() -> List<Move> {
  Habit.all.flat_map(habit => [Move.choose(habit), Move.reply(:bluff(habit))])
    + Spot.all.map(spot => Move.look(spot))
    + Bend.all.map(bend => Move.visit_lake(bend))
    + [:go_round, :pinch, :open_door, :reply(:own_up), :leave_kitchen, :sail]
}

fn call_moves() -> List<Move> {
  Habit.all.map(habit => Move.answer(:offer(habit))) + [:answer(:let_drop), :end_call]
}

// Tries drawn moves all the way to the sea. Returns the life, and how it stood after each move.
fn drawn_life(seed: u32, has_promises: Bool = true) -> (Life, Text) {
  moves = if has_promises { river_moves() + call_moves() } else { river_moves() }
  var life = Life(seed, has_promises: has_promises), rng = random.new(seed), trail = ""
  for _ in 0..20_000 {
    if life.make(moves[rng.below(moves.size)]) {
      trail.add("{life.age()} {life.spark} {hearts(life)};")
    }

    if life.stage is :at_sea { return (life, trail) }
  }

  panic("this life is stuck")
}

fn hearts(life: Life) -> Text { Person.all.map(person => "{life.fondness(person)}").join("") }

// The diary's habits, the verdicts at the door, everyone's hearts, and who came to the shore.
fn account(life: Life) -> Text {
  years = life.diary().map(year => "{Int(year.habit)}").join("")
  verdicts = life.exchanges.map(exchange => "{Int(exchange.verdict)}").join("")
  shore = life.on_the_shore().map(person => life.cast().name(person)).join(",")
  "{years} {verdicts} {hearts(life)} {shore}"
}

test "a life without promises comes to the same years, hearts and ending" {
  expect List.filled_by(4, seed => account(drawn_life(u32(seed), has_promises: false).0)) == [
    "122303030032231201232332233322322323200021123003 132010 25543 Otto,Pike,Ines",
    "2111111112123300121 140141422212310202 41400 Wren,Pike",
    "1333221203232233220111201220223312022302321202323 022302121 32254 Sunil,Nell",
    "33011120033313003311110301221301113311133311111131 100402220 55241 Wren,Otto,Ines",
  ]
}

test "two hundred lives without promises stand as they did after every move" {
  var all = ""
  for seed in 0..200 {
    (life, trail) = drawn_life(u32(seed), has_promises: false)
    all.add("{trail} {account(life)}\n")
  }

  expect codec.hex(sha256.sha256(all))
    == "46ec766e55d2f1238417b6e42bcd016e06c3c2fd0445ecf4c10801cda422779c"
}

test "two hundred lives with promises stand as they did after every move" {
  var all = ""
  for seed in 0..200 {
    (life, trail) = drawn_life(u32(seed))
    all.add("{trail} {account(life)}\n")
  }

  expect codec.hex(sha256.sha256(all))
    == "596f5e984a78fdf91de3ba8e7d44a1df5e14d8d769a0e0a3fdf38708198f7980"
}
