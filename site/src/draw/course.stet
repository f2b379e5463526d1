// Where the river runs, on a sheet that's 1000 wide and 620 high.
import ../bends { Bend, last_age }
import ../past { first_age }
import ./curve { Point, at, mix, progress }

// The bends swing to either side of this line, in turn.
const axis = 312.0
const first_bend_x = 180.0
const half_span = 52.0

pub const coast_x = 900.0

// No two bends are quite alike. `lean` is how far one tips downstream for each unit of its height.
table girth_and_lean(bend: Bend) -> (F64, F64) {
  :school      => (70.0, -0.16)
  :first_job   => (72.0, -0.14)
  :baby        => (68.0, -0.05)
  :commute     => (82.0, 0.02)
  :committees  => (74.0, 0.02)
  :quiet_house => (72.0, 0.12)
  :waiting     => (76.0, 0.0)
}

// A longer stretch of life makes a longer loop.
fn height(bend: Bend) -> F64 { 130.0 + 13.0 * F64(bend.length()) }

// A point `across` from the middle of a bend's neck, and `out` from the axis toward its tip.
fn place(bend: Bend, across: F64, out: F64) -> Point {
  (_, lean) = girth_and_lean(bend)
  side = if Int(bend) % 2 == 0 { -1.0 } else { 1.0 }
  middle = first_bend_x + 2.0 * half_span * F64(Int(bend))
  at(middle + across + lean * max(out - 50.0, 0.0), axis + side * out)
}

// A curve from one end of a bend to the other. `half` has its guides as far as the tip.
fn mirrored(bend: Bend, half: [(F64, F64)], tip: F64) -> List<Point> {
  side = [(half_span + 22.0, -20.0), (half_span, 0.0)] + half
  upstream = side.map(((across, out)) => place(bend, -across, out))
  downstream = side.reversed().map(((across, out)) => place(bend, across, out))
  curve.smooth(upstream + [place(bend, 0.0, tip)] + downstream)
}

// The long way round. The two sides of its neck meet as `squeeze` goes from 0 to 1.
pub fn long_way(bend: Bend, squeeze: F64 = 0.0) -> List<Point> {
  (girth, _) = girth_and_lean(bend)
  tip = height(bend)
  neck = mix(26.0, 6.0, squeeze)
  half = [
    (mix(33.0, 27.0, squeeze), 22.0),
    (neck, 52.0),
    (mix(neck, girth, 0.62), mix(52.0, tip - girth, 0.45)),
    (girth, tip - girth),
    (girth * 0.72, tip - girth * 0.29),
  ]

  mirrored(bend, half, tip)
}

// The new channel across a neck. It slackens as `settled` goes from 0 to 1.
pub fn short_way(bend: Bend, settled: F64 = 1.0) -> List<Point> {
  mirrored(bend, [(28.0, mix(23.0, 19.0, settled))], mix(46.0, 28.0, settled))
}

// What's left of a loop once it has been cut off. Its ends dry up as it settles.
pub fn lake(bend: Bend, settled: F64 = 1.0) -> List<Point> {
  dried = mix(0.1, 0.18, settled)
  curve.between(long_way(bend, 1.0 - settled), dried, 1.0 - dried)
}

pub fn neck(bend: Bend) -> Point { place(bend, 0.0, 52.0) }

// Open ground across the axis from a neck, with room for a few words.
pub fn opposite_neck(bend: Bend) -> Point { place(bend, 0.0, -30.0) }

// The middle of the land that a bend goes round.
pub fn heart(bend: Bend) -> Point {
  (girth, _) = girth_and_lean(bend)
  place(bend, 0.0, height(bend) - girth - 2.0)
}

pub const headwater = curve.smooth([
  at(20.0, 250.0),
  at(34.0, 272.0),
  at(42.0, 306.0),
  at(66.0, 334.0),
  at(102.0, 332.0),
  place(:school, -half_span, 0.0),
  place(:school, -33.0, 22.0),
])

pub const mouth = curve.smooth([
  place(:waiting, 33.0, 22.0),
  place(:waiting, half_span, 0.0),
  at(884.0, 332.0),
  at(920.0, 340.0),
  at(966.0, 350.0),
  at(1000.0, 360.0),
])

// The years of a bend are spread over the part of it that a cut would leave as a lake.
const first_mark = 0.21

// Where you are at an age, which can be a fraction. Each year is marked halfway through, and the
// year after the last takes you out to sea.
pub fn position(age: F64, lakes: [Bend]) -> Point {
  bend = bends.holding(age.floor().to_int_clamped()) else return beyond_the_bends(age)
  (from, to) = (F64(bend.from), F64(bend.to))
  if lakes.has(bend) { return curve.along(short_way(bend), progress(age, from, to)) }
  way_in = first_mark * progress(age, from, from + 0.5)
  way_round = (1.0 - 2.0 * first_mark) * progress(age, from + 0.5, to - 0.5)
  way_out = first_mark * progress(age, to - 0.5, to)
  curve.along(long_way(bend), way_in + way_round + way_out)
}

fn beyond_the_bends(age: F64) -> Point {
  if age >= F64(last_age) { return curve.along(mouth, age - F64(last_age)) }
  curve.along(headwater, progress(age, F64(first_age), F64(Bend.school.from)))
}

// There's one for the last age too, in the river's mouth, since a promise falls due there.
const year_marks =
  List.filled_by(last_age + 1 - first_age, i => position(F64(first_age + i) + 0.5, []))

pub fn year_mark(age: Int) -> Point { year_marks[age - first_age] }
