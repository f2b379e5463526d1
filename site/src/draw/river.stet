// The water, and everything on it.
import browser
import ../bends { Bend }
import ../past { first_age }
import ../story/script
import ./chart { Chart, Motion, breakthrough }
import ./course
import ./curve { Point, at, mix, progress }
import ./pen {
  Area, Pen, arc, block, disc, ink, ivory, line, oval, serif, shape, sheet_height, sheet_width,
  words,
}

const water = "#6db1c4"
const bank = "#35687a"
const still_water = "#8fb8a4"
const still_bank = "#527868"
const pincer_color = "#a8321f"
const promise_color = "#7a3d8f"
const sand = "#ecd9a4"

// On a small screen there's only room for the ages of each bend, and not for its name.
pub fn paint(pen: Pen, chart: Chart, motion: Motion, is_small: Bool) {
  pen.clear_rect(0, 0, sheet_width, sheet_height)
  for bend in Bend.all {
    if motion.pinch(bend) > breakthrough { lake(pen, bend, settled(motion, bend)) }
  }

  line(pen, coast(0.0, 0.0), 34.0, sand)
  river(pen, motion)
  sea(pen, motion.seconds)
  for age in first_age..bends.last_age { year_mark(pen, age, chart) }
  for bend in Bend.all {
    if chart.lakes.has(bend) and chart.visited_lake != bend { mist(pen, bend, motion) }
    name(pen, bend, chart.lakes.has(bend), is_small)
  }

  for age in chart.due_ages { flag(pen, course.year_mark(age), is_small) }
  if chart.neck is some(bend) { pincers(pen, bend, motion, is_small) }
  boat(pen, course.position(motion.boat_age, chart.lakes), motion.seconds)
}

fn settled(motion: Motion, bend: Bend) -> F64 { progress(motion.pinch(bend), breakthrough, 1.0) }

// The river grows on its way down. The headwater is reach 0, and the first bend is reach 1.
fn width_of(reach: Int) -> F64 { 15.0 + 1.3 * F64(reach) }

fn river(pen: Pen, motion: Motion) {
  ways = Bend.all.map(bend => {
    pinch = motion.pinch(bend)
    if pinch > breakthrough { return course.short_way(bend, settled(motion, bend)) }
    course.long_way(bend, pinch / breakthrough)
  })

  reaches = [course.headwater] + ways + [course.mouth]
  for i, reach in reaches { line(pen, reach, width_of(i) + 3.5, bank) }
  for i, reach in reaches { line(pen, reach, width_of(i), water) }
  whole = reaches.flat_map(reach => reach)
  for (shift, gap, speed) in [(-3.0, 47.0, 20.0), (3.0, 71.0, 27.0)] {
    pen.set_line_dash([11.0, gap])
    pen.line_dash_offset = -motion.seconds * speed
    line(pen, whole.map(point => point + at(shift, shift)), 1.4, "rgb(255 255 255 / 0.55)")
  }

  pen.set_line_dash([])
}

fn lake(pen: Pen, bend: Bend, settled: F64) {
  width = width_of(Int(bend) + 1)
  line(pen, course.long_way(bend, 1.0 - settled), width * 0.7, "rgb(205 180 125 / 0.35)")
  shore = course.lake(bend, settled)
  line(pen, shore, width + 3.5, still_bank)
  line(pen, shore, width, still_water)
  pen.global_alpha = 1.0 - settled
  line(pen, shore, width, water)
  pen.global_alpha = 1
}

// Mist lies on a lake until you visit it.
fn mist(pen: Pen, bend: Bend, motion: Motion) {
  shore = course.lake(bend)
  pen.global_alpha = 0.36 * settled(motion, bend)
  for i in 0..9 {
    drift = 12.0 * (motion.seconds * 0.35 + F64(i * 5 + Int(bend))).sin()
    middle = curve.along(shore, F64(i) / 8.0) + at(drift, 0.0)
    line(pen, [middle - at(20.0, 0.0), middle + at(14.0, 0.0)], 9.0, "white")
    line(pen, [middle + at(-6.0, 8.0), middle + at(24.0, 8.0)], 6.0, "white")
  }

  pen.global_alpha = 1
}

// The coast, or a wave that's `out` to sea from it.
fn coast(out: F64, seconds: F64) -> List<Point> {
  List.filled_by(66, i => {
    y = 10.0 * F64(i) - 10.0
    bay = 34.0 * (-((y - 338.0) / 120.0).powi(2)).exp()
    ripple = 2.0 * (y / 13.0 + seconds + out).sin()
    at(course.coast_x + 32.0 - bay + 7.0 * (y / 47.0).sin() + out + ripple, y)
  })
}

fn sea(pen: Pen, seconds: F64) {
  far_corners = [at(sheet_width, sheet_height + 20.0), at(sheet_width, -10.0)]
  for (out, color) in [(0.0, water), (30.0, "#5ea3ba"), (62.0, "#4f93ae")] {
    shape(pen, coast(out, seconds * 0.5) + far_corners, color)
  }

  for i in 0..3 {
    tide = (F64(i) / 3.0 + seconds * 0.05).floor_mod(1.0)
    foam = "rgb(255 255 255 / {(2.0 * tide * (1.0 - tide)).to_fixed(2)})"
    line(pen, coast(mix(70.0, 4.0, tide), seconds * 0.5), 1.5, foam)
  }

  words(pen, "The Sea", at(960.0, 268.0), serif(16.0, "italic"), "white")
}

// A year that you can read has the color of its habit. Eventful years are larger than dull ones.
fn year_mark(pen: Pen, age: Int, chart: Chart) {
  point = course.year_mark(age)
  radius = if script.episode_at(age) is none { 3.6 } else { 6.5 }
  if chart.diary.first_where(year => year.age == age) is some(year) {
    disc(pen, point, radius + 3.0, ivory)
    disc(pen, point, radius + 1.4, year.habit.color)
  } else {
    arc(pen, point, radius - 0.8, (0.0, 1.0), 1.5, "rgb(255 255 255 / 0.9)")
  }
}

// Marks the year in which a promise falls due.
fn flag(pen: Pen, foot: Point, is_small: Bool) {
  size = if is_small { 1.6 } else { 1.0 }
  top = foot - at(0.0, 30.0 * size)
  pennant = [top, top + at(22.0, 7.0) * size, top + at(0.0, 15.0) * size, top]
  line(pen, pennant, 4.0, ivory)
  line(pen, [foot, top], 2.0 * size, ink)
  shape(pen, pennant, promise_color)
  disc(pen, foot, 8.0, ivory)
  disc(pen, foot, 6.0, promise_color)
}

fn name(pen: Pen, bend: Bend, is_cut: Bool, is_small: Bool) {
  heart = course.heart(bend)
  color = if is_cut { "#3f5e50" } else { ink }
  if is_small {
    words(pen, "{bend.from}–{bend.to}", heart, serif(31.0), color)
    return
  }

  (start, last_word) = bend.title.cut_last(' ')
  words(pen, start, heart - at(0.0, 19.0), serif(19.0, "italic"), color)
  words(pen, last_word else "", heart + at(0.0, 1.0), serif(19.0, "italic"), color)
  words(pen, bend.ages(), heart + at(0.0, 24.0), serif(16.0), "#5f513c")
}

// Two arrows that press on the neck of the bend ahead.
fn pincers(pen: Pen, bend: Bend, motion: Motion, is_small: Bool) {
  neck = course.neck(bend)
  gap = mix(41.0 + 3.0 * (motion.seconds * 3.0).sin(), 19.0, motion.pinch(bend) / breakthrough)
  for side in [-1.0, 1.0] {
    tip = neck + at(gap * side, 0.0)
    arrow = [tip, tip + at(19.0 * side, -12.0), tip + at(19.0 * side, 12.0), tip]
    line(pen, arrow, 5.0, ivory)
    shape(pen, arrow, pincer_color)
  }

  if is_small { return }
  label = course.opposite_neck(bend)
  block(pen, Area(label.x - 56.0, label.y - 13.0, 112.0, 26.0), pincer_color, 13.0)
  words(pen, "Hold to pinch", label, serif(16.0, "italic"), "white")
}

fn boat(pen: Pen, point: Point, seconds: F64) {
  oval(pen, point + at(0.0, 6.0), 19.0, 5.0, "rgb(25 60 75 / 0.3)")
  pen.save()
  pen.translate(point.x, point.y + (seconds * 2.0).sin())
  pen.rotate(0.06 * (seconds * 1.5).sin())
  hull = [at(-18.0, -4.0), at(19.0, -4.0), at(11.0, 7.0), at(-12.0, 7.0), at(-18.0, -4.0)]
  sail = [at(1.0, -38.0), at(17.0, -8.0), at(1.0, -8.0), at(1.0, -38.0)]
  jib = [at(-3.0, -31.0), at(-3.0, -8.0), at(-15.0, -8.0), at(-3.0, -31.0)]
  for (part, color) in [(hull[..], "#7a3f2a"), (sail[..], ivory), (jib[..], "#f0c9a0")] {
    shape(pen, part, color)
    line(pen, part, 1.4, ink)
  }

  pen.restore()
}
