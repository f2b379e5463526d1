// The country that the river runs through. It never changes, so it's painted on a canvas of its
// own.
import browser
import random { Rng }
import ../bends { Bend }
import ./course
import ./curve { Point, at }
import ./pen { Pen, disc, ink, line, oval, paper, shape, sheet_height, sheet_width }

const old_channel_colors = ["#e2b98f", "#c5cf9c", "#e6c3b4", "#d9cf8c", "#b9cdb4"]
const leaf_colors = ["#7f9a62", "#93a86b", "#6d8c63", "#b3a558"]

pub fn paint(pen: Pen) {
  var rng = random.new(11)
  pen.fill_style = paper
  pen.fill_rect(0, 0, sheet_width, sheet_height)
  for color in old_channel_colors { old_channel(pen, edit rng, color) }
  for bend in Bend.all { clearing(pen, course.heart(bend)) }
  mountains(pen)
  woods(pen, edit rng)
  for _ in 0..2500 { disc(pen, anywhere(edit rng), 0.7, "rgb(110 85 50 / 0.1)") }
}

fn anywhere(edit rng: Rng) -> Point { at(rng.float() * sheet_width, rng.float() * sheet_height) }

// The faint bed of a life that might have been, as on an old survey of a flood plain.
fn old_channel(pen: Pen, edit rng: Rng, color: Str) {
  var points = List<Point>(), point = at(-40.0, 190.0 + 260.0 * rng.float())
  var phase = rng.float() * 6.0
  pace = 0.04 + 0.035 * rng.float()
  while point.x < course.coast_x + 40.0 {
    heading = (1.85 + 0.2 * (phase * 0.37).sin()) * phase.sin()
    point += at(heading.cos(), heading.sin()) * 6.0
    phase += pace
    points.push(point)
  }

  pen.global_alpha = 0.3
  line(pen, points, 14.0 + 16.0 * rng.float(), color)
  pen.global_alpha = 1
}

// A pale patch, on which the name of a bend can be read.
fn clearing(pen: Pen, middle: Point) {
  glow = pen.create_radial_gradient(middle.x, middle.y, 45, middle.x, middle.y, 85)
  glow.add_color_stop(0, "rgb(250 244 226 / 0.9)")
  glow.add_color_stop(1, "rgb(250 244 226 / 0)")
  pen.fill_style = glow
  pen.fill_rect(middle.x - 85.0, middle.y - 85.0, 170, 170)
}

fn mountains(pen: Pen) {
  for (x, y, size) in [(14.0, 236.0, 62.0), (70.0, 262.0, 46.0), (26.0, 280.0, 50.0)] {
    (peak, foot) = (at(x, y - size), at(x + size * 0.16, y))
    (left, right) = (at(x - size * 0.8, y), at(x + size * 0.8, y))
    shape(pen, [left, peak, right], "#e4d8bc")
    shape(pen, [foot, peak, right], "#b5a68a")
    line(pen, [left, peak, right], 1.3, ink)
  }
}

fn woods(pen: Pen, edit rng: Rng) {
  river = Bend.all.flat_map(bend => course.long_way(bend)) + course.headwater + course.mouth
  var trees = List<Point>()
  for _ in 0..70 {
    middle = anywhere(edit rng)
    for _ in 0..7 {
      trees.push(middle + at(rng.normal() * 19.0, rng.normal() * 13.0))
    }
  }

  trees.retain(tree => is_open_ground(tree, river))
  for tree in trees.sorted_by(tree => tree.y) {
    size = 5.0 + 3.0 * rng.float()
    oval(pen, tree + at(3.0, 0.0), size, 2.0, "rgb(70 60 30 / 0.15)")
    line(pen, [tree, tree - at(0.0, 8.0)], 1.4, "#6b553c")
    disc(pen, tree - at(0.0, size + 4.0), size, leaf_colors[rng.below(leaf_colors.size)])
  }
}

// Trees keep clear of the water, the names of the bends, the mountains and the beach.
fn is_open_ground(point: Point, river: [Point]) -> Bool {
  crown = point - at(0.0, 8.0)
  point.x < course.coast_x - 30.0
    and crown.distance_to(at(30.0, 245.0)) > 80.0
    and river.all(water => crown.distance_to(water) > 30.0)
    and Bend.all.all(bend => crown.distance_to(course.heart(bend)) > 80.0)
}
