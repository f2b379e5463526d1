// Points, and smooth curves through them.

// y points down, as it does on a canvas.
pub data Point { x: F64, y: F64 }
pub Point is vector

pub fn at(x: F64, y: F64) -> Point { Point { x, y } }

pub fn Point.distance_to(self, other: Point) -> F64 { (other.x - @x).hypot(other.y - @y) }

pub fn mix(from: F64, to: F64, amount: F64) -> F64 { from + (to - from) * amount }

// How far `value` has gone from `from` to `to`, as a number from 0 to 1.
pub fn progress(value: F64, from: F64, to: F64) -> F64 {
  ((value - from) / (to - from)).clamp(0.0, 1.0)
}

const steps_per_span = 8

// A Catmull-Rom spline. The first and last guides only set its direction at the ends.
pub fn smooth(guides: [Point]) -> List<Point> {
  var points = List<Point>()
  for i in 1..guides.size - 2 {
    (a, b, c, d) = (guides[i - 1], guides[i], guides[i + 1], guides[i + 2])
    for step in 0..steps_per_span {
      t = F64(step) / F64(steps_per_span)
      cubic = (b - c) * 3.0 + d - a
      square = a * 2.0 - b * 5.0 + c * 4.0 - d
      points.push(b + ((cubic * t + square) * t + c - a) * (t / 2.0))
    }
  }

  points.push(guides[guides.size - 2])
  points
}

pub fn length(points: [Point]) -> F64 {
  var total = 0.0
  for i in 1..points.size { total += points[i - 1].distance_to(points[i]) }
  total
}

// The point that is `fraction` of the way along a curve, by distance.
pub fn along(points: [Point], fraction: F64) -> Point {
  var left = length(points) * fraction
  for i in 1..points.size {
    step = points[i - 1].distance_to(points[i])
    if left < step {
      return points[i - 1] + (points[i] - points[i - 1]) * (left / step)
    }

    left -= step
  }

  points[points.size - 1]
}

// The stretch of a curve between two fractions of its length.
pub fn between(points: [Point], from: F64, to: F64) -> List<Point> {
  whole = length(points)
  var stretch: List<Point> = [along(points, from)], covered = 0.0
  for i in 1..points.size {
    covered += points[i - 1].distance_to(points[i])
    if from * whole < covered < to * whole { stretch.push(points[i]) }
  }

  stretch.push(along(points, to))
  stretch
}

expect along([at(0.0, 0.0), at(10.0, 0.0), at(10.0, 30.0)], 0.5) == at(10.0, 10.0)

expect between([at(0.0, 0.0), at(10.0, 0.0), at(10.0, 30.0)], 0.125, 0.5)
  == [at(5.0, 0.0), at(10.0, 0.0), at(10.0, 10.0)]
