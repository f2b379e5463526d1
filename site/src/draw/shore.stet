// The last picture: you sail into the sunset, and whoever is fond of you waves from the sand.
import browser
import ../bends { last_age }
import ../people { Cast, Person }
import ./curve { Point, at, mix }
import ./figure
import ./pen { Area, Pen, arc, block, disc, ivory, line, oval, shape, sheet_height, sheet_width }

const horizon = 300.0
const sun = at(690.0, horizon - 18.0)

pub fn paint(pen: Pen, company: [Person], cast: Cast, seconds: F64) {
  sky(pen, seconds)
  sea(pen, seconds)

  // The boat draws away, ever more slowly, and never quite goes out of sight.
  distance = seconds / (seconds + 30.0)
  berth = at(mix(720.0, 790.0, distance), mix(470.0, 325.0, distance))
  boat(pen, berth, mix(1.0, 0.25, distance), seconds)
  beach(pen, seconds)
  for i, person in company {
    feet = standing_place(i)
    oval(pen, feet + at(-16.0, 2.0), 42.0, 7.0, "rgb(90 55 40 / 0.2)")
    pen.save()
    pen.translate(feet.x, feet.y)
    pen.rotate(0.025 * (seconds * 1.6 + F64(i)).sin())
    figure.paint(pen, figure.look_of(person, cast, last_age), :glad, at(0.0, 0.0), 1.75)
    pen.restore()
  }
}

pub fn standing_place(index: Int) -> Point {
  at(72.0 + 104.0 * F64(index), 552.0 + 10.0 * F64(index))
}

fn wash(pen: Pen, top: F64, bottom: F64, colors: [Str]) {
  gradient = pen.create_linear_gradient(0, top, 0, bottom)
  for i, color in colors {
    gradient.add_color_stop(F64(i) / F64(colors.size - 1), color)
  }

  pen.fill_style = gradient
  pen.fill_rect(0, top, sheet_width, bottom - top)
}

fn sky(pen: Pen, seconds: F64) {
  wash(pen, 0.0, horizon + 1.0, ["#6f7fb0", "#d9a5a8", "#fbd79a"])
  disc(pen, sun, 110.0, "rgb(255 240 200 / 0.25)")
  disc(pen, sun, 62.0, "#fff1c9")
  for i in 0..6 {
    cloud = at((F64(i * 397) + seconds * 3.0).floor_mod(1300.0) - 250.0, 50.0 + 34.0 * F64(i))
    line(pen, [cloud, cloud + at(170.0, 0.0)], 16.0, "rgb(255 236 220 / 0.3)")
  }

  for i in 0..3 {
    gull = at(250.0 + 64.0 * F64(i), 120.0 + 26.0 * F64(i % 2) + 5.0 * (seconds + F64(i)).sin())
    for wing in [-9.0, 9.0] {
      arc(pen, gull + at(wing, 0.0), 11.0, (0.6, 0.9), 2.0, "#54486a")
    }
  }
}

fn sea(pen: Pen, seconds: F64) {
  wash(pen, horizon, sheet_height, ["#d9b5a4", "#5f93ad", "#3f7f9c"])
  for i in 0..16 {
    depth = F64(i)
    glint = at(sun.x + (6.0 + 2.0 * depth) * (seconds * 0.8 + depth * 2.3).sin(), horizon + 5.0)
      + at(0.0, depth * (5.0 + 0.6 * depth))
    reach = at(52.0 - 2.0 * depth, 0.0)
    line(pen, [glint - reach, glint + reach], 2.0 + 0.15 * depth, "rgb(255 238 196 / 0.6)")
  }
}

fn beach(pen: Pen, seconds: F64) {
  tide = 8.0 * (seconds * 0.7).sin()
  for (out, color) in [
    (26.0 + tide, "rgb(255 255 255 / 0.5)"),
    (10.0, "#cdb287"),
    (0.0, "#ecd3a0"),
  ] {
    guides = [
      at(-200.0, 400.0), at(0.0, 420.0), at(260.0, 452.0), at(520.0, 522.0), at(740.0, 660.0),
      at(800.0, 760.0),
    ]
    edge = curve.smooth(guides).map(point => point + at(0.0, -out))
    shape(pen, edge + [at(720.0, 700.0), at(0.0, 700.0)], color)
  }
}

fn boat(pen: Pen, point: Point, scale: F64, seconds: F64) {
  pen.save()
  pen.translate(point.x, point.y)
  pen.scale(scale, scale)
  oval(pen, at(0.0, 20.0), 96.0, 11.0, "rgb(25 50 75 / 0.3)")
  pen.rotate(0.03 * (seconds * 1.2).sin())
  block(pen, Area(6.0, -196.0, 5.0, 190.0), "#4b3426")
  shape(pen, [at(15.0, -192.0), at(96.0, -30.0), at(15.0, -30.0)], ivory)
  shape(pen, [at(2.0, -170.0), at(2.0, -60.0), at(-40.0, -60.0)], "#f0c9a0")
  figure.paint(pen, figure.your_look(last_age), :glad, at(-56.0, 14.0), 1.0)
  shape(pen, [at(-92.0, -16.0), at(100.0, -16.0), at(64.0, 22.0), at(-68.0, 22.0)], "#7a3f2a")
  pen.restore()
}
