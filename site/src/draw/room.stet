// The kitchen. It's the same room each time, but the other you keeps redecorating.
import browser
import ../bends { Bend }
import ../kitchen { Snapshot, Spot }
import ../people { Cast, Person }
import ./curve { Point, at }
import ./figure { Mood }
import ./pen {
  Area, Pen, arc, block, disc, ink, ivory, line, oval, shape, sheet_height, sheet_width,
}
import ./photograph

// `bend` is the one that was just skipped.
pub data Room { bend: Bend, cast: Cast, snapshots: List<Snapshot>, visitor: (Person, Mood)? }

pub table area_of(spot: Spot) -> Area {
  :left_photo   => Area(215.0, 26.0, 172.0, 162.0)
  :middle_photo => Area(420.0, 22.0, 172.0, 162.0)
  :right_photo  => Area(625.0, 28.0, 172.0, 162.0)
  :fridge       => Area(858.0, 118.0, 116.0, 78.0)
  :tin          => Area(316.0, 218.0, 92.0, 70.0)
  :drawer       => Area(304.0, 388.0, 134.0, 56.0)
  :cupboard     => Area(610.0, 388.0, 216.0, 116.0)
  :coat         => Area(196.0, 226.0, 88.0, 196.0)
}

// The wall, its pattern, and the cupboards.
table decor(bend: Bend) -> (Str, Str, Str) {
  :school      => ("#eedfb4", "#e0c98c", "#7fa596")
  :first_job   => ("#f0cfa0", "#e5b070", "#a8683c")
  :baby        => ("#d9e4c4", "#c1d3a3", "#d9b25a")
  :commute     => ("#e9cfc8", "#dbb4ad", "#6f87a6")
  :committees  => ("#cbdde0", "#b0cacf", "#b9705c")
  :quiet_house => ("#dcd5e4", "#c7bdd6", "#74927a")
  :waiting     => ("#f2e6cf", "#e5d0ad", "#a7828f")
}

const floor_y = 510.0
const wood = "#8a5f3e"
const cream = "#faf3e2"
const enamel = "#fbf8f0"
const shade = "rgb(40 25 10 / 0.16)"

pub fn paint(pen: Pen, room: Room, seconds: F64) {
  (wall, pattern, cupboards) = decor(room.bend)
  wallpaper(pen, wall, pattern, Int(room.bend))
  floor(pen)
  for i, snapshot in room.snapshots {
    tilt = 0.04 * F64((i + Int(room.bend)) % 3 - 1)
    photograph.paint(pen, snapshot, room.cast, area_of(Spot.all[i]), tilt)
  }

  window_view(pen, room, seconds)
  counter(pen, cupboards)
  shelf(pen)
  kettle(pen, at(520.0, 364.0), seconds)
  fridge(pen)
  coat(pen)
  door(pen, room, cupboards, seconds)
  tea_table(pen)
}

fn wallpaper(pen: Pen, wall: Str, pattern: Str, style: Int) {
  block(pen, Area(0.0, 0.0, sheet_width, sheet_height), wall)
  for column in 0..21 {
    x = 50.0 * F64(column)
    if style % 3 == 0 {
      block(pen, Area(x, 0.0, 16.0, floor_y), pattern)
      continue
    }

    for row in 0..10 {
      middle = at(x, 54.0 * F64(row) + 27.0 * F64(column % 2))
      if style % 3 == 1 { arc(pen, middle, 14.0, (0.0, 1.0), 5.0, pattern) }
      disc(pen, middle, 5.0, pattern)
    }
  }
}

fn floor(pen: Pen) {
  block(pen, Area(0.0, floor_y - 16.0, sheet_width, 16.0), cream)
  block(pen, Area(0.0, floor_y, sheet_width, sheet_height - floor_y), "#eadfc6")
  for row in 0..3 {
    for column in -2..14 {
      if (row + column) % 2 != 0 { continue }
      corners = [(0, 0), (1, 0), (1, 1), (0, 1)]
      shape(pen, corners.map(((x, y)) => tile_corner(column + x, row + y)), "#b5765a")
    }
  }
}

// The tiles grow as they come toward you.
fn tile_corner(column: Int, row: Int) -> Point {
  depth = F64(row) * (28.0 + 3.0 * F64(row))
  at(500.0 + (80.0 * F64(column) - 500.0) * (1.0 + depth / 260.0), floor_y + depth)
}

// Pike watches over the fence, unless he has come round.
fn window_view(pen: Pen, room: Room, seconds: F64) {
  glass = Area(622.0, 216.0, 192.0, 124.0)
  block(pen, glass.grown(9.0), cream, 3.0)
  pen.save()
  block(pen, glass, "#c6e0ea")
  pen.clip()
  disc(pen, at(652.0, 286.0), 40.0, "#86a876")
  if room.visitor is not some((:pike, _)) {
    feet = at(768.0, 396.0 + 9.0 * (seconds * 0.6).sin())
    figure.paint(pen, figure.look_of(:pike, room.cast, room.bend.to), :cross, feet, 1.4)
  }

  for i in 0..10 {
    block(pen, Area(620.0 + 20.0 * F64(i), 298.0, 18.5, 60.0), "#b8946a", 6.0)
  }

  pen.restore()
  line(pen, [at(718.0, 216.0), at(718.0, 340.0)], 6.0, cream)
}

fn counter(pen: Pen, color: Str) {
  block(pen, Area(296.0, 376.0, 540.0, 140.0), color)
  block(pen, Area(296.0, 506.0, 540.0, 10.0), "rgb(40 25 10 / 0.4)")
  front(pen, area_of(:drawer).grown(-3.0), at(371.0, 416.0))
  front(pen, Area(307.0, 451.0, 128.0, 48.0), none)
  front(pen, Area(614.0, 392.0, 102.0, 108.0), at(702.0, 424.0))
  front(pen, Area(720.0, 392.0, 102.0, 108.0), at(734.0, 424.0))

  // The stove.
  block(pen, Area(450.0, 376.0, 148.0, 138.0), "#f5efe0", 3.0)
  block(pen, Area(468.0, 424.0, 112.0, 64.0), "#4a4450", 8.0)
  for i in 0..4 { disc(pen, at(479.0 + 30.0 * F64(i), 400.0), 6.0, ink) }
  block(pen, Area(288.0, 364.0, 556.0, 16.0), wood, 4.0)

  // The sink.
  line(pen, [at(690.0, 360.0), at(690.0, 332.0)], 6.0, "#8d979b")
  arc(pen, at(676.0, 332.0), 14.0, (0.5, 1.0), 6.0, "#8d979b")
  block(pen, Area(628.0, 358.0, 150.0, 26.0), enamel, 5.0)
}

fn front(pen: Pen, area: Area, knob: Point?) {
  block(pen, area, shade, 4.0)
  block(pen, area.grown(-3.0), "rgb(255 255 255 / 0.25)", 3.0)
  if knob is some(point) { disc(pen, point, 6.0, "#f1dc9c") }
}

fn shelf(pen: Pen) {
  block(pen, Area(304.0, 284.0, 190.0, 9.0), wood, 3.0)
  block(pen, Area(326.0, 238.0, 72.0, 46.0), "#2f5f8f", 4.0)
  block(pen, Area(322.0, 228.0, 80.0, 14.0), "#d9b25a", 4.0)
  oval(pen, at(362.0, 263.0), 20.0, 12.0, "#f1dc9c")
  for (x, tall, color) in [(422.0, 44.0, "#b8432f"), (456.0, 32.0, "#d9961a")] {
    block(pen, Area(x, 284.0 - tall, 26.0, tall), color, 6.0)
    block(pen, Area(x + 2.0, 279.0 - tall, 22.0, 8.0), cream, 2.0)
  }
}

fn kettle(pen: Pen, base: Point, seconds: F64) {
  arc(pen, base - at(0.0, 38.0), 19.0, (0.5, 1.0), 4.0, ink)
  line(pen, [base + at(20.0, -16.0), base + at(38.0, -36.0)], 8.0, "#c4432f")
  block(pen, Area(base.x - 26.0, base.y - 42.0, 52.0, 42.0), "#c4432f", 14.0)
  for i in 0..5 {
    risen = (F64(i) / 5.0 + seconds * 0.22).floor_mod(1.0)
    puff = base + at(42.0 + 14.0 * risen + 7.0 * (risen * 8.0).sin(), -46.0 - 100.0 * risen)
    disc(pen, puff, 5.0 + 15.0 * risen, "rgb(255 255 255 / {(0.7 - 0.7 * risen).to_fixed(2)})")
  }
}

fn fridge(pen: Pen) {
  block(pen, Area(872.0, 146.0, 88.0, 50.0), "#b98f5e", 3.0)
  block(pen, Area(867.0, 136.0, 98.0, 15.0), "#9c7348", 3.0)
  block(pen, Area(898.0, 163.0, 36.0, 18.0), cream, 2.0)
  block(pen, Area(856.0, 196.0, 130.0, 326.0), shade, 16.0)
  block(pen, Area(852.0, 194.0, 128.0, 324.0), enamel, 16.0)
  line(pen, [at(854.0, 300.0), at(978.0, 300.0)], 3.0, shade)
  for y in [246.0, 320.0] {
    line(pen, [at(868.0, y), at(868.0, y + 36.0)], 6.0, "#8d979b")
  }
}

fn coat(pen: Pen) {
  block(pen, Area(200.0, 228.0, 80.0, 10.0), wood, 3.0)
  cloth = [at(240.0, 244.0), at(266.0, 268.0), at(274.0, 408.0), at(206.0, 408.0), at(214.0, 268.0)]
  shape(pen, cloth, "#e0b23c")
  line(pen, cloth + [cloth[0]], 10.0, "#e0b23c")
  line(pen, [at(240.0, 262.0), at(240.0, 410.0)], 2.0, shade)
  line(pen, [at(224.0, 258.0), at(240.0, 284.0), at(256.0, 258.0)], 3.0, shade)
  block(pen, Area(251.0, 338.0, 15.0, 16.0), ivory)
  block(pen, Area(246.0, 348.0, 26.0, 30.0), "#c4962a", 4.0)
  disc(pen, at(240.0, 236.0), 5.0, ink)
}

fn door(pen: Pen, room: Room, color: Str, seconds: F64) {
  opening = Area(34.0, 160.0, 142.0, floor_y - 160.0)
  block(pen, Area(24.0, 150.0, 162.0, floor_y - 150.0), cream, 3.0)
  (person, mood) = room.visitor else {
    block(pen, opening, color)
    block(pen, Area(56.0, 186.0, 98.0, 130.0), "#dcebee", 6.0)
    front(pen, Area(56.0, 372.0, 98.0, 112.0), at(160.0, 346.0))
    return
  }

  block(pen, opening, "#d6e9ee")
  block(pen, Area(34.0, 420.0, 142.0, 90.0), "#9dba74")
  oval(pen, at(108.0, 556.0), 62.0, 10.0, shade)
  look = figure.look_of(person, room.cast, room.bend.to)
  figure.paint(pen, look, mood, at(108.0, 556.0), 3.4 + 0.015 * (seconds * 2.0).sin())
}

fn tea_table(pen: Pen) {
  oval(pen, at(560.0, 634.0), 300.0, 72.0, "#6f4a2f")
  oval(pen, at(560.0, 638.0), 292.0, 70.0, "#a5764c")
  for (x, color) in [(470.0, enamel), (640.0, "#6db1c4")] {
    oval(pen, at(x, 600.0), 36.0, 8.0, "#efe6d2")
    arc(pen, at(x + 22.0, 578.0), 10.0, (0.0, 1.0), 5.0, color)
    block(pen, Area(x - 21.0, 560.0, 42.0, 41.0), color, 8.0)
    oval(pen, at(x, 565.0), 17.0, 3.5, "#7a4a28")
  }
}
