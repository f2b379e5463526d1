// Short ways to say the things that the map, the kitchen and the shore all draw.
import browser
import math { tau }
import ./curve { Point }

pub type Pen = CanvasRenderingContext2D

// Every picture is drawn in these units, whatever its size on the screen.
pub const sheet_width = 1000.0
pub const sheet_height = 620.0

pub const ink = "#3a3128"
pub const paper = "#f4ead2"
pub const ivory = "#fffaf0"

pub fn serif(size: F64, style: Str = "") -> Text {
  "{style} {size}px 'Iowan Old Style', 'Palatino Linotype', Palatino, Georgia, serif"
}

// Gives a canvas one pixel for each of the screen's. Returns true if that changed its size, which
// also wipes it.
pub fn fit(canvas: HTMLCanvasElement, pen: Pen) -> Bool {
  scale = F64(canvas.client_width) * window.device_pixel_ratio / sheet_width
  width = (sheet_width * scale).round().to_int_clamped(1, 4000)
  is_resized = canvas.width != width
  if is_resized {
    canvas.width = width
    canvas.height = (F64(width) * sheet_height / sheet_width).round()
  }

  pen.set_transform(F64(width) / sheet_width, 0, 0, F64(canvas.height) / sheet_height, 0, 0)
  pen.line_cap = :round
  pen.line_join = :round
  is_resized
}

pub fn trace(pen: Pen, points: [Point]) {
  pen.begin_path()
  for point in points { pen.line_to(point.x, point.y) }
}

pub fn line(pen: Pen, points: [Point], width: F64, color: Str) {
  trace(pen, points)
  pen.line_width = width
  pen.stroke_style = color
  pen.stroke()
}

pub fn shape(pen: Pen, points: [Point], color: Str) {
  trace(pen, points)
  pen.fill_style = color
  pen.fill()
}

pub data Area { x: F64, y: F64, width: F64, height: F64 }

pub fn Area.new(x: F64, y: F64, width: F64, height: F64) -> Area { Area { x, y, width, height } }

pub fn Area.middle(self) -> Point { Point { x: @x + @width / 2.0, y: @y + @height / 2.0 } }

pub fn Area.grown(self, margin: F64) -> Area {
  Area(@x - margin, @y - margin, @width + 2.0 * margin, @height + 2.0 * margin)
}

pub fn block(pen: Pen, area: Area, color: Str, rounding: F64 = 0.0) {
  pen.begin_path()
  pen.round_rect(area.x, area.y, area.width, area.height, rounding)
  pen.fill_style = color
  pen.fill()
}

pub fn oval(pen: Pen, center: Point, radius_x: F64, radius_y: F64, color: Str) {
  pen.begin_path()
  pen.ellipse(center.x, center.y, radius_x, radius_y, 0, 0, tau)
  pen.fill_style = color
  pen.fill()
}

pub fn disc(pen: Pen, center: Point, radius: F64, color: Str) {
  oval(pen, center, radius, radius, color)
}

// Part of a circle. The angles are in turns, clockwise from three o'clock.
pub fn arc(pen: Pen, center: Point, radius: F64, turns: (F64, F64), width: F64, color: Str) {
  pen.begin_path()
  pen.arc(center.x, center.y, radius, turns.0 * tau, turns.1 * tau)
  pen.line_width = width
  pen.stroke_style = color
  pen.stroke()
}

pub fn words(pen: Pen, text: Str, center: Point, font: Str, color: Str) {
  pen.font = font
  pen.text_align = :center
  pen.text_baseline = :middle
  pen.fill_style = color
  pen.fill_text(text, center.x, center.y)
}
