// The loop that keeps a canvas moving.
import browser
import ../../draw/pen { Pen }

// Calls `paint` for each frame, with the seconds since the last one. For someone who has asked for
// less motion, no time passes, and `paint` is given none.
pub fn paint_each(canvas: HTMLCanvasElement, paint: fn(Pen, F64?)) {
  context = canvas.get_context("2d") else return
  var last_frame: F64? = none, seconds = 0.0
  loop {
    _ = pen.fit(canvas, context)
    is_still = Window.matches_media("(prefers-reduced-motion: reduce)")
    paint(context, if is_still { none } else { some(seconds) })
    now = await Window.next_frame()
    seconds = (now - (last_frame else now)) / 1000.0
    last_frame = now
  }
}
