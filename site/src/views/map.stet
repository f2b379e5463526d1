// The map of the river: a canvas for the land, and another over it for all that moves.
import browser
import ../draw/chart { Chart }
import ../draw/land
import ../draw/pen
import ../draw/river
import ./frames

// Below this width in pixels, the names of the bends would be too small to read.
const small_width = 560

pub view RiverMap(chart: Chart) {
  live shown = chart

  fn animate(canvas: HTMLCanvasElement) {
    var motion = @shown.at_rest()
    await frames.paint_each(canvas, (context, passed) => {
      if passed is some(seconds) {
        motion.follow(@shown, seconds)
      } else {
        motion = @shown.at_rest()
      }

      river.paint(context, @shown, motion, canvas.client_width < small_width)
    })
  }

  <div class="picture">
    <canvas aria-hidden="true" on.mount={await keep_land_painted(element)}></canvas>
    <canvas
      id="river"
      role="img"
      aria-label="A map of your life as a river"
      on.mount={await animate(element)}
    ></canvas>
  </div>
}

fn keep_land_painted(canvas: HTMLCanvasElement) {
  context = canvas.get_context("2d") else return
  _ = pen.fit(canvas, context)
  land.paint(context)
  loop {
    _ = await Window.next_frame()
    if pen.fit(canvas, context) { land.paint(context) }
  }
}
