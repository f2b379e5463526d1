// The map of the river: a canvas for the land, and another over it for all that moves.
import browser
import ../bends { Bend }
import ../draw/chart { Chart }
import ../draw/course
import ../draw/land
import ../draw/pen { Area }
import ../draw/river
import ../game
import ../pinching
import ./shared/frames
import ./shared/overlay { Overlay }

// Below this width in pixels, the names of the bends would be too small to read.
const small_width = 560

pub view RiverMap(chart: Chart) {
  live shown = chart

  fn animate(canvas: HTMLCanvasElement) {
    var motion = @shown.at_rest()
    await frames.paint_each(canvas, (context, passed) => {
      if passed is some(seconds) {
        motion.follow(@shown, seconds)
      } else {
        motion = @shown.at_rest()
      }

      river.paint(context, @shown, motion, canvas.client_width < small_width)
    })
  }

  <div class="picture">
    <canvas aria-hidden="true" on.mount={await keep_land_painted(element)}></canvas>
    <canvas
      id="river"
      role="img"
      aria-label="A map of your life as a river"
      on.mount={await animate(element)}
    ></canvas>
    if chart.neck is some(bend) { <Neck bend={bend}/> }
    if game.life.can_visit_a_lake() {
      for bend in chart.lakes { <Lake bend={bend}/> }
    }
  </div>
}

// The panel has a button for the same move, so this one is only for a pointer.
view Neck(bend: Bend) {
  live middle = course.neck(bend)

  <Overlay area={Area(@middle.x - 70.0, @middle.y - 100.0, 140.0, 200.0)}>
    <div
      class="neck"
      aria-hidden="true"
      on.pointerdown={if event.button == 0 { pinching.squeeze() }}
      on.pointerup={pinching.let_go()}
      on.pointermove={if has_slid_off(event) { pinching.let_go() }}
      on.pointercancel={pinching.let_go()}
      on.contextmenu.prevent={}
    ></div>
  </Overlay>
}

// A pointer that's down stays with the neck wherever it goes, so there's no pointerleave to hear.
fn has_slid_off(pointer: PointerEvent) -> Bool {
  not (0.0 <= pointer.x <= pointer.width and 0.0 <= pointer.y <= pointer.height)
}

view Lake(bend: Bend) {
  live middle = course.heart(bend)

  <Overlay area={Area(@middle.x - 92.0, @middle.y - 92.0, 184.0, 184.0)}>
    <button
      class="plain lake"
      aria-label="Visit {bend.title}"
      on.click={await game.visit_lake(bend)}
    ></button>
  </Overlay>
}

fn keep_land_painted(canvas: HTMLCanvasElement) {
  context = canvas.get_context("2d") else return
  _ = pen.fit(canvas, context)
  land.paint(context)
  loop {
    _ = await Window.next_frame()
    if pen.fit(canvas, context) { land.paint(context) }
  }
}
