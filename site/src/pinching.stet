// The pinch, as it plays out on the map before the kitchen appears.
import ./draw/chart { hold_time }
import ./game

const crossing_time = 2200ms

// Runs while a neck is held down. Letting go stops it, and leaves the bend as it was.
pub action squeeze() {
  restart if running

  await sleep(hold_time)
  cut()
}

pub fn let_go() { squeeze.stop() }

// The move is saved at once, so a reload while the boat is crossing finds you in the kitchen.
pub action cut() {
  skip if running

  if game.life.stage is not :at_neck(_) { return }
  game.play(:pinch)
  Window.scroll_into_view("river")
  await sleep(crossing_time)
}
