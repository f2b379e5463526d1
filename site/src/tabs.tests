// What the page tests share: opening a saved life, pressing buttons and reading the screen.
import json
import test_tabs { BrowserTab, TabStorageArea, css, open_blank_tab, wait }
import ./draw/curve { Point }
import ./life { Move }

// Where a save is kept. The game writes to the current place, and still reads the former one.
pub type Place = current | former

const save_key = "life"

fn area_of(place: Place) -> TabStorageArea {
  if place == :current { :unsent } else { :local }
}

// The page takes this for another tab's save, unless it isn't heard.
pub fn store_save(tab: BrowserTab, save: Str, place: Place = :current, is_heard: Bool = true) {
  tab.store(area_of(place), save_key, save, is_heard: is_heard)
}

pub fn stored_save(tab: BrowserTab) -> Text? { tab.stored(area_of(:current), save_key) }

// A laptop is 1280 by 800, and asks for less motion, so that it can be measured at once.
pub type Device = plain | laptop | phone(width: Int, height: Int)

pub fn open_save(save: Str, place: Place = :current, device: Device = :plain) -> BrowserTab {
  tab = open_blank_tab()
  tab.set_frame_rate(if device is :phone(_, _) { 2 } else { 10 })
  match device {
    :plain => {}
    :laptop => {
      tab.set_reduced_motion(true)
      tab.resize(1280, 800)
    }
    :phone(width, height) => {
      tab.add_touch_screen()
      tab.resize(width, height)
    }
  }

  tab.visit("/")
  store_save(tab, save, place: place)

  // A save in the former place was there before the page opened.
  if place == :former { tab.reload() }
  tab
}

// Opens the life that `moves` lead to.
pub fn open_after(
  moves: [Move],
  seed: Int = 1,
  has_promises: Bool = true,
  device: Device = :plain,
) -> BrowserTab {
  open_save(save_of(moves, seed: seed, has_promises: has_promises), device: device)
}

// A life without promises was saved before there was a `has_promises` to write.
pub fn save_of(moves: [Move], seed: Int = 1, has_promises: Bool = true) -> Text {
  rules = if has_promises { `,"has_promises":true` } else { "" }
  `{"seed":` + "{seed}" + rules + `,"moves":` + json.encode(moves.list()) + "}"
}

pub type Means = mouse | finger | enter | space

pub fn press_by(tab: BrowserTab, means: Means, button: Str) {
  match means {
    :mouse => tab.click(button)
    :finger => tab.tap(button)
    :enter => tab.press_in(button, "enter")
    :space => tab.press_in(button, "space")
  }
}

// Waits for long enough that the next press isn't a quick one.
pub fn pause() { wait(500ms) }

pub fn click_slowly(tab: BrowserTab, target: Str) {
  pause()
  tab.click(target)
}

pub fn choose(tab: BrowserTab, habit: Str) { click_slowly(tab, css("[data-habit={habit}]")) }

// Lets in a kitchen's next visitor, and presses `answer`.
pub fn answer_door(tab: BrowserTab, answer: Str) {
  click_slowly(tab, css("#onward"))
  click_slowly(tab, answer)
}

// Lets a promise drop, and ends its call.
pub fn let_drop(tab: BrowserTab) {
  click_slowly(tab, "Let it drop")
  click_slowly(tab, css("#onward"))
}

pub fn text_of(tab: BrowserTab, selector: Str) -> Text { tab.texts(css(selector)).join(" | ") }

// Whether all that `selector` matches lies wholly inside a window of this width and height.
pub fn is_in_sight(tab: BrowserTab, selector: Str, window: (Int, Int)) -> Bool {
  tab.bounding_boxes(css(selector)).all(box => {
    0.0 <= box.x
      and box.x + box.width <= F64(window.0)
      and 0.0 <= box.y
      and box.y + box.height <= F64(window.1)
  })
}

// The color at a point of a picture, which is given in the units that it's drawn in.
pub fn color_on(tab: BrowserTab, canvas: Str, point: Point) -> (Int, Int, Int) {
  scale = tab.bounding_box(css(canvas)).width / 1000.0
  color = tab.color_at(css(canvas), point.x * scale, point.y * scale)
  (color.r, color.g, color.b)
}

// Whether a control lies over a point of a picture, in those same units.
pub fn is_over(tab: BrowserTab, control: Str, canvas: Str, point: Point) -> Bool {
  sheet = tab.bounding_box(css(canvas))
  box = tab.bounding_box(control)
  (x, y) = (sheet.x + point.x * sheet.width / 1000.0, sheet.y + point.y * sheet.width / 1000.0)
  box.x < x < box.x + box.width and box.y < y < box.y + box.height
}
