// Opens the page partway through a life.
import json
import test_tabs { BrowserTab, css, open_blank_tab, wait }
import ./draw/curve { Point }
import ./life { Move }

pub fn open_after(moves: [Move], seed: Int = 1, has_promises: Bool = true) -> BrowserTab {
  tab = open_blank_tab()
  tab.set_frame_rate(10)
  tab.visit("/")
  tab.store(:unsent, "life", save_of(moves, seed: seed, has_promises: has_promises))
  tab
}

pub fn open_on_a_phone(moves: [Move], size: (Int, Int), seed: Int = 1) -> BrowserTab {
  tab = open_blank_tab()
  tab.set_frame_rate(2)
  tab.add_touch_screen()
  tab.resize(size.0, size.1)
  tab.visit("/")
  tab.store(:unsent, "life", save_of(moves, seed: seed))
  tab
}

// Without promises, this is a save as the page wrote it before there were calls.
pub fn save_of(moves: [Move], seed: Int = 1, has_promises: Bool = true) -> Text {
  rules = if has_promises { `,"has_promises":true` } else { "" }
  `{"seed":` + "{seed}" + rules + `,"moves":` + json.encode(moves.list()) + "}"
}

pub type Means = mouse | finger | enter | space

pub fn press_by(tab: BrowserTab, means: Means, button: Str) {
  match means {
    :mouse => tab.click(button)
    :finger => tab.tap(button)
    :enter => tab.press_in(button, "enter")
    :space => tab.press_in(button, "space")
  }
}

// Waits for long enough that the next press isn't a quick one.
pub fn pause() { wait(500ms) }

pub fn click_slowly(tab: BrowserTab, target: Str) {
  pause()
  tab.click(target)
}

pub fn choose(tab: BrowserTab, habit: Str) { click_slowly(tab, css("[data-habit={habit}]")) }

// Lets a promise drop, and ends its call.
pub fn let_drop(tab: BrowserTab) {
  click_slowly(tab, "Let it drop")
  click_slowly(tab, css("#onward"))
}

pub fn text_of(tab: BrowserTab, selector: Str) -> Text { tab.texts(css(selector)).join(" | ") }

// The color at a point of a picture, which is given in the units that it's drawn in.
pub fn color_on(tab: BrowserTab, canvas: Str, point: Point) -> (Int, Int, Int) {
  scale = tab.bounding_box(css(canvas)).width / 1000.0
  color = tab.color_at(css(canvas), point.x * scale, point.y * scale)
  (color.r, color.g, color.b)
}

// Whether a control lies over a point of a picture, in those same units.
pub fn is_over(tab: BrowserTab, control: Str, canvas: Str, point: Point) -> Bool {
  sheet = tab.bounding_box(css(canvas))
  box = tab.bounding_box(control)
  (x, y) = (sheet.x + point.x * sheet.width / 1000.0, sheet.y + point.y * sheet.width / 1000.0)
  box.x < x < box.x + box.width and box.y < y < box.y + box.height
}
