// A yes counts only half a second after the press that asked, and after any earlier press on it.
import test_tabs { BrowserTab, css, wait }
import ./bends { Bend }
import ./lives { moves_until, sail_away }
import ./tabs { open_after, open_on_a_phone, text_of }

with test_tabs

// Taps a point of the window, whether or not a dialog has come over it.
fn tap_at(tab: BrowserTab, x: F64, y: F64) {
  top = css(if tab.is_visible(css("dialog")) { "dialog" } else { "main" })
  box = tab.bounding_box(top)
  tab.finger_down(top, x - box.x, y - box.y)
  tab.finger_up()
}

// At sea, scrolled so that the yes will come up where “Live again” is. Returns the height of both.
fn at_sea_on_a_phone() -> (BrowserTab, F64) {
  tab = open_on_a_phone(moves_until(75, :toil, []) + sail_away, (390, 844))
  tab.scroll_by(css("main"), 0.0, tab.bounding_box("Live again").y - 470.0)
  wait(1s)
  button = tab.bounding_box("Live again")
  (tab, button.y + button.height / 2.0)
}

test "a run of taps on “Live again” leaves the question open, though its yes comes under them" {
  set_time_limit(120s)
  (tab, y) = at_sea_on_a_phone()
  for _ in 0..10 {
    tap_at(tab, 290.0, y)
    wait(200ms)
  }

  expect text_of(tab, "#ledger strong, dialog h2") == "age 75 | Live again?"
  yes = tab.bounding_box("Begin a new life")
  expect yes.x < 290.0 < yes.x + yes.width and yes.y < y < yes.y + yes.height
  wait(1s)
  tab.tap("Begin a new life")
  expect text_of(tab, "#ledger strong, dialog h2") == "age 9"
}

test "a quick yes doesn't spend the lake, and isn't kept for later" {
  tab = open_after(moves_until(75, :toil, Bend.all))
  tab.click(css(".lake-choice", showing: "Double Maths"))
  wait(450ms)
  tab.click("Walk back")
  wait(1s)
  expect text_of(tab, "h2") == "You can smell the sea. | Visit Double Maths?"
  tab.click("Walk back")
  expect text_of(tab, "h2") == "Double Maths"
}
