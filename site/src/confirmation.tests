// A yes counts only half a second after the press that asked, and after any earlier press on it.
import random
import test_tabs { BrowserTab, css, wait }
import ./bends { Bend }
import ./life { Move }
import ./lives { moves_until, sail_away }
import ./tabs { Means, open_after, press_by, save_of, store_save, stored_save, text_of }

with test_tabs

// Taps a point of the window, whether or not a dialog has come over it.
fn tap_at(tab: BrowserTab, x: F64, y: F64) {
  top = css(if tab.is_visible(css("dialog")) { "dialog" } else { "main" })
  box = tab.bounding_box(top)
  tab.finger_down(top, x - box.x, y - box.y)
  tab.finger_up()
}

// At sea, scrolled so that the yes will come up where “Live again” is. Returns the height of both.
fn at_sea_on_a_phone() -> (BrowserTab, F64) {
  tab = open_after(moves_until(75, :toil, []) + sail_away, device: :phone(390, 844))
  tab.scroll_by(css("main"), 0.0, tab.bounding_box("Live again").y - 470.0)
  wait(1s)
  button = tab.bounding_box("Live again")
  (tab, button.y + button.height / 2.0)
}

test "a run of taps on “Live again” leaves the question open, though its yes comes under them" {
  set_time_limit(120s)
  (tab, y) = at_sea_on_a_phone()
  for _ in 0..10 {
    tap_at(tab, 290.0, y)
    wait(200ms)
  }

  expect text_of(tab, "#ledger strong, dialog h2") == "age 75 | Live again?"
  yes = tab.bounding_box("Begin a new life")
  expect yes.x < 290.0 < yes.x + yes.width and yes.y < y < yes.y + yes.height
  wait(1s)
  tab.tap("Begin a new life")
  expect text_of(tab, "#ledger strong, dialog h2") == "age 9"
}

test "a quick yes doesn't spend the lake, and isn't kept for later" {
  tab = open_after(moves_until(75, :toil, Bend.all))
  tab.click(css(".lake-choice", showing: "Double Maths"))
  wait(450ms)
  tab.click("Walk back")
  wait(1s)
  expect text_of(tab, "h2") == "You can smell the sea. | Visit Double Maths?"
  tab.click("Walk back")
  expect text_of(tab, "h2") == "Double Maths"
}

// A button that asks first, on the screen that `moves` lead to.
data Asker { moves: List<Move>, button: Text, yes: Text }

fn askers() -> List<Asker> {
  estuary = moves_until(75, :toil, [:school])
  [
    Asker { moves: estuary, button: "Start over", yes: "Give it up" },
    Asker { moves: estuary + sail_away, button: "Live again", yes: "Begin a new life" },
    Asker { moves: estuary, button: css(".lake-choice"), yes: "Walk back" },
    Asker { moves: estuary, button: "Visit Double Maths", yes: "Walk back" },
    Asker { moves: estuary, button: "Sail out to sea", yes: "Leave them be" },
  ]
}

test "however a question is pressed through, the first yes to count is the first after a pause" {
  set_time_limit(240s)
  seed = each(0..askers().size)
  asker = askers()[seed]
  var rng = random.new(seed)
  save = save_of(asker.moves)
  tab = open_after([])
  tab.set_frame_rate(2)
  for count in 0..4 {
    store_save(tab, save)
    wait(500ms)
    press_by(tab, Means.all[count], asker.button)
    for _ in 0..2 * count {
      wait([0ms, 200ms, 300ms, 450ms, 499ms][rng.below(5)])
      press_by(tab, Means.all[rng.below(4)], asker.yes)
      expect stored_save(tab) == save and tab.is_visible(asker.yes)
    }

    wait(500ms)
    expect stored_save(tab) == save
    press_by(tab, Means.all[rng.below(4)], asker.yes)
    expect stored_save(tab) != save and not tab.is_visible(asker.yes)
  }
}

// Stet drops a second tap in the same place, so the page hears no click for that one.
test "a tap that lands on the yes as it appears counts as an earlier press on it" {
  set_time_limit(120s)
  (gap, age) = each((499ms, 75), (500ms, 9))
  (tab, y) = at_sea_on_a_phone()
  tap_at(tab, 290.0, y)
  wait(300ms)
  tap_at(tab, 290.0, y)
  wait(gap)
  tap_at(tab, 290.0, y)
  expect text_of(tab, "#ledger strong") == "age {age}"
}

test "Cancel and Escape close any question at once, even just after a quick yes" {
  set_time_limit(120s)
  asker = each(askers())
  tab = open_after(asker.moves)
  tab.set_frame_rate(2)
  for (is_escape, tries_yes) in [(true, false), (false, false), (true, true), (false, true)] {
    tab.click(asker.button)
    wait(100ms)
    if tries_yes { tab.click(asker.yes) }
    expect tab.is_visible(asker.yes)
    if is_escape { tab.press("escape") } else { tab.click("Cancel") }
    expect not tab.is_visible(asker.yes)
    wait(500ms)
    expect stored_save(tab) == save_of(asker.moves)
  }
}
