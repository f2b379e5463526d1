// What you need to read is on the screen when it arrives.
import test_tabs { BrowserTab, css, wait }
import ../bends { Bend }
import ../kitchen { Spot }
import ../lives { moves_until }
import ../tabs { open_on_a_phone, pause, text_of }

with test_tabs

fn is_in_sight(tab: BrowserTab, selector: Str, height: Int) -> Bool {
  tab.bounding_boxes(css(selector))
    .all(box => box.y > -1.0 and box.y + box.height < F64(height + 1))
}

// Scrolls only as far as the button needs.
fn reach_and_tap(tab: BrowserTab, button: Str, height: Int) {
  box = tab.bounding_box(button)
  tab.scroll_by(css("main"), 0.0, min(box.y, 0.0) + max(box.y + box.height - F64(height), 0.0))
  pause()
  tab.tap(button)
}

fn pinch_and_search(tab: BrowserTab, height: Int) {
  reach_and_tap(tab, css("#pinch"), height)
  wait(3s)
  for spot in [Spot.left_photo, :middle_photo, :right_photo, :tin, :drawer, :coat] {
    reach_and_tap(tab, spot.label, height)
  }
}

test "on a phone, the neck after a searched kitchen has its name and its warning in sight" {
  set_time_limit(240s)
  (width, height) = each((390, 664), (375, 635))
  tab = open_on_a_phone(moves_until(12, :toil, []), (width, height))
  for bend in Bend.all[1..] {
    pinch_and_search(tab, height)
    for _ in 0..3 {
      reach_and_tap(tab, css("#onward"), height)
      reach_and_tap(tab, css(".own-up"), height)
    }

    reach_and_tap(tab, "Back to the river", height)
    expect text_of(tab, "h2") == bend.title and tab.count(css("#due")) == 1
    expect is_in_sight(tab, "h2, #due", height)
  }
}

test "on a phone, a visitor's verdict and the next question have their headings in sight" {
  set_time_limit(120s)
  tab = open_on_a_phone(moves_until(12, :toil, []), (390, 664), seed: 2)
  pinch_and_search(tab, 664)
  reach_and_tap(tab, css("#onward"), 664)
  reach_and_tap(tab, "“A trip to the mountains, by tandem.”", 664)
  expect text_of(tab, "h2") == "Otto knows better." and is_in_sight(tab, "h2", 664)
  reach_and_tap(tab, css("#onward"), 664)
  expect text_of(tab, "h2") == "Wren asks" and is_in_sight(tab, "h2", 664)
}
