// What you need to read is on the screen when it arrives.
import test_tabs { BrowserTab, css, wait }
import ../bends { Bend }
import ../kitchen { Spot }
import ../life { Move }
import ../lives { moves_until, telling_otto }
import ../tabs { is_in_sight, open_after, pause, save_of, store_save, text_of }

with test_tabs

// Scrolls only as far as the button needs.
fn reach_and_tap(tab: BrowserTab, button: Str, height: Int) {
  box = tab.bounding_box(button)
  tab.scroll_by(css("main"), 0.0, min(box.y, 0.0) + max(box.y + box.height - F64(height), 0.0))
  pause()
  tab.tap(button)
}

fn pinch_and_search(tab: BrowserTab, height: Int) {
  reach_and_tap(tab, css("#pinch"), height)
  wait(3s)
  for spot in [Spot.left_photo, :middle_photo, :right_photo, :tin, :drawer, :coat] {
    reach_and_tap(tab, spot.label, height)
  }
}

test "on a phone, the neck after a searched kitchen has its name and its warning in sight" {
  set_time_limit(240s)
  (width, height) = each((390, 664), (375, 635))
  tab = open_after(moves_until(12, :toil, []), device: :phone(width, height))
  for bend in Bend.all[1..] {
    pinch_and_search(tab, height)
    for _ in 0..3 {
      reach_and_tap(tab, css("#onward"), height)
      reach_and_tap(tab, css(".own-up"), height)
    }

    reach_and_tap(tab, "Back to the river", height)
    expect text_of(tab, "h2") == bend.title and tab.count(css("#due")) == 1
    expect is_in_sight(tab, "h2, #due", (width, height))
  }
}

test "on a phone, a visitor's verdict and the next question have their headings in sight" {
  set_time_limit(120s)
  tab = open_after(moves_until(12, :toil, []), seed: 2, device: :phone(390, 664))
  pinch_and_search(tab, 664)
  reach_and_tap(tab, css("#onward"), 664)
  reach_and_tap(tab, "“A trip to the mountains, by tandem.”", 664)
  expect text_of(tab, "h2") == "Otto knows better." and is_in_sight(tab, "h2", (390, 664))
  reach_and_tap(tab, css("#onward"), 664)
  expect text_of(tab, "h2") == "Wren asks" and is_in_sight(tab, "h2", (390, 664))
}

// Phones held either way. The last is wide enough to have the panel beside the picture.
const screens: List<(Int, Int)> = [
  (320, 480), (390, 664), (568, 260), (640, 280), (844, 340), (932, 370),
]

// Each way to come to a neck, a question or a verdict, as the moves before it and the button.
fn arrivals() -> List<(List<Move>, Text)> {
  searched = moves_until(64, :toil, []) + [:pinch] + Spot.all.map(spot => Move.look(spot))
  out_of_a_kitchen = moves_until(64, :toil, [:quiet_house])
  call = moves_until(24, :toil, [], start: telling_otto(:roam))
  [
    (moves_until(11, :toil, []), css("[data-habit=toil]")),
    (moves_until(34, :toil, []), css("[data-habit=toil]")),
    (out_of_a_kitchen[..out_of_a_kitchen.size - 1].list(), css("#onward")),
    (copy searched, css("#onward")),
    (searched + [:open_door], css(".answer:first-child")),
    (searched + [:open_door], css(".own-up")),
    (searched + [:open_door, :reply(:own_up)], css("#onward")),
    (moves_until(67, :toil, []), css("[data-habit=toil]")),
    (moves_until(75, :toil, []), css("#sail")),
    (call, css(".answer:first-child")),
  ]
}

test "a neck, a question or a verdict arrives in sight, on any phone and however far you had scrolled" {
  set_time_limit(240s)
  (width, height) = each(screens)
  tab = open_after([], device: :phone(width, height))
  for (moves, button) in arrivals() {
    for scrolled in [0.0, 450.0, 5000.0] {
      store_save(tab, save_of(moves))
      before = text_of(tab, ".panel h2")
      tab.focus(button)
      scroll_to(tab, scrolled)
      tab.press("enter")
      expect text_of(tab, ".panel h2") != before
      expect is_in_sight(tab, ".panel h2, #due", (width, height))
    }
  }
}

fn scroll_to(tab: BrowserTab, top: F64) {
  tab.scroll_by(css("main"), 0.0, top + tab.bounding_box(css("main")).y)
  pause()
}

test "a tab that catches up from one neck, question or verdict to another has that in sight too" {
  set_time_limit(120s)
  (early, late, approach) = each(
    (20, 64, List<Move>()),
    (20, 64, [Move.pinch, :open_door].list()),
    (20, 64, [Move.pinch, :open_door, :reply(:own_up)].list()),
    (24, 68, List<Move>()),
    (24, 68, [Move.answer(:let_drop)].list()),
  )

  tab = open_after(moves_until(early, :toil, []) + approach, device: :phone(640, 280))
  scroll_to(tab, 5000.0)
  expect not is_in_sight(tab, ".panel h2", (640, 280))
  store_save(tab, save_of(moves_until(late, :toil, []) + approach))
  expect is_in_sight(tab, ".panel h2, #due", (640, 280))
}

test "searching with a visitor at the door doesn't move the page" {
  reply = each(List<Move>(), [Move.reply(:own_up)].list())
  tab = open_after(
    moves_until(12, :toil, []) + [:pinch, :open_door] + reply,
    device: :phone(390, 400),
  )
  scroll_to(tab, 0.0)
  for spot in [Spot.left_photo, :tin, :drawer] { tab.tap(spot.label) }
  expect tab.count(css(".hints li")) == 3 and not is_in_sight(tab, ".panel h2", (390, 400))
  expect tab.bounding_box(css("main")).y == 0.0
}

test "a run of years leaves the choices where they are, even with the age out of sight" {
  tab = open_after(moves_until(36, :toil, [:baby]), device: :phone(640, 280))
  scroll_to(tab, tab.bounding_box(css(".choices")).y - tab.bounding_box(css("main")).y)
  top = tab.bounding_box(css("main")).y
  for _ in 0..4 {
    pause()
    tab.tap(css("[data-habit=toil]"))
    expect tab.bounding_box(css("main")).y == top
  }

  expect text_of(tab, "h2") == "Age 40" and not is_in_sight(tab, "h2", (640, 280))
}
