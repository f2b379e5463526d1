// Every tab shares one save, and a tab that's frozen or in the back/forward cache misses changes
// to it.
import test_tabs { css, open_tab }
import ./life { Move }
import ./lives { answering_all, moves_until, sail_away }
import ./tabs { choose, click_slowly, open_after, save_of, store_save, stored_save, text_of }

with test_tabs

test "a choice in a tab that has fallen behind isn't made for a later year" {
  tab = open_after(moves_until(13, :toil, []))
  store_save(tab, save_of(moves_until(25, :toil, [])), is_heard: false)
  choose(tab, "roam")
  expect text_of(tab, "h2") == "Age 25"
}

test "setting off in a tab that has fallen behind doesn't erase a life" {
  tab = open_tab("/")
  store_save(tab, save_of(moves_until(61, :toil, [])), is_heard: false)
  tab.click("Set off")
  expect text_of(tab, "h2") == "Age 61"
}

test "living again in a tab that has fallen behind doesn't erase a life, and the tab catches up" {
  tab = open_after(moves_until(75, :toil, []) + sail_away)
  store_save(tab, save_of(moves_until(61, :roam, [])), is_heard: false)
  tab.click("Live again")
  click_slowly(tab, "Begin a new life")
  expect text_of(tab, "h2") == "Age 61"
  expect stored_save(tab) == save_of(moves_until(61, :roam, []))
}

test "giving up one life doesn't erase the next, which another tab has begun" {
  first = open_after(moves_until(75, :toil, []) + sail_away)
  first.click("Start over")
  second = open_tab("/")
  second.click("Live again")
  click_slowly(second, "Begin a new life")
  choose(second, "roam")
  click_slowly(first, "Give it up")
  expect text_of(second, "h2") == "Age 10"
}

test "a yes to living again doesn't erase a life that another tab has begun meanwhile" {
  first = open_after(moves_until(75, :toil, []) + sail_away)
  first.click("Live again")
  second = open_tab("/")
  second.click("Live again")
  click_slowly(second, "Begin a new life")
  for _ in 0..2 { choose(second, "roam") }
  click_slowly(first, "Begin a new life")
  expect text_of(first, "h2") == "Age 11" and text_of(second, "h2") == "Age 11"
}

// A control on the screen that `shown` leads to. Its move would also be allowed after `later`.
data Press { shown: List<Move>, control: Text, later: List<Move> }

// Makes the same `approach` from the first bend's neck, and from the second's.
fn from_a_neck(approach: [Move], control: Str) -> Press {
  Press {
    shown: moves_until(12, :toil, []) + approach,
    control,
    later: moves_until(20, :toil, []) + approach,
  }
}

fn presses() -> List<Press> {
  answered = answering_all(:own_up)
  estuary = moves_until(75, :toil, [])
  other_estuary = moves_until(75, :roam, [:baby])
  (call, later_call) = (moves_until(24, :toil, []), moves_until(49, :toil, [:commute]))
  dropped = Move.answer(:let_drop)
  [
    from_a_neck([], css("#go-round")),
    from_a_neck([], css("#pinch")),
    from_a_neck([:go_round], css("[data-habit=roam]")),
    from_a_neck([:pinch], "The drawer"),
    from_a_neck([:pinch], css("#onward")),
    from_a_neck([:pinch, :open_door], css(".answer:first-child")),
    from_a_neck([:pinch, :open_door], css(".own-up")),
    from_a_neck([Move.pinch] + answered, "Back to the river"),
    Press { shown: call, control: css(".answer:first-child"), later: later_call },
    Press { shown: call, control: css(".let-drop"), later: later_call },
    Press { shown: call + [dropped], control: css("#onward"), later: later_call + [dropped] },
    Press { shown: estuary, control: css("#sail"), later: other_estuary },
  ]
}

test "a press that was meant for an earlier screen saves nothing, and the tab catches up" {
  set_time_limit(120s)
  press = each(presses())
  tab = open_after(press.shown)
  newest = save_of(press.later)
  store_save(tab, newest, is_heard: false)
  tab.click(press.control)
  expect stored_save(tab) == newest
  expect text_of(tab, "#ledger strong") == "age {replay(1, press.later).age()}"
  caught_up = text_of(tab, ".panel, .standing")
  tab.reload()
  expect text_of(tab, ".panel, .standing") == caught_up
}

test "an answer to a question saves nothing if the life has changed since it was asked" {
  set_time_limit(120s)
  (control, answer) = each(
    ("Start over", "Give it up"),
    ("Visit Double Maths", "Walk back"),
    ("Sail out to sea", "Leave them be"),
    ("Live again", "Begin a new life"),
  )

  var moves = moves_until(75, :toil, [:school])
  if control == "Live again" { moves += sail_away }
  tab = open_after(moves)
  tab.click(control)
  newest = save_of(moves, seed: 2)
  store_save(tab, newest, is_heard: each(false, true))
  click_slowly(tab, answer)
  expect stored_save(tab) == newest
}
