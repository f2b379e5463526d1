// A run of presses hurries through dull years, and stops at anything else until you pause.
import test_tabs { BrowserTab, css, wait }
import ./lives { moves_until }
import ./tabs { open_after, text_of }

with test_tabs

type Means = mouse | finger | enter

fn press_by(tab: BrowserTab, means: Means, button: Str) {
  match means {
    :mouse => tab.click(button)
    :finger => tab.tap(button)
    :enter => tab.press_in(button, "enter")
  }
}

// Presses at once, and then five times a second.
fn drum(tab: BrowserTab, means: Means, button: Str, count: Int) {
  for i in 0..count {
    if i > 0 { wait(200ms) }
    press_by(tab, means, button)
  }
}

const busy = css("[data-habit=toil]")

// Your age, your spark and Wren's hearts.
fn standing(tab: BrowserTab) -> Text {
  text_of(tab, "#ledger strong, #spark, .people li:first-child .hearts")
}

test "a run goes through dull years, and stops at an eventful one until you pause" {
  tab = open_after(moves_until(12, :toil, []) + [:go_round])
  means = each(Means.all)
  drum(tab, means, busy, 6)
  expect standing(tab) == "age 14 | Spark: 10 of 12 | ♥♥♡♡♡"
  wait(600ms)
  press_by(tab, means, busy)
  expect standing(tab) == "age 15 | Spark: 10 of 12 | ♥♥♥♡♡"
}

test "a run of Enter stops at a neck, which can still be pinched off" {
  tab = open_after(moves_until(19, :toil, []))
  for _ in 0..20 {
    tab.press("enter")
    wait(200ms)
  }

  expect text_of(tab, "h2, #ledger strong, #spark") == "The Bottom Rung | age 20 | Spark: 7 of 12"
  wait(400ms)
  tab.click(css("#pinch"))
  expect text_of(tab, "#ledger") == "20 lived + 7 skipped = age 27"
}

test "a double click or tap on an eventful year leaves what came of it on the screen" {
  tab = open_after(moves_until(14, :toil, []))
  plans = css(".choice", showing: "Draw up some plans")
  if each(false, true) {
    tab.tap(plans)
    tab.tap(busy)
  } else {
    tab.double_click(plans)
  }

  expect text_of(tab, "h2, #spark") == "Age 15 | Spark: 10 of 12"
  expect text_of(tab, ".last-year").contains("in a boat that you’ll build")
}

test "a second tap decides an eventful year only after half a second" {
  (gap, age) = each((200ms, 10), (499ms, 10), (500ms, 11), (600ms, 11))
  tab = open_after([])
  tab.tap(busy)
  wait(gap)
  tab.tap(busy)
  wait(1s)
  expect text_of(tab, "h2") == "Age {age}"
}

test "quick searches all count, but a second Enter leaves a verdict on the screen" {
  tab = open_after(moves_until(12, :toil, []))
  tab.click(css("#pinch"))
  wait(3s)
  tab.click("The biscuit tin")
  wait(200ms)
  tab.click("The drawer")
  expect text_of(tab, ".hints small") == "The biscuit tin | The drawer"
  tab.click("Answer the door (3 waiting)")
  wait(600ms)
  tab.press_in(css(".answer", showing: "mountains, by tandem"), "enter")
  wait(200ms)
  tab.press("enter")
  expect text_of(tab, "h2, #onward") == "Otto believes you. | Answer the door (2 waiting)"
}
