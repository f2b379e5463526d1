// A run of presses hurries through dull years, and stops at anything else until you pause.
import random
import test_tabs { BoundingBox, BrowserTab, css, wait }
import ./habits { Habit }
import ./life { Life, Move, replay }
import ./lives { moves_until, sail_away }
import ./story/script
import ./tabs { Means, click_slowly, open_after, press_by, save_of, stored_save, text_of }

with test_tabs

// Presses at once, and then five times a second.
fn drum(tab: BrowserTab, means: Means, button: Str, count: Int) {
  for i in 0..count {
    if i > 0 { wait(200ms) }
    press_by(tab, means, button)
  }
}

const busy = css("[data-habit=toil]")

// Your age, your spark and Wren's hearts.
fn standing(tab: BrowserTab) -> Text {
  text_of(tab, "#ledger strong, #spark, .people li:first-child .hearts")
}

test "a run goes through dull years, and stops at an eventful one until you pause" {
  tab = open_after(moves_until(12, :toil, []) + [:go_round])
  means = each(Means.all)
  drum(tab, means, busy, 6)
  expect standing(tab) == "age 14 | Spark: 10 of 12 | ♥♥♡♡♡"
  wait(600ms)
  press_by(tab, means, busy)
  expect standing(tab) == "age 15 | Spark: 10 of 12 | ♥♥♥♡♡"
}

test "a run of Enter stops at a neck, which can still be pinched off" {
  tab = open_after(moves_until(19, :toil, []))
  for _ in 0..20 {
    tab.press("enter")
    wait(200ms)
  }

  expect text_of(tab, "h2, #ledger strong, #spark") == "The Bottom Rung | age 20 | Spark: 7 of 12"
  wait(400ms)
  tab.click(css("#pinch"))
  expect text_of(tab, "#ledger") == "20 lived + 7 skipped = age 27"
}

fn middle_of(tab: BrowserTab, target: Str) -> BoundingBox {
  box = tab.bounding_box(target)
  BoundingBox { x: box.x + box.width / 2.0, y: box.y + box.height / 2.0, width: 1.0, height: 1.0 }
}

test "a run of taps in one place stays stopped when a neck's button comes under it" {
  tab = open_after(moves_until(19, :toil, []))
  panel = tab.bounding_box(css(".panel"))
  place = middle_of(tab, busy)
  for _ in 0..8 {
    tab.finger_down(css(".panel"), place.x - panel.x, place.y - panel.y)
    tab.finger_up()
    wait(200ms)
  }

  expect text_of(tab, "h2, #ledger strong") == "The Bottom Rung | age 20"
  expect tab.bounding_boxes(css(".choice")).any(choice => choice.overlaps(place))
}

test "a double click or tap on an eventful year leaves what came of it on the screen" {
  tab = open_after(moves_until(14, :toil, []))
  plans = css(".choice", showing: "Draw up some plans")
  if each(false, true) {
    tab.tap(plans)
    tab.tap(busy)
  } else {
    tab.double_click(plans)
  }

  expect text_of(tab, "h2, #spark") == "Age 15 | Spark: 10 of 12"
  expect text_of(tab, ".last-year").contains("in a boat that you’ll build")
}

test "a second tap decides an eventful year only after half a second" {
  (gap, age) = each((200ms, 10), (499ms, 10), (500ms, 11), (600ms, 11))
  tab = open_after([])
  tab.tap(busy)
  wait(gap)
  tab.tap(busy)
  wait(1s)
  expect text_of(tab, "h2") == "Age {age}"
}

test "quick searches all count, but a second Enter leaves a verdict on the screen" {
  tab = open_after(moves_until(12, :toil, []))
  tab.click(css("#pinch"))
  wait(3s)
  tab.click("The biscuit tin")
  wait(200ms)
  tab.click("The drawer")
  expect text_of(tab, ".hints small") == "The biscuit tin | The drawer"
  tab.click("Answer the door (3 waiting)")
  wait(600ms)
  tab.press_in(css(".answer", showing: "mountains, by tandem"), "enter")
  wait(200ms)
  tab.press("enter")
  expect text_of(tab, "h2, #onward") == "Otto believes you. | Answer the door (2 waiting)"
}

// The panel's buttons that make a move at once, each with its move.
fn buttons(life: Life) -> List<(Text, Move)> {
  match life.stage {
    :living => Habit.all
      .filter(habit => life.can_choose(habit))
      .map(habit => (css("[data-habit={habit.name}]"), Move.choose(habit)))
    :at_neck(_) => [(css("#go-round"), :go_round), (css("#pinch"), :pinch)]
    :in_kitchen(kitchen, _) if kitchen.question() is some(question) => {
      stories = Habit.all.map(habit => {
        (css(".answer", showing: script.answer_at(question.age, habit)), Move.reply(:bluff(habit)))
      })

      stories + [(css(".own-up"), Move.reply(:own_up))]
    }
    :in_kitchen(kitchen, _) => [
      (css("#onward"), if kitchen.visitors_left() > 0 { :open_door } else { :leave_kitchen }),
    ]
    :called(promise) => {
      offers = Habit.all.filter(_ => life.spark >= 2).map(habit => {
        version = script.answer_at(promise.made_at, habit)
        (css(".answer", showing: version), Move.answer(:offer(habit)))
      })

      offers + [(css(".let-drop"), Move.answer(:let_drop))]
    }
    :answered(_) => [(css("#onward"), :end_call)]
    :near_sea | :at_sea => []
  }
}

// The model keeps its own clock and its own note of the last move, and follows the rule's words.
test "however a life is pressed through, it saves just the moves that the rule allows" {
  set_time_limit(240s)
  var rng = random.new(each(0..4))
  var moves = List<Move>(), was_dull = false, since_press = 1s
  tab = open_after([])
  tab.set_frame_rate(2)
  loop {
    life = replay(1, moves)
    (button, move) = rng.choice(buttons(life)) else break
    gap = [0ms, 200ms, 300ms, 499ms, 500ms, 500ms, 600ms, 2s][rng.below(8)]
    wait(gap)
    press_by(tab, Means.all[rng.below(Means.all.size)], button)

    is_quick = since_press + gap < 500ms
    is_dull = move is :choose(_) and script.episode_at(life.age()) is none
    since_press = 0s
    if not is_quick or (is_dull and was_dull) {
      moves.push(move)
      was_dull = is_dull
      if move is :pinch {
        wait(3s)
        since_press = 3s
      }
    }

    expect stored_save(tab) == save_of(moves)
  }

  expect text_of(tab, "h2") == "You can smell the sea."
}

test "a run of Enter stops at a call, and leaves it unanswered" {
  tab = open_after(moves_until(29, :toil, []))
  for _ in 0..20 {
    tab.press("enter")
    wait(200ms)
  }

  expect text_of(tab, "h2, #ledger strong") == "Otto calls | age 30"
}

// The years on either side of this call are dull.
test "a quick press doesn't answer a call, take its verdict away or live its year" {
  set_time_limit(120s)
  means = each(Means.all)
  tab = open_after(moves_until(48, :toil, [:commute]))
  press_by(tab, means, busy)
  drum(tab, means, css(".answer:first-child"), 2)
  drum(tab, means, "Let it drop", 4)
  expect text_of(tab, "h2") == "Nell calls"
  wait(500ms)
  press_by(tab, means, "Let it drop")
  drum(tab, means, css("#onward"), 4)
  expect text_of(tab, "h2") == "You let it drop."
  wait(500ms)
  press_by(tab, means, css("#onward"))
  drum(tab, means, busy, 4)
  expect text_of(tab, "h2") == "Age 49"
}

// A life makes these moves only once, so the model above may not meet them in a hurry.
test "a quick press doesn't take you to a lake or out to sea, or even ask" {
  set_time_limit(120s)
  (lakes, button) = each((0, "#sail"), (1, "#sail"), (1, ".lake-choice"))
  tab = open_after(moves_until(74, :toil, List.filled(lakes, :school)))
  means = each(Means.all)
  press_by(tab, means, busy)
  wait(400ms)
  drum(tab, means, css(button), 4)
  expect text_of(tab, "h2") == "You can smell the sea." and tab.count(css("dialog")) == 0
  wait(500ms)
  press_by(tab, means, css(button))
  expect tab.is_visible(css(if lakes == 0 { "#call" } else { "dialog" }))
}

test "a quick press doesn't start a life, or decide its first year" {
  set_time_limit(120s)
  means = each(Means.all)
  tab = open_after(moves_until(75, :toil, []) + [:sail, :answer(:let_drop)])
  press_by(tab, means, "Cast off")
  drum(tab, means, "Live again", 4)
  expect tab.is_visible(css("#shore")) and tab.count(css("dialog")) == 0
  tab.click("Start over")
  click_slowly(tab, "Give it up")
  drum(tab, means, "Set off", 4)
  wait(500ms)
  press_by(tab, means, "Set off")
  drum(tab, means, busy, 4)
  expect text_of(tab, "h2") == "Age 9"
}

// The last spark goes at 71, and the choices are drawn afresh under the pointer.
test "a run through dull years goes on when the spark runs out" {
  tab = open_after(moves_until(70, :toil, [:committees]))
  drum(tab, each(Means.all), busy, 4)
  expect text_of(tab, "h2, #spark") == "Age 73 | Spark: 0 of 12"
}

// The last spark went at 30, so at 31 only the usual choice is left.
test "a press on a choice that's grayed out keeps a run going" {
  tab = open_after(moves_until(31, :toil, []))
  expect tab.is_disabled(css(".choice:first-child"))
  is_finger = each(false, true)
  if is_finger {
    tab.finger_down(css(".choices"), 20.0, 20.0)
    tab.finger_up()
  } else {
    tab.point_at(css(".choices"), 20.0, 20.0)
    tab.pointer_down()
    tab.pointer_up()
  }

  wait(200ms)
  tab.click(busy)
  expect text_of(tab, "h2") == "Age 31"
}

// On a phone the dialog lies over the panel.
test "a double click on a dialog's yes doesn't decide the year behind it" {
  tab = open_after(moves_until(75, :toil, []) + sail_away)
  tab.resize(390, 1100)
  tab.click("Live again")
  wait(2s)
  place = middle_of(tab, "Begin a new life")
  tab.double_click("Begin a new life")
  expect text_of(tab, "h2") == "Age 9"
  expect tab.bounding_boxes(css(".choice")).any(choice => choice.overlaps(place))
}

test "a yes to living again counts as a press, so Enter just after it doesn't decide the first year" {
  set_time_limit(120s)
  (gap, age) = each((200ms, 9), (499ms, 9), (500ms, 10))
  tab = open_after(moves_until(75, :toil, []) + sail_away)
  tab.click("Live again")
  wait(2s)
  press_by(tab, each(Means.all), "Begin a new life")
  wait(gap)
  tab.press("enter")
  expect text_of(tab, "h2") == "Age {age}"
}

test "a no counts as a press too, however it's given" {
  tab = open_after([])
  tab.click("Start over")
  wait(2s)
  if each(false, true) { tab.click("Cancel") } else { tab.press("escape") }
  wait(400ms)
  drum(tab, :mouse, busy, 4)
  expect text_of(tab, "h2") == "Age 9"
  wait(500ms)
  tab.click(busy)
  expect text_of(tab, "h2") == "Age 10"
}

test "a double click on a dialog's no doesn't live the dull year behind it" {
  tab = open_after(moves_until(13, :toil, []))
  tab.resize(390, 1100)
  tab.click("Start over")
  wait(2s)
  place = middle_of(tab, "Cancel")
  tab.double_click("Cancel")
  expect text_of(tab, "h2") == "Age 13"
  expect tab.bounding_boxes(css(".choice")).any(choice => choice.overlaps(place))
}

test "a run of clicks that begins on a dialog's yes stays stopped" {
  tab = open_after(moves_until(75, :toil, []) + sail_away)
  tab.resize(390, 1100)
  tab.click("Live again")
  wait(2s)
  place = middle_of(tab, "Begin a new life")
  tab.click("Begin a new life")
  for _ in 0..8 {
    wait(200ms)
    tab.pointer_down()
    tab.pointer_up()
  }

  expect text_of(tab, "h2") == "Age 9"
  expect tab.bounding_boxes(css(".choice")).any(choice => choice.overlaps(place))
}
