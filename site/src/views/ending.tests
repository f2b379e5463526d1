import test_tabs { BrowserTab, css, wait }
import ../bends { Bend }
import ../coats { nell_purple, otto_green, pike_gray, spouse_blue, wren_pink }
import ../draw/curve { at }
import ../draw/shore
import ../habits { Habit }
import ../life { Move }
import ../lives { answering_all, moves_until, sail_away, telling_otto }
import ../tabs { click_slowly, color_on, let_drop, open_after, text_of }

with test_tabs

const sand = (0xec, 0xd3, 0xa0)

test "a life without promises or skips is seen off by the people from before it wore you out" {
  tab = open_after(moves_until(75, :toil, [], has_promises: false), has_promises: false)
  tab.click("Sail out to sea")
  expect text_of(tab, "h2") == "Was just finishing something. Present throughout."
  expect text_of(tab, "#company").starts_with("Wren and Otto have come down to the shore")
  expect text_of(tab, ".tally dd") == "24 of 24 | 42 | 0 | 0 | 0"
  wait(200ms)
  coat = at(10.0, -66.0)
  expect color_on(tab, "#shore", shore.standing_place(0) + coat) == wren_pink
  expect color_on(tab, "#shore", shore.standing_place(1) + coat) == otto_green
  expect color_on(tab, "#shore", shore.standing_place(2) + coat) == sand
}

test "a life without promises that skips everything and tells it truly can be seen off by all five" {
  moves = moves_until(75, :toil, Bend.all, has_promises: false)
    .map(move => if move is :reply(_) { Move.reply(:bluff(:toil)) } else { move })
  tab = open_after(moves + [:sail], seed: 1, has_promises: false)
  expect text_of(tab, "#company").starts_with("Wren, Otto, Pike, Callum and Nell have come down")
  wait(200ms)
  seen = List.filled_by(5, i => color_on(tab, "#shore", shore.standing_place(i) + at(10.0, -66.0)))
  expect seen == [wren_pink, otto_green, pike_gray, spouse_blue, nell_purple]
}

test "one person can see you off alone" {
  tab = open_after(
    moves_until(75, :toil, [:school], has_promises: false) + [:sail],
    has_promises: false,
  )
  expect text_of(tab, "#company").starts_with("Callum has come down to the shore, and waves")
  wait(200ms)
  expect color_on(tab, "#shore", shore.standing_place(0) + at(10.0, -66.0)) == spouse_blue
}

test "someone who skips everything and admits it sails alone" {
  tab = open_after(moves_until(75, :roam, Bend.all))
  tab.click("Sail out to sea")
  click_slowly(tab, "Leave them be")
  let_drop(tab)
  expect text_of(tab, "h2") == "Has only stepped out. Is said to have had a lovely time."
  expect text_of(tab, "#company").starts_with("The beach is empty.")
  expect text_of(tab, "#ledger") == "12 lived + 63 skipped = age 75"
  expect text_of(tab, ".tally dd") == "3 of 24 | 0 | 0 | 0 | 21 | 0 of 7 | 0"
}

test "the tally counts each kind of reply, and a visited lake doesn't count as lived" {
  // With this seed, only the first of the three visitors was there.
  bluffs = answering_all(:bluff(:roam))
  before = moves_until(20, :toil, []) + [:pinch]
  after = moves_until(75, :toil, [:first_job, :waiting])[before.size + bluffs.size..]
  tab = open_after(before + bluffs + after + [:visit_lake(:first_job)] + sail_away, seed: 0)
  expect text_of(tab, ".tally dd") == "18 of 24 | 30 | 2 | 1 | 3 | 0 of 7 | 0"
  tab.click("Read what you remember")
  ages = tab.texts(css(".diary strong"))
  expect ages == List.filled_by(55, i => "Age {9 + i}") + ["Age 75"]
}

fn at_sea() -> BrowserTab {
  open_after(moves_until(75, :toil, [:baby]) + [:visit_lake(:baby)] + sail_away)
}

fn ending_and_diary(tab: BrowserTab) -> (Text, List<Text>) {
  ending = text_of(tab, ".panel, .standing")
  tab.click("Read what you remember")
  diary = tab.texts(css(".diary li"))
  tab.click("Close")
  (ending, diary)
}

test "living again asks first, and declining keeps the ending and the diary" {
  tab = at_sea()
  before = ending_and_diary(tab)
  expect before.1.size == 67
  tab.click("Live again")
  expect text_of(tab, "dialog").contains("diary will go")

  // Enter declines too, so that pressing it twice erases nothing.
  match each("click", "escape", "enter") {
    "click" => tab.click("Cancel")
    key => tab.press(key)
  }

  expect ending_and_diary(tab) == before
  tab.reload()
  expect ending_and_diary(tab) == before
}

test "living again starts from nothing" {
  tab = at_sea()
  tab.click("Live again")
  tab.click("Cancel")
  click_slowly(tab, "Live again")
  click_slowly(tab, "Begin a new life")
  expect text_of(tab, "h2") == "Age 9" and text_of(tab, ".habits .times") == "0 | 0 | 0 | 0"
}

// Tells Otto a false story about Wren's promise, and then keeps that one, botches Otto's, and drops
// the rest.
fn found_out() -> BrowserTab {
  kept = moves_until(24, :toil, [], start: telling_otto(:roam)) + [:answer(:offer(:toil))]
  botched = moves_until(30, :toil, [], start: kept) + [:answer(:offer(:roam))]
  open_after(moves_until(75, :toil, [:committees], start: botched) + sail_away)
}

test "the tally has promises kept and stories found out later, which still went down well" {
  expect found_out().texts(css(".tally dt, .tally dd"))[4..].join(" | ")
    == "Stories that went down well | 1 | Times that you were caught out | 0 | Times that you owned up | 5 | Promises that you kept | 1 of 7 | Stories that were found out later | 1"
}

test "the diary has each call at its age, and hearing a promise doesn't open its year" {
  tab = found_out()
  tab.click("Read what you remember")
  expect text_of(tab, ".diary li:has(.fell-due) :is(strong, .fell-due b)")
    == "Age 24 | You kept it. | Age 30 | You botched it. | Age 41 | You dropped it. | Age 60 | You dropped it. | Age 68 | You dropped it. | Age 75 | You dropped it."
  first = tab.texts(css(".fell-due"))[0]
  expect first.starts_with(
    "Wren called about the promise that you made at 14: “A trip to the seaside, in a homemade boat.” You kept it. You launch"
  )
  expect first.ends_with("Otto found out that your story was false.")
  ages = tab.texts(css(".diary strong"))
  expect ages.has("Age 11") and not ages.has("Age 14") and not ages.has("Age 53")
}

test "a missed promise is in the lake in which it fell due, and in the diary only with that lake" {
  (lake, missed) = each(
    (Bend.first_job, "Age 24 | The promise that you made to Wren at 14 fell due. You missed it."),
    (Bend.school, ""),
  )

  moves = moves_until(75, :toil, [:first_job], start: telling_otto(:roam))
  tab = open_after(moves + [:visit_lake(lake)])
  expect text_of(tab, ".diary li:has(.fell-due) :is(strong, .fell-due)") == missed
  tab.click("Sail out to sea")
  let_drop(tab)
  expect text_of(tab, ".tally dd").ends_with("0 of 7 | 0")
  tab.click("Read what you remember")
  expect text_of(tab, ".diary").contains("You missed it.") == (lake == :first_job)
}

test "a story that's still believed as you read its lake can be found out by the last call" {
  // With this seed, whoever asks about the last promise wasn't there.
  start = moves_until(64, :toil, []) + [:pinch, :open_door, :reply(:bluff(:roam))]
  tab = open_after(moves_until(75, :toil, [], start: start) + [:visit_lake(:waiting)], seed: 2)
  expect tab.texts(css(".you-said"))[0].ends_with("still believes it.")
  tab.click("Sail out to sea")
  let_drop(tab)
  tab.click("Read what you remember")
  expect tab.texts(css(".you-said"))[0].ends_with("found that out when you were 75.")
}

test "when habits tie, the epitaph goes to the one that's listed first" {
  (childhood, character) = each(
    ([Habit.bristle, :please, :roam], "Never could say no."),
    ([Habit.roam, :toil, :bristle], "Was just finishing something."),
  )

  start = childhood.map(habit => Move.choose(habit))
  tab = open_after(moves_until(75, :toil, Bend.all, start: start) + sail_away)
  expect text_of(tab, "h2") == "{character} Is said to have had a lovely time."
}
