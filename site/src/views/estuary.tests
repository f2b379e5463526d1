import test_tabs { BrowserTab, css, wait }
import ../bends { Bend }
import ../draw/course
import ../lives { answering, moves_until }
import ../tabs { click_slowly, color_on, open_after, pause, text_of }

with test_tabs

const toil_blue = (0x4a, 0x4f, 0xa3)

fn with_two_lakes() -> BrowserTab { open_after(moves_until(75, :toil, [:school, :first_job])) }

test "a visit shows every year of that lake, and the other lake is closed for good" {
  tab = with_two_lakes()
  expect text_of(tab, ".lake-choice span") == "Double Maths | The Bottom Rung"
  tab.click(css(".lake-choice", showing: "The Bottom Rung"))
  click_slowly(tab, "Walk back")
  tab.reload()
  expect text_of(tab, ".diary strong")
    == "Age 20 | Age 21 | Age 22 | Age 23 | Age 24 | Age 25 | Age 26"
  expect tab.texts(css(".diary .habit-tag")).all(tag => tag == "Keeping busy")
  expect text_of(tab, ".diary").contains("It’s Callum, who has red hair")
  expect tab.count(css(".lake-choice, .lake")) == 0
  wait(1s)
  expect color_on(tab, "#river", course.year_mark(23)) == toil_blue
  expect color_on(tab, "#river", course.year_mark(16)) != toil_blue
}

test "a lake can be chosen on the map, and you can change your mind until you walk back" {
  tab = with_two_lakes()
  tab.click("Visit Double Maths")
  tab.click("Cancel")
  tab.click("Visit The Bottom Rung")
  click_slowly(tab, "Walk back")
  expect text_of(tab, ".panel h2") == "The Bottom Rung"
}

test "two tabs can't visit a lake each" {
  first = with_two_lakes()
  second = test_tabs.open_tab("/")
  first.click("Visit Double Maths")
  second.click("Visit The Bottom Rung")
  click_slowly(first, "Walk back")
  click_slowly(second, "Walk back")
  expect text_of(first, ".panel h2") == "Double Maths"
  expect text_of(second, ".panel h2") == "Double Maths"
}

test "the lake says which of your stories were true" {
  // With this seed, only the first of the three visitors was there.
  bluffs = answering([:bluff(:please), :bluff(:roam), :bluff(:toil)])
  before = moves_until(20, :toil, []) + [:pinch]
  after = moves_until(75, :toil, [:first_job])[before.size + bluffs.size..]
  tab = open_after(before + bluffs + after + [:visit_lake(:first_job)], seed: 0)
  expect tab.texts(css(".you-said")) == [
    "You told Otto, “My savings, for the pie shop.” Otto knew better.",
    "You told Wren, “My brass band played in the shed.” It wasn’t true, and Wren still believes it.",
    "You told Otto, “Callum, the red-haired clock mender.” It was true.",
  ]
}

test "you're asked before you leave a lake unread" {
  tab = with_two_lakes()
  tab.click("Sail out to sea")
  tab.click("Cancel")
  expect tab.count(css(".lake-choice")) == 2
}

test "someone who skipped nothing has no lake to visit" {
  tab = open_after(moves_until(75, :toil, []))
  expect text_of(tab, ".prompt").starts_with("There are no lakes behind you.")
  expect tab.count(css(".lake-choice, .lake")) == 0
}

test "a visit warns of the other lakes if there are any, and only an answer closes its question" {
  (lakes, question) = each(
    (Bend.all.list(), "Visit Double Maths? | The others will stay under the mist for good."),
    (List.filled(1, Bend.school), "Visit Double Maths?"),
  )

  tab = open_after(moves_until(75, :toil, lakes))
  lake = css(".lake-choice", showing: "Double Maths")
  tab.click(lake)
  expect text_of(tab, "dialog :is(h2, p)") == question and tab.is_focused("Cancel")
  pause()
  tab.point_at(css("dialog"), -40.0, -40.0)
  tab.pointer_down()
  tab.pointer_up()
  expect text_of(tab, "dialog :is(h2, p)") == question
  tab.press("escape")
  expect tab.count(css("dialog")) == 0 and tab.is_focused(lake)
}
