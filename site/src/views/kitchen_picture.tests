import test_tabs { BrowserTab, css, wait }
import ../coats { otto_green }
import ../draw/curve { at }
import ../habits { Habit }
import ../lives { moves_until }
import ../tabs { click_slowly, color_on, is_over, open_after, text_of }

with test_tabs

test "a pinch takes you to a kitchen, and its years count as skipped" {
  tab = open_after(moves_until(20, :toil, []))
  expect text_of(tab, "#pinch small").ends_with("will get by on keeping busy.")
  tab.click(css("#pinch"))
  wait(3s)
  expect tab.is_visible(css("#kitchen"))
  expect text_of(tab, "#ledger") == "20 lived + 7 skipped = age 27"
  expect text_of(tab, "#spark") == "Spark: 12 of 12"
  expect text_of(tab, ".habits .times") == "0 | 11 | 0 | 0"
}

test "the photographs tell of what your one habit did" {
  tab = open_after(moves_until(20, :roam, []) + [:pinch])
  for side in ["left", "middle", "right"] { tab.click("The {side} photograph") }
  expect tab.texts(css(".hints p")) == [
    "Otto, waiting for the wind to drop. The basket is just out of shot.",
    "Four in the morning. Pike, carrying his mower to safety.",
    "The big day! Your other half has blown out of shot, apart from one inky lock.",
  ]

  expect tab.texts(css(".hints small"))[1].starts_with("Aged 23, with Pike")
  expect text_of(tab, "#searches").ends_with("search 3 more places.")
}

test "only three places can be searched, even after a reload" {
  tab = open_after(moves_until(12, :toil, []) + [:pinch])
  tab.double_click("The biscuit tin")
  tab.click("The drawer")
  expect text_of(tab, "#searches").ends_with("search 1 more place.")
  tab.click("Your coat pocket")
  tab.reload()
  expect text_of(tab, ".hints small") == "The biscuit tin | The drawer | Your coat pocket"
  expect tab.is_disabled("Under the sink") and tab.is_enabled("The left photograph")
}

// The color of a grown figure's coat, at a place in the left photograph, which hangs straight here.
fn coat_in_left_photo(tab: BrowserTab, x: F64) -> Text {
  (red, green, _) = color_on(tab, "#kitchen", at(x, 114.0))
  if green > red + 30 { "green" } else if red > green + 60 { "pink" } else { "other" }
}

test "a photograph draws the people that its note names, and the doorway draws whoever asks" {
  // With this seed, Wren was there when you made your promise to Otto.
  tab = open_after(moves_until(20, :toil, []) + [:pinch, :look(:left_photo), :open_door], seed: 2)
  wait(2s)
  expect text_of(tab, ".hints small") == "Aged 21, with Otto and Wren. On the back:"
  expect coat_in_left_photo(tab, 305.0) == "green" and coat_in_left_photo(tab, 351.0) == "pink"
  tab.click("Admit that you don’t remember")
  click_slowly(tab, css("#onward"))
  wait(200ms)
  expect text_of(tab, "h2") == "Otto asks"
  expect color_on(tab, "#kitchen", at(126.0, 420.0)) == otto_green
}

test "whatever you search, you find something that the other you left in those years" {
  left_behind = [
    "Your bank book, with the whole balance circled, and “O.” beside it.",
    "The mouthpiece of a trombone, in an envelope marked “YOURS, I BELIEVE.”",
    "A tube of sting cream, with a ribbon on it: “For better, for worse.”",
    "An induction booklet, on which you’ve doodled an island.",
    "A requisition for toner, on which you’ve doodled an island.",
    "A sofa catalog, on which you’ve doodled an island.",
    "A list of towels, on which you’ve doodled an island.",
  ]

  tab = open_after(moves_until(20, :roam, []) + [:pinch])
  for place in ["The top of the fridge", "Under the sink", "The drawer"] { tab.click(place) }
  found = tab.texts(css(".hints p"))
  expect Set.of(found).size == 3 and found.all(text => left_behind.has(text))
}

// Pike is photographed in his garden if you burned his lawn, and at night if it was his shed.
test "a photograph's scenery follows what the other you did" {
  for (habit, is_night) in [(Habit.toil, false), (Habit.bristle, true)] {
    tab = open_after(moves_until(20, habit, []) + [:pinch])
    wait(2s)
    (_, green, _) = color_on(tab, "#kitchen", at(526.0, 36.0))
    expect (green < 128) == is_night
    tab.close()
  }
}

test "each button lies over the thing that it names" {
  tab = open_after(moves_until(12, :toil, []) + [:pinch])
  for (label, x, y) in [
    ("The left photograph", 300.0, 100.0),
    ("The middle photograph", 506.0, 100.0),
    ("The right photograph", 710.0, 100.0),
    ("The top of the fridge", 916.0, 172.0),
    ("The biscuit tin", 362.0, 263.0),
    ("The drawer", 371.0, 416.0),
    ("Under the sink", 702.0, 424.0),
    ("Your coat pocket", 259.0, 363.0),
  ] {
    expect is_over(tab, label, "#kitchen", at(x, y))
  }
}

test "a photograph can still be turned over once there's no time to search" {
  tab = open_after(moves_until(12, :toil, []) + [:pinch], seed: each(0..4))
  for place in ["The biscuit tin", "The drawer", "Your coat pocket"] { tab.click(place) }
  expect text_of(tab, "#searches").ends_with("There’s no time to search anywhere else.")
  tab.click("The left photograph")
  expect text_of(tab, ".hints .photo p")
    == "Wren, minus tonsils. Won’t let go of the bucket and spade."
}
