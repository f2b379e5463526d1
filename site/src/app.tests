import test_tabs { BrowserTab, css, open_tab, role, wait }
import ./bends { Bend }
import ./habits { Habit }
import ./life { Move }
import ./lives { drop_call, moves_until, sail_away }
import ./tabs {
  Place, answer_door, choose, click_slowly, let_drop, open_after, pause, store_save, stored_save,
  text_of,
}

with test_tabs

test "childhood gives you your first habits and friends, and brings you to a bend" {
  tab = open_tab("/")
  expect tab.is_visible(role(:img, "A map of your life as a river"))
  tab.click("Set off")
  expect text_of(tab, "h2") == "Age 9"
  choose(tab, "roam")
  expect text_of(tab, ".last-year").starts_with("From the top of the beech")
  choose(tab, "toil")
  choose(tab, "roam")
  expect text_of(tab, "h2") == "Double Maths"
  expect text_of(tab, ".prompt") == "8 years: 5 dull ones, and 3 that people will remember."
  expect text_of(tab, "#ledger") == "12 lived + 0 skipped = age 12"
  expect text_of(tab, ".habits .times") == "0 | 1 | 2 | 0"
  expect text_of(tab, ".well-worn .habit-tag") == "Keeping busy | Slipping away"
  expect text_of(tab, ".hearts") == "♥♥♡♡♡ | ♥♥♡♡♡ | ♥♡♡♡♡"
}

// How much of its bar each of these pieces fills, in hundredths.
fn shares(tab: BrowserTab, bar: Str) -> List<Int> {
  whole = tab.bounding_boxes(css(bar))[0].width
  tab.bounding_boxes(css("{bar} i"))
    .map(box => (100.0 * box.width / whole).round().to_int_clamped())
}

test "the bars are as long as the figures beside them" {
  tab = open_after(
    moves_until(21, :toil, [:school])
      + [:choose(:please), :choose(:roam), :choose(:roam)]
      + drop_call
      + [:choose(:bristle)]
  )
  tab.set_reduced_motion(true)
  wait(1s)
  expect text_of(tab, "#ledger") == "17 lived + 8 skipped = age 25"
  expect shares(tab, "#ledger + .bar") == [23, 11]
  expect text_of(tab, ".habits .times") == "1 | 4 | 2 | 1"
  expect shares(tab, ".habits .bar") == [25, 100, 50, 25]
}

test "each choice is offered beside the habit that it practices" {
  tab = open_after([])
  expect text_of(tab, ".choice > span:first-child")
    == "Say that it was you | Rig up a hook and line | Be up a tree when Mum asks | Blame the well"
  expect text_of(tab, ".choice .habit-tag")
    == "Saying yes | Keeping busy | Slipping away | Digging in"
}

test "a neck names the habits that the autopilot would use, and not one that you've only tried" {
  tab = open_after(
    moves_until(16, :toil, []) + [Habit.roam, :roam, :roam, :please].map(it => Move.choose(it))
  )
  expect text_of(tab, "#pinch small").ends_with("will get by on keeping busy and slipping away.")
}

test "going round a bend costs the spark that the page said it would" {
  tab = open_after(moves_until(20, :bristle, []))
  expect text_of(tab, "#go-round small").ends_with("cost 4 spark, and you have 7.")
  go_round(tab, 7)
  expect text_of(tab, "#spark") == "Spark: 3 of 12"
}

test "a dull year costs a spark, and an eventful one doesn't" {
  tab = open_after(moves_until(13, :toil, []))
  expect text_of(tab, "#spark") == "Spark: 11 of 12"
  expect text_of(tab, "#stakes") == "Whatever you do, this year costs a spark."
  choose(tab, "please")
  expect text_of(tab, "#stakes").ends_with("wins a heart from Wren.")
  expect text_of(tab, "#spark") == "Spark: 10 of 12"
  choose(tab, "please")
  expect text_of(tab, "#spark") == "Spark: 10 of 12" and tab.count(css(".sparks .spent")) == 2
}

test "a run of quick clicks goes through dull years, but not through an eventful one" {
  tab = open_after(moves_until(12, :toil, []) + [:go_round])
  tab.double_click(css("[data-habit=toil]"))
  expect text_of(tab, "h2") == "Age 14"
  choose(tab, "toil")
  pause()
  tab.double_click(css("[data-habit=toil]"))
  expect text_of(tab, "h2") == "Age 16"
}

test "with no spark, the page says why only your usual choice is left" {
  tab = open_after(moves_until(30, :toil, []) + drop_call)
  expect tab.count(css(".choice:disabled")) == 0 and tab.count(css(".worn-out")) == 0
  choose(tab, "toil")
  expect text_of(tab, ".choice:enabled .habit-tag") == "Keeping busy"
  expect tab.count(css(".worn-out")) == 1
}

// style.css drains the color from a picture that's marked as weary.
test "with no spark the map is weary, but a kitchen isn't, and nor is the map near the sea" {
  (moves, spark, weary_pictures) = each(
    (moves_until(30, :toil, []) + drop_call, 1, 0),
    (moves_until(31, :toil, []), 0, 1),
    (moves_until(35, :toil, []), 0, 1),
    (moves_until(35, :toil, []) + [:pinch], 12, 0),
    (moves_until(75, :toil, []), 0, 0),
  )

  tab = open_after(moves)
  expect text_of(tab, "#spark") == "Spark: {spark} of 12"
  expect tab.count(css(".weary .picture")) == weary_pictures
}

test "the story uses the name of the person you married" {
  tab = open_after(moves_until(28, :roam, []))
  expect text_of(tab, ".prompt").ends_with("Sunil is looking at you.")
}

test "a life survives a reload, and is only given up if you say so" {
  tab = open_tab("/")
  tab.click("Set off")
  choose(tab, "please")
  tab.reload()
  tab.click("Start over")
  tab.click("Cancel")
  expect text_of(tab, "h2") == "Age 10"
  tab.click("Start over")
  click_slowly(tab, "Give it up")
  expect tab.is_visible("Set off") and text_of(tab, "#ledger") == "9 lived + 0 skipped = age 9"
}

test "each life gets its own seed" {
  tab = open_tab("/")
  tab.click("Set off")
  first = stored_save(tab)
  tab.click("Start over")
  click_slowly(tab, "Give it up")
  click_slowly(tab, "Set off")
  expect text_of(tab, "h2") == "Age 9" and stored_save(tab) != first
}

test "two tabs share one life" {
  first = open_tab("/")
  first.click("Set off")
  second = open_tab("/")
  choose(second, "roam")
  choose(first, "toil")
  expect text_of(second, ".habits .times") == "0 | 1 | 1 | 0"
}

test "a save that can't be read leads to the first screen" {
  tab = open_tab("/")
  store_save(tab, "not a life", place: each(Place.all))
  tab.reload()
  tab.click("Set off")
  expect text_of(tab, "h2") == "Age 9"
}

test "the game goes on when the browser has no room to save it" {
  tab = open_tab("/")
  tab.set_storage_full(true)
  tab.click("Set off")
  choose(tab, "roam")
  expect text_of(tab, "h2") == "Age 10"
}

test "the game goes on when the browser runs out of room partway through a life" {
  tab = open_after([:choose(:toil)])
  tab.set_storage_full(true)
  choose(tab, "roam")
  tab.set_storage_full(false)
  choose(tab, "please")
  tab.reload()
  expect text_of(tab, ".habits .times") == "1 | 1 | 1 | 0"
}

test "every screen fits a phone" {
  kitchen = moves_until(35, :toil, []) + [:pinch, :look(:left_photo), :look(:tin), :open_door]
  lake = moves_until(75, :toil, [:commute]) + [:visit_lake(:commute)]
  call = moves_until(24, :toil, [])
  verdict = call + [:answer(:offer(:roam))]
  for moves in [moves_until(14, :toil, []), kitchen, call, verdict, lake, lake + sail_away] {
    tab = open_after(moves)
    tab.resize(360, 740)
    wait(100ms)
    expect not tab.overflows_horizontally(css("html"))
    tab.close()
  }
}

test "a whole life can be played from the first screen to the sea, skipping every other bend" {
  set_time_limit(120s)
  tab = open_tab("/")
  tab.set_frame_rate(2)
  tab.click("Set off")
  for _ in 0..3 { choose(tab, "bristle") }
  for bend in Bend.all {
    if Int(bend) % 2 == 0 { skip_and_bluff(tab) } else { go_round(tab, bend.length()) }
  }

  expect text_of(tab, "#ledger") == "39 lived + 36 skipped = age 75"
  tab.click("Visit Waiting Rooms")
  click_slowly(tab, "Walk back")
  expect tab.count(css(".diary li")) == 11 and tab.count(css(".you-said")) == 3
  click_slowly(tab, "Sail out to sea")
  let_drop(tab)
  expect text_of(tab, "h2") == "Would like that noted. Present on and off."
}

fn skip_and_bluff(tab: BrowserTab) {
  click_slowly(tab, css("#pinch"))
  wait(3s)
  for _ in 0..3 { answer_door(tab, css(".answer:first-child")) }
  click_slowly(tab, "Back to the river")
}

fn go_round(tab: BrowserTab, years: Int) {
  click_slowly(tab, css("#go-round"))
  for _ in 0..years {
    if tab.is_visible("Let it drop") { let_drop(tab) }
    choose(tab, "bristle")
  }
}

fn click_about_at(age: Int) {
  tab = open_after(moves_until(age, :please, [:baby]) + [:pinch])
  tab.set_frame_rate(2)
  tab.run_random_steps(40)
}

test "random clicks in the first kitchen break nothing" {
  set_time_limit(120s)
  click_about_at(12)
}

test "random clicks in the last kitchen break nothing" {
  set_time_limit(120s)
  click_about_at(64)
}

test "random clicks during a call break nothing" {
  set_time_limit(120s)
  tab = open_after(moves_until(49, :please, [:commute]))
  tab.set_frame_rate(2)
  tab.run_random_steps(40)
}

test "random clicks near the sea break nothing" {
  set_time_limit(120s)
  click_about_at(75)
}
