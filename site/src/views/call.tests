import test_tabs { BrowserTab, css, wait }
import ../bends { Bend }
import ../life { Move }
import ../lives { moves_until, telling_otto }
import ../tabs { click_slowly, is_in_sight, open_after, text_of }

with test_tabs

const by_boat = "“A trip to the seaside, in a homemade boat.”"
const by_tandem = "“A trip to the seaside, by tandem.”"

// Your spark, and the hearts of whoever is on that row of the list of people.
fn standing(tab: BrowserTab, row: Int) -> Text {
  text_of(tab, "#spark, .people li:nth-child({row}) .hearts")
}

fn after_a_reload(tab: BrowserTab) -> Text {
  tab.reload()
  text_of(tab, "main")
}

test "a call comes before its year, with its stakes and what came of the last year" {
  tab = open_after(moves_until(24, :toil, []))
  expect text_of(tab, ".eyebrow, h2") == "Age 24 · what you promised at 14 | Wren calls"
  expect text_of(tab, ".last-year").starts_with("You burn the rubbish")
  expect standing(tab, 1) == "Spark: 5 of 12 | ♥♥♥♡♡"
  expect text_of(tab, "#stakes")
    == "The right version costs two spark, and wins a heart. A wrong one costs two spark and two hearts. Letting it drop costs one heart."
  expect tab.count(css(".answer:enabled")) == 4 and tab.count(css("[data-habit]")) == 0
}

test "a promise is kept, botched or dropped, and that takes no year and practices no habit" {
  (answer, headline, outcome, after) = each(
    (by_boat, "You keep your promise.", "You launch the boat", "Spark: 3 of 12 | ♥♥♥♥♡"),
    (by_tandem, "That wasn’t the promise.", "You make all the", "Spark: 3 of 12 | ♥♡♡♡♡"),
    ("Let it drop", "You let it drop.", "You say that this isn’t", "Spark: 5 of 12 | ♥♥♡♡♡"),
  )

  tab = open_after(moves_until(24, :toil, []))
  expect text_of(tab, "main") == after_a_reload(tab)
  tab.click(answer)
  expect text_of(tab, "h2") == headline and text_of(tab, ".prompt").starts_with(outcome)
  expect text_of(tab, ".truth") == "Wren has your promise by heart: {by_boat}"
  expect standing(tab, 1) == after and after.ends_with(text_of(tab, ".reaction .hearts"))
  expect text_of(tab, "main") == after_a_reload(tab)
  click_slowly(tab, "Get on with the year")
  expect text_of(tab, ".eyebrow, h2") == "The Bottom Rung · a dull year | Age 24"
  expect text_of(tab, ".habits .times") == "0 | 15 | 0 | 0" and standing(tab, 1) == after
}

test "with one spark, you can only let a promise drop" {
  tab = open_after(moves_until(30, :toil, []))
  expect text_of(tab, "h2") == "Otto calls" and standing(tab, 2) == "Spark: 1 of 12 | ♥♥♥♥♡"
  expect text_of(tab, ".choice:enabled") == "Let it drop"
  expect text_of(tab, "#stakes").ends_with("With under two spark, you can only let it drop.")
  tab.click("Let it drop")
  expect standing(tab, 2) == "Spark: 1 of 12 | ♥♥♥♡♡"
}

test "your last two spark can keep a promise, and it still wins its heart" {
  tab = open_after(moves_until(49, :toil, [:baby]))
  expect standing(tab, 5) == "Spark: 2 of 12 | ♥♥♥♥♡"
  tab.click("“A dog, once she masters the violin.”")
  expect standing(tab, 5) == "Spark: 0 of 12 | ♥♥♥♥♥"
}

test "a call from the person you married uses their name" {
  tab = open_after(moves_until(41, :toil, [:baby]))
  expect text_of(tab, "h2") == "Callum calls" and text_of(tab, "#call").starts_with("Callum rings")
  tab.click("“Tango lessons, every midwinter.”")
  expect text_of(tab, ".prompt").contains("You tango with Callum")
}

fn near_the_sea() -> List<Move> { moves_until(75, :toil, [:baby, :waiting]) }

test "the last call comes once you've chosen to sail, and the shore is counted after it" {
  (answer, hearts, company, kept) = each(
    (
      "“To give him the family stories, in a book.”",
      "♥♥♥♥♡",
      "Pike and Nell have come down",
      "1 of 7",
    ),
    ("Let it drop", "♥♥♡♡♡", "Pike has come down", "0 of 7"),
  )

  tab = open_after(near_the_sea() + [:visit_lake(:waiting)], seed: 2)
  tab.click("Sail out to sea")
  expect text_of(tab, "h2") == "Nell calls" and standing(tab, 5).ends_with("♥♥♥♡♡")
  click_slowly(tab, answer)
  expect standing(tab, 5).ends_with(hearts)
  click_slowly(tab, "Cast off")
  expect text_of(tab, "#company").starts_with(company)
  expect tab.texts(css(".tally dd"))[5] == kept
}

test "the last call comes without a lake too, and then it's too late for one" {
  tab = open_after(near_the_sea(), seed: 2)
  expect tab.count(css(".lake-choice, .lake")) == 4
  tab.click("Sail out to sea")
  click_slowly(tab, "Leave them be")
  expect text_of(tab, "h2") == "Nell calls" and tab.count(css(".lake-choice, .lake")) == 0
  click_slowly(tab, "Let it drop")
  expect text_of(tab, "h2") == "You let it drop." and tab.count(css(".lake-choice, .lake")) == 0
}

test "two tabs can't answer one call twice" {
  first = open_after(moves_until(24, :toil, []))
  second = test_tabs.open_tab("/")
  first.click(by_boat)
  expect text_of(second, "h2") == "You keep your promise." and second.count(css(".choice")) == 0
  expect standing(second, 1) == "Spark: 3 of 12 | ♥♥♥♥♡"
}

test "a neck warns of the promise that a pinch would miss, and the kitchen says whose it was" {
  tab = open_after(moves_until(20, :toil, [], start: telling_otto(:roam)))
  expect text_of(tab, ".overdue")
    == "Your promise to Wren falls due at 24. Pinch off this bend and you’ll miss it, which costs a heart."
  expect text_of(tab, ".people .hearts") == "♥♥♡♡♡ | ♥♥♥♡♡ | ♥♡♡♡♡"
  tab.click(css("#pinch"))
  wait(3s)
  expect text_of(tab, ".overdue")
    == "Your promise to Wren fell due at 24, and the other you missed it. That has cost you a heart."
  expect text_of(tab, ".people .hearts") == "♥♡♡♡♡ | ♥♥♥♡♡ | ♥♡♡♡♡ | ♥♥♡♡♡"
}

test "each neck but the first warns of its own promise, and none does in a life without promises" {
  has_promises = each(true, false)
  warnings = Bend.all.map(bend => {
    moves = moves_until(bend.from, :toil, [], has_promises: has_promises)
    tab = open_after(moves, has_promises: has_promises)
    (warning, _) = text_of(tab, ".overdue").replace("Your promise to ", "").cut('.')
    tab.close()
    Text(warning)
  })

  expect warnings.join("; ")
    == if has_promises {
      "; Wren falls due at 24; Otto falls due at 30; Callum falls due at 41; Nell falls due at 49; Wren falls due at 60; Otto falls due at 68"
    } else {
      "; ; ; ; ; ; "
    }
}

test "after any answer, whoever believed a false story knows better and loses two hearts" {
  (answer, after) = each(
    (by_boat, "Spark: 8 of 12 | ♥♥♥♡♡"),
    (by_tandem, "Spark: 8 of 12 | ♡♡♡♡♡"),
    ("Let it drop", "Spark: 10 of 12 | ♥♡♡♡♡"),
  )

  tab = open_after(moves_until(24, :toil, [], start: telling_otto(:roam)))
  expect text_of(tab, "#spark, .people .hearts") == "Spark: 10 of 12 | ♥♥♡♡♡ | ♥♥♥♥♡ | ♥♥♡♡♡"
  tab.click(answer)
  expect text_of(tab, "#spark, .people .hearts") == "{after} | ♥♥♡♡♡ | ♥♥♡♡♡"
  expect text_of(tab, ".found-out, .found-out + p .hearts")
    == "Word gets round. Otto believed your story about this, and now knows better. That costs two hearts. | ♥♥♡♡♡"
}

test "a true story costs nothing when the promise comes out" {
  tab = open_after(moves_until(24, :toil, [], start: telling_otto(:toil)))
  tab.click(by_boat)
  expect standing(tab, 2) == "Spark: 8 of 12 | ♥♥♥♥♡" and tab.count(css(".found-out")) == 0
}

test "a lake says that a story was found out, unless its promise was missed" {
  (skipped, since) = each(
    (List<Bend>(), "Otto found that out when you were 24."),
    (List.filled(1, Bend.first_job), "Otto still believes it."),
  )

  moves = moves_until(75, :toil, skipped, start: telling_otto(:roam))
  tab = open_after(moves + [:visit_lake(:school)])
  expect tab.texts(css(".you-said"))[0]
    == "You told Otto, “A trip to the mountains, by tandem.” It wasn’t true, and {since}"
}

test "on a phone, the verdict is in sight however far you had scrolled toward the list" {
  tab = open_after(moves_until(68, :toil, []))
  tab.set_reduced_motion(true)
  tab.resize(360, 640)
  tab.scroll_by(css("main"), 0.0, each(250.0, 400.0, 700.0))
  wait(1s)
  tab.click("Let it drop")
  wait(1s)
  expect is_in_sight(tab, ".reaction", (360, 640))
}
