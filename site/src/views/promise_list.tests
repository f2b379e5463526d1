import test_tabs { BrowserTab, css, wait }
import ../kitchen { Spot }
import ../life { Move }
import ../lives { moves_until, sail_away, telling_otto }
import ../tabs { choose, open_after, save_of, text_of }

with test_tabs

// Each entry's heading, and then its version or its clues.
fn list_of(tab: BrowserTab) -> Text { text_of(tab, ".promises header > *, .promises p") }

const wrens = "To Wren | made at 14, due at 24"
const by_boat = "“A trip to the seaside, in a homemade boat.”"
const caption = "Photograph: Wren, minus tonsils. Won’t let go of the bucket and spade."

test "a promise joins the list once you've lived its year, and says what you promised" {
  tab = open_after(moves_until(14, :toil, []))
  expect tab.count(css(".promises")) == 0
  choose(tab, "toil")
  expect list_of(tab) == "{wrens} | open | {by_boat}"
}

test "a skipped promise joins the list as you leave its kitchen, with the caption that you found" {
  moves = moves_until(20, :toil, [], start: telling_otto(:roam))
  tab = open_after(moves[..moves.size - 1])
  expect tab.count(css(".promises")) == 0
  tab.click("Back to the river")
  expect list_of(tab) == "{wrens} | open | {caption}"
}

test "the list has a year's keepsake only if you found it, and no other year's finds" {
  set_time_limit(120s)
  tab = open_after([])
  var lists = List<Text>()
  for spot in Spot.all.filter(it => it != :left_photo) {
    start = moves_until(12, :toil, []) + [:pinch, :look(spot)]
    tab.store(:local, "life", save_of(moves_until(20, :toil, [], start: start)))
    lists.push(list_of(tab))
  }

  expect lists.filter(list => list != "{wrens} | open") == [
    "{wrens} | open | Keepsake: A library book, years overdue: Keels and Caulking for Beginners.",
  ]
}

test "the list says what you promised only if whoever asked about it was there" {
  (seed, version) = each((1, ""), (2, " | {by_boat}"))
  reply = each(Move.reply(:own_up), Move.reply(:bluff(:toil)), Move.reply(:bluff(:roam)))
  start = moves_until(12, :toil, []) + [:pinch, :open_door, reply]
  tab = open_after(moves_until(20, :toil, [], start: start), seed: seed)
  expect list_of(tab) == "{wrens} | open{version}"
}

test "once the caller has said what it was, the list does too, and how it was settled" {
  (answer, status) = each(
    (by_boat, "kept"),
    ("“A trip to the seaside, by tandem.”", "botched"),
    ("Let it drop", "dropped"),
  )

  ottos = "To Otto | made at 21, due at 30 | open | “My Saturdays, for the pie shop.”"
  tab = open_after(moves_until(24, :toil, [], start: telling_otto(:roam)))
  expect list_of(tab) == "{wrens} | open | {caption} | {ottos}"
  tab.click(answer)
  expect list_of(tab) == "{ottos} | {wrens} | {status} | {by_boat}"
}

test "nothing on the page says what a missed promise was, until you visit the lake of its making" {
  (lake, is_told) = each(("The Bottom Rung", false), ("Double Maths", true))
  tab = open_after(moves_until(75, :toil, [:first_job], start: telling_otto(:roam)))
  expect list_of(tab).contains("{wrens} | missed | {caption}")
  tab.click("Visit {lake}")
  tab.click("Walk back")
  expect list_of(tab).contains("{wrens} | missed | {if is_told { by_boat } else { caption }}")
  expect text_of(tab, ".diary").contains("in a boat that you’ll build") == is_told
  expect text_of(tab, "main").contains("seaside") == is_told
}

test "a lake can tell you the last promise before it falls due" {
  tab = open_after(moves_until(75, :toil, [:baby, :waiting]), seed: 2)
  expect list_of(tab).starts_with("To Nell | made at 66, due at 75 | open | To Wren")
  tab.click("Visit Waiting Rooms")
  tab.click("Walk back")
  expect list_of(tab).starts_with(
    "To Nell | made at 66, due at 75 | open | “To give him the family stories, in a book.”"
  )
}

test "a clue on the list names the person you married" {
  // With this seed, whoever asks about that year wasn't there.
  start = moves_until(27, :bristle, []) + [:pinch, :look(:middle_photo)]
  tab = open_after(moves_until(35, :bristle, [], start: start), seed: 6)
  expect list_of(tab).starts_with(
    "To Marit | made at 31, due at 41 | open | Photograph: Choosing a flat bit. Marit has the mallet."
  )
}

test "at sea, the list has all seven promises, each settled" {
  tab = open_after(moves_until(75, :toil, [:baby, :quiet_house]) + sail_away)
  expect tab.texts(css(".promises header")).size == 7
  expect text_of(tab, ".promises b")
    == "dropped | missed | dropped | dropped | missed | dropped | dropped"
}

test "on a phone, the promise that's due comes just under its call's answers" {
  tab = open_after(moves_until(68, :toil, []))
  tab.resize(360, 740)
  wait(100ms)
  expect text_of(tab, ".promises li:first-child strong, h2") == "Otto calls | To Otto"
  panel = tab.bounding_box(css(".panel"))
  card = tab.bounding_box(css(".promises li:first-child"))
  expect 0.0 < card.y - (panel.y + panel.height) < 60.0
  expect not tab.overflows_horizontally(css("html"))
}
