import test_tabs { BrowserTab, css, wait }
import ../bends { Bend }
import ../dice { Seed }
import ../habits { Habit }
import ../kitchen { Spot }
import ../life { Move, replay }
import ../lives { answering_all, moves_until, sail_away, telling_otto }
import ../promises { Promise }
import ../tabs {
  answer_door, choose, click_slowly, is_in_sight, open_after, save_of, store_save, text_of,
}

with test_tabs

// Each entry's heading, then its version or its clues, and then its reminder.
fn list_of(tab: BrowserTab) -> Text { text_of(tab, ".promises header > *, .promises p") }

const wrens = "To Wren | made at 14, due at 24"
const by_boat = "“A trip to the seaside, in a homemade boat.”"
const caption = "Photograph: Wren, minus tonsils. Won’t let go of the bucket and spade."
const told_false = "You told Otto, “A trip to the mountains, by tandem.”"
const told_true = "You told Otto, {by_boat}"
const believed = "Otto believes it. It may or may not be true."
const admitted = "You told Otto that you didn’t remember."
const found_out = "It wasn’t true, and Otto found that out when you were 24."

test "a promise joins the list once you've lived its year, and says what you promised" {
  tab = open_after(moves_until(14, :toil, []))
  expect tab.count(css(".promises")) == 0
  choose(tab, "toil")
  expect list_of(tab) == "{wrens} | open | {by_boat}"
}

test "a skipped promise joins the list as you leave its kitchen, with the caption that you found" {
  moves = moves_until(20, :toil, [], start: telling_otto(:roam))
  tab = open_after(moves[..moves.size - 1])
  expect tab.count(css(".promises")) == 0
  tab.click("Back to the river")
  expect list_of(tab) == "{wrens} | open | {caption} | {told_false} {believed}"
}

test "the list has a year's keepsake only if you found it, and no other year's finds" {
  set_time_limit(120s)
  tab = open_after([])
  var lists = List<Text>()
  for spot in Spot.all.filter(it => it != :left_photo) {
    start = moves_until(12, :toil, []) + [:pinch, :look(spot)]
    store_save(tab, save_of(moves_until(20, :toil, [], start: start)))
    lists.push(list_of(tab))
  }

  expect lists.filter(list => list != "{wrens} | open | {admitted}") == [
    "{wrens} | open | Keepsake: A library book, years overdue: Keels and Caulking for Beginners. | {admitted}",
  ]
}

test "the list says what you promised, or judges your story, only if whoever asked was there" {
  (seed, reply, card) = each(
    (1, Move.reply(:own_up), Text(admitted)),
    (1, Move.reply(:bluff(:toil)), "{told_true} {believed}"),
    (1, Move.reply(:bluff(:roam)), "{told_false} {believed}"),
    (2, Move.reply(:own_up), "{by_boat} | {admitted}"),
    (2, Move.reply(:bluff(:toil)), "{by_boat} | {told_true} It was true."),
    (2, Move.reply(:bluff(:roam)), "{by_boat} | {told_false} Otto knew better."),
  )

  start = moves_until(12, :toil, []) + [:pinch, :open_door, reply]
  tab = open_after(moves_until(20, :toil, [], start: start), seed: seed)
  expect list_of(tab) == "{wrens} | open | {card}"
  tab.reload()
  expect list_of(tab) == "{wrens} | open | {card}"
}

test "once the caller has said what it was, the list does too, and how it was settled" {
  (answer, status) = each(
    (by_boat, "kept"),
    ("“A trip to the seaside, by tandem.”", "botched"),
    ("Let it drop", "dropped"),
  )

  ottos = "To Otto | made at 21, due at 30 | open | “My Saturdays, for the pie shop.”"
  tab = open_after(moves_until(24, :toil, [], start: telling_otto(:roam)))
  expect list_of(tab) == "{wrens} | open | {caption} | {told_false} {believed} | {ottos}"
  tab.click(answer)
  expect list_of(tab) == "{ottos} | {wrens} | {status} | {by_boat} | {told_false} {found_out}"
}

test "a card has only what you said about its own promise, and nothing if you lived its year" {
  tab = open_after(moves_until(22, :toil, [:school]))
  expect list_of(tab)
    == "{wrens} | open | {admitted} | To Otto | made at 21, due at 30 | open | “My Saturdays, for the pie shop.”"
}

test "a call settles whether your story was true, and the card still says so at sea" {
  (story, reminder) =
    each((Habit.roam, "{told_false} {found_out}"), (Habit.toil, "{told_true} It was true."))

  called = moves_until(24, :toil, [], start: telling_otto(story))
  tab = open_after(called)
  tab.click(by_boat)
  expect text_of(tab, "h2, .reminder") == "You keep your promise. | {reminder}"
  kept = called + [:answer(:offer(:toil))]
  store_save(tab, save_of(moves_until(75, :toil, [], start: kept) + sail_away))
  expect text_of(tab, ".eyebrow, .reminder") == "The sea | {reminder}"
}

test "a missed promise leaves your story in doubt, until you visit the lake of its making" {
  (story, told, since) = each(
    (Habit.roam, Text(told_false), "It wasn’t true, and Otto still believes it."),
    (Habit.toil, Text(told_true), "It was true."),
  )

  tab = open_after(moves_until(75, :toil, [:first_job], start: telling_otto(story)))
  expect list_of(tab).contains("{wrens} | missed | {caption} | {told} {believed} | To Otto")
  tab.click("Visit Double Maths")
  click_slowly(tab, "Walk back")
  expect list_of(tab).contains("{wrens} | missed | {by_boat} | {told} {since} | To Otto")
}

test "nothing on the page says what a missed promise was, until you visit the lake of its making" {
  (lake, is_told) = each(("The Bottom Rung", false), ("Double Maths", true))
  tab = open_after(moves_until(75, :toil, [:first_job], start: telling_otto(:roam)))
  expect list_of(tab).contains("{wrens} | missed | {caption}")
  tab.click("Visit {lake}")
  click_slowly(tab, "Walk back")
  expect list_of(tab).contains("{wrens} | missed | {if is_told { by_boat } else { caption }}")
  expect text_of(tab, ".diary").contains("in a boat that you’ll build") == is_told
  expect text_of(tab, "main").contains("seaside") == is_told
}

test "a lake can tell you the last promise before it falls due" {
  tab = open_after(moves_until(75, :toil, [:baby, :waiting]), seed: 2)
  expect list_of(tab).starts_with(
    "To Nell | made at 66, due at 75 | open | You told Wren that you didn’t remember. | To Wren"
  )
  tab.click("Visit Waiting Rooms")
  click_slowly(tab, "Walk back")
  expect list_of(tab).starts_with(
    "To Nell | made at 66, due at 75 | open | “To give him the family stories, in a book.”"
  )
}

test "each card names its own visitor, and keeps up with a lake and then a call" {
  // With this seed, Callum asks about his own promise, and Wren about one that she didn't hear.
  start = moves_until(64, :toil, [:baby]) + [:pinch, :open_door, :reply(:bluff(:please))]
  tab = open_after(moves_until(75, :toil, [], start: start), seed: 2)
  wren = "You told Wren, “To give him the family stories, on Sundays.”"
  callum = "You told Callum that you didn’t remember."
  expect text_of(tab, ".reminder")
    == "{wren} Wren believes it. It may or may not be true. | {callum}"
  tab.click("Visit Waiting Rooms")
  click_slowly(tab, "Walk back")
  expect text_of(tab, ".reminder")
    == "{wren} It wasn’t true, and Wren still believes it. | {callum}"
  click_slowly(tab, "Sail out to sea")
  click_slowly(tab, "Let it drop")
  expect text_of(tab, ".reminder")
    == "{callum} | {wren} It wasn’t true, and Wren found that out when you were 75."
}

test "a clue on the list names the person you married" {
  // With this seed, whoever asks about that year wasn't there.
  start = moves_until(27, :bristle, []) + [:pinch, :look(:middle_photo)]
  tab = open_after(moves_until(35, :bristle, [], start: start), seed: 6)
  expect list_of(tab).starts_with(
    "To Marit | made at 31, due at 41 | open | Photograph: Choosing a flat bit. Marit has the mallet."
  )
}

test "at sea, the list has all seven promises, each settled" {
  tab = open_after(moves_until(75, :toil, [:baby, :quiet_house]) + sail_away)
  expect tab.texts(css(".promises header")).size == 7
  expect text_of(tab, ".promises b")
    == "dropped | missed | dropped | dropped | missed | dropped | dropped"
}

test "on a phone, the promise that's due comes just under its call's answers" {
  tab = open_after(moves_until(68, :toil, []))
  tab.resize(360, 740)
  wait(100ms)
  expect text_of(tab, ".promises li:first-child strong, h2") == "Otto calls | To Otto"
  panel = tab.bounding_box(css(".panel"))
  card = tab.bounding_box(css(".promises li:first-child"))
  expect 0.0 < card.y - (panel.y + panel.height) < 60.0
  expect not tab.overflows_horizontally(css("html"))
}

const due_card = ".promises li:first-child"

// The card that's due, the five answers, the spark and the hearts are all in the window, side by
// side.
fn expect_call_in_sight(tab: BrowserTab) {
  expect tab.count(css(".choice")) == 5
  expect is_in_sight(tab, "{due_card}, .choice, #spark, .people", (1280, 800))
  map = tab.bounding_box(css(".stage"))
  card = tab.bounding_box(css(due_card))
  expect map.x + map.width < card.x and card.x + card.width < tab.bounding_box(css(".panel")).x
}

test "at 1280 by 800, a call's card and answers are in sight, however far you had scrolled" {
  start = moves_until(12, :toil, []) + [:pinch, :look(:left_photo), :look(:tin)]
  tab = open_after(moves_until(23, :toil, [], start: start), device: :laptop)
  tab.scroll_by(css("main"), 0.0, each(0.0, 400.0))
  wait(1s)
  choose(tab, "toil")
  wait(1s)
  expect text_of(tab, "h2, {due_card} p")
    == "Wren calls | {caption} | Keepsake: A library book, years overdue: Keels and Caulking for Beginners. | {admitted}"
  expect_call_in_sight(tab)
}

test "a long list doesn't leave the card that's due above the window" {
  tab = open_after(
    moves_until(67, :toil, [:school, :baby, :commute, :quiet_house]),
    device: :laptop,
  )
  tab.scroll_by(css("main"), 0.0, 170.0)
  wait(1s)
  expect tab.bounding_box(css(".panel")).y < 0.0
  choose(tab, "toil")
  wait(1s)
  expect text_of(tab, "h2, {due_card} strong") == "Otto calls | To Otto"
  expect_call_in_sight(tab)
}

fn until_call(promise: Promise, start: List<Move> = []) -> List<Move> {
  moves = moves_until(promise.due_at, :toil, [], start: start)
  if promise.is_last() { moves + [:sail] } else { moves }
}

// A save in which the card that's due has both of its clues, and a story that was believed. It
// stops at the call, or else at `neck`.
fn with_fullest_card(promise: Promise, neck: Bend? = none) -> Text {
  bend = bends.holding(promise.made_at) else panic("it was made in a bend")
  looks = Spot.all.filter(spot => spot.slot < 3).map(spot => Move.look(spot))
  stories = answering_all(:bluff(:bristle))
  start = moves_until(bend.from, :toil, []) + [:pinch] + looks + stories
  moves = if neck is some(ahead) {
    moves_until(ahead.from, :toil, [], start: start)
  } else {
    until_call(promise, start: start)
  }

  for seed in 0..100 {
    if replay(Seed(seed), moves).promise_list().any(it => it.hints.size == 2) {
      return save_of(moves, seed: seed)
    }
  }

  panic("no seed gives both clues")
}

test "all seven calls fit 1280 by 800, with the fullest card or after living every year" {
  set_time_limit(120s)
  tab = open_after([], device: :laptop)
  for promise in Promise.all {
    // Living every year leaves too little spark for any call but the first, which adds a warning.
    for (save, lines) in [(with_fullest_card(promise), 3), (save_of(until_call(promise)), 1)] {
      store_save(tab, save)
      expect text_of(tab, "{due_card} header small").ends_with("due at {promise.due_at}")
      expect tab.count(css("{due_card} p")) == lines
      expect_call_in_sight(tab)
    }
  }
}

// The card that's due, the warning, both choices and the neck on the map are all in the window.
fn expect_neck_in_sight(tab: BrowserTab) {
  parts = "{due_card}, #due, .choice, .neck"
  expect is_in_sight(tab, parts, (1280, 800))
  boxes = tab.bounding_boxes(css(parts))
  expect boxes.size == 5
  for box in boxes { expect boxes.count(other => other.overlaps(box)) == 1 }
}

test "at 1280 by 800, a neck has the reminder in sight, and can still be held" {
  tab = open_after(
    moves_until(12, :toil, []) + [:pinch, :look(:left_photo), :look(:tin)],
    device: :laptop,
  )
  answer_door(tab, "“A trip to the mountains, by tandem.”")
  for _ in 0..2 { answer_door(tab, css(".own-up")) }
  click_slowly(tab, "Back to the river")
  expect text_of(tab, "h2, {due_card} p")
    == "The Bottom Rung | {caption} | Keepsake: A library book, years overdue: Keels and Caulking for Beginners. | {told_false} {believed}"
  expect_neck_in_sight(tab)
  tab.hover(css(".neck"))
  tab.pointer_down()
  wait(1s)
  expect text_of(tab, "#ledger") == "12 lived + 15 skipped = age 27"
}

test "all six necks with a promise fit 1280 by 800, whatever its card has and however far you had scrolled" {
  set_time_limit(120s)
  neck = each(Bend.all[1..])
  promise = promises.due_in(neck) else panic("every bend but the first has one")
  tab = open_after([], device: :laptop)
  for (save, lines) in [
    (with_fullest_card(promise, neck: neck), 3),
    (save_of(moves_until(neck.from, :toil, [])), 1),
  ] {
    for scrolled in [0.0, 100.0, 1000.0] {
      store_save(tab, save_of(moves_until(neck.from - 1, :toil, [])))
      tab.scroll_by(css("main"), 0.0, scrolled)
      store_save(tab, save)
      expect text_of(tab, "{due_card} header small").ends_with("due at {promise.due_at}")
      expect tab.count(css("{due_card} p")) == lines
      expect_neck_in_sight(tab)

      // A narrower map would lose its names, and its “Hold to pinch”.
      expect tab.bounding_box(css("#river")).width >= 560.0
    }
  }
}

fn where_the_list_is(tab: BrowserTab) -> Str {
  (map, panel) = (tab.bounding_box(css(".stage")), tab.bounding_box(css(".panel")))
  list = tab.bounding_box(css(".promises"))
  if list.y >= max(map.y + map.height, panel.y + panel.height) { return "below" }
  is_between = map.x + map.width < list.x and list.x + list.width < panel.x
  if is_between { "between" } else { "elsewhere" }
}

test "from a width of 1056, a neck and a call have the list between the map and the panel" {
  (width, place) = each((1056, "between"), (1055, "below"))
  tab = open_after(moves_until(each(20, 24), :toil, [:school]))
  tab.resize(width, 800)
  expect where_the_list_is(tab) == place
}

test "the list goes back below the map and the panel once you've chosen to go round" {
  tab = open_after(moves_until(20, :toil, [:school]), device: :laptop)
  expect where_the_list_is(tab) == "between"
  tab.click(css("#go-round"))
  expect where_the_list_is(tab) == "below"
}
