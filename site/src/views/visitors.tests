import test_tabs { BrowserTab, css }
import ../bends { Bend }
import ../dice { Seed }
import ../habits { Habit }
import ../life { Move, replay }
import ../lives { answering, answering_all, moves_until }
import ../tabs { answer_door, click_slowly, open_after, pause, save_of, store_save, text_of }

with test_tabs

// Someone who only keeps busy has skipped from 20 to 27. They promised their Saturdays to the pie
// shop, burned Pike's lawn and married Callum. With this seed, Otto asks about his own promise.
// Then Wren asks about the lawn and Otto about the wedding, though neither was there. Wren's
// promise was missed, which has cost a heart.
fn arrive() -> BrowserTab { open_after(moves_until(20, :toil, []) + [:pinch], seed: 0) }

const admit = "Admit that you don’t remember"

test "the true story wins a heart" {
  tab = arrive()
  expect text_of(tab, ".people .hearts") == "♥♥♡♡♡ | ♥♥♥♡♡ | ♥♥♡♡♡ | ♥♥♡♡♡"
  tab.click("Answer the door (3 waiting)")
  expect text_of(tab, "#question").contains("what did we shake hands on?")
  click_slowly(tab, "“My Saturdays, for the pie shop.”")
  expect text_of(tab, "h2") == "Otto is touched."
  expect text_of(tab, ".reaction .hearts") == "♥♥♥♥♡"
}

test "someone in the photograph catches a false story, and tells you the true one" {
  tab = arrive()
  tab.click("The left photograph")
  expect text_of(tab, ".hints small").contains("Otto")
  answer_door(tab, "“My savings, for the pie shop.”")
  expect text_of(tab, "h2") == "Otto knows better."
  expect text_of(tab, ".truth")
    == "Otto has two ideas for a business, and nobody else to tell. Check his figures. The pie shop could work, if someone worked. You promise him all your Saturdays."
  expect text_of(tab, ".people .hearts") == "♥♥♡♡♡ | ♥♡♡♡♡ | ♥♥♡♡♡ | ♥♥♡♡♡"
}

test "someone who isn't in the photograph believes a false story, and gives nothing away" {
  tab = arrive()
  tab.click("The middle photograph")
  expect not text_of(tab, ".hints small").contains("Wren")
  answer_door(tab, admit)
  expect text_of(tab, "h2") == "Otto sighs." and text_of(tab, ".reaction .hearts") == "♥♥♥♡♡"
  click_slowly(tab, css("#onward"))
  expect text_of(tab, "#question").contains("Pike won’t say good morning to you.")
  click_slowly(tab, "“My brass band played in the shed.”")
  expect text_of(tab, "h2") == "Wren believes you." and tab.count(css(".truth")) == 0
  expect text_of(tab, ".reaction .hearts") == "♥♥♥♡♡"
}

test "Pike doesn't catch you out over a parcel while the story says that he was out" {
  two_replies = answering([:own_up, :own_up])
  tab = open_after(moves_until(55, :toil, []) + [:pinch] + two_replies, seed: 1)
  answer_door(tab, "“I gave his tortoise to the raffle.”")
  expect text_of(tab, ".prompt").contains("Pike was there")
  expect text_of(tab, ".truth").contains("parcels")
    and not text_of(tab, ".truth").contains("is out")
}

test "someone who was at Nell's birth doesn't claim never to have heard the story" {
  tab = open_after(moves_until(27, :toil, []) + [:pinch, :open_door], seed: 9)
  question = text_of(tab, "#question")
  tab.click("“On the ferry, delivered by a nun.”")
  expect text_of(tab, "h2") == "Otto knows better."
  expect question.contains("Nell born") and not question.contains("never")
}

test "you find out whom you married once you leave the kitchen" {
  tab = arrive()
  for _ in 0..3 { answer_door(tab, admit) }
  expect text_of(tab, "h2") == "Otto shrugs." and not tab.screen().contains("Callum")
  click_slowly(tab, "Back to the river")
  expect text_of(tab, "h2") == "The Small Hours" and text_of(tab, ".people").contains("Callum")
}

test "a double click on the door doesn't answer the question behind it" {
  tab = arrive()
  tab.double_click(css("#onward"))
  expect text_of(tab, "h2") == "Otto asks"
}

test "holding Enter down makes just one move" {
  tab = open_after([])
  tab.focus(css("[data-habit=please]"))
  tab.key_down("enter")
  for _ in 0..5 {
    pause()
    tab.key_repeat("enter")
  }

  expect text_of(tab, "h2") == "Age 10"
}

test "a reload in the middle of a question asks it again, with the same answers" {
  tab = arrive()
  tab.click(css("#onward"))
  answers = text_of(tab, ".answer")
  tab.reload()
  expect text_of(tab, "h2") == "Otto asks" and text_of(tab, ".answer") == answers
}

test "each question has its topic, and each reaction repeats your words and says who was there" {
  tab = arrive()
  tab.click(css("#onward"))
  expect text_of(tab, ".eyebrow") == "What you promised · aged 21"
  click_slowly(tab, "“My savings, for the pie shop.”")
  expect text_of(tab, ".said") == "“My savings, for the pie shop.”"
  expect text_of(tab, ".prompt").contains("Otto was there")
  click_slowly(tab, css("#onward"))
  expect text_of(tab, ".eyebrow") == "Why the neighbor is cold · aged 23"
  click_slowly(tab, "“My bonfire ruined the lawn.”")
  expect text_of(tab, ".prompt") == "Wren wasn’t there, and goes away happy. It may even be true."
  click_slowly(tab, css("#onward"))
  expect text_of(tab, ".eyebrow") == "Whom you married · aged 25"
  click_slowly(tab, admit)
  expect text_of(tab, ".said") == "“I’m sorry. I was miles away.”"
  expect text_of(tab, ".prompt").starts_with("Otto wasn’t there")
}

test "a kitchen doesn't say that the other you used a habit which never came up" {
  // With this seed, all seven years go to keeping busy, though slipping away had its chance.
  tab = open_after(moves_until(19, :toil, []) + [:choose(:roam), :pinch], seed: 0)
  expect text_of(tab, ".prompt").ends_with("and getting by on keeping busy.")
}

// Pinches off the next `count` bends, and owns up in each kitchen.
fn skipping(count: Size) -> List<Move> {
  List.filled(count, [Move.pinch] + answering_all(:own_up) + [:leave_kitchen])
    .flat_map(moves => moves)
}

test "each kitchen names just the habits that its lake turns out to hold" {
  set_time_limit(120s)
  childhood = each([Habit.toil, :roam, :bristle], [Habit.please, :please, :roam])
  start = childhood.map(habit => Move.choose(habit))
  tab = open_after([])
  for seed in 0..3 {
    for i, bend in Bend.all {
      ending = replay(Seed(seed), start + skipping(Bend.all.size) + [:visit_lake(bend)])
      lake = ending.diary().filter(year => year.is_skipped)
      store_save(tab, save_of(start + skipping(i) + [:pinch], seed: seed))
      said = text_of(tab, ".prompt")
      expect Habit.all.filter(habit => said.contains(habit.label.lower_ascii()))
        == Habit.all.filter(habit => lake.any(year => year.habit == habit))
    }
  }
}

test "Otto asks about the tonsils in words that suit him, whether or not he heard the promise" {
  (seed, verdict) = each((1, "Otto believes you."), (2, "Otto knows better."))
  tab = open_after(moves_until(12, :toil, []) + [:pinch], seed: seed)
  tab.click(css("#onward"))
  expect text_of(tab, "h2") == "Otto asks"
  expect text_of(tab, "#question")
    == "“You made Wren a promise, the night before her tonsils. Go on, let’s hear it.”"
  click_slowly(tab, "“A trip to the mountains, by tandem.”")
  expect text_of(tab, "h2") == verdict
}

const stakes = "A story that goes down well wins a heart, and being caught costs two. Admitting it costs nothing. You can still look around."

const warning =
  "A false story may be found out when the promise falls due, and would cost two hearts then."

test "a question about a promise warns that word gets round, whether or not the asker was there" {
  (seed, has_promises) = (each(1, 2), each(true, false))
  moves = moves_until(12, :toil, []) + [:pinch, :open_door]
  tab = open_after(moves, seed: seed, has_promises: has_promises)
  expect text_of(tab, ".eyebrow, h2") == "What you promised · aged 14 | Otto asks"
  expect tab.texts(css(".panel .note")).join(" ")
    == if has_promises { "{stakes} {warning}" } else { Text(stakes) }
  click_slowly(tab, admit)
  click_slowly(tab, css("#onward"))
  expect text_of(tab, ".eyebrow").ends_with("aged 16") and text_of(tab, ".panel .note") == stakes
}

test "of all the questions in a life, just the seven about promises have that warning" {
  set_time_limit(120s)
  moves = moves_until(75, :toil, Bend.all)
  tab = open_after([])
  var warned = List<Text>()
  for i, move in moves {
    if move != :open_door { continue }
    store_save(tab, save_of(moves[..i + 1]))
    if tab.is_visible(warning) { warned.push(text_of(tab, ".eyebrow")) }
  }

  expect warned == [14, 21, 31, 36, 53, 57, 66].map(age => "What you promised · aged {age}")
}

test "an admission or a true story shows whether Otto was there" {
  (seed, answer, response) = each(
    (1, admit, "Otto wasn’t there either, so that makes two of you."),
    (2, admit, "“You often were.” Otto was there, and tells you how it went."),
    (
      2,
      "“A trip to the seaside, in a homemade boat.”",
      "That’s just how it was, and Otto was there to see it.",
    ),
  )

  tab = open_after(moves_until(12, :toil, []) + [:pinch], seed: seed)
  answer_door(tab, answer)
  expect text_of(tab, ".prompt") == response
}
