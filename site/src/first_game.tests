// The first game in README.md has to go just as it's shown, whatever the dice do.
import test_tabs { css, open_tab, wait }
import ./dice { Seed }
import ./life { replay }
import ./lives { answering, moves_until }
import ./people { Person }
import ./tabs { answer_door, click_slowly, text_of }

test "the first game reads as the README says" with test_tabs {
  set_time_limit(120s)
  tab = open_tab("/")
  tab.set_frame_rate(2)
  tab.click("Set off")
  for choice in [
    "Rig up a hook and line",
    "Tar every keyhole first",
    "Weed his path to earn it back",
  ] {
    click_slowly(tab, css("[data-habit=toil]", showing: choice))
  }

  expect text_of(tab, "h2, #ledger strong") == "Double Maths | age 12"
  click_slowly(tab, css("#pinch", showing: "Pinch it off"))
  wait(3s)
  expect text_of(tab, "h2") == "You are 20, and in a kitchen."
  tab.click("The left photograph")
  expect text_of(tab, ".hints p") == "Wren, minus tonsils. Won’t let go of the bucket and spade."
  expect tab.is_visible("Answer the door (3 waiting)")
  answer_door(tab, "“A trip to the seaside, in a homemade boat.”")
  expect tab.count(css("[data-verdict=remembered], [data-verdict=believed]")) == 1
}

test "with any seed, the first game has the same caption, and its answer wins a heart" (
  seed: Seed,
) {
  var life = replay(seed, moves_until(12, :toil, []) + [:pinch, :look(:left_photo)])
  :in_kitchen(kitchen, _) = copy life.stage else panic("a pinch leads to a kitchen")
  expect kitchen.hints()[0].text == "Wren, minus tonsils. Won’t let go of the bucket and spade."
  hearts = Person.all.sum(person => life.fondness(person))
  for move in answering([:bluff(:toil)]) { expect life.make(move) }
  expect life.exchanges[0].age == 14
  expect Person.all.sum(person => life.fondness(person)) == hearts + 1
}
