import test_tabs { css }
import ../habits { Habit }
import ../lives { drop_call, moves_until }
import ../tabs { choose, open_after, pause, save_of, store_save, text_of }

with test_tabs

// The last spark goes in the year that you're 30.
test "the keyboard stays on your habit when the spark runs out" {
  tab = open_after(moves_until(28, :bristle, []) + [:choose(:toil), :choose(:toil)] + drop_call)
  tab.press_in(css("[data-habit=bristle]"), "enter")
  expect text_of(tab, ".choice:enabled .habit-tag") == "Keeping busy | Digging in"
  expect text_of(tab, ".choice:focus .habit-tag") == "Digging in"
}

test "the keyboard goes to a choice that's left when the spark runs out on another" {
  tab = open_after(moves_until(28, :please, []) + [:choose(:toil), :choose(:toil)] + drop_call)
  tab.press_in(css("[data-habit=bristle]"), "enter")
  expect text_of(tab, ".choice:enabled .habit-tag") == "Saying yes | Keeping busy"
  expect text_of(tab, ".choice:focus:enabled .habit-tag") == "Saying yes"
}

test "after any choice the keyboard is on an open one, and on the same one if that's still open" {
  set_time_limit(120s)
  usual = each(Habit.all)
  tab = open_after([])
  for second in Habit.all {
    for pressed in Habit.all {
      moves = moves_until(28, usual, []) + [:choose(second), :choose(second)] + drop_call
      store_save(tab, save_of(moves))
      choice = css("[data-habit={pressed.name}]")
      pause()
      tab.press_in(choice, "enter")
      expect text_of(tab, "#spark") == "Spark: 0 of 12"
      expect tab.count(css(".choice:focus:enabled")) == 1
      expect tab.is_focused(choice) == tab.is_enabled(choice)
    }
  }
}

test "the panel begins with your childhood, the kitchen that you've left, or the year that you lived" {
  tab = open_after([])
  expect text_of(tab, ".panel > .last-year:first-child")
    == "The first nine years go by in a blur of jam. Whatever you do from here on becomes a habit."
  store_save(tab, save_of(moves_until(20, :toil, [:school])))
  washing_up = "You wash up the cups, and pick up the life where the other you left it."
  expect text_of(tab, ".panel > .last-year:first-child, h2") == "{washing_up} | The Bottom Rung"
  tab.click(css("#go-round"))
  expect text_of(tab, ".panel > .last-year:first-child, h2") == "{washing_up} | Age 20"
  choose(tab, "toil")
  expect text_of(tab, ".panel > .last-year:first-child, h2")
    == "You make a list, and then a list of the lists. | Age 21"
}

test "a year with someone who has five hearts says so, and leaves them five" {
  kept = moves_until(24, :toil, []) + [:answer(:offer(:toil))]
  tab = open_after(moves_until(53, :toil, [:baby, :commute], start: kept))
  expect text_of(tab, "#stakes, #spark") == "Wren couldn’t be fonder of you. | Spark: 7 of 12"
  choose(tab, "toil")
  expect text_of(tab, "h2, .people li:first-child .hearts") == "Age 54 | ♥♥♥♥♥"
}
