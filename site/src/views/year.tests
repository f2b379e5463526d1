import test_tabs { css }
import ../lives { moves_until }
import ../tabs { open_after, text_of }

with test_tabs

// The last spark goes in the year that you're 30.
test "the keyboard stays on your habit when the spark runs out" {
  tab = open_after(moves_until(28, :bristle, []) + [:choose(:toil), :choose(:toil)])
  tab.press_in(css("[data-habit=bristle]"), "enter")
  expect text_of(tab, ".choice:enabled .habit-tag") == "Keeping busy | Digging in"
  expect text_of(tab, ".choice:focus .habit-tag") == "Digging in"
}

test "the keyboard goes to a choice that's left when the spark runs out on another" {
  tab = open_after(moves_until(28, :please, []) + [:choose(:toil), :choose(:toil)])
  tab.press_in(css("[data-habit=bristle]"), "enter")
  expect text_of(tab, ".choice:enabled .habit-tag") == "Saying yes | Keeping busy"
  expect text_of(tab, ".choice:focus:enabled .habit-tag") == "Saying yes"
}
