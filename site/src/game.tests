// Every tab shares one save, and a tab that's frozen or in the back/forward cache misses changes
// to it.
import test_tabs { css, open_tab }
import ./lives { moves_until }
import ./tabs { choose, open_after, save_of, text_of }

with test_tabs

test "a choice in a tab that has fallen behind isn't made for a later year" {
  tab = open_after(moves_until(13, :toil, []))
  tab.store(:local, "life", save_of(moves_until(25, :toil, [])), is_heard: false)
  choose(tab, "roam")
  expect text_of(tab, "h2") == "Age 25"
}

test "setting off in a tab that has fallen behind doesn't erase a life" {
  tab = open_tab("/")
  tab.store(:local, "life", save_of(moves_until(60, :toil, [])), is_heard: false)
  tab.click("Set off")
  expect text_of(tab, "h2") == "Age 60"
}

test "giving up one life doesn't erase the next, which another tab has begun" {
  first = open_after(moves_until(75, :toil, []) + [:sail])
  first.click("Start over")
  second = open_tab("/")
  second.click("Live again")
  choose(second, "roam")
  first.click("Give it up")
  expect text_of(second, "h2") == "Age 10"
}
