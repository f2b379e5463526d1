import test_tabs { css, wait }
import ../lives { moves_until }
import ../tabs { open_after, text_of }

with test_tabs

test "a pinch takes you to a kitchen, and its years count as skipped" {
  tab = open_after(moves_until(20, :toil, []))
  expect text_of(tab, "#pinch small").ends_with("will get by on keeping busy.")
  tab.click(css("#pinch"))
  wait(3s)
  expect tab.is_visible(css("#kitchen"))
  expect text_of(tab, "#ledger") == "20 lived + 7 skipped = age 27"
  expect text_of(tab, "#spark") == "Spark: 12 of 12"
  expect text_of(tab, ".habits .times") == "0 | 11 | 0 | 0"
}

test "the photographs tell of what your one habit did" {
  tab = open_after(moves_until(20, :roam, []) + [:pinch])
  for side in ["left", "middle", "right"] { tab.click("The {side} photograph") }
  expect tab.texts(css(".hints p")) == [
    "Otto, waiting for the wind to drop. The basket is just out of shot.",
    "Four in the morning. Pike, carrying his mower to safety.",
    "The big day! Your other half has blown out of shot, apart from one inky lock.",
  ]

  expect tab.texts(css(".hints small"))[1].starts_with("Aged 23, with Pike")
  expect text_of(tab, "#searches").ends_with("search 3 more places.")
}

test "only three places can be searched, even after a reload" {
  tab = open_after(moves_until(12, :toil, []) + [:pinch])
  tab.double_click("The biscuit tin")
  tab.click("The drawer")
  expect text_of(tab, "#searches").ends_with("search 1 more place.")
  tab.click("Your coat pocket")
  tab.reload()
  expect text_of(tab, ".hints small") == "The biscuit tin | The drawer | Your coat pocket"
  expect tab.is_disabled("Under the sink") and tab.is_enabled("The left photograph")
}
