import test_tabs { open_tab, role }

with test_tabs

test "the page opens on the map" {
  tab = open_tab("/")
  expect tab.is_visible(role(:img, "A map of your life as a river"))
}
