import test_tabs { open_tab, wait }

with test_tabs

test "the page opens on a string of lights" {
  tab = open_tab("/")
  wait(100ms)
  expect tab.is_visible("The string of lights")
}
