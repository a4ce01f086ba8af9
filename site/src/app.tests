import test_tabs { open_tab, role, wait }

with test_tabs

test "the page opens on the desert" {
  tab = open_tab("/")
  wait(2s)
  expect tab.is_visible(role(:img, "The desert"))
}
