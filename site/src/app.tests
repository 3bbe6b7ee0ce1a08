import test_tabs { css, open_tab }

with test_tabs

test "children join from the bench, and leave from the bench or the ring" {
  tab = open_tab("/")
  expect tab.count(css(".player")) == 5 and tab.count(css(".player .hat")) == 1
  tab.click("Hana in a hat")
  expect tab.is_visible("Hana in a hat, place 6")
  tab.click("Ben, place 2")
  tab.click("Ada")
  expect tab.is_visible("Gus in a hat, place 1") and tab.is_visible("Hana in a hat, place 4")
  expect tab.count(css(".player")) == 4 and tab.count(css(".player .hat")) == 2
}
