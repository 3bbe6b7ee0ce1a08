import test_tabs { css, open_tab }

with test_tabs

test "the rules open and close" {
  tab = open_tab("/")
  tab.click("How to play")
  expect tab.is_visible("The secret customs")
  tab.press("escape")
  expect not tab.is_visible("The secret customs")
}

test "a copied link gives a friend the same secret, and none of the clues" {
  tab = open_tab("/?yard=night&secret=5")
  tab.click("Play this ring")
  tab.click("Skip")
  tab.click("Share")
  link = tab.copied() else panic("nothing was copied")
  expect link.starts_with("http") and link.ends_with("/?yard=night&secret=5")

  friend = open_tab("/?{link.cut('?').1 else ""}", browser: "friend")
  expect friend.count(css(".seen")) == 0
  friend.click("Play this ring")
  friend.click("Skip")
  expect friend.texts(css(".seen")) == tab.texts(css(".seen"))
}
