import test_tabs { css, open_tab }
import ./helpers { address_of, play_ring }
import ./rhyme { Rhyme }

with test_tabs

test "the notebook checks each part of a guess against what was seen" {
  // In the opening ring, this catches 4 first, and leaves the hat on 3.
  tab = open_tab(address_of(:night, Rhyme {
    first: 3,
    second: 4,
    skips_hats: true,
    reverses: true,
  }))

  play_ring(tab)
  tab.click("Hats are skipped")
  expect tab.count(css(".check")) == 0

  tab.click("5 beats")
  expect tab.texts(css(".check.danger")) == ["Your guess would catch number 1 first."]
  tab.click("3 beats")
  expect tab.texts(css(".check.success")) == ["Your guess fits this ring."]

  // Without the hat custom, fours catch 4, 3, 5 and 2.
  tab.click("Hats are skipped")
  tab.click("4 beats")
  expect tab.texts(css(".check")) == ["Right first catch, but it would leave number 1."]

  // Reversing, they catch 4, 5, 1 and 2. With a second verse of six, it's 4, 2, 3 and 5.
  tab.click("The ring reverses")
  expect tab.texts(css(".check")) == ["Your guess fits this ring."]
  tab.click("6 beats in the second verse")
  expect tab.texts(css(".check")) == ["Right first catch, but it would leave number 1."]
  tab.click("6 beats in the second verse")
  expect tab.texts(css(".check")) == ["Your guess fits this ring."]
}

test "a yard offers only the customs that it may have" {
  for (yard, switches, rows) in [
    ("school", 0, 1), ("green", 1, 1), ("fair", 2, 1), ("night", 2, 2),
  ] {
    tab = open_tab("/?yard={yard}&secret=1")
    expect tab.count(css(".custom")) == switches and tab.count(css(".lengths")) == rows
  }
}
