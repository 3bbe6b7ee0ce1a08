import test_tabs { css, open_tab, wait }
import ./helpers { address_of, play_ring, threes }

with test_tabs

// The page opens with Ada, Ben, Gus in a hat, Cleo and Dev. Threes catch them as 3, 1, 5, 2.
test "a ring shows its first catch and its last child, with eyes shut in between" {
  tab = open_tab(address_of(:school, threes))
  tab.click("Play this ring")
  expect tab.count(css(".eyelids.shut")) == 1 and tab.count(css(".arch.down")) == 0

  wait(2s)
  expect tab.is_visible("Gus, in place 3, is caught first.")
  expect tab.count(css(".eyelids.shut")) == 0 and tab.count(css(".arch.down")) == 1
  expect tab.texts(css(`.standing[style*="--angle: 0deg"] .bib`)) == ["3"]
  expect tab.count(css(".seated")) == 0 and tab.count(css(".clues li")) == 0
  expect tab.is_visible("10 of 10 rhymes could be the secret.")

  wait(1500ms)
  expect tab.count(css(".eyelids.shut")) == 1 and tab.count(css(".seated")) == 0

  wait(1500ms)
  expect tab.is_visible("Cleo, in place 4, is the last one left.")
  expect tab.texts(css(".standing .bib")) == ["4"]
  expect tab.texts(css(".seated .bib")) == ["1", "2", "3", "5"]

  wait(2s)
  expect tab.texts(css(".seen")) == ["Caught first: 3. Last left: 4."]
  for (tag, child) in [("caught", "Gus in a hat, place 3"), ("safe", "Cleo, place 4")] {
    beside = tab.attribute(css(".spot:has(.tag.{tag})"), "style") else panic("there's no tag")
    expect (tab.attribute(css(".spot:has([aria-label='{child}'])"), "style") else "").contains(
      beside
    )
  }

  expect tab.is_focused("Watch again")
}

test "the notebook draws the ring, and counts what's left" {
  tab = open_tab(address_of(:green, threes))
  expect tab.is_visible("3 rings left") and tab.is_visible("20 of 20 rhymes could be the secret.")
  play_ring(tab)
  expect tab.attribute(css(".beads"), "aria-label") == "5 children, hats on 3"
  expect tab.texts(css(".beads .caught")) == ["3"] and tab.texts(css(".beads .left")) == ["4"]
  expect tab.texts(css(".beads .hatted")) == ["3"]

  // Eight beats would also catch Gus first, but would leave Ada.
  expect tab.is_visible("2 rings left") and tab.is_visible("Only one rhyme fits now.")
}

test "other children in the same hats make the same ring, which costs nothing" {
  tab = open_tab(address_of(:school, threes))
  play_ring(tab)
  tab.click("Dev")
  tab.click("Elsa")
  tab.click("Watch again")
  expect tab.texts(css(".seen")) == ["Caught first: 3. Last left: 4."]
  wait(7s)
  expect tab.is_visible("1 ring left") and tab.count(css(".seen")) == 1
}

test "a ring can't be played with two children, or once the rings are used up" {
  tab = open_tab(address_of(:school, threes))
  for name in ["Ada", "Ben"] {
    play_ring(tab)
    tab.click(name)
  }

  expect tab.is_visible("0 rings left") and tab.count(css("#play")) == 0
  expect tab.is_visible("That's all the rings for this secret. Name the rhyme!")
  tab.click("Cleo")
  expect tab.is_visible("A ring needs 3 children. Call some from the bench.")
}
