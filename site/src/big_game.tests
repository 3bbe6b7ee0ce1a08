import test_tabs { BrowserTab, css, open_tab, wait }
import ./helpers { address_of }
import ./rhyme { Rhyme }

with test_tabs

const threes = Rhyme { first: 3, second: 3 }

// Josephus's recurrence gives the safe place for a plain rhyme, counting from 1.
fn josephus(size: Int, beats: Int) -> Int {
  var safe = 0
  for children in 2..=size { safe = (safe + beats) % children }
  safe + 1
}

fn stand_at(tab: BrowserTab, place: Int) { tab.click(css(".player", text: "{place}")) }

// Plays the opening ring, guesses a length and joins the big game.
fn joined(beats: Int) -> BrowserTab {
  tab = open_tab(address_of(:school, threes))
  tab.click("Play this ring")
  tab.click("Skip")
  tab.click("{beats} beats")
  tab.click("Join the big game")
  tab
}

test "the big game needs a ring to have been seen, and a guess" {
  tab = open_tab(address_of(:school, threes))
  expect tab.is_disabled("Join the big game") and tab.is_visible("Play a ring first.")
  tab.click("Play this ring")
  tab.click("Skip")
  expect tab.is_disabled("Join the big game") and tab.is_visible("Choose a number of beats first.")
  tab.click("3 beats")
  expect not tab.is_disabled("Join the big game")
}

test "a place is picked in the ring or from the list, and no more rings can be played" {
  tab = joined(3)
  size = tab.count(css(".player"))
  expect 24 <= size <= 36 and tab.is_visible("{size} children, one safe place")
  expect tab.count(css("#play")) == 0 and tab.count(css(".rings-left")) == 0
  stand_at(tab, 17)
  expect tab.value("Your place") == "17"
  tab.type("Your place", "24")
  expect tab.texts(css(".picked .bib")) == ["24"]
}

test "a rehearsal in the big ring follows the guess" {
  tab = joined(5)
  size = tab.count(css(".player"))
  stand_at(tab, 17)
  tab.click("Rehearse it")
  wait(90s)
  expect tab.is_visible("Number {josephus(size, 5)} is the last one left.")
  tab.click("Done")
  expect tab.value("Your place") == "17"
}
