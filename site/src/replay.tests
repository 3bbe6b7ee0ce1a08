import test_tabs { css, open_tab, wait }
import ./helpers { address_of, play_ring, threes }

with test_tabs

const under_arch = `.standing[style*="--angle: 0deg"] .bib`

test "a rehearsal counts out the guess and not the secret, and costs no ring" {
  tab = open_tab(address_of(:school, threes))
  expect tab.is_disabled("Rehearse it")
  tab.click("4 beats")
  tab.click("Rehearse it")
  expect tab.is_visible("A rehearsal of 4 beats")
    and tab.is_visible("The count begins at number 1.")

  wait(1200ms)
  expect tab.texts(css(under_arch)) == ["2"] and tab.texts(css(".counter")) == ["2"]
  expect tab.count(css(".counter circle")) == 4 and tab.count(css(".counter .said")) == 2

  wait(1400ms)
  expect tab.is_visible("Number 4 is caught.") and tab.count(css(".arch.down")) == 1

  wait(20s)
  expect tab.is_visible("Number 1 is the last one left.") and tab.is_visible("Play")
  expect tab.texts(css(".seated .bib")) == ["2", "3", "4", "5"]
  tab.click("Done")
  expect tab.is_visible("Play this ring") and tab.is_visible("2 rings left")
}

test "a rehearsal can be paused, wound on and played again" {
  tab = open_tab(address_of(:school, threes))
  tab.click("4 beats")
  tab.click("Rehearse it")
  wait(1200ms)
  tab.click("Pause")
  wait(10s)
  expect tab.texts(css(".counter")) == ["2"]

  tab.type("Moment in the count", "11")
  expect tab.texts(css(".seated .bib")) == ["3", "4"]
  tab.click("To the end")
  expect tab.is_visible("Number 1 is the last one left.")
  tab.click("Play")
  expect tab.count(css(".seated")) == 0 and tab.is_visible("Pause")
}

test "a clue's ring can be rehearsed, even while another is being played" {
  tab = open_tab(address_of(:school, threes))
  play_ring(tab)
  tab.click("4 beats")
  tab.click("Elsa")
  tab.click("Play this ring")
  tab.click("Rehearse ring 1")
  expect tab.count(css(".standing")) == 5 and tab.count(css(".eyelids.shut")) == 0
  expect tab.count(css(".seen")) == 2
  wait(20s)
  expect tab.is_visible("Number 1 is the last one left.")
}
