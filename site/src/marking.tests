import test_tabs { BrowserTab, css, open_tab }
import ./helpers {
  apart, click_each, dropped, go_to_yard, is_helped, miss_save, open_count, play_ring,
}

with test_tabs

test "groups are crossed out and reopened, Undo takes back one, and a reload keeps the rest" {
  tab = open_tab("/?yard=night&secret=5")
  tab.type("Hats", "Not skipped")
  tab.click("Cross out group")
  expect open_count(tab) == 200 and tab.is_visible("7 beats, skipping hats, open")
  tab.type("Hats", "Either")
  tab.type("First verse", "7 beats")
  expect tab.texts(css(".group-size")) == ["40 rhymes"]
  tab.click("Cross out group")
  expect open_count(tab) == 180 and tab.is_visible("3 then 7 beats, skipping hats, open")
  tab.type("Reversing", "No")
  tab.click("Reopen group")
  expect open_count(tab) == 200 and tab.is_visible("7 then 3 beats, open")
  tab.click("Undo")
  expect open_count(tab) == 180

  tab.reload()
  expect open_count(tab) == 180 and tab.is_disabled("Undo") and tab.is_visible("5 rings left")
  expect tab.is_visible("400 of 400 rhymes could be the secret.") and not is_helped(tab)
  go_to_yard(tab, "Harvest Fair")
  expect open_count(tab) == 40
}

test "a group has only the choices that its yard offers, and none is carried to another yard" {
  tab = open_tab("/?yard=night&secret=5")
  expect tab.count(css(".group select")) == 4
  tab.type("Second verse", "4 beats")
  for (title, choices, size) in [
    ("Harvest Fair", 3, 40), ("Village Green", 2, 20), ("Schoolyard", 1, 10),
  ] {
    go_to_yard(tab, title)
    expect tab.count(css(".group select")) == choices
    expect tab.texts(css(".group-size")) == ["{size} rhymes"]
  }

  tab.type("Verse", "4 beats")
  tab.type("Verse", "Any")
  tab.click("Cross out group")
  expect open_count(tab) == 0
}

test "Undo goes back one change at a time, past rings, guesses and presses that changed nothing" {
  tab = open_tab("/?yard=school&secret=1")
  tab.click("3 beats, open")
  play_ring(tab)
  click_each(tab, ["Cross out group", "Cross out group", "5 beats", "4 beats, crossed out"])

  for left_open in [0, 9, 10] {
    tab.click("Undo")
    expect open_count(tab) == left_open
  }

  expect tab.is_disabled("Undo") and tab.is_visible("5 beats, open, your guess")
}

test "Undo's history ends at a change of yard or secret" {
  tab = open_tab("/?yard=school&secret=1")
  tab.click("3 beats, open")
  go_to_yard(tab, "Village Green")
  expect tab.is_disabled("Undo")
  go_to_yard(tab, "Schoolyard")
  expect tab.is_disabled("Undo") and open_count(tab) == 9

  // The new secret's slate looks just like this one.
  tab.click("3 beats, crossed out")
  tab.click("New secret")
  expect tab.is_disabled("Undo")
}

test "another tab follows a mark, which ends its Undo history, though a guess doesn't" {
  (one, two) = (open_tab("/?yard=school&secret=1"), open_tab("/?yard=school&secret=1"))
  one.click("3 beats, open")
  expect open_count(two) == 9 and two.is_disabled("Undo")
  two.click("5 beats")
  expect one.is_enabled("Undo")
  two.click("4 beats, open")
  two.click("Undo")
  expect open_count(one) == 9 and one.is_disabled("Undo")
}

test "a tab that missed a mark has its own change dropped, and is told" {
  (stale, other) = apart("/?yard=school&secret=1")
  stale.click("9 beats, open")
  other.click("3 beats, open")
  miss_save(stale, other)
  stale.click(each("4 beats, open", "Cross out group", "Reopen group", "Undo"))
  expect stale.is_visible(dropped) and stale.is_disabled("Undo")
  expect stale.texts(css(".crossed-out")) == ["3"]
}

test "an Undo that's dropped for a missed guess can be tried again" {
  (stale, other) = apart("/?yard=school&secret=1")
  for tab in [stale, other] { tab.click("3 beats, open") }
  other.click("5 beats")
  miss_save(stale, other)
  stale.click("Undo")
  expect stale.is_visible(dropped) and open_count(stale) == 9
  stale.click("Undo")
  expect open_count(stale) == 10
}
