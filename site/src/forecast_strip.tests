import test_tabs { BrowserTab, css, open_tab }
import ./helpers { arrange, click_each, guess_and_join, leave_twelve_open, open_count, play_ring }

with test_tabs

fn summary(tab: BrowserTab) -> Text { tab.texts(css(".forecast p")).join("") }

fn giving(outcomes: Int, commonest: Int) -> Text {
  "Forecast: your open rhymes give {outcomes} outcomes, with {commonest} in the commonest."
}

test "the forecast follows the slate" {
  tab = open_tab("/?yard=night&secret=5")
  expect summary(tab) == giving(20, 70) and tab.count(css(".forecast li")) == 0
  tab.type("Hats", "Not skipped")
  tab.click("Cross out group")
  expect summary(tab) == giving(4, 60)
}

test "the forecast follows the ring, and lists its outcomes by first catch and then last child" {
  tab = open_tab("/?yard=school&secret=1")
  arrange(tab, ["Ada", "Ben", "Cleo"])
  expect summary(tab) == giving(6, 2)
  expect tab.texts(css(".forecast li")) == [
    "First catch 1, last left 2: 4 beats; 10 beats",
    "First catch 1, last left 3: 7 beats",
    "First catch 2, last left 1: 5 beats; 11 beats",
    "First catch 2, last left 3: 8 beats",
    "First catch 3, last left 1: 6 beats; 12 beats",
    "First catch 3, last left 2: 3 beats; 9 beats",
  ]
}

test "the forecast has its list with twelve rhymes open, and not with thirteen" {
  tab = open_tab("/?yard=green&secret=1")
  for beats in 3..=9 { tab.click("{beats} beats, open") }
  expect open_count(tab) == 13 and tab.count(css(".forecast li")) == 0
  tab.click("10 beats, open")
  expect tab.texts(css(".forecast li")).sum(row => row.split(';').list().size) == 12
}

test "the forecast says when there are too few children or no open rhymes, and the big game has none" {
  tab = open_tab("/?yard=school&secret=1")
  play_ring(tab)
  arrange(tab, ["Ada", "Ben"])
  expect tab.texts(css(".forecast")) == ["Forecast: there are too few children in the ring."]
  tab.click("Cleo")
  tab.click("Cross out group")
  expect tab.texts(css(".forecast")) == ["Forecast: no rhyme is open on your slate."]
  guess_and_join(tab, ["5 beats"])
  expect tab.count(css(".forecast")) == 0
}

test "one open rhyme gives one outcome, and a rehearsal has no forecast" {
  tab = open_tab("/?yard=school&secret=1")
  play_ring(tab)
  tab.click("Mark it for me")
  expect summary(tab) == "Forecast: your open rhymes give 1 outcome, with 1 in the commonest."
  expect tab.texts(css(".forecast li")) == ["First catch 5, last left 4: 10 beats"]
  tab.click("10 beats")
  tab.click("Rehearse it")
  expect tab.is_visible("A rehearsal of 10 beats") and tab.count(css(".forecast")) == 0
}

test "the forecast follows a child who's being dragged" {
  tab = open_tab("/?yard=green&secret=1")
  tab.type("Hats", "Not skipped")
  tab.click("Cross out group")
  before = tab.texts(css(".forecast li"))
  tab.hover("Gus in a hat, place 3")
  tab.pointer_down()
  tab.hover("Ada, place 1")
  expect before.all(row => row.contains("last left 3"))
  expect tab.texts(css(".forecast li"))[0].starts_with("First catch 2, last left 1")
  tab.press("escape")
  expect tab.texts(css(".forecast li")) == before
}

test "at 1280 by 800, the ring, the bench and the forecast's numbers are all in the window" {
  tab = open_tab("/?yard={each("school", "night")}&secret=5")
  tab.resize(1280, 800)
  for part in ["#stage", ".bench", ".forecast p"] {
    box = tab.bounding_box(css(part))
    expect box.y >= 0.0 and box.y + box.height <= 800.0
  }
}

test "the forecast's long list can be seen whole beside Lantern Night's slate" {
  tab = open_tab("/?yard=night&secret=5")
  tab.resize(1280, 800)
  leave_twelve_open(tab)
  click_each(tab, ["Elsa", "Femi", "Hana in a hat", "Iris in a hat"])
  tab.focus("3 beats, reversing, crossed out")
  list = tab.bounding_box(css(".forecast ul"))
  expect tab.count(css(".forecast li")) >= 10 and list.y + list.height <= 800.0
}
