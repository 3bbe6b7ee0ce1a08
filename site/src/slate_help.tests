import test_tabs { BrowserTab, css, open_tab, wait }
import ./helpers {
  apart, arrange, click_each, dropped, go_to_yard, is_helped, key, miss_save, open_count, play_ring,
}

with test_tabs

fn numbers(tab: BrowserTab) -> List<Text> { tab.texts(css(".checked strong")) }

fn check(tab: BrowserTab) -> List<Text> {
  tab.click("Check my slate")
  numbers(tab)
}

const kinds_of_help = ["Check my slate", "Mark it for me", "Suggest a ring"]

test "a check gives two numbers, and marking for me leaves what fits, as one change" {
  tab = open_tab("/?yard=night&secret=5")
  play_ring(tab)
  expect open_count(tab) == 400
  tab.type("Second verse", "12 beats")
  tab.click("Cross out group")
  expect open_count(tab) == 360 and not is_helped(tab)
  tab.click("Check my slate")
  expect tab.texts(css(".checked p"))
    == ["Open, but ruled out by your rings: 302", "Crossed out, but still fitting: 7"]

  tab.click("Mark it for me")
  expect open_count(tab) == 65 and tab.is_visible("8 then 12 beats, skipping hats, open")
  expect numbers(tab).is_empty() and check(tab) == ["0", "0"]
  tab.click("Undo")
  expect open_count(tab) == 360 and numbers(tab).is_empty() and is_helped(tab)

  tab.reload()
  expect is_helped(tab)
  tab.visit("/?yard=night&secret=5")
  expect is_helped(tab) and open_count(tab) == 360
  tab.click("New secret")
  tab.click("Give it up")
  expect open_count(tab) == 400 and not is_helped(tab)
}

test "help doesn't count a ring while it's being shown for the first time" {
  tab = open_tab("/?yard=fair&secret=2")
  play_ring(tab)
  tab.click("Mark it for me")
  expect open_count(tab) == 2
  expect tab.is_visible("3 beats, reversing, open") and tab.is_visible("8 beats, open")
  arrange(tab, ["Ada", "Ben", "Cleo"])
  expect tab.texts(css(".forecast li"))
    == ["First catch 2, last left 3: 8 beats", "First catch 3, last left 1: 3 beats, reversing"]

  tab.click("Play this ring")
  for _ in 0..3 {
    tab.click("Mark it for me")
    expect open_count(tab) == 2 and check(tab) == ["0", "0"]
    wait(2100ms)
  }

  expect numbers(tab).is_empty() and check(tab) == ["1", "0"]
  tab.click("Watch again")
  expect check(tab) == ["1", "0"]
  click_each(tab, ["3 beats, reversing, open", "8 beats, open"])
  expect tab.texts(css(".forecast")) == ["Forecast: no rhyme is open on your slate."]
}

test "a check's numbers outlast a guess, but go for good at a mark or in another game" {
  tab = open_tab("/?yard=school&secret=1")
  expect check(tab) == ["0", "0"]
  tab.click("5 beats")
  expect numbers(tab) == ["0", "0"]
  match each("mark", "other tab", "yard", "secret") {
    "mark" => click_each(tab, ["3 beats, open", "Undo"])
    "other tab" => open_tab("/").click("3 beats, open")
    "yard" => for title in ["Harvest Fair", "Schoolyard"] { go_to_yard(tab, title) }
    else => tab.click("New secret")
  }

  expect numbers(tab).is_empty()
}

test "each kind of help makes just that game helped, and its secret starts unhelped again" {
  tab = open_tab("/?yard=school&secret=1")
  tab.click(kinds_of_help[each(0..3)])
  tab.reload()
  expect is_helped(tab) and not is_helped(open_tab("/?yard=school&secret=1", browser: "friend"))
  go_to_yard(tab, "Harvest Fair")
  expect not is_helped(tab)
  tab.visit("/?yard=school&secret=2")
  tab.visit("/?yard=school&secret=1")
  expect not is_helped(tab)
}

test "marks, Undo, rings, guesses and rehearsals are free" {
  tab = open_tab("/?yard=school&secret=1")
  play_ring(tab)
  click_each(tab, ["3 beats, open", "Undo", "5 beats", "Rehearse it", "Done"])
  tab.reload()
  expect not is_helped(tab)
}

test "a tab that missed a mark gets no help, and doesn't pay for any" {
  (stale, other) = apart("/?yard=school&secret=1")
  other.click("3 beats, open")
  miss_save(stale, other)
  ring = stale.texts(css("#stage .bib"))
  stale.click(kinds_of_help[each(0..3)])
  expect stale.is_visible(dropped) and stale.texts(css(".crossed-out")) == ["3"]
  expect numbers(stale).is_empty() and stale.texts(css("#stage .bib")) == ring
  expect not is_helped(stale) and stale.stored(:local, key) == other.stored(:local, key)
}

test "a tab that missed help can't save over it" {
  (stale, other) = apart("/?yard=school&secret=1")
  other.click("Suggest a ring")
  miss_save(stale, other)
  stale.click("3 beats, open")
  expect stale.is_visible(dropped) and is_helped(stale)
}

test "a tab that missed only a change of yard is shown the check that it pays for" {
  (stale, other) = apart("/?yard=school&secret=1")
  go_to_yard(other, "Harvest Fair")
  miss_save(stale, other)
  expect check(stale) == ["0", "0"] and is_helped(stale)
}

test "the rhymes stay where they are as a check's numbers come and go" {
  tab = open_tab("/?yard=school&secret=1")
  tab.resize(each(360, 1280), 800)
  height = tab.bounding_box(css(".slate")).height
  for label in ["Check my slate", "3 beats, open"] {
    tab.click(label)
    expect tab.bounding_box(css(".slate")).height == height
  }
}
