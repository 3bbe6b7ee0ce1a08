import test_tabs { BrowserTab, css, open_blank_tab, open_tab, wait }
import ./helpers {
  answer_at, arrange, click_each, friend_at, go_to_yard, guess_and_join, is_helped, key, open_count,
  play_ring, ring_repeating, ring_shown, shared_link,
}
import ./yard { Yard }

with test_tabs

test "the slate names each of the yard's rhymes once, and they start open" {
  set_time_limit(120s)
  (yard, size) = each((Yard.school, 10), (Yard.green, 20), (Yard.fair, 40), (Yard.night, 400))
  tab = open_tab("/?yard={yard.name}&secret=5")
  expect tab.texts(css(".open-count")) == ["{size} of {size} open"] and open_count(tab) == size
  for rhyme in yard.theories() {
    expect tab.count(css(".rhyme[aria-label='{rhyme.description()}, open']")) == 1
  }
}

test "a rhyme is crossed out and reopened, and each yard's marks are saved" {
  tab = open_tab("/?yard=fair&secret=2")
  tab.click("8 beats, reversing, open")
  tab.click("3 beats, open")
  tab.click("3 beats, crossed out")
  go_to_yard(tab, "Village Green")
  expect open_count(tab) == 20
  tab.reload()
  go_to_yard(tab, "Harvest Fair")
  expect open_count(tab) == 39 and tab.is_visible("8 beats, reversing, crossed out")

  expect open_count(friend_at(shared_link(tab))) == 40
}

test "a wrong mark isn't refused, and doesn't change what could be the secret" {
  tab = open_tab("/?yard=school&secret=1")
  play_ring(tab)
  tab.click("10 beats, open")
  expect open_count(tab) == 9 and tab.is_visible("Only one rhyme fits now.")
  expect tab.count(css(".toast")) == 0
}

test "any rhyme becomes the guess, crossed out or not, and keeps its mark" {
  tab = open_tab("/?yard=night&secret=5")
  tab.click("8 then 12 beats, skipping hats, open")
  tab.click("Tap to guess")
  tab.click("8 then 12 beats, skipping hats, crossed out")
  expect tab.is_visible("8 then 12 beats, skipping hats, crossed out, your guess")
  expect tab.texts(css(`.lengths [aria-pressed="true"]`)) == ["8", "12"]
  expect tab.is_checked("Hats are skipped") and not tab.is_checked("The ring reverses")

  tab.click("7 beats, reversing, open")
  expect tab.texts(css(`.lengths [aria-pressed="true"]`)) == ["7"] and open_count(tab) == 399
  expect not tab.is_checked("Hats are skipped") and tab.is_checked("The ring reverses")
}

test "the keyboard reaches any rhyme, and one Tab gets past them all" {
  tab = open_tab("/?yard=night&secret=5")
  tab.focus("Tap to guess")
  tab.press("tab")
  expect tab.is_focused("3 beats, open")
  for name in ["pagedown", "down", "end", "left", "enter"] { tab.press(name) }
  expect tab.is_focused("4 then 11 beats, skipping hats, crossed out")
  for name in ["ctrl+end", "right", "down", "space"] { tab.press(name) }
  expect tab.is_focused("12 beats, skipping hats, reversing, crossed out")

  tab.press("shift+tab")
  expect tab.is_focused("Tap to guess")
  tab.press("tab")
  expect tab.is_focused("12 beats, skipping hats, reversing, crossed out")
  expect tab.count(css(`.rhyme:not([tabindex="-1"])`)) == 1
}

test "on a phone, every rhyme is big enough to tap, and nothing scrolls sideways" {
  tab = open_blank_tab()
  tab.add_touch_screen()
  tab.resize(390, 800)
  tab.visit("/?yard=night&secret=5")
  boxes = tab.bounding_boxes(css(".rhyme"))
  expect boxes.size == 400 and boxes.all(box => box.width >= 24.0 and box.height >= 24.0)
  expect not tab.overflows_horizontally(css("html"))
  tab.tap("12 then 11 beats, skipping hats, reversing, open")
  expect tab.is_visible("12 then 11 beats, skipping hats, reversing, crossed out")
}

fn fit_said(tab: BrowserTab) -> Text { tab.texts(css(".guess-fit")).join("") }

test "the slate checks a guess against just the rings that have been seen" {
  tab = open_tab("/?yard=night&secret=5")
  tab.click("8 beats")
  tab.click("Play this ring")
  wait(2s)
  expect fit_said(tab) == ""
  tab.click("Skip")
  expect fit_said(tab) == "Your guess fits 0 of 1 ring."

  arrange(tab, ["Ada", "Ben", "Cleo"])
  tab.click("Play this ring")
  wait(2s)
  expect fit_said(tab) == "Your guess fits 0 of 1 ring."
  tab.click("8 beats")
  expect fit_said(tab) == ""
}

test "a guess from far down the slate is checked in sight, for free, and nothing moves" {
  set_time_limit(120s)
  tab = open_tab("/?yard=night&secret=5")
  tab.resize(each(1280, 390), 800)
  play_ring(tab)
  arrange(tab, ["Ada", "Ben", "Cleo"])
  play_ring(tab)
  expect tab.texts(css(".seen"))[1] == "Caught first: 2. Last left: 3."
  tab.click("Tap to guess")
  bar_height = tab.bounding_box(css(".slate .bar")).height
  for (rhyme, fitted) in [
    ("4 then 6 beats, skipping hats, reversing", 1),
    ("8 then 12 beats, skipping hats", 2),
  ] {
    tab.click("{rhyme}, open")
    expect fit_said(tab) == "Your guess fits {fitted} of 2 rings."
    (said, tapped) = (tab.bounding_box(css(".guess-fit")), tab.bounding_box(css(".guessed")))
    expect 0.0 <= said.y and said.y + said.height <= tapped.y and tapped.y + tapped.height <= 800.5
    expect said.y == tab.bounding_box(css(".open-count")).y
    expect tab.bounding_box(css(".slate .bar")).height == bar_height
    expect tab.bounding_box(css(".clues")).y < 0.0
  }

  expect not is_helped(tab) and not tab.overflows_horizontally(css("html"))
}

const had_crossed_out = "You had crossed out the secret on your slate."

test "the answer fixes the slate, and the verdict says that the secret was crossed out" {
  tab = open_tab("/?yard=night&secret=5")
  play_ring(tab)
  tab.type("Hats", "Skipped")
  tab.click("Cross out group")
  guess_and_join(tab, [
    "Tap to guess",
    "8 then 12 beats, skipping hats, crossed out",
    "Tap to mark",
  ])

  expect ring_shown(tab) == ring_repeating("^^^^^^^^^^^.", 36)
  answer_at(tab, 18, "8 then 12 beats, skipping hats")
  expect tab.count(css(".secret, .found, [aria-label$='the secret']")) == 0
  expect not tab.is_visible(had_crossed_out)

  tab.click("To the end")
  expect tab.count(css(".verdict .earned")) == 2 and tab.count(css(".ribbon, .yard-ribbon")) == 0
  expect tab.is_visible(had_crossed_out) and tab.texts(css(".secret")) == ["8·12"]
  expect tab.is_visible("8 then 12 beats, skipping hats, crossed out, your guess, the secret")
  expect tab.texts(css(".found"))
    == ["The secret, 8 then 12 beats, skipping hats, is circled. You had crossed it out."]

  saved = tab.stored(:local, key)
  tab.press_in("3 beats, open", "enter")
  expect open_count(tab) == 200 and tab.stored(:local, key) == saved
  expect tab.count(css(".slate button:not([aria-disabled=true]), .slate select")) == 0
}

test "marks and Undo work in the big game, and a secret that was left open is pointed out too" {
  tab = open_tab("/?yard=school&secret=1")
  play_ring(tab)
  tab.click("10 beats, open")
  guess_and_join(tab, ["5 beats"])
  click_each(tab, ["Undo", "3 beats, open"])

  expect open_count(tab) == 9 and tab.count(css(".secret")) == 0
  answer_at(tab, 1, "5 beats")
  tab.click("Done")
  expect tab.is_visible("10 beats, open, the secret") and not tab.is_visible(had_crossed_out)
  expect tab.texts(css(".found")) == ["The secret, 10 beats, is circled. You had left it open."]
}
