import test_tabs { css, open_blank_tab, open_tab }
import ./helpers { open_count, play_ring }
import ./yard { Yard }

with test_tabs

test "the slate names each of the yard's rhymes once, and they start open" {
  set_time_limit(120s)
  (yard, size) = each((Yard.school, 10), (Yard.green, 20), (Yard.fair, 40), (Yard.night, 400))
  tab = open_tab("/?yard={yard.name}&secret=5")
  expect tab.texts(css(".open-count")) == ["{size} of {size} open"] and open_count(tab) == size
  for rhyme in yard.theories() {
    expect tab.count(css(".rhyme[aria-label='{rhyme.description()}, open']")) == 1
  }
}

test "a rhyme is crossed out and reopened, and each yard's marks are saved" {
  tab = open_tab("/?yard=fair&secret=2")
  tab.click("8 beats, reversing, open")
  tab.click("3 beats, open")
  tab.click("3 beats, crossed out")
  tab.click(css(".yard", text: "Village Green"))
  expect open_count(tab) == 20
  tab.reload()
  tab.click(css(".yard", text: "Harvest Fair"))
  expect open_count(tab) == 39 and tab.is_visible("8 beats, reversing, crossed out")

  tab.click("Share")
  link = tab.copied() else panic("nothing was copied")
  expect open_count(open_tab("/?{link.cut('?').1 else ""}", browser: "friend")) == 40
}

test "a wrong mark isn't refused, and doesn't change what could be the secret" {
  tab = open_tab("/?yard=school&secret=1")
  play_ring(tab)
  tab.click("10 beats, open")
  expect open_count(tab) == 9 and tab.is_visible("Only one rhyme fits now.")
  expect tab.count(css(".toast")) == 0
}

test "any rhyme becomes the guess, crossed out or not, and keeps its mark" {
  tab = open_tab("/?yard=night&secret=5")
  tab.click("8 then 12 beats, skipping hats, open")
  tab.click("Tap to guess")
  tab.click("8 then 12 beats, skipping hats, crossed out")
  expect tab.is_visible("8 then 12 beats, skipping hats, crossed out, your guess")
  expect tab.texts(css(`.lengths [aria-pressed="true"]`)) == ["8", "12"]
  expect tab.is_checked("Hats are skipped") and not tab.is_checked("The ring reverses")

  tab.click("7 beats, reversing, open")
  expect tab.texts(css(`.lengths [aria-pressed="true"]`)) == ["7"] and open_count(tab) == 399
  expect not tab.is_checked("Hats are skipped") and tab.is_checked("The ring reverses")
}

test "the keyboard reaches any rhyme, and one Tab gets past them all" {
  tab = open_tab("/?yard=night&secret=5")
  tab.focus("Tap to guess")
  tab.press("tab")
  expect tab.is_focused("3 beats, open")
  for key in ["pagedown", "down", "end", "left", "enter"] { tab.press(key) }
  expect tab.is_focused("4 then 11 beats, skipping hats, crossed out")
  for key in ["ctrl+end", "right", "down", "space"] { tab.press(key) }
  expect tab.is_focused("12 beats, skipping hats, reversing, crossed out")

  tab.press("shift+tab")
  expect tab.is_focused("Tap to guess")
  tab.press("tab")
  expect tab.is_focused("12 beats, skipping hats, reversing, crossed out")
  expect tab.count(css(`.rhyme:not([tabindex="-1"])`)) == 1
}

test "on a phone, every rhyme is big enough to tap, and nothing scrolls sideways" {
  tab = open_blank_tab()
  tab.add_touch_screen()
  tab.resize(390, 800)
  tab.visit("/?yard=night&secret=5")
  boxes = tab.bounding_boxes(css(".rhyme"))
  expect boxes.size == 400 and boxes.all(box => box.width >= 24.0 and box.height >= 24.0)
  expect not tab.overflows_horizontally(css("html"))
  tab.tap("12 then 11 beats, skipping hats, reversing, open")
  expect tab.is_visible("12 then 11 beats, skipping hats, reversing, crossed out")
}
