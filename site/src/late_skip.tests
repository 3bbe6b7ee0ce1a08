// A ring ends by itself just before the player presses Skip. These need Chromium's layout.
import test_tabs { BoundingBox, BrowserTab, css, open_blank_tab, open_tab, wait }
import ./helpers { is_helped, key, play_ring }

with test_tabs

const ring_time = 6s

// Presses whatever is at this point of the window.
fn press_at(tab: BrowserTab, x: F64, y: F64) {
  page = tab.bounding_box(css("html"))
  tab.point_at(css("html"), x - page.x, y - page.y)
  tab.pointer_down()
  tab.pointer_up()
}

test "a click near Skip's top edge, just after the ring ends, isn't a request for help" {
  tab = open_tab("/?yard=night&secret=5")
  tab.click("Play this ring")
  skip = tab.bounding_box("Skip")
  wait(ring_time + 100ms)
  press_at(tab, skip.x + skip.width / 2.0, skip.y + 4.0)
  expect not is_helped(tab)
}

test "an Enter just after the ring ends plays it again, which costs nothing" {
  tab = open_tab("/?yard=school&secret=1")
  tab.click("Play this ring")
  wait(ring_time + 100ms)
  tab.press("enter")
  expect tab.is_visible("Eyes shut! The ring begins to walk…") and tab.is_visible("1 ring left")
  tab.click("Skip")
  expect tab.is_visible("1 ring left") and not is_helped(tab)
}

// Plays the opening ring to its end, and returns where Skip last was.
fn watch_to_the_end(tab: BrowserTab) -> BoundingBox {
  tab.click("Play this ring")
  wait(ring_time - 10ms)
  skip = tab.bounding_box("Skip")
  wait(10ms)
  expect not tab.is_visible("Skip")
  skip
}

fn expect_as_the_ring_left_it(tab: BrowserTab, save: Text?) {
  expect tab.stored(:local, key) == save and not is_helped(tab) and tab.is_visible("4 rings left")
  expect tab.texts(css(`.bench [aria-pressed="true"]`)) == ["Ada", "Ben", "Cleo", "Dev", "Gus"]
  expect tab.is_focused("Watch again")
}

test "for a second, a press anywhere that Skip was changes nothing, and then help works again" {
  set_time_limit(120s)
  (width, height) = each((1280, 800), (1024, 768), (768, 1024), (390, 800), (844, 390), (320, 568))
  tab = open_tab("/?yard=night&secret=5")
  tab.resize(width, height)
  skip = watch_to_the_end(tab)
  save = tab.stored(:local, key)
  for pause in [100ms, 800ms] {
    wait(pause)
    for x in [0.5, skip.width / 2.0, skip.width - 0.5] {
      for y in [0.5, skip.height / 2.0, skip.height - 0.5] { press_at(tab, skip.x + x, skip.y + y) }
    }

    expect_as_the_ring_left_it(tab, save)
  }

  wait(1100ms)
  tab.click("Suggest a ring")
  expect is_helped(tab)
}

test "a late press on Skip that outlasts the second changes nothing, by mouse or by finger" {
  set_time_limit(120s)
  tab = open_blank_tab()
  tab.add_touch_screen()
  tab.visit("/?yard=night&secret=5")
  skip = watch_to_the_end(tab)
  save = tab.stored(:local, key)
  (x, y) = (skip.x + skip.width / 2.0, skip.y + 4.0)
  is_finger = each(false, true)
  wait(950ms)
  tab.point_at(css("html"), x, y)
  if is_finger { tab.finger_down(css("html"), x, y) } else { tab.pointer_down() }
  wait(100ms)
  if is_finger { tab.finger_up() } else { tab.pointer_up() }
  expect_as_the_ring_left_it(tab, save)
}

test "when a ring ends by itself, the rest of the bench and the next ring's Skip work at once" {
  tab = open_tab("/?yard=night&secret=5")
  _ = watch_to_the_end(tab)
  tab.click("Elsa")
  play_ring(tab)
  tab.click("Suggest a ring")
  expect tab.is_visible("3 rings left") and is_helped(tab)
}
