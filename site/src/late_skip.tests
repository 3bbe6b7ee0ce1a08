// A ring ends by itself just before the player presses Skip. These need Chromium's layout.
import test_tabs { BrowserTab, css, open_tab, wait }
import ./helpers { is_helped }

with test_tabs

const ring_time = 6s

// Presses whatever is at this point of the window.
fn press_at(tab: BrowserTab, x: F64, y: F64) {
  page = tab.bounding_box(css("html"))
  tab.point_at(css("html"), x - page.x, y - page.y)
  tab.pointer_down()
  tab.pointer_up()
}

test "a click near Skip's top edge, just after the ring ends, isn't a request for help" {
  tab = open_tab("/?yard=night&secret=5")
  tab.click("Play this ring")
  skip = tab.bounding_box("Skip")
  wait(ring_time + 100ms)
  press_at(tab, skip.x + skip.width / 2.0, skip.y + 4.0)
  expect not is_helped(tab)
}
