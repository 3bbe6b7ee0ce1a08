// What's in sight in windows of every shape, from 320 pixels each way. These need Chromium's
// layout.
import test_tabs { BoundingBox, BrowserTab, css, open_blank_tab, wait }

with test_tabs

data Screen { tab: BrowserTab, width: Int, height: Int }

fn opened(yard: Str, size: (Int, Int)) -> Screen {
  tab = open_blank_tab()
  tab.resize(size.0, size.1)
  tab.visit("/?yard={yard}&secret=5")
  Screen { tab, width: size.0, height: size.1 }
}

// A scroll moves by whole pixels, so an edge may be out by a part of one.
fn Screen.holds(self, box: BoundingBox) -> Bool {
  box.x > -1.0
    and box.y > -1.0
    and box.x + box.width < F64(@width + 1)
    and box.y + box.height < F64(@height + 1)
}

fn Screen.expect_ring_in_sight(self) {
  for box in @tab.bounding_boxes(css(".arch, g.keeper, #stage .figure")) { expect @holds(box) }
  expect not @tab.overflows_horizontally(css("html"))
}

fn Screen.watch_ring(self) {
  @tab.click("Play this ring")
  @expect_ring_in_sight()
  wait(2s)
  expect @tab.is_visible("Dev, in place 5, is caught first.")
  @expect_ring_in_sight()
  wait(3s)
  expect @tab.is_visible("Gus, in place 3, is the last one left.")
  @expect_ring_in_sight()
  wait(2s)
}

fn Screen.watch_all_three(self) {
  @watch_ring()
  for label in ["8 beats", "12 beats in the second verse", "Hats are skipped", "Rehearse it"] {
    @tab.click(label)
  }

  @expect_ring_in_sight()
  wait(4s)
  @expect_ring_in_sight()

  @tab.click("Join the big game")
  @expect_ring_in_sight()
  @tab.type("Your place", "18")
  @tab.click("Play, naming 8 then 12 beats, skipping hats")
  expect @tab.is_visible("36 still standing")
  @expect_ring_in_sight()
  wait(4s)
  @expect_ring_in_sight()
}

test "in a short window, a ring, a rehearsal and the big game all play in sight" {
  set_time_limit(120s)
  opened("night", each((683, 650), (800, 600), (844, 390), (667, 375), (915, 412)))
    .watch_all_three()
}
