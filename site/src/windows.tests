// What's in sight in windows of every shape, from 320 pixels each way. These need Chromium's
// layout.
import test_tabs { BoundingBox, BrowserTab, css, open_blank_tab, wait }
import ./helpers { answer_at, click_each, guess_and_join, leave_twelve_open, play_ring }

with test_tabs

data Screen { tab: BrowserTab, width: Int, height: Int }

fn opened(yard: Str, size: (Int, Int)) -> Screen {
  tab = open_blank_tab()
  tab.resize(size.0, size.1)
  tab.visit("/?yard={yard}&secret=5")
  Screen { tab, width: size.0, height: size.1 }
}

// A scroll moves by whole pixels, so an edge may be out by a part of one.
fn Screen.holds(self, box: BoundingBox) -> Bool {
  box.x > -1.0
    and box.y > -1.0
    and box.x + box.width < F64(@width + 1)
    and box.y + box.height < F64(@height + 1)
}

fn Screen.expect_ring_in_sight(self) {
  for box in @tab.bounding_boxes(css(".arch, g.keeper, #stage .figure")) { expect @holds(box) }
  expect not @tab.overflows_horizontally(css("html"))
}

fn Screen.watch_ring(self) {
  @tab.click("Play this ring")
  @expect_ring_in_sight()
  wait(2s)
  expect @tab.is_visible("Dev, in place 5, is caught first.")
  @expect_ring_in_sight()
  wait(3s)
  expect @tab.is_visible("Gus, in place 3, is the last one left.")
  @expect_ring_in_sight()
  wait(2s)
}

fn Screen.watch_all_three(self) {
  @watch_ring()
  click_each(@tab, ["8 beats", "12 beats in the second verse", "Hats are skipped", "Rehearse it"])

  @expect_ring_in_sight()
  wait(4s)
  @expect_ring_in_sight()

  @tab.click("Join the big game")
  @expect_ring_in_sight()
  answer_at(@tab, 18, "8 then 12 beats, skipping hats")
  expect @tab.is_visible("36 still standing")
  @expect_ring_in_sight()
  wait(4s)
  @expect_ring_in_sight()
}

test "in a short window, a ring, a rehearsal and the big game all play in sight" {
  set_time_limit(120s)
  opened("night", each((683, 650), (800, 600), (844, 390), (667, 375), (915, 412)))
    .watch_all_three()
}

// These have the smallest phones, and those on each side of a change in the layout.
const widths = [320, 568, 639, 640, 896, 897, 1280, 1920]
const heights = [320, 480, 481, 590, 800]

fn Screen.with_height(self, height: Int) -> Screen {
  @tab.resize(@width, height)
  Screen { ..self, height }
}

// The player has been working far down the slate.
fn Screen.start_from_the_slate(self, button: Str) {
  @tab.focus("3 beats, reversing, crossed out")
  @tab.click(button)
  @expect_ring_in_sight()
  wait(2s)
  @expect_ring_in_sight()
}

test "in every shape of window, each way of starting a count brings it into sight" {
  set_time_limit(120s)
  first = opened("night", (widths[each(0..widths.size)], 800))
  tab = first.tab
  leave_twelve_open(tab)
  play_ring(tab)
  tab.click("3 beats")
  for height in heights {
    screen = first.with_height(height)
    screen.start_from_the_slate("Watch again")
    screen.start_from_the_slate("Rehearse ring 1")
    tab.click("To the end")
    screen.start_from_the_slate("Play")
    tab.click("Done")
  }

  tab.click("Join the big game")
  answer_at(tab, 18, "3 beats")
  for height in heights {
    tab.click("Done")
    first.with_height(height).start_from_the_slate("Watch again")
  }
}

test "the picture keeps its size at 1280 by 800 and at 390 by 800" {
  (width, picture) = each((1280, 687.0), (390, 369.0))
  expect opened("night", (width, 800)).tab.bounding_box(css("#stage")).width.round() == picture
}

test "the picture's width follows the window, and the bench is beside it only on a phone's side" {
  set_time_limit(120s)
  (size, width, is_beside) = each(
    ((1920, 1080), 818.0, false),
    ((768, 1024), 747.0, false),
    ((683, 650), 639.0, false),
    ((1280, 590), 496.0, false),
    ((320, 320), 299.0, false),
    ((915, 412), 470.0, true),
    ((667, 375), 342.0, true),
  )

  tab = opened("night", size).tab
  (picture, bench) = (tab.bounding_box(css("#stage")), tab.bounding_box(css(".bench")))
  expect picture.width.round() == width
  expect (bench.x >= picture.x + picture.width) == is_beside
  expect (bench.y >= picture.y + picture.height) == not is_beside
}

fn Screen.scroll(self, pixels: F64) { @tab.scroll_by(css("html"), 0.0, pixels) }

// Scrolls as far as should show this part, but no more than 300 pixels.
fn Screen.expect_in_reach(self, part: Str) {
  box = @tab.bounding_box(css(part))
  below = box.y + box.height - F64(@height)
  if below > 0.0 { @scroll(min(below.ceil(), 300.0)) }
  expect @holds(@tab.bounding_box(css(part)))
}

test "on a large phone on its side, the bench, Skip and the big game's controls are in reach" {
  set_time_limit(120s)
  screen = opened(each("night", "fair", "green", "school"), (915, 412))
  tab = screen.tab
  screen.expect_in_reach(".bench")
  click_each(tab, ["Elsa", "Play this ring"])
  expect tab.count(css(".standing")) == 6
  screen.expect_in_reach("#skip")
  tab.click("Skip")
  guess_and_join(tab, ["5 beats"])
  screen.expect_in_reach(".place select")
  screen.expect_in_reach(".place + button")
}

test "at 1280 by 590, the forecast's numbers are in reach" {
  opened("night", (1280, 590)).expect_in_reach(".forecast p")
}

// Tries the top of the page, and two places that are so far down that the picture shows only if it
// sticks to the window.
fn Screen.expect_in_reach_of_the_ring(self, part: Str) {
  @scroll(-10_000.0)
  @expect_in_reach(part)
  for pixels in [400.0, 800.0] {
    @scroll(pixels)
    picture = @tab.bounding_box(css(".picture"))
    if picture.y + picture.height / 2.0 > 0.0 { @expect_in_reach(part) }
  }
}

fn Screen.expect_at_each_height(self, parts: [Str]) {
  for height in heights {
    screen = @with_height(height)
    for part in parts { screen.expect_in_reach_of_the_ring(part) }
    panel = @tab.bounding_box(css(".controls"))
    for box in @tab.bounding_boxes(css(".controls :is(button, select, input, p)")) {
      expect panel.x <= box.x and box.x + box.width <= panel.x + panel.width
    }

    expect not @tab.overflows_horizontally(css("html"))
  }
}

test "in every shape of window, whatever controls the ring has are a short scroll from it" {
  set_time_limit(120s)
  screen = opened("night", (widths[each(0..widths.size)], 800))
  tab = screen.tab
  screen.expect_at_each_height([".controls", ".forecast p"])
  leave_twelve_open(tab)
  screen.expect_at_each_height([".forecast p"])
  tab.click("Play this ring")
  screen.expect_at_each_height(["#skip", ".forecast p"])

  // This guess has the longest name, which makes the controls as tall as they get.
  tab.click("Skip")
  guess_and_join(tab, [
    "10 beats",
    "12 beats in the second verse",
    "Hats are skipped",
    "The ring reverses",
  ])

  screen.expect_at_each_height([".controls"])
  tab.click("Rehearse it")
  screen.expect_at_each_height([".controls"])
}
