// These measure the picture in Chromium, since the style sheet does the placing.
import test_tabs { BoundingBox, BrowserTab, css, open_tab }
import ./helpers { joined }

with test_tabs

// Returns the positions of each two boxes that overlap.
fn overlaps(boxes: [BoundingBox]) -> List<(Int, Int)> {
  var pairs = List<(Int, Int)>()
  for later, box in boxes {
    for earlier in 0..later {
      if box.overlaps(boxes[earlier]) { pairs.push((earlier, later)) }
    }
  }

  pairs
}

test "in a ring of 36 that's nearly all hats, no child covers another" {
  set_time_limit(120s)
  tab = joined("/?yard=night&secret=5", ["3 beats"])
  for pixels in [1280, 390] {
    tab.resize(pixels, 800)
    children = tab.bounding_boxes(css(".figure"))
    expect children.size == 36 and overlaps(children) == []
  }
}

// Makes each of these children as tall as the tallest, so that it doesn't matter who wears a hat.
fn rooms(tab: BrowserTab, selector: Str) -> List<BoundingBox> {
  if tab.count(css(selector)) == 0 { return [] }
  boxes = tab.bounding_boxes(css(selector))
  var tallest = 0.0
  for box in boxes { tallest = max(tallest, box.height) }
  boxes.map(box => BoundingBox { ..box, y: box.y + box.height - tallest, height: tallest })
}

fn expect_all_in_view(tab: BrowserTab, size: Int) {
  children = rooms(tab, ".figure:not(.pose-sitting)") + rooms(tab, ".pose-sitting")
  expect children.size == size and overlaps(children + tab.bounding_boxes(css("g.keeper"))) == []
  stage = tab.bounding_box(css("#stage"))
  for child in children {
    expect stage.x <= child.x and child.x + child.width <= stage.x + stage.width
    expect child.y + child.height <= stage.y + stage.height
  }
}

// After the opening ring, the Schoolyard's secrets 0 to 12 have final rings of 24 to 36.
test "at every size, nobody is covered while waiting, during the count or at its end" {
  set_time_limit(120s)
  size = each(24..=36)
  tab = joined("/?yard=school&secret={size - 24}", ["3 beats"])
  tab.set_reduced_motion(true)
  expect_all_in_view(tab, size)

  // A tap on a child mustn't pick their neighbor.
  expect overlaps(tab.bounding_boxes(css(".player"))) == []

  tab.click("Rehearse it")
  for moment in [1, size, 2 * size, 3 * size] {
    tab.type("Moment in the count", "{moment}")
    expect_all_in_view(tab, size)
  }

  tab.click("To the end")
  expect_all_in_view(tab, size)
}
