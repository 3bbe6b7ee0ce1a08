// These measure the picture in Chromium, since the style sheet does the placing.
import test_tabs { BoundingBox, BrowserTab, css, open_tab }

with test_tabs

fn joined(address: Str) -> BrowserTab {
  tab = open_tab(address)
  for label in ["Play this ring", "Skip", "3 beats", "Join the big game"] { tab.click(label) }
  tab
}

// Returns the positions of each two boxes that overlap.
fn overlaps(boxes: [BoundingBox]) -> List<(Int, Int)> {
  var pairs = List<(Int, Int)>()
  for later, box in boxes {
    for earlier in 0..later {
      if box.overlaps(boxes[earlier]) { pairs.push((earlier, later)) }
    }
  }

  pairs
}

test "in a ring of 36 that's nearly all hats, no child covers another" {
  set_time_limit(120s)
  tab = joined("/?yard=night&secret=5")
  for pixels in [1280, 390] {
    tab.resize(pixels, 800)
    children = tab.bounding_boxes(css(".figure"))
    expect children.size == 36 and overlaps(children) == []
  }
}
