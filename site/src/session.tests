import test_tabs { BrowserTab, css, open_blank_tab }

with test_tabs

const key = "counting-out-secret"

// The first release saved this, before a save was held to the rules. Only the spacing is new.
const first_release = """
  \{"yard":"green","visits":[
    \{"game":\{"yard":"school","number":5,"rings":[\{"hats":[false,false,true,false,false]}],
      "phase":\{"over":\{"named":\{"first":5,"second":5,"skips_hats":false,"reverses":false},
      "place":2}}},
      "guess":\{"first":5,"skips_hats":false,"reverses":false},"stars":2,"earlier_stars":0},
    \{"game":\{"yard":"night","number":5,"rings":[\{"hats":[false,false,true,false,false]}],
      "phase":\{"over":\{"named":\{"first":8,"second":12,"skips_hats":true,"reverses":false},
      "place":28}}},
      "guess":\{"first":8,"second":12,"skips_hats":true,"reverses":false},
      "stars":1,"earlier_stars":0},
    \{"game":\{"yard":"green","number":5,"rings":[\{"hats":[false,false,true,false,false]}],
      "phase":"trying_rings"},
      "guess":\{"first":4,"skips_hats":false,"reverses":false},"stars":0,"earlier_stars":0}]}
  """

fn opened_with(save: Str) -> BrowserTab {
  tab = open_blank_tab()
  tab.store(:local, key, save)
  tab.visit("/")
  tab
}

fn yard_labels(tab: BrowserTab) -> List<Text> {
  List.filled_by(
    4,
    i => tab.attribute(css("[role=tab]:nth-of-type({i + 1}) .yard-stars"), "aria-label") else "",
  )
}

test "a save from the first release still loads" {
  tab = opened_with(first_release)
  expect yard_labels(tab) == ["2 of 3 stars", "0 of 3 stars", "0 of 3 stars", "1 of 3 stars"]
  expect tab.texts(css(".seen")) == ["Caught first: 1. Last left: 4."]
  tab.click(css(".yard", text: "Lantern Night"))
  expect tab.count(css(".standing, .seated:has(.figure)")) == 29
}

test "a save that breaks a rule of play is set aside, and the game starts afresh" {
  (good, bad) = each(
    (`"stars":2`, `"stars":99`),
    (`"stars":2`, `"stars":3`),
    (`"stars":0`, `"stars":1`),
    (`"earlier_stars":0`, `"earlier_stars":4`),
    (`"earlier_stars":0`, `"earlier_stars":-1`),
    (`"place":28`, `"place":29`),
    (`{"first":4,`, `{"first":4,"second":5,`),
    (`"guess":{"first":5,"skips_hats":false`, `"guess":{"first":5,"skips_hats":true`),
    (`"yard":"green","number"`, `"yard":"school","number"`),
  )

  damaged = first_release.replace(good, bad)
  tab = opened_with(damaged)
  expect yard_labels(tab).all(label => label == "0 of 3 stars")
  tab.click("Play this ring")
  tab.click("Skip")
  expect tab.is_visible("1 ring left") and tab.stored(:local, "{key}.unread") == damaged
}
