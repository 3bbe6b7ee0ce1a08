// What each release saved, oldest first, and what it opens with now.
import json
import test_tabs { BrowserTab, css, open_tab }
import ./clue { glimpse }
import ./game { Game }
import ./going_back { expect_helped_5 }
import ./helpers {
  answer_at, go_to_yard, guess_and_join, in_verdict, is_helped, key, on_tabs, open_count,
  opened_with, play_ring, ring_of, ring_repeating, ring_shown, shared_link, tens_on_the_slate,
  yard_labels,
}
import ./progress { go_back_in, open_secret_in, read_save }
import ./rhyme { Rhyme }
import ./yard { Yard }

with test_tabs

// 1. The first release, before a save was held to the rules. Only the spacing is new.
// session.tests damages this one in many ways.
pub const first_release = """
  \{"yard":"green","visits":[
    \{"game":\{"yard":"school","number":5,"rings":[\{"hats":[false,false,true,false,false]}],
      "phase":\{"over":\{"named":\{"first":5,"second":5,"skips_hats":false,"reverses":false},
      "place":2}}},
      "guess":\{"first":5,"skips_hats":false,"reverses":false},"stars":2,"earlier_stars":0},
    \{"game":\{"yard":"night","number":5,"rings":[\{"hats":[false,false,true,false,false]}],
      "phase":\{"over":\{"named":\{"first":8,"second":12,"skips_hats":true,"reverses":false},
      "place":28}}},
      "guess":\{"first":8,"second":12,"skips_hats":true,"reverses":false},
      "stars":1,"earlier_stars":0},
    \{"game":\{"yard":"green","number":5,"rings":[\{"hats":[false,false,true,false,false]}],
      "phase":"trying_rings"},
      "guess":\{"first":4,"skips_hats":false,"reverses":false},"stars":0,"earlier_stars":0}]}
  """

test "a save from the first release still loads" {
  tab = opened_with(first_release)
  expect yard_labels(tab) == ["2 of 3 stars", "0 of 3 stars", "0 of 3 stars", "1 of 3 stars"]
  expect tab.texts(css(".seen")) == ["Caught first: 1. Last left: 4."]
  go_to_yard(tab, "Lantern Night")
  expect tab.count(css(".standing, .seated:has(.figure)")) == 29
}

// 2. The release that chose the final ring from the 39 with few hats.
const joined_earlier = """
  \{"yard":"night","visits":[\{"game":\{"yard":"night","number":5,
    "rings":[\{"hats":[false,false,true,false,false]}],"phase":"choosing_place"},
    "guess":\{"first":12,"skips_hats":true,"reverses":false},"stars":0,"earlier_stars":0}]}
  """

const finished_earlier = """
  \{"yard":"night","visits":[\{"game":\{"yard":"night","number":5,
    "rings":[\{"hats":[false,false,true,false,false]}],
    "phase":\{"over":\{"named":\{"first":12,"second":12,"skips_hats":true,"reverses":false},
    "place":23}}},
    "guess":\{"first":12,"skips_hats":true,"reverses":false},"stars":1,"earlier_stars":0}]}
  """

fn expect_safe_at_24(tab: BrowserTab) {
  expect ring_shown(tab) == ring_repeating(".^", 29) and tab.count(css(".toast")) == 0
  expect tab.is_visible("You stood at 24, and outlasted 28 children.")
  expect tab.texts(css(".earned strong")) == ["Safe"] and yard_labels(tab)[3] == "1 of 3 stars"
}

test "a big game that an earlier release joined keeps its ring, and is played out in it" {
  tab = opened_with(joined_earlier)
  expect ring_shown(tab) == ring_repeating(".^", 29) and tab.count(css(".toast")) == 0
  answer_at(tab, 24, "12 beats, skipping hats")
  tab.click("To the end")
  tab.reload()
  expect_safe_at_24(tab)
}

test "a big game that an earlier release finished keeps its ring and its star" {
  expect_safe_at_24(opened_with(finished_earlier))
}

test "a game that an earlier release began, but didn't join, gets the new choice of ring" {
  tab = opened_with(joined_earlier.replace("choosing_place", "trying_rings"))
  expect tab.is_visible("4 rings left")
  tab.click("Join the big game")
  expect ring_shown(tab) == ring_repeating("^^^^^^^^^^^.", 36)
}

test "a game from an older save is still helped, and has its old big ring, when it comes back" {
  save = `{"visits":[{"game":{"yard":"night","number":5,"rings":[{"hats":[false,false,true,false,false]}],"phase":"choosing_place"}}]}`
  var progress = read_save(save) else panic("all was lost")
  open_secret_in(edit progress, :night, 6)
  progress = read_save(json.encode(progress)) else panic("all was lost")
  go_back_in(edit progress, :night)
  back = progress.visit_in(:night)
  expect back.is_helped() and back.game.big_ring() == ring_repeating(".^", 29)
}

// That release gave secrets 0 to 12 these sizes, and these gaps between hats.
const earlier_choices: List<(Yard, Text, Text)> = [
  (:school, "..^..", "24/3 25/3 26/3 27/3 28/3 29/3 30/3 31/3 32/3 33/3 34/3 35/3 36/3"),
  (:green, "^^^", "24/4 25/3 26/3 27/3 28/3 29/3 30/3 31/3 32/3 33/3 34/3 35/3 36/3"),
  (:fair, "...", "24/2 25/4 26/3 28/3 28/2 29/3 30/3 31/4 33/3 33/4 34/2 28/2 24/2"),
  (:night, "..^..", "33/2 29/3 35/2 34/2 31/2 29/2 30/3 32/3 35/2 34/3 30/3 30/3 29/2"),
  (:night, ".^.", "35/3 30/3 35/2 31/2 35/2 29/2 26/3 31/3 35/2 36/3 31/3 26/3 34/2"),
  (:night, ".^..^..^.", "36/3 26/3 26/3 33/3 31/2 34/3 30/3 31/3 35/2 34/3 35/3 35/3 31/2"),
]

test "a game that an earlier release joined has the ring that it had then" {
  set_time_limit(120s)
  (yard, picture, choices) = earlier_choices[each(0..earlier_choices.size)]
  rings = json.encode([ring_of(picture)])
  for number, choice in choices.words().list() {
    game = json.decode<Game>(
      "\{\"yard\":\"{yard.name}\",\"number\":{number},\"rings\":{rings},\"phase\":\"choosing_place\"}"
    )

    [size, gap] = choice.split('/').list().filter_map(part => part.to_int()) else panic("bad row")
    expect game.big_ring() == ring_repeating("{".".repeat(gap - 1)}^", size)
  }
}

// 3. The release before the slate, help and the ribbon.
const unplayed = """
  \{"yard":"school","visits":[\{"game":\{"yard":"school","number":1,"rings":[],
    "phase":"trying_rings","patterns":"few_hats"},
    "guess":\{"skips_hats":false,"reverses":false},"stars":0,"earlier_stars":0}],"lost":[]}
  """

const after_ring =
  unplayed.replace(`"rings":[]`, `"rings":[{"hats":[false,false,true,false,false]}]`)

const finished = """
  \{"yard":"school","visits":[\{"game":\{"yard":"school","number":1,
    "rings":[\{"hats":[false,false,true,false,false]}],
    "phase":\{"over":\{"named":\{"first":10,"second":10,"skips_hats":false,"reverses":false},
    "place":5}},"patterns":"few_or_many_hats"},
    "guess":\{"first":10,"skips_hats":false,"reverses":false},"stars":3,"earlier_stars":0}],
    "lost":[]}
  """

test "a game finished before the slate keeps its three stars, with no ribbon and no notice" {
  tab = opened_with(finished)
  expect on_tabs(tab) == (3, 0) and in_verdict(tab) == (3, 0) and tab.count(css(".toast")) == 0
  tab.click("New secret")
  expect on_tabs(tab) == (3, 0) and not is_helped(tab)
}

test "a game from before the slate is helped if it has played a ring" {
  tab = opened_with(after_ring)
  expect open_count(tab) == 10 and is_helped(tab) and tab.is_visible("1 ring left")
  guess_and_join(tab, tens_on_the_slate)
  answer_at(tab, 6, "10 beats")
  tab.click("To the end")
  expect on_tabs(tab) == (3, 0) and in_verdict(tab) == (3, 0)
}

test "a game from before the slate isn't helped if it has played no ring, and can earn the ribbon" {
  tab = opened_with(unplayed)
  expect not is_helped(tab)
  play_ring(tab)
  tab.reload()
  guess_and_join(tab, tens_on_the_slate)
  answer_at(tab, 6, "10 beats")
  tab.click("To the end")
  expect on_tabs(tab) == (3, 1)
}

// 4. The release before Go back.
const before_go_back = """
  \{"yard":"night","visits":[
    \{"game":\{"yard":"school","number":39468,"rings":[],"phase":"trying_rings",
      "patterns":"few_hats"},"guess":\{"skips_hats":false,"reverses":false},
      "stars":0,"earlier_stars":3,"earlier_ribbon":true,"slate":\{"crossed_out":[]}},
    \{"game":\{"yard":"night","number":5,"rings":[\{"hats":[false,false,true,false,false]}],
      "phase":"trying_rings","patterns":"few_hats"},
      "guess":\{"first":8,"skips_hats":false,"reverses":false},
      "stars":0,"earlier_stars":0,"earlier_ribbon":false,
      "slate":\{"crossed_out":[\{"first":3,"second":3,"skips_hats":false,"reverses":false}]},
      "helped":true}],"lost":[]}
  """

test "a save from before Go back opens as it was, with no Go back and no notice" {
  tab = opened_with(before_go_back)
  expect tab.count(css(".toast")) == 0 and not tab.is_visible("Go back")
  expect tab.texts(css(".seen")) == ["Caught first: 5. Last left: 3."] and is_helped(tab)
  expect tab.texts(css(".crossed-out")) == ["3"] and tab.is_visible("8 beats, open, your guess")
  expect tab.count(css(".yard-stars .earned")) == 3 and tab.count(css(".yard-ribbon")) == 1
}

// 5. The release that allowed two games at one secret. `rings` are those of the game being played.
// The kept game has played the opening ring, and been marked for the player.
fn doubled_night(rings: Str) -> Text {
  opening = ring_of("..^..")
  seen = glimpse(opening, Rhyme { first: 8, second: 12, skips_hats: true })
  marks = Yard.night.theories().filter(theory => glimpse(opening, theory) != seen)
  `{"yard":"night","visits":[{"game":{"yard":"night","number":5,"rings":[`
    + rings
    + `],"phase":"trying_rings","patterns":"few_hats"},"guess":{"skips_hats":false,"reverses":false},"stars":0,"earlier_stars":0,"earlier_ribbon":false,"slate":{"crossed_out":[]},`
    + (if rings == "" { "" } else { `"helped":false,` })
    + `"kept":{"game":{"yard":"night","number":5,"rings":[{"hats":[false,false,true,false,false]}],"phase":"trying_rings","patterns":"few_hats"},"guess":{"skips_hats":false,"reverses":false},"slate":{"crossed_out":`
    + json.encode(marks)
    + `},"helped":true}}],"lost":[],"lost_kept":[]}`
}

test "a save with two games at one secret opens with the kept one, if the other has no ring" {
  tab = opened_with(doubled_night(""))
  expect tab.count(css(".toast")) == 0 and not tab.is_visible("Go back")
  expect_helped_5(tab)
}

test "of two games at one secret, the one being played goes on if it has a ring, with a notice" {
  notice = "Lantern Night had two games at one secret, so the one that it kept is gone."
  tab = opened_with(doubled_night(`{"hats":[false,false,false]}`))
  expect tab.is_visible(notice) and not tab.is_visible("Go back")
  tab.click("5 beats")
  tab.reload()
  other = open_tab("/")
  expect tab.is_visible(notice) and other.is_visible(notice)
  tab.click("OK")
  tab.reload()
  expect tab.count(css(".toast")) == 0 and other.count(css(".toast")) == 0
  expect tab.texts(css(".seen")) == ["Caught first: 2. Last left: 3."]
  expect is_helped(tab) and open_count(tab) == 400
}

// The same release saved this, but with nine marks in the kept game.
const doubled_and_won = """
  \{"yard":"school","visits":[\{"game":\{"yard":"school","number":1,
    "rings":[\{"hats":[false,false,true,false,false]}],
    "phase":\{"over":\{"named":\{"first":10,"second":10,"skips_hats":false,"reverses":false},
    "place":5}},"patterns":"few_or_many_hats"},
    "guess":\{"first":10,"skips_hats":false,"reverses":false},
    "stars":3,"earlier_stars":0,"earlier_ribbon":false,"slate":\{"crossed_out":[]},"helped":false,
    "kept":\{"game":\{"yard":"school","number":1,"rings":[\{"hats":[false,false,true,false,false]}],
    "phase":"trying_rings","patterns":"few_hats"},"guess":\{"skips_hats":false,"reverses":false},
    "slate":\{"crossed_out":[\{"first":3,"second":3,"skips_hats":false,"reverses":false}]},
    "helped":true}}],"lost":[],"lost_kept":[]}
  """

test "of two games at one secret, one that was answered keeps its stars and its ribbon" {
  tab = opened_with(doubled_and_won)
  expect tab.is_visible("Schoolyard had two games at one secret, so the one that it kept is gone.")
  expect tab.count(css(".verdict .earned")) == 3 and tab.count(css(".ribbon, .yard-ribbon")) == 2
  expect tab.count(css(".yard-stars .earned")) == 3 and not tab.is_visible("Go back")
}

// 6. This release. A damaged game's new secret comes from its text, so that has to be exact.
test "a game is saved as just this text, and damage to it gives just this secret" {
  tab = open_tab("/?yard=night&secret=5")
  play_ring(tab)
  save = `{"yard":"night","visits":[{"game":{"yard":"night","number":5,"rings":[{"hats":[false,false,true,false,false]}],"phase":"trying_rings","patterns":"few_hats"},"guess":{"skips_hats":false,"reverses":false},"stars":0,"earlier_stars":0,"earlier_ribbon":false,"slate":{"crossed_out":[]},"helped":false}],"lost":[],"lost_kept":[],"doubled":[]}`
  expect tab.stored(:local, key) == save

  tab.store(:local, key, save.replace(`"stars":0`, `"stars":9`))
  tab.reload()
  expect shared_link(tab).ends_with("/?yard=night&secret=97493")
  play_ring(tab)
  expect tab.texts(css(".seen")) == ["Caught first: 2. Last left: 3."]
}
