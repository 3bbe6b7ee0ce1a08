import test_tabs { BrowserTab, css, open_tab, wait }
import ./helpers {
  address_of, answer_at, arrange, click_each, guess_and_join, joined, order_by_queue, pick_place,
  play_ring, ring_repeating, ring_shown, threes,
}
import ./rhyme { Rhyme }

with test_tabs

// Josephus's recurrence gives the safe place for a plain rhyme, counting from 1.
fn josephus(size: Int, beats: Int) -> Int {
  var safe = 0
  for children in 2..=size { safe = (safe + beats) % children }
  safe + 1
}

fn tap_in_ring(tab: BrowserTab, place: Int) { tab.click(css(".player", text: "{place}")) }

test "the big game needs a ring to have been seen, and a guess" {
  tab = open_tab(address_of(:school, threes))
  expect tab.is_disabled("Join the big game") and tab.is_visible("Play a ring first.")
  play_ring(tab)
  expect tab.is_disabled("Join the big game") and tab.is_visible("Choose a number of beats first.")
  tab.click("3 beats")
  expect not tab.is_disabled("Join the big game")
}

test "a place is picked in the ring or from the list, and no more rings can be played" {
  tab = joined(address_of(:school, threes), ["3 beats"])
  size = tab.count(css(".player"))
  expect 24 <= size <= 36 and tab.is_visible("{size} children, one safe place")
  expect tab.count(css("#play")) == 0 and tab.count(css(".rings-left")) == 0
  tap_in_ring(tab, 17)
  expect tab.value("Your place") == "17"
  pick_place(tab, 24)
  expect tab.texts(css(".picked .bib")) == ["24"]
}

test "a rehearsal in the big ring follows the guess" {
  tab = joined(address_of(:school, threes), ["5 beats"])
  size = tab.count(css(".player"))
  tap_in_ring(tab, 17)
  tab.click("Rehearse it")
  wait(90s)
  expect tab.is_visible("Number {josephus(size, 5)} is the last one left.")
  tab.click("Done")
  expect tab.value("Your place") == "17"
}

test "the right rhyme and the safe place earn three stars, once the count has played out" {
  tab = joined(address_of(:school, threes), ["3 beats"])
  size = tab.count(css(".player"))
  expect tab.is_disabled("Play, naming 3 beats")
  answer_at(tab, josephus(size, 3), "3 beats")
  wait(1200ms)
  expect tab.texts(css(".counter")) == ["pop,"] and tab.is_visible("{size} still standing")
  expect tab.count(css(".verdict")) == 0

  wait(60s)
  expect tab.is_visible("1 still standing")
  expect tab.is_visible("You are the last one left.") and tab.is_visible("You know the secret!")
  expect tab.count(css(".confetti")) == 1
  expect tab.is_visible("Pip, pop, stop!") and tab.is_visible("The secret was 3 beats.")
  expect tab.texts(css(".earned .report")) == [
    "You stood at {josephus(size, 3)}, and outlasted {size - 1} children.",
    "You guessed 3 beats.",
    "Your rings ruled out every other rhyme.",
  ]
}

test "a player who's caught is told when, and where it was safe" {
  tab = joined(address_of(:school, threes), ["8 beats"])
  size = tab.count(css(".player"))
  answer_at(tab, 6, "8 beats")
  wait(10s)
  expect tab.is_visible("You are caught.")
  tab.click("Done")
  expect tab.count(css(".confetti")) == 0
  expect tab.is_visible("Caught!") and tab.count(css(".earned")) == 0
  expect tab.texts(css(".report")) == [
    "You stood at 6, and were catch 2 of {size - 1}. The safe place was {josephus(size, 3)}.",
    "You guessed 8 beats.",
    "Your rings left only one rhyme, but you named another.",
  ]
  expect tab.texts(css(".standing .bib")) == ["{josephus(size, 3)}"]
  expect tab.count(css(".seated .you")) == 1
  expect tab.is_visible("Number {josephus(size, 3)} is the last one left.")

  tab.click("Watch again")
  expect tab.is_visible("Caught!") and tab.count(css(".standing")) == size
}

test "the safe place with a wrong rhyme earns one star" {
  tab = joined("/?yard=school&secret=1", ["4 beats"])
  answer_at(tab, 6, "4 beats")
  tab.click("To the end")
  expect tab.is_visible("Safe, but not for the reason you thought")
  expect tab.texts(css(".earned strong")) == ["Safe"]
  expect tab.is_visible("Your rings left only one rhyme, but you named another.")
}

test "a wrong rhyme that fits every clue still leads to the wrong place" {
  tab = open_tab(address_of(:school, threes))
  click_each(tab, ["Ada", "Ben"])
  play_ring(tab)
  tab.click("9 beats")
  expect tab.is_visible("Your guess fits this ring.")
  tab.click("Join the big game")
  answer_at(tab, josephus(tab.count(css(".player")), 9), "9 beats")
  tab.click("To the end")
  expect tab.is_visible("Caught!")
  expect tab.is_visible("Your rings left 1 wrong rhyme standing, and 1 would have got you caught.")
}

test "the guess can be changed in the big ring, and has to be filled in" {
  tab = joined(address_of(:school, threes), ["8 beats"])
  pick_place(tab, 3)
  tab.click("8 beats")
  expect tab.is_disabled("Name a rhyme to play")
  tab.click("3 beats")
  answer_at(tab, 3, "3 beats")
  tab.click("To the end")
  expect tab.is_visible("The right rhyme, but the wrong place")
  expect tab.texts(css(".earned strong")) == ["Named", "Certain"]
  tab.click("On to Village Green")
  expect tab.count(css(".yard-green")) == 1 and tab.is_visible("Play this ring")
}

test "with every custom, the safe place is the one that the ring on the screen gives" {
  secret = Rhyme { first: 7, second: 4, skips_hats: true, reverses: true }
  guess = ["7 beats", "4 beats in the second verse", "Hats are skipped", "The ring reverses"]
  tab = joined(address_of(:night, secret), guess)
  ring = ring_shown(tab)
  safe = order_by_queue(ring, secret)[ring.size() - 1]
  answer_at(tab, safe, "7 then 4 beats, skipping hats, reversing")
  tab.click("To the end")
  expect tab.texts(css(".standing:has(.hat) .bib")) == ["{safe}"]
  expect tab.texts(css(".earned strong")) == ["Safe", "Named"]
  expect tab.texts(css("blockquote p"))
    == ["Bell in the well, I won't tell!", "Salt, spoon, cat, moon!"]
}

const twelves_skipping_hats = ["12 beats", "Hats are skipped"]

fn expect_ending(tab: BrowserTab, safe: Int, rivals: Int, misleading: Int) {
  answer_at(tab, 24, "12 beats, skipping hats")
  tab.click("To the end")
  tab.reload()
  expect tab.is_visible("Caught!") and tab.is_visible("Number {safe} is the last one left.")
  expect tab.is_visible(
    "Your rings left {rivals} wrong rhymes standing, and {misleading} would have got you caught."
  )
}

test "a ring that's nearly all hats catches the wrong rhymes that a few hats would save" {
  set_time_limit(120s)
  tab = joined("/?yard=night&secret=5", twelves_skipping_hats)
  expect tab.texts(css(".seen")) == ["Caught first: 5. Last left: 3."]
  expect ring_shown(tab) == ring_repeating("^^^^^^^^^^^.", 36)
  tab.reload()
  expect ring_shown(tab) == ring_repeating("^^^^^^^^^^^.", 36)
  expect_ending(tab, 18, 64, 64)
}

test "a ring with few hats is kept if none with more would save fewer wrong rhymes" {
  tab = joined("/?yard=night&secret=3", twelves_skipping_hats)
  expect ring_shown(tab) == ring_repeating(".^", 34)
  answer_at(tab, 2, "12 beats, skipping hats")
  tab.click("To the end")
  expect tab.is_visible("You stood at 2, and outlasted 33 children.")
}

test "a weak clue can still leave one lucky rhyme" {
  set_time_limit(120s)
  tab = open_tab("/?yard=night&secret=4")
  arrange(tab, ["Ada", "Gus in a hat", "Ben"])
  play_ring(tab)
  guess_and_join(tab, twelves_skipping_hats)
  expect tab.texts(css(".seen")) == ["Caught first: 1. Last left: 2."]
  expect ring_shown(tab) == ring_repeating("^^^.", 34)
  expect_ending(tab, 30, 129, 128)
}

test "the list of places says who wears a hat" {
  tab = joined("/?yard=night&secret=5", twelves_skipping_hats)
  expect tab.texts(css(".place option"))[11..14] == ["11, in a hat", "12", "13, in a hat"]
}

test "in every yard, the list of places tells all that the picture does" {
  set_time_limit(120s)
  tab = joined("/?yard={each("school", "green", "fair", "night")}&secret={each(0..3)}", ["5 beats"])
  ring = ring_shown(tab)
  listed = tab.texts(css(".place option"))
  expect listed.size == ring.size() + 1
  for place, wears_hat in ring.hats {
    expect listed[place + 1] == "{place + 1}{if wears_hat { ", in a hat" } else { "" }}"
  }
}

// A test can't see a select's ellipsis. In Chromium, "35, in a hat" is 103 pixels wide, "Choose…"
// is 93, and the padding and the arrow take 56.
test "the list of places isn't cut short" {
  set_time_limit(120s)
  tab = joined("/?yard=night&secret=5", twelves_skipping_hats)
  for width in [320, 390, 1280] {
    tab.resize(width, 800)
    list = tab.bounding_box(css(".place select"))
    expect list.width >= 103.0 + 56.0 and list.x + list.width <= F64(width)
  }
}
