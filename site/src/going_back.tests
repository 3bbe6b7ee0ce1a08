import json
import test_tabs { BrowserTab, css, open_tab, wait }
import ./helpers {
  answer_at, click_each, dropped, go_to_yard, guess_and_join, is_helped, joined, key, miss_save,
  night_lost, open_count, opened_with, pick_place, play_ring, ring_of, ring_repeating, ring_shown,
  save_in, shared_link,
}

with test_tabs

const may_return = "Lantern Night will keep this game, and you can go back to it."
const warned = "{may_return} The earlier game that it kept will be rubbed out."

fn expect_secret(tab: BrowserTab, number: Int) {
  expect shared_link(tab).ends_with("&secret={number}")
}

pub fn expect_helped_5(tab: BrowserTab) {
  expect tab.texts(css(".seen")) == ["Caught first: 5. Last left: 3."]
  expect is_helped(tab) and open_count(tab) == 65 and tab.is_visible("4 rings left")
  expect_secret(tab, 5)
}

fn expect_unhelped_77(tab: BrowserTab) {
  expect tab.texts(css(".seen")) == ["Caught first: 2. Last left: 1."]
  expect not is_helped(tab) and open_count(tab) == 400 and tab.is_visible("4 rings left")
  expect tab.is_visible("10 of 400 rhymes could be the secret.")
  expect_secret(tab, 77)
}

// Lantern Night is playing secret 77, and keeps a helped game at secret 5. Each has one ring.
fn with_two_games(browser: Str = "ours") -> BrowserTab {
  tab = open_tab("/?yard=night&secret=5", browser: browser)
  play_ring(tab)
  tab.click("Mark it for me")
  tab.visit("/?yard=night&secret=77")
  tab.click("Give it up")
  play_ring(tab)
  tab
}

test "Go back brings back the game that New secret replaced, even after a reload" {
  tab = open_tab("/?yard=night&secret=5")
  play_ring(tab)
  tab.type("Second verse", "12")
  click_each(tab, [
    "Cross out group",
    "8 beats",
    "11 beats in the second verse",
    "Hats are skipped",
  ])
  expect not tab.is_visible("Go back")
  tab.click("New secret")
  expect tab.is_visible(may_return)
  tab.click("Give it up")
  expect tab.is_visible("5 rings left") and open_count(tab) == 400
  expect tab.count(css(`.lengths [aria-pressed="true"]`)) == 0 and tab.is_visible("Go back")

  tab.reload()
  tab.click("Go back")
  expect tab.is_visible("4 rings left") and tab.is_visible("65 of 400 rhymes could be the secret.")
  expect tab.texts(css(".seen")) == ["Caught first: 5. Last left: 3."] and open_count(tab) == 360
  expect tab.is_visible("8 then 11 beats, skipping hats, open, your guess")
  expect tab.is_disabled("Undo") and not is_helped(tab)
  expect not tab.is_visible("Go back") and tab.is_focused(css("#stage"))
  expect_secret(tab, 5)
}

test "two games that are under way change places, each with its own marks and help" {
  tab = with_two_games()
  tab.click("Go back")
  expect tab.is_focused("Go back")
  expect_helped_5(tab)
  tab.click("Go back")
  expect_unhelped_77(tab)
}

test "a link to the kept game's secret brings that game back, and asks nothing" {
  tab = with_two_games()
  go_to_yard(tab, "Schoolyard")
  tab.visit("/?yard=night&secret=5")
  expect not tab.is_visible("Give it up") and tab.count(css(".yard-night")) == 1
  expect_helped_5(tab)
  tab.click("Go back")
  expect_unhelped_77(tab)
}

test "a link brings the kept game back from a won one, whose stars and ribbon stay" {
  tab = open_tab("/?yard=school&secret=2")
  play_ring(tab)
  tab.visit("/?yard=school&secret=1")
  tab.click("Give it up")
  play_ring(tab)
  guess_and_join(tab, ["10 beats"])
  answer_at(tab, 6, "10 beats")
  tab.click("To the end")
  expect tab.count(css(".verdict .earned")) == 3 and tab.count(css(".verdict .ribbon")) == 1

  tab.visit("/?yard=school&secret=2")
  expect not tab.is_visible("Give it up") and not tab.is_visible("Go back")
  expect tab.texts(css(".seen")) == ["Caught first: 4. Last left: 1."]
  expect tab.is_visible("1 ring left") and not is_helped(tab)
  expect tab.count(css(".yard-stars .earned")) == 3 and tab.count(css(".yard-ribbon")) == 1
}

test "a link doesn't lead round help to the ribbon, but starts a finished secret afresh" {
  link = "/?yard=school&secret=1"
  tab = open_tab(link)
  play_ring(tab)
  click_each(tab, ["New secret", "Give it up"])
  tab.visit(link)
  expect tab.texts(css(".seen")) == ["Caught first: 5. Last left: 4."]
  expect tab.is_visible("1 ring left") and not tab.is_visible("Go back")

  tab.click("Mark it for me")
  expect open_count(tab) == 1
  guess_and_join(tab, ["10 beats"])
  expect tab.is_visible("25 children, one safe place")
  answer_at(tab, 6, "10 beats")
  tab.click("To the end")
  expect tab.count(css(".verdict .earned")) == 3 and tab.count(css(".ribbon, .yard-ribbon")) == 0

  tab.click("New secret")
  tab.visit(link)
  expect tab.is_visible("2 rings left") and not is_helped(tab)
  expect tab.count(css(".yard-stars .earned")) == 3
}

test "a big game comes back with its ring, and with no place picked" {
  guess = ["8 beats", "12 beats in the second verse", "Hats are skipped"]
  tab = joined("/?yard=night&secret=5", guess)
  pick_place(tab, 18)
  click_each(tab, ["New secret", "Give it up", "Go back"])
  expect ring_shown(tab) == ring_repeating("^^^^^^^^^^^.", 36) and tab.value("Your place") == ""
  answer_at(tab, 18, "8 then 12 beats, skipping hats")
  tab.click("To the end")
  expect tab.count(css(".verdict .earned")) == 2
}

test "Give it up warns of an earlier kept game, which only a game that's under way replaces" {
  tab = with_two_games()
  before = tab.stored(:local, key)
  tab.visit("/?yard=night&secret=8")
  expect tab.is_visible(warned)
  tab.click("Keep going")
  expect tab.stored(:local, key) == before

  tab.visit("/?yard=night&secret=8")
  tab.click("Give it up")
  for _ in 0..2 {
    tab.click("New secret")
    expect not tab.is_visible("Give it up")
  }

  tab.click("Go back")
  expect_unhelped_77(tab)
  expect not tab.is_visible("Go back")
}

test "each yard keeps its own game, and never one that was answered" {
  tab = with_two_games()
  go_to_yard(tab, "Harvest Fair")
  expect not tab.is_visible("Go back")
  tab.visit("/?yard=school&secret=1")
  play_ring(tab)
  guess_and_join(tab, ["10 beats"])
  answer_at(tab, 6, "10 beats")
  tab.click("New secret")
  expect tab.is_visible("2 rings left") and not tab.is_visible("Go back")
  go_to_yard(tab, "Lantern Night")
  tab.click("Go back")
  expect_helped_5(tab)
}

test "another tab follows when one goes back" {
  one = with_two_games()
  two = open_tab("/", browser: "ours")
  one.click("Go back")
  expect_helped_5(two)
}

test "a tab that missed another's Go back has its own dropped, and is told" {
  (stale, other) = (with_two_games(), with_two_games("other"))
  other.click("Go back")
  miss_save(stale, other)
  stale.click("Go back")
  expect stale.is_visible(dropped) and stale.stored(:local, key) == other.stored(:local, key)
  expect_helped_5(stale)
  stale.click("Go back")
  expect_unhelped_77(stale)
}

test "Give it up can't rub out a kept game that it didn't warn of" {
  one = open_tab("/?yard=night&secret=5")
  play_ring(one)
  one.click("New secret")
  two = open_tab("/?yard=night&secret=77")
  two.click("Give it up")
  play_ring(two)
  two.click("Go back")
  expect one.is_visible(may_return)
  one.click("Give it up")
  expect one.is_visible(dropped)
  one.click("Go back")
  expect_unhelped_77(one)
}

test "going back ends Undo and forgets the place, in every tab" {
  one = joined("/?yard=school&secret=1", ["5 beats"])
  one.visit("/?yard=school&secret=2")
  one.click("Give it up")
  play_ring(one)
  guess_and_join(one, ["6 beats"])
  click_each(one, ["3 beats, open", "3 beats, crossed out"])
  pick_place(one, 3)
  expect one.is_enabled("Undo")
  match each("here", "in another tab", "by a link") {
    "here" => one.click("Go back")
    "in another tab" => open_tab("/").click("Go back")
    else => _ = open_tab("/?yard=school&secret=1")
  }

  expect one.is_disabled("Undo") and one.value("Your place") == ""
  expect one.is_visible("5 beats, open, your guess")
}

test "a ring that's being shown stops at Go back, and stays spent" {
  tab = with_two_games()
  click_each(tab, ["Elsa", "Play this ring"])
  wait(1s)
  tab.click("Go back")
  expect not tab.is_visible("Skip")
  expect_helped_5(tab)
  tab.click("Go back")
  expect tab.is_visible("3 rings left")
}

const kept_lost = "The game that Lantern Night kept couldn't be read, so you can't go back to it."

// Gives the kept game at secret 5 six rings.
fn with_six_rings(tab: BrowserTab) -> Text {
  five_more = ["...", "^..", ".^.", "..^", "...."].map(picture => json.encode(ring_of(picture)))
  start = `"number":5,"rings":[`
  save_in(tab).replace(start, "{start}{five_more.join(",")},")
}

test "a damaged kept game is dropped, with a notice that stays until it's dismissed" {
  damaged = with_six_rings(with_two_games())
  tab = opened_with(damaged)
  expect tab.is_visible(kept_lost) and tab.count(css(".toast")) == 1
  expect_unhelped_77(tab)
  expect not tab.is_visible("Go back")

  tab.click("5 beats")
  tab.reload()
  other = open_tab("/")
  expect tab.is_visible(kept_lost) and other.is_visible(kept_lost)
  tab.click("OK")
  tab.reload()
  expect tab.count(css(".toast")) == 0 and other.count(css(".toast")) == 0
  expect tab.stored(:local, "{key}.replaced") == damaged
}

test "if both of a yard's games are damaged, the notice says so of each" {
  tab = opened_with(with_six_rings(with_two_games()).replace(`"number":77`, `"number":-1`))
  expect tab.is_visible("{night_lost} {kept_lost}")
  expect tab.is_visible("5 rings left") and not tab.is_visible("Go back")
}

test "Go back fits beside New secret on a phone" {
  tab = with_two_games()
  tab.resize(390, 800)
  expect tab.bounding_box("Go back").y == tab.bounding_box("How to play").y
  for width in [390, 360] {
    tab.resize(width, 800)
    (back, new) = (tab.bounding_box("Go back"), tab.bounding_box("New secret"))
    expect back.x >= 0.0 and back.y == new.y and not tab.overflows_horizontally(css("html"))
  }
}

test "at 1280 by 800, Go back moves nothing else as it comes and goes" {
  tab = with_two_games()
  tab.resize(1280, 800)
  parts = css(".yards, .tools button:nth-last-child(-n+3), #stage")
  before = tab.bounding_boxes(parts)
  go_to_yard(tab, "Harvest Fair")
  expect before.size == 5 and tab.bounding_boxes(parts) == before
}
