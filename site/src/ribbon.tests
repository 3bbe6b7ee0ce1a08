import test_tabs { BrowserTab, css, open_tab, wait }
import ./helpers {
  answer_at, guess_and_join, is_helped, joined, key, open_count, opened_with, play_ring, save_in,
}

with test_tabs

// The opening ring leaves only the secret, which is 10 beats, and place 6 of 25 is safe.
const link = "/?yard=school&secret=1"
const tens = ["Tap to guess", "10 beats, open"]

// Returns the stars and the ribbons on the tabs.
fn on_tabs(tab: BrowserTab) -> (Int, Int) {
  (tab.count(css(".yard-stars .earned")), tab.count(css(".yard [aria-label=Ribbon]")))
}

fn in_verdict(tab: BrowserTab) -> (Int, Int) {
  (tab.count(css(".verdict .earned")), tab.count(css(".verdict .ribbon")))
}

fn with_ribbon() -> BrowserTab {
  tab = joined(link, tens)
  answer_at(tab, 6, "10 beats")
  tab.click("To the end")
  tab
}

test "three stars without help earn the ribbon, and neither shows until the count ends" {
  tab = open_tab(link)
  play_ring(tab)
  expect tab.texts(css(".seen")) == ["Caught first: 5. Last left: 4."]
  guess_and_join(tab, tens)
  expect tab.is_visible("25 children, one safe place")
  answer_at(tab, 6, "10 beats")
  wait(5s)
  expect on_tabs(tab) == (0, 0) and in_verdict(tab) == (0, 0)
  tab.click("To the end")
  expect on_tabs(tab) == (3, 1) and in_verdict(tab) == (3, 1)
  expect tab.count(css("[aria-selected=true] .yard-ribbon")) == 1
}

test "the ribbon outlasts a reload, a new secret, and a later game that's helped or lost" {
  tab = with_ribbon()
  tab.reload()
  expect on_tabs(tab) == (3, 1) and in_verdict(tab) == (3, 1)
  tab.click("New secret")
  expect on_tabs(tab) == (3, 1)

  tab.visit(link)
  (is_help_used, place, stars) = each((true, 6, 3), (false, 7, 2))
  if is_help_used { tab.click("Check my slate") }
  play_ring(tab)
  guess_and_join(tab, tens)
  answer_at(tab, place, "10 beats")
  expect on_tabs(tab) == (3, 1)
  tab.click("To the end")
  expect on_tabs(tab) == (3, 1) and in_verdict(tab) == (stars, 0)
  tab.click("New secret")
  expect on_tabs(tab) == (3, 1)
}

test "help before the first ring, or after joining, leaves three stars and no ribbon" {
  tab = open_tab(link)
  late_help = each("", "Check my slate", "Mark it for me")
  if late_help == "" {
    tab.click("Suggest a ring")
    tab.reload()
  }

  play_ring(tab)
  guess_and_join(tab, tens)
  if late_help != "" { tab.click(late_help) }
  answer_at(tab, 6, "10 beats")
  tab.click("To the end")
  expect on_tabs(tab) == (3, 0) and in_verdict(tab) == (3, 0)
  expect tab.is_visible("This game was helped, so it earns no ribbon.")
}

test "a damaged slate costs its game, with a notice, but not an earlier ribbon" {
  tab = with_ribbon()
  tab.click("New secret")
  tab.click("3 beats, open")
  tab.store(:local, key, save_in(tab).replace(`"second":3`, `"second":4`))
  tab.reload()
  expect tab.is_visible(
    "Your saved game in Schoolyard couldn't be read, so that yard starts afresh."
  )
  expect on_tabs(tab) == (3, 1) and open_count(tab) == 10
}

// The release before the slate saved these three.
const unplayed = """
  \{"yard":"school","visits":[\{"game":\{"yard":"school","number":1,"rings":[],
    "phase":"trying_rings","patterns":"few_hats"},
    "guess":\{"skips_hats":false,"reverses":false},"stars":0,"earlier_stars":0}],"lost":[]}
  """

const after_ring =
  unplayed.replace(`"rings":[]`, `"rings":[{"hats":[false,false,true,false,false]}]`)

const finished = """
  \{"yard":"school","visits":[\{"game":\{"yard":"school","number":1,
    "rings":[\{"hats":[false,false,true,false,false]}],
    "phase":\{"over":\{"named":\{"first":10,"second":10,"skips_hats":false,"reverses":false},
    "place":5}},"patterns":"few_or_many_hats"},
    "guess":\{"first":10,"skips_hats":false,"reverses":false},"stars":3,"earlier_stars":0}],
    "lost":[]}
  """

test "an older save of a finished game keeps its three stars, with no ribbon and no notice" {
  tab = opened_with(finished)
  expect on_tabs(tab) == (3, 0) and in_verdict(tab) == (3, 0) and tab.count(css(".toast")) == 0
  tab.click("New secret")
  expect on_tabs(tab) == (3, 0) and not is_helped(tab)
}

test "an older game that has played a ring is helped" {
  tab = opened_with(after_ring)
  expect open_count(tab) == 10 and is_helped(tab) and tab.is_visible("1 ring left")
  guess_and_join(tab, tens)
  answer_at(tab, 6, "10 beats")
  tab.click("To the end")
  expect on_tabs(tab) == (3, 0) and in_verdict(tab) == (3, 0)
}

test "an older game with no ring played isn't, and goes on to earn the ribbon" {
  tab = opened_with(unplayed)
  expect not is_helped(tab)
  play_ring(tab)
  tab.reload()
  guess_and_join(tab, tens)
  answer_at(tab, 6, "10 beats")
  tab.click("To the end")
  expect on_tabs(tab) == (3, 1)
}
