import test_tabs { BrowserTab, css, open_tab, wait }
import ./helpers {
  answer_at, guess_and_join, in_verdict, joined, key, on_tabs, open_count, play_ring, save_in,
  tens_on_the_slate,
}

with test_tabs

// The opening ring leaves only the secret, which is 10 beats, and place 6 of 25 is safe.
const link = "/?yard=school&secret=1"

fn with_ribbon() -> BrowserTab {
  tab = joined(link, tens_on_the_slate)
  answer_at(tab, 6, "10 beats")
  tab.click("To the end")
  tab
}

test "three stars without help earn the ribbon, and neither shows until the count ends" {
  tab = open_tab(link)
  play_ring(tab)
  expect tab.texts(css(".seen")) == ["Caught first: 5. Last left: 4."]
  guess_and_join(tab, tens_on_the_slate)
  expect tab.is_visible("25 children, one safe place")
  answer_at(tab, 6, "10 beats")
  wait(5s)
  expect on_tabs(tab) == (0, 0) and in_verdict(tab) == (0, 0)
  tab.click("To the end")
  expect on_tabs(tab) == (3, 1) and in_verdict(tab) == (3, 1)
  expect tab.count(css("[aria-selected=true] .yard-ribbon")) == 1
}

test "the ribbon outlasts a reload, a new secret, and a later game that's helped or lost" {
  tab = with_ribbon()
  tab.reload()
  expect on_tabs(tab) == (3, 1) and in_verdict(tab) == (3, 1)
  tab.click("New secret")
  expect on_tabs(tab) == (3, 1)

  tab.visit(link)
  (is_help_used, place, stars) = each((true, 6, 3), (false, 7, 2))
  if is_help_used { tab.click("Check my slate") }
  play_ring(tab)
  guess_and_join(tab, tens_on_the_slate)
  answer_at(tab, place, "10 beats")
  expect on_tabs(tab) == (3, 1)
  tab.click("To the end")
  expect on_tabs(tab) == (3, 1) and in_verdict(tab) == (stars, 0)
  tab.click("New secret")
  expect on_tabs(tab) == (3, 1)
}

test "help before the first ring, or after joining, leaves three stars and no ribbon" {
  tab = open_tab(link)
  late_help = each("", "Check my slate", "Mark it for me")
  if late_help == "" {
    tab.click("Suggest a ring")
    tab.reload()
  }

  play_ring(tab)
  guess_and_join(tab, tens_on_the_slate)
  if late_help != "" { tab.click(late_help) }
  answer_at(tab, 6, "10 beats")
  tab.click("To the end")
  expect on_tabs(tab) == (3, 0) and in_verdict(tab) == (3, 0)
  expect tab.is_visible("This game was helped, so it earns no ribbon.")
}

test "a damaged slate costs its game, with a notice, but not an earlier ribbon" {
  tab = with_ribbon()
  tab.click("New secret")
  tab.click("3 beats, open")
  tab.store(:local, key, save_in(tab).replace(`"second":3`, `"second":4`))
  tab.reload()
  expect tab.is_visible(
    "Your saved game in Schoolyard couldn't be read, so that yard starts afresh."
  )
  expect on_tabs(tab) == (3, 1) and open_count(tab) == 10
}
