import test_tabs { css, open_tab, wait }
import ./helpers {
  answer_at, click_each, friend_at, guess_and_join, in_verdict, play_ring, shared_link,
}

with test_tabs

test "the README's first game goes as it says" {
  tab = open_tab("/?yard=school&secret=1")
  tab.click("Play this ring")
  wait(7s)
  expect tab.texts(css(".seen")) == ["Caught first: 5. Last left: 4."]
  tab.click("5 beats")
  expect tab.is_visible("Right first catch, but it would leave number 2.")
  tab.click("10 beats")
  expect tab.is_visible("Your guess fits this ring.")

  tab.click("Join the big game")
  expect tab.is_visible("25 children, one safe place")
  click_each(tab, ["Rehearse it", "To the end"])
  expect tab.is_visible("Number 6 is the last one left.")
  tab.click("Done")
  answer_at(tab, 6, "10 beats")
  tab.click("To the end")
  expect tab.is_visible("You know the secret!") and in_verdict(tab) == (3, 1)
}

test "How to play opens and closes" {
  tab = open_tab("/")
  tab.click("How to play")
  expect tab.texts(css("dialog h3"))
    == ["The secret customs", "The slate", "Help and the ribbon", "Going back"]
  expect tab.is_visible("The secret customs")
  tab.press("escape")
  expect not tab.is_visible("The secret customs")
}

test "a copied link gives a friend the same secret, and none of the clues" {
  tab = open_tab("/?yard=night&secret=5")
  play_ring(tab)
  link = shared_link(tab)
  expect link.starts_with("http") and link.ends_with("/?yard=night&secret=5")

  friend = friend_at(link)
  expect friend.count(css(".seen")) == 0
  play_ring(friend)
  expect friend.texts(css(".seen")) == tab.texts(css(".seen"))
}

test "a ring that ends doesn't take the focus from someone who's filling in a guess" {
  tab = open_tab("/")
  tab.click("Play this ring")
  tab.click("5 beats")
  wait(7s)
  expect tab.is_focused("5 beats")
}

test "the page fits a phone, and its buttons stay put as the guess changes" {
  tab = open_tab("/?yard=night&secret=5")
  tab.resize(360, 740)
  tab.click("Suggest a ring")
  play_ring(tab)
  height = tab.bounding_box(css(".clues")).height
  for beats in 3..=12 {
    tab.click("{beats} beats")
    expect tab.bounding_box(css(".clues")).height == height
  }

  expect not tab.overflows_horizontally(css("html"))
    and not tab.overflows_horizontally(css(".yards"))
  tab.click("Join the big game")
  expect not tab.overflows_horizontally(css("html"))
}

test "nothing panics under random use, before or in the big game" {
  set_time_limit(120s)
  tab = open_tab("/?yard=night&secret=5")
  if each(false, true) {
    play_ring(tab)
    guess_and_join(tab, ["5 beats"])
  }

  tab.run_random_steps(80)
}

// Most of Lantern Night's controls are rhymes, so the rest are tried more often in a small yard.
test "nothing panics under random use where the slate is small" {
  set_time_limit(120s)
  open_tab("/?yard=green&secret=5").run_random_steps(80)
}
