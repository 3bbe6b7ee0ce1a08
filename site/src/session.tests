import test_tabs { BrowserTab, css, open_tab, wait }
import ./helpers {
  apart, click_each, dropped, go_to_yard, guess_and_join, key, miss_save, night_lost, opened_with,
  pick_place, play_ring, save_in, shared_link, yard_labels,
}
import ./older_saves { first_release }

with test_tabs

test "a saved game that breaks a rule of play is set aside, and its yard starts afresh" {
  (good, bad, stars, left_on_green) = each(
    (`"stars":2`, `"stars":99`, [0, 0, 0, 1], 2),
    (`"stars":2`, `"stars":3`, [0, 0, 0, 1], 2),
    (`"stars":0`, `"stars":1`, [2, 0, 0, 1], 3),
    (`"earlier_stars":0`, `"earlier_stars":4`, [0, 0, 0, 0], 3),
    (`"earlier_stars":0`, `"earlier_stars":-1`, [0, 0, 0, 0], 3),
    (`"place":28`, `"place":29`, [2, 0, 0, 0], 2),
    (`{"first":4,`, `{"first":4,"second":5,`, [2, 0, 0, 1], 3),
    (
      `"guess":{"first":5,"skips_hats":false`,
      `"guess":{"first":5,"skips_hats":true`,
      [0, 0, 0, 1],
      2,
    ),
    (`"yard":"green","number"`, `"yard":"school","number"`, [2, 0, 0, 1], 3),
  )

  damaged = first_release.replace(good, bad)
  tab = opened_with(damaged)
  expect yard_labels(tab) == stars.map(count => "{count} of 3 stars")
  expect tab.is_visible("{left_on_green} rings left")
  tab.click("Elsa")
  play_ring(tab)
  expect tab.count(css(".seen")) == 4 - left_on_green
  expect tab.stored(:local, "{key}.replaced") == damaged
}

test "a save that's cut short is set aside, and every yard starts afresh" {
  damaged = first_release.first_bytes(400)
  tab = opened_with(damaged)
  expect yard_labels(tab).all(label => label == "0 of 3 stars")
  play_ring(tab)
  expect tab.is_visible("1 ring left") and tab.stored(:local, "{key}.unread") == damaged
}

// The first release could save such a place, from a tab that had missed a new secret.
test "one game that can't be read doesn't cost the other yards, or its own yard's best" {
  damaged = first_release
    .replace(`"place":28`, `"place":33`)
    .replace(`"stars":1,"earlier_stars":0`, `"stars":1,"earlier_stars":3`)
  tab = opened_with(damaged)
  expect yard_labels(tab) == ["2 of 3 stars", "0 of 3 stars", "0 of 3 stars", "3 of 3 stars"]
  expect tab.texts(css(".seen")) == ["Caught first: 1. Last left: 4."]

  go_to_yard(tab, "Lantern Night")
  tab.reload()
  expect yard_labels(tab) == ["2 of 3 stars", "0 of 3 stars", "0 of 3 stars", "3 of 3 stars"]
  expect tab.is_visible("5 rings left")
}

const all_lost = "Your saved games couldn't be read, so every yard starts afresh."

test "a notice names the yard that lost its game, and doesn't return once it's dismissed" {
  tab = opened_with(first_release.replace(`"stars":1`, `"stars":99`))
  expect tab.is_visible(night_lost) and tab.count(css(".toast")) == 1
  tab.click("Dismiss")
  tab.reload()
  expect tab.count(css(".toast")) == 0
  expect yard_labels(tab) == ["2 of 3 stars", "0 of 3 stars", "0 of 3 stars", "0 of 3 stars"]
  go_to_yard(tab, "Schoolyard")
  expect tab.is_visible("You guessed 5 beats.")
}

test "a save that's cut off halfway gets a notice that every yard starts afresh" {
  tab = opened_with(first_release.first_bytes(first_release.size / 2))
  expect tab.is_visible(all_lost)
}

// Each row is a damaged save, what the player has to be told, and where its text is kept.
fn damaged_saves() -> List<(Text, Text, Text)> {
  no_school = first_release.replace(`"stars":2`, `"stars":99`)
  no_yard = first_release.replace(`"yard":"night"`, `"yard":"moon"`)
  unnamed = "A saved game couldn't be read, and nothing shows which yard it was in."
  [
    (first_release.replace(`"place":28`, `"place":29`), night_lost, "replaced"),
    (
      first_release.replace(`"number":5`, `"number":-5`),
      "Your saved games in Schoolyard, Village Green and Lantern Night couldn't be read, so those yards start afresh.",
      "replaced",
    ),
    (no_yard, unnamed, "replaced"),
    (
      first_release.replace(`"yard":"green","number"`, `"yard":"school","number"`),
      unnamed,
      "replaced",
    ),
    (
      no_school.replace(`"yard":"night"`, `"yard":7`),
      "Your saved game in Schoolyard couldn't be read, so that yard starts afresh. {unnamed}",
      "replaced",
    ),
    (first_release.first_bytes(400), all_lost, "unread"),
    (first_release.replace("visits", "visit"), all_lost, "unread"),
    (`{"yard":"green","visits":null}`, all_lost, "unread"),
    ("", all_lost, "unread"),
  ]
}

test "whatever the damage, the player is told until they dismiss it, in every tab, and no longer" {
  set_time_limit(120s)
  (damaged, notice, kept_as) = damaged_saves()[each(0..damaged_saves().size)]
  tab = opened_with(damaged)
  match each("wait", "play", "move on") {
    "wait" => wait(1h)
    "play" => tab.click("5 beats")
    else => go_to_yard(tab, "Harvest Fair")
  }

  expect tab.is_visible(notice)
  tab.reload()
  other = open_tab("/")
  expect tab.is_visible(notice) and other.is_visible(notice)
  tab.click("Dismiss")
  expect other.count(css(".toast")) == 0
  tab.reload()
  expect tab.count(css(".toast")) == 0 and tab.stored(:local, "{key}.{kept_as}") == damaged
}

test "whatever the damage, a shared link is to the secret that every tab goes on to play" {
  set_time_limit(120s)
  (damaged, notice, _) = damaged_saves()[each(0..damaged_saves().size)]

  // Each kind of damage costs at least one of these two yards its game.
  tab = opened_with(
    damaged.replace(
      `{"yard":"green","visits"`,
      each(`{"yard":"green","visits"`, `{"yard":"night","visits"`),
    )
  )
  earlier = open_tab("/")
  link = shared_link(tab)
  expect shared_link(earlier) == link
  tab.reload()
  expect shared_link(tab) == link and tab.is_visible(notice)
  open_tab("/").click("OK")
  tab.reload()
  expect shared_link(tab) == link
}

test "a tab that missed the damage doesn't save over it without a word" {
  (damaged, notice, _) = damaged_saves()[each(0, 5)]
  tab = open_tab("/")
  tab.store(:local, key, damaged, is_heard: false)
  go_to_yard(tab, "Harvest Fair")
  expect tab.is_visible(notice)
}

test "a notice can be dismissed when there's no room to save" {
  (damaged, notice, _) = damaged_saves()[each(0, 5)]
  tab = opened_with(damaged)
  tab.set_storage_full(true)
  tab.click("OK")
  go_to_yard(tab, "Harvest Fair")
  play_ring(tab)
  expect not tab.is_visible(notice) and tab.is_visible("3 rings left")
}

test "there's no notice if no game was lost" {
  tab = opened_with(
    each(
      first_release,
      `{"yard":"fair","visits":[]}`,
      first_release.replace(`{"yard":"green","visits"`, `{"yard":"moon","visits"`),
    )
  )
  expect tab.count(css(".toast")) == 0
  expect open_tab("/", browser: "new").count(css(".toast")) == 0
}

test "a tab that missed the last ring being spent doesn't show one more" {
  (stale, other) = apart("/?yard=school&secret=5")
  for name in ["Elsa", "Femi"] {
    other.click(name)
    play_ring(other)
  }

  miss_save(stale, other)
  stale.click("Play this ring")
  wait(2s)
  expect stale.count(css(".arch.down")) == 0 and stale.is_visible("0 rings left")
  expect stale.texts(css(".seen")) == other.texts(css(".seen"))
}

test "a tab that missed a new secret doesn't spend its rings" {
  (stale, other) = apart("/?yard=school&secret=5", other_address: "/?yard=school&secret=0")
  miss_save(stale, other)
  stale.click("Play this ring")
  wait(7s)
  expect stale.is_visible("2 rings left")
}

test "a tab that missed a new secret doesn't answer it" {
  (stale, other) = apart("/?yard=school&secret=5", other_address: "/?yard=school&secret=0")
  for tab in [stale, other] {
    play_ring(tab)
    guess_and_join(tab, ["5 beats"])
  }

  pick_place(stale, 3)
  miss_save(stale, other)
  stale.click("Play, naming 5 beats")
  expect stale.stored(:local, key) == other.stored(:local, key)
  expect stale.value("Your place") == "" and stale.count(css(".replay, .verdict")) == 0
}

test "a tab that missed the answer shows the place that was really taken" {
  (stale, other) = apart("/?yard=school&secret=5")
  for (tab, place) in [(stale, 3), (other, 5)] {
    play_ring(tab)
    guess_and_join(tab, ["5 beats"])
    pick_place(tab, place)
  }

  other.click("Play, naming 5 beats")
  miss_save(stale, other)
  stale.click("Play, naming 5 beats")

  // Five beats catch number 5 first.
  wait(4s)
  expect stale.is_visible("You are caught.")
}

test "a tab that missed a ring being played doesn't end that game without asking" {
  (stale, other) = apart("/?yard=school&secret=5")
  play_ring(other)
  miss_save(stale, other)
  stale.click("New secret")
  expect stale.stored(:local, key) == other.stored(:local, key)
  expect stale.is_visible("1 ring left")
  expect stale.is_visible(dropped)

  stale.click("New secret")
  stale.click("Give it up")
  expect stale.is_visible("2 rings left")
}

test "giving up one secret doesn't end the game that another tab began meanwhile" {
  one = open_tab("/?yard=school&secret=5")
  play_ring(one)
  one.click("New secret")
  two = open_tab("/?yard=school&secret=0")
  two.click("Give it up")
  play_ring(two)
  begun = two.stored(:local, key)
  one.click("Give it up")
  expect one.stored(:local, key) == begun and two.is_visible("1 ring left")
}

test "a tab that missed a guess doesn't rub it out" {
  (stale, other) = apart("/?yard=fair&secret=5")
  click_each(other, ["5 beats", "The ring reverses"])
  miss_save(stale, other)
  stale.click("Hats are skipped")
  expect stale.is_checked("The ring reverses") and not stale.is_checked("Hats are skipped")
  expect stale.texts(css(`.lengths [aria-pressed="true"]`)) == ["5"]
}

// This is the same secret in both, begun again with another ring, so the final rings differ.
test "a tab that missed a fresh start doesn't take a place in a ring that it never showed" {
  (stale, other) = apart("/?yard=night&secret=5")
  other.click("Suggest a ring")
  for tab in [stale, other] {
    play_ring(tab)
    guess_and_join(tab, ["5 beats"])
  }

  expect stale.count(css(".player")) != other.count(css(".player"))
  pick_place(stale, 3)
  miss_save(stale, other)
  stale.click("Play, naming 5 beats")
  expect stale.stored(:local, key) == other.stored(:local, key)
  expect stale.value("Your place") == ""
}

test "a tab that missed a change of yard shows the ring that it spends" {
  (stale, other) = apart("/?yard=school&secret=5")
  go_to_yard(other, "Harvest Fair")
  miss_save(stale, other)
  stale.click("Play this ring")
  wait(2s)
  expect stale.is_visible("Dev, in place 5, is caught first.")
}

test "three kinds of loss share one notice, which one OK ends for good" {
  set_time_limit(120s)
  tab = open_tab("/?yard=school&secret=1")
  play_ring(tab)
  for yard in ["green", "fair"] {
    tab.visit("/?yard={yard}&secret=1")
    play_ring(tab)
    tab.visit("/?yard={yard}&secret=2")
    tab.click("Give it up")
    play_ring(tab)
  }

  damaged = save_in(tab)
    .replace(`"school","number":1`, `"school","number":-1`)
    .replace(`"green","number":1`, `"green","number":-1`)
    .replace(`"fair","number":2`, `"fair","number":1`)
  tab.store(:local, key, damaged)
  tab.reload()
  notice = [
    "Your saved game in Schoolyard couldn't be read, so that yard starts afresh.",
    "The game that Village Green kept couldn't be read, so you can't go back to it.",
    "Harvest Fair had two games at one secret, so the one that it kept is gone.",
  ].join(" ")
  expect tab.is_visible(notice) and tab.count(css(".toast")) == 1
  tab.click("5 beats")
  tab.reload()
  expect tab.is_visible(notice) and tab.count(css(".toast")) == 1
  tab.click("OK")
  expect tab.count(css(".toast")) == 0
  tab.reload()
  expect tab.count(css(".toast")) == 0

  expect tab.texts(css(".seen")) == ["Caught first: 2. Last left: 4."]
  expect not tab.is_visible("Go back")
  go_to_yard(tab, "Village Green")
  expect tab.texts(css(".seen")) == ["Caught first: 3. Last left: 1."]
  expect not tab.is_visible("Go back")
  go_to_yard(tab, "Schoolyard")
  expect tab.is_visible("2 rings left") and not tab.is_visible("Go back")
}
