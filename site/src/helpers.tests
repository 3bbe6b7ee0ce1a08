import test_tabs { BrowserTab, css, open_blank_tab, open_tab }
import ./counting { Ring }
import ./rhyme { Rhyme }
import ./yard { SecretNumber, Yard, secret_numbers }

pub const threes = Rhyme { first: 3, second: 3 }

// In a picture such as "..^.", each ^ is a child in a hat.
pub fn ring_of(picture: Str) -> Ring { Ring { hats: picture.bytes.map(mark => mark == '^') } }

// Returns the first number that gives a yard this secret.
pub fn number_of(yard: Yard, secret: Rhyme) -> SecretNumber {
  for number in 0..secret_numbers {
    if yard.secret(number) == secret { return number }
  }

  panic("no number has that secret")
}

pub fn address_of(yard: Yard, secret: Rhyme) -> Text {
  "/?yard={yard.name}&secret={number_of(yard, secret)}"
}

// This plays as the children do. They queue up, and whoever passes the arch goes to the back.
pub fn order_by_queue(ring: Ring, rhyme: Rhyme) -> List<Int> {
  var queue = List<Int>.filled_by(ring.size(), place => place + 1)
  var caught = List<Int>(), verses = (rhyme.first, rhyme.second)
  while queue.size > 1 {
    are_hats_safe = rhyme.skips_hats and not queue.all(child => ring.hats[child - 1])
    var beats_left: Int = verses.0
    while beats_left > 0 {
      child = queue.remove(0)
      if not (are_hats_safe and ring.hats[child - 1]) { beats_left -= 1 }
      if beats_left == 0 { caught.push(child) } else { queue.push(child) }
    }

    verses = (verses.1, verses.0)
    if rhyme.reverses { queue.reverse() }
  }

  caught + queue
}

// Reads the big game's ring from the picture.
pub fn ring_shown(tab: BrowserTab) -> Ring {
  hatted = tab.texts(css(".figure:has(.hat) .bib"))
  Ring { hats: List.filled_by(tab.count(css(".bib")), place => hatted.has("{place + 1}")) }
}

// Repeats a picture such as ".^" until there are this many children.
pub fn ring_repeating(picture: Str, size: Size) -> Ring {
  ring_of(picture.repeat(size).first_bytes(size))
}

pub fn click_each(tab: BrowserTab, labels: [Str]) {
  for label in labels { tab.click(label) }
}

pub fn go_to_yard(tab: BrowserTab, title: Str) { tab.click(css(".yard", text: title)) }

pub fn play_ring(tab: BrowserTab) {
  tab.click("Play this ring")
  tab.click("Skip")
}

pub fn arrange(tab: BrowserTab, names: [Str]) {
  tab.click("Clear the ring")
  click_each(tab, names)
}

// `guess` has the labels to click, such as "5 beats" and "Hats are skipped".
pub fn guess_and_join(tab: BrowserTab, guess: [Str]) {
  click_each(tab, guess)
  tab.click("Join the big game")
}

pub const tens_on_the_slate = ["Tap to guess", "10 beats, open"]

// Opens a tab, plays the opening ring, guesses and joins the big game.
pub fn joined(address: Str, guess: [Str]) -> BrowserTab {
  tab = open_tab(address)
  play_ring(tab)
  guess_and_join(tab, guess)
  tab
}

pub fn pick_place(tab: BrowserTab, place: Int) { tab.type("Your place", "{place}") }

// Starts the big game's count. `naming` is the guess in words, which its button has to show.
pub fn answer_at(tab: BrowserTab, place: Int, naming: Str) {
  pick_place(tab, place)
  tab.click("Play, naming {naming}")
}

// At Lantern Night this gives the forecast a list, which makes the stage as tall as it gets.
pub fn leave_twelve_open(tab: BrowserTab) {
  tab.click("Cross out group")
  for first in 3..=8 {
    for second in 11..=12 {
      tab.click("{first} then {second} beats, reversing, crossed out")
    }
  }
}

// Reads how many rhymes the slate says are open, and checks that it draws as many.
pub fn open_count(tab: BrowserTab) -> Int {
  said = tab.texts(css(".open-count strong"))[0].to_int() else panic("the slate has no count")
  expect tab.count(css(".rhyme:not(.crossed-out)")) == said
  said
}

// Reads whether the game is helped, which the bench and the slate have to agree on.
pub fn is_helped(tab: BrowserTab) -> Bool {
  is_said = tab.is_visible("This game is helped, so it can't earn a ribbon.")
  expect tab.texts(css("#suggestion-cost"))
    == [if is_said { "This game is helped" } else { "Help costs the ribbon" }]
  is_said
}

pub fn yard_labels(tab: BrowserTab) -> List<Text> {
  List.filled_by(
    4,
    i => tab.attribute(css("[role=tab]:nth-of-type({i + 1}) .yard-stars"), "aria-label") else "",
  )
}

// Returns the stars and the ribbons on the tabs.
pub fn on_tabs(tab: BrowserTab) -> (Int, Int) {
  (tab.count(css(".yard-stars .earned")), tab.count(css(".yard [aria-label=Ribbon]")))
}

// Returns those in the verdict.
pub fn in_verdict(tab: BrowserTab) -> (Int, Int) {
  (tab.count(css(".verdict .earned")), tab.count(css(".verdict .ribbon")))
}

pub const key = "counting-out-secret"
pub const dropped = "That wasn't done, because another tab had changed this game."

pub const night_lost =
  "Your saved game in Lantern Night couldn't be read, so that yard starts afresh."

pub fn save_in(tab: BrowserTab) -> Text { tab.stored(:local, key) else panic("nothing was saved") }

pub fn opened_with(save: Str) -> BrowserTab {
  tab = open_blank_tab()
  tab.store(:local, key, save)
  tab.visit("/")
  tab
}

// Opens two tabs that don't hear of each other's saves, until miss_save passes one on.
pub fn apart(address: Str, other_address: Str? = none) -> (BrowserTab, BrowserTab) {
  (open_tab(address), open_tab(other_address else address, browser: "other"))
}

// A tab that's frozen, or in the back/forward cache, misses another tab's saves like this.
pub fn miss_save(stale: BrowserTab, other: BrowserTab) {
  stale.store(:local, key, other.stored(:local, key), is_heard: false)
}

pub fn shared_link(tab: BrowserTab) -> Text {
  tab.click("Share")
  tab.copied() else panic("nothing was copied")
}

// Opens a shared link in a browser that has nothing saved.
pub fn friend_at(link: Str) -> BrowserTab {
  query = link.cut('?').1 else panic("the link has no secret")
  open_tab("/?{query}", browser: "friend")
}
