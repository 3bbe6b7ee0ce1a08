import test_tabs { BrowserTab, css, open_tab, wait }
import ./helpers {
  address_of, answer_at, friend_at, go_to_yard, guess_and_join, key, night_lost, pick_place,
  play_ring, save_in, shared_link, threes,
}
import ./rhyme { Rhyme }
import ./yard { Yard }

with test_tabs

const first_clue = "Caught first: 3. Last left: 4."

fn with_one_clue() -> BrowserTab {
  tab = open_tab(address_of(:school, threes))
  play_ring(tab)
  tab.click("3 beats")
  tab
}

test "each yard keeps its own game, through a reload" {
  tab = with_one_clue()
  go_to_yard(tab, "Harvest Fair")
  expect tab.count(css(".seen")) == 0 and tab.is_visible("4 rings left")
  tab.reload()
  expect tab.count(css(".yard-fair")) == 1
  go_to_yard(tab, "Schoolyard")
  expect tab.texts(css(".seen")) == [first_clue] and tab.is_visible("Your guess fits this ring.")
}

test "a ring still counts if the page is reloaded, or the yard is left, while it's playing" {
  tab = open_tab(address_of(:school, threes))
  tab.click("Play this ring")
  wait(2s)
  tab.reload()
  expect tab.texts(css(".seen")) == [first_clue]
  tab.click("Elsa")
  tab.click("Play this ring")
  go_to_yard(tab, "Village Green")
  expect tab.is_visible("Play this ring") and tab.count(css(".eyelids.shut")) == 0
  go_to_yard(tab, "Schoolyard")
  expect tab.is_visible("0 rings left")
}

test "a new secret, or a link to one, asks before it ends a game that's under way" {
  tab = with_one_clue()
  tab.click("New secret")
  tab.click("Keep going")
  tab.visit(address_of(:school, Rhyme { first: 4, second: 4 }))
  tab.click("Keep going")
  expect tab.texts(css(".seen")) == [first_clue]
  tab.click("New secret")
  tab.click("Give it up")
  expect tab.is_visible("2 rings left") and tab.count(css(`.lengths [aria-pressed="true"]`)) == 0
}

test "a yard's stars wait for the end of the count, and outlast the game" {
  tab = with_one_clue()
  tab.click("Join the big game")
  answer_at(tab, 3, "3 beats")
  expect tab.count(css(".yard-stars .earned")) == 0
  tab.click("To the end")
  expect tab.count(css(".yard-stars .earned")) == 2
  tab.click("Another secret here")
  expect tab.count(css(".yard-stars .earned")) == 2 and tab.is_visible("Play this ring")
}

test "a place that's picked in one yard isn't carried to another" {
  tab = with_one_clue()
  tab.click("Join the big game")
  pick_place(tab, 3)
  go_to_yard(tab, "Village Green")
  play_ring(tab)
  guess_and_join(tab, ["3 beats"])
  expect tab.value("Your place") == ""
}

test "two tabs that play at once share one allowance of rings" {
  one = open_tab(address_of(:school, threes))
  two = open_tab("/")
  two.click("Elsa")
  one.click("Play this ring")
  two.click("Play this ring")
  wait(7s)
  one.click("Femi")
  one.click("Hana in a hat")
  expect one.count(css("#play")) == 0
  expect one.texts(css(".seen")) == [first_clue, "Caught first: 3. Last left: 1."]
  expect two.texts(css(".seen")) == one.texts(css(".seen"))
}

test "the game can be played with a bad link, a damaged save or no room to save" {
  tab = open_tab("/?yard=moon&secret=-4")
  tab.store(:local, key, `{"yard": "fair", "visits": [{"game": 7}]}`)
  tab.reload()
  tab.set_storage_full(true)
  play_ring(tab)
  expect tab.count(css(".yard-fair")) == 1 and tab.is_visible("3 rings left")
}

const bad_link = "That link isn't to a secret, so this is your own game."

test "a bad link says so, and leaves the game that's under way as it was" {
  tab = with_one_clue()
  before = tab.stored(:local, key)
  tab.visit(
    each(
      "/?yard=night&secret=123.",
      "/?yard=fair&secret=100000",
      "/?yard=moon&secret=5",
      "/?secret=5",
    )
  )

  expect tab.is_visible(bad_link) and tab.address() == "/"
  expect tab.texts(css(".seen")) == [first_clue]
  expect tab.stored(:local, key) == before
  tab.reload()
  expect not tab.is_visible(bad_link)
}

test "an address with a yard or a secret either opens just that secret, or says that it can't" {
  set_time_limit(120s)
  yard = each("", "yard", "yard=", "yard=moon", "yard=Fair", "yard=fair")
  secret = each(
    "",
    "secret=",
    "secret=x",
    "secret=-1",
    "secret=0",
    "secret=99999",
    "secret=100000",
    "secret=1.5",
    "secret=99999999999999999999",
  )
  address = "/?{["from=friend", yard, secret].filter(part => part != "").join("&")}"
  is_link = yard != "" or secret != ""
  is_good = yard == "yard=fair" and secret is "secret=0" | "secret=99999"

  tab = open_tab(address)
  expect tab.is_visible(bad_link) == (is_link and not is_good)
  expect tab.address() == if is_link { "/" } else { address }
  if is_good {
    expect shared_link(tab).ends_with("/?{yard}&{secret}")
  } else {
    expect tab.stored_keys(:local).is_empty()
  }
}

test "a secret that's shared before any ring is played is still there after a reload" {
  tab = open_tab("/")
  link = shared_link(tab)
  tab.reload()
  expect shared_link(tab) == link
}

test "a secret that's shared while the notice of a lost game is up outlasts a reload, in every tab" {
  tab = open_tab("/?yard=night&secret=5")
  play_ring(tab)
  tab.store(:local, key, save_in(tab).replace(`"stars":0`, `"stars":9`))
  tab.reload()
  link = shared_link(tab)
  tab.reload()
  other = open_tab("/")
  expect shared_link(tab) == link and shared_link(other) == link
  expect tab.is_visible(night_lost) and other.is_visible(night_lost)

  friend = friend_at(link)
  for player in [tab, friend] { play_ring(player) }
  expect tab.count(css(".seen")) == 1 and friend.texts(css(".seen")) == tab.texts(css(".seen"))
}

type Step = visit(Yard) | guess | play | reload | new_secret

fn take_step(tab: BrowserTab, step: Step) {
  match step {
    :visit(yard) => go_to_yard(tab, yard.title)
    :guess => tab.click("3 beats")
    :reload => tab.reload()
    :play => {
      tab.click(css("#play"))
      tab.click("Skip")
    }
    :new_secret => {
      tab.click("New secret")
      if tab.is_visible("Give it up") { tab.click("Give it up") }
    }
  }
}

const steps: List<Step> = [:visit(:school), :visit(:fair), :guess, :play, :reload, :new_secret]

test "whatever came before, a link is to the secret that its sender goes on to play" {
  set_time_limit(120s)
  tab = open_tab("/")
  take_step(tab, steps[each(0..6)])
  take_step(tab, steps[each(0..6)])
  link = shared_link(tab)
  tab.close()

  later = open_tab("/")
  take_step(later, :play)
  friend = friend_at(link)
  take_step(friend, :play)
  expect friend.texts(css(".seen")) == later.texts(css(".seen")) and shared_link(later) == link
}
