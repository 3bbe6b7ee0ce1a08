// The saved games that have been set aside, and what the player is told of them.
import ./yard { Yard }

// Each list has the yards where that kind of loss happened.
pub data Losses {
  // The game being played couldn't be read. There's a none for one whose yard can't be told.
  games: List<Yard?> = [],

  // The kept game couldn't be read.
  kept_games: List<Yard> = [],

  // The kept game was dropped for being at the secret that's being played.
  doubled: List<Yard> = [],
}

pub fn Losses.is_empty(self) -> Bool { self == Losses {} }

// Returns what's still to be told once the notice of `told` has been dismissed.
pub fn Losses.without(self, told: Losses) -> Losses {
  Losses {
    games: untold(@games, told.games),
    kept_games: untold(@kept_games, told.kept_games),
    doubled: untold(@doubled, told.doubled),
  }
}

// If more of a kind has been lost since the notice went up, all of that kind is told again.
fn untold<T: Equal + Copy>(lost: List<T>, told: List<T>) -> List<T> {
  if lost == told { [] } else { lost }
}

pub fn Losses.notice(self) -> Text {
  var sentences = List<Text>()
  yards = Yard.all.filter(yard => @games.has(yard))
  if yards.size == Yard.all.size {
    sentences.push("Your saved games couldn't be read, so every yard starts afresh.")
  } else if yards.size == 1 {
    sentences.push(
      "Your saved game in {names(yards)} couldn't be read, so that yard starts afresh."
    )
  } else if yards.size > 1 {
    sentences.push(
      "Your saved games in {names(yards)} couldn't be read, so those yards start afresh."
    )
  }

  if @games.has(none) and yards.size < Yard.all.size {
    sentences.push("A saved game couldn't be read, and nothing shows which yard it was in.")
  }

  keepers = Yard.all.filter(yard => @kept_games.has(yard))
  if keepers.size == 1 {
    sentences.push(
      "The game that {names(keepers)} kept couldn't be read, so you can't go back to it."
    )
  } else if keepers.size > 1 {
    sentences.push(
      "The games that {names(keepers)} kept couldn't be read, so you can't go back to them."
    )
  }

  for yard in Yard.all.filter(other => @doubled.has(other)) {
    sentences.push("{yard.title} had two games at one secret, so the one that it kept is gone.")
  }

  sentences.join(" ")
}

fn names(yards: [Yard]) -> Text {
  require not yards.is_empty()

  others = yards[..yards.size - 1].map(yard => yard.title)
  last = yards[yards.size - 1].title
  if others.is_empty() { last } else { "{others.join(", ")} and {last}" }
}

expect Losses { kept_games: [:night, :school, :night] }.notice()
  == "The games that Schoolyard and Lantern Night kept couldn't be read, so you can't go back to them."
