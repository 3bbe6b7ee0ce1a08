// What the player is told when saved games have been set aside.
import ./yard { Yard }

// `lost` has a none for a game whose yard can't be told.
pub fn notice(lost: [Yard?], lost_kept: [Yard], doubled: [Yard]) -> Text {
  var sentences = List<Text>()
  yards = Yard.all.filter(yard => lost.has(yard))
  if yards.size == Yard.all.size {
    sentences.push("Your saved games couldn't be read, so every yard starts afresh.")
  } else if yards.size == 1 {
    sentences.push(
      "Your saved game in {names(yards)} couldn't be read, so that yard starts afresh."
    )
  } else if yards.size > 1 {
    sentences.push(
      "Your saved games in {names(yards)} couldn't be read, so those yards start afresh."
    )
  }

  if lost.has(none) and yards.size < Yard.all.size {
    sentences.push("A saved game couldn't be read, and nothing shows which yard it was in.")
  }

  keepers = Yard.all.filter(yard => lost_kept.has(yard))
  if keepers.size == 1 {
    sentences.push(
      "The game that {names(keepers)} kept couldn't be read, so you can't go back to it."
    )
  } else if keepers.size > 1 {
    sentences.push(
      "The games that {names(keepers)} kept couldn't be read, so you can't go back to them."
    )
  }

  for yard in Yard.all.filter(other => doubled.has(other)) {
    sentences.push("{yard.title} had two games at one secret, so the one that it kept is gone.")
  }

  sentences.join(" ")
}

fn names(yards: [Yard]) -> Text {
  require not yards.is_empty()

  others = yards[..yards.size - 1].map(yard => yard.title)
  last = yards[yards.size - 1].title
  if others.is_empty() { last } else { "{others.join(", ")} and {last}" }
}

expect notice([], [:night, :school, :night], [])
  == "The games that Schoolyard and Lantern Night kept couldn't be read, so you can't go back to them."
