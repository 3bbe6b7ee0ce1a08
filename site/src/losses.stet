// What the player is told when saved games have been set aside.
import ./yard { Yard }

// `lost` has a none for a game whose yard can't be told.
pub fn notice(lost: [Yard?]) -> Text {
  titles = Yard.all.filter(yard => lost.has(yard)).map(yard => yard.title)
  if titles.size == Yard.all.size {
    return "Your saved games couldn't be read, so every yard starts afresh."
  }

  var sentences = List<Text>()
  if titles is [only] {
    sentences.push("Your saved game in {only} couldn't be read, so that yard starts afresh.")
  } else if titles.last() is some(last) {
    names = "{titles[..titles.size - 1].join(", ")} and {last}"
    sentences.push("Your saved games in {names} couldn't be read, so those yards start afresh.")
  }

  if lost.has(none) {
    sentences.push("A saved game couldn't be read, and nothing shows which yard it was in.")
  }

  sentences.join(" ")
}
