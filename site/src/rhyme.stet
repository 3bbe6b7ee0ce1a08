// A rhyme, with the customs that go with it. The secret is one of these, and so is each theory.
import json { Json }

pub const fewest_beats = 3
pub const most_beats = 12

pub type Beats = Int where fewest_beats <= it <= most_beats

// The two verses take turns. A rhyme with one verse has the same length in both fields, so no two
// values describe the same way of counting.
pub data Rhyme { first: Beats, second: Beats, skips_hats: Bool = false, reverses: Bool = false }
pub Rhyme is Json

pub fn Rhyme.has_two_verses(self) -> Bool { @first != @second }

// Returns how many beats lead up to a catch. The first catch is turn 0.
pub fn Rhyme.beats_in(self, turn: Int) -> Beats {
  if turn % 2 == 0 { @first } else { @second }
}

// Returns whether the count runs down the places, and not up them, on this turn.
pub fn Rhyme.runs_backward(self, turn: Int) -> Bool { @reverses and turn % 2 == 1 }

// Gives words such as "5 then 3 beats, skipping hats".
pub fn Rhyme.description(self) -> Text {
  var words = if @has_two_verses() { "{@first} then {@second} beats" } else { "{@first} beats" }
  if @skips_hats { words.add(", skipping hats") }
  if @reverses { words.add(", reversing") }
  words
}

expect Rhyme { first: 7, second: 7, reverses: true }.description() == "7 beats, reversing"

expect Rhyme { first: 5, second: 3, skips_hats: true }.description()
  == "5 then 3 beats, skipping hats"
