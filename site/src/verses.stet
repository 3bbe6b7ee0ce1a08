// The words that nobody says aloud. They're written out once the big game is played.
import ./rhyme { Beats }

// Each word is one beat.
pub table verse(beats: Beats) -> Str {
  3  => "Pip, pop, stop!"
  4  => "Salt, spoon, cat, moon!"
  5  => "Who let the goose loose?"
  6  => "One for the crow, now go!"
  7  => "Bell in the well, I won't tell!"
  8  => "Fox in the lane, and here comes rain!"
  9  => "Three wet hens and a duck, out of luck!"
  10 => "Mouse in the clock and a hole in your sock!"
  11 => "Six pears and a plum and a bang on the drum!"
  12 => "The queen lost her crown, and so now the arch comes down!"
}

// `beat` starts at 1.
pub fn word(beats: Beats, beat: Int) -> Str { verse(beats).words().list()[beat - 1] }

test "a verse has a word for each beat" (beats: Beats) {
  expect verse(beats).words().list().size == beats
}
