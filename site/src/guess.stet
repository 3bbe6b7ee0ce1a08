// The player's theory, which may be only partly filled in.
import json { Json }
import ./rhyme { Beats, Rhyme }

pub data Guess {
  first: Beats? = none,
  second: Beats? = none,
  skips_hats: Bool = false,
  reverses: Bool = false,
}

pub Guess is Json

// Returns none until a length has been chosen. With no second verse, the first is repeated.
pub fn Guess.rhyme(self) -> Rhyme? {
  first = try @first
  Rhyme { first, second: @second else first, skips_hats: @skips_hats, reverses: @reverses }
}
