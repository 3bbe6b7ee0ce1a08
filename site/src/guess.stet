// The player's theory, which may be only partly filled in.
import json { Json }
import ./rhyme { Beats, Rhyme }
import ./yard { Yard }

pub data Guess {
  first: Beats? = none,
  second: Beats? = none,
  skips_hats: Bool = false,
  reverses: Bool = false,
}

pub Guess is Json

pub fn Guess.naming(rhyme: Rhyme) -> Guess {
  claim result.rhyme() == rhyme
  claim every yard: Yard { result.is_offered_in(yard) == yard.allows(rhyme) }

  Guess {
    first: rhyme.first,
    second: if rhyme.has_two_verses() { rhyme.second } else { none },
    skips_hats: rhyme.skips_hats,
    reverses: rhyme.reverses,
  }
}

// Returns none until a length has been chosen. With no second verse, the first is repeated.
pub fn Guess.rhyme(self) -> Rhyme? {
  first = try @first
  Rhyme { first, second: @second else first, skips_hats: @skips_hats, reverses: @reverses }
}

// Whether the yard has a control for each thing that's filled in.
pub fn Guess.is_offered_in(self, yard: Yard) -> Bool {
  claim if result and @rhyme() is some(named) { yard.allows(named) }

  (yard.may_skip_hats or not @skips_hats)
    and (yard.may_reverse or not @reverses)
    and (yard.may_alternate or @second is none)
}
