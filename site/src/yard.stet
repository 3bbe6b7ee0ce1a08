// The yards are the game's levels. Each may have one more custom than the one before.
import json { Json }
import random
import ./rhyme { Rhyme, fewest_beats, most_beats }

// `rings` is how many rings may be tried before the big game.
pub table Yard | title: Str | rings: Size | may_skip_hats: Bool | may_reverse: Bool
    | may_alternate: Bool {
  school | "Schoolyard"    | 2 | false | false | false
  green  | "Village Green" | 3 | true  | false | false
  fair   | "Harvest Fair"  | 4 | true  | true  | false
  night  | "Lantern Night" | 5 | true  | true  | true
}

pub Yard is Json

// Together with a yard, this settles the secret, so a friend can be given the same one.
pub type SecretNumber = Int where 0 <= it < secret_numbers
pub const secret_numbers = 100_000

pub fn Yard.allows(self, rhyme: Rhyme) -> Bool {
  claim result == match self {
    :school => rhyme.first == rhyme.second and not rhyme.reverses and not rhyme.skips_hats
    :green => rhyme.first == rhyme.second and not rhyme.reverses
    :fair => rhyme.first == rhyme.second
    :night => true
  }

  (@may_skip_hats or not rhyme.skips_hats)
    and (@may_reverse or not rhyme.reverses)
    and (@may_alternate or not rhyme.has_two_verses())
}

// Returns every rhyme that could be this yard's secret.
pub fn Yard.theories(self) -> List<Rhyme> {
  claim every rhyme: Rhyme { result.has(rhyme) == @allows(rhyme) }
  claim result.all_distinct(rhyme => rhyme)

  all_rhymes().filter(rhyme => @allows(rhyme))
}

fn all_rhymes() -> List<Rhyme> {
  claim every rhyme: Rhyme { result.has(rhyme) }
  claim result.all_distinct(rhyme => rhyme)

  var rhymes = List<Rhyme>()
  for first in fewest_beats..=most_beats {
    for second in fewest_beats..=most_beats {
      invariant every rhyme: Rhyme {
        rhymes.has(rhyme)
          == (rhyme.first < first or (rhyme.first == first and rhyme.second < second))
      }

      rhymes.push(Rhyme { first, second })
      rhymes.push(Rhyme { first, second, skips_hats: true })
      rhymes.push(Rhyme { first, second, reverses: true })
      rhymes.push(Rhyme { first, second, skips_hats: true, reverses: true })
    }
  }

  rhymes
}

pub fn Yard.secret(self, number: SecretNumber) -> Rhyme {
  claim never panics
  claim @allows(result)

  var rng = random.stream(number, Int(self))
  theories = @theories()
  prove theories.has(Rhyme { first: fewest_beats, second: fewest_beats })
  theories[rng.below(theories.size)]
}
