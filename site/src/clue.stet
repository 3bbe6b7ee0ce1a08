// What the player learns from a ring, and which theories that leaves.
import ./counting { Ring, count_out }
import ./rhyme { Rhyme }

// This is all that the player sees of a count.
pub data Glimpse { first_caught: Int, last_left: Int }

pub data Clue { ring: Ring, seen: Glimpse }

pub fn glimpse(ring: Ring, rhyme: Rhyme) -> Glimpse {
  claim never panics
  claim result.first_caught == count_out(ring, rhyme).turns[0].beats[rhyme.first - 1]
  claim result.last_left == count_out(ring, rhyme).last_left
  claim result.first_caught != result.last_left

  count = count_out(ring, rhyme)
  Glimpse { first_caught: count.turns[0].caught(), last_left: count.last_left }
}

pub fn Clue.fits(self, theory: Rhyme) -> Bool { glimpse(@ring, theory) == @seen }

pub fn survivors(theories: [Rhyme], clues: [Clue]) -> List<Rhyme> {
  theories.filter(theory => clues.all(clue => clue.fits(theory)))
}
