// Suggesting a ring to try. This is never told the secret, so it knows no more than the player.
import ./counting { Ring }
import ./forecast { split }
import ./lineup { Child, is_practice_ring, smallest_ring }
import ./rhyme { Rhyme }

// Returns every ring that the children on the bench can make, smallest first.
fn possible_rings() -> List<Ring> {
  claim result.all(ring => is_practice_ring(ring))

  var rings = List<Ring>()
  for size in smallest_ring..=Child.all.size {
    for pattern in 0..(1 << size) {
      ring = Ring { hats: List.filled_by(size, place => (pattern >> place) & 1 == 1) }
      if is_practice_ring(ring) { rings.push(ring) }
    }
  }

  rings
}

// Picks the ring that leaves the fewest theories on average, and the smallest if several do.
pub fn best_ring(theories: [Rhyme]) -> Ring {
  claim is_practice_ring(result)

  possible_rings()
      .min_by(ring => split(theories, ring).values().sum(group => group.size * group.size))
    else panic("the bench can't make a ring")
}
