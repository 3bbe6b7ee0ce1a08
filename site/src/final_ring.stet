// Choosing the ring for the big game, so that a wrong theory doesn't lead to the safe place.
import ./counting { Ring, count_out }
import ./rhyme { Rhyme }

const smallest = 24
const largest = 36

// Returns the rings that are tested. Each size comes with a hat on every second, third or fourth
// child. `shift` only changes which size is listed first, and so which wins a tie.
pub fn candidates(shift: Size) -> List<Ring> {
  sizes = largest - smallest + 1
  var rings = List<Ring>()
  for i in 0..sizes {
    size = smallest + (i + shift) % sizes
    for gap in [3, 4, 2] {
      rings.push(Ring { hats: List.filled_by(size, place => (place + 1) % gap == 0) })
    }
  }

  rings
}

pub fn safe_place(ring: Ring, rhyme: Rhyme) -> Int { count_out(ring, rhyme).last_left }

// Counts the wrong theories that would lead to the safe place anyway.
fn lucky_theories(ring: Ring, secret: Rhyme, survivors: [Rhyme]) -> Int {
  safe = safe_place(ring, secret)
  survivors.count(theory => theory != secret and safe_place(ring, theory) == safe)
}

fn places_predicted(ring: Ring, survivors: [Rhyme]) -> Int {
  Set.of(survivors.map(theory => safe_place(ring, theory))).size
}

// Picks the ring with the fewest lucky theories, and of those, the one where the survivors
// disagree with each other most.
pub fn choose(rings: [Ring], secret: Rhyme, survivors: [Rhyme]) -> Ring {
  require not rings.is_empty()
  claim rings.has(result)
  claim every ring in rings {
    lucky_theories(result, secret, survivors) <= lucky_theories(ring, secret, survivors)
  }

  // Nobody is saved by a wrong theory, if any of the rings could have prevented that.
  claim if rings.any(ring => exposes(ring, secret, survivors)) {
    exposes(result, secret, survivors)
  }

  rings.min_by(
    ring => (lucky_theories(ring, secret, survivors), -places_predicted(ring, survivors))
  ) else panic("there are no rings")
}

// Whether every wrong theory disagrees with the secret about the safe place.
pub spec fn exposes(ring: Ring, secret: Rhyme, survivors: [Rhyme]) -> Bool {
  every theory in survivors {
    theory == secret or count_out(ring, theory).last_left != count_out(ring, secret).last_left
  }
}
