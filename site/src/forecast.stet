// What a ring would show if one of some rhymes were the secret. This is never told which is.
import ./clue { Glimpse, glimpse }
import ./counting { Ring }
import ./rhyme { Rhyme }

pub data Outcome { seen: Glimpse, rhymes: List<Rhyme> }

// Groups the theories by what each says would be seen.
pub fn split(theories: [Rhyme], ring: Ring) -> Map<Glimpse, List<Rhyme>> {
  claim every seen: Glimpse {
    (result.get(seen) else []) == theories.filter(theory => glimpse(ring, theory) == seen)
  }

  claim every _, rhymes in result { not rhymes.is_empty() }

  var groups = Map<Glimpse, List<Rhyme>>()
  for theory in theories { groups.get_or_insert(glimpse(ring, theory), []).push(theory) }
  groups
}

// They're in order of first catch, and then of last child.
pub fn outcomes(open: [Rhyme], ring: Ring) -> List<Outcome> {
  claim every outcome in result {
    not outcome.rhymes.is_empty()
      and outcome.rhymes == open.filter(rhyme => glimpse(ring, rhyme) == outcome.seen)
  }

  claim every rhyme in open { result.any(outcome => outcome.seen == glimpse(ring, rhyme)) }
  claim result.all_distinct(outcome => outcome.seen)
  claim every i in 1..result.size {
    (before, after) = (result[i - 1].seen, result[i].seen)
    before.first_caught < after.first_caught
      or (before.first_caught == after.first_caught and before.last_left <= after.last_left)
  }

  split(open, ring)
    .map((seen, rhymes) => Outcome { seen, rhymes })
    .sorted_by(outcome => (outcome.seen.first_caught, outcome.seen.last_left))
}

// Returns how many rhymes share the commonest outcome, or none if there are no outcomes.
pub fn commonest(found: [Outcome]) -> Size? {
  claim (result is none) == found.is_empty()
  claim if result is some(most) {
    found.any(outcome => outcome.rhymes.size == most)
      and found.all(outcome => outcome.rhymes.size <= most)
  }

  found.map(outcome => outcome.rhymes.size).max()
}
