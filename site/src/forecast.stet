// What a ring would show if one of some rhymes were the secret. This is never told which is.
import ./clue { Glimpse, glimpse }
import ./counting { Ring }
import ./rhyme { Rhyme }

pub data Outcome { seen: Glimpse, rhymes: List<Rhyme> }

// Groups the theories by what each says would be seen.
pub fn split(theories: [Rhyme], ring: Ring) -> Map<Glimpse, List<Rhyme>> {
  var groups = Map<Glimpse, List<Rhyme>>()
  for theory in theories { groups.get_or_insert(glimpse(ring, theory), []).push(theory) }
  groups
}

// They're in order of first catch, and then of last child.
pub fn outcomes(open: [Rhyme], ring: Ring) -> List<Outcome> {
  split(open, ring)
    .map((seen, rhymes) => Outcome { seen, rhymes })
    .sorted_by(outcome => (outcome.seen.first_caught, outcome.seen.last_left))
}

// Returns how many rhymes share the commonest outcome, or none if there are no outcomes.
pub fn commonest(found: [Outcome]) -> Size? { found.map(outcome => outcome.rhymes.size).max() }
