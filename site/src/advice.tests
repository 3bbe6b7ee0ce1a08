import ./lineup { Lineup, cast_of }
import ./yard { Yard }

test "every ring that might be suggested can be made from the bench" {
  expect possible_rings().all(ring => Lineup(cast_of(ring)).ring() == ring)
}

// Returns the most rings that the advice takes to leave one theory, whichever is the secret.
fn rings_needed(theories: [Rhyme]) -> Int {
  if theories.size == 1 { return 0 }
  groups = split(theories, best_ring(theories)).values()
  if groups.size == 1 { panic("no ring tells these theories apart") }
  1 + (groups.map(group => rings_needed(group)).max() else 0)
}

test "every secret can be pinned down with a ring to spare" {
  set_time_limit(120s)
  yard = each(Yard.school, Yard.green, Yard.fair, Yard.night)
  expect rings_needed(yard.theories()) < yard.rings
}
