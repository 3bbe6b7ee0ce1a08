import ./helpers { order_by_queue, ring_of }
import ./yard { Yard }

test "the outcomes are those of a count that's played as a queue" (open: List<Rhyme>) {
  ring = ring_of(each("...", "..^..", "^.^..^..."))
  var expected = List<Outcome>()
  for first_caught in 0..ring.size() {
    for last_left in 0..ring.size() {
      rhymes = open.filter(rhyme => {
        order = order_by_queue(ring, rhyme)
        order.first() == first_caught + 1 and order.last() == last_left + 1
      })

      if not rhymes.is_empty() {
        expected.push(Outcome { seen: Glimpse { first_caught, last_left }, rhymes })
      }
    }
  }

  expect outcomes(open, ring) == expected
}

test "the opening ring sorts Lantern Night's rhymes into twenty outcomes" {
  found = outcomes(Yard.night.theories(), ring_of("..^.."))
  expect found.size == 20 and commonest(found) == 70
}
