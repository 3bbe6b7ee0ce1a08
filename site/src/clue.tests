import ./helpers { ring_of }
import ./yard { Yard }

test "a glimpse is the first catch and the last child" {
  seen = glimpse(ring_of("......."), Rhyme { first: 3, second: 3 })
  expect seen == Glimpse { first_caught: 2, last_left: 3 }
}

test "a theory has to fit both halves of every clue" {
  theories = Yard.school.theories()

  // In a ring of three, the third child is caught first by 3, 6, 9 or 12 beats. The second is then
  // left if the length is odd.
  three = Clue { ring: ring_of("..."), seen: Glimpse { first_caught: 2, last_left: 1 } }
  four = Clue { ring: ring_of("...."), seen: Glimpse { first_caught: 2, last_left: 0 } }
  expect survivors(theories, []) == theories
  expect survivors(theories, [three]).map(theory => theory.first) == [3, 9]
  expect survivors(theories, [three, four]).map(theory => theory.first) == [3]
}
