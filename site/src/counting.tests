import ./helpers { order_by_queue, ring_of, threes }

// Returns the places in the order that they're caught, and then the one that's left, counting from
// 1 as a player does.
fn order(ring: Ring, rhyme: Rhyme) -> List<Int> {
  count = count_out(ring, rhyme)
  count.turns.map(turn => turn.caught() + 1) + [count.last_left + 1]
}

test "a plain rhyme gives Josephus's answers" {
  expect order(ring_of("......."), threes) == [3, 6, 2, 7, 5, 1, 4]
  expect order(ring_of(".".repeat(41)), threes)[39..] == [16, 31]
}

test "a verse that's longer than the ring goes round again" {
  count = count_out(ring_of("..."), Rhyme { first: 7, second: 7 })
  expect count.turns[0].beats == [0, 1, 2, 0, 1, 2, 0]
}

test "a ring that reverses counts back from the child who was caught" {
  expect order(ring_of("....."), Rhyme { ..threes, reverses: true }) == [3, 5, 4, 2, 1]
}

test "two verses take turns" {
  expect order(ring_of("....."), Rhyme { first: 3, second: 4 }) == [3, 2, 1, 5, 4]
}

test "hats are skipped until nobody else is left" {
  expect order(ring_of(".^.^."), Rhyme { ..threes, skips_hats: true }) == [5, 1, 3, 4, 2]
  expect order(ring_of("^^^^^^^"), Rhyme { ..threes, skips_hats: true }) == [3, 6, 2, 7, 5, 1, 4]
}

test "hats make no difference without the custom" {
  expect order(ring_of("^.^..^."), threes) == [3, 6, 2, 7, 5, 1, 4]
}

test "the count agrees with a queue of children" (ring: Ring, rhyme: Rhyme) {
  expect order(ring, rhyme) == order_by_queue(ring, rhyme)
}
