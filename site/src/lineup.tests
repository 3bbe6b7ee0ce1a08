import ./helpers { ring_of }

test "a child joins at the end, and only once" {
  var lineup = Lineup([:gus, :ada, :gus])
  lineup.join(:ben)
  lineup.join(:ada)
  expect lineup.children == [:gus, :ada, :ben]
  expect lineup.ring() == ring_of("^..")
}

test "two children are too few for a ring" {
  var lineup = Lineup([:gus, :ada, :ben])
  lineup.leave(:ada)
  lineup.leave(:iris)
  expect lineup.children == [:gus, :ben] and lineup.ring() is none
}

test "a child who moves takes the new place, and the others keep their order" (
  children: List<Child>,
  child: Child,
  to: Int,
) {
  before = Lineup(children + [child])
  var after = copy before
  after.move(child, to)
  expect after.children.find(child) == to.floor_mod(before.children.size)
  expect after.children.filter(other => other != child)
    == before.children.filter(other => other != child)
}

test "a ring's cast wears its hats" (ring: Ring) {
  expect cast_of(ring).map(child => child.wears_hat) == ring.hats
}
