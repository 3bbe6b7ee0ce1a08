import ./helpers { ring_of }

test "a child joins at the end, and only once" {
  var lineup = Lineup([:gus, :ada, :gus])
  lineup.join(:ben)
  lineup.join(:ada)
  expect lineup.children == [:gus, :ada, :ben]
  expect lineup.ring() == ring_of("^..")
}

test "two children are too few for a ring" {
  var lineup = Lineup([:gus, :ada, :ben])
  lineup.leave(:ada)
  lineup.leave(:iris)
  expect lineup.children == [:gus, :ben] and lineup.ring() is none
}
