test "a new slate has each of the yard's rhymes open" {
  expect Yard.all.map(yard => Slate().open(yard).size) == [10, 20, 40, 400]
}

test "a group is crossed out or reopened whatever its marks were, and the rest are left alone" {
  hats = Slate().marked(:night, Group { skips_hats: false }, true)
  expect hats.open(:night).size == 200 and hats.open(:night).all(rhyme => rhyme.skips_hats)
  no_sevens = hats.marked(:night, Group { first: 7 }, true)
  expect no_sevens.open(:night).size == 180

  reopened = no_sevens.marked(:night, Group { first: 7, reverses: false }, false)
  expect reopened.open(:night).size == 200
  expect reopened.open(:night).has(Rhyme { first: 7, second: 3 })
  expect not reopened.open(:night).has(Rhyme { first: 7, second: 3, reverses: true })
}

test "a single verse counts as both first and second" {
  group = each(Group { first: 7 }, Group { second: 7 }, Group { first: 7, second: 7 })
  expect Slate().marked(:school, group, true).crossed_out == Set.of([Rhyme { first: 7, second: 7 }])
}

test "one rhyme is crossed out alone, and reopened" (rhyme: Rhyme) {
  marked = Slate().marked(:night, Group.only(rhyme), true)
  expect marked.crossed_out == Set.of([rhyme])
  expect marked.marked(:night, Group.only(rhyme), false) == Slate()
}
