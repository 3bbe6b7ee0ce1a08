expect Yard.all.map(yard => yard.theories().size) == [10, 20, 40, 400]
expect Yard.all.map(yard => Int(yard.rings)) == [2, 3, 4, 5]

test "every theory is some number's secret" {
  yard = each(Yard.school, Yard.green, Yard.fair, Yard.night)
  secrets = List<Rhyme>.filled_by(4000, number => yard.secret(number))
  expect yard.theories().all(theory => secrets.has(theory))
}

// Links and saved games hold only the number, so these mustn't change.
test "a number keeps its secret from one release to the next" {
  expect Yard.all.map(yard => yard.secret(0).description()) == [
    "9 beats",
    "6 beats, skipping hats",
    "9 beats, skipping hats, reversing",
    "10 then 9 beats, skipping hats",
  ]
  expect Yard.all.map(yard => yard.secret(99_999).description()) == [
    "12 beats",
    "4 beats, skipping hats",
    "10 beats, reversing",
    "7 then 12 beats, skipping hats, reversing",
  ]
}
