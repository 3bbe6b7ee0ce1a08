expect Yard.all.map(yard => yard.theories().size) == [10, 20, 40, 400]

test "every theory is some number's secret" {
  yard = each(Yard.school, Yard.green, Yard.fair)
  secrets = List<Rhyme>.filled_by(400, number => yard.secret(number))
  expect yard.theories().all(theory => secrets.has(theory))
}
