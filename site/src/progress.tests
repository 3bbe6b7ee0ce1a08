test "a new secret is never the one before" (yard: Yard, number: SecretNumber) {
  expect yard.secret(number_after(Game(yard, number), number)) != yard.secret(number)
}

test "a new game keeps the yard's best stars, and leaves the other yards alone" {
  fair = Visit { game: Game(:fair, 1), guess: Guess { first: 4 } }
  var progress = Progress {
    visits: [fair, Visit { game: Game(:green, 1), stars: 2, earlier_stars: 1 }],
  }

  progress.begin(:green, 2)
  progress.begin(:green, 3)
  expect progress.visit(:green, 0) == Visit { game: Game(:green, 3), earlier_stars: 2 }
  progress.begin(:fair, 1)
  expect progress.yard == :fair and progress.visit(:fair, 0) == fair
}
