import ./final_ring { safe_place }
import ./helpers { ring_of }

test "a new secret is never the one before" (yard: Yard, number: SecretNumber) {
  expect yard.secret(number_after(Game(yard, number), number)) != yard.secret(number)
}

fn make_move(edit progress: Progress, yard: Yard, number: SecretNumber, move: Move) {
  is_made = progress.play(progress.visit(yard, number), move)
  expect is_made
}

fn begin_secret(edit progress: Progress, yard: Yard, number: SecretNumber) {
  is_begun = progress.begin(progress.visit(yard, 0), number)
  expect is_begun
}

// Tries one small ring, and then names the secret and stands in the safe place.
fn name_the_secret(edit progress: Progress, yard: Yard, number: SecretNumber) {
  make_move(edit progress, yard, number, :try_ring(ring_of("^^^")))
  make_move(edit progress, yard, number, :join_big_game)
  ring = progress.visit(yard, number).game.big_ring() else panic("the big game hasn't begun")
  named = yard.secret(number)
  make_move(edit progress, yard, number, :answer(Answer { named, place: safe_place(ring, named) }))
}

test "a new game keeps the yard's best stars, and leaves the other yards alone" {
  fair = Visit { game: Game(:fair, 1), guess: Guess { first: 4 } }
  var progress = Progress { visits: [fair, Visit { game: Game(:green, 1), earlier_stars: 1 }] }
  name_the_secret(edit progress, :green, 1)
  expect progress.visit(:green, 0).stars == 2

  begin_secret(edit progress, :green, 2)
  begin_secret(edit progress, :green, 3)
  expect progress.visit(:green, 0) == Visit { game: Game(:green, 3), earlier_stars: 2 }
  begin_secret(edit progress, :fair, 1)
  expect progress.yard == :fair and progress.visit(:fair, 0) == fair
}

test "a guess with a custom that the yard doesn't offer is refused" (yard: Yard, chosen: Guess) {
  var progress = Progress()
  make_move(edit progress, yard, 1, :guess(chosen))
  is_offered = match yard {
    :school => chosen == Guess { first: chosen.first }
    :green => chosen.second is none and not chosen.reverses
    :fair => chosen.second is none
    :night => true
  }

  expect progress.visit(yard, 1).guess == if is_offered { chosen } else { Guess {} }
}
