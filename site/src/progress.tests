import ./final_ring { safe_place }
import ./helpers { order_by_queue, ring_of }
import ./slate { Group }

fn make_move(edit progress: Progress, yard: Yard, number: SecretNumber, move: Move) {
  is_made = progress.play(progress.visit(yard, number), move)
  expect is_made
}

pub fn open_secret_in(edit progress: Progress, yard: Yard, number: SecretNumber) {
  is_opened = progress.open_secret(progress.visit_in(yard), number)
  expect is_opened
}

// Tries one small ring, and then names the secret and stands in the safe place.
fn name_the_secret(edit progress: Progress, yard: Yard, number: SecretNumber) {
  make_move(edit progress, yard, number, :try_ring(ring_of("^^^")))
  make_move(edit progress, yard, number, :join_big_game)
  ring = progress.visit(yard, number).game.big_ring() else panic("the big game hasn't begun")
  named = yard.secret(number)
  make_move(edit progress, yard, number, :answer(Answer { named, place: safe_place(ring, named) }))
}

test "a new game keeps the yard's best stars, and leaves the other yards alone" {
  fair = Visit { game: Game(:fair, 1), guess: Guess { first: 4 } }
  var progress = Progress { visits: [fair, Visit { game: Game(:green, 1), earlier_stars: 1 }] }
  name_the_secret(edit progress, :green, 1)
  expect progress.visit_in(:green).stars == 2

  open_secret_in(edit progress, :green, 2)
  open_secret_in(edit progress, :green, 3)
  expect progress.visit_in(:green) == Visit { game: Game(:green, 3), earlier_stars: 2 }
  open_secret_in(edit progress, :fair, 1)
  expect progress.yard == :fair and progress.visit_in(:fair) == fair
}

test "a guess with a custom that the yard doesn't offer is refused" (yard: Yard, chosen: Guess) {
  var progress = Progress()
  make_move(edit progress, yard, 1, :guess(chosen))
  is_offered = match yard {
    :school => chosen == Guess { first: chosen.first }
    :green => chosen.second is none and not chosen.reverses
    :fair => chosen.second is none
    :night => true
  }

  expect progress.visit(yard, 1).guess == if is_offered { chosen } else { Guess {} }
}

fn without_fours(yard: Yard) -> Slate { Slate().marked(yard, Group { first: 4 }, true) }

test "marks are kept until the answer, and a new secret starts with none" {
  var progress = Progress()
  make_move(edit progress, :green, 1, :mark(without_fours(:green)))
  name_the_secret(edit progress, :green, 1)
  make_move(edit progress, :green, 1, :mark(Slate()))
  expect progress.visit_in(:green).slate.open(:green).size == 18
  open_secret_in(edit progress, :green, 2)
  expect progress.visit_in(:green).slate.open(:green).size == 20
}

test "a mark on a rhyme that the yard doesn't allow is refused" {
  var progress = Progress()
  make_move(edit progress, :green, 1, :mark(without_fours(:fair)))
  expect progress.visit_in(:green).slate == Slate()
}

test "help is given once it's asked for, and can't be asked for after the answer" {
  var progress = Progress()
  make_move(edit progress, :school, 1, :try_ring(ring_of("..^..")))
  expect progress.visit_in(:school).check(none) is none
  expect progress.visit_in(:school).suggestion() is none

  var helped = copy progress
  make_move(edit helped, :school, 1, :ask_for_help)
  expect helped.visit_in(:school).check(none) == Check { ruled_out: 9, still_fit: 0 }
  expect helped.visit_in(:school).check(ring_of("..^..")) == Check { ruled_out: 0, still_fit: 0 }

  name_the_secret(edit progress, :school, 1)
  answered = copy progress
  make_move(edit progress, :school, 1, each(Move.ask_for_help, Move.mark_for_me(none)))
  expect progress == answered
}

test "marking for the player leaves open just what a queue of children would" (
  number: SecretNumber,
) {
  yard = each(Yard.school, Yard.fair, Yard.night)
  (seen, unseen) = (ring_of(".^..^."), ring_of("...."))
  var progress = Progress()
  for move in [Move.try_ring(seen), Move.try_ring(unseen), Move.mark_for_me(unseen)] {
    make_move(edit progress, yard, number, move)
  }

  truth = order_by_queue(seen, yard.secret(number))
  expect progress.visit_in(yard).slate.open(yard) == yard.theories().filter(theory => {
    order = order_by_queue(seen, theory)
    order.first() == truth.first() and order.last() == truth.last()
  })
}

pub fn go_back_in(edit progress: Progress, yard: Yard) {
  has_gone = progress.go_back(progress.visit_in(yard))
  expect has_gone
}

// Leaves a helped game at secret 1, with a ring, a guess and marks, for secret 2. Returns that
// game.
pub fn leave_a_game(edit progress: Progress, yard: Yard) -> Visit {
  open_secret_in(edit progress, yard, 1)
  for move in [
    Move.try_ring(ring_of(".^..")),
    Move.guess(Guess { first: 5 }),
    Move.mark(without_fours(yard)),
    Move.ask_for_help,
  ] {
    make_move(edit progress, yard, 1, move)
  }

  left = copy progress.visit_in(yard)
  open_secret_in(edit progress, yard, 2)
  left
}

test "a game that's under way is kept through new secrets that aren't, and comes back once" {
  var progress = Progress()
  left = leave_a_game(edit progress, :green)
  make_move(edit progress, :green, 2, :mark(without_fours(:green)))
  open_secret_in(edit progress, :green, 3)
  go_back_in(edit progress, :green)
  expect progress.visit_in(:green) == left
  has_gone_again = progress.go_back(left)
  expect not has_gone_again and progress.visit_in(:green) == left
}

test "going back from an answered game keeps only its stars and its ribbon" {
  var progress = Progress()
  left = leave_a_game(edit progress, :school)
  make_move(edit progress, :school, 2, :try_ring(progress.visit_in(:school).game.suggestion()))
  name_the_secret(edit progress, :school, 2)
  go_back_in(edit progress, :school)
  expect progress.visit_in(:school) == Visit { ..left, earlier_stars: 3, earlier_ribbon: true }
}

test "opening the kept game's secret is going back, whether or not the other is under way" {
  var progress = Progress()
  left = leave_a_game(edit progress, :fair)
  if each(false, true) {
    make_move(edit progress, :fair, 2, :try_ring(ring_of("...")))
  }

  var gone_back = copy progress
  go_back_in(edit gone_back, :fair)
  open_secret_in(edit progress, :fair, 1)
  expect progress == gone_back and Visit { ..progress.visit_in(:fair), kept: none } == left
}
