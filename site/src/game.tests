import ./helpers { number_of, order_by_queue, ring_of, threes }

const nines = Rhyme { first: 9, second: 9 }

fn game_after(pictures: [Str]) -> Game {
  var game = Game(:school, number_of(:school, threes))
  for picture in pictures { game.try_ring(ring_of(picture)) }
  game
}

// Plays the big game, standing where `trusted` says it's safe.
fn verdict_after(pictures: [Str], named: Rhyme, trusted: Rhyme) -> Verdict? {
  var game = game_after(pictures)
  game.join_big_game()
  game.answer(Answer { named, place: final_ring.safe_place(game.final_ring(), trusted) })
  game.verdict()
}

test "a ring that's tried again costs nothing, and one too many is refused" {
  game = game_after(["...", "...", "..^", "...."])
  expect game.rings == [ring_of("..."), ring_of("..^")]
  expect game.may_try(ring_of("...")) and not game.may_try(ring_of("...."))
}

test "the big game needs a clue, and no more can be had once it has begun" {
  var game = game_after([])
  game.join_big_game()
  expect game.phase == :trying_rings

  game.try_ring(ring_of("..."))
  game.join_big_game()
  final = game.final_ring()
  game.try_ring(ring_of("...."))
  expect game.rings.size == 1 and game.final_ring() == final and game.verdict() is none
}

test "each star is earned separately" {
  expect verdict_after(["...", "...."], threes, threes)
    == Verdict { is_safe: true, is_named: true, was_certain: true }
  expect verdict_after(["..."], threes, threes)
    == Verdict { is_safe: true, is_named: true, was_certain: false }
  expect verdict_after(["..."], threes, nines)
    == Verdict { is_safe: false, is_named: true, was_certain: false }
  expect verdict_after(["...", "...."], nines, threes)
    == Verdict { is_safe: true, is_named: false, was_certain: false }
}

test "in a game's final ring, only the secret leads to the safe place" (number: SecretNumber) {
  var game = Game(:fair, number)
  game.try_ring(ring_of("..^"))
  game.join_big_game()
  safe = final_ring.safe_place(game.final_ring(), game.secret())
  final = game.final_ring()
  expect game.survivors().filter(theory => final_ring.safe_place(final, theory) == safe)
    == [game.secret()]
}

test "after the opening ring, no wrong rhyme of Lantern Night leads to the safe place" {
  set_time_limit(120s)
  first = each(3..=12)
  for secret in Yard.night.theories().filter(theory => theory.first == first) {
    var game = Game(:night, number_of(:night, secret))
    game.try_ring(ring_of("..^.."))
    game.join_big_game()
    final = game.final_ring()
    safe = order_by_queue(final, secret).last()
    expect game.survivors().filter(theory => order_by_queue(final, theory).last() == safe)
      == [secret]
  }
}

test "a ring that the bench can't make is refused" {
  picture = each("..", "^^^^", ".......", "......^^^^", "......^^^.")
  expect game_after([picture]).rings.is_empty() and not game_after([]).may_try(ring_of(picture))
  expect game_after(["^^^", "......^^^"]).rings.size == 2
}

test "an answer needs a place in the final ring, and a rhyme that the yard allows" {
  var game = game_after(["..."])
  game.join_big_game()
  size = game.final_ring().size()
  game.answer(Answer { named: threes, place: -1 })
  game.answer(Answer { named: threes, place: size })
  game.answer(Answer { named: Rhyme { ..threes, reverses: true }, place: 0 })
  expect game.phase == :choosing_place
  game.answer(Answer { named: threes, place: size - 1 })
  expect game.phase == :over(Answer { named: threes, place: size - 1 })
}

fn can_load(pictures: [Str], phase: Phase) -> Bool {
  rings = json.encode(pictures.map(picture => ring_of(picture)))
  number = number_of(:school, threes)
  text =
    "\{\"yard\":\"school\",\"number\":{number},\"rings\":{rings},\"phase\":{json.encode(phase)}}"
  json.try_decode<Game>(text) is not none
}

test "a saved game loads only if its rings could have been played" {
  expect can_load([], :trying_rings) and can_load(["^^^", "......^^^"], :choosing_place)
  expect not can_load([], :choosing_place)
  expect not can_load(["...", "....", "....."], :trying_rings)
  expect not can_load(["...", "..."], :trying_rings)
  for picture in ["..", "^^^^", ".......", ".".repeat(5000)] {
    expect not can_load([picture], :trying_rings)
  }
}

test "a saved game loads only if its answer could have been given" {
  size = game_after(["..."]).final_ring().size()
  expect size < 36
  for place in -1..=36 {
    expect can_load(["..."], :over(Answer { named: threes, place })) == (0 <= place < size)
  }

  expect not can_load([], :over(Answer { named: threes, place: 0 }))
  expect not can_load(["..."], :over(Answer { named: Rhyme { first: 3, second: 4 }, place: 0 }))
}
