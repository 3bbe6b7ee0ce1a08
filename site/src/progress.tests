import ./final_ring { safe_place }
import ./helpers { order_by_queue, ring_of, ring_repeating }
import ./slate { Group }

test "a new secret is never the one before" (yard: Yard, number: SecretNumber) {
  expect yard.secret(number_after(Visit { game: Game(yard, number) }, number))
    != yard.secret(number)
}

test "nor is it the kept game's" {
  var progress = Progress()
  _ = leave_a_game(edit progress, :night)
  expect number_after(progress.visit(:night, 0), 1) == 3
}

fn make_move(edit progress: Progress, yard: Yard, number: SecretNumber, move: Move) {
  is_made = progress.play(progress.visit(yard, number), move)
  expect is_made
}

fn begin_secret(edit progress: Progress, yard: Yard, number: SecretNumber) {
  is_begun = progress.begin(progress.visit(yard, 0), number)
  expect is_begun
}

// Tries one small ring, and then names the secret and stands in the safe place.
fn name_the_secret(edit progress: Progress, yard: Yard, number: SecretNumber) {
  make_move(edit progress, yard, number, :try_ring(ring_of("^^^")))
  make_move(edit progress, yard, number, :join_big_game)
  ring = progress.visit(yard, number).game.big_ring() else panic("the big game hasn't begun")
  named = yard.secret(number)
  make_move(edit progress, yard, number, :answer(Answer { named, place: safe_place(ring, named) }))
}

test "a new game keeps the yard's best stars, and leaves the other yards alone" {
  fair = Visit { game: Game(:fair, 1), guess: Guess { first: 4 } }
  var progress = Progress { visits: [fair, Visit { game: Game(:green, 1), earlier_stars: 1 }] }
  name_the_secret(edit progress, :green, 1)
  expect progress.visit(:green, 0).stars == 2

  begin_secret(edit progress, :green, 2)
  begin_secret(edit progress, :green, 3)
  expect progress.visit(:green, 0) == Visit { game: Game(:green, 3), earlier_stars: 2 }
  begin_secret(edit progress, :fair, 1)
  expect progress.yard == :fair and progress.visit(:fair, 0) == fair
}

test "a guess with a custom that the yard doesn't offer is refused" (yard: Yard, chosen: Guess) {
  var progress = Progress()
  make_move(edit progress, yard, 1, :guess(chosen))
  is_offered = match yard {
    :school => chosen == Guess { first: chosen.first }
    :green => chosen.second is none and not chosen.reverses
    :fair => chosen.second is none
    :night => true
  }

  expect progress.visit(yard, 1).guess == if is_offered { chosen } else { Guess {} }
}

fn without_fours(yard: Yard) -> Slate { Slate().marked(yard, Group { first: 4 }, true) }

test "marks are kept until the answer, and a new secret starts with none" {
  var progress = Progress()
  make_move(edit progress, :green, 1, :mark(without_fours(:green)))
  name_the_secret(edit progress, :green, 1)
  make_move(edit progress, :green, 1, :mark(Slate()))
  expect progress.visit(:green, 0).slate.open(:green).size == 18
  begin_secret(edit progress, :green, 2)
  expect progress.visit(:green, 0).slate.open(:green).size == 20
}

test "a mark on a rhyme that the yard doesn't allow is refused" {
  var progress = Progress()
  make_move(edit progress, :green, 1, :mark(without_fours(:fair)))
  expect progress.visit(:green, 0).slate == Slate()
}

test "help is given once it's asked for, and can't be asked for after the answer" {
  var progress = Progress()
  make_move(edit progress, :school, 1, :try_ring(ring_of("..^..")))
  expect progress.visit(:school, 0).check(none) is none
  expect progress.visit(:school, 0).suggestion() is none

  var helped = copy progress
  make_move(edit helped, :school, 1, :ask_for_help)
  expect helped.visit(:school, 0).check(none) == Check { ruled_out: 9, still_fit: 0 }
  expect helped.visit(:school, 0).check(ring_of("..^..")) == Check { ruled_out: 0, still_fit: 0 }

  name_the_secret(edit progress, :school, 1)
  answered = copy progress
  make_move(edit progress, :school, 1, each(Move.ask_for_help, Move.mark_for_me(none)))
  expect progress == answered
}

test "marking for the player leaves open just what a queue of children would" (
  number: SecretNumber,
) {
  yard = each(Yard.school, Yard.fair, Yard.night)
  (seen, unseen) = (ring_of(".^..^."), ring_of("...."))
  var progress = Progress()
  for move in [Move.try_ring(seen), Move.try_ring(unseen), Move.mark_for_me(unseen)] {
    make_move(edit progress, yard, number, move)
  }

  truth = order_by_queue(seen, yard.secret(number))
  expect progress.visit(yard, 0).slate.open(yard) == yard.theories().filter(theory => {
    order = order_by_queue(seen, theory)
    order.first() == truth.first() and order.last() == truth.last()
  })
}

fn go_back_in(edit progress: Progress, yard: Yard) {
  has_gone = progress.go_back(progress.visit(yard, 0))
  expect has_gone
}

// Leaves a helped game at secret 1, with a ring, a guess and marks, for secret 2. Returns that
// game.
fn leave_a_game(edit progress: Progress, yard: Yard) -> Visit {
  begin_secret(edit progress, yard, 1)
  for move in [
    Move.try_ring(ring_of(".^..")),
    Move.guess(Guess { first: 5 }),
    Move.mark(without_fours(yard)),
    Move.ask_for_help,
  ] {
    make_move(edit progress, yard, 1, move)
  }

  left = copy progress.visit(yard, 0)
  begin_secret(edit progress, yard, 2)
  left
}

test "a game that's under way is kept through new secrets that aren't, and comes back once" {
  var progress = Progress()
  left = leave_a_game(edit progress, :green)
  make_move(edit progress, :green, 2, :mark(without_fours(:green)))
  begin_secret(edit progress, :green, 3)
  go_back_in(edit progress, :green)
  expect progress.visit(:green, 0) == left
  has_gone_again = progress.go_back(left)
  expect not has_gone_again and progress.visit(:green, 0) == left
}

test "going back from an answered game keeps only its stars and its ribbon" {
  var progress = Progress()
  left = leave_a_game(edit progress, :school)
  make_move(edit progress, :school, 2, :try_ring(progress.visit(:school, 0).game.suggestion()))
  name_the_secret(edit progress, :school, 2)
  go_back_in(edit progress, :school)
  expect progress.visit(:school, 0) == Visit { ..left, earlier_stars: 3, earlier_ribbon: true }
}

test "beginning the kept game's secret is going back, whether or not the other is under way" {
  var progress = Progress()
  left = leave_a_game(edit progress, :fair)
  if each(false, true) {
    make_move(edit progress, :fair, 2, :try_ring(ring_of("...")))
  }

  var gone_back = copy progress
  go_back_in(edit gone_back, :fair)
  begin_secret(edit progress, :fair, 1)
  expect progress == gone_back and Visit { ..progress.visit(:fair, 0), kept: none } == left
}

test "a game from an older save is still helped, and has its old big ring, when it comes back" {
  save = `{"visits":[{"game":{"yard":"night","number":5,"rings":[{"hats":[false,false,true,false,false]}],"phase":"choosing_place"}}]}`
  var progress = read_save(save) else panic("all was lost")
  begin_secret(edit progress, :night, 6)
  progress = read_save(json.encode(progress)) else panic("all was lost")
  go_back_in(edit progress, :night)
  back = progress.visit(:night, 0)
  expect back.is_helped() and back.game.big_ring() == ring_repeating(".^", 29)
}

// Every yard has a best from an earlier game, and two of them have a finished game too.
fn well_played() -> Progress {
  var progress = Progress()
  for yard in Yard.all {
    progress.put(Visit { game: Game(yard, 1), earlier_stars: 3 - Int(yard) % 3 })
    make_move(edit progress, yard, 1, :guess(Guess { first: 4 }))
    make_move(edit progress, yard, 1, :mark(without_fours(yard)))
    make_move(edit progress, yard, 1, :try_ring(ring_of(".^..^..^.")))
    if yard is :school | :fair { name_the_secret(edit progress, yard, 1) }
  }

  progress
}

// Returns a game that hasn't been begun, at whichever secret this yard now has.
fn blank_game(loaded: Progress, yard: Yard) -> Game {
  Game(yard, loaded.visit(yard, 7).game.number)
}

const fields = [
  "yard", "number", "hats", "phase", "first", "guess", "stars", "earlier_stars", "earlier_ribbon",
  "helped", "slate", "crossed_out",
]

test "damage to one yard's save costs only that game, and its best only if that's what is damaged" {
  set_time_limit(120s)
  harmed = each(Yard.school, Yard.green, Yard.fair, Yard.night)
  junk = each(`"x"`, "-1", "100000")
  played = well_played()
  visit = json.encode(played.visit(harmed, 0))
  for name in fields {
    damaged = visit.replace("\"{name}\":", "\"{name}\":{junk},\"was\":")
    loaded = read_save(json.encode(played).replace(visit, damaged)) else panic("all was lost")
    expect loaded.yard == played.yard and loaded.lost == [some(harmed)]
    for yard in Yard.all {
      was = played.visit(yard, 0)
      earlier_stars = if name == "yard" or name == "earlier_stars" { 0 } else { was.earlier_stars }
      expect loaded.visit(yard, 7)
        == if yard == harmed {
          Visit { game: blank_game(loaded, yard), earlier_stars }
        } else {
          was
        }
    }
  }
}

test "a slate that couldn't have been marked is a damaged game" {
  var played = Progress()
  played.put(Visit { game: Game(:school, 1), earlier_stars: 2, slate: without_fours(:school) })
  four = `{"first":4,"second":4,"skips_hats":false,"reverses":false}`
  damaged = json.encode(played).replace(
    `{"crossed_out":[` + four + "]}",
    each(
      "null",
      `{}`,
      `{"crossed_out":null}`,
      `{"crossed_out":[{"first":4,"second":5}]}`,
      `{"crossed_out":[{"first":4,"second":4,"reverses":true}]}`,
      `{"crossed_out":[{"first":13,"second":13}]}`,
      `{"crossed_out":[` + "{four},{four}]}",
    ),
  )

  loaded = read_save(damaged) else panic("all was lost")
  expect loaded.lost == [some(:school)]
  expect loaded.visit(:school, 0) == Visit { game: blank_game(loaded, :school), earlier_stars: 2 }
}

test "a damaged game's yard keeps an earlier ribbon, but none that its stars don't bear out" {
  var played = Progress()
  played.put(Visit { game: Game(:school, 1), earlier_stars: 3, earlier_ribbon: true })
  (good, bad, earlier_stars, earlier_ribbon) = each(
    (`"crossed_out":[]`, `"crossed_out":7`, 3, true),
    (`"earlier_stars":3`, `"earlier_stars":"x"`, 3, true),
    (`"earlier_stars":3,`, "", 3, true),
    (`"earlier_stars":3`, `"earlier_stars":2`, 2, false),
    (`"earlier_ribbon":true`, `"earlier_ribbon":null`, 3, false),
  )

  loaded = read_save(json.encode(played).replace(good, bad)) else panic("all was lost")
  expect loaded.lost == [some(:school)]
  expect loaded.visit(:school, 0)
    == Visit { game: blank_game(loaded, :school), earlier_stars, earlier_ribbon }
}

test "a save that was left in an unknown yard keeps every game" {
  played = well_played()
  start = each(`{"yard":"moon","visits"`, `{"yard":7,"visits"`)
  text = json.encode(played).replace(`{"yard":"night","visits"`, start)
  expect read_save(text) == Progress { ..played, yard: :school }
}

test "a loss that hasn't been dismissed outlasts more damage, and a stale dismissal" {
  first = read_save(json.encode(well_played()).replace(`"night","number"`, `"night","x"`))
  again = json.encode(first).replace(`"green","number"`, `"green","x"`)
  var loaded = read_save(again) else panic("all was lost")
  loaded.dismiss([some(:night)], [], [])
  expect loaded.lost == [some(:night), some(:green)]
}

test "damage to the list of lost games costs no game" {
  played = well_played()
  damaged = json.encode(played).replace(`"lost":[]`, `"lost":["moon"]`)
  expect damaged != json.encode(played) and read_save(damaged) == played
}

// Two yards keep a game. The Schoolyard has gone on to finish another.
fn with_kept_games() -> Progress {
  var progress = Progress()
  for yard in [Yard.school, Yard.fair] { _ = leave_a_game(edit progress, yard) }
  name_the_secret(edit progress, :school, 2)
  progress
}

test "a kept game that's damaged, or that no yard would have kept, is all that's lost" {
  played = with_kept_games()
  school = played.visit(:school, 0)
  kept = json.encode(school.kept)
  ring = `{"hats":[false,true,false,false]}`
  var spoiled: List<Text> = [
    "null",
    "7",
    `{}`,
    "[".repeat(200) + "]".repeat(200),
    json.encode(played.visit(:fair, 0).kept),
    kept.replace(`"number":1`, `"number":1,"number":2`),
    kept.replace(ring, ""),
    kept.replace(ring, "{ring},{ring}"),
    kept.replace(
      `"trying_rings","patterns":"few_hats"`,
      `{"over":{"named":{"first":4,"second":4},"place":0}}`,
    ),
    kept.replace(`{"first":5,`, `{"first":5,"second":6,`),
    kept.replace(`"second":4`, `"second":5`),
    kept.replace(`,"helped":true`, ""),
  ]

  for name in [
    "yard", "number", "hats", "phase", "first", "guess", "helped", "slate", "crossed_out",
  ] {
    spoiled.push(kept.replace("\"{name}\":", "\"{name}\":\"x\",\"was\":"))
  }

  for damaged in spoiled {
    loaded = read_save(json.encode(played).replace(kept, damaged)) else panic("all was lost")
    expect loaded.lost.is_empty() and loaded.lost_kept == [:school] and loaded.yard == :school
    expect loaded.visits == [Visit { ..school, kept: none }, played.visit(:fair, 0)]
  }
}

test "damage to the game that's being played leaves the kept one to go back to" {
  played = with_kept_games()
  fair = played.visit(:fair, 0)
  game = json.encode(fair.game)
  damaged = each(game.replace(`"number":2`, `"number":-2`), game.replace("fair", "moon"), "7")
  loaded = read_save(json.encode(played).replace(game, damaged)) else panic("all was lost")
  expect loaded.lost == [some(:fair)] and loaded.lost_kept.is_empty()
  expect loaded.visits
    == [played.visit(:school, 0), Visit { game: blank_game(loaded, :fair), kept: fair.kept }]
}

test "a kept game's loss outlasts more damage, and a stale dismissal" {
  first = read_save(json.encode(with_kept_games()).replace(`"fair","number":1`, `"moon"`))
  again = json.encode(first).replace(`"school","number":1`, `"school"`)
  var loaded = read_save(again) else panic("all was lost")
  loaded.dismiss([], [:fair], [])
  expect loaded.lost_kept == [:fair, :school]
}

test "a damaged game's new secret is never the kept game's" {
  played = with_kept_games()
  damaged = json.encode(played).replace(`"fair","number":2`, `"fair","number":-2`)
  drawn = (read_save(damaged) else panic("all was lost")).visit(:fair, 0).game.number
  clashing = damaged.replace(`"fair","number":1`, "\"fair\",\"number\":{drawn}")
  loaded = read_save(clashing) else panic("all was lost")
  expect loaded.visit(:fair, 0).game == Game(:fair, drawn + 1)
    and loaded.visit(:fair, 0).keeps(drawn)
  expect loaded.lost == [some(:fair)] and loaded.doubled.is_empty()
}

test "of two games at one secret, the one that goes on has the help of both and the yard's best" {
  (has_ring, is_helped, is_kept_helped) = (each(false, true), each(false, true), each(false, true))
  var played = Progress()
  played.put(Visit { game: Game(:fair, 1), earlier_stars: 3, earlier_ribbon: true })
  make_move(edit played, :fair, 1, :try_ring(ring_of("....")))
  make_move(edit played, :fair, 1, :guess(Guess { first: 5 }))
  if is_kept_helped { make_move(edit played, :fair, 1, :ask_for_help) }
  left = copy played.visit(:fair, 0)
  begin_secret(edit played, :fair, 2)
  make_move(edit played, :fair, 2, :mark(without_fours(:fair)))
  if has_ring { make_move(edit played, :fair, 2, :try_ring(ring_of("..."))) }
  if is_helped { make_move(edit played, :fair, 2, :ask_for_help) }

  doubled = json.encode(played).replace(`"number":2`, `"number":1`)
  loaded = read_save(doubled) else panic("all was lost")
  (now, chosen) = (loaded.visit(:fair, 0), if has_ring { played.visit(:fair, 0) } else { left })
  expect now.game.number == 1 and now.game.rings == chosen.game.rings and now.kept is none
  expect now.guess == chosen.guess and now.slate == chosen.slate
  expect now.is_helped() == (is_helped or is_kept_helped)
  expect now.best_stars() == 3 and now.has_ribbon()
  expect loaded.doubled.has(:fair) == has_ring
  expect loaded.lost.is_empty() and loaded.lost_kept.is_empty()
}

test "a damaged game gets another secret, which damage to another yard doesn't change" {
  once = json.encode(well_played()).replace(`"night","number":1`, `"night","number":1,"rings":7`)
  twice = once.replace(`"green","number"`, `"green","x"`)
  night = (read_save(once) else panic("all was lost")).visit(:night, 1)
  expect night.game.number != 1 and read_save(twice)?.visit(:night, 1) == night
}
