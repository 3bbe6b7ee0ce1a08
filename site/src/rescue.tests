import ./helpers { ring_of }

// Every yard has a best from an earlier game, and two of them have a finished game too.
fn well_played() -> Progress {
  var progress = Progress()
  for yard in Yard.all {
    progress.put(Visit { game: Game(yard, 1), earlier_stars: 3 - Int(yard) % 3 })
    make_move(edit progress, yard, 1, :guess(Guess { first: 4 }))
    make_move(edit progress, yard, 1, :mark(without_fours(yard)))
    make_move(edit progress, yard, 1, :try_ring(ring_of(".^..^..^.")))
    if yard is :school | :fair { name_the_secret(edit progress, yard, 1) }
  }

  progress
}

// Returns a game that hasn't been begun, at whichever secret this yard now has.
fn blank_game(loaded: Progress, yard: Yard) -> Game {
  Game(yard, loaded.visit(yard, 7).game.number)
}

const fields = [
  "yard", "number", "hats", "phase", "first", "guess", "stars", "earlier_stars", "earlier_ribbon",
  "helped", "slate", "crossed_out",
]

test "damage to one yard's save costs only that game, and its best only if that's what is damaged" {
  set_time_limit(120s)
  harmed = each(Yard.school, Yard.green, Yard.fair, Yard.night)
  junk = each(`"x"`, "-1", "100000")
  played = well_played()
  visit = json.encode(played.visit_in(harmed))
  for name in fields {
    damaged = visit.replace("\"{name}\":", "\"{name}\":{junk},\"was\":")
    loaded = read_save(json.encode(played).replace(visit, damaged)) else panic("all was lost")
    expect loaded.yard == played.yard and loaded.losses() == Losses { games: [harmed] }
    for yard in Yard.all {
      was = played.visit_in(yard)
      earlier_stars = if name == "yard" or name == "earlier_stars" { 0 } else { was.earlier_stars }
      expect loaded.visit(yard, 7)
        == if yard == harmed {
          Visit { game: blank_game(loaded, yard), earlier_stars }
        } else {
          was
        }
    }
  }
}

test "a slate that couldn't have been marked is a damaged game" {
  var played = Progress()
  played.put(Visit { game: Game(:school, 1), earlier_stars: 2, slate: without_fours(:school) })
  four = `{"first":4,"second":4,"skips_hats":false,"reverses":false}`
  damaged = json.encode(played).replace(
    `{"crossed_out":[` + four + "]}",
    each(
      "null",
      `{}`,
      `{"crossed_out":null}`,
      `{"crossed_out":[{"first":4,"second":5}]}`,
      `{"crossed_out":[{"first":4,"second":4,"reverses":true}]}`,
      `{"crossed_out":[{"first":13,"second":13}]}`,
      `{"crossed_out":[` + "{four},{four}]}",
    ),
  )

  loaded = read_save(damaged) else panic("all was lost")
  expect loaded.losses() == Losses { games: [:school] }
  expect loaded.visit_in(:school) == Visit { game: blank_game(loaded, :school), earlier_stars: 2 }
}

test "a damaged game's yard keeps an earlier ribbon, but none that its stars don't bear out" {
  var played = Progress()
  played.put(Visit { game: Game(:school, 1), earlier_stars: 3, earlier_ribbon: true })
  (good, bad, earlier_stars, earlier_ribbon) = each(
    (`"crossed_out":[]`, `"crossed_out":7`, 3, true),
    (`"earlier_stars":3`, `"earlier_stars":"x"`, 3, true),
    (`"earlier_stars":3,`, "", 3, true),
    (`"earlier_stars":3`, `"earlier_stars":2`, 2, false),
    (`"earlier_ribbon":true`, `"earlier_ribbon":null`, 3, false),
  )

  loaded = read_save(json.encode(played).replace(good, bad)) else panic("all was lost")
  expect loaded.losses() == Losses { games: [:school] }
  expect loaded.visit_in(:school)
    == Visit { game: blank_game(loaded, :school), earlier_stars, earlier_ribbon }
}

test "a save that was left in an unknown yard keeps every game" {
  played = well_played()
  start = each(`{"yard":"moon","visits"`, `{"yard":7,"visits"`)
  text = json.encode(played).replace(`{"yard":"night","visits"`, start)
  expect read_save(text) == Progress { ..played, yard: :school }
}

test "a loss that hasn't been dismissed outlasts more damage, and a stale dismissal" {
  first = read_save(json.encode(well_played()).replace(`"night","number"`, `"night","x"`))
  again = json.encode(first).replace(`"green","number"`, `"green","x"`)
  var loaded = read_save(again) else panic("all was lost")
  loaded.dismiss(Losses { games: [:night] })
  expect loaded.losses() == Losses { games: [:night, :green] }
}

test "damage to the list of lost games costs no game" {
  played = well_played()
  damaged = json.encode(played).replace(`"lost":[]`, `"lost":["moon"]`)
  expect damaged != json.encode(played) and read_save(damaged) == played
}

// Two yards keep a game. The Schoolyard has gone on to finish another.
fn with_kept_games() -> Progress {
  var progress = Progress()
  for yard in [Yard.school, Yard.fair] { _ = leave_a_game(edit progress, yard) }
  name_the_secret(edit progress, :school, 2)
  progress
}

test "a kept game that's damaged, or that no yard would have kept, is all that's lost" {
  played = with_kept_games()
  school = played.visit_in(:school)
  kept = json.encode(school.kept)
  ring = `{"hats":[false,true,false,false]}`
  var spoiled: List<Text> = [
    "null",
    "7",
    `{}`,
    "[".repeat(200) + "]".repeat(200),
    json.encode(played.visit_in(:fair).kept),
    kept.replace(`"number":1`, `"number":1,"number":2`),
    kept.replace(ring, ""),
    kept.replace(ring, "{ring},{ring}"),
    kept.replace(
      `"trying_rings","patterns":"few_hats"`,
      `{"over":{"named":{"first":4,"second":4},"place":0}}`,
    ),
    kept.replace(`{"first":5,`, `{"first":5,"second":6,`),
    kept.replace(`"second":4`, `"second":5`),
    kept.replace(`,"helped":true`, ""),
  ]

  for name in [
    "yard", "number", "hats", "phase", "first", "guess", "helped", "slate", "crossed_out",
  ] {
    spoiled.push(kept.replace("\"{name}\":", "\"{name}\":\"x\",\"was\":"))
  }

  for damaged in spoiled {
    loaded = read_save(json.encode(played).replace(kept, damaged)) else panic("all was lost")
    expect loaded.losses() == Losses { kept_games: [:school] } and loaded.yard == :school
    expect loaded.visits == [Visit { ..school, kept: none }, played.visit_in(:fair)]
  }
}

test "damage to the game that's being played leaves the kept one to go back to" {
  played = with_kept_games()
  fair = played.visit_in(:fair)
  game = json.encode(fair.game)
  damaged = each(game.replace(`"number":2`, `"number":-2`), game.replace("fair", "moon"), "7")
  loaded = read_save(json.encode(played).replace(game, damaged)) else panic("all was lost")
  expect loaded.losses() == Losses { games: [:fair] }
  expect loaded.visits
    == [played.visit_in(:school), Visit { game: blank_game(loaded, :fair), kept: fair.kept }]
}

test "a kept game's loss outlasts more damage, and a stale dismissal" {
  first = read_save(json.encode(with_kept_games()).replace(`"fair","number":1`, `"moon"`))
  again = json.encode(first).replace(`"school","number":1`, `"school"`)
  var loaded = read_save(again) else panic("all was lost")
  loaded.dismiss(Losses { kept_games: [:fair] })
  expect loaded.losses() == Losses { kept_games: [:fair, :school] }
}

test "a damaged game's new secret is never the kept game's" {
  played = with_kept_games()
  damaged = json.encode(played).replace(`"fair","number":2`, `"fair","number":-2`)
  drawn = (read_save(damaged) else panic("all was lost")).visit_in(:fair).game.number
  clashing = damaged.replace(`"fair","number":1`, "\"fair\",\"number\":{drawn}")
  loaded = read_save(clashing) else panic("all was lost")
  expect loaded.visit_in(:fair).game == Game(:fair, drawn + 1)
    and loaded.visit_in(:fair).keeps(drawn)
  expect loaded.losses() == Losses { games: [:fair] }
}

test "of two games at one secret, the one that goes on has the help of both and the yard's best" {
  (has_ring, is_helped, is_kept_helped) = (each(false, true), each(false, true), each(false, true))
  var played = Progress()
  played.put(Visit { game: Game(:fair, 1), earlier_stars: 3, earlier_ribbon: true })
  make_move(edit played, :fair, 1, :try_ring(ring_of("....")))
  make_move(edit played, :fair, 1, :guess(Guess { first: 5 }))
  if is_kept_helped { make_move(edit played, :fair, 1, :ask_for_help) }
  left = copy played.visit_in(:fair)
  open_secret_in(edit played, :fair, 2)
  make_move(edit played, :fair, 2, :mark(without_fours(:fair)))
  if has_ring { make_move(edit played, :fair, 2, :try_ring(ring_of("..."))) }
  if is_helped { make_move(edit played, :fair, 2, :ask_for_help) }

  doubled = json.encode(played).replace(`"number":2`, `"number":1`)
  loaded = read_save(doubled) else panic("all was lost")
  (now, chosen) = (loaded.visit_in(:fair), if has_ring { played.visit_in(:fair) } else { left })
  expect now.game.number == 1 and now.game.rings == chosen.game.rings and now.kept is none
  expect now.guess == chosen.guess and now.slate == chosen.slate
  expect now.is_helped() == (is_helped or is_kept_helped)
  expect now.best_stars() == 3 and now.has_ribbon()
  expect loaded.losses() == if has_ring { Losses { doubled: [:fair] } } else { Losses {} }
}

test "a damaged game gets another secret, which damage to another yard doesn't change" {
  once = json.encode(well_played()).replace(`"night","number":1`, `"night","number":1,"rings":7`)
  twice = once.replace(`"green","number"`, `"green","x"`)
  night = (read_save(once) else panic("all was lost")).visit(:night, 1)
  expect night.game.number != 1 and read_save(twice)?.visit(:night, 1) == night
}
