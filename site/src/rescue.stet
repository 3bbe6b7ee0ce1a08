// Reading a save, and making the most of one that's damaged.
part of progress

// This takes the place of a save in which no list of games can be found.
pub fn Progress.all_lost() -> Progress {
  var progress = Progress()
  progress.set_losses(Losses { games: Yard.all.map(yard => some(yard)) })
  progress
}

// These take a save apart without checking it, so that each part can be read by itself.
data SaveParts is Json {
  yard: json.RawJson? = none,
  visits: List<json.RawJson>,
  lost: json.RawJson? = none,
  lost_kept: json.RawJson? = none,
  doubled: json.RawJson? = none,
}

// Returns the losses whose notice hadn't been dismissed when this was saved.
fn SaveParts.losses(self) -> Losses {
  Losses {
    games: read_part<List<Yard?>>(@lost) else [],
    kept_games: read_part<List<Yard>>(@lost_kept) else [],
    doubled: read_part<List<Yard>>(@doubled) else [],
  }
}

// Returns none if the part is missing or damaged.
fn read_part<T: Json>(part: json.RawJson?) -> T? { json.try_decode<T>(try part?.text()) }

data VisitParts is Json {
  game: json.RawJson? = none,
  earlier_stars: json.RawJson? = none,
  earlier_ribbon: json.RawJson? = none,
}

data GameParts is Json { yard: Yard }

// A game that fails the checks is replaced by a new secret, and listed as lost. A kept game that
// fails them is dropped, and listed too. The rest of the save stays. Returns none if there's no
// list of games to be found. What this mends isn't saved until something changes, so it has to
// depend on the text alone, or each tab and each reload would have its own secret.
pub fn read_save(text: Str) -> Progress? {
  // A save that has lost its list of games would decode as an empty one.
  if json.try_decode<Progress>(text) is some(whole) {
    if not whole.visits.is_empty() or text == json.encode(whole) { return whole }
  }

  parts = try json.try_decode<SaveParts>(text)
  var progress = Progress(), losses = parts.losses()
  for part in parts.visits {
    (played_text, kept_text) = split_off_kept(part.text()) catch _ { continue }
    kept = json.try_decode<Kept>(kept_text else "")
    whole = json.try_decode<Visit>(played_text)
    is_refused = whole is none
    visit = whole else replace_visit(played_text, kept) else continue
    yard = visit.game.yard
    if progress.has_game_in(yard) { continue }
    if is_refused { losses.games.push(yard) }
    match kept {
      some(left) if left.game.yard == yard => {
        if left.game.number != visit.game.number {
          progress.put(Visit { ..visit, kept: left })
        } else {
          progress.put(one_of_two(visit, left))
          if not visit.game.rings.is_empty() { losses.doubled.push(yard) }
        }
      }
      else => {
        progress.put(visit)
        if kept_text is not none { losses.kept_games.push(yard) }
      }
    }
  }

  // A stray game has no yard, or another game's. So it came from a yard that now has none, and
  // which that was can be told only if there are enough strays to go round.
  strays = parts.visits.size - progress.visits.size
  empty = Yard.all.filter(yard => not progress.has_game_in(yard))
  if strays >= empty.size {
    for yard in empty { losses.games.push(yard) }
  } else if strays > 0 {
    losses.games.push(none)
  }

  progress.set_losses(losses)
  progress.go_to(read_part<Yard>(parts.yard) else :school)
  progress
}

// An earlier release could save two games at one secret. Returns the one that goes on.
fn one_of_two(played: Visit, kept: Kept) -> Visit {
  proved require kept.game.yard == played.game.yard
  claim result.kept is none
  claim (result.game, result.guess, result.slate)
    == if played.game.rings.size > 0 {
      (played.game, played.guess, played.slate)
    } else {
      (kept.game, kept.guess, kept.slate)
    }

  claim result.is_helped() == (played.is_helped() or (kept.helped and not result.is_answered()))
  claim result.best_stars() == played.best_stars() and result.has_ribbon() == played.has_ribbon()

  helped = played.is_helped() or (kept.helped and not played.is_answered())
  chosen = if played.game.rings.is_empty() { played.switched_to(kept.resumed()) } else { played }
  Visit { ..chosen, helped, kept: none }
}

fn Progress.has_game_in(self, yard: Yard) -> Bool { @visits.any(visit => visit.game.yard == yard) }

// Returns a saved visit without its kept game, and that game, so that each can be read by itself.
// Fails if the visit isn't an object.
fn split_off_kept(text: Str) -> (Text, Text?) {
  saved = json.parse_with(text, json.Options { allow_duplicates: true, keep_deeper_raw: true })
  var members = List<Text>(), kept: Text? = none
  for member in saved.root().entries() {
    value = member.value.json()
    if member.name == "kept" {
      kept = value
    } else {
      members.push("{json.quote(member.name)}:{value}")
    }
  }

  ("\{{members.join(",")}}", kept)
}

// A refused game's own stars and ribbon can't be checked, so only those of earlier games are kept.
// A ribbon took three stars, so it stands in for a best that can't be read.
fn replace_visit(text: Str, kept: Kept?) -> Visit? {
  claim if result is some(visit) and kept is some(left) { visit.game.number != left.game.number }

  parts = try json.try_decode<VisitParts>(text)
  yard = read_part<GameParts>(parts.game)?.yard else try kept?.game.yard
  had_ribbon = parts.earlier_ribbon?.text() == "true"
  earlier_stars = match parts.earlier_stars?.text().to_int() {
    some(stars) if 0 <= stars <= 3 => stars
    else => if had_ribbon { 3 } else { 0 }
  }

  fresh = Int(crc.crc32(0, text)) % secret_numbers
  number = if kept?.game.number == fresh { (fresh + 1) % secret_numbers } else { fresh }
  Visit {
    game: Game(yard, number),
    earlier_stars,
    earlier_ribbon: had_ribbon and earlier_stars == 3,
  }
}

// The checks on a save never refuse one that the game itself made.
pub proof fn a_save_reads_back(progress: Progress) {
  claim read_save(json.encode(progress)) == progress
}
