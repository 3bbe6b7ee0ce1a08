// Reading a save, and making the most of one that's damaged. What's mended here isn't saved until
// something changes, so it has to depend on the text alone, or each tab and each reload would have
// its own secret.
part of progress

// Returns none if there's no list of games to be found.
pub fn read_save(text: Str) -> Progress? {
  // A save that has lost its list of games would decode as an empty one.
  if json.try_decode<Progress>(text) is some(whole) {
    if not whole.visits.is_empty() or text == json.encode(whole) { return whole }
  }

  rescue(try json.try_decode<SaveParts>(text))
}

// The checks on a save never refuse one that the game itself made.
pub proof fn a_save_reads_back(progress: Progress) {
  claim read_save(json.encode(progress)) == progress
}

// This takes the place of a save in which no list of games can be found.
pub fn Progress.all_lost() -> Progress {
  var progress = Progress()
  progress.set_losses(Losses { games: Yard.all.map(yard => some(yard)) })
  progress
}

fn rescue(parts: SaveParts) -> Progress {
  readings = read_visits(parts.visits)
  var progress = Progress()
  for reading in readings { progress.put(reading.mended()) }
  progress.set_losses(list_losses(parts, readings))
  progress.go_to(read_part<Yard>(parts.yard) else :school)
  progress
}

// These take a save apart without checking it, so that each part can be read by itself.
data SaveParts is Json {
  yard: json.RawJson? = none,
  visits: List<json.RawJson>,
  lost: json.RawJson? = none,
  lost_kept: json.RawJson? = none,
  doubled: json.RawJson? = none,
}

data VisitParts is Json {
  game: json.RawJson? = none,
  earlier_stars: json.RawJson? = none,
  earlier_ribbon: json.RawJson? = none,
}

data GameParts is Json { yard: Yard }

// Returns none if the part is missing or damaged.
fn read_part<T: Json>(part: json.RawJson?) -> T? { json.try_decode<T>(try part?.text()) }

// What could be read of one yard's two games. If the one being played failed the checks, a new one
// has replaced it.
type Reading { played: Visit, is_replaced: Bool, kept: Kept?, is_kept_lost: Bool }
  claim if @kept is some(kept) { kept.game.yard == @played.game.yard }

fn Reading.yard(self) -> Yard { @played.game.yard }

// Leaves out the strays, which are the visits that have no yard, or an earlier visit's.
fn read_visits(saved: [json.RawJson]) -> List<Reading> {
  var readings = List<Reading>()
  for part in saved {
    reading = read_visit(part.text()) else continue
    if not readings.any(earlier => earlier.yard() == reading.yard()) { readings.push(reading) }
  }

  readings
}

// Returns none if its yard can't be told.
fn read_visit(text: Str) -> Reading? {
  (played_text, kept_text) = split_off_kept(text) catch _ { return none }
  any_kept = json.try_decode<Kept>(kept_text else "")
  sound = json.try_decode<Visit>(played_text)
  is_replaced = sound is none
  played = sound else try replace_visit(played_text, any_kept)
  kept = if any_kept?.game.yard == played.game.yard { any_kept } else { none }
  is_kept_lost = kept is none and kept_text is not none
  Reading { played, is_replaced, kept, is_kept_lost }
}

// Returns a saved visit without its kept game, and that game, so that each can be read by itself.
// Fails if the visit isn't an object.
fn split_off_kept(text: Str) -> (Text, Text?) {
  saved = json.parse_with(text, json.Options { allow_duplicates: true, keep_deeper_raw: true })
  var members = List<Text>(), kept: Text? = none
  for member in saved.root().entries() {
    value = member.value.json()
    if member.name == "kept" {
      kept = value
    } else {
      members.push("{json.quote(member.name)}:{value}")
    }
  }

  ("\{{members.join(",")}}", kept)
}

// A refused game's own stars and ribbon can't be checked, so only those of earlier games are kept.
// A ribbon took three stars, so it stands in for a best that can't be read.
fn replace_visit(text: Str, kept: Kept?) -> Visit? {
  claim if result is some(visit) and kept is some(left) { visit.game.number != left.game.number }

  parts = try json.try_decode<VisitParts>(text)
  yard = read_part<GameParts>(parts.game)?.yard else try kept?.game.yard
  had_ribbon = parts.earlier_ribbon?.text() == "true"
  earlier_stars = match parts.earlier_stars?.text().to_int() {
    some(stars) if 0 <= stars <= 3 => stars
    else => if had_ribbon { 3 } else { 0 }
  }

  fresh = Int(crc.crc32(0, text)) % secret_numbers
  number = if kept?.game.number == fresh { (fresh + 1) % secret_numbers } else { fresh }
  Visit {
    game: Game(yard, number),
    earlier_stars,
    earlier_ribbon: had_ribbon and earlier_stars == 3,
  }
}

// An earlier release could save two games at one secret.
fn Reading.is_doubled(self) -> Bool { @kept?.game.number == @played.game.number }

// Puts the yard's two games back together.
fn Reading.mended(self) -> Visit {
  kept = @kept else return @played
  if @is_doubled() { one_of_two(@played, kept) } else { Visit { ..@played, kept } }
}

// Of two games at one secret, returns the one that goes on.
fn one_of_two(played: Visit, kept: Kept) -> Visit {
  proved require kept.game.yard == played.game.yard
  claim result.kept is none
  claim (result.game, result.guess, result.slate)
    == if played.game.rings.size > 0 {
      (played.game, played.guess, played.slate)
    } else {
      (kept.game, kept.guess, kept.slate)
    }

  claim result.is_helped() == (played.is_helped() or (kept.helped and not result.is_answered()))
  claim result.best_stars() == played.best_stars() and result.has_ribbon() == played.has_ribbon()

  helped = played.is_helped() or (kept.helped and not played.is_answered())
  chosen = if played.game.rings.is_empty() { played.switched_to(kept.resumed()) } else { played }
  Visit { ..chosen, helped, kept: none }
}

// Returns the losses that the save had still to tell of, and then those found in reading it.
fn list_losses(parts: SaveParts, readings: [Reading]) -> Losses {
  var losses = Losses {
    games: read_part<List<Yard?>>(parts.lost) else [],
    kept_games: read_part<List<Yard>>(parts.lost_kept) else [],
    doubled: read_part<List<Yard>>(parts.doubled) else [],
  }

  for reading in readings {
    yard = reading.yard()
    if reading.is_replaced { losses.games.push(yard) }
    if reading.is_kept_lost { losses.kept_games.push(yard) }
    if reading.is_doubled() and not reading.played.game.rings.is_empty() {
      losses.doubled.push(yard)
    }
  }

  losses.games += yards_of_strays(parts.visits.size - readings.size, readings)
  losses
}

// A stray came from a yard that now has no game. Which that was can be told only if there are
// enough strays to go round.
fn yards_of_strays(strays: Int, readings: [Reading]) -> List<Yard?> {
  if strays == 0 { return [] }
  empty = Yard.all.filter(yard => not readings.any(reading => reading.yard() == yard))
  if strays >= empty.size { empty.map(yard => some(yard)) } else { [none] }
}
