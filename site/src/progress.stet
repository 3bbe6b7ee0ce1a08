// What's kept between visits to the page, which is each yard's games and its best result.
import crc
import json { Json }
import ./counting { Ring }
import ./game { Answer, Game }
import ./guess { Guess }
import ./rhyme { Rhyme }
import ./slate { Check, Slate }
import ./yard { SecretNumber, Yard, secret_numbers }

// This is all that a player can do to a game. `ask_for_help` pays for a suggestion or a check, and
// `unseen` is a ring that's still being shown for the first time.
pub type Move =
  | guess(Guess)
  | mark(Slate)
  | ask_for_help
  | mark_for_me(unseen: Ring?)
  | try_ring(Ring)
  | join_big_game
  | answer(Answer)

// A game that was left while it was under way, with all that the player had done in it.
pub type Kept { game: Game, guess: Guess, slate: Slate, helped: Bool }
  // A saved one is checked against these as it's read.
  claim not @game.rings.is_empty() and @game.phase is not :over(_)
  claim @guess.is_offered_in(@game.yard)
  claim @slate.suits(@game.yard)

pub Kept is Json

// `stars` is for this game, and `earlier_stars` is the best of those before it in the same yard.
// `earlier_ribbon` says whether any of those earned the ribbon.
pub type Visit {
  pub readonly game: Game,
  pub readonly guess: Guess = Guess {},
  pub readonly stars: Int = 0,
  pub readonly earlier_stars: Int = 0,
  pub readonly earlier_ribbon: Bool = false,
  pub readonly slate: Slate = Slate(),

  // Each move records this, so it's none in a new game and in a save from before the slate.
  helped: Bool? = none,
  pub readonly kept: Kept? = none,
}
  // A saved visit is checked against these as it's read.
  claim 0 <= @stars <= 3 and 0 <= @earlier_stars <= 3
  claim @guess.is_offered_in(@game.yard)
  claim @stars == @game.stars()
  claim @slate.suits(@game.yard)
  claim if @earlier_ribbon { @earlier_stars == 3 }
  claim if @kept is some(kept) { kept.game.yard == @game.yard }

  // A yard never has two games at one secret. read_save mends a save from when it could.
  claim if @kept is some(kept) { kept.game.number != @game.number }

// A null in place of a ribbon is damage, and mustn't be read as no ribbon.
pub Visit is Json { null_is_none = false }

pub fn Visit.best_stars(self) -> Int { max(@stars, @earlier_stars) }

pub fn Visit.is_answered(self) -> Bool { @game.phase is :over(_) }

// Suggestions were once free, so an older game that has played a ring counts as helped.
pub fn Visit.is_helped(self) -> Bool { @helped else (not @game.rings.is_empty()) }

pub fn Visit.earns_ribbon(self) -> Bool { @stars == 3 and not @is_helped() }

pub fn Visit.has_ribbon(self) -> Bool { @earlier_ribbon or @earns_ribbon() }

// Help is given only once it has been paid for.
pub fn Visit.suggestion(self) -> Ring? {
  claim result == if @is_helped() { some(@game.suggestion()) } else { none }

  if @is_helped() { @game.suggestion() } else { none }
}

pub fn Visit.check(self, unseen: Ring?) -> Check? {
  claim (result is not none) == @is_helped()
  claim if result is some(check) {
    check.ruled_out == @game.yard.theories()
      .count(rhyme => not @slate.crossed_out.has(rhyme) and not @game.fits(rhyme, unseen))
  }

  claim if result is some(check) {
    check.still_fit == @game.yard.theories()
      .count(rhyme => @slate.crossed_out.has(rhyme) and @game.fits(rhyme, unseen))
  }

  if @is_helped() { @slate.check(@game.yard, @game.fitting(unseen)) } else { none }
}

fn Visit.play(edit self, move: Move) {
  claim @game.yard == old @game.yard and @game.number == old @game.number
  claim @stars >= old @stars and @earlier_stars == old @earlier_stars
  claim @earlier_ribbon == old @earlier_ribbon and @kept == old @kept

  @helped = @is_helped() or (move is :ask_for_help | :mark_for_me(_) and not @is_answered())
  match move {
    :guess(chosen) => if chosen.is_offered_in(@game.yard) { @guess = chosen }
    :mark(marked) => if not @is_answered() and marked.suits(@game.yard) { @slate = marked }
    :ask_for_help => {}
    :mark_for_me(unseen) => if not @is_answered() {
      @slate = Slate.leaving_open(@game.yard, @game.fitting(unseen))
    }
    :try_ring(ring) => @game.try_ring(ring)
    :join_big_game => @game.join_big_game()
    :answer(given) => {
      @game.answer(given)
      @stars = @game.stars()
    }
  }
}

// Whether `after` shows this move to have been made, if the rules allow it, and no other.
spec fn is_outcome(before: Visit, move: Move, after: Visit) -> Bool {
  (was, now) = (before.game, after.game)
  keeps_guess = after.guess == before.guess
  match move {
    :guess(chosen) => now == was
      and if chosen.is_offered_in(was.yard) { after.guess == chosen } else { keeps_guess }
    :mark(_) | :ask_for_help | :mark_for_me(_) => now == was and keeps_guess
    :try_ring(ring) => keeps_guess
      and now.phase == was.phase
      and if was.may_try(ring) and not was.rings.has(ring) {
        now.rings == was.rings + [ring]
      } else {
        now.rings == was.rings
      }
    :join_big_game => keeps_guess
      and now.rings == was.rings
      and if was.phase == :trying_rings and was.rings.size >= 1 {
        now.phase == :choosing_place and now.patterns == :few_or_many_hats
      } else {
        now.phase == was.phase
      }
    :answer(given) => keeps_guess
      and now.rings == was.rings
      and if was.phase == :choosing_place
          and was.yard.allows(given.named)
          and 0 <= given.place < (was.big_ring()?.size() else 0) {
            now.phase == :over(given)
          } else {
            now.phase == was.phase
          }
  }
}

// Whether the slate is as this move should leave it. No marks are refused for being wrong.
spec fn has_right_slate(before: Visit, move: Move, after: Visit) -> Bool {
  if before.game.phase is :over(_) { return after.slate == before.slate }
  match move {
    :mark(marked) if marked.suits(before.game.yard) => after.slate == marked
    :mark_for_me(unseen) => every rhyme: Rhyme {
      after.slate.crossed_out.has(rhyme)
        == (before.game.yard.allows(rhyme) and not before.game.fits(rhyme, unseen))
    }
    else => after.slate == before.slate
  }
}

// Whether this move makes the game helped.
spec fn costs_help(before: Visit, move: Move) -> Bool {
  match move {
    :ask_for_help | :mark_for_me(_) => before.game.phase is not :over(_)
    :guess(_) | :mark(_) | :try_ring(_) | :join_big_game | :answer(_) => false
  }
}

// Whether this game is worth asking about, and keeping, when another takes its place.
pub fn Visit.is_under_way(self) -> Bool {
  claim result
    == (@game.phase == :choosing_place or (@game.phase == :trying_rings and @game.rings.size > 0))

  not @game.rings.is_empty() and @game.phase is not :over(_)
}

// Whether the yard's kept game is at this secret.
pub fn Visit.keeps(self, number: SecretNumber) -> Bool { @kept?.game.number == number }

// Returns this game as its yard would keep it, or none if it isn't under way.
fn Visit.to_keep(self) -> Kept? {
  if not @is_under_way() { return none }
  Kept { game: @game, guess: @guess, slate: @slate, helped: @is_helped() }
}

// Whether `kept` is the very game that's being played in `visit`.
spec fn is_same_game(kept: Kept?, visit: Visit) -> Bool {
  kept is some(left)
    and left.game == visit.game
    and left.guess == visit.guess
    and left.slate == visit.slate
    and left.helped == visit.is_helped()
}

// Whether the kept game has been brought back, and the other kept just if it was under way.
spec fn has_gone_back(before: Visit, after: Visit) -> Bool {
  is_same_game(before.kept, after)
    and if before.is_under_way() { is_same_game(after.kept, before) } else { after.kept is none }
}

pub type Progress {
  pub readonly yard: Yard = :school,
  visits: List<Visit> = [],

  // The yards whose games couldn't be read, until the player dismisses the notice. There's a none
  // for a game whose yard can't be told.
  pub readonly lost: List<Yard?> = [],

  // The same for the yards whose kept games couldn't be read.
  pub readonly lost_kept: List<Yard> = [],

  // And for those whose kept games were dropped for being at the secret that's being played.
  pub readonly doubled: List<Yard> = [],
}
  // A yard has one game that's being played.
  // allow(slow-guard): there are four yards, so a longer list fails by its fifth item.
  claim every later in 0..@visits.size {
    every earlier in 0..later { @visits[earlier].game.yard != @visits[later].game.yard }
  }

  // A yard's best never falls.
  claim every pub method {
    every yard: Yard { @best_stars(yard) >= (old self).best_stars(yard) }
  }

  // A ribbon is never taken away, and only three stars without help earn one.
  claim every pub method {
    every yard: Yard {
      now = @visit(yard, 0)
      now.has_ribbon()
        == ((old self).visit(yard, 0).has_ribbon()
          or (now.game.stars() == 3 and not now.is_helped()))
    }
  }

  // Nothing takes help back while a game lasts.
  claim every pub method {
    every yard: Yard {
      (was, now) = ((old self).visit(yard, 0), @visit(yard, 0))
      if was.is_helped() and now.game.number == was.game.number { now.is_helped() }
    }
  }

  // A game that's kept, or brought back, is the very one that the yard had at that secret.
  claim every pub method {
    every yard: Yard {
      (was, now) = ((old self).visit(yard, 0), @visit(yard, 0))
      now.kept is none or now.kept == was.kept or is_same_game(now.kept, was)
    }
  }

  claim every pub method {
    every yard: Yard {
      (was, now) = ((old self).visit(yard, 0), @visit(yard, 0))
      if was.keeps(now.game.number) { is_same_game(was.kept, now) }
    }
  }

  // No other secret rubs out a game that's under way.
  claim every pub method {
    every yard: Yard {
      (was, now) = ((old self).visit(yard, 0), @visit(yard, 0))
      if was.is_under_way() and now.game.number != was.game.number { is_same_game(now.kept, was) }
    }
  }

pub Progress is Json

spec fn same_losses(one: Progress, other: Progress) -> Bool {
  one.lost == other.lost and one.lost_kept == other.lost_kept and one.doubled == other.doubled
}

pub fn Progress.new() -> Progress { Progress {} }

// This takes the place of a save in which no list of games can be found.
pub fn Progress.all_lost() -> Progress { Progress { lost: Yard.all.map(yard => some(yard)) } }

// A yard that hasn't been played in yet gets the secret with the `fresh` number.
pub fn Progress.visit(self, yard: Yard, fresh: SecretNumber) -> Visit {
  @visits.first_where(visit => visit.game.yard == yard) else Visit { game: Game(yard, fresh) }
}

pub fn Progress.best_stars(self, yard: Yard) -> Int { @visit(yard, 0).best_stars() }

pub fn Progress.go_to(edit self, yard: Yard) {
  claim identical(self, Progress { ..old self, yard })

  @yard = yard
}

// These are what the notice said. If more has been lost since, that's still to be told.
pub fn Progress.dismiss(edit self, told: [Yard?], told_kept: [Yard], told_doubled: [Yard]) {
  claim identical(self, Progress {
    ..old self,
    lost: @lost,
    lost_kept: @lost_kept,
    doubled: @doubled,
  })

  claim if old @lost == told { @lost.is_empty() } else { @lost == old @lost }
  claim if old @lost_kept == told_kept {
    @lost_kept.is_empty()
  } else {
    @lost_kept == old @lost_kept
  }

  claim if old @doubled == told_doubled { @doubled.is_empty() } else { @doubled == old @doubled }

  if @lost == told { @lost.clear() }
  if @lost_kept == told_kept { @lost_kept.clear() }
  if @doubled == told_doubled { @doubled.clear() }
}

// `seen` is what the player was looking at. Returns false if another tab has changed that since.
pub fn Progress.play(edit self, seen: Visit, move: Move) -> Bool {
  spec yard = seen.game.yard
  claim result == ((old self).visit(yard, seen.game.number) == seen)
  claim if result {
    @yard == yard and same_losses(self, old self)
  } else {
    identical(self, old self)
  }

  claim if result { is_outcome(seen, move, @visit(yard, 0)) }
  claim if result { has_right_slate(seen, move, @visit(yard, 0)) }
  claim if result { @visit(yard, 0).kept == seen.kept }
  claim if result {
    @visit(yard, 0).is_helped() == (seen.is_helped() or costs_help(seen, move))
  }

  claim if result and seen.game.phase != :trying_rings {
    @visit(yard, 0).game.big_ring() == seen.game.big_ring()
  }

  claim @best_stars(yard) == max((old self).best_stars(yard), @visit(yard, 0).game.stars())
  claim every other: Yard {
    other == yard or @visit(other, 0) == (old self).visit(other, 0)
  }

  if not @still_has(seen) { return false }
  var visit = seen
  visit.play(move)
  @put(visit)
  true
}

fn Progress.still_has(self, seen: Visit) -> Bool {
  @visit(seen.game.yard, seen.game.number) == seen
}

// Keeps this visit, and goes to its yard.
fn Progress.put(edit self, visit: Visit) {
  claim @yard == visit.game.yard and same_losses(self, old self)
  claim every yard: Yard {
    every fresh: SecretNumber {
      @visit(yard, fresh)
        == if yard == visit.game.yard { visit } else { (old self).visit(yard, fresh) }
    }
  }

  @yard = visit.game.yard
  if @visits.find_where(other => other.game.yard == visit.game.yard) is some(at) {
    @visits[at] = visit
  } else {
    @visits.push(visit)
  }
}

// Goes to the yard of `seen` and to its game at this secret, which is begun if the yard has none.
// Returns false if another tab has changed either game since it was seen.
pub fn Progress.begin(edit self, seen: Visit, number: SecretNumber) -> Bool {
  spec yard = seen.game.yard
  spec is_kept = seen.kept is some(left) and left.game.number == number
  spec is_new = seen.game.number != number and not is_kept
  claim result == ((old self).visit(yard, seen.game.number) == seen)
  claim if result {
    @yard == yard and same_losses(self, old self)
  } else {
    identical(self, old self)
  }

  claim every any_yard: Yard { @best_stars(any_yard) == (old self).best_stars(any_yard) }
  claim every other: Yard {
    other == yard or @visit(other, 0) == (old self).visit(other, 0)
  }

  // Opening a link to the secret that's being played doesn't give its rings back.
  claim if result and seen.game.number == number { @visit(yard, 0) == seen }
  claim if result and is_kept { has_gone_back(seen, @visit(yard, 0)) }
  claim if result and is_new { @visit(yard, 0).game == Game(yard, number) }
  claim if result and is_new {
    @visit(yard, 0).slate == Slate() and not @visit(yard, 0).is_helped()
  }

  claim if result and is_new {
    kept = @visit(yard, 0).kept
    if seen.is_under_way() { is_same_game(kept, seen) } else { kept == seen.kept }
  }

  if seen.keeps(number) { return @go_back(seen) }
  if not @still_has(seen) { return false }
  @put(
    if seen.game.number == number {
      seen
    } else {
      Visit {
        game: Game(seen.game.yard, number),
        earlier_stars: seen.best_stars(),
        earlier_ribbon: seen.has_ribbon(),
        kept: if seen.is_under_way() { seen.to_keep() } else { seen.kept },
      }
    }
  )

  true
}

// Goes to the yard of `seen` and brings back its kept game. Returns false if there's none, or if
// another tab has changed either game since it was seen.
pub fn Progress.go_back(edit self, seen: Visit) -> Bool {
  spec yard = seen.game.yard
  claim result == (seen.kept is not none and (old self).visit(yard, seen.game.number) == seen)
  claim if result {
    @yard == yard and same_losses(self, old self)
  } else {
    identical(self, old self)
  }

  claim if result { has_gone_back(seen, @visit(yard, 0)) }
  claim every any_yard: Yard { @best_stars(any_yard) == (old self).best_stars(any_yard) }
  claim every other: Yard {
    every fresh: SecretNumber {
      other == yard or @visit(other, fresh) == (old self).visit(other, fresh)
    }
  }

  kept = seen.kept else return false
  if not @still_has(seen) { return false }
  @put(Visit { ..seen.replaced_by(kept), kept: seen.to_keep() })
  true
}

// Returns the visit in which a kept game is played again, with this yard's best and nothing kept.
fn Visit.replaced_by(self, kept: Kept) -> Visit {
  Visit {
    game: kept.game,
    guess: kept.guess,
    slate: kept.slate,
    helped: kept.helped,
    earlier_stars: @best_stars(),
    earlier_ribbon: @has_ribbon(),
  }
}

// Returns the first number, going on from `start`, that has neither the secret that's being played
// nor the kept game.
pub fn number_after(visit: Visit, start: SecretNumber) -> SecretNumber {
  claim visit.game.yard.secret(result) != visit.game.yard.secret(visit.game.number)
  claim if visit.kept is some(kept) { result != kept.game.number }

  yard = visit.game.yard
  before = yard.secret(visit.game.number)
  var number = start
  while yard.secret(number) == before or visit.keeps(number) {
    number = (number + 1) % secret_numbers
  }

  number
}

// These take a save apart without checking it, so that each part can be read by itself.
data SaveParts is Json {
  yard: json.RawJson? = none,
  visits: List<json.RawJson>,
  lost: json.RawJson? = none,
  lost_kept: json.RawJson? = none,
  doubled: json.RawJson? = none,
}

data VisitParts is Json {
  game: json.RawJson? = none,
  earlier_stars: json.RawJson? = none,
  earlier_ribbon: json.RawJson? = none,
}

data GameParts is Json { yard: Yard }

// A game that fails the checks is replaced by a new secret, and listed as lost. A kept game that
// fails them is dropped, and listed too. The rest of the save stays. Returns none if there's no
// list of games to be found. What this mends isn't saved until something changes, so it has to
// depend on the text alone, or each tab and each reload would have its own secret.
pub fn read_save(text: Str) -> Progress? {
  // A save that has lost its list of games would decode as an empty one.
  if json.try_decode<Progress>(text) is some(whole) {
    if not whole.visits.is_empty() or text == json.encode(whole) { return whole }
  }

  parts = try json.try_decode<SaveParts>(text)
  untold = json.try_decode<List<Yard?>>(parts.lost?.text() else "") else []
  untold_kept = json.try_decode<List<Yard>>(parts.lost_kept?.text() else "") else []
  untold_doubled = json.try_decode<List<Yard>>(parts.doubled?.text() else "") else []
  var progress = Progress { lost: untold, lost_kept: untold_kept, doubled: untold_doubled }
  for part in parts.visits {
    (played_text, kept_text) = split_off_kept(part.text()) catch _ { continue }
    kept = json.try_decode<Kept>(kept_text else "")
    whole = json.try_decode<Visit>(played_text)
    is_refused = whole is none
    visit = whole else replace_visit(played_text, kept) else continue
    yard = visit.game.yard
    if progress.has_game_in(yard) { continue }
    if is_refused { progress.lost.push(yard) }
    match kept {
      some(left) if left.game.yard == yard => {
        if left.game.number != visit.game.number {
          progress.put(Visit { ..visit, kept: left })
        } else {
          progress.put(one_of_two(visit, left))
          if not visit.game.rings.is_empty() { progress.doubled.push(yard) }
        }
      }
      else => {
        progress.put(visit)
        if kept_text is not none { progress.lost_kept.push(yard) }
      }
    }
  }

  // A stray game has no yard, or another game's. So it came from a yard that now has none, and
  // which that was can be told only if there are enough strays to go round.
  strays = parts.visits.size - progress.visits.size
  empty = Yard.all.filter(yard => not progress.has_game_in(yard))
  if strays >= empty.size {
    for yard in empty { progress.lost.push(yard) }
  } else if strays > 0 {
    progress.lost.push(none)
  }

  progress.go_to(json.try_decode<Yard>(parts.yard?.text() else "") else :school)
  progress
}

// An earlier release could save two games at one secret. Returns the one that goes on.
fn one_of_two(played: Visit, kept: Kept) -> Visit {
  claim result.kept is none
  claim (result.game, result.guess, result.slate)
    == if played.game.rings.size > 0 {
      (played.game, played.guess, played.slate)
    } else {
      (kept.game, kept.guess, kept.slate)
    }

  claim result.is_helped() == (played.is_helped() or (kept.helped and not result.is_answered()))
  claim result.best_stars() == played.best_stars() and result.has_ribbon() == played.has_ribbon()

  helped = played.is_helped() or (kept.helped and not played.is_answered())
  chosen = if played.game.rings.is_empty() { played.replaced_by(kept) } else { played }
  Visit { ..chosen, helped, kept: none }
}

fn Progress.has_game_in(self, yard: Yard) -> Bool { @visits.any(visit => visit.game.yard == yard) }

// Returns a saved visit without its kept game, and that game, so that each can be read by itself.
// Fails if the visit isn't an object.
fn split_off_kept(text: Str) -> (Text, Text?) {
  saved = json.parse_with(text, json.Options { allow_duplicates: true, keep_deeper_raw: true })
  var members = List<Text>(), kept: Text? = none
  for member in saved.root().entries() {
    value = member.value.json()
    if member.name == "kept" {
      kept = value
    } else {
      members.push("{json.quote(member.name)}:{value}")
    }
  }

  ("\{{members.join(",")}}", kept)
}

// A refused game's own stars and ribbon can't be checked, so only those of earlier games are kept.
// A ribbon took three stars, so it stands in for a best that can't be read.
fn replace_visit(text: Str, kept: Kept?) -> Visit? {
  claim if result is some(visit) and kept is some(left) { visit.game.number != left.game.number }

  parts = try json.try_decode<VisitParts>(text)
  yard = json.try_decode<GameParts>(parts.game?.text() else "")?.yard else try kept?.game.yard
  had_ribbon = parts.earlier_ribbon?.text() == "true"
  earlier_stars = match parts.earlier_stars?.text().to_int() {
    some(stars) if 0 <= stars <= 3 => stars
    else => if had_ribbon { 3 } else { 0 }
  }

  fresh = Int(crc.crc32(0, text)) % secret_numbers
  number = if kept?.game.number == fresh { (fresh + 1) % secret_numbers } else { fresh }
  Visit {
    game: Game(yard, number),
    earlier_stars,
    earlier_ribbon: had_ribbon and earlier_stars == 3,
  }
}

// The checks on a save never refuse one that the game itself made.
pub proof fn a_save_reads_back(progress: Progress) {
  claim read_save(json.encode(progress)) == progress
}

// The page's own marks never cross out the secret, whichever ring is still being shown.
pub proof fn help_spares_the_secret(before: Visit, unseen: Ring?, after: Visit) {
  require before.game.phase is not :over(_) and has_right_slate(before, :mark_for_me(unseen), after)
  claim not after.slate.crossed_out.has(before.game.yard.secret(before.game.number))
}

// A hasty new secret costs nothing, even if a second one follows it.
pub proof fn going_back_brings_the_game_that_was_left(
  start: Progress,
  yard: Yard,
  first: SecretNumber,
  second: SecretNumber,
) {
  spec left = start.visit(yard, 0)

  require left.is_under_way() and first != left.game.number and not left.keeps(first)

  // A link to the game that was left is itself a way back, as `begin` claims.
  require second != left.game.number

  claim left_and_returned(start, yard, first, second) is some(back)
    and back.game == left.game
    and back.game.big_ring() == left.game.big_ring()
    and back.guess == left.guess
    and back.slate == left.slate
    and back.is_helped() == left.is_helped()
    and back.kept is none
}

spec fn left_and_returned(
  start: Progress,
  yard: Yard,
  first: SecretNumber,
  second: SecretNumber,
) -> Visit? {
  var progress = start
  _ = progress.begin(progress.visit(yard, 0), first)
  _ = progress.begin(progress.visit(yard, 0), second)
  if progress.go_back(progress.visit(yard, 0)) { progress.visit(yard, 0) } else { none }
}
