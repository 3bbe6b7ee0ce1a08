// One yard's game and its best result, and the moves that can be made there.
part of progress

// This is all that a player can do to a game. `ask_for_help` pays for a suggestion or a check, and
// `unseen` is a ring that's still being shown for the first time.
pub type Move =
  | guess(Guess)
  | mark(Slate)
  | ask_for_help
  | mark_for_me(unseen: Ring?)
  | try_ring(Ring)
  | join_big_game
  | answer(Answer)

// `stars` is for this game, and `earlier_stars` is the best of those before it in the same yard.
// `earlier_ribbon` says whether any of those earned the ribbon.
pub type Visit {
  pub readonly game: Game,
  pub readonly guess: Guess = Guess {},
  pub readonly stars: Int = 0,
  pub readonly earlier_stars: Int = 0,
  pub readonly earlier_ribbon: Bool = false,
  pub readonly slate: Slate = Slate(),

  // Each move records this, so it's none in a new game and in a save from before the slate.
  helped: Bool? = none,
  pub readonly kept: Kept? = none,
}
  // A saved visit is checked against these as it's read.
  claim 0 <= @stars <= 3 and 0 <= @earlier_stars <= 3
  claim @guess.is_offered_in(@game.yard)
  claim @stars == @game.stars()
  claim @slate.suits(@game.yard)
  claim if @earlier_ribbon { @earlier_stars == 3 }
  claim if @kept is some(kept) { kept.game.yard == @game.yard }

  // A yard never has two games at one secret. read_save mends a save from when it could.
  claim if @kept is some(kept) { kept.game.number != @game.number }

// A null in place of a ribbon is damage, and mustn't be read as no ribbon.
pub Visit is Json { null_is_none = false }

pub fn Visit.best_stars(self) -> Int { max(@stars, @earlier_stars) }

pub fn Visit.is_answered(self) -> Bool { @game.phase is :over(_) }

// Suggestions were once free, so an older game that has played a ring counts as helped.
pub fn Visit.is_helped(self) -> Bool { @helped else (not @game.rings.is_empty()) }

pub fn Visit.earns_ribbon(self) -> Bool { @stars == 3 and not @is_helped() }

pub fn Visit.has_ribbon(self) -> Bool { @earlier_ribbon or @earns_ribbon() }

// Help is given only once it has been paid for.
pub fn Visit.suggestion(self) -> Ring? {
  claim result == if @is_helped() { some(@game.suggestion()) } else { none }

  if @is_helped() { @game.suggestion() } else { none }
}

pub fn Visit.check(self, unseen: Ring?) -> Check? {
  claim (result is not none) == @is_helped()
  claim if result is some(check) {
    check.ruled_out == @game.yard.theories()
      .count(rhyme => not @slate.crossed_out.has(rhyme) and not @game.fits(rhyme, unseen))
  }

  claim if result is some(check) {
    check.still_fit == @game.yard.theories()
      .count(rhyme => @slate.crossed_out.has(rhyme) and @game.fits(rhyme, unseen))
  }

  if @is_helped() { @slate.check(@game.yard, @game.fitting(unseen)) } else { none }
}

fn Visit.play(edit self, move: Move) {
  claim @game.yard == old @game.yard and @game.number == old @game.number
  claim @stars >= old @stars and @earlier_stars == old @earlier_stars
  claim @earlier_ribbon == old @earlier_ribbon and @kept == old @kept
  claim if old @game.phase != :trying_rings { @game.big_ring() == old @game.big_ring() }

  @helped = @is_helped() or (move is :ask_for_help | :mark_for_me(_) and not @is_answered())
  match move {
    :guess(chosen) => if chosen.is_offered_in(@game.yard) { @guess = chosen }
    :mark(marked) => if not @is_answered() and marked.suits(@game.yard) { @slate = marked }
    :ask_for_help => {}
    :mark_for_me(unseen) => if not @is_answered() {
      @slate = Slate.leaving_open(@game.yard, @game.fitting(unseen))
    }
    :try_ring(ring) => @game.try_ring(ring)
    :join_big_game => @game.join_big_game()
    :answer(given) => {
      @game.answer(given)
      @stars = @game.stars()
    }
  }
}

// Whether `after` shows this move to have been made, if the rules allow it, and no other.
spec fn is_outcome(before: Visit, move: Move, after: Visit) -> Bool {
  (was, now) = (before.game, after.game)
  keeps_guess = after.guess == before.guess
  match move {
    :guess(chosen) => now == was
      and if chosen.is_offered_in(was.yard) { after.guess == chosen } else { keeps_guess }
    :mark(_) | :ask_for_help | :mark_for_me(_) => now == was and keeps_guess
    :try_ring(ring) => keeps_guess
      and now.phase == was.phase
      and if was.may_try(ring) and not was.rings.has(ring) {
        now.rings == was.rings + [ring]
      } else {
        now.rings == was.rings
      }
    :join_big_game => keeps_guess
      and now.rings == was.rings
      and if was.phase == :trying_rings and was.rings.size >= 1 {
        now.phase == :choosing_place and now.patterns == :few_or_many_hats
      } else {
        now.phase == was.phase
      }
    :answer(given) => keeps_guess
      and now.rings == was.rings
      and if was.phase == :choosing_place
          and was.yard.allows(given.named)
          and 0 <= given.place < (was.big_ring()?.size() else 0) {
            now.phase == :over(given)
          } else {
            now.phase == was.phase
          }
  }
}

// Whether the slate is as this move should leave it. No marks are refused for being wrong.
spec fn has_right_slate(before: Visit, move: Move, after: Visit) -> Bool {
  if before.game.phase is :over(_) { return after.slate == before.slate }
  match move {
    :mark(marked) if marked.suits(before.game.yard) => after.slate == marked
    :mark_for_me(unseen) => every rhyme: Rhyme {
      after.slate.crossed_out.has(rhyme)
        == (before.game.yard.allows(rhyme) and not before.game.fits(rhyme, unseen))
    }
    else => after.slate == before.slate
  }
}

// Whether this move makes the game helped.
spec fn costs_help(before: Visit, move: Move) -> Bool {
  match move {
    :ask_for_help | :mark_for_me(_) => before.game.phase is not :over(_)
    :guess(_) | :mark(_) | :try_ring(_) | :join_big_game | :answer(_) => false
  }
}

// The page's own marks never cross out the secret, whichever ring is still being shown.
pub proof fn help_spares_the_secret(before: Visit, unseen: Ring?, after: Visit) {
  require before.game.phase is not :over(_) and has_right_slate(before, :mark_for_me(unseen), after)
  claim not after.slate.crossed_out.has(before.game.yard.secret(before.game.number))
}
