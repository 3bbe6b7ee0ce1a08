// How one game takes another's place in a yard, and what the yard keeps.
part of progress

// A game that was left while it was under way, with all that the player had done in it. Visit has
// these fields too, but the two can't share a record. A saved visit has its stars in among them,
// and may leave out three that a kept game has to have.
pub type Kept { game: Game, guess: Guess, slate: Slate, helped: Bool }
  // A saved one is checked against these as it's read.
  claim not @game.rings.is_empty() and @game.phase is not :over(_)
  claim @guess.is_offered_in(@game.yard)
  claim @slate.suits(@game.yard)

pub Kept is Json

fn Visit.to_keep(self) -> Kept {
  proved require @is_under_way()

  // All but the yard's own fields come back. If Visit gains one that Kept lacks, this fails.
  claim result.resumed()
    == Visit { ..self, helped: @is_helped(), earlier_stars: 0, earlier_ribbon: false, kept: none }

  Kept { game: @game, guess: @guess, slate: @slate, helped: @is_helped() }
}

fn Kept.resumed(self) -> Visit {
  Visit { game: @game, guess: @guess, slate: @slate, helped: @helped }
}

// Whether this game is worth asking about, and keeping, when another takes its place.
pub fn Visit.is_under_way(self) -> Bool {
  claim result
    == (@game.phase == :choosing_place or (@game.phase == :trying_rings and @game.rings.size > 0))

  not @game.rings.is_empty() and @game.phase is not :over(_)
}

// Whether the yard's kept game is at this secret.
pub fn Visit.keeps(self, number: SecretNumber) -> Bool {
  claim result == (@kept is some(left) and left.game.number == number)

  @kept?.game.number == number
}

// Returns this yard playing its game at that secret, which is a new one if it has none there.
fn Visit.at_secret(self, number: SecretNumber) -> Visit {
  if number == @game.number { return self }
  match @kept {
    some(kept) if kept.game.number == number => @switched_to(kept.resumed())
    else => @switched_to(Visit { game: Game(@game.yard, number) })
  }
}

// Returns this yard playing the game in `next`, whether that's new or brought back. The yard's best
// carries over, and the game that's left is kept if it's under way.
fn Visit.switched_to(self, take next: Visit) -> Visit {
  proved require next.game.yard == @game.yard
  proved require if @is_under_way() { next.game.number != @game.number }

  kept = if @is_under_way() {
    some(@to_keep())
  } else if @keeps(next.game.number) {
    none
  } else {
    @kept
  }

  Visit { ..next, earlier_stars: @best_stars(), earlier_ribbon: @has_ribbon(), kept }
}

// Whether `kept` is the very game that's being played in `visit`.
spec fn is_same_game(kept: Kept?, visit: Visit) -> Bool {
  kept is some(left)
    and left.game == visit.game
    and left.guess == visit.guess
    and left.slate == visit.slate
    and left.helped == visit.is_helped()
}

// Whether the kept game has been brought back, and the other kept just if it was under way.
spec fn has_gone_back(before: Visit, after: Visit) -> Bool {
  is_same_game(before.kept, after)
    and if before.is_under_way() { is_same_game(after.kept, before) } else { after.kept is none }
}
