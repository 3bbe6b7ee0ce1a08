// What's kept between visits to the page, which is each yard's games and its best result.
import crc
import json { Json }
import ./counting { Ring }
import ./game { Answer, Game }
import ./guess { Guess }
import ./rhyme { Rhyme }
import ./slate { Check, Slate }
import ./yard { SecretNumber, Yard, secret_numbers }

// These are parts, and not modules, so that nothing outside can build or change a visit.
part visit, rescue

pub type Progress {
  pub readonly yard: Yard = :school,
  visits: List<Visit> = [],

  // The yards whose games couldn't be read, until the player dismisses the notice. There's a none
  // for a game whose yard can't be told.
  pub readonly lost: List<Yard?> = [],

  // The same for the yards whose kept games couldn't be read.
  pub readonly lost_kept: List<Yard> = [],

  // And for those whose kept games were dropped for being at the secret that's being played.
  pub readonly doubled: List<Yard> = [],
}
  // A yard has one game that's being played.
  // allow(slow-guard): there are four yards, so a longer list fails by its fifth item.
  claim every later in 0..@visits.size {
    every earlier in 0..later { @visits[earlier].game.yard != @visits[later].game.yard }
  }

  // A yard's best never falls.
  claim every pub method {
    every yard: Yard { @best_stars(yard) >= (old self).best_stars(yard) }
  }

  // A ribbon is never taken away, and only three stars without help earn one.
  claim every pub method {
    every yard: Yard {
      now = @visit(yard, 0)
      now.has_ribbon()
        == ((old self).visit(yard, 0).has_ribbon()
          or (now.game.stars() == 3 and not now.is_helped()))
    }
  }

  // Nothing takes help back while a game lasts.
  claim every pub method {
    every yard: Yard {
      (was, now) = ((old self).visit(yard, 0), @visit(yard, 0))
      if was.is_helped() and now.game.number == was.game.number { now.is_helped() }
    }
  }

  // A game that's kept, or brought back, is the very one that the yard had at that secret.
  claim every pub method {
    every yard: Yard {
      (was, now) = ((old self).visit(yard, 0), @visit(yard, 0))
      now.kept is none or now.kept == was.kept or is_same_game(now.kept, was)
    }
  }

  claim every pub method {
    every yard: Yard {
      (was, now) = ((old self).visit(yard, 0), @visit(yard, 0))
      if was.keeps(now.game.number) { is_same_game(was.kept, now) }
    }
  }

  // No other secret rubs out a game that's under way.
  claim every pub method {
    every yard: Yard {
      (was, now) = ((old self).visit(yard, 0), @visit(yard, 0))
      if was.is_under_way() and now.game.number != was.game.number { is_same_game(now.kept, was) }
    }
  }

pub Progress is Json

spec fn same_losses(one: Progress, other: Progress) -> Bool {
  one.lost == other.lost and one.lost_kept == other.lost_kept and one.doubled == other.doubled
}

pub fn Progress.new() -> Progress { Progress {} }

// A yard that hasn't been played in yet gets the secret with the `fresh` number.
pub fn Progress.visit(self, yard: Yard, fresh: SecretNumber) -> Visit {
  @visits.first_where(visit => visit.game.yard == yard) else Visit { game: Game(yard, fresh) }
}

pub fn Progress.best_stars(self, yard: Yard) -> Int { @visit(yard, 0).best_stars() }

pub fn Progress.go_to(edit self, yard: Yard) {
  claim identical(self, Progress { ..old self, yard })

  @yard = yard
}

// These are what the notice said. If more has been lost since, that's still to be told.
pub fn Progress.dismiss(edit self, told: [Yard?], told_kept: [Yard], told_doubled: [Yard]) {
  claim identical(self, Progress {
    ..old self,
    lost: @lost,
    lost_kept: @lost_kept,
    doubled: @doubled,
  })

  claim if old @lost == told { @lost.is_empty() } else { @lost == old @lost }
  claim if old @lost_kept == told_kept {
    @lost_kept.is_empty()
  } else {
    @lost_kept == old @lost_kept
  }

  claim if old @doubled == told_doubled { @doubled.is_empty() } else { @doubled == old @doubled }

  if @lost == told { @lost.clear() }
  if @lost_kept == told_kept { @lost_kept.clear() }
  if @doubled == told_doubled { @doubled.clear() }
}

// `seen` is what the player was looking at. Returns false if another tab has changed that since.
pub fn Progress.play(edit self, seen: Visit, move: Move) -> Bool {
  spec yard = seen.game.yard
  claim result == ((old self).visit(yard, seen.game.number) == seen)
  claim if result {
    @yard == yard and same_losses(self, old self)
  } else {
    identical(self, old self)
  }

  claim if result { is_outcome(seen, move, @visit(yard, 0)) }
  claim if result { has_right_slate(seen, move, @visit(yard, 0)) }
  claim if result { @visit(yard, 0).kept == seen.kept }
  claim if result {
    @visit(yard, 0).is_helped() == (seen.is_helped() or costs_help(seen, move))
  }

  claim if result and seen.game.phase != :trying_rings {
    @visit(yard, 0).game.big_ring() == seen.game.big_ring()
  }

  claim @best_stars(yard) == max((old self).best_stars(yard), @visit(yard, 0).game.stars())
  claim every other: Yard {
    other == yard or @visit(other, 0) == (old self).visit(other, 0)
  }

  if not @still_has(seen) { return false }
  var visit = seen
  visit.play(move)
  @put(visit)
  true
}

fn Progress.still_has(self, seen: Visit) -> Bool {
  @visit(seen.game.yard, seen.game.number) == seen
}

// Keeps this visit, and goes to its yard.
fn Progress.put(edit self, visit: Visit) {
  claim @yard == visit.game.yard and same_losses(self, old self)
  claim every yard: Yard {
    every fresh: SecretNumber {
      @visit(yard, fresh)
        == if yard == visit.game.yard { visit } else { (old self).visit(yard, fresh) }
    }
  }

  @yard = visit.game.yard
  if @visits.find_where(other => other.game.yard == visit.game.yard) is some(at) {
    @visits[at] = visit
  } else {
    @visits.push(visit)
  }
}

// Goes to the yard of `seen` and to its game at this secret, which is begun if the yard has none.
// Returns false if another tab has changed either game since it was seen.
pub fn Progress.begin(edit self, seen: Visit, number: SecretNumber) -> Bool {
  spec yard = seen.game.yard
  spec is_kept = seen.kept is some(left) and left.game.number == number
  spec is_new = seen.game.number != number and not is_kept
  claim result == ((old self).visit(yard, seen.game.number) == seen)
  claim if result {
    @yard == yard and same_losses(self, old self)
  } else {
    identical(self, old self)
  }

  claim every any_yard: Yard { @best_stars(any_yard) == (old self).best_stars(any_yard) }
  claim every other: Yard {
    other == yard or @visit(other, 0) == (old self).visit(other, 0)
  }

  // Opening a link to the secret that's being played doesn't give its rings back.
  claim if result and seen.game.number == number { @visit(yard, 0) == seen }
  claim if result and is_kept { has_gone_back(seen, @visit(yard, 0)) }
  claim if result and is_new { @visit(yard, 0).game == Game(yard, number) }
  claim if result and is_new {
    @visit(yard, 0).slate == Slate() and not @visit(yard, 0).is_helped()
  }

  claim if result and is_new {
    kept = @visit(yard, 0).kept
    if seen.is_under_way() { is_same_game(kept, seen) } else { kept == seen.kept }
  }

  if seen.keeps(number) { return @go_back(seen) }
  if not @still_has(seen) { return false }
  @put(
    if seen.game.number == number {
      seen
    } else {
      Visit {
        game: Game(seen.game.yard, number),
        earlier_stars: seen.best_stars(),
        earlier_ribbon: seen.has_ribbon(),
        kept: if seen.is_under_way() { seen.to_keep() } else { seen.kept },
      }
    }
  )

  true
}

// Goes to the yard of `seen` and brings back its kept game. Returns false if there's none, or if
// another tab has changed either game since it was seen.
pub fn Progress.go_back(edit self, seen: Visit) -> Bool {
  spec yard = seen.game.yard
  claim result == (seen.kept is not none and (old self).visit(yard, seen.game.number) == seen)
  claim if result {
    @yard == yard and same_losses(self, old self)
  } else {
    identical(self, old self)
  }

  claim if result { has_gone_back(seen, @visit(yard, 0)) }
  claim every any_yard: Yard { @best_stars(any_yard) == (old self).best_stars(any_yard) }
  claim every other: Yard {
    every fresh: SecretNumber {
      other == yard or @visit(other, fresh) == (old self).visit(other, fresh)
    }
  }

  kept = seen.kept else return false
  if not @still_has(seen) { return false }
  @put(Visit { ..seen.replaced_by(kept), kept: seen.to_keep() })
  true
}

// A hasty new secret costs nothing, even if a second one follows it.
pub proof fn going_back_brings_the_game_that_was_left(
  start: Progress,
  yard: Yard,
  first: SecretNumber,
  second: SecretNumber,
) {
  spec left = start.visit(yard, 0)

  require left.is_under_way() and first != left.game.number and not left.keeps(first)

  // A link to the game that was left is itself a way back, as `begin` claims.
  require second != left.game.number

  claim left_and_returned(start, yard, first, second) is some(back)
    and back.game == left.game
    and back.game.big_ring() == left.game.big_ring()
    and back.guess == left.guess
    and back.slate == left.slate
    and back.is_helped() == left.is_helped()
    and back.kept is none
}

spec fn left_and_returned(
  start: Progress,
  yard: Yard,
  first: SecretNumber,
  second: SecretNumber,
) -> Visit? {
  var progress = start
  _ = progress.begin(progress.visit(yard, 0), first)
  _ = progress.begin(progress.visit(yard, 0), second)
  if progress.go_back(progress.visit(yard, 0)) { progress.visit(yard, 0) } else { none }
}
