// What's kept between visits to the page, which is each yard's games and its best result.
import crc
import json { Json }
import ./counting { Ring }
import ./game { Answer, Game }
import ./guess { Guess }
import ./losses { Losses }
import ./rhyme { Rhyme }
import ./slate { Check, Slate }
import ./yard { SecretNumber, Yard, secret_numbers }

// These are parts, and not modules, so that they can write fields that stay closed to the views.
part visit, switching, rescue

pub type Progress {
  pub readonly yard: Yard = :school,
  visits: List<Visit> = [],

  // These are the lists of Losses, where the saved text has them. Go by `losses` and `set_losses`.
  lost: List<Yard?> = [],
  lost_kept: List<Yard> = [],
  doubled: List<Yard> = [],
}
  // A yard has one game that's being played.
  // allow(slow-guard): there are four yards, so a longer list fails by its fifth item.
  claim every later in 0..@visits.size {
    every earlier in 0..later { @visits[earlier].game.yard != @visits[later].game.yard }
  }

  // A yard's best never falls.
  claim every pub method {
    every yard: Yard { @best_stars(yard) >= (old self).best_stars(yard) }
  }

  // A ribbon is never taken away, and only three stars without help earn one.
  claim every pub method {
    every yard: Yard {
      now = @visit_in(yard)
      now.has_ribbon()
        == ((old self).visit_in(yard).has_ribbon()
          or (now.game.stars() == 3 and not now.is_helped()))
    }
  }

  // Nothing takes help back while a game lasts.
  claim every pub method {
    every yard: Yard {
      (was, now) = ((old self).visit_in(yard), @visit_in(yard))
      if was.is_helped() and now.game.number == was.game.number { now.is_helped() }
    }
  }

  // A game that's kept, or brought back, is the very one that the yard had at that secret.
  claim every pub method {
    every yard: Yard {
      (was, now) = ((old self).visit_in(yard), @visit_in(yard))
      now.kept is none or now.kept == was.kept or is_same_game(now.kept, was)
    }
  }

  claim every pub method {
    every yard: Yard {
      (was, now) = ((old self).visit_in(yard), @visit_in(yard))
      if was.keeps(now.game.number) { is_same_game(was.kept, now) }
    }
  }

  // No other secret rubs out a game that's under way.
  claim every pub method {
    every yard: Yard {
      (was, now) = ((old self).visit_in(yard), @visit_in(yard))
      if was.is_under_way() and now.game.number != was.game.number { is_same_game(now.kept, was) }
    }
  }

pub Progress is Json

// Whether every yard but this one is the same in both.
spec fn same_elsewhere(one: Progress, other: Progress, yard: Yard) -> Bool {
  every elsewhere: Yard {
    every fresh: SecretNumber {
      elsewhere == yard or one.visit(elsewhere, fresh) == other.visit(elsewhere, fresh)
    }
  }
}

pub fn Progress.new() -> Progress { Progress {} }

// A yard that hasn't been played in yet gets the secret with the `fresh` number.
pub fn Progress.visit(self, yard: Yard, fresh: SecretNumber) -> Visit {
  @visits.first_where(visit => visit.game.yard == yard) else Visit { game: Game(yard, fresh) }
}

// This is how claims and tests look at a yard. The number matters only in a yard that hasn't been
// played in, and 0 will do there, since every number gives it no stars, ribbon, help, ring or kept
// game. any_fresh_number_will_do proves that.
pub fn Progress.visit_in(self, yard: Yard) -> Visit { @visit(yard, 0) }

pub fn Progress.best_stars(self, yard: Yard) -> Int { @visit_in(yard).best_stars() }

pub fn Progress.go_to(edit self, yard: Yard) {
  claim identical(self, Progress { ..old self, yard })

  @yard = yard
}

// Returns what has been lost, until the player dismisses the notice of it.
pub fn Progress.losses(self) -> Losses {
  Losses { games: @lost, kept_games: @lost_kept, doubled: @doubled }
}

fn Progress.set_losses(edit self, take losses: Losses) {
  claim @losses() == losses and @yard == old @yard and identical(@visits, old @visits)

  Losses { games, kept_games, doubled } = take losses
  (@lost, @lost_kept, @doubled) = (games, kept_games, doubled)
}

// `told` is what the notice said. If more has been lost since, that's still to be told.
pub fn Progress.dismiss(edit self, told: Losses) {
  claim @yard == old @yard and identical(@visits, old @visits)
  claim is_dismissed(old @losses().games, told.games, @losses().games)
  claim is_dismissed(old @losses().kept_games, told.kept_games, @losses().kept_games)
  claim is_dismissed(old @losses().doubled, told.doubled, @losses().doubled)

  @set_losses(@losses().without(told))
}

// Whether a kind of loss is gone if the notice told all of it, and is otherwise as it was.
spec fn is_dismissed<T: Equal>(before: [T], told: [T], after: [T]) -> Bool {
  if before == told { after.is_empty() } else { after == before }
}

// `seen` is what the player was looking at. Returns false if another tab has changed that since.
pub fn Progress.play(edit self, seen: Visit, move: Move) -> Bool {
  spec yard = seen.game.yard
  claim result == ((old self).visit(yard, seen.game.number) == seen)
  claim if result {
    @yard == yard and @losses() == old @losses()
  } else {
    identical(self, old self)
  }

  claim if result { is_outcome(seen, move, @visit_in(yard)) }
  claim if result { has_right_slate(seen, move, @visit_in(yard)) }
  claim if result { @visit_in(yard).kept == seen.kept }
  claim if result {
    @visit_in(yard).is_helped() == (seen.is_helped() or costs_help(seen, move))
  }

  claim if result and seen.game.phase != :trying_rings {
    @visit_in(yard).game.big_ring() == seen.game.big_ring()
  }

  claim @best_stars(yard) == max((old self).best_stars(yard), @visit_in(yard).game.stars())
  claim same_elsewhere(self, old self, yard)

  if not @still_has(seen) { return false }
  var visit = seen
  visit.play(move)
  @put(visit)
  true
}

fn Progress.still_has(self, seen: Visit) -> Bool {
  @visit(seen.game.yard, seen.game.number) == seen
}

// Keeps this visit, and goes to its yard.
fn Progress.put(edit self, visit: Visit) {
  claim @yard == visit.game.yard and @losses() == old @losses()
  claim every yard: Yard {
    every fresh: SecretNumber {
      @visit(yard, fresh)
        == if yard == visit.game.yard { visit } else { (old self).visit(yard, fresh) }
    }
  }

  @yard = visit.game.yard
  if @visits.find_where(other => other.game.yard == visit.game.yard) is some(at) {
    @visits[at] = visit
  } else {
    @visits.push(visit)
  }
}

// Goes to the yard of `seen` and to its game at this secret. That's the one being played, the kept
// one, or else a new one. Returns false if another tab has changed either game since it was seen.
pub fn Progress.open_secret(edit self, seen: Visit, number: SecretNumber) -> Bool {
  spec yard = seen.game.yard
  spec is_kept = seen.kept is some(left) and left.game.number == number
  spec is_new = seen.game.number != number and not is_kept
  claim result == ((old self).visit(yard, seen.game.number) == seen)
  claim if result {
    @yard == yard and @losses() == old @losses()
  } else {
    identical(self, old self)
  }

  claim every any_yard: Yard { @best_stars(any_yard) == (old self).best_stars(any_yard) }
  claim same_elsewhere(self, old self, yard)

  // Opening a link to the secret that's being played doesn't give its rings back.
  claim if result and seen.game.number == number { @visit_in(yard) == seen }
  claim if result and is_kept { has_gone_back(seen, @visit_in(yard)) }
  claim if result and is_new { @visit_in(yard).game == Game(yard, number) }
  claim if result and is_new {
    @visit_in(yard).slate == Slate() and not @visit_in(yard).is_helped()
  }

  claim if result and is_new {
    kept = @visit_in(yard).kept
    if seen.is_under_way() { is_same_game(kept, seen) } else { kept == seen.kept }
  }

  if not @still_has(seen) { return false }
  @put(seen.at_secret(number))
  true
}

// Goes to the yard of `seen` and brings back its kept game. Returns false if there's none, or if
// another tab has changed either game since it was seen.
pub fn Progress.go_back(edit self, seen: Visit) -> Bool {
  spec yard = seen.game.yard
  claim result == (seen.kept is not none and (old self).visit(yard, seen.game.number) == seen)
  claim if result {
    @yard == yard and @losses() == old @losses()
  } else {
    identical(self, old self)
  }

  claim if result { has_gone_back(seen, @visit_in(yard)) }
  claim every any_yard: Yard { @best_stars(any_yard) == (old self).best_stars(any_yard) }
  claim same_elsewhere(self, old self, yard)

  kept = seen.kept else return false
  @open_secret(seen, kept.game.number)
}

// A yard's visit is the same whatever the fresh number, or else it's always a blank one.
pub proof fn any_fresh_number_will_do(progress: Progress, yard: Yard, fresh: SecretNumber) {
  claim progress.visit(yard, fresh) == progress.visit_in(yard)
    or (progress.visit(yard, fresh) == Visit { game: Game(yard, fresh) }
      and progress.visit_in(yard) == Visit { game: Game(yard, 0) })
}

// A hasty new secret costs nothing, even if a second one follows it.
pub proof fn going_back_brings_the_game_that_was_left(
  start: Progress,
  yard: Yard,
  first: SecretNumber,
  second: SecretNumber,
) {
  spec left = start.visit_in(yard)

  require left.is_under_way() and first != left.game.number and not left.keeps(first)

  // A link to the game that was left is itself a way back, as `open_secret` claims.
  require second != left.game.number

  claim left_and_returned(start, yard, first, second) is some(back)
    and back.game == left.game
    and back.game.big_ring() == left.game.big_ring()
    and back.guess == left.guess
    and back.slate == left.slate
    and back.is_helped() == left.is_helped()
    and back.kept is none
}

spec fn left_and_returned(
  start: Progress,
  yard: Yard,
  first: SecretNumber,
  second: SecretNumber,
) -> Visit? {
  var progress = start
  _ = progress.open_secret(progress.visit_in(yard), first)
  _ = progress.open_secret(progress.visit_in(yard), second)
  if progress.go_back(progress.visit_in(yard)) { progress.visit_in(yard) } else { none }
}
