// One secret, from the first ring that's tried to the end of the big game.
import json { Json }
import ./advice
import ./clue { Clue, glimpse }
import ./counting { Ring, count_out }
import ./final_ring { Patterns, exposes, is_best, is_tested, is_tested_with }
import ./lineup { is_practice_ring }
import ./rhyme { Rhyme }
import ./yard { SecretNumber, Yard }

pub data Answer { named: Rhyme, place: Int }
pub Answer is Json

pub type Phase = trying_rings | choosing_place | over(Answer)
pub Phase is Json

// A game keeps only what the player did. The secret, the clues and the final ring follow from it.
pub type Game {
  pub readonly yard: Yard,
  pub readonly number: SecretNumber,
  pub readonly rings: List<Ring>,
  pub readonly phase: Phase,

  // Joining the big game settles this. The default is for a save from before there was a choice.
  pub readonly patterns: Patterns = :few_hats,
}
  // A saved game is checked against these as it's read.
  claim @rings.size <= @yard.rings
  claim @rings.all(ring => is_practice_ring(ring))

  // allow(slow-guard): the first claim has limited the rings to five.
  claim every later in 0..@rings.size {
    every earlier in 0..later { @rings[earlier] != @rings[later] }
  }
  claim @phase == :trying_rings or not @rings.is_empty()
  claim if @phase is :over(answer) { @yard.allows(answer.named) }
  claim if @phase is :over(answer) {
    0 <= answer.place < ring_after(@yard, @number, @rings, @patterns).size()
  }

  // The secret never changes, and a ring that has been spent is never given back.
  claim every method { @yard == old @yard and @number == old @number }
  claim every method {
    @rings.size >= old @rings.size and @rings[..old @rings.size] == old @rings
  }

  // There are no more rings after joining the big game, and no way back out of it.
  claim every method {
    if old @phase != :trying_rings { @rings == old @rings and @phase != :trying_rings }
  }

  // Once the big game has been joined, its ring never changes.
  claim every method {
    if old @phase != :trying_rings {
      @patterns == old @patterns and @final_ring() == old @final_ring()
    }
  }

  claim every method {
    if old @phase is :over(_) { @phase == old @phase }
  }

pub Game is Json

pub fn Game.new(yard: Yard, number: SecretNumber) -> Game {
  Game { yard, number, rings: [], phase: :trying_rings }
}

// Other modules can't ask for this. If you add a method that they can call, give it a claim in
// only_the_clues_show.
fn Game.secret(self) -> Rhyme { @yard.secret(@number) }

// Returns the secret, once the answer has been given.
pub fn Game.revealed(self) -> Rhyme? {
  if @phase is :over(_) { @secret() } else { none }
}

pub fn Game.clues(self) -> List<Clue> {
  claim result.size == @rings.size
  claim every i, ring in @rings { result[i] == Clue { ring, seen: glimpse(ring, @secret()) } }

  clues_from(@rings, @secret())
}

fn clues_from(rings: [Ring], secret: Rhyme) -> List<Clue> {
  rings.map(ring => Clue { ring, seen: glimpse(ring, secret) })
}

// Returns the theories that fit every ring but `unseen`, which the player is still being shown.
pub fn Game.fitting(self, unseen: Ring?) -> List<Rhyme> {
  claim every theory: Rhyme { result.has(theory) == @fits(theory, unseen) }

  // The clues never rule out the truth.
  claim result.has(@secret())
  claim result.all_distinct(theory => theory)

  clue.survivors(@yard.theories(), @clues().filter(clue => clue.ring != unseen))
}

// Whether the yard allows this theory, and it would have shown the same in every ring but `unseen`.
pub spec fn Game.fits(self, theory: Rhyme, unseen: Ring?) -> Bool {
  @yard.allows(theory) and every ring in @rings {
    ring == unseen or glimpse(ring, theory) == glimpse(ring, @secret())
  }
}

// Returns the theories that fit every ring. Views may ask for these, but `fitting` is what help is
// made from, so package.stet keeps that from them.
pub fn Game.survivors(self) -> List<Rhyme> {
  claim every theory: Rhyme { result.has(theory) == @fits(theory, none) }
  claim result.has(@secret())
  claim result.all_distinct(theory => theory)

  @fitting(none)
}

pub fn Game.suggestion(self) -> Ring { advice.best_ring(@survivors()) }

// The final ring is chosen by the secret, so it isn't shown until the big game has been joined.
pub fn Game.big_ring(self) -> Ring? {
  claim if @phase != :trying_rings { result == @final_ring() }

  if @phase == :trying_rings { none } else { @final_ring() }
}

fn Game.final_ring(self) -> Ring {
  claim never panics
  claim is_tested_with(result, @patterns)

  // No wrong theory leads to the safe place, if any tested ring could have prevented that.
  claim every ring: Ring {
    if is_tested_with(ring, @patterns) and exposes(ring, @secret(), @survivors()) {
      exposes(result, @secret(), @survivors())
    }
  }

  // Even when none could, no tested ring would have been better.
  claim is_best(result, @patterns, @secret(), @survivors())

  // With no ring unseen every clue counts, so these are the survivors that ring_after works out.
  prove @survivors() == clue.survivors(@yard.theories(), @clues())
  ring_after(@yard, @number, @rings, @patterns)
}

// This takes a game's fields, so that a saved one can be checked before it's a Game.
fn ring_after(yard: Yard, number: SecretNumber, rings: [Ring], patterns: Patterns) -> Ring {
  claim never panics
  claim terminates

  secret = yard.secret(number)
  survivors = clue.survivors(yard.theories(), clues_from(rings, secret))
  final_ring.best(patterns, number, secret, survivors)
}

// A ring that has been tried would come out the same, so seeing it again is free.
pub fn Game.may_try(self, ring: Ring) -> Bool {
  @phase == :trying_rings
    and is_practice_ring(ring)
    and (@rings.has(ring) or @rings.size < @yard.rings)
}

pub fn Game.try_ring(edit self, ring: Ring) {
  claim identical(self, Game { ..old self, rings: @rings })
  claim if old @phase == :trying_rings
      and old @rings.size < @yard.rings
      and is_practice_ring(ring)
      and not old @rings.has(ring) {
    @rings == old @rings + [ring]
  } else {
    @rings == old @rings
  }

  // The page asks `may_try` first, and is told the truth.
  claim old @may_try(ring) == (@phase == :trying_rings and @rings.has(ring))

  if @may_try(ring) and not @rings.has(ring) { @rings.push(ring) }
}

pub fn Game.join_big_game(edit self) {
  claim if old @phase == :trying_rings and old @rings.size >= 1 {
    identical(self, Game { ..old self, phase: :choosing_place, patterns: :few_or_many_hats })
  } else {
    identical(self, old self)
  }

  // No wrong theory leads to the safe place, if any tested ring could have prevented that.
  claim if @phase != old @phase {
    every ring: Ring {
      if is_tested(ring) and exposes(ring, @secret(), @survivors()) {
        exposes(@final_ring(), @secret(), @survivors())
      }
    }
  }

  if @phase != :trying_rings or @rings.is_empty() { return }
  @phase = :choosing_place
  @patterns = :few_or_many_hats
}

pub fn Game.answer(edit self, answer: Answer) {
  // An answer can't be changed once the big game has been played.
  claim if old @phase == :choosing_place
      and @yard.allows(answer.named)
      and 0 <= answer.place < old @final_ring().size() {
    @phase == :over(answer)
  } else {
    identical(self, old self)
  }

  if @phase != :choosing_place or not @yard.allows(answer.named) { return }
  if 0 <= answer.place < @final_ring().size() { @phase = :over(answer) }
}

// There's a star for each of these. `was_certain` is naming the one rhyme that the clues allowed.
pub data Verdict { is_safe: Bool, is_named: Bool, was_certain: Bool }

pub fn Verdict.stars(self) -> Int {
  claim result == Int(@is_safe) + Int(@is_named) + Int(@was_certain)

  [@is_safe, @is_named, @was_certain].count(star => star)
}

pub fn Game.verdict(self) -> Verdict? {
  claim never panics
  claim (result is none) == (@phase is not :over(_))
  claim if @phase is :over(answer) and result is some(verdict) {
    verdict.is_safe == (answer.place == count_out(@final_ring(), @secret()).last_left)
  }

  claim if @phase is :over(answer) and result is some(verdict) {
    verdict.is_named == (answer.named == @secret())
  }

  claim if @phase is :over(answer) and result is some(verdict) {
    verdict.was_certain
      == (verdict.is_named and every theory: Rhyme {
        if @fits(theory, none) { theory == answer.named }
      })
  }

  :over(answer) = @phase else return none
  Verdict {
    is_safe: answer.place == final_ring.safe_place(@final_ring(), @secret()),
    is_named: answer.named == @secret(),
    was_certain: is_only(answer.named, @survivors()),
  }
}

pub fn Game.stars(self) -> Int {
  claim never panics
  claim 0 <= result <= 3
  claim if @verdict() is some(verdict) { result == verdict.stars() } else { result == 0 }

  @verdict()?.stars() else 0
}

fn is_only(named: Rhyme, theories: [Rhyme]) -> Bool {
  proved require theories.all_distinct(theory => theory)
  claim result == (theories.has(named) and every theory in theories { theory == named })

  theories == [named]
}

// While rings are being tried, two secrets that had the same first catch and last child in each
// can't be told apart by anything that another module may ask of a game, but for its number.
pub proof fn only_the_clues_show(ours: Game, theirs: Game) {
  require ours.phase == :trying_rings and theirs.phase == :trying_rings
  require ours.yard == theirs.yard and ours.rings == theirs.rings
  require every ring in ours.rings {
    here = count_out(ring, ours.secret())
    there = count_out(ring, theirs.secret())
    here.turns[0].caught() == there.turns[0].caught() and here.last_left == there.last_left
  }

  claim ours.clues() == theirs.clues()
  claim ours.survivors() == theirs.survivors()
  claim every unseen: Ring? { ours.fitting(unseen) == theirs.fitting(unseen) }
  claim ours.suggestion() == theirs.suggestion()
  claim every ring: Ring { ours.may_try(ring) == theirs.may_try(ring) }
  claim ours.big_ring() is none and ours.stars() == 0
}

// Joining the big game shows its ring, but the secret and the verdict wait for the answer.
pub proof fn the_secret_waits_for_the_answer(game: Game) {
  claim game.revealed() == if game.phase is :over(_) { some(game.secret()) } else { none }
  claim (game.verdict() is none) == (game.revealed() is none)
}
