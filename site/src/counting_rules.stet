// The rules of the count, as a referee would check them. Only claims use these. They call none of
// the code that counts, so that a slip there can't change them too.
import ./counting { Ring, Turn }
import ./rhyme { Rhyme }

// Whether `turn` is the one that has to follow the `earlier` ones.
pub spec fn is_right_turn(ring: Ring, rhyme: Rhyme, earlier: [Turn], turn: Turn) -> Bool {
  is_odd = earlier.size % 2 == 1
  turn.beats.size == (if is_odd { rhyme.second } else { rhyme.first })
    and every beat, place in turn.beats {
      from = if beat == 0 { last_catch(earlier) } else { turn.beats[beat - 1] }
      is_next(ring, rhyme, earlier, from, place, rhyme.reverses and is_odd)
    }
}

// The first verse starts as though the catch had been just before number 1.
pub spec fn last_catch(earlier: [Turn]) -> Int {
  if earlier.is_empty() { -1 } else { catch_of(earlier[earlier.size - 1]) }
}

pub spec fn catch_of(turn: Turn) -> Int { turn.beats[turn.beats.size - 1] }

// Whether `to` is the nearest child who takes beats, going round the ring from `from`.
pub spec fn is_next(
  ring: Ring,
  rhyme: Rhyme,
  earlier: [Turn],
  from: Int,
  to: Int,
  is_backward: Bool,
) -> Bool {
  size = ring.hats.size
  takes_beats(ring, rhyme, earlier, to) and every other in 0..size {
    if takes_beats(ring, rhyme, earlier, other) {
      steps(size, from, to, is_backward) <= steps(size, from, other, is_backward)
    }
  }
}

// It's a whole lap from a place to itself.
pub spec fn steps(size: Int, from: Int, to: Int, is_backward: Bool) -> Int {
  ahead = if is_backward { from - to } else { to - from }
  if ahead > 0 { ahead } else { ahead + size }
}

// With the custom, a hat takes no beats until only hats are left.
pub spec fn takes_beats(ring: Ring, rhyme: Rhyme, earlier: [Turn], place: Int) -> Bool {
  is_standing(ring, earlier, place)
    and not (rhyme.skips_hats and ring.hats[place] and is_anyone_bareheaded(ring, earlier))
}

pub spec fn is_anyone_bareheaded(ring: Ring, earlier: [Turn]) -> Bool {
  any place in 0..ring.hats.size { is_standing(ring, earlier, place) and not ring.hats[place] }
}

pub spec fn is_standing(ring: Ring, earlier: [Turn], place: Int) -> Bool {
  0 <= place < ring.hats.size and every turn in earlier { catch_of(turn) != place }
}

// The rules leave no choice, so the same ring and rhyme always give the same beats and order.
pub proof fn there_is_one_right_count(ring: Ring, rhyme: Rhyme, ours: [Turn], theirs: [Turn]) {
  require ours.size == theirs.size
  require every i, turn in ours { is_right_turn(ring, rhyme, ours[..i], turn) }
  require every i, turn in theirs { is_right_turn(ring, rhyme, theirs[..i], turn) }
  claim ours == theirs

  if ours.size > 0 {
    last = ours.size - 1
    there_is_one_right_count(ring, rhyme, ours[..last], theirs[..last])
    beats_agree(ring, rhyme, ours[..last], ours[last], theirs[last], ours[last].beats.size)
  }
}

proof fn beats_agree(
  ring: Ring,
  rhyme: Rhyme,
  earlier: [Turn],
  ours: Turn,
  theirs: Turn,
  said: Int,
) {
  require is_right_turn(ring, rhyme, earlier, ours) and is_right_turn(ring, rhyme, earlier, theirs)
  require 0 <= said <= ours.beats.size
  claim every beat in 0..said { ours.beats[beat] == theirs.beats[beat] }

  if said > 0 { beats_agree(ring, rhyme, earlier, ours, theirs, said - 1) }
}
