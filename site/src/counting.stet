// Counting out a ring. A place is a child's position in the ring, from 0, and it never changes.
import json { Json }
import ./counting_rules { is_right_turn, is_standing, last_catch, takes_beats }
import ./rhyme { Rhyme }

// All that the count knows of the children is who wears a hat.
pub data Ring { hats: List<Bool> } where hats.size >= 2
pub Ring is Json

pub fn Ring.size(self) -> Size { @hats.size }

// One saying of a verse. It has the place that each beat fell on.
pub data Turn { beats: List<Int> } where beats.size >= 1

// The arch drops on the last beat.
pub fn Turn.caught(self) -> Int { @beats[@beats.size - 1] }

pub data Count { turns: List<Turn>, last_left: Int }

pub fn count_out(ring: Ring, rhyme: Rhyme) -> Count {
  // Every ring can be counted to the end.
  claim never panics
  claim terminates

  // Every turn has exactly its verse's number of beats, and each falls on one child of the ring.
  claim result.turns.size == ring.size() - 1
  claim every i, turn in result.turns {
    turn.beats.size == if i % 2 == 0 { rhyme.first } else { rhyme.second }
  }

  claim every turn in result.turns {
    every place in turn.beats { 0 <= place < ring.size() }
  }

  // Each beat falls on the child whom the rules name.
  claim every i, turn in result.turns { is_right_turn(ring, rhyme, result.turns[..i], turn) }

  // A caught child is never counted again, and isn't the one who's left.
  claim every i, turn in result.turns {
    every earlier in 0..i { not turn.beats.has(result.turns[earlier].caught()) }
  }

  claim 0 <= result.last_left < ring.size()
  claim every turn in result.turns { turn.caught() != result.last_left }
  claim every place in 0..ring.size() {
    is_standing(ring, result.turns, place) == (place == result.last_left)
  }

  // With the custom, nobody bareheaded outlasts a hat.
  claim if rhyme.skips_hats and ring.hats.has(true) { ring.hats[result.last_left] }

  var standing = List<Int>.filled_by(ring.size(), place => place)
  var turns = List<Turn>()
  var at = -1
  for i in 0..ring.size() - 1 {
    invariant is_rising(standing)
    invariant every turn in turns { not standing.has(turn.caught()) }
    invariant every place in 0..ring.size() {
      standing.has(place) == is_standing(ring, turns, place)
    }

    invariant if rhyme.skips_hats and ring.hats.has(true) {
      standing.any(place => ring.hats[place])
    }

    invariant at == last_catch(turns) and -1 <= at < ring.size()

    // Each turn so far was the right one, given those before it.
    invariant every done, turn in turns { is_right_turn(ring, rhyme, turns[..done], turn) }

    counted = who_is_counted(ring, rhyme, standing)
    prove every place in 0..ring.size() {
      counted.has(place) == takes_beats(ring, rhyme, turns, place)
    }

    turn = say_verse(counted, at, rhyme.beats_in(i), rhyme.runs_backward(i))
    prove is_right_turn(ring, rhyme, turns, turn)
    at = turn.caught()
    _ = standing.remove(standing.find(at) else panic("a child was caught twice"))
    turns.push(turn)
  }

  Count { turns, last_left: standing[0] }
}

// Hats are skipped only while someone is bareheaded, since the game could never end otherwise.
fn who_is_counted(ring: Ring, rhyme: Rhyme, standing: [Int]) -> List<Int> {
  require every place in standing { 0 <= place < ring.size() }
  claim every place in result { standing.has(place) }
  claim result.is_empty() == standing.is_empty()
  claim if is_rising(standing) { is_rising(result) }
  claim every place in standing {
    result.has(place)
      or (rhyme.skips_hats and ring.hats[place] and standing.any(other => not ring.hats[other]))
  }

  // While hats are skipped, no beat falls on one unless everyone who's left wears one.
  claim if rhyme.skips_hats and result.any(place => ring.hats[place]) {
    standing.all(place => ring.hats[place])
  }

  if rhyme.skips_hats and standing.any(place => not ring.hats[place]) {
    standing.filter(place => not ring.hats[place])
  } else {
    standing.list()
  }
}

fn say_verse(counted: [Int], after: Int, length: Int, is_backward: Bool) -> Turn {
  require length >= 1 and not counted.is_empty()
  claim result.beats.size == length
  claim every place in result.beats { counted.has(place) }
  claim if is_rising(counted) {
    every beat, place in result.beats {
      is_nearest(
        counted,
        if beat == 0 { after } else { result.beats[beat - 1] },
        place,
        is_backward,
      )
    }
  }

  var beats = List<Int>(), at = after
  for _ in 0..length {
    invariant at == (beats.last() else after)

    at = next_in_line(counted, at, is_backward)
    beats.push(at)
  }

  Turn { beats }
}

// `counted` is in rising order, and needn't include `after`.
fn next_in_line(counted: [Int], after: Int, is_backward: Bool) -> Int {
  claim if is_rising(counted) { is_nearest(counted, after, result, is_backward) }

  if is_backward {
    counted.last_where(place => place < after) else counted[counted.size - 1]
  } else {
    counted.first_where(place => place > after) else counted[0]
  }
}

spec fn is_rising(places: [Int]) -> Bool {
  every later in 0..places.size {
    every earlier in 0..later { places[earlier] < places[later] }
  }
}

// Whether none of `counted` is passed on the way, which may be round the end of the ring.
spec fn is_nearest(counted: [Int], from: Int, to: Int, is_backward: Bool) -> Bool {
  every other in counted {
    if is_backward {
      if to < from { not (to < other < from) } else { from <= other <= to }
    } else {
      if from < to { not (from < other < to) } else { to <= other <= from }
    }
  }
}
