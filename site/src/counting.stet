// Counting out a ring. A place is a child's position in the ring, from 0, and it never changes.
import json { Json }
import ./rhyme { Rhyme }

// All that the count knows of the children is who wears a hat.
pub data Ring { hats: List<Bool> } where hats.size >= 2
pub Ring is Json

pub fn Ring.size(self) -> Size { @hats.size }

// One saying of a verse. It has the place that each beat fell on.
pub data Turn { beats: List<Int> } where beats.size >= 1

// The arch drops on the last beat.
pub fn Turn.caught(self) -> Int { @beats[@beats.size - 1] }

pub data Count { turns: List<Turn>, last_left: Int }

pub fn count_out(ring: Ring, rhyme: Rhyme) -> Count {
  // Every ring can be counted to the end.
  claim never panics
  claim terminates

  // Every turn has exactly its verse's number of beats, and each falls on one child of the ring.
  claim result.turns.size == ring.size() - 1
  claim every i, turn in result.turns { turn.beats.size == rhyme.beats_in(i) }
  claim every turn in result.turns {
    every place in turn.beats { 0 <= place < ring.size() }
  }

  // A caught child is never counted again, and isn't the one who's left.
  claim every i, turn in result.turns {
    every earlier in 0..i { not turn.beats.has(result.turns[earlier].caught()) }
  }

  claim 0 <= result.last_left < ring.size()
  claim every turn in result.turns { turn.caught() != result.last_left }

  var standing = List<Int>.filled_by(ring.size(), place => place)
  var turns = List<Turn>()
  var at = -1
  for i in 0..ring.size() - 1 {
    invariant every later in 0..standing.size {
      every earlier in 0..later { standing[earlier] < standing[later] }
    }

    invariant every turn in turns { not standing.has(turn.caught()) }

    counted = who_is_counted(ring, rhyme, standing)
    turn = say_verse(counted, at, rhyme.beats_in(i), rhyme.runs_backward(i))
    at = turn.caught()
    _ = standing.remove(standing.find(at) else panic("a child was caught twice"))
    turns.push(turn)
  }

  Count { turns, last_left: standing[0] }
}

// Hats are skipped only while someone is bareheaded, since the game could never end otherwise.
fn who_is_counted(ring: Ring, rhyme: Rhyme, standing: [Int]) -> List<Int> {
  require every place in standing { 0 <= place < ring.size() }
  claim every place in result { standing.has(place) }
  claim result.is_empty() == standing.is_empty()

  // While hats are skipped, no beat falls on one unless everyone who's left wears one.
  claim if rhyme.skips_hats and result.any(place => ring.hats[place]) {
    standing.all(place => ring.hats[place])
  }

  if rhyme.skips_hats and standing.any(place => not ring.hats[place]) {
    standing.filter(place => not ring.hats[place])
  } else {
    standing.list()
  }
}

fn say_verse(counted: [Int], after: Int, length: Int, is_backward: Bool) -> Turn {
  require length >= 1 and not counted.is_empty()
  claim result.beats.size == length
  claim every place in result.beats { counted.has(place) }

  var beats = List<Int>(), at = after
  for _ in 0..length {
    at = next_in_line(counted, at, is_backward)
    beats.push(at)
  }

  Turn { beats }
}

// `counted` is in rising order, and needn't include `after`.
fn next_in_line(counted: [Int], after: Int, is_backward: Bool) -> Int {
  if is_backward {
    counted.last_where(place => place < after) else counted[counted.size - 1]
  } else {
    counted.first_where(place => place > after) else counted[0]
  }
}
