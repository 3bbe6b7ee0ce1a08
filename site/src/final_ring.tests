import ./clue { Clue, glimpse, survivors }
import ./helpers { order_by_queue, ring_of, ring_repeating, threes }
import ./yard { Yard }

const fours = Rhyme { first: 4, second: 4 }
const fives = Rhyme { first: 5, second: 5 }

fn bare(size: Size) -> Ring { ring_of(".".repeat(size)) }

test "every size from 24 to 36 is tested, whatever the shift" (shift: u16) {
  sizes = rings_with(:few_hats, shift).map(ring => Int(ring.size())).sorted()
  expect sizes == List<Int>.filled_by(39, i => 24 + i / 3)
  more = rings_with(:many_hats, shift).map(ring => Int(ring.size())).sorted()
  expect more == List<Int>.filled_by(130, i => 24 + i / 10)
}

fn chosen_for_threes(rings: [Ring], most: Size = 2) -> Ring? {
  choose(rings, threes, [threes, fours, fives], most)?.ring
}

// These are the safe places, counting from 1, by Josephus's recurrence.
//
//     children   3  4  5  6  7  8
//     threes     2  1  4  1  4  7
//     fours      2  2  1  5  2  6
//     fives      1  2  2  1  6  3
test "a ring where a wrong theory is lucky is passed over" {
  expect chosen_for_threes([bare(3), bare(6), bare(4)]) == bare(4)
}

test "of two rings with no lucky theory, the one where the wrong theories disagree more is chosen" {
  expect chosen_for_threes([bare(4), bare(5)]) == bare(5)
}

test "a ring is still chosen when every one has a lucky theory" {
  expect chosen_for_threes([bare(3), bare(6)]) == bare(3)
}

test "there's no choice if every ring has more lucky theories than are allowed" {
  expect chosen_for_threes([bare(3), bare(6)], most: 0) is none
  expect chosen_for_threes([bare(3), bare(6)], most: 1) == bare(3)
}

test "in the first three yards, no wrong theory that survives a ring finds the safe place" {
  set_time_limit(120s)
  yard = each(Yard.school, Yard.green, Yard.fair)
  tried = ring_of(each("...", "..^..^"))
  for secret in yard.theories() {
    left = survivors(yard.theories(), [Clue { ring: tried, seen: glimpse(tried, secret) }])
    ring = best(:few_hats, 0, secret, left)
    expect left.filter(theory => safe_place(ring, theory) == safe_place(ring, secret)) == [secret]
  }
}

fn night_survivors(picture: Str, secret: Rhyme) -> List<Rhyme> {
  tried = ring_of(picture)
  survivors(Yard.night.theories(), [Clue { ring: tried, seen: glimpse(tried, secret) }])
}

// Counts the wrong theories that find the safe place, by the queue of children.
fn lucky_by_queue(ring: Ring, secret: Rhyme, left: [Rhyme]) -> Int {
  safe = order_by_queue(ring, secret).last()
  left.count(theory => theory != secret and order_by_queue(ring, theory).last() == safe)
}

test "on Lantern Night, no wrong theory that survives a ring of nine finds the safe place" {
  set_time_limit(120s)
  first = each(3..=12)
  for secret in Yard.night.theories().filter(theory => theory.first == first) {
    left = night_survivors(".^..^..^.", secret)
    expect lucky_by_queue(best(:few_hats, 0, secret, left), secret, left) == 0
  }
}

test "on Lantern Night, a wrong theory is saved after a ring of six only if that can't be helped" {
  set_time_limit(120s)
  first = each(3..=12)
  for secret in Yard.night.theories().filter(theory => theory.first == first) {
    left = night_survivors("..^..^", secret)
    lucky = lucky_by_queue(best(:few_hats, 0, secret, left), secret, left)
    expect lucky == 0
      or rings_with(:few_hats, 0).all(ring => lucky_by_queue(ring, secret, left) >= lucky)
  }
}

// This ring says little about a rhyme that skips hats, and leaves more theories than there are
// places.
test "when no ring with few hats exposes every wrong theory, the best of them saves the fewest" {
  set_time_limit(120s)
  (secret, fewest) = each(
    (Rhyme { first: 3, second: 3, skips_hats: true }, 4),
    (Rhyme { first: 3, second: 6, skips_hats: true, reverses: true }, 1),
  )

  left = night_survivors("^..^", secret)
  expect left.size == 112
  expect rings_with(:few_hats, 0).map(ring => lucky_by_queue(ring, secret, left)).min() == fewest
  expect lucky_by_queue(best(:few_hats, 0, secret, left), secret, left) == fewest
}

// Returns the first of the best rings that repeat one of these pictures, and how many it saves.
fn best_by_queue(pictures: [Text], shift: Size, secret: Rhyme, left: [Rhyme]) -> (Ring, Int) {
  sizes = List<Int>.filled_by(13, i => 24 + (shift + i) % 13)
  rings = sizes.flat_map(size => pictures.map(picture => ring_repeating(picture, size)))
  ranked = rings.sorted_by(
    ring => (
      lucky_by_queue(ring, secret, left),
      -Set.of(left.map(theory => order_by_queue(ring, theory).last())).size,
    )
  )

  (ranked[0], lucky_by_queue(ranked[0], secret, left))
}

test "the choice among all 169 rings is the one that the queue of children gives" {
  set_time_limit(120s)
  picture = each("..^..", ".^.", "^..^", "..^..^")
  number = each(0..6)
  secret = Yard.night.secret(number)
  left = night_survivors(picture, secret)
  few = best_by_queue(["..^", "...^", ".^"], number, secret, left)
  many = best_by_queue(List.filled_by(10, i => "{"^".repeat(i + 2)}."), number, secret, left)
  expect best(:few_hats, number, secret, left) == few.0
  expect best(:few_or_many_hats, number, secret, left)
    == if many.1 < few.1 { many.0 } else { few.0 }
}
