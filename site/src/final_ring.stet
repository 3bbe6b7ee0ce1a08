// Choosing the ring for the big game, so that a wrong theory doesn't lead to the safe place.
import json { Json }
import ./counting { Ring, count_out }
import ./rhyme { Rhyme }

const smallest = 24
const largest = 36

// The rings that a final ring is chosen from. Earlier releases tested only those with few hats.
pub type Patterns = few_hats | few_or_many_hats
pub Patterns is Json

// A ring with many hats is used only if it saves fewer wrong theories than the best with few.
pub fn best(patterns: Patterns, shift: Size, secret: Rhyme, survivors: [Rhyme]) -> Ring {
  claim never panics
  claim terminates
  claim is_best(result, patterns, secret, survivors)

  // No wrong theory leads to the safe place, if any of these rings could have prevented that.
  claim every ring: Ring {
    if is_tested_with(ring, patterns) and exposes(ring, secret, survivors) {
      exposes(result, secret, survivors)
    }
  }

  usual = choose(rings_with(:few_hats, shift), secret, survivors, survivors.size)
    else panic("there are no rings")
  if patterns == :few_hats or usual.lucky == 0 { return usual.ring }
  better = choose(rings_with(:many_hats, shift), secret, survivors, usual.lucky - 1)
  (better else usual).ring
}

// With few hats, children at regular gaps wear one. With many, all but those children do.
type Kind = few_hats | many_hats

// Returns the tested rings of one kind. `shift` only changes which size is listed first, and so
// which wins a tie.
fn rings_with(kind: Kind, shift: Size) -> List<Ring> {
  claim never panics
  claim every ring: Ring { result.has(ring) == is_of_kind(ring, kind) }
  claim not result.is_empty()

  sizes = largest - smallest + 1
  var rings = List<Ring>()
  for i in 0..sizes {
    invariant every ring: Ring {
      rings.has(ring)
        == (is_of_kind(ring, kind) and (ring.hats.size - smallest - shift).floor_mod(sizes) < i)
    }

    size = smallest + (i + shift) % sizes
    rings.append(gaps(kind).map(gap => patterned_ring(kind, size, gap)))
  }

  rings
}

// Of two rings of one size that tie, the one whose gap is listed first wins.
fn gaps(kind: Kind) -> List<Int> {
  match kind {
    :few_hats => [3, 4, 2]
    :many_hats => [3, 4, 5, 6, 7, 8, 9, 10, 11, 12]
  }
}

fn patterned_ring(kind: Kind, size: Size, gap: Int) -> Ring {
  require size >= 2 and gap >= 1
  claim every ring: Ring {
    (ring == result)
      == (ring.hats.size == size and match kind {
        :few_hats => has_hats_every(ring, gap)
        :many_hats => has_bare_heads_every(ring, gap)
      })
  }

  Ring { hats: List.filled_by(size, place => ((place + 1) % gap == 0) == (kind == :few_hats)) }
}

pub fn safe_place(ring: Ring, rhyme: Rhyme) -> Int { count_out(ring, rhyme).last_left }

// Counts the wrong theories that would lead to the safe place anyway. It gives up, and returns
// none, once there are more than `most`, which saves about two thirds of the work of choosing.
fn lucky_theories(ring: Ring, secret: Rhyme, survivors: [Rhyme], most: Size) -> Size? {
  spec all = saved_by_luck(ring, secret, survivors)
  claim if result is some(count) { count == all and all <= most } else { all > most }

  safe = safe_place(ring, secret)
  var lucky: Size = 0
  for at, theory in survivors {
    invariant lucky == saved_by_luck(ring, secret, survivors[..at]) and lucky <= most

    if theory == secret or safe_place(ring, theory) != safe { continue }
    if lucky == most { return none }
    lucky += 1
  }

  lucky
}

fn places_predicted(ring: Ring, survivors: [Rhyme]) -> Int {
  claim result == spread(ring, survivors)

  Set.of(survivors.map(theory => safe_place(ring, theory))).size
}

data Choice { ring: Ring, lucky: Size, places: Int }

// Picks the ring with the fewest lucky theories, and of those, the first where the survivors
// disagree with each other most. Returns none if every ring has more than `most`.
fn choose(rings: [Ring], secret: Rhyme, survivors: [Rhyme], most: Size) -> Choice? {
  claim never panics
  claim is_choice(result, rings, secret, survivors, most)

  var chosen: Choice? = none
  for at, ring in rings {
    invariant is_choice(chosen, rings[..at], secret, survivors, most)

    lucky = lucky_theories(ring, secret, survivors, chosen?.lucky else most) else continue
    places = places_predicted(ring, survivors)
    if chosen is some(rival) and lucky == rival.lucky and places <= rival.places { continue }
    chosen = Choice { ring, lucky, places }
  }

  chosen
}

spec fn is_choice(
  chosen: Choice?,
  rings: [Ring],
  secret: Rhyme,
  survivors: [Rhyme],
  most: Int,
) -> Bool {
  if chosen is some(choice) {
    rings.has(choice.ring)
      and choice.lucky == saved_by_luck(choice.ring, secret, survivors)
      and choice.lucky <= most
      and choice.places == spread(choice.ring, survivors)
      and every ring in rings { is_as_good(choice.ring, ring, secret, survivors) }
  } else {
    every ring in rings { saved_by_luck(ring, secret, survivors) > most }
  }
}

// Whether every wrong theory disagrees with the secret about the safe place.
pub spec fn exposes(ring: Ring, secret: Rhyme, survivors: [Rhyme]) -> Bool {
  every theory in survivors {
    theory == secret or count_out(ring, theory).last_left != count_out(ring, secret).last_left
  }
}

// The rest is for claims alone, and repeats the numbers above so that a slip there is noticed.
pub spec fn is_tested(ring: Ring) -> Bool { has_few_hats(ring) or has_many_hats(ring) }

spec fn is_of_kind(ring: Ring, kind: Kind) -> Bool {
  if kind == :few_hats { has_few_hats(ring) } else { has_many_hats(ring) }
}

pub spec fn is_tested_with(ring: Ring, patterns: Patterns) -> Bool {
  if patterns == :few_hats { has_few_hats(ring) } else { is_tested(ring) }
}

// Whether `ring` is the best with few hats, unless one with many saves fewer wrong theories, and
// is then the best of those.
pub spec fn is_best(ring: Ring, patterns: Patterns, secret: Rhyme, survivors: [Rhyme]) -> Bool {
  lucky = saved_by_luck(ring, secret, survivors)
  if has_few_hats(ring) {
    every other: Ring {
      (if has_few_hats(other) { is_as_good(ring, other, secret, survivors) })
        and (if has_many_hats(other) and patterns == :few_or_many_hats {
          lucky <= saved_by_luck(other, secret, survivors)
        })
    }
  } else {
    has_many_hats(ring) and patterns == :few_or_many_hats and every other: Ring {
      (if has_many_hats(other) { is_as_good(ring, other, secret, survivors) })
        and (if has_few_hats(other) { lucky < saved_by_luck(other, secret, survivors) })
    }
  }
}

pub spec fn has_few_hats(ring: Ring) -> Bool {
  24 <= ring.hats.size <= 36
    and (has_hats_every(ring, 2) or has_hats_every(ring, 3) or has_hats_every(ring, 4))
}

pub spec fn has_many_hats(ring: Ring) -> Bool {
  24 <= ring.hats.size <= 36 and any gap in 3..=12 { has_bare_heads_every(ring, gap) }
}

pub spec fn has_hats_every(ring: Ring, gap: Int) -> Bool {
  every place, wears_hat in ring.hats { wears_hat == ((place + 1) % gap == 0) }
}

pub spec fn has_bare_heads_every(ring: Ring, gap: Int) -> Bool {
  every place, wears_hat in ring.hats { wears_hat == ((place + 1) % gap != 0) }
}

// Whether `ring` saves fewer wrong theories than `other`, or as few with as wide a spread.
pub spec fn is_as_good(ring: Ring, other: Ring, secret: Rhyme, survivors: [Rhyme]) -> Bool {
  here = saved_by_luck(ring, secret, survivors)
  there = saved_by_luck(other, secret, survivors)
  here < there or (here == there and spread(ring, survivors) >= spread(other, survivors))
}

pub spec fn saved_by_luck(ring: Ring, secret: Rhyme, survivors: [Rhyme]) -> Int {
  survivors.count(
    theory => theory != secret
      and count_out(ring, theory).last_left == count_out(ring, secret).last_left
  )
}

// How many different places the survivors take to be safe.
pub spec fn spread(ring: Ring, survivors: [Rhyme]) -> Int {
  Set.of(survivors.map(theory => count_out(ring, theory).last_left)).size
}
