// The player's own marks on a yard's rhymes. Nothing here knows the secret or the clues.
import json { Json }
import ./rhyme { Beats, Rhyme }
import ./yard { Yard }

// The rhymes that share whatever is filled in. A single verse is both first and second.
pub data Group {
  first: Beats? = none,
  second: Beats? = none,
  skips_hats: Bool? = none,
  reverses: Bool? = none,
}

pub fn Group.only(rhyme: Rhyme) -> Group {
  claim every other: Rhyme { result.has(other) == (other == rhyme) }

  Group {
    first: rhyme.first,
    second: rhyme.second,
    skips_hats: rhyme.skips_hats,
    reverses: rhyme.reverses,
  }
}

pub fn Group.has(self, rhyme: Rhyme) -> Bool {
  (@first is none or @first == rhyme.first)
    and (@second is none or @second == rhyme.second)
    and (@skips_hats is none or @skips_hats == rhyme.skips_hats)
    and (@reverses is none or @reverses == rhyme.reverses)
}

pub data Slate { crossed_out: Set<Rhyme> }
pub Slate is Json

pub fn Slate.new() -> Slate { Slate { crossed_out: Set<Rhyme>() } }

// Whether every mark is on a rhyme that the yard allows.
pub fn Slate.suits(self, yard: Yard) -> Bool { @crossed_out.all(rhyme => yard.allows(rhyme)) }

pub fn Slate.open(self, yard: Yard) -> List<Rhyme> {
  claim every rhyme: Rhyme {
    result.has(rhyme) == (yard.allows(rhyme) and not @crossed_out.has(rhyme))
  }

  claim result.all_distinct(rhyme => rhyme)

  yard.theories().filter(rhyme => not @crossed_out.has(rhyme))
}

// Returns this slate with a group crossed out or reopened, and every other rhyme as it was.
pub fn Slate.marked(self, yard: Yard, group: Group, is_crossed_out: Bool) -> Slate {
  claim result.suits(yard)
  claim every rhyme: Rhyme {
    if yard.allows(rhyme) {
      result.crossed_out.has(rhyme)
        == if group.has(rhyme) { is_crossed_out } else { @crossed_out.has(rhyme) }
    }
  }

  crossed_out = yard.theories()
    .filter(rhyme => if group.has(rhyme) { is_crossed_out } else { @crossed_out.has(rhyme) })
  Slate { crossed_out: Set.of(crossed_out) }
}

pub fn Slate.leaving_open(yard: Yard, fitting: [Rhyme]) -> Slate {
  claim every rhyme: Rhyme {
    result.crossed_out.has(rhyme) == (yard.allows(rhyme) and not fitting.has(rhyme))
  }

  Slate { crossed_out: Set.of(yard.theories().filter(rhyme => not fitting.has(rhyme))) }
}

// This counts the open rhymes that don't fit, and the crossed-out ones that do.
pub data Check { ruled_out: Size, still_fit: Size }

pub fn Slate.check(self, yard: Yard, fitting: [Rhyme]) -> Check {
  claim result.ruled_out
    == yard.theories().count(rhyme => not @crossed_out.has(rhyme) and not fitting.has(rhyme))
  claim result.still_fit
    == yard.theories().count(rhyme => @crossed_out.has(rhyme) and fitting.has(rhyme))

  rhymes = yard.theories()
  Check {
    ruled_out: rhymes.count(rhyme => not @crossed_out.has(rhyme) and not fitting.has(rhyme)),
    still_fit: rhymes.count(rhyme => @crossed_out.has(rhyme) and fitting.has(rhyme)),
  }
}
