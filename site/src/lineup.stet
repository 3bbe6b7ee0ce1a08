// The children whom the player can call into a ring, and the order that they stand in.
import ./counting { Ring }

pub type Hair = short | bunches | curls | bob

pub table Child | title: Str | wears_hat: Bool | hair: Hair {
  ada           | "Ada"      | false           | :bunches
  ben           | "Ben"      | false           | :short
  cleo          | "Cleo"     | false           | :curls
  dev           | "Dev"      | false           | :short
  elsa          | "Elsa"     | false           | :bob
  femi          | "Femi"     | false           | :curls
  gus           | "Gus"      | true            | :short
  hana          | "Hana"     | true            | :bob
  iris          | "Iris"     | true            | :bunches
}

// With only two, the last child left would tell nothing that the first catch hadn't.
pub const smallest_ring = 3

const hatted = Child.all.count(child => child.wears_hat)
const bareheaded = Child.all.size - hatted

// Whether the children on the bench can make this ring.
pub fn is_practice_ring(ring: Ring) -> Bool {
  claim if result { 3 <= ring.size() <= 9 }

  hats = ring.hats.count(hat => hat)
  ring.size() >= smallest_ring and hats <= hatted and ring.size() - hats <= bareheaded
}

// Nobody stands in two places.
pub type Lineup { pub readonly children: List<Child> }
  claim every later in 0..@children.size {
    every earlier in 0..later { @children[earlier] != @children[later] }
  }

pub fn Lineup.new(children: [Child]) -> Lineup {
  var lineup = Lineup { children: [] }
  for child in children { lineup.join(child) }
  lineup
}

pub fn Lineup.join(edit self, child: Child) {
  if not @children.has(child) { @children.push(child) }
}

pub fn Lineup.leave(edit self, child: Child) {
  if @children.find(child) is some(place) { _ = @children.remove(place) }
}

// The others close up, and make room. A place beyond either end wraps round, as the ring does.
pub fn Lineup.move(edit self, child: Child, to: Int) {
  from = @children.find(child) else return
  place = to.floor_mod(@children.size)
  _ = @children.remove(from)
  @children.insert(place, child)
}

// Returns none if there are too few to play.
pub fn Lineup.ring(self) -> Ring? {
  claim (result is none) == (@children.size < 3)
  claim if result is some(ring) {
    is_practice_ring(ring) and ring.hats == @children.map(child => child.wears_hat)
  }

  if @children.size < smallest_ring { return none }

  // Nobody stands twice, so there are no more hats, or bare heads, than the bench has.
  proof pigeonhole(@children.filter(child => child.wears_hat), child => child, [:gus, :hana, :iris])
  proof pigeonhole(@children.filter(child => not child.wears_hat), child => child, [
    :ada, :ben, :cleo, :dev, :elsa, :femi,
  ])
  Ring { hats: @children.map(child => child.wears_hat) }
}

// Returns children who would make this ring. In a large one, their looks have to be used again.
pub fn cast_of(ring: Ring) -> List<Child> {
  claim result.map(child => child.wears_hat) == ring.hats

  var cast = List<Child>()
  for wears_hat in ring.hats {
    alike = Child.all.filter(child => child.wears_hat == wears_hat)
    cast.push(alike[cast.count(child => child.wears_hat == wears_hat) % alike.size])
  }

  cast
}
