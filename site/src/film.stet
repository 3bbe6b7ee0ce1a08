// A whole count as a list of frames, for a rehearsal or the big game.
import ./counting { Ring, count_out }
import ./rhyme { Rhyme }
import ./scene { Scene }

// A beat's number starts at 1 in each verse.
pub type Happening = ready | beat(number: Int) | caught(place: Int) | left(place: Int)

// `steps` is how many places the ring has walked since the frame before.
pub data Frame { scene: Scene, happening: Happening, turn: Int, steps: Int = 0 }

pub fn frames_of(ring: Ring, rhyme: Rhyme) -> List<Frame> {
  count = count_out(ring, rhyme)
  var frames: List<Frame> = [Frame { scene: Scene {}, happening: :ready, turn: 0 }]
  var position = -1, seated = List<Int>()
  for turn, verse in count.turns {
    for i, place in verse.beats {
      steps = walk(edit position, place, ring.size(), rhyme.runs_backward(turn))
      frames.push(Frame { scene: Scene { position, seated }, happening: :beat(i + 1), turn, steps })
    }

    scene = Scene { position, seated, is_arch_down: true }
    frames.push(Frame { scene, happening: :caught(verse.caught()), turn })
    seated.push(verse.caught())
  }

  turn = count.turns.size
  steps = walk(edit position, count.last_left, ring.size(), rhyme.runs_backward(turn))
  scene = Scene { position, seated, last_left: count.last_left }
  frames.push(Frame { scene, happening: :left(count.last_left), turn, steps })
  frames
}

// Walks until `place` is under the arch, which is a whole lap if it's there already.
fn walk(edit position: Int, place: Int, size: Int, is_backward: Bool) -> Int {
  direction = if is_backward { -1 } else { 1 }
  steps = ((place - position) * direction - 1).floor_mod(size) + 1
  position += steps * direction
  steps
}

// The first two turns show how the rhyme goes, so they're slow. A long count then hurries on.
pub fn Frame.duration(self, size: Int) -> Duration {
  is_hurried = size > 12 and @turn >= 2
  lap = 420 * @steps / size
  Duration.from_ms(match @happening {
    :ready | :left(_) => 700
    :beat(_) => if is_hurried { 30 + lap } else { 300 + lap }
    :caught(_) => if is_hurried and @turn < size - 4 { 170 } else { 800 }
  })
}
