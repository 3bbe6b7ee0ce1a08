// Paper that falls over the picture when the player is the last one left.
import random
import ./layout { width }

data Scrap { x: Int, delay_ms: Int, fall_ms: Int, hue: Int }

const scraps = scatter(48)

fn scatter(count: Size) -> List<Scrap> {
  var rng = random.new(1)
  List.filled_by(count, _ => Scrap {
    x: rng.below(width.to_int() else 1),
    delay_ms: rng.below(1400),
    fall_ms: rng.between(1800, 3200),
    hue: rng.below(360),
  })
}

pub view Confetti() {
  <g class="confetti" aria-hidden="true">
    for i, scrap in scraps key i {
      <rect
        x={scrap.x}
        y="-20"
        width="9"
        height="14"
        fill="hsl({scrap.hue} 85% 62%)"
        style.animation-delay="{scrap.delay_ms}ms"
        style.animation-duration="{scrap.fall_ms}ms"
      />
    }
  </g>
}
