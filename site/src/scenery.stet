// Everything in the yard that stands still. Its colors come from the yard's class.
import ./layout { Layout, center_x, height, width }
import ./yard { Yard }

const trees = [(40, 118, 46), (118, 122, 32), (640, 120, 34), (722, 116, 50)]
const tufts = [(36, 210), (716, 232), (60, 596), (700, 604), (150, 176), (612, 170), (24, 520)]
const stars = [(180, 22), (250, 84), (300, 34), (452, 20), (496, 70), (690, 14), (84, 16)]

pub view Scenery(yard: Yard, layout: Layout) {
  <g aria-hidden="true">
    <rect class="sky" width={width} height="160"/>
    if yard == :night {
      for (x, y) in stars key x { <circle class="star" cx={x} cy={y} r="1.6"/> }
    }
    <circle class="sun" cx="548" cy={if yard == :fair { 104 } else { 86 }} r="20"/>
    <path class="hills" d="M0 104Q130 62 280 104T540 104T760 92V170H0Z"/>
    for (x, y, size) in trees key x { <Tree x={x} y={y} size={size}/> }
    <path class="ground" d="M0 136Q380 104 760 136V{height}H0Z"/>
    for (x, y) in tufts key x { <path class="tuft" d="M{x} {y}l-6 -9m9 9v-13m3 13l6 -9"/> }
    <Bunting has_lanterns={yard == :night}/>
    <g transform="translate({center_x} {layout.center_y})">
      <ellipse
        class="clearing"
        rx={layout.radius + 44.0}
        ry={layout.radius * layout.squash + 30.0}
      />
      <ellipse class="chalk-line" rx={layout.radius} ry={layout.radius * layout.squash}/>
    </g>
  </g>
}

view Tree(x: Int, y: Int, size: Int) {
  <g transform="translate({x} {y}) scale({F64(size) / 40.0})">
    <path class="trunk" d="M0 20V-30"/>
    <g class="leaves">
      <circle cy="-48" r="27"/>
      <circle cx="-20" cy="-26" r="21"/>
      <circle cx="20" cy="-26" r="21"/>
    </g>
  </g>
}

// Two strings hang from the top of the picture, and leave the middle clear for the arch.
view Bunting(has_lanterns: Bool) {
  for side in ["translate(0 0)", "translate(760 0) scale(-1 1)"] {
    <g transform={side}>
      <path class="string" d="M0 30Q160 70 320 -6"/>
      for i in 1..8 {
        along = F64(i) / 8.0
        y = 30.0 + 80.0 * along - 116.0 * along * along
        <g class="flag-{i % 3}" transform="translate({320.0 * along} {y})">
          if has_lanterns {
            <circle class="glow" cy="11" r="17"/>
            <rect x="-7" y="2" width="14" height="18" rx="6"/>
          } else {
            <path d="M-11 0H11L0 23Z" transform="rotate({14.0 - 40.0 * along})"/>
          }
        </g>
      }
    </g>
  }
}
