// The children and the arch. A child is drawn with their feet at the origin.
import math { tau }
import ./layout { Layout, center_x }
import ./lineup { Child, Hair }

// Stands its contents on the ring. `reach` is the share of the ring's radius, from the middle. The
// style sheet does the placing, so that a change of angle walks round the ring and not across it.
pub view Spot(layout: Layout, angle: F64, reach: F64 = 1.0, children: view(), ...g) {
  <g
    class="spot"
    class.widened={layout.widens_sides}
    style.--x="{center_x}px"
    style.--y="{layout.center_y}px"
    style.--angle="{angle}deg"
    style.--radius="{layout.radius * reach}px"
    style.--squash={layout.squash}
    style.--scale={layout.scale}
    ...
  >
    children()
  </g>
}

pub type Pose = standing | sitting | cheering

pub view Figure(child: Child, number: Int? = none, pose: Pose = :standing) {
  <g class="figure look-{child.name} pose-{pose.name}">
    <ellipse class="shadow" rx="17" ry="5"/>
    <path
      class="legs"
      d={
        if pose == :sitting { "M-8 -11l-12 3v-4M8 -11l12 3v-4" } else { "M-6 -14V-2h-3M6 -14V-2h3" }
      }
    />
    <path class="arm left" d="M-10 -33L-21 -20"/>
    <path class="arm right" d="M10 -33L21 -20"/>
    <path
      class="shirt"
      d="M-9 -38H9Q13 -38 13.5 -33L16 -14Q16 -11 13 -11H-13Q-16 -11 -16 -14L-13.5 -33Q-13 -38 -9 -38Z"
    />
    if number is some(shown) { <text class="bib" y="-17">"{shown}"</text> }
    <g transform="translate(0 -50)">
      <Head hair={child.hair}/>
      if child.wears_hat { <Hat/> }
    </g>
  </g>
}

view Head(hair: Hair) {
  <g class="hair">
    match hair {
      :short => <circle cy="-2" r="13.5"/>
      :bob => <path d="M-15 10V-2a15 14 0 0 1 30 0V10Q0 14 -15 10Z"/>
      :curls => <path class="curls" d="M-12 2A12.5 12.5 0 1 1 12 2"/>
      :bunches => {
        <circle cy="-2" r="13.5"/>
        <circle cx="-16" cy="1" r="5.5"/>
        <circle cx="16" cy="1" r="5.5"/>
      }
    }
  </g>
  <circle class="skin" r="12.5"/>
  <path class="hair" d="M-13 -2A13 13 0 0 1 13 -2Q5 -4 2 -8Q-4 -3 -13 -2Z"/>
  <path class="cheeks" d="M-8 5h.1M8 5h.1"/>
  <path class="eyes" d="M-4.5 .5v1M4.5 .5v1"/>
  <path class="mouth" d="M-3 6Q0 9 3 6"/>
}

view Hat() {
  <g class="hat">
    <path d="M-11 -8L-9 -22Q0 -27 9 -22L11 -8Z"/>
    <path class="band" d="M-10.5 -12H10.5"/>
    <rect x="-19" y="-10" width="38" height="5" rx="2.5"/>
  </g>
}

// A label at a child's feet. At the sides a neighbor's head is there, so it goes beside the child.
pub view Tag(angle: F64, text: Str, tone: Literal) {
  side = (angle * tau / 360.0).sin()
  (x, y) = if side > 0.8 { (-54, -38) } else if side < -0.8 { (54, -38) } else { (0, 0) }

  <Spot layout={layout.small} angle={angle}>
    <g class="tag {tone}" transform="translate({x} {y})">
      <rect x="-29" y="5" width="58" height="18" rx="9"/>
      <text y="18">{text}</text>
    </g>
  </Spot>
}

// Points out the player in the big game.
pub view YouTag() {
  <g class="you">
    <path d="M-24 -112h48a8 8 0 0 1 8 8v14a8 8 0 0 1 -8 8H8L0 -73L-8 -82H-24a8 8 0 0 1 -8 -8v-14a8 8 0 0 1 8 -8Z"/>
    <text y="-90">"you"</text>
  </g>
}

// The two who make the arch stand behind the ring, and their arms are drawn over it.
pub view ArchKeepers(layout: Layout) {
  <g transform="translate({center_x} {layout.arch_y()}) scale({layout.arch_scale})">
    <g transform="translate(-42 -16)"><Keeper hair={:bob}/></g>
    <g class="second-keeper" transform="translate(42 -16) scale(-1 1)"><Keeper hair={:curls}/></g>
  </g>
}

view Keeper(hair: Hair) {
  <g class="keeper">
    <ellipse class="shadow" rx="16" ry="5"/>
    <path class="legs" d="M-5 -22V-2h4M6 -22V-2h4"/>
    <path class="shirt" d="M-7 -56H7Q11 -56 11.5 -50L14 -21H-14L-11.5 -50Q-11 -56 -7 -56Z"/>
    <g transform="translate(-5 -67) rotate(-12)"><Head hair={hair}/></g>
  </g>
}

pub view ArchArms(layout: Layout, is_down: Bool) {
  // From further back, they have to reach further to get their arms round a child.
  reach = layout.arch_setback / layout.arch_scale
  (bow, elbow, hand) = if is_down {
    (30.0, reach - 14.0, reach - 10.0)
  } else {
    (22.0, -104.0, -112.0)
  }

  <g
    class="arch"
    class.down={is_down}
    transform="translate({center_x} {layout.arch_y()}) scale({layout.arch_scale})"
  >
    <path class="keeper" d="M-33 -67Q{-bow} {elbow} 0 {hand}"/>
    <path class="keeper second-keeper" d="M33 -67Q{bow} {elbow} 0 {hand}"/>
  </g>
}
