// A ring in the middle of a count. Those who have been caught sit inside it.
import ./confetti { Confetti }
import ./figures { Figure, Spot, YouTag }
import ./layout { resting_angle }
import ./lineup { Child }
import ./scene { Scene }

// This is the share of the ring's radius where the caught children sit.
const seats = 0.66

pub view CountedRing(children: [Child], scene: Scene, player: Int? = none) {
  live shape = layout.for_size(children.size)

  for place, child in children key place {
    if not scene.seated.has(place) { continue }
    <Spot
      class="seated"
      layout={@shape.seated()}
      angle={resting_angle(place, children.size)}
      reach={seats}
    >
      <Figure child={child} number={place + 1} pose={:sitting}/>
    </Spot>
  }
  for place, child in children key place {
    if scene.seated.has(place) { continue }
    <Spot class="standing" layout={@shape} angle={scene.angle_of(place, children.size)}>
      <Figure
        child={child}
        number={place + 1}
        pose={if scene.last_left == place { :cheering } else { :standing }}
      />
    </Spot>
  }

  // This is drawn last, so that no neighbor hides it.
  if player is some(place) {
    if scene.last_left == place { <Confetti/> }
    if scene.seated.has(place) {
      <Spot
        class="seated"
        layout={@shape}
        angle={resting_angle(place, children.size)}
        reach={seats}
      >
        <g transform="translate(0 20)"><YouTag/></g>
      </Spot>
    } else {
      <Spot layout={@shape} angle={scene.angle_of(place, children.size)}><YouTag/></Spot>
    }
  }
}
