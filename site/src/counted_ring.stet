// A ring in the middle of a count. Those who have been caught sit inside it.
import ./figures { Figure, Spot }
import ./layout { resting_angle }
import ./lineup { Child }
import ./scene { Scene }

pub view CountedRing(children: [Child], scene: Scene) {
  live shape = layout.for_size(children.size)

  for place, child in children key place {
    if not scene.seated.has(place) { continue }
    <Spot class="seated" layout={@shape} angle={resting_angle(place, children.size)} reach={0.66}>
      <Figure child={child} number={place + 1} pose={:sitting}/>
    </Spot>
  }
  for place, child in children key place {
    if scene.seated.has(place) { continue }
    <Spot class="standing" layout={@shape} angle={scene.angle_of(place, children.size)}>
      <Figure
        child={child}
        number={place + 1}
        pose={if scene.last_left == place { :cheering } else { :standing }}
      />
    </Spot>
  }
}
