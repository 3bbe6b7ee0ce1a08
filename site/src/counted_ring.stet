// A ring in the middle of a count. Those who have been caught sit inside it.
import ./figures { Figure, Spot }
import ./layout { Layout, resting_angle }
import ./lineup { Child }
import ./scene { Scene }

pub view CountedRing(layout: Layout, children: [Child], scene: Scene) {
  for place, child in children key place {
    if scene.seated.has(place) {
      <Spot class="seated" layout={layout} angle={resting_angle(place, children.size)} reach={0.66}>
        <Figure child={child} number={place + 1} pose={:sitting}/>
      </Spot>
    } else {
      <Spot class="standing" layout={layout} angle={scene.angle_of(place, children.size)}>
        <Figure
          child={child}
          number={place + 1}
          pose={if scene.last_left == place { :cheering } else { :standing }}
        />
      </Spot>
    }
  }
}
