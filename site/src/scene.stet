// One moment of a count, as it's drawn.

// `position` is the place that's under the arch, or none before the ring has moved. It goes on past
// the ring's size, and below 0, so that the drawing knows which way the ring has walked.
pub data Scene {
  position: Int? = none,
  seated: List<Int> = [],
  is_arch_down: Bool = false,
  last_left: Int? = none,
}

pub fn first_catch(place: Int) -> Scene { Scene { position: place, is_arch_down: true } }

// The others are listed by place, which gives away nothing of the order that they were caught in.
pub fn last_child(place: Int, size: Size) -> Scene {
  seated = List<Int>.filled_by(size, other => other).filter(other => other != place)
  Scene { position: place, seated, last_left: place }
}

// Returns a standing child's degrees clockwise from the arch.
pub fn Scene.angle_of(self, place: Int, size: Int) -> F64 {
  position = @position.map(at => F64(at)) else -0.5
  (F64(place) - position) * 360.0 / F64(size)
}
