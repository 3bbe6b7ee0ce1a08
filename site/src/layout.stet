// Where things stand in the drawing. The ring is a circle that's seen from above at a slant.
import math { tau }
import ./lineup { Child }

pub const width = 760.0
pub const height = 640.0

// `squash` is the ring's height over its width, and `scale` is how large a child is drawn.
pub data Layout {
  center_y: F64,
  radius: F64,
  squash: F64,
  scale: F64,
  seated_scale: F64,
  arch_scale: F64,

  // How much further back the arch stands, so that nobody passes in front of those who make it.
  arch_setback: F64 = 0.0,

  // Whether the children spread out at the ring's sides, and close up at its front and back.
  widens_sides: Bool = false,
}

pub const center_x = width / 2.0

pub const small = Layout {
  center_y: 410.0,
  radius: 270.0,
  squash: 0.64,
  scale: 1.5,
  seated_scale: 1.5,
  arch_scale: 1.5,
}

// In the big game, the children are as large as they can be without covering each other. A child in
// a hat needs 48 by 81, before scaling.
pub fn for_size(size: Int) -> Layout {
  if size <= Child.all.size { return small }
  scale = min(0.9, 25.4 / F64(size))
  Layout {
    center_y: 413.0,
    radius: 334.0,
    squash: 0.655,
    scale,
    seated_scale: 0.92 * scale,
    arch_scale: 1.05,
    arch_setback: 76.0 * scale - 10.0,
    widens_sides: true,
  }
}

pub fn Layout.seated(self) -> Layout { Layout { ..self, scale: @seated_scale } }

pub fn Layout.arch_y(self) -> F64 { @center_y - @radius * @squash - @arch_setback }

// Returns the degrees clockwise from the arch. At rest, the arch is just before the first place.
pub fn resting_angle(place: Int, size: Int) -> F64 { (F64(place) + 0.5) * 360.0 / F64(size) }

// Returns the place whose share of the ring has this angle in it.
pub fn place_at(angle: F64, size: Int) -> Int {
  (angle * F64(size) / 360.0).floor().to_int_clamped(0, max(size - 1, 0))
}

// Returns the angle, from 0 to 360, of a child who's held by the chest at this point.
pub fn Layout.angle_of(self, x: F64, y: F64) -> F64 {
  feet = y + 30.0 * @scale
  degrees = (x - center_x).atan2((@center_y - feet) / @squash) * 360.0 / tau
  if degrees < 0.0 { degrees + 360.0 } else { degrees }
}
