// Where things stand in the drawing. The ring is a circle that's seen from above at a slant.

pub const width = 760.0
pub const height = 640.0

// `squash` is the ring's height over its width, and `scale` is how large a child is drawn.
pub data Layout { center_y: F64, radius: F64, squash: F64, scale: F64 }

pub const center_x = width / 2.0

pub const small = Layout { center_y: 410.0, radius: 270.0, squash: 0.64, scale: 1.5 }

pub fn Layout.arch_y(self) -> F64 { @center_y - @radius * @squash }

// Returns the degrees clockwise from the arch. At rest, the arch is just before the first place.
pub fn resting_angle(place: Int, size: Int) -> F64 { (F64(place) + 0.5) * 360.0 / F64(size) }
