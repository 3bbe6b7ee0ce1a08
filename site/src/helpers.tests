import ./counting { Ring }

// In a picture such as "..^.", each ^ is a child in a hat.
pub fn ring_of(picture: Str) -> Ring { Ring { hats: picture.bytes.map(mark => mark == '^') } }
