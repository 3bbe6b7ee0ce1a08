import ./counting { Ring }
import ./rhyme { Rhyme }
import ./yard { SecretNumber, Yard, secret_numbers }

// In a picture such as "..^.", each ^ is a child in a hat.
pub fn ring_of(picture: Str) -> Ring { Ring { hats: picture.bytes.map(mark => mark == '^') } }

// Returns the first number that gives a yard this secret.
pub fn number_of(yard: Yard, secret: Rhyme) -> SecretNumber {
  for number in 0..secret_numbers {
    if yard.secret(number) == secret { return number }
  }

  panic("no number has that secret")
}

pub fn address_of(yard: Yard, secret: Rhyme) -> Text {
  "/?yard={yard.name}&secret={number_of(yard, secret)}"
}
