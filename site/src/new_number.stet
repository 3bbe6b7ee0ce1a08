// Choosing the number that New secret goes to.
import ./progress { Visit }
import ./yard { SecretNumber, secret_numbers }

// Returns the first number, going on from `start`, that has neither the secret that's being played
// nor the kept game.
pub fn number_after(visit: Visit, start: SecretNumber) -> SecretNumber {
  claim visit.game.yard.secret(result) != visit.game.yard.secret(visit.game.number)
  claim not visit.keeps(result)

  yard = visit.game.yard
  before = yard.secret(visit.game.number)
  var number = start
  while yard.secret(number) == before or visit.keeps(number) {
    number = (number + 1) % secret_numbers
  }

  number
}
