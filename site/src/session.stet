// The game that's being played.
import router
import ./counting { Ring }
import ./game { Answer, Game }
import ./guess { Guess }
import ./yard { SecretNumber, Yard, secret_numbers }

pub var current = linked_game() else Game(:school, Random.below(secret_numbers))

pub var guess = Guess {}

pub live clues = @current.clues()

pub live final_ring: Ring? = if @current.phase == :trying_rings {
  none
} else {
  @current.final_ring()
}

pub live verdict = @current.verdict()

// Reads an address such as ?yard=fair&secret=123.
fn linked_game() -> Game? {
  yard = try Yard.from_name(try router.query("yard"))
  number = try (try router.query("secret")).to_int()
  Game(yard, try SecretNumber.of(number))
}

pub fn set_guess(chosen: Guess) { @guess = chosen }

pub fn join_big_game() { @current.join_big_game() }

pub fn answer(given: Answer) { @current.answer(given) }

pub fn try_ring(ring: Ring) { @current.try_ring(ring) }
