// The game that's being played. Every change is saved in the browser as it's made.
import storage
import ./counting { Ring }
import ./game { Answer }
import ./guess { Guess }
import ./progress { Progress, Visit }
import ./yard { SecretNumber, Yard, secret_numbers }

live saved = storage.slot("counting-out-secret", Progress {})
var fresh_number: SecretNumber = Random.below(secret_numbers)

live visit = visit_to(@saved.value.yard)
pub live current = @visit.game
pub live guess = @visit.guess
pub live clues = @current.clues()
pub live survivors = @current.survivors()
pub live verdict = @current.verdict()

pub live final_ring: Ring? = if @current.phase == :trying_rings {
  none
} else {
  @current.final_ring()
}

pub fn visit_to(yard: Yard) -> Visit { @saved.value.visit(yard, @fresh_number) }

pub fn go_to(yard: Yard) { @saved.change(it => it.yard = yard) }

pub fn begin(yard: Yard, number: SecretNumber) { @saved.change(it => it.begin(yard, number)) }

pub fn set_guess(chosen: Guess) { change_visit(it => it.guess = chosen) }

pub fn try_ring(ring: Ring) { change_visit(it => it.game.try_ring(ring)) }

pub fn join_big_game() { change_visit(it => it.game.join_big_game()) }

pub fn answer(given: Answer) { change_visit(it => it.answer(given)) }

fn change_visit(make_change: pure fn(edit Visit)) {
  (yard, number) = (@current.yard, @current.number)
  @saved.change(it => {
    var changed = it.visit(yard, number)
    make_change(edit changed)
    it.put(changed)
  })
}
