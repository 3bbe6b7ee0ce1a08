// The game that's being played. Every change is saved in the browser as it's made.
import storage
import widgets/toasts
import ./clue { Glimpse }
import ./counting { Ring }
import ./game { Answer }
import ./guess { Guess }
import ./progress { Move, Progress, Visit, read_save }
import ./slate { Check, Slate }
import ./yard { SecretNumber, Yard, secret_numbers }

var fresh_number: SecretNumber = Random.below(secret_numbers)
live saved = storage.slot("counting-out-secret", Progress(), from_text: read_save)

live visit = visit_to(@saved.value.yard)
pub live current = @visit.game
pub live guess = @visit.guess
pub live slate = @visit.slate
pub live open_rhymes = @slate.open(@current.yard)
pub live is_helped = @visit.is_helped()
pub live earns_ribbon = @visit.earns_ribbon()
pub live is_answered = @visit.is_answered()
pub live clues = @current.clues()
pub live survivors = @current.survivors()
pub live verdict = @current.verdict()
pub live final_ring = @current.big_ring()
pub live can_go_back = @visit.kept is not none

// This changes whenever another game is shown.
pub live which_game = (@current.yard, @current.number)

pub fn visit_to(yard: Yard) -> Visit { @saved.value.visit(yard, @fresh_number) }

pub fn go_to(yard: Yard) { change(it => it.go_to(yard)) }

pub fn open_secret(seen: Visit, number: SecretNumber) -> Bool {
  is_opened = change(it => it.open_secret(seen, number))
  if not is_opened { say_dropped() }
  is_opened
}

pub fn go_back() {
  seen = @visit
  if not change(it => it.go_back(seen)) { say_dropped() }
}

// Until a yard has been played in, its secret lasts only as long as the page, unless it's saved.
pub fn save_secret() -> Bool { open_secret(@visit, @current.number) }

pub fn set_guess(chosen: Guess) { _ = play(:guess(chosen)) }

// Returns false if the change was dropped.
pub fn set_slate(marked: Slate) -> Bool { play(:mark(marked)) }

pub fn mark_for_me(unseen: Ring?) -> Bool { play(:mark_for_me(unseen)) }

pub fn check_slate(unseen: Ring?) -> Check? {
  if play(:ask_for_help) { @visit.check(unseen) } else { none }
}

pub fn suggest_ring() -> Ring? {
  if play(:ask_for_help) { @visit.suggestion() } else { none }
}

// Returns what may be seen of the ring. That's read back from the save, so it has been paid for.
pub fn try_ring(ring: Ring) -> Glimpse? {
  if not play(:try_ring(ring)) or not @current.may_try(ring) { return none }
  @clues.first_where(clue => clue.ring == ring)?.seen
}

pub fn join_big_game() { _ = play(:join_big_game) }

pub fn answer(given: Answer) { _ = play(:answer(given)) }

fn play(move: Move) -> Bool {
  seen = @visit
  is_made = change(it => it.play(seen, move))
  if not is_made { say_dropped() }
  is_made
}

// Saving over a text that couldn't be read has to record the loss, or the notice would go with it.
fn change<R: Owned>(make_change: pure fn(edit Progress) -> R) -> R {
  @saved.read_again()
  if @saved.is_unreadable { @saved.set(Progress.all_lost()) }
  @saved.change(make_change)
}

live losses = if @saved.is_unreadable {
  Progress.all_lost().losses()
} else {
  @saved.value.losses()
}

task tell_of_losses {
  run while not @losses.is_empty()
  restart on @losses

  told = @losses
  _ = await toasts.show_with_button(told.notice(), "OK", kind: :warning, duration: 0s)
  change(it => it.dismiss(told))
}

fn say_dropped() {
  toasts.show("That wasn't done, because another tab had changed this game.")
}
