// What's kept between visits to the page, which is a game in each yard and its best result.
import json { Json }
import ./game { Answer, Game }
import ./guess { Guess }
import ./yard { SecretNumber, Yard, secret_numbers }

// `stars` is for this game, and `earlier_stars` is the best of those before it in the same yard.
pub data Visit { game: Game, guess: Guess = Guess {}, stars: Int = 0, earlier_stars: Int = 0 }
pub Visit is Json

pub fn Visit.best_stars(self) -> Int { max(@stars, @earlier_stars) }

pub fn Visit.answer(edit self, answer: Answer) {
  @game.answer(answer)
  @stars = @game.verdict()?.stars() else 0
}

// Whether starting another game would throw away some of the player's work.
pub fn Visit.is_under_way(self) -> Bool {
  not @game.rings.is_empty() and @game.phase is not :over(_)
}

pub data Progress { yard: Yard = :school, visits: List<Visit> = [] }
pub Progress is Json

// A yard that hasn't been played in yet gets the secret with the `fresh` number.
pub fn Progress.visit(self, yard: Yard, fresh: SecretNumber) -> Visit {
  @visits.first_where(visit => visit.game.yard == yard) else Visit { game: Game(yard, fresh) }
}

pub fn Progress.put(edit self, visit: Visit) {
  @visits.retain(other => other.game.yard != visit.game.yard)
  @visits.push(visit)
}

// Goes to a yard and begins this secret there, unless it's the one that's already being played.
pub fn Progress.begin(edit self, yard: Yard, number: SecretNumber) {
  @yard = yard
  before = @visit(yard, number)
  @put(
    if before.game.number == number {
      before
    } else {
      Visit { game: Game(yard, number), earlier_stars: before.best_stars() }
    }
  )
}

// Returns the first number, going on from `start`, whose secret isn't this game's.
pub fn number_after(game: Game, start: SecretNumber) -> SecretNumber {
  var number = start
  while game.yard.secret(number) == game.secret() { number = (number + 1) % secret_numbers }
  number
}
