// The list of rings that have been tried.
import icons { Icon }
import ./clue { Clue, Glimpse, glimpse }
import ./counting { Ring }
import ./peek
import ./rehearse { RehearseButton }
import ./session

pub view Notebook() {
  live left = session.current.yard.rings - peek.clues_seen.size
  live theories = session.current.yard.theories()
  live fitting = clue.survivors(@theories, peek.clues_seen).size

  <section class="panel" aria-label="Your rings">
    <header>
      <h2>"What you saw"</h2>
      if session.current.phase == :trying_rings {
        <span class="rings-left muted">"{@left.with_noun("ring", "rings")} left"</span>
      }
    </header>
    if peek.clues_seen.is_empty() {
      <p class="muted">
        "Choose who joins the ring, and play it. You'll see only who's caught first, and who's left at the end."
      </p>
    }
    <ol class="clues">
      for i, seen in peek.clues_seen key i { <ClueRow clue={seen} number={i + 1}/> }
    </ol>
    <p class="fitting">
      <meter
        aria-hidden="true"
        min="0"
        max={F64(@theories.size).ln()}
        value={F64(@fitting).ln()}
      ></meter>
      if @fitting == 1 {
        <strong>"Only one rhyme fits now."</strong>
      } else {
        <span>"{@fitting} of {@theories.size} rhymes could be the secret."</span>
      }
    </p>
  </section>
}

// A row is the same height with or without a guess, so the buttons below it stay under the pointer.
view ClueRow(clue: Clue, number: Int) {
  <li>
    <Beads clue={clue}/>
    <p class="seen">
      <span>"Caught first: {clue.seen.first_caught + 1}."</span>
      " "
      <span>"Last left: {clue.seen.last_left + 1}."</span>
    </p>
    <RehearseButton
      class="ghost icon"
      ring={clue.ring}
      aria-label="Rehearse ring {number}"
      data-tip="Rehearse your guess on this ring"
    />
    if session.guess.rhyme() is some(theory) {
      <p class="check" class.success={clue.fits(theory)} class.danger={not clue.fits(theory)}>
        <Icon name={if clue.fits(theory) { icons.check } else { icons.x }}/>
        {comparison(clue.seen, glimpse(clue.ring, theory))}
      </p>
    } else {
      <p class="unchecked muted">"Make a guess to check it against this ring."</p>
    }
  </li>
}

fn comparison(seen: Glimpse, expected: Glimpse) -> Text {
  if expected.first_caught != seen.first_caught {
    "Your guess would catch number {expected.first_caught + 1} first."
  } else if expected.last_left != seen.last_left {
    "Right first catch, but it would leave number {expected.last_left + 1}."
  } else {
    "Your guess fits this ring."
  }
}

// The ring, unrolled into a row.
view Beads(clue: Clue) {
  <svg class="beads" viewBox="0 0 234 36" role="img" aria-label={description(clue.ring)}>
    for place, wears_hat in clue.ring.hats key place {
      <g
        class.caught={place == clue.seen.first_caught}
        class.left={place == clue.seen.last_left}
        class.hatted={wears_hat}
        transform="translate({13 + 26 * place} 23)"
      >
        <circle r="11"/>
        <text y="4.5">"{place + 1}"</text>
        if wears_hat { <path d="M-11 -8v-3h4l1 -10h12l1 10h4v3Z"/> }
      </g>
    }
  </svg>
}

fn description(ring: Ring) -> Text {
  var hats = List<Text>()
  for place, wears_hat in ring.hats {
    if wears_hat { hats.push("{place + 1}") }
  }

  "{ring.size()} children, {if hats.is_empty() { "no hats" } else { "hats on {hats.join(", ")}" }}"
}
