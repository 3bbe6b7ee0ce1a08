// Where the player works the rhyme out.
import icons { Icon }
import ./group_marker { GroupMarker }
import ./guess { Guess }
import ./marking
import ./peek
import ./replay
import ./rhyme { Rhyme }
import ./session
import ./slate { Group }
import ./slate_grid { SlateGrid }
import ./slate_help { SlateHelp }

pub view SlatePanel() {
  var is_guessing = false
  live yard = session.current.yard
  live secret = if replay.is_in_suspense { none } else { session.current.revealed() }

  fn press(rhyme: Rhyme) {
    if @is_guessing { return session.set_guess(Guess.naming(rhyme)) }
    marking.mark(Group.only(rhyme), not session.slate.crossed_out.has(rhyme))
  }

  <section class="panel slate" aria-label="Your slate">
    <header>
      <h2>"Your slate"</h2>
    </header>
    if @secret is some(secret) {
      <p class="found">
        "The secret, {secret.description()}, is circled. "
        if session.slate.crossed_out.has(secret) {
          "You had crossed it out."
        } else {
          "You had left it open."
        }
      </p>
    } else if session.is_answered {
      <p class="muted">"You've answered, so the slate is fixed."</p>
    } else {
      <GroupMarker yard={@yard}/>
      <SlateHelp/>
    }
    <div class="bar">
      <div class="tally">
        <p class="open-count" role="status">
          <strong>"{session.open_rhymes.size}"</strong> " of {@yard.theories().size} open"
        </p>
        <GuessFit/>
      </div>
      if not session.is_answered {
        <button class="small" disabled={not marking.can_undo} on.click={marking.take_back()}>
          <Icon name={icons.undo_2}/>"Undo"
        </button>
        <div class="segmented" role="group" aria-label="What a tap on a rhyme does">
          <button class="small" aria-pressed={not @is_guessing} on.click={@is_guessing = false}>
            "Tap to mark"
          </button>
          <button class="small" aria-pressed={@is_guessing} on.click={@is_guessing = true}>
            "Tap to guess"
          </button>
        </div>
      }
    </div>
    <SlateGrid yard={@yard} secret={@secret} on.press={press(value)}/>
    <p class="key muted">
      if @yard.may_alternate { "8·12 is 8 then 12 beats. " }
      "Your guess has a gold edge. The arrow keys move among the rhymes."
    </p>
  </section>
}

// This sums up the notebook's checks, which are off the screen from far down the slate.
view GuessFit() {
  <p class="guess-fit" role="status">
    if session.guess.rhyme() is some(theory) and not peek.clues_seen.is_empty() {
      fitted = peek.clues_seen.count(clue => clue.fits(theory))
      "Your guess fits {fitted} of {peek.clues_seen.size.with_noun("ring", "rings")}."
    }
  </p>
}
