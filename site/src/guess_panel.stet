// Where the player names the rhyme's length and its customs.
import ./arranging
import ./big_game { JoinButton }
import ./guess { Guess }
import ./rehearse { RehearseButton }
import ./rhyme { Beats, fewest_beats, most_beats }
import ./session

pub view GuessPanel() {
  live yard = session.current.yard
  live chosen = session.guess

  <section class="panel" aria-label="Your guess">
    <header>
      <h2>"Your guess"</h2>
      <RehearseButton
        class="small"
        ring={if session.final_ring is some(ring) { some(ring) } else { arranging.lineup.ring() }}
        label="Rehearse it"
      />
    </header>
    <Lengths
      label={if @yard.may_alternate { "Beats in the first verse" } else { "Beats in the rhyme" }}
      noun="beats"
      chosen={@chosen.first}
      on.choose={session.set_guess(Guess { ..session.guess, first: value })}
    />
    if @yard.may_alternate {
      <Lengths
        label="Beats in a second verse, if two take turns"
        noun="beats in the second verse"
        chosen={@chosen.second}
        on.choose={session.set_guess(Guess { ..session.guess, second: value })}
      />
    }
    if @yard.may_skip_hats {
      <Custom
        label="Hats are skipped"
        hint="until only hats are left"
        is_on={@chosen.skips_hats}
        on.switch={session.set_guess(Guess { ..session.guess, skips_hats: value })}
      />
    }
    if @yard.may_reverse {
      <Custom
        label="The ring reverses"
        hint="after every catch"
        is_on={@chosen.reverses}
        on.switch={session.set_guess(Guess { ..session.guess, reverses: value })}
      />
    }
    if session.current.phase == :trying_rings { <JoinButton/> }
  </section>
}

// Pressing the chosen length again clears it.
view Lengths(label: Str, noun: Str, chosen: Beats?, on.choose: Beats?) {
  <div role="group" aria-label={label}>
    <p class="caption">{label}</p>
    <div class="lengths">
      for beats in fewest_beats..=most_beats {
        <button
          aria-label="{beats} {noun}"
          aria-pressed={chosen == beats}
          on.click={on.choose(if chosen == beats { none } else { Beats.of(beats) })}
        >
          "{beats}"
        </button>
      }
    </div>
  </div>
}

view Custom(label: Str, hint: Str, is_on: Bool, on.switch: Bool) {
  <label class="custom">
    <input
      type="checkbox"
      role="switch"
      aria-label={label}
      checked={is_on}
      on.change={on.switch(checked)}
    />
    <span><strong>{label}</strong> " " <span class="muted">{hint}</span></span>
  </label>
}
