// Joining the big game, and choosing a place in it.
import ./ending
import ./figures { Figure, Spot }
import ./game { Answer }
import ./layout { resting_angle }
import ./lineup { cast_of }
import ./peek
import ./replay
import ./session

var picked: Int? = none

pub fn forget_place() { @picked = none }

pub view JoinButton() {
  live missing = if peek.clues_seen.is_empty() {
    some("Play a ring first.")
  } else if session.guess.rhyme() is none {
    some("Choose a number of beats first.")
  } else {
    none
  }

  <div class="join">
    <button class="primary" disabled={@missing is not none} on.click={join()}>
      "Join the big game"
    </button>
    <small class="muted">{@missing else "There are no more practice rings after this."}</small>
  </div>
}

fn join() {
  peek.stop()
  replay.stop()
  session.join_big_game()
  Window.focus("stage")
  Window.scroll_into_view("stage")
}

fn play() {
  place = @picked else return
  named = session.guess.rhyme() else return
  session.answer(Answer { named, place })
  ending.show_big_game(true)
}

// The keyboard uses the list of places below, which saves it some thirty tab stops.
pub view WaitingRing() {
  ring = session.final_ring else return
  shape = layout.for_size(ring.size())
  children = cast_of(ring)

  for place in 0..ring.size() {
    <Spot layout={shape} angle={resting_angle(place, ring.size())}>
      <g
        class="player"
        class.picked={@picked == place}
        role="presentation"
        on.click={@picked = place}
      >
        <rect class="halo" x="-23" y="-75" width="46" height="79" rx="12"/>
        <Figure child={children[place]} number={place + 1}/>
      </g>
    </Spot>
  }
}

pub view PlacePrompt() {
  ring = session.final_ring else return

  <div class="ring-center big">
    <p class="headline">"{ring.size()} children, one safe place"</p>
    <p>
      "The rhyme is the same. Count it out, or rehearse your guess, and then tap where you'll stand."
    </p>
  </div>
}

pub view PlaceControls() {
  ring = session.final_ring else return

  <label class="place">
    "Your place"
    <select
      value={@picked.map(place => "{place + 1}") else ""}
      on.change={@picked = value.to_int().map(number => number - 1)}
    >
      <option value="">"Choose…"</option>
      for place, wears_hat in ring.hats key place {
        <option value="{place + 1}">
          "{place + 1}{if wears_hat { ", in a hat" } else { "" }}"
        </option>
      }
    </select>
  </label>
  <button
    class="primary"
    disabled={@picked is none or session.guess.rhyme() is none}
    on.click={play()}
  >
    if session.guess.rhyme() is some(named) {
      "Play, naming {named.description()}"
    } else {
      "Name a rhyme to play"
    }
  </button>
}
