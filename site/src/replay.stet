// Showing a count in the open, beat by beat.
import icons { Icon }
import ./counted_ring { CountedRing }
import ./counting { Ring }
import ./film { Frame, frames_of }
import ./layout { center_x }
import ./lineup { Child }
import ./peek
import ./rhyme { Rhyme }
import ./verses

// `player` is the player's place in the big game, and is none in a rehearsal.
pub data Replay { ring: Ring, children: List<Child>, rhyme: Rhyme, player: Int? = none }

pub var showing: Replay? = none

// While this is true, the page mustn't say how the count ends.
pub var is_in_suspense = false

var at = 0
var is_running = false

// A new value redraws the ring, so that it doesn't spin back through all the laps that it walked.
var jumps = 0

live frames: List<Frame> = if @showing is some(replay) {
  frames_of(replay.ring, replay.rhyme)
} else {
  []
}

pub live frame: Frame? = @frames.get(@at)
live is_at_end = @at >= @frames.size - 1

pub fn start(replay: Replay, keeps_suspense: Bool = false) {
  peek.stop()
  @showing = replay
  jump_to(0)
  @is_in_suspense = keeps_suspense
  @is_running = true
  Window.scroll_into_view("stage")
}

pub fn stop() {
  @showing = none
  @is_in_suspense = false
  @is_running = false
}

fn close() {
  stop()
  Window.focus("stage")
}

fn go_to(index: Int) {
  @at = index
  if @is_at_end { @is_in_suspense = false }
}

fn jump_to(index: Int) {
  go_to(index)
  @jumps += 1
  @is_running = false
}

fn play_or_pause() {
  if @is_at_end { jump_to(0) }
  @is_running = not @is_running
  if @is_running { Window.scroll_into_view("stage") }
}

task advance {
  run while @is_running
  restart on @jumps

  while not @is_at_end {
    size = @showing?.ring.size() else return
    await sleep(@frames[@at].duration(size))
    go_to(@at + 1)
  }

  @is_running = false
}

pub view ReplayedRing(replay: Replay, current: Frame) {
  // The walk is over a little before the frame is, which gives each beat a step of its own.
  <g key={@jumps} style.--pace="{current.duration(replay.ring.size()).ms() * 4 / 5}ms">
    <CountedRing children={replay.children} scene={current.scene} player={replay.player}/>
  </g>
  <BeatCounter replay={replay} current={current}/>
}

// There's a dot for each beat of the verse, and those that have been said are filled in.
view BeatCounter(replay: Replay, current: Frame) {
  y = layout.for_size(replay.ring.size()).center_y - 12.0
  length = replay.rhyme.beats_in(current.turn)
  said = match current.happening {
    :ready => 0
    :beat(number) => number
    :caught(_) => length
    :left(_) => return
  }

  <g class="counter" transform="translate({center_x} {y})" aria-hidden="true">
    if said > 0 {
      <text y="-4">
        if replay.player is none { "{said}" } else { {verses.word(length, said)} }
      </text>
    }
    for beat in 1..=length {
      <circle class.said={beat <= said} cx={(2 * beat - length - 1) * 9} cy="20" r="6"/>
    }
  </g>
}

pub view ReplayControls(replay: Replay, current: Frame) {
  <div class="replay">
    <p class="narration" role="status">{narration(current, replay.player)}</p>
    <p class="about muted">
      if replay.player is none {
        "A rehearsal of {replay.rhyme.description()}"
      } else {
        "{replay.ring.size() - current.scene.seated.size} still standing"
      }
    </p>
    <div class="transport">
      <button
        class="icon"
        autofocus
        aria-label={if @is_running { "Pause" } else { "Play" }}
        on.click={play_or_pause()}
      >
        <Icon name={if @is_running { icons.pause } else { icons.play }}/>
      </button>
      <input
        type="range"
        aria-label="Moment in the count"
        min="0"
        max={@frames.size - 1}
        value={@at}
        on.input={jump_to(value)}
      />
      <button disabled={@is_at_end} on.click={jump_to(@frames.size - 1)}>"To the end"</button>
      <button on.click={close()}>"Done"</button>
    </div>
  </div>
}

// This changes only at a catch, so that a screen reader isn't told of every beat.
fn narration(current: Frame, player: Int?) -> Text {
  caught = match current.happening {
    :left(place) => return "{subject(place, player)} the last one left."
    :caught(place) => some(place)
    :ready | :beat(_) => current.scene.seated.last()
  }

  if player is some(place) and current.scene.seated.has(place) { return "You are caught." }
  if caught is some(place) {
    "{subject(place, player)} caught."
  } else {
    "The count begins at number 1."
  }
}

fn subject(place: Int, player: Int?) -> Text {
  if player == place { "You are" } else { "Number {place + 1} is" }
}
