// Playing a ring with the secret rhyme. The player's eyes are shut for all but two moments.
import page
import ./clue { Glimpse }
import ./counted_ring { CountedRing }
import ./counting { Ring }
import ./layout { center_x, height, width }
import ./lineup { Child, Lineup }
import ./scene { Scene }
import ./session

type Step = start | first_catch | last_child

// This holds the glimpse and not the count, so the drawing has nothing else to give away.
pub type Peek {
  pub readonly ring: Ring,
  children: List<Child>,
  seen: Glimpse,
  is_new: Bool,
  step: Step = :start,
  are_eyes_shut: Bool = false,
}

pub var showing: Peek? = none

// This is Skip's place in the window, for a second after a ring has ended by itself.
var where_skip_was: page.Rect? = none

// A clue is recorded as its ring begins, but isn't written in the notebook until it has been seen.
pub live unseen: Ring? = if @showing is some(peek) and peek.is_new { peek.ring } else { none }
pub live clues_seen = session.clues.filter(clue => clue.ring != @unseen)

// The timing is fixed, so it says nothing about the rhyme's length.
pub action play(lineup: Lineup) {
  skip if running

  ring = lineup.ring() else return
  is_new = not session.current.rings.has(ring)
  seen = session.try_ring(ring) else return
  @showing = Peek { ring, children: lineup.children, seen, is_new }
  @where_skip_was = none
  Window.scroll_into_view("stage")
  await blink_to(:first_catch)
  await blink_to(:last_child)
  @where_skip_was = page.rect("#skip")
  finish()
}

fn blink_to(step: Step) {
  if edit @showing is some(peek) { peek.are_eyes_shut = true }
  await sleep(1100ms)
  if edit @showing is some(peek) {
    peek.step = step
    peek.are_eyes_shut = false
  }

  await sleep(1900ms)
}

// The Skip button is about to go, so if it has the focus, that goes back to the ring's own button.
fn finish() {
  if page.rect("#skip:focus") is not none { Window.focus("play") }
  @showing = none
}

fn skip_to_end() {
  play.stop()
  finish()
}

pub fn stop() {
  play.stop()
  @showing = none
}

pub fn Peek.scene(self) -> Scene {
  match @step {
    :start => Scene {}
    :first_catch => scene.first_catch(@seen.first_caught)
    :last_child => scene.last_child(@seen.last_left, @ring.size())
  }
}

fn Peek.narration(self) -> Text {
  match (@step, @are_eyes_shut) {
    (:start, _) => "Eyes shut! The ring begins to walk…"
    (:first_catch, false) => "{@name_at(@seen.first_caught)} is caught first."
    (:first_catch, true) => "Eyes shut again, until the end…"
    (:last_child, _) => "{@name_at(@seen.last_left)} is the last one left."
  }
}

fn Peek.name_at(self, place: Int) -> Text { "{@children[place].title}, in place {place + 1}," }

// The key redraws the ring for each step, since walking there would show which way it had gone.
pub view PeekedRing(peek: Peek) {
  <g key={peek.step}>
    <CountedRing children={peek.children} scene={peek.scene()}/>
  </g>
}

pub view Eyelids() {
  <g class="eyelids" class.shut={@showing?.are_eyes_shut == true} aria-hidden="true">
    <path class="lower" d="M0 270Q{center_x} 420 {width} 270V{height}H0Z"/>
    <g class="upper">
      <path d="M0 0H{width}V380Q{center_x} 230 0 380Z"/>
      <path d="M0 250H{width}V400H0Z" class="seam"/>
    </g>
    <g class="darkness">
      for x in [center_x - 70.0, center_x + 70.0] key x.to_fixed(0) {
        <path
          transform="translate({x} 280)"
          d="M-40 0Q0 36 40 0M-30 9l-9 13M-11 17l-3 15M11 17l3 15M30 9l9 13"
        />
      }
      <text x={center_x} y="380">"no peeking…"</text>
    </g>
  </g>
}

pub view PeekControls(peek: Peek) {
  <p class="narration" role="status">{peek.narration()}</p>
  <button id="skip" autofocus on.click={skip_to_end()}>"Skip"</button>
}

// A press that comes too late for Skip lands on this, and not on whatever has taken its place.
pub view LateSkipCover() {
  place = @where_skip_was else return

  // A tap goes to what's there when the finger lifts, which may be after this has gone.
  <div
    class="late-skip"
    style.left="{place.x}px"
    style.top="{place.y}px"
    style.width="{place.width}px"
    style.height="{place.height}px"
    on.mousedown={event.prevent_default()}
    on.touchstart={event.prevent_default()}
  ></div>
}

task uncover {
  run while @where_skip_was is not none

  await sleep(1s)
  @where_skip_was = none
}
