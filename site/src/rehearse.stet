// The buttons that play the player's own guess on a ring. A rehearsal costs nothing.
import icons { Icon }
import ./arranging
import ./counting { Ring }
import ./lineup { cast_of }
import ./replay { Replay }
import ./session

pub view RehearseButton(ring: read Ring?, label: Str = "", ...button) {
  <button
    disabled={ring is none or session.guess.rhyme() is none}
    on.click={rehearse(ring else return)}
    ...
  >
    <Icon name={icons.footprints}/>
    {label}
  </button>
}

fn rehearse(ring: Ring) {
  rhyme = session.guess.rhyme() else return
  children = if arranging.lineup.ring() == ring { arranging.lineup.children } else { cast_of(ring) }
  replay.start(Replay { ring, children, rhyme })
}
