// The picture of the yard, and the controls that go with what it's showing.
import ./arranging { ArrangedRing, Bench, PlayButton }
import ./figures { ArchArms, ArchKeepers }
import ./layout
import ./peek { Eyelids, PeekControls, PeekedRing }
import ./replay { ReplayControls, ReplayedRing }
import ./scenery { Scenery }
import ./session

pub view Stage() {
  <section class="playground" aria-label="The yard">
    <div class="picture">
      <Picture/>
      if peek.showing is none and replay.showing is none { <PlayButton/> }
    </div>
    <div class="controls">
      if peek.showing is some(showing) {
        <PeekControls peek={showing}/>
      } else if replay.showing is some(showing) and replay.frame is some(frame) {
        <ReplayControls replay={showing} current={frame}/>
      } else {
        <Bench/>
      }
    </div>
  </section>
}

view Picture() {
  live scene = if peek.showing is some(showing) {
    some(showing.scene())
  } else {
    replay.frame?.scene
  }

  <svg
    id="stage"
    class="yard-{session.current.yard.name}"
    viewBox="0 0 {layout.width} {layout.height}"
    role="group"
    aria-label="The ring"
    tabindex="-1"
  >
    <Scenery yard={session.current.yard} layout={layout.small}/>
    <ArchKeepers layout={layout.small}/>
    if peek.showing is some(showing) {
      <PeekedRing peek={showing}/>
    } else if replay.showing is some(showing) and replay.frame is some(frame) {
      <ReplayedRing replay={showing} current={frame}/>
    } else {
      <ArrangedRing/>
    }
    <ArchArms layout={layout.small} is_down={@scene?.is_arch_down == true}/>
    <Eyelids/>
  </svg>
}
