// The picture of the yard, and the controls that go with what it's showing.
import ./arranging { ArrangedRing, Bench, PlayButton }
import ./figures { ArchArms, ArchKeepers }
import ./layout
import ./peek { Eyelids, PeekControls, PeekedRing }
import ./scenery { Scenery }
import ./session

pub view Stage() {
  <section class="playground" aria-label="The yard">
    <div class="picture">
      <Picture/>
      if peek.showing is none { <PlayButton/> }
    </div>
    <div class="controls">
      if peek.showing is some(showing) { <PeekControls peek={showing}/> } else { <Bench/> }
    </div>
  </section>
}

view Picture() {
  <svg
    id="stage"
    class="yard-{session.current.yard.name}"
    viewBox="0 0 {layout.width} {layout.height}"
    role="group"
    aria-label="The ring"
    tabindex="-1"
  >
    <Scenery yard={session.current.yard} layout={layout.small}/>
    <ArchKeepers layout={layout.small}/>
    if peek.showing is some(showing) { <PeekedRing peek={showing}/> } else { <ArrangedRing/> }
    <ArchArms layout={layout.small} is_down={peek.showing?.scene().is_arch_down == true}/>
    <Eyelids/>
  </svg>
}
