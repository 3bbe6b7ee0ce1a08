// The picture of the yard.
import ./arranging { ArrangedRing }
import ./figures { ArchArms, ArchKeepers }
import ./layout
import ./scenery { Scenery }

pub view Stage() {
  <svg
    id="stage"
    class="yard-school"
    viewBox="0 0 {layout.width} {layout.height}"
    role="group"
    aria-label="The ring"
    tabindex="-1"
  >
    <Scenery yard={:school} layout={layout.small}/>
    <ArchKeepers layout={layout.small}/>
    <ArrangedRing/>
    <ArchArms layout={layout.small} is_down={false}/>
  </svg>
}
