// The ring that the player is putting together, and the bench where the others wait.
import ./figures { Figure, Spot }
import ./layout { resting_angle }
import ./lineup { Child, Lineup }

pub var lineup = Lineup([:ada, :ben, :gus, :cleo, :dev])

pub view ArrangedRing() {
  // The order of the elements never changes, so a child keeps the focus and walks to a new place.
  for child in Child.all {
    place = @lineup.children.find(child) else continue
    <Spot layout={layout.small} angle={resting_angle(place, @lineup.children.size)}>
      <g
        class="player"
        role="button"
        tabindex="0"
        aria-label="{name_of(child)}, place {place + 1}"
        on.click={@lineup.leave(child)}
        on.keydown.enter={@lineup.leave(child)}
        on.keydown.space.prevent={@lineup.leave(child)}
      >
        <rect class="halo" x="-28" y="-80" width="56" height="90" rx="14"/>
        <Figure child={child} wears_hat={child.wears_hat} number={place + 1}/>
      </g>
    </Spot>
  }
}

pub view Bench() {
  <div class="bench" role="group" aria-label="Who joins the ring">
    for child in Child.all {
      has_joined = @lineup.children.has(child)
      <button
        class="plain"
        aria-label={name_of(child)}
        aria-pressed={has_joined}
        on.click={if has_joined { @lineup.leave(child) } else { @lineup.join(child) }}
      >
        <svg viewBox="-26 -78 52 84" aria-hidden="true">
          <Figure child={child} wears_hat={child.wears_hat}/>
        </svg>
        {child.title}
      </button>
    }
  </div>
}

fn name_of(child: Child) -> Text {
  if child.wears_hat { "{child.title} in a hat" } else { child.title }
}
