// The ring that the player is putting together, and the bench where the others wait.
import icons { Icon }
import page
import extra/sortable/dragging
import ./figures { Figure, Spot, Tag }
import ./layout { place_at, resting_angle }
import ./lineup { Child, Lineup, cast_of, smallest_ring }
import ./peek
import ./session

pub var lineup = Lineup([:ada, :ben, :gus, :cleo, :dev])

data Held { child: Child, angle: F64 }

var held: Held? = none

// A drag only changes what's shown until it's dropped, so there's nothing for a cancel to undo.
pub live shown = if @held is some(held) { moved(@lineup, held) } else { @lineup }

pub view ArrangedRing() {
  // Letting go after a drag still sends a click, which mustn't take the child away.
  var has_dragged = false
  live drag = dragging.drag<Child>(
    on.lift: hold(value),
    on.follow: follow(),
    on.drop: put_down(),
    on.cancel: @held = none,
  )

  live seen = session.clues.first_where(clue => clue.ring == @shown.ring())?.seen

  fn press(child: Child, event: PointerEvent) {
    @has_dragged = false
    @drag.begin(child, event.handle, on_handle: true)
  }

  fn hold(child: Child) {
    @has_dragged = true
    @held = Held { child, angle: angle_under(@drag.pointer) }
  }

  fn follow() {
    if @held is some(held) { hold(held.child) }
  }

  fn put_down() {
    @lineup = @shown
    @held = none
  }

  // Something else may have taken the stage in the middle of a drag.
  task let_go { @held = none }

  task cancel_on_escape {
    run while @held is not none

    await Window.wait_for_key("Escape")
    @drag.stop()
    @held = none
  }

  // The order of the elements never changes, so a child keeps the focus and walks to a new place.
  for child in Child.all {
    place = @shown.children.find(child) else continue
    held_angle = if @held?.child == child { @held?.angle } else { none }
    <Spot
      layout={layout.small}
      angle={held_angle else resting_angle(place, @shown.children.size)}
      style.--pace={if held_angle is none { "350ms" } else { "0s" }}
    >
      <Player
        child={child}
        place={place}
        on.pointerdown={press(child, event)}
        on.click={if not @has_dragged { @lineup.leave(child) }}
        on.touchmove={if @drag.is_pressed { event.prevent_default() }}
      />
    </Spot>
  }
  if @seen is some(known) {
    <Tag
      angle={resting_angle(known.first_caught, @shown.children.size)}
      text="first out"
      tone="caught"
    />
    <Tag angle={resting_angle(known.last_left, @shown.children.size)} text="last left" tone="safe"/>
  }
}

view Player(child: Child, place: Int, ...g) {
  <g
    class="player movable"
    role="button"
    tabindex="0"
    aria-label="{name_of(child)}, place {place + 1}"
    aria-description="Enter leaves the ring. The arrow keys change places."
    on.keydown.enter={@lineup.leave(child)}
    on.keydown.space.prevent={@lineup.leave(child)}
    on.keydown.left.prevent={@lineup.move(child, place - 1)}
    on.keydown.right.prevent={@lineup.move(child, place + 1)}
    ...
  >
    <rect class="halo" x="-28" y="-80" width="56" height="90" rx="14"/>
    <Figure child={child} number={place + 1}/>
  </g>
}

fn moved(take before: Lineup, held: Held) -> Lineup {
  before.move(held.child, place_at(held.angle, before.children.size))
  before
}

fn angle_under(pointer: dragging.Point) -> F64 {
  stage = page.rect("#stage") else panic("a child is held with no stage")
  zoom = layout.width / stage.width
  layout.small.angle_of((pointer.x - stage.x) * zoom, (pointer.y - stage.y) * zoom)
}

pub view PlayButton() {
  <div class="ring-center">
    match @lineup.ring() {
      none => <p>"A ring needs {smallest_ring} children. Call some from the bench."</p>
      some(ring) if session.current.rings.has(ring) => {
        <p>
          if @can_learn_more { "Change the ring to learn more." } else { "Now name the rhyme." }
        </p>
        <button id="play" class="small" on.click={peek.play(@lineup)}>"Watch again"</button>
      }
      some(ring) if session.current.may_try(ring) => {
        <button id="play" class="primary play" on.click={peek.play(@lineup)}>
          "Play this ring"
        </button>
        <p>"Drag to change places. Tap to sit out."</p>
      }
      some(_) => <p>"That's all the rings for this secret. Name the rhyme!"</p>
    }
  </div>
}

pub view Bench() {
  <div class="bench" role="group" aria-label="Who joins the ring">
    for child in Child.all {
      has_joined = @lineup.children.has(child)
      <button
        class="plain"
        aria-label={name_of(child)}
        aria-pressed={has_joined}
        on.click={if has_joined { @lineup.leave(child) } else { @lineup.join(child) }}
      >
        <svg viewBox="-26 -78 52 84" aria-hidden="true">
          <Figure child={child}/>
        </svg>
        {child.title}
      </button>
    }
  </div>
  <div class="shortcuts">
    <button
      class="ghost small"
      disabled={not @can_learn_more}
      aria-describedby="suggestion-cost"
      on.click={suggest()}
    >
      <Icon name={icons.lightbulb}/>"Suggest a ring"
    </button>
    <small id="suggestion-cost" class="muted">
      if session.is_helped { "This game is helped" } else { "Help costs the ribbon" }
    </small>
    <button
      class="ghost small"
      disabled={@lineup.children.is_empty()}
      on.click={@lineup = Lineup([])}
    >
      <Icon name={icons.eraser}/>"Clear the ring"
    </button>
  </div>
}

live can_learn_more = session.survivors.size > 1 and session.clues.size < session.current.yard.rings

fn suggest() {
  @lineup = Lineup(cast_of(session.suggest_ring() else return))
}

fn name_of(child: Child) -> Text {
  if child.wears_hat { "{child.title} in a hat" } else { child.title }
}
