// The picture of the yard, and the controls that go with what it's showing.
import ./arranging { ArrangedRing, Bench, PlayButton }
import ./big_game { PlaceControls, PlacePrompt, WaitingRing }
import ./ending { FinishedControls, FinishedRing }
import ./figures { ArchArms, ArchKeepers }
import ./film { Frame }
import ./forecast_strip { ForecastStrip }
import ./game { Answer }
import ./layout
import ./peek { Eyelids, Peek, PeekControls, PeekedRing }
import ./replay { Replay, ReplayControls, ReplayedRing }
import ./scenery { Scenery }
import ./session

type Show =
  | arranging
  | peeking(Peek)
  | replaying(replay: Replay, frame: Frame)
  | choosing_place
  | finished(Answer)

live show: Show = if peek.showing is some(showing) {
  :peeking(showing)
} else if replay.showing is some(showing) and replay.frame is some(frame) {
  :replaying(showing, frame)
} else {
  match session.current.phase {
    :trying_rings => :arranging
    :choosing_place => :choosing_place
    :over(answer) => :finished(answer)
  }
}

live shape = match @show {
  :arranging | :peeking(_) => layout.small
  :replaying(showing, _) => layout.for_size(showing.ring.size())
  :choosing_place | :finished(_) => layout.for_size(session.final_ring?.size() else 0)
}

live is_arch_down = match @show {
  :peeking(showing) => showing.scene().is_arch_down
  :replaying(_, frame) => frame.scene.is_arch_down
  :arranging | :choosing_place | :finished(_) => false
}

live game_shown = (session.which_game, session.final_ring)

// Another tab can change the secret too, or begin the same one again and reach another final ring.
task clear_stage {
  restart on @game_shown

  peek.stop()
  replay.stop()
  big_game.forget_place()
}

pub view Stage() {
  <section class="playground" aria-label="The yard">
    <div class="picture">
      <Picture/>
      if @show is :arranging { <PlayButton/> }
      if @show is :choosing_place { <PlacePrompt/> }
    </div>
    <div class="controls">
      match @show {
        :arranging => <Bench/>
        :peeking(showing) => <PeekControls peek={showing}/>
        :replaying(showing, frame) => <ReplayControls replay={showing} current={frame}/>
        :choosing_place => <PlaceControls/>
        :finished(_) => <FinishedControls/>
      }
    </div>
    if @show is :arranging | :peeking(_) { <ForecastStrip/> }
  </section>
}

view Picture() {
  <svg
    id="stage"
    class="yard-{session.current.yard.name}"
    viewBox="0 0 {layout.width} {layout.height}"
    role="group"
    aria-label="The ring"
    tabindex="-1"
  >
    <Scenery yard={session.current.yard} layout={@shape}/>
    <ArchKeepers layout={@shape}/>
    match @show {
      :arranging => <ArrangedRing/>
      :peeking(showing) => <PeekedRing peek={showing}/>
      :replaying(showing, frame) => <ReplayedRing replay={showing} current={frame}/>
      :choosing_place => <WaitingRing/>
      :finished(answer) => <FinishedRing answer={answer}/>
    }
    <ArchArms layout={@shape} is_down={@is_arch_down}/>
    <Eyelids/>
  </svg>
}
