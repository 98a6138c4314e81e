// The score on the screen: the engraving, and what's drawn over it.
import ../player
import ../studio
import ./bar_locks { BarLocks }
import ./chase { Chase }
import ./engraving { Engraving }
import ./handles { Handles }
import ./layout { Layout, hub, staff_outer, wedge }
import ./lettering { Lettering }
import ./threads { Threads }

live places = Layout(studio.tune)
live labels = Lettering(studio.tune)

pub view Wheel() {
  <svg
    class="wheel"
    viewBox={@labels.view_box()}
    role="group"
    aria-label="Circular score"
    on.pointermove={handles.follow(event, @places, @labels.rim)}
    on.pointerup={handles.release()}
    on.pointercancel={handles.cancel()}
  >
    <g id="engraving" class="score">
      <Engraving title={studio.current.title} outcome={studio.current.outcome} labels={@labels}/>
    </g>
    if studio.current.outcome is :stuck(stuck) {
      for bar in stuck.bars() {
        <path
          class="trouble"
          d={wedge(@places.bar_angle(bar), @places.bar_angle(bar + 1), hub, staff_outer)}
        />
      }
    }
    <Threads places={@places}/>
    <Handles places={@places} words={@labels.words}/>
    <BarLocks places={@places}/>
    if player.tick is some(tick) { <Chase places={@places} tick={tick}/> }
  </svg>
}
