// The ring of bar numbers is also a ring of buttons, each of which locks its bar.
import ../studio
import ./layout { Layout, hub, move_to, staff_inner, wedge }

// With more bars than this, there's no room for a padlock beside each number.
const most_padlocks = 20

pub view BarLocks(places: Layout) {
  for bar in 0..studio.tune.bars {
    (from, to) = (places.bar_angle(bar), places.bar_angle(bar + 1))
    <g
      class="bar-lock"
      role="button"
      tabindex="0"
      aria-label="Lock bar {bar + 1}"
      aria-pressed={studio.tune.is_bar_locked(bar)}
      on.click={studio.toggle_bar(bar)}
      on.keydown.enter={if not event.repeat { studio.toggle_bar(bar) }}
      on.keydown.space.prevent={if not event.repeat { studio.toggle_bar(bar) }}
    >
      // The button reaches in toward the center, so that a finger can find it on a phone.
      <path fill="transparent" d={wedge(from, to, 0.65 * hub, hub)}/>
      <path class="tab" d={wedge(from, to, hub, staff_inner)}/>
      if studio.tune.bars <= most_padlocks {
        <g class="padlock" transform={move_to((from + to) / 2.0 + 6.0, (hub + staff_inner) / 2.0)}>
          <path class="shut" d="M -3.5 -1 v -3 a 3.5 3.5 0 0 1 7 0 v 3"/>
          <path class="open" d="M -3.5 -1 v -4 a 3.5 3.5 0 0 1 7 -0.5"/>
          <rect x="-5.5" y="-1" width="11" height="8" rx="1.5"/>
        </g>
      }
    </g>
  }
}
