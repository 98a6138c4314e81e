// A run of turns of one dial, and which tune the dial gives at each setting.
import ../music/dials { Dials }
import ../music/draft { Draft }
import ../music/round { Round }
import ../search/edits
import ../search/grow { keeps_locked_rhythm, keeps_locks }
import ../search/outcome { Outcome }
import ../song { Song }

// `voice` is one singer's range, which brings an octave with it, and `octave` is just their octave.
pub type Dial =
  | singers
  | gap
  | range
  | voice(Int)
  | octave(Int)
  | intervals
  | key
  | meter
  | leaps
  | bounce
  | tempo

// `stops` has the tune at each setting where the dial has rested, which includes where it began.
pub type Turning {
  pub readonly dial: Dial,
  pub readonly start: Song,
  pub readonly stops: List<Outcome>,
  seed: Int,
}
  claim every stop in @stops { stop.is_well_made() }

pub fn Turning.new(dial: Dial, start: Song, seed: Int) -> Turning {
  Turning { dial, start, stops: [start.outcome], seed }
}

// Lets the dial rest at a setting, and returns its tune there.
pub fn Turning.rest_at(edit self, setting: Dials, current: Song) -> Outcome {
  proved require @agrees_with(current.tune())
  proved require @dial == :meter or setting.meter == current.tune().dials.meter
  claim result.is_well_made() and result.tune().dials == setting
  claim @dial == old @dial and @agrees_with(result.tune())
  claim locks_survive(@dial, current.tune(), result.tune())

  spec fits = edits.still_fits(current.tune(), setting)
  spec is_kept = result is :found(_) and result.tune().notes == current.tune().notes
  claim match tune_among(old @stops, setting) {
    some(earlier) => result == earlier and @stops == old @stops
    none => (is_kept or not fits) and @stops == old @stops + [result]
  }

  claim if fits and not is_kept { @start == current }

  fitting = edits.refit(current.tune(), setting)
  turned = @tune_at(setting, fitting)
  prove locks_survive(@dial, current.tune(), turned.tune())
  proof share_locks(@dial, @start.tune(), turned.tune(), current.tune())
  prove every other in @stops { locks_survive(@dial, other.tune(), turned.tune()) }

  // A tune that gives way although it fits gets a step of its own, so that Undo brings it back.
  if fitting is some(kept) and turned != :found(kept) { @start = current }
  if @stop_at(setting) is none { @stops.push(turned) }
  turned
}

// The tune to show as a slider passes a setting. That's the one that resting there would give,
// except that passing a stop isn't turning back to it, and so doesn't replace a tune that fits.
pub fn Turning.tune_in_passing(self, setting: Dials, current: Song) -> Outcome {
  proved require @agrees_with(current.tune())
  proved require @dial == :meter or setting.meter == current.tune().dials.meter
  claim result.is_well_made() and result.tune().dials == setting
  claim locks_survive(@dial, current.tune(), result.tune())
  claim if edits.still_fits(current.tune(), setting) { result.tune().notes == current.tune().notes }

  if edits.refit(current.tune(), setting) is some(kept) { return :found(kept) }
  @tune_at(setting, none)
}

// Turning back to a stop brings back the tune that the dial had there. Anywhere else the present
// tune stays if it's `fitting`, and only otherwise is there a search.
fn Turning.tune_at(self, setting: Dials, fitting: Round?) -> Outcome {
  claim every now: Draft {
    if @agrees_with(now)
        and fitting is none
        and (@dial == :meter or setting.meter == now.dials.meter) {
      locks_survive(@dial, now, result.tune())
    }
  }

  match (@stop_at(setting), fitting) {
    (some(stop), _) => @stops[stop]
    (none, some(kept)) => :found(kept)
    (none, none) => edits.turn(@start.tune(), setting, @seed)
  }
}

fn Turning.stop_at(self, setting: Dials) -> Int? {
  @stops.find_where(it => it.tune().dials == setting)
}

// The tune at the first of these stops that has this setting.
pub spec fn tune_among(stops: [Outcome], setting: Dials) -> Outcome? {
  stops[try stops.find_where(it => it.tune().dials == setting)]
}

// Each tune that the dial can go back to has the locks that are showing.
pub spec fn Turning.agrees_with(self, now: Draft) -> Bool {
  locks_survive(@dial, @start.tune(), now)
    and every stop in @stops { locks_survive(@dial, stop.tune(), now) }
}

// Every lock keeps its syllable and its pitch, and its rhythm too unless the dial is the time's.
pub spec fn locks_survive(dial: Dial, before: Draft, after: Draft) -> Bool {
  opaque
  before.verse == after.verse
    and keeps_locks(before.notes, after.notes)
    and (dial == :meter
      or (before.dials.meter == after.dials.meter and keeps_locked_rhythm(before, after)))
}

proof fn share_locks(dial: Dial, one: Draft, other: Draft, common: Draft) {
  require locks_survive(dial, one, common) or locks_survive(dial, common, one)
  require locks_survive(dial, other, common) or locks_survive(dial, common, other)
  claim locks_survive(dial, one, other)
}
