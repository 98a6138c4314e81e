// Runs the choir on the browser's audio thread. That keeps real time even in a test, so it's behind
// a port.
import browser
import sound
import ../music/draft { Draft }
import ../music/pitch { Pitch }
import ../music/round { Round }
import ./choir { Choir, Cue }
import ./part { Part }

pub type Progress = silent | at(tick: F64) | broken

pub port Speakers {
  // A port that a test fakes can take only plain data, so this is given a round's draft.
  sing(tune: Draft, muted: List<Int>)
  hum(hummed: Pitch)
  rest()
  progress() -> Progress
}

pub data BrowserSpeakers {}

pub BrowserSpeakers is Speakers {
  fn sing(self, tune: Draft, muted: List<Int>) {
    pass_on(:sing(Part(Round.of(tune) else panic("only a round is sung")), muted))
  }

  fn hum(self, hummed: Pitch) { pass_on(:hum(hummed)) }
  fn rest(self) { pass_on(:rest) }
  fn progress(self) -> Progress { read_clock() }
}

// The choir was at this tick at this time on the audio clock, and sings `pace` ticks a second.
data Sighting { tick: F64, seconds: F64, pace: F64 }

// A browser allows sound only after a click or a key press, so this is made when it's first needed.
var audio: AudioContext? = none
var waiting = Deque<Cue>()
var sighting: Sighting? = none

action pass_on(cue: Cue) {
  overlap if running

  if @audio is none and window.supports("AudioContext") {
    @audio = AudioContext(latency_hint: 0.04)
  }

  context = @audio else return
  @waiting.push_back(cue)

  // A phone suspends the sound for a call, so each cue resumes it.
  await context.resume() catch _ { give_up() }
}

fn give_up() {
  @audio = none
  @sighting = none
  @waiting.clear()
}

fn read_clock() -> Progress {
  context = @audio else return :broken
  seen = @sighting else return :silent
  lag = context.base_latency
    + if context.supports("outputLatency") { context.output_latency } else { 0.0 }
  :at(seen.tick + (context.current_time - seen.seconds - lag) * seen.pace)
}

task conduct {
  run while @audio is not none

  context = @audio else return
  rate = context.sample_rate
  var (node, singers) =
    await sound.keep(context, () => Choir(rate), Choir.fill, channels: 2) else return give_up()
  node.connect(context.destination)
  loop {
    await until @waiting.size > 0
    cue = @waiting.pop_front() else continue
    seconds = context.current_time
    tick = await singers.run((edit it) => {
      it.follow(cue)
      it.tick
    })

    @sighting = if cue is :sing(sung, _) {
      Sighting { tick, seconds, pace: sung.pace() }
    } else {
      none
    }
  }
}
