import site
import widgets/toasts
import widgets/tooltips
import ./keeping/downloads { RecordingNotice }
import ./keeping/printout { Printout }
import ./keeping/recorder { Recorder, WorkerRecorder }
import ./keeping/songbook { Songbook }
import ./keys { KeysPanel }
import ./panels/harmony { HarmonyPanel }
import ./panels/singers { SingersPanel }
import ./panels/status { Status }
import ./panels/toolbar { Toolbar }
import ./panels/tune { TunePanel }
import ./panels/voices { VoicesPanel }
import ./panels/words { WordsPanel }
import ./score/directions { Directions }
import ./score/roster { Roster }
import ./score/wheel { Wheel }
import ./singing/speakers { BrowserSpeakers, Speakers }

// The built site works from any folder.
const config = site.Config { base: "./" }

with Speakers = BrowserSpeakers {}, Recorder = WorkerRecorder {}

view Page() {
  <main
    class="workshop"
    on.keydown={keys.press(event)}
    on.beforeinput={keys.take_over_history(event)}
  >
    <hgroup class="masthead">
      <h1>"A Round for Us"</h1>
      <p>"Grow one tune that harmonizes with itself when you each start a few bars apart."</p>
    </hgroup>
    <section class="stage dark" aria-label="Score">
      <Toolbar/>
      <Wheel/>
      <Roster/>
      <Directions/>
      <Status/>
      <Printout/>
    </section>
    <div class="left"><WordsPanel/><Songbook/></div>
    <div class="right"><SingersPanel/><VoicesPanel/><HarmonyPanel/><TunePanel/><KeysPanel/></div>
    <RecordingNotice/>
    <toasts.ToastList/>
    <tooltips.Tooltips/>
  </main>
}
