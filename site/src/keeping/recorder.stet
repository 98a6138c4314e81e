// Makes a recording on another core. It's behind a port so that a test can make it fail.
import tasks
import worker
import ../music/draft { Draft }
import ../music/round { Round }
import ../singing/recording

pub port Recorder {
  // A port that a test fakes can take only plain data, so this is given a round's draft.
  record(tune: Draft) within forever -> made(List<u8>) | failed
}

pub data WorkerRecorder {}

pub WorkerRecorder is Recorder {
  fn record(self, tune: Draft) -> Recorder.record {
    finished = Round.of(tune) else panic("only a round is recorded")
    bytes = await tasks.isolated(() => await worker.run(() => recording.record(finished))) catch _ {
      return :failed
    }

    :made(bytes else return :failed)
  }
}
