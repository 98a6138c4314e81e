import test_tabs { BrowserTab, css, open_tab, wait }
import ../music/draft { Draft }
import ./recorder { Recorder }

with test_tabs

fn ask(tab: BrowserTab, title: Str) {
  tab.type("Title", title)
  for control in ["Keep", "Download a recording"] { tab.click(control) }
}

fn is_busy(tab: BrowserTab) -> Bool { tab.count(css("[role=status]"), showing: "Making") > 0 }

// A page test's worker takes 10 ms, so these pauses ask before, as and after a file arrives.
test "each request gives its own file, in order, and the page is busy until the last" {
  set_time_limit(2m)
  requests = [("A", 60, each(0, 2, 5)), ("B", 160, each(0, 2, 5)), ("B", 160, 0), ("C", 120, 10)]
  tab = open_tab("/")
  tab.type("Verse", "*Oh")
  for control in ["2 singers", "1 bar apart"] { tab.click(control) }
  for i, (title, tempo, pauses) in requests {
    tab.type("Tempo", "{tempo}")
    ask(tab, title)

    // From here on, the song isn't even finished.
    if i == requests.size - 1 { tab.click("Unisons") }
    for _ in 0..pauses {
      expect is_busy(tab) == (tab.downloads().size <= i)
      wait(5ms)
    }
  }

  // Two bars and the held two are 16 beats, and the echo takes a second.
  expect tab.is_disabled("Keep") and not is_busy(tab)
  expect tab.downloads().map(file => (file.name, file.body.size / (24_000 * 4)))
    == requests.map(((title, tempo, _)) => ("{title}.wav", 16 * 60 / tempo + 1))
}

data FailsForTwo {}

FailsForTwo is Recorder {
  fn record(self, tune: Draft) -> Recorder.record {
    if tune.dials.singers == 2 { :failed } else { :made([]) }
  }
}

test "each failure is reported by name, and stops no other" with Recorder = FailsForTwo {} {
  set_time_limit(2m)
  requests = [("A", each(2, 3)), ("B", each(2, 3)), ("C", 3)]
  tab = open_tab("/")
  for (title, singers) in requests {
    tab.click("{singers} singers")
    ask(tab, title)
  }

  // Someone who has walked away still finds out. The newest toast comes first.
  wait(1m)
  expect not is_busy(tab)
  expect tab.downloads().map(file => file.name)
    == requests.filter(it => it.1 == 3).map(it => "{it.0}.wav")
  expect tab.texts(css(`[data-kind="error"]`)).reversed()
    == requests.filter(it => it.1 == 2).map(it => "The recording {it.0}.wav couldn't be made. ×")
}
