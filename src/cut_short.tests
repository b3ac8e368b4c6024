// Scenes in which a signal or an error ends the run.
import unix
import server/scenarios { HostProcess, main_host, write_file }
import ./expected { not_alike, was_flagged }
import ./fake_proc { Process }
import ./habits { healthy, one_stuck, steady }
import ./scene { Ending, Output, Run, quick }

fn one_idle(pid: Int, window: Int) -> Process { steady([30, 30, 0, 30, 30, 30], pid, window) }

// The program mustn't wait for the end of the window.
fn stop_by(kind: unix.SignalKind, tool: HostProcess) {
  tool.signal(kind)
  expect tool.wait_for_exit(100ms) is not none
}

fn garble(path: Str) { write_file("/proc/{path}", "?\n") }

const garbled_io = "odd-worker: /proc/105/io isn't in the form that Linux gives it\n"

with scenarios

test "a signal ends the run with its summary" {
  kind: unix.SignalKind = each(:int, :term)
  ending = Run { ..quick, windows: 3 }.play_then(one_stuck, tool => stop_by(kind, tool)).ending
  expect ending.exit_code == 1 and ending.summary.starts_with("After 3 windows")
}

test "a hang-up keeps what was found" {
  expect Run { windows: 7 }.play_then(one_idle, tool => stop_by(:hup, tool)).ending
    == not_alike(7, was_flagged(103, 3))
}

test "a garbled file keeps what was found" {
  expect Run { windows: 6 }.play_then(one_idle, _ => garble("105/io")).ending
    == Ending { ..not_alike(6, was_flagged(103, 2)), exit_code: 2, stderr: garbled_io }
}

test "an error in the first window has no summary" {
  expect Run { windows: 0 }.play_then(one_idle, _ => garble("105/io"))
    == Output { news: "", ending: Ending { exit_code: 2, summary: "", stderr: garbled_io } }
}

type Mishap = signal(unix.SignalKind) | garbled(Text) | unreadable(Text)

fn Mishap.befall(self, tool: HostProcess) {
  match self {
    :signal(kind) => stop_by(kind, tool)
    :garbled(path) => garble(path)
    :unreadable(path) => main_host().edit_disk(disk => { disk.denied = ["/proc/{path}"] })
  }
}

// The harm: hours of watching are lost to the way in which the run ended.
test "however a run is cut short, its summary is that of its whole windows" {
  mishap: Mishap = each(
    :signal(each(:int, :term, :hup)),
    :garbled(each("uptime", "100/stat", "101/stat", "103/io", "106/task/106/status")),
    :unreadable("uptime"),
  )
  run = Run { ..quick, windows: each(1, 3, 4) }
  loader: fn(Int, Int) -> Process = if each(false, true) { one_stuck } else { healthy }
  undisturbed = run.play(loader)
  Output { news, ending } = run.play_then(loader, tool => mishap.befall(tool))

  expect ending.summary.starts_with("After {run.windows} window")
  expect news == undisturbed.news and ending.summary == undisturbed.ending.summary
  match mishap {
    :signal(_) => expect ending.exit_code == undisturbed.ending.exit_code and ending.stderr == ""
    :garbled(path) | :unreadable(path) =>
      expect ending.exit_code == 2 and ending.stderr.contains("/proc/{path}")
  }
}
