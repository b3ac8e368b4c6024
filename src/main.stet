// odd-worker: the command line, and the loop that samples, compares and prints.
import cli
import io
import sockets
import time
import unix
import ./detector { Detector }
import ./group { Group, leavers_between }
import ./hold { Hold, HoldCount }
import ./looks
import ./news { News }
import ./rules { LookCount, Rules, Several, Window }
import ./sample { Samples, readings_between }
import ./summary { Summary }

// Compares workers that should be identical, and picks out those that behave differently.
// Exits with 0 if none did, 1 if some did, 2 for an error, and 3 if they're too few or too uneven.
data Options {
  pids: List<Pid>,         // the workers
  parents: List<Pid>,      // watch this process's children, as they come and go
  name: Text?,             // watch only processes with this name
  window: Window = 2s,     // the length of each window
  windows: WindowCount?,   // stop after this many windows, and not only at Ctrl-C
  persist: Several = 5,    // flag a worker once it has differed for this many windows in a row
  hold: HoldCount = 0,     // keep each flag up for this many more windows
  min_peers: Several = 4,  // compare a worker only if it has this many peers
  warm_up: WarmUp = 30s,   // leave out workers younger than this
  looks: LookCount = 20,   // look at where the workers wait this often in a window (0 for never)
}
  where not pids.is_empty() or not parents.is_empty() or name is not none,
    "say which workers to watch, by their process IDs, --parent or --name"

Options is cli.Cli {
  pids as "PID", parents as "--parent PID", name as "--name NAME"
}

type Pid = Int where it > 0, "has to be above 0"
type WindowCount = Int where it > 0, "has to be above 0"
type WarmUp = Duration where it >= 0s, "can't be negative"

fn Options.rules(self) -> Rules {
  Rules {
    window: @window,
    looks: @looks,
    warm_up: @warm_up,
    min_peers: @min_peers,
    persist: @persist,
  }
}

fn announce(items: [Text]) {
  if items.is_empty() { return }
  now = time.format(Clock.now())
  to_the_second = now.cut('.').0
  io.write_stdout(items.map(item => "{to_the_second}Z {item}").join(""))
}

const hidden_reads = "odd-worker: can't see the reads of some workers, so those aren't compared. "
  + "Run it as the workers' user, or as root."

// Runs until the windows are used up, the workers have ended, or the task is canceled.
fn watch(group: Group, options: Options, edit summary: Summary) {
  // The workers are judged by the rules that the user asked for.
  claim before Detector.new(rules) {
    rules.window == options.window
      and rules.looks == options.looks
      and rules.warm_up == options.warm_up
      and rules.min_peers == options.min_peers
      and rules.persist == options.persist
  }

  claim before Hold.new(windows, rules) { windows == options.hold and rules == options.rules() }

  claim before looks.take_during(window, count, _) {
    window == options.window and count == options.looks
  }

  // One detector sees every window, and one hold sees all that it finds. Each window's findings go
  // from there into the summary and the news.
  claim Detector.new.calls.size <= 1 and Hold.new.calls.size <= 1
  claim before Detector.observe(_, readings) {
    last readings_between returned taken and identical(taken, readings)
  }

  claim before Hold.apply(_, findings, readings) {
    (last Detector.observe returned found and found == findings)
      and last readings_between returned taken
      and identical(taken, readings)
  }

  claim before Summary.add(_, findings, _) { last Hold.apply returned found and found == findings }
  claim before News.next(_, findings, _, _) { last Hold.apply returned found and found == findings }

  claim Detector.observe.calls.size == readings_between.calls.size
  claim Hold.apply.calls.size == Detector.observe.calls.size
  claim Summary.add.calls.size == Detector.observe.calls.size
  claim News.next.calls.size == Detector.observe.calls.size
  claim not Summary.add called or not summary.is_empty()

  var detector = Detector.new(options.rules()), news = News.new(options.rules())
  var hold = Hold.new(options.hold, options.rules())
  var starts = group.sample(unix.Process.pid()), windows = 0, has_warned = false

  // Each wait is a whole window. Catching up after a pause would make short, noisy ones.
  while options.windows != windows and not group.is_over() {
    tallies = looks.take_during(options.window, options.looks, starts.keys()) else break
    ends = group.sample(unix.Process.pid())
    leavers = leavers_between(starts, ends)
    if not has_warned and ends.any((_, end) => end.hides_reads()) {
      io.print_error(hidden_reads)
      has_warned = true
    }

    readings = readings_between(starts, ends, tallies)
    findings = hold.apply(detector.observe(readings), readings)
    names = Map.of_pairs(ends.map((id, end) => (id, end.stat.name)))
    summary.add(findings, names)
    announce(news.next(findings, names, leavers))
    starts = ends
    windows += 1
  }
}

fn print_summary(summary: Summary) { io.write_stdout("\n{summary.text()}") }

fn run(options: Options) -> u8 {
  // Once a window is in the summary, no failure skips the summary.
  claim after Summary.add returned _ { Summary.text called }

  claim before Summary.new(rules) { rules == options.rules() }

  group = Group.find(options.pids, options.parents, options.name)
  var summary = Summary.new(options.rules())

  // A signal is the usual way to end a run, so it gets the summary and the verdict's exit code.
  _ = sockets.until_signal([:int, :term, :hup], 5s, () => {
    watch(group, options, edit summary) catch io.Error { reason: :canceled, .. } {}
  }) catch e {
    // `e` is the failure to report, even if the summary can't be written either.
    if not summary.is_empty() {
      print_summary(summary) catch _ {}
    }

    fail e
  }

  print_summary(summary)
  match summary.verdict() {
    :alike => 0
    :different => 1
    :uneven | :unknown => 3
  }
}

fn main() -> u8 {
  // It changes no file, and starts or signals no process.
  claim never uses files except [files.read]
  claim never uses programs

  options = cli.read<Options>("odd-worker") catch e { return cli.report(e) }
  run(options) catch e { io.report(2, "odd-worker: {e}") }
}
