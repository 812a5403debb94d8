// Makes a trace from a log, and checks that `run` would accept it.
import ./device
import ./early_waits
import ./folders { Folders }
import ./idle
import ./original
import ./parse { Parser }
import ./replay
import ./schedule
import ./starting_files
import ./strace_log
import ./trace { BadLine, Nanos, Trace }
import ./translator { Draft, Entry, Lost, OneSided }
import ./workload { Workload }

pub data Imported { lines: List<Text>, warnings: List<Text> }

pub data NothingUnder {}

pub fn convert(log: [u8], folders: Folders) -> Imported {
  // Nothing is returned but the very lines that have passed the check.
  claim if succeeds {
    last check(checked, _) returned _ and checked == result.lines
  }

  log_lines = log.lines()
  {
    draft = translator.translate(log_lines, folders)
    (lines, numbers) = arrange(draft)
    check(lines, numbers)
    var warnings = List<Text>()
    if draft.lost is some(lost) { warnings.push(lost_warning(log_lines, lost)) }
    if draft.one_sided is some(copies) { warnings.push(copies_warning(log_lines, copies)) }
    Imported { lines, warnings }
  } catch BadLine(bad) {
    fail BadLine { ..bad, problem: "{bad.problem}{beginning(log_lines, bad.line)}" }
  }
}

fn lost_warning(log_lines: [[u8]], lost: Lost) -> Text {
  calls = if lost.count == 1 { "map, read or write is" } else { "maps, reads or writes are" }
  first = "line {lost.first}{beginning(log_lines, lost.first)}"
  reason = "A mapped file can't be followed, nor can a descriptor whose open isn't in the log"
  "{lost.count} {calls} left out, the first on {first}. {reason}, or io_submit"
}

fn copies_warning(log_lines: [[u8]], copies: OneSided) -> Text {
  calls = if copies.count == 1 { "copy is" } else { "copies are" }
  micros = copies.duration / 1000
  time = "{micros / 1_000_000}.{Int(micros % 1_000_000).zero_pad(6)} seconds"
  first = "line {copies.first}{beginning(log_lines, copies.first)}"
  reason = "The log can't say how much of that the other side took, so the gain may be wrong"
  "{copies.count} {calls} only kept on one side, for {time}, the first on {first}. {reason}"
}

// A split call's arguments are on its other line.
fn beginning(log_lines: [[u8]], line: Int) -> Text {
  first = strace_log.first_half_of(log_lines, line) else return ""
  " (the call began on line {first})"
}

// Returns the trace's lines, and for each its line in the log.
fn arrange(draft: Draft) -> (List<Text>, List<Int>) {
  var parser = Parser()
  for entry in draft.entries {
    parser.add_line_at(entry.line, written(entry, entry.start, entry.end))
  }

  var recording = parser.finish()
  if draft.lost is none and not uses_storage(recording, draft) { fail NothingUnder {} }

  start = starting_files.infer(recording, draft.entries.map(entry => entry.detail))
  kept = List.filled_by(draft.entries.size, id => u32(id)).filter(id => not start.dropped.has(id))
  recording.calls = kept.map(id => recording.calls[id])
  idle.start_waits_earlier(edit recording, draft.idles)
  early_waits.shorten(edit recording)

  var lines = copy start.lines, numbers = start.lines.map(_ => 1)
  for at, call in recording.calls {
    lines.push(written(draft.entries[kept[at]], call.start, call.end))
    numbers.push(call.line)
  }

  (lines, numbers)
}

fn uses_storage(recording: Trace, draft: Draft) -> Bool {
  for at, call in recording.calls {
    if call.action is :fork(_) | :wait(_) | :exit { continue }
    if draft.entries[at].detail.hint is not :unlink_if_used { return true }
  }

  false
}

fn written(entry: Entry, start: Nanos, end: Nanos) -> Text {
  "{seconds(start)} {seconds(end - start)} {entry.thread} {entry.words}"
}

fn seconds(time: Nanos) -> Text {
  "{time / 1_000_000_000}.{(time % 1_000_000_000 / 1000).zero_pad(6)}"
}

// Reads the lines and makes their calls, with the code that `run` uses.
fn check(lines: [Text], numbers: [Int]) {
  claim if succeeds {
    original.run returned _ and last early_waits.lines returned early and early.is_empty()
  }

  var parser = Parser()
  for at, line in lines { parser.add_line_at(numbers[at], line) }
  recording = parser.finish()
  _ = original.run(recording, (_, _) => {})
  if early_waits.lines(recording).first() is some(line) {
    fail BadLine { line, problem: "this wait returned after a later call of what it waited for" }
  }

  if is_vast(recording) { replay_on_presets(recording) }
}

// Only with petabytes or a century could a replay outgrow the simulated disk or its clock.
fn is_vast(recording: Trace) -> Bool {
  var bytes = recording.existing.sum(item => i128(item.size else 0))
  for call in recording.calls {
    if call.action is :read(_, count, _) | :write(_, count, _) { bytes += count }
  }

  bytes > 1 << 50 or recording.calls.any(call => call.end > 1 << 62)
}

fn replay_on_presets(take recording: Trace) {
  Workload { timed, script } = Workload(recording)
  plan = schedule.with_threads(timed.recording, timed.steps, timed.graph)
  for preset in device.presets { _ = replay.run(script, plan, preset) }
}
