// Makes a trace from a log, and checks that `run` would accept it.
import ./device
import ./early_waits
import ./folders { Folders }
import ./idle
import ./original
import ./parse { Parser }
import ./replay
import ./schedule
import ./starting_files
import ./strace_log
import ./trace { BadLine, Nanos, Trace }
import ./translator { Draft, Entry, Tally }
import ./workload { Workload }

pub data Imported { lines: List<Text>, warnings: List<Text> }

pub data NothingUnder {}

pub fn convert(log: [u8], folders: Folders) -> Imported {
  // Nothing is returned but the very lines that have passed the check.
  claim if succeeds {
    last check(checked, _) returned _ and checked == result.lines
  }

  log_lines = log.lines()
  {
    draft = translator.translate(log_lines, folders)
    (lines, numbers) = arrange(draft)
    check(lines, numbers)
    Imported { lines, warnings: warnings(log_lines, draft) }
  } catch BadLine(bad) {
    fail BadLine { ..bad, problem: "{bad.problem}{beginning(log_lines, bad.line)}" }
  }
}

fn warnings(log_lines: [[u8]], draft: Draft) -> List<Text> {
  lost = warning(
    log_lines,
    draft.lost,
    one: "map, read or write is",
    many: "maps, reads or writes are",
    fate: "left out",
    reason: "A mapped file can't be followed, nor can a descriptor whose open isn't in the log, "
      + "or io_submit",
  )
  copies = warning(
    log_lines,
    draft.one_sided,
    one: "copy is",
    many: "copies are",
    fate: "only kept on one side, for {seconds(draft.one_sided.duration)} seconds",
    reason: "The log can't say how much of that the other side took, so the gain may be wrong",
  )
  [lost, copies].filter_map(text => text)
}

fn warning(log_lines: [[u8]], tally: Tally, one: Str, many: Str, fate: Str, reason: Str) -> Text? {
  first = try tally.first
  calls = "{tally.count} {if tally.count == 1 { one } else { many }}"
  "{calls} {fate}, the first on line {first}{beginning(log_lines, first)}. {reason}"
}

// A split call's arguments are on its other line.
fn beginning(log_lines: [[u8]], line: Int) -> Text {
  first = strace_log.first_half_of(log_lines, line) else return ""
  " (the call began on line {first})"
}

// Returns the trace's lines, and for each its line in the log.
fn arrange(draft: Draft) -> (List<Text>, List<Int>) {
  var parser = Parser()
  for entry in draft.entries {
    parser.add_line_at(entry.line, written(entry, entry.start, entry.end))
  }

  var recording = parser.finish()
  if draft.lost.count == 0 and not uses_storage(recording, draft) { fail NothingUnder {} }

  start = starting_files.infer(recording, draft.entries.map(entry => entry.detail))
  kept = List.filled_by(draft.entries.size, id => u32(id)).filter(id => not start.dropped.has(id))
  recording.calls = kept.map(id => recording.calls[id])
  idle.start_waits_earlier(edit recording, draft.idles)
  early_waits.shorten(edit recording)

  var lines = copy start.lines, numbers = start.lines.map(_ => 1)
  for at, call in recording.calls {
    lines.push(written(draft.entries[kept[at]], call.start, call.end))
    numbers.push(call.line)
  }

  (lines, numbers)
}

fn uses_storage(recording: Trace, draft: Draft) -> Bool {
  for at, call in recording.calls {
    if call.action is :fork(_) | :wait(_) | :exit { continue }
    if draft.entries[at].detail.hint is not :unlink_if_used { return true }
  }

  false
}

fn written(entry: Entry, start: Nanos, end: Nanos) -> Text {
  "{seconds(start)} {seconds(end - start)} {entry.thread} {entry.words}"
}

// Only a total can outgrow an Int. Dividing an i128 is slow, and this runs twice for every call.
fn seconds(time: i128) -> Text {
  (whole, nanos) = if Int.of(time) is some(narrow) {
    (narrow / 1_000_000_000, narrow % 1_000_000_000)
  } else {
    (Int(time / 1_000_000_000), Int(time % 1_000_000_000))
  }

  "{whole}.{(nanos / 1000).zero_pad(6)}"
}

// Reads the lines and makes their calls, with the code that `run` uses.
fn check(lines: [Text], numbers: [Int]) {
  claim if succeeds {
    original.run returned _ and last early_waits.lines returned early and early.is_empty()
  }

  var parser = Parser()
  for at, line in lines { parser.add_line_at(numbers[at], line) }
  recording = parser.finish()
  _ = original.run(recording, (_, _) => {})
  if early_waits.lines(recording).first() is some(line) {
    fail BadLine { line, problem: "this wait returned after a later call of what it waited for" }
  }

  if is_vast(recording) { replay_on_presets(recording) }
}

// Only with petabytes or a century could a replay outgrow the simulated disk or its clock.
fn is_vast(recording: Trace) -> Bool {
  var bytes = recording.existing.sum(item => i128(item.size else 0))
  for call in recording.calls {
    if call.action is :read(_, count, _) | :write(_, count, _) { bytes += count }
  }

  bytes > 1 << 50 or recording.calls.any(call => call.end > 1 << 62)
}

fn replay_on_presets(take recording: Trace) {
  Workload { timed, script } = Workload(recording)
  plan = schedule.with_threads(timed.recording, timed.steps, timed.graph)
  for preset in device.presets { _ = replay.run(script, plan, preset) }
}
