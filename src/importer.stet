// Makes a trace from a log, and checks that `run` would accept it.
import ./device
import ./early_waits
import ./folders { Folders }
import ./original
import ./parse { Parser }
import ./replay
import ./schedule
import ./strace_log
import ./trace { BadLine, Trace }
import ./transcript { Line, Transcript, seconds }
import ./translator { Draft, Tally }
import ./workload { Workload }

pub data Imported { lines: List<Line>, warnings: List<Text> }

pub data NothingUnder {}

pub fn convert(log: [u8], folders: Folders) -> Imported {
  // Nothing is returned but the very lines that have passed the check.
  claim if succeeds { last check(checked) returned _ and checked == result.lines }

  log_lines = log.lines()
  {
    Draft { entries, idles, lost, one_sided } = translator.translate(log_lines, folders)
    var arranged = Transcript(entries)
    if lost.count == 0 and not arranged.uses_storage() { fail NothingUnder {} }
    arranged.add_start()
    arranged.mend_waits(idles)

    lines = arranged.into_lines()
    check(lines)
    Imported { lines, warnings: warnings(log_lines, lost, one_sided) }
  } catch BadLine(bad) {
    fail BadLine { ..bad, problem: "{bad.problem}{beginning(log_lines, bad.line)}" }
  }
}

fn warnings(log_lines: [[u8]], lost: Tally, one_sided: Tally) -> List<Text> {
  of_lost = warning(
    log_lines,
    lost,
    one: "map, read or write is",
    many: "maps, reads or writes are",
    fate: "left out",
    reason: "A mapped file can't be followed, nor can a descriptor whose open isn't in the log, "
      + "or io_submit",
  )
  of_copies = warning(
    log_lines,
    one_sided,
    one: "copy is",
    many: "copies are",
    fate: "only kept on one side, for {seconds(one_sided.duration)} seconds",
    reason: "The log can't say how much of that the other side took, so the gain may be wrong",
  )
  [of_lost, of_copies].filter_map(text => text)
}

fn warning(log_lines: [[u8]], tally: Tally, one: Str, many: Str, fate: Str, reason: Str) -> Text? {
  first = try tally.first
  calls = "{tally.count} {if tally.count == 1 { one } else { many }}"
  "{calls} {fate}, the first on line {first}{beginning(log_lines, first)}. {reason}"
}

// A split call's arguments are on its other line.
fn beginning(log_lines: [[u8]], line: Int) -> Text {
  first = strace_log.first_half_of(log_lines, line) else return ""
  " (the call began on line {first})"
}

// Reads the lines and makes their calls, with the code that `run` uses.
fn check(lines: [Line]) {
  claim if succeeds {
    original.run returned _ and last early_waits.lines returned early and early.is_empty()
  }

  var parser = Parser()
  for line in lines { parser.add_line_at(line.in_log, line.text) }
  recording = parser.finish()
  _ = original.run(recording, (_, _) => {})
  if early_waits.lines(recording).first() is some(line) {
    fail BadLine { line, problem: "this wait returned after a later call of what it waited for" }
  }

  if is_vast(recording) { replay_on_presets(recording) }
}

// Only with petabytes or a century could a replay outgrow the simulated disk or its clock.
fn is_vast(recording: Trace) -> Bool {
  var bytes = recording.existing.sum(item => i128(item.size else 0))
  for call in recording.calls {
    if call.action is :read(_, count, _) | :write(_, count, _) { bytes += count }
  }

  bytes > 1 << 50 or recording.calls.any(call => call.end > 1 << 62)
}

fn replay_on_presets(take recording: Trace) {
  Workload { timed, script } = Workload(recording)
  plan = schedule.with_threads(timed.recording, timed.steps, timed.graph)
  for preset in device.presets { _ = replay.run(script, plan, preset) }
}
