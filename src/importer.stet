// Makes a trace from a log, and checks that `run` would accept it.
import ./folders { Folders }
import ./original
import ./parse { Parser }
import ./starting_files
import ./strace_log
import ./trace { BadLine, Nanos, Trace }
import ./translator { Entry, Lost }

pub data Imported { lines: List<Text>, warning: Text? }

pub data NothingUnder {}

pub fn convert(log: [u8], folders: Folders) -> Imported {
  // Nothing is returned but the very lines that have passed the check.
  claim if succeeds {
    last check(checked, _) returned _ and checked == result.lines
  }

  log_lines = log.lines()
  {
    draft = translator.translate(log_lines, folders)
    if draft.entries.is_empty() and draft.lost is none { fail NothingUnder {} }
    (lines, numbers) = arrange(take draft.entries)
    check(lines, numbers)
    Imported { lines, warning: draft.lost.map(lost => warning(log_lines, lost)) }
  } catch BadLine(bad) {
    fail BadLine { ..bad, problem: "{bad.problem}{beginning(log_lines, bad.line)}" }
  }
}

fn warning(log_lines: [[u8]], lost: Lost) -> Text {
  count = lost.count.with_noun("map, read or write is", "maps, reads or writes are")
  first = "line {lost.first}{beginning(log_lines, lost.first)}"
  reason = "A mapped file can't be followed, nor can a descriptor whose open isn't in the log"
  "{count} left out, the first on {first}. {reason}"
}

// A split call's arguments are on its other line.
fn beginning(log_lines: [[u8]], line: Int) -> Text {
  first = strace_log.first_half_of(log_lines, line) else return ""
  " (the call began on line {first})"
}

// Returns the trace's lines, and for each its line in the log.
fn arrange(take entries: List<Entry>) -> (List<Text>, List<Int>) {
  var parser = Parser()
  for entry in entries { parser.add_line_at(entry.line, written(entry)) }
  recording = parser.finish()
  start = starting_files.infer(recording, entries.map(entry => entry.detail))

  var lines = copy start.lines, numbers = start.lines.map(_ => 1)
  for id, entry in entries {
    if start.contradicted.has(u32(id)) { continue }
    lines.push(written(entry))
    numbers.push(entry.line)
  }

  (lines, numbers)
}

fn written(entry: Entry) -> Text {
  "{seconds(entry.start)} {seconds(entry.end - entry.start)} {entry.thread} {entry.words}"
}

fn seconds(time: Nanos) -> Text {
  "{time / 1_000_000_000}.{(time % 1_000_000_000 / 1000).zero_pad(6)}"
}

// Reads the lines and makes their calls, with the code that `run` uses.
fn check(lines: [Text], numbers: [Int]) {
  var parser = Parser()
  for at, line in lines { parser.add_line_at(numbers[at], line) }
  recording = parser.finish()
  _ = original.run(recording, (_, _) => {})
}
