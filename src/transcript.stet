// An imported trace, on its way from the translator's entries to the lines that are printed.
import ./early_waits
import ./idle { Idle }
import ./parse { Parser }
import ./starting_files
import ./trace { CallId, Nanos, Trace }
import ./translator { Entry }

// Each call is here twice, at the same position in both lists. Its entry has the words to print.
// Its parsed form is what `run` would make of those words, with an id for each path, thread and
// process, which is what it takes to find the starting files and to mend the `wait`s. Parsing also
// refuses what `run` would. The words never change, and of the times only the parsed call's do.
pub type Transcript { entries: List<Entry>, recording: Trace, starting_lines: List<Text> = [] }

// A line of the trace, and the line of the log that a refusal of it would name.
pub data Line { text: Text, in_log: Int }

// A starting file comes from no one line. It was there as the log began, so it goes by the first.
const start_of_log = 1

pub fn Transcript.new(take entries: List<Entry>) -> Transcript {
  var parser = Parser()
  for entry in entries {
    parser.add_line_at(entry.line, written(entry, entry.start, entry.end))
  }

  Transcript { entries, recording: parser.finish() }
}

pub fn Transcript.uses_storage(self) -> Bool {
  for at, call in @recording.calls {
    if call.action is :fork(_) | :wait(_) | :exit { continue }
    if @entries[at].detail.hint is not :unlink_if_used { return true }
  }

  false
}

// Adds the starting files, and drops the calls that don't fit them.
pub fn Transcript.add_start(edit self) {
  start = starting_files.infer(@recording, @entries.map(entry => entry.detail))
  @starting_lines = start.lines
  drop_calls(edit @entries, start.dropped)
  drop_calls(edit @recording.calls, start.dropped)
}

fn drop_calls<T>(edit calls: List<T>, dropped: Set<CallId>) {
  var kept = 0
  for at in 0..calls.size {
    if dropped.has(u32(at)) { continue }
    if kept < at { calls.swap(kept, at) }
    kept += 1
  }

  calls.truncate(kept)
}

// This comes after `add_start`, since a call that's dropped mustn't take a thread's idle time.
pub fn Transcript.mend_waits(edit self, idles: [Idle]) {
  idle.start_waits_earlier(edit @recording, idles)
  early_waits.shorten(edit @recording)
}

pub fn Transcript.into_lines(take self) -> List<Line> {
  var lines = @starting_lines.map(text => Line { text, in_log: start_of_log })
  lines.reserve(@entries.size)
  for at, call in @recording.calls {
    lines.push(Line { text: written(@entries[at], call.start, call.end), in_log: call.line })
  }

  lines
}

fn written(entry: Entry, start: Nanos, end: Nanos) -> Text {
  "{seconds(start)} {seconds(end - start)} {entry.thread} {entry.words}"
}

// Only a total can outgrow an Int. Dividing an i128 is slow, and this runs twice for every call.
pub fn seconds(time: i128) -> Text {
  (whole, nanos) = if Int.of(time) is some(narrow) {
    (narrow / 1_000_000_000, narrow % 1_000_000_000)
  } else {
    (Int(time / 1_000_000_000), Int(time % 1_000_000_000))
  }

  "{whole}.{(nanos / 1000).zero_pad(6)}"
}
