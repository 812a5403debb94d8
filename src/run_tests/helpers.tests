// This folder tests `run` and `deps` through the real main, with a file for each subject. A test of
// how something is timed compares an `outline`. Only report.tests spells out whole reports.
import ../main { retrace }
import ../report { seconds }
import ../samples { parsed }

// A millisecond for each request, and another for each block.
pub const slow_device = "d,delay=1ms,rate=4096000,depth=2"
pub const deep_device = "d,delay=1ms,rate=4096000,depth=4"

pub const example: [u8] = embed "../../examples/pipeline.trace"

pub const advice = "A wait belongs where it returned, below the calls that it waited for"

// Runs the trace on one device, and returns what's particular to its report: any warning, any
// `Left out:` line, how the time splits up, and the chain's rows. Those have seconds, a line, what
// it waited for and the call. The rest of the report is checked here.
pub fn outline(input: Str, options: Str = "", device: Str = deep_device) -> Text {
  ended = retrace("run - --full -d {device} {options}", input)
  expect ended.exit_code == 0
  [overview, totals, chain] = ended.stdout.split_text("\n\n").list() else panic("no report")

  above = overview.lines()
  expect above.first() == recorded_line(input)
  expect above.last() == "Replayed: every result, and the final files, matched the original order."

  name = device.cut(',').0
  [_, total, _, compute, delay, transfer] = totals.lines()[1].words().list() else panic("no totals")
  expect totals.lines().map(row => row.words().list().join(" ")) == [
    "device seconds speedup compute delay transfer",
    "{name} {total} 1.00x {compute} {delay} {transfer}",
  ]

  heading = "The chain of calls that limits {name}:\nseconds\tline\twaited for\tcall\n"
  expect chain.starts_with(heading) and chain.ends_with("\n{total}\ttotal\n")

  var lines = (ended.stderr.lines() + above[1..above.size - 1]).map(line => "{line}")
  lines.push("compute {short(compute)}, delay {short(delay)}, transfer {short(transfer)}")
  for row in chain.trim_prefix(heading).lines() {
    cells = row.split('\t').list()
    lines.push("{short(cells[0])} | {cells[1..].join(" | ")}")
  }

  lines.join("\n")
}

fn recorded_line(input: Str) -> Text {
  recording = parsed(input)
  calls = recording.calls.size.with_noun("call", "calls")
  threads = recording.threads.size.with_noun("thread", "threads")
  start = recording.calls.map(call => call.start).min() else 0
  end = recording.calls.map(call => call.end).max() else 0
  "Recorded: {calls} by {threads}, in {seconds(end - start)} seconds."
}

fn short(time: Str) -> Text {
  expect time.cut('.').1?.size == 9
  time.without_trailing_zeros()
}
