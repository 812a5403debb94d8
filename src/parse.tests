import random
import ./report
import ./samples { parsed, untimed }
import ./trace { Awaited, BadLine, Thread }

test "a trace has what existed, and then its calls" {
  trace = parsed("# Comment\nfile /a/b 9\nfolder /c\n\n1.5 0.25 7/8 pread 3 10 20 = 4\n")
  expect trace.existing
    == [Existing { line: 2, path: 0, size: 9 }, Existing { line: 3, path: 1, size: none }]
  expect trace.threads == [Thread { process: 7, number: 8 }]
  expect trace.calls == [
    Call {
      line: 5,
      start: 1_500_000_000,
      end: 1_750_000_000,
      thread: 0,
      action: :read(3, 10, 20),
      recorded: :value(4),
    },
  ]
}

test "two spellings of a path have the same names, and print safely" {
  paths = parsed("0 0 1 rename /a%20b/c%1b //%61%20b/c%1B/\n0 0 1 stat /").paths
  expect not paths[0].ends_in_slash and paths[0].text == "/a%20b/c%1B"
  expect paths[1] == FilePath { ..paths[0], ends_in_slash: true }
  expect paths[2] == FilePath { names: [], text: "/", ends_in_slash: false }
}

test "an exit ends all of its process's threads, even if each of them shows it" {
  calls =
    untimed("2 stat /; 2/3 stat /; 2/3 exit; 2 exit; wait 2; 2 stat /; 2/3 exit; wait 2").calls
  expect calls.map(call => call.thread) == [0, 1, 1, 0, 2, 3, 4, 2]
  expect calls[4].action == :wait(:process(0)) and calls[7].action == :wait(:process(3))
}

test "only another process's number names all of its threads" {
  (wait, awaited) = each(
    ("wait 2", Awaited.process(0)),
    ("wait 2/2", Awaited.process(0)),
    ("wait 2/3", Awaited.thread(0)),
    ("2/3 wait 2", Awaited.thread(1)),
    ("2 exit; 2/3 wait 2", Awaited.thread(1)),  // That's still the latest thread with the number.
    ("2 exit; 2/3 stat /; wait 2", Awaited.process(2)),
  )
  expect untimed("2/3 stat /; 2 stat /; {wait}").calls.last()?.action == :wait(awaited)
}

test "a malformed line is refused with its number" {
  line = each(
    "0 0 1 mmap 3",
    "0 0 1 read 3",
    "0 0 1 read 3 -1",
    "0 0 1 read 3 1152921504606846977",
    "0 0 1 read 3 1 2",
    "0 0 1 read 3 1 = EIO",
    "0 0 1 seek 3 1 up",
    "0 0 1 stat a",
    "0 0 1 stat /a/../b",
    "0 0 1 stat /a%2Fb",
    "0 0 x exit",
    "9223372036 1 1 exit",
    "file /late 1",
  )
  expect parsed("0 0 1 stat /\n{line}") fails BadLine { line: 2, .. }
}

test "a trace is refused just if it's more than 0.1 seconds out of order" (seed: Int) {
  // The times go up unevenly, and often tie or lie within a nanosecond of the limit.
  var rng = random.new(seed), starts = List<Int>(), ends = List<Int>(), text = ""
  for at in 0..12 {
    starts.push(50_000_000 * (at / 3 + rng.below(4)) + rng.below(2))
    duration = 50_000_000 * rng.below(2) + rng.below(2)
    ends.push(starts[at] + duration)
    text.add("{report.seconds(starts[at])} {report.seconds(duration)} {rng.below(3)} stat /\n")
    if starts.all(start => start - ends[at] <= 100_000_000) {
      expect parsed(text).calls.size == at + 1
      continue
    }

    latest = starts.find_where(start => starts.all(other => other <= start)) else panic("one is")
    problem = "this call ended more than 0.1 seconds before the one on line {latest + 1} began"
    refusal = BadLine { line: at + 1, problem }
    expect parsed("{text}0 0 1 stat /") fails BadLine(bad) and bad == refusal
    return
  }
}
