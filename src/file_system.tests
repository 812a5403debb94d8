import ./samples { parsed }
import ./trace { Answer }

// A file system with the file /a/f of 10 bytes, the file /g and the empty folder /e.
type Bench { system: FileSystem, paths: List<FilePath>, next_call: CallId = 0 }

const existing = "file /a/f 10\nfile /g 0\nfolder /e\n"
const f = 0

fn Bench.new(more: Str = "") -> Bench {
  recording = parsed("{existing}{more}")
  var system = FileSystem()
  for item in recording.existing {
    system.add_existing(-item.line, recording.paths[item.path].names, item.size)
  }

  Bench { system, paths: recording.paths }
}

fn Bench.run(edit self, operation: Operation) -> Outcome {
  @next_call += 1
  @system.apply(@next_call - 1, operation, @paths)
}

test "calls on names answer as Linux does, and one that fails changes nothing" {
  (call, answer) = each(
    ("stat /a/f", "10"),
    ("stat /a/x", "ENOENT"),
    ("stat /g/x", "ENOTDIR"),
    ("list /", "3"),
    ("list /g", "ENOTDIR"),
    ("mkdir /", "EEXIST"),
    ("mkdir /x/y", "ENOENT"),
    ("rmdir /e", "0"),
    ("rmdir /a", "ENOTEMPTY"),
    ("rmdir /g", "ENOTDIR"),
    ("rmdir /", "EBUSY"),
    ("unlink /e", "EISDIR"),
    ("unlink /", "EISDIR"),
    ("rename /a /a", "0"),
    ("rename /a /e", "0"),
    ("rename /e /a", "ENOTEMPTY"),
    ("rename /a /a/b", "EINVAL"),
    ("rename /a/f /a", "ENOTEMPTY"),
    ("rename /g /e", "EISDIR"),
    ("rename /e /g", "ENOTDIR"),
    ("rename / /x/y", "ENOENT"),
    ("rename / /g/y", "ENOTDIR"),
    ("rename / /a/y", "EBUSY"),
    ("rename / /", "EBUSY"),
    ("rename /x/y /", "ENOENT"),
    ("rename /g/y /", "ENOTDIR"),
    ("rename /x /", "EBUSY"),
    ("open /g wcx", "EEXIST"),
    ("open /x r", "ENOENT"),
    ("open /e w", "EISDIR"),
    ("stat /e/", "0"),
    ("stat /g/", "ENOTDIR"),
    ("unlink /g/", "ENOTDIR"),
    ("rename /e/ /x/", "0"),
    ("rename /g /x/", "ENOTDIR"),
    ("rename /a/f /a/", "ENOTEMPTY"),
    ("open /g/ r", "ENOTDIR"),
    ("open /x/ wc", "EISDIR"),
  )
  var bench = Bench("0 0 1 {call}")
  before = bench.system.snapshot()
  outcome = bench.run(match parsed("{existing}0 0 1 {call}").calls[0].action {
    :open(path, mode) => :open(path, mode)
    :named(action) => :named(action)
    else => panic("every case has a path")
  })

  expect "{outcome.answer}" == answer
  expect outcome.answer is :value(_) or bench.system.snapshot() == before
}

test "an open file outlives its name" {
  var bench = Bench()
  _ = bench.run(:open(f, Mode { reads: true }))
  before = bench.run(:read(0, Range { start: 4, end: 99 }))
  expect before.answer == :value(6)

  _ = bench.run(:named(:unlink(f)))
  expect bench.run(:read(0, Range { start: 4, end: 99 })) == before
  _ = bench.run(:close([0]))
  expect bench.system.disk.contents.first_run_from(0) is none
  expect bench.run(:measure(0)).answer == :error(:bad_descriptor)
}

test "a snapshot shows a write that leaves the size alone" {
  var bench = Bench()
  before = bench.system.snapshot()
  _ = bench.run(:open(f, Mode { writes: true }))
  expect bench.system.snapshot() == before
  _ = bench.run(:write(0, Range { start: 3, end: 4 }))
  expect bench.system.snapshot() != before
}

test "a snapshot shows a file's name and its folder" {
  // Each move keeps the file's place in the order of the snapshot.
  var bench = Bench("0 0 1 stat {each("/a/x", "/e/f")}")
  before = bench.system.snapshot()
  expect bench.run(:named(:rename(f, 3))).answer == :value(0)
  expect bench.system.snapshot() != before
}

test "a file can grow to the largest size, and no further" {
  var bench = Bench()
  _ = bench.run(:open(f, Mode { writes: true, truncates: true }))
  expect bench.run(:append(0, trace.max_bytes)).answer == :value(trace.max_bytes)
  expect bench.run(:append(0, 1)).answer == :error(:too_large)
}
