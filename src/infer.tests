import random
import ./footprints
import ./graph { Edge }
import ./samples { Shape, untimed }

fn Graph.pairs(self) -> List<Edge> {
  var pairs = List<Edge>()
  @each_pair(edge => pairs.push(edge))
  pairs
}

// Returns the calls that the last one depends on. The first call is 0.
fn last_waits_for(lines: Str) -> List<Int> {
  found = analyze(untimed(lines)).graph
  found.pairs()
    .filter(edge => edge.call == found.call_count - 1)
    .map(edge => Int(edge.before))
    .sorted()
}

test "a read waits for the last writer of each of its bytes" {
  writes = "open /f rwc = 3; write 3 10; write 3 10; write 3 10; pwrite 3 10 0"
  expect last_waits_for("{writes}; pread 3 15 5") == [0, 2, 4]
  expect last_waits_for("{writes}; pread 3 10 10") == [0, 2]
}

test "a write waits for the reads that it would spoil" {
  reads = "file /f 30; open /f rw = 3; pread 3 20 0; pread 3 20 10; pread 3 5 25"
  expect last_waits_for("{reads}; pwrite 3 10 15") == [0, 1, 2]
}

test "writes to different parts of a growing file are independent, in either order" {
  expect last_waits_for("open /f wc = 3; write 3 10; write 3 10") == [0]
  backward = "open /f rwc = 3; pwrite 3 10 90; pwrite 3 10 0"
  expect last_waits_for(backward) == [0]
  expect last_waits_for("{backward}; pread 3 10 0") == [0, 2]
}

test "a size is waited for, and kept until it has been seen" {
  sparse = "open /f rwc = 3; pwrite 3 10 90"
  expect last_waits_for("{sparse}; pread 3 10 0") == [0, 1]
  expect last_waits_for("{sparse}; pwrite 3 10 90; fstat 3") == [0, 1]
  expect last_waits_for("{sparse}; fstat 3; pwrite 3 1 500") == [0, 2]
  expect last_waits_for("{sparse}; fstat 3; pwrite 3 1 50") == [0]
  expect last_waits_for("file /f 99; open /f rw = 3; read 3 9; read 3 9; ftruncate 3 9") == [0, 2]
}

test "a hole where a truncated write was waits for the file to grow again" {
  regrown = "open /f rwc = 3; write 3 30; ftruncate 3 10; pwrite 3 1 50"
  expect last_waits_for("{regrown}; pread 3 20 0") == [0, 1, 2, 3]
}

test "an append that finds the file full waits for it to fill" {
  expect last_waits_for("open /f wca = 3; ftruncate 3 {1 << 60}; write 3 1 = EFBIG") == [0, 1]
}

test "appends keep their order, and a sync waits for the file's changes" {
  expect last_waits_for("open /f wca = 3; 2 open /f wa = 3; write 3 1; 2 write 3 1") == [1, 2]
  expect last_waits_for("open /f rwc = 3; write 3 1; write 3 1; read 3 1; fsync 3") == [0, 1, 2]
}

test "bytes are followed through a rename of the file or its folder" {
  written = "folder /d; open /d/f wc = 3; write 3 10"
  expect last_waits_for("{written}; rename /d/f /g; open /g r = 4; read 4 5") == [1, 3]
  expect last_waits_for("{written}; rename /d /e; open /e/f r = 4; read 4 5") == [1, 3]
  expect last_waits_for("{written}; rename /d /e; open /e/f r = 4") == [0, 2]
  expect last_waits_for("{written}; rename /d /e") == [0]
}

test "a reused name or descriptor doesn't tie two files together" {
  written = "open /f wc = 3; write 3 10; close 3"
  expect last_waits_for("{written}; open /g wc = 3") == []
  expect last_waits_for("{written}; unlink /f; open /f wc = 3") == [3]
  expect last_waits_for("{written}; unlink /f; open /f wc = 3; write 3 10") == [4]
}

test "every call on a descriptor comes between its open and its last close" {
  call = each("seek 3 0 set", "dup 3 = 3", "write 3 1 = EBADF", "ftruncate 3 0 = EINVAL")
  expect last_waits_for("open /f rc = 3; {call}") == [0]
  expect last_waits_for("open /f rc = 3; {call}; close 3") == [0, 1]
}

test "a name stays missing until those who saw that are done" {
  expect last_waits_for("stat /f = ENOENT; list /; mkdir /g; mkdir /f") == [0, 1]
  expect last_waits_for("mkdir /f; mkdir /g; list /; list /") == [0, 1]
}

test "many polls followed by many writes make a graph of linear size" {
  found =
    analyze(untimed("open /f wc = 3{"; fstat 3".repeat(300)}{"; write 3 1".repeat(300)}")).graph
  expect found.edges.size + found.joins.size < 5 * found.call_count
}

test "a file that's read in small pieces and in large ones makes a graph of linear size" {
  reads = "{"; read 3 1".repeat(300)}{"; pread 3 300 0".repeat(300)}"
  found = analyze(untimed("file /f 300; open /f rw = 3{reads}; ftruncate 3 0")).graph
  expect found.edges.size + found.joins.size < 5 * found.call_count
}

// Returns where each transfer lies in a file of that size, and whether it's a write.
fn random_transfers(seed: Int, count: Int, size: Int, share_of_writes: F64) -> List<(Range, Bool)> {
  var rng = random.new(seed)
  List.filled_by(count, _ => {
    start = rng.below(size)
    end = start + 1 + rng.below(max((size - start) >> rng.below(6), 1))
    (Range { start, end }, rng.chance(share_of_writes))
  })
}

// Call 0 opens the file, and the last call empties it.
fn graph_of(transfers: [(Range, Bool)], size: Int) -> Graph {
  lines = transfers.map(((range, writes)) => {
    "{if writes { "pwrite" } else { "pread" }} 3 {range.size()} {range.start}"
  })

  analyze(untimed("file /f {size}; open /f rw = 3; {lines.join("; ")}; ftruncate 3 0")).graph
}

test "however reads overlap, n calls make a graph of about n log n entries" (seed: Int) {
  set_time_limit(120s)
  size = 1 << 20
  found = graph_of(random_transfers(seed, 1024, size, each(0.0, 0.003)), size)
  expect found.edges.size + found.joins.size < 3 * 1024 * 10
}

test "a change waits for just the calls that have read its bytes since they changed" (seed: Int) {
  set_time_limit(120s)
  size = 200
  transfers = random_transfers(seed, 150, size, each(0.02, 0.2))
  pairs = graph_of(transfers, size).pairs()

  // For each byte, its last writer and then its readers since.
  var users = List.filled(size, List<Int>())
  for at, (range, writes) in transfers + [(Range { start: 0, end: size }, true)] {
    call = at + 1
    if writes {
      found = pairs.filter(edge => edge.call == call and edge.before > 0)
      expect Set.of(found.map(edge => Int(edge.before)))
        == Set.of(users[range.start..range.end].flat_map(calls => calls))
    }

    for edit calls in users[range.start..range.end] {
      if writes { calls.clear() }
      calls.push(call)
    }
  }
}

test "a read only waits for its open and for changes, and never for a read" (seed: Int) {
  analysis = analyze(each(Shape.all).draw(seed, 100))
  steps = analysis.original.steps
  for edge in analysis.graph.pairs() {
    expect edge.before < edge.call
    if steps[edge.call].operation is :read(_, _) {
      expect steps[edge.before].operation is :open(_, _)
        | :write(_, _)
        | :append(_, _)
        | :resize(_, _)
    }
  }
}

test "calls that only share a folder, a file or a number stay independent" (seed: Int) {
  set_time_limit(120s)
  recording = each(Shape.all).draw(seed, 150)
  analysis = analyze(recording)
  marks = footprints.footprints(recording, analysis.original.steps)
  for edge in analysis.graph.pairs() {
    expect marks[edge.call].has_reason_to_follow(marks[edge.before])
  }
}

// No result would show it if a sync were made too soon.
test "a sync waits for every earlier change to its file" (seed: Int) {
  set_time_limit(120s)
  recording = each(Shape.all).draw(seed, 150)
  analysis = analyze(recording)
  marks = footprints.footprints(recording, analysis.original.steps)
  waits = Set.of(analysis.graph.pairs().map(edge => (Int(edge.before), Int(edge.call))))
  for call, mark in marks {
    if not mark.syncs { continue }
    for earlier in marks[..call] {
      if mark.syncs_change_by(earlier) { expect waits.has((earlier.call, call)) }
    }
  }
}

fn expect_same_results(recording: Trace, first_run: Original, order: [Int]) {
  var system = original.starting_files(recording)
  for call in order {
    step = first_run.steps[call]
    expect system.apply(u32(call), step.operation, recording.paths) == step.outcome
  }

  expect system.snapshot() == first_run.final_files
}

// This swaps every pair of calls that the graph leaves unordered.
test "each call can run straight after what it depends on, ahead of all the rest" (seed: Int) {
  set_time_limit(120s)
  recording = each(Shape.all).draw(seed, 30)
  analysis = analyze(recording)
  pairs = analysis.graph.pairs()
  calls = List.filled_by(recording.calls.size, call => call)
  for hurried in calls {
    var is_needed = calls.map(call => call == hurried)
    for edge in reverse pairs {
      if is_needed[edge.call] { is_needed[edge.before] = true }
    }

    expect_same_results(recording, analysis.original, calls.sorted_by(call => not is_needed[call]))
  }
}

test "a random order that the graph allows gives the same results and files" (seed: Int) {
  set_time_limit(120s)
  recording = each(Shape.all).draw(seed, 150)
  analysis = analyze(recording)
  var rng = random.new(seed)
  var times = recording.calls.map(_ => rng.below(1 << rng.below(20)))
  for edge in analysis.graph.pairs() {
    times[edge.call] = max(times[edge.call], times[edge.before] + 1 + rng.below(1 << rng.below(20)))
  }

  calls = List.filled_by(recording.calls.size, call => call)
  expect_same_results(recording, analysis.original, calls.sorted_by(call => times[call]))
}
