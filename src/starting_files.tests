import random
import ./original
import ./samples { Shape, untimed }
import ./trace { Existing }

// The call on line `split` began before the call above it.
fn inferred(calls: Str, split: Int = 0) -> Start {
  recording = untimed(calls)
  infer(recording, recording.calls.map(call => Detail {
    lines: Lines { first: if call.line == split { split - 2 } else { call.line }, last: call.line },
  }))
}

fn start_of(calls: Str) -> Text { inferred(calls).lines.join("; ") }

test "the start is whatever the calls need, under the name that it had then" {
  (calls, start) = each(
    ("open /d/b r = 3; unlink /d.a; rmdir /c", "folder /c; file /d.a 0; file /d/b 0"),
    ("open /d/a wc = 3; mkdir /e", "folder /d"),
    ("mkdir /d; open /d/a wcx = 3; open /d/a r = 4", ""),
    ("rename /a /b; rename /b /d/c; open /d/c/x r = 3", "file /a/x 0; folder /d"),
    ("unlink /a; mkdir /a", "file /a 0"),
    ("rename /a /a", "file /a 0"),
    ("rename /a /c; rename /b /c; rmdir /c", "folder /a; folder /b"),
    ("mkdir /c; rename /b /c", "folder /b"),
  )
  expect start_of(calls) == start
}

test "a call that no start explains is refused" {
  calls = each(
    "mkdir /d; open /d/a r = 3",
    "mkdir /d; mkdir /d",
    "mkdir /d; unlink /d",
    "mkdir /d; open /d w = 3",
    "mkdir /d; rename /d /d/e",
    "open /d/a r = 3; rmdir /d",
    "open /d/a r = 3; rename /d/a /d",
    "open /a r = 3; open /a wcx = 4",
    "open /a r = 3; open /b r = 3",
    "open /a r = 3; write 3 1",
    "open /a w = 3; mkdir /a/b",
    "rename /a /b; unlink /a",
  )
  expect inferred(calls) fails BadLine { line: 2, .. }
}

test "a starting file is as small as its reads allow" {
  (calls, start) = each(
    ("open /a r = 3; read 3 10; read 3 5; read 3 0", "file /a 15"),
    ("open /a r = 3; seek 3 90 set; read 3 0; pread 3 2 7", "file /a 9"),
    ("open /a r = 3; fork 2; 2 read 3 4; dup 3 = 4; read 4 4", "file /a 8"),
    ("open /a rw = 3; pwrite 3 1 99; read 3 100", "file /a 99"),
    ("open /a rwc = 3; write 3 8; pread 3 8 0", ""),
    ("open /a rwc = 3; write 3 8; pread 3 9 0", "file /a 9"),
    ("open /a rwca = 3; write 3 80; pread 3 580 0; write 3 20; pread 3 600 0", "file /a 500"),
    ("open /a rw = 3; read 3 5; ftruncate 3 50; read 3 45", "file /a 50"),
    ("open /a rwca = 3; write 3 80; ftruncate 3 1000; pread 3 1000 0", "file /a 920"),
    ("open /a rwca = 3; write 3 80; ftruncate 3 1000; pread 3 1000 0; read 3 900", "file /a 20"),
    ("open /a r = 3; rename /a /b; unlink /b; read 3 7", "file /a 7"),
  )
  expect start_of(calls) == start
}

test "a file that's read after it's extended existed, unless a call shows that it didn't" {
  (above, start) = each(
    ("stat /b = ENOENT", "file /a 9"),
    ("rename /a /d/b = ENOENT", "file /a 9"),  // The missing folder explains that.
    ("stat /a = ENOENT", ""),
    ("stat /a/b/c = ENOENT", ""),
    ("mkdir /a/b = ENOENT", ""),
    ("rename /a /b = ENOENT", ""),
    ("rename /b /a/b = ENOENT", ""),
    ("unlink /a", "file /a 0"),
  )
  found = inferred("{above}; open /a rwc = 3; ftruncate 3 9; read 3 9")
  expect found.lines.join("; ") == start and found.dropped.is_empty()
}

test "a read of bytes that its file can't have had is refused" {
  first = each("open /a rwct = 3", "open /a rwt = 3", "open /a rwcx = 3")
  expect inferred("{first}; write 3 8; pread 3 9 0; write 3 8") fails BadLine { line: 3, .. }
}

test "a race can explain such a read" {
  calls = each(
    "read 3 9; 1/2 pwrite 3 9 0",
    "1/2 ftruncate 3 0; read 3 9",
    "seek 3 0 set; 1/2 write 3 1; read 3 9",
  )
  expect inferred("open /a rwct = 3; {calls}") fails BadLine { .. }
  expect inferred("open /a rwct = 3; {calls}", split: 3).lines.is_empty()
}

test "a file that would pass the largest size is refused" {
  (mode, verb) = each(("r", "read"), ("w", "write"), ("wa", "write"))
  calls = "open /a {mode} = 3; {verb} 3 {trace.max_bytes}; {verb} 3 1"
  expect inferred(calls) fails BadLine { line: 3, .. }
}

test "a look adds to the start, unless other calls contradict it" {
  (calls, start, dropped) = each(
    ("stat /a; open /a wc = 3", "file /a 0", ""),
    ("open /a wc = 3; stat /a", "", ""),
    ("stat /b; rename /a /b", "file /a 0; file /b 0", ""),
    ("list /b; rename /a /b", "folder /a; folder /b", ""),
    ("mkdir /d = EEXIST; open /a wcx = EEXIST", "file /a 0; folder /d", ""),
    ("stat /d/e/a = ENOENT; mkdir /d/e = ENOENT", "", ""),
    ("stat /d/a = ENOENT; stat /d", "folder /d", ""),
    ("rename /a /d/a = ENOENT; stat /a", "file /a 0", ""),
    ("mkdir /d = EEXIST; mkdir /d", "", "1"),
    ("stat /d/a; mkdir /d", "", "1"),
    ("stat /d/a; rmdir /d", "folder /d", "1"),
    ("stat /a = ENOENT; open /a r = 3", "file /a 0", "1"),
    ("stat /a = ENOENT; stat /a; open /a wc = 3", "", "2"),
    ("list /a; stat /a/b; stat /a/b = ENOENT; unlink /a", "file /a 0", "1 2 3"),
    ("stat /a; unlink /a; stat /a", "file /a 0", "3"),
    ("rename /a /b = EEXIST; rename /a /b = ENOENT; rename /a /b", "file /a 0", "1 2"),
  )
  found = inferred(calls)
  expect found.lines.join("; ") == start
  expect found.dropped.keys().sorted().map(id => "{id + 1}").join(" ") == dropped
}

// Leaves what `import` would keep.
fn drawn(shape: Shape, seed: Int, length: Int) -> Trace {
  var recording = shape.draw(seed, length)
  recording.calls.retain(call => match (call.action, call.recorded) {
    (:seek(_, _, _), some(:value(_))) => true
    (:named(:rename(from, to)), some(:error(:missing))) =>
      not recording.paths[from].names.is_empty() and not recording.paths[to].names.is_empty()
    (_, some(:error(errno))) => errno is :missing | :exists
    else => true
  })

  for edit call in recording.calls {
    some(:value(value)) = call.recorded else continue
    match call.action {
      :read(number, _, offset) => call.action = :read(number, value, offset)
      :seek(number, _, _) => call.action = :seek(number, value, :set)
      :fstat(_) | :named(:stat(_) | :list(_)) => call.recorded = none
      else => {}
    }
  }

  recording
}

fn details_of(recording: Trace) -> List<Detail> {
  recording.calls.map(call => Detail { lines: Lines { first: call.line, last: call.line } })
}

fn with_start(recording: Trace, lines: [Text]) -> Trace {
  existing = lines.map(line => {
    words = line.words().list()
    path = recording.paths.find_where(known => known.text == words[1]) else panic("no such path")
    Existing { line: 1, path: u32(path), size: words.get(2).map(size => size.to_int() else 0) }
  })

  Trace { ..recording, existing }
}

test "a true trace loses no call, and each read gets its bytes" (seed: Int, length: u8) {
  set_time_limit(120s)
  recording = drawn(each(Shape.all), seed, length)
  start = infer(recording, details_of(recording))
  expect start.dropped.is_empty()
  _ = original.run(with_start(recording, start.lines), (_, _) => {})
}

// Returns how many bytes each call moves on the disk. A hole has none.
fn bytes_on_disk(recording: Trace) -> List<Int> {
  var system = original.starting_files(recording), moved = List<Int>()
  for id, step in original.run(recording, (_, _) => {}).steps {
    _ = system.apply(u32(id), step.operation, recording.paths)
    moved.push(system.effects.work.bytes)
  }

  moved
}

test "no pread gets a hole where the real file had data" (seed: Int, length: u8) {
  set_time_limit(120s)
  var recording = drawn(each(Shape.all), seed, length)
  for edit call in recording.calls {
    // It makes no difference to an open that succeeded, but hides that the file was there.
    if call.recorded is some(:value(_)) and edit call.action is :open(_, mode) and mode.writes {
      mode.creates = true
    }
  }

  real = bytes_on_disk(recording)
  replayed = bytes_on_disk(with_start(recording, infer(recording, details_of(recording)).lines))
  for id, call in recording.calls {
    if call.action is :read(_, _, some(_)) { expect replayed[id] >= real[id] }
  }
}

// A plain model of one small file. It has a descriptor that appends, and one that doesn't.
type SmallFile {
  is_data: List<Bool>,
  position: Int = 0,
  follows_append: Bool = false,
  holes_read: Int = 0,
}

type Use = read | pread | append | pwrite | seek | ftruncate

data SmallCall { use: Use, count: Int, offset: Int }

// Returns how many bytes it moved.
fn SmallFile.call(edit self, call: SmallCall) -> Int {
  SmallCall { use, count, offset } = call
  match use {
    :read | :pread => {
      from = if use is :read { @position } else { offset }
      got = copy @is_data[min(from, @is_data.size)..].first_items(count)
      if use is :read { @position += got.size }

      // What lies past an append wasn't in the starting file, however large that was.
      if use is :pread or not @follows_append { @holes_read += got.count(is_data => not is_data) }
      return got.size
    }
    :append => {
      @is_data.grow_by(count, true)
      @position = @is_data.size
      @follows_append = true
    }
    :pwrite => {
      @is_data.grow_to(offset + count, false)
      for at in offset..offset + count { @is_data[at] = true }
    }
    :seek => {
      @position = offset
      @follows_append = false
    }
    :ftruncate => {
      @is_data.grow_to(offset, false)
      @is_data.truncate(offset)
    }
  }

  count
}

// Returns none if a read gets less than it did.
fn holes_from(start: Int, calls: [SmallCall]) -> Int? {
  var file = SmallFile { is_data: List.filled(start, true) }
  for call in calls {
    if file.call(call) < call.count { return none }
  }

  file.holes_read
}

test "a starting file is the smallest that leaves its reads the fewest holes" (seed: Int) {
  set_time_limit(120s)
  var rng = random.new(seed)
  for _ in 0..50 {
    var real = SmallFile { is_data: List.filled(rng.below(12), true) }, calls = List<SmallCall>()
    for _ in 0..rng.below(10) {
      call = SmallCall {
        use: Use.all[rng.below(6)],
        count: 1 + rng.below(8),
        offset: rng.below(16),
      }

      calls.push(SmallCall { ..call, count: real.call(call) })
    }

    best = List
        .filled_by(30, start => start)
        .filter_map(start => holes_from(start, calls).map(holes => (holes, start)))
        .min()
      else panic("the real start fits")
    lines = calls.map(call => match call.use {
      :read => "; read 3 {call.count}"
      :pread => "; pread 4 {call.count} {call.offset}"
      :append => "; write 3 {call.count}"
      :pwrite => "; pwrite 4 {call.count} {call.offset}"
      :seek => "; seek 3 {call.offset} set"
      :ftruncate => "; ftruncate 4 {call.offset}"
    })

    logged = "open /a rwca = 3; open /a rw = 4{lines.join("")}"
    expect (logged, start_of(logged)) == (logged, if best.1 > 0 { "file /a {best.1}" } else { "" })
  }
}

test "with calls missing, what's kept still fits its start, and needs all of it" (
  seed: Int,
  length: u8,
) {
  set_time_limit(120s)
  var recording = drawn(:one_fork, seed, length), rng = random.new(seed)
  recording.calls.retain(call => call.action is not :named(_) or rng.chance(0.85))
  start = infer(recording, details_of(recording)) catch BadLine(_) { return }
  var kept = Trace { ..recording, calls: [] }
  for id, call in recording.calls {
    if not start.dropped.has(u32(id)) { kept.calls.push(call) }
  }

  moved = bytes_on_disk(with_start(kept, start.lines)).sum()
  for needed in start.lines {
    // Without it, a call has another result, or a read gets a hole.
    rest = start.lines.filter(line => line != needed)
    moved_without = bytes_on_disk(with_start(kept, rest)).sum() catch BadLine(_) { continue }
    expect moved_without < moved
  }
}
