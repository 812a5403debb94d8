import random
import ./disk { Work }
import ./samples { Shape, untimed }

// Fails unless each call returns what its line says.
fn check(lines: Str) {
  _ = run(untimed(lines), (_, _) => {})
}

test "reads, writes and seeks move the position, and pread and pwrite don't" {
  check("""
    file /f 10; open /f rw = 3; read 3 4 = 4; pread 3 9 8 = 2; pwrite 3 2 20 = 2; seek 3 0 cur = 4;
    write 3 3 = 3; seek 3 -1 cur = 6; seek 3 -2 end = 20; read 3 9 = 2; read 3 9 = 0;
    seek 3 -1 set = EINVAL; seek 3 9223372036854775807 cur = EINVAL; seek 3 0 cur = 22
    """)
}

test "an append lands at the end, unless it's empty" {
  check("""
    file /f 10; open /f wa = 3; write 3 0 = 0; seek 3 0 cur = 0; write 3 5 = 5; seek 3 0 cur = 15;
    pwrite 3 5 0 = 5; seek 3 0 cur = 15; fstat 3 = 20
    """)
}

test "dup and fork share a position, and threads share descriptors" {
  check("""
    file /f 10; open /f r = 3; dup 3 = 4; dup 4 = 4; fork 2; close 3; read 4 3; 2 read 3 3; 2 exit;
    2 read 3 1 = EBADF; 1/9 read 4 9 = 4; read 3 1 = EBADF; open /g wc = 3; dup 3 = 4; fstat 4 = 0
    """)
}

test "a descriptor only allows what it was opened for" {
  check("file /f 1; open /f r = 3; write 3 1 = EBADF; ftruncate 3 0 = EINVAL")
  check("file /f 1; open /f w = 3; read 3 1 = EBADF")
}

test "a file is closed by the last of its descriptors" {
  steps = run(untimed("open /f wc = 3; fork 2; close 3; 2 exit"), (_, _) => {}).steps
  expect steps[2].operation == :close([]) and steps[3].operation == :close([0])
}

test "a trace that contradicts itself is refused" {
  last = each(
    "read 3 99 = 99",
    "stat /f = ENOENT",
    "stat /g",
    "open /f r",
    "open /f r = ENOENT",
    "open /f r = 3",
    "dup 3 = 4294967296",
    "2 fork 1",
  )
  expect check("file /f 10; open /f r = 3; {last}") fails BadLine { line: 3, .. }
}

test "any one wrong result is refused with its line" (seed: Int) {
  set_time_limit(120s)
  recording = each(Shape.all).draw(seed, 40)
  var rng = random.new(seed)
  for at, call in recording.calls {
    wrong: Answer? = match rng.below(3) {
      0 => none
      1 => :error(Errno.all[rng.below(Errno.all.size)])
      else => :value(if call.recorded is some(:value(value)) { value + 1 } else { 0 })
    }

    if wrong == call.recorded { continue }

    // A success may leave out its result, and it's the trace that chooses a new descriptor.
    would_do_for_success = if call.action is :open(_, _) | :dup(_) {
      wrong is some(:value(_))
    } else {
      wrong is none
    }

    if call.recorded is some(:value(_)) and would_do_for_success { continue }

    var changed = copy recording
    changed.calls[at].recorded = wrong
    refused_line = {
      _ = run(changed, (_, _) => {})
      0
    } catch BadLine(bad) {
      bad.line
    }

    expect refused_line == call.line
  }
}

test "what existed can't clash" {
  check("file /a/f 1; folder /a; folder /")
  last = each("file /a/f 1", "folder /a/f", "file /a 1", "file /a/f/g 1", "file / 1")
  expect check("file /a/f 1; {last}") fails BadLine { line: 2, .. }
}

test "any calls can be run" (seed: Int, length: u8) {
  recording = each(Shape.all).draw(seed, length)
  expect run(recording, (_, _) => {}).steps.size == recording.calls.size
}

test "each call asks the device for just what its kind costs" (seed: Int) {
  set_time_limit(120s)
  recording = each(Shape.all).draw(seed, 150)
  first_block = Work { requests: 1, bytes: 4096, start: 0, end: 4096 }
  var machine = Machine(recording)
  for id, call in recording.calls {
    (_, answer) = machine.call(u32(id), call, recording)
    work = machine.system.effects.work
    match (call.action, answer) {
      (:open(_, _) | :named(_), _) | (:ftruncate(_, _), :value(_)) => expect work == first_block
      (:fsync(_), :value(_)) => expect work == Work { syncs: true }
      (:write(_, _, _), :value(count)) => expect work.bytes == count and not work.syncs
      // A hole is free.
      (:read(_, _, _), :value(count)) => expect work.bytes <= count and not work.syncs
      else => expect work == Work {}
    }
  }
}
