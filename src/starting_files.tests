import ./samples { untimed }

// The call on line `split` began before the call above it.
fn inferred(calls: Str, split: Int = 0) -> Start {
  recording = untimed(calls)
  infer(recording, recording.calls.map(call => Detail {
    lines: Lines { first: if call.line == split { split - 2 } else { call.line }, last: call.line },
  }))
}

fn start_of(calls: Str) -> Text { inferred(calls).lines.join("; ") }

test "the start is whatever the calls need, under the name that it had then" {
  (calls, start) = each(
    ("open /d/b r = 3; unlink /d.a; rmdir /c", "folder /c; file /d.a 0; file /d/b 0"),
    ("open /d/a wc = 3; mkdir /e", "folder /d"),
    ("mkdir /d; open /d/a wcx = 3; open /d/a r = 4", ""),
    ("rename /a /b; rename /b /d/c; open /d/c/x r = 3", "file /a/x 0; folder /d"),
    ("unlink /a; mkdir /a", "file /a 0"),
    ("rename /a /a", "file /a 0"),
    ("rename /a /c; rename /b /c; rmdir /c", "folder /a; folder /b"),
    ("mkdir /c; rename /b /c", "folder /b"),
  )
  expect start_of(calls) == start
}

test "a call that no start explains is refused" {
  calls = each(
    "mkdir /d; open /d/a r = 3",
    "mkdir /d; mkdir /d",
    "mkdir /d; unlink /d",
    "mkdir /d; open /d w = 3",
    "mkdir /d; rename /d /d/e",
    "open /d/a r = 3; rmdir /d",
    "open /d/a r = 3; rename /d/a /d",
    "open /a r = 3; open /a wcx = 4",
    "open /a r = 3; open /b r = 3",
    "open /a r = 3; write 3 1",
    "open /a w = 3; mkdir /a/b",
    "rename /a /b; unlink /a",
  )
  expect inferred(calls) fails BadLine { line: 2, .. }
}

test "a starting file is as small as its reads allow" {
  (calls, start) = each(
    ("open /a r = 3; read 3 10; read 3 5; read 3 0", "file /a 15"),
    ("open /a r = 3; seek 3 90 set; read 3 0; pread 3 2 7", "file /a 9"),
    ("open /a r = 3; fork 2; 2 read 3 4; dup 3 = 4; read 4 4", "file /a 8"),
    ("open /a rw = 3; pwrite 3 1 99; read 3 100", "file /a 0"),
    ("open /a rwc = 3; write 3 8; pread 3 8 0", ""),
    ("open /a rwc = 3; write 3 8; pread 3 9 0", "file /a 9"),
    ("open /a rwca = 3; write 3 80; pread 3 580 0; write 3 20; pread 3 600 0", "file /a 500"),
    ("open /a rw = 3; read 3 5; ftruncate 3 50; read 3 45", "file /a 5"),
    ("open /a r = 3; rename /a /b; unlink /b; read 3 7", "file /a 7"),
  )
  expect start_of(calls) == start
}

test "a read of bytes that its file can't have had is refused" {
  first = each("open /a rwct = 3", "open /a rwt = 3", "open /a rwcx = 3")
  expect inferred("{first}; write 3 8; pread 3 9 0; write 3 8") fails BadLine { line: 3, .. }
}

test "a race can explain such a read" {
  calls = each(
    "read 3 9; 1/2 pwrite 3 9 0",
    "1/2 ftruncate 3 0; read 3 9",
    "seek 3 0 set; 1/2 write 3 1; read 3 9",
  )
  expect inferred("open /a rwct = 3; {calls}") fails BadLine { .. }
  expect inferred("open /a rwct = 3; {calls}", split: 3).lines.is_empty()
}

test "a file that would pass the largest size is refused" {
  (mode, verb) = each(("r", "read"), ("w", "write"), ("wa", "write"))
  calls = "open /a {mode} = 3; {verb} 3 {trace.max_bytes}; {verb} 3 1"
  expect inferred(calls) fails BadLine { line: 3, .. }
}
