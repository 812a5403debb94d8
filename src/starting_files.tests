import ./samples { untimed }

fn inferred(calls: Str) -> Start {
  recording = untimed(calls)
  infer(recording, recording.calls.map(_ => Detail {}))
}

fn start_of(calls: Str) -> Text { inferred(calls).lines.join("; ") }

test "the start is whatever the calls need, under the name that it had then" {
  (calls, start) = each(
    ("open /d/b r = 3; unlink /d.a; rmdir /c", "folder /c; file /d.a 0; file /d/b 0"),
    ("open /d/a wc = 3; mkdir /e", "folder /d"),
    ("mkdir /d; open /d/a wcx = 3; open /d/a r = 4", ""),
    ("rename /a /b; rename /b /d/c; open /d/c/x r = 3", "file /a/x 0; folder /d"),
    ("unlink /a; mkdir /a", "file /a 0"),
    ("rename /a /a", "file /a 0"),
    ("rename /a /c; rename /b /c; rmdir /c", "folder /a; folder /b"),
    ("mkdir /c; rename /b /c", "folder /b"),
  )
  expect start_of(calls) == start
}

test "a call that no start explains is refused" {
  calls = each(
    "mkdir /d; open /d/a r = 3",
    "mkdir /d; mkdir /d",
    "mkdir /d; unlink /d",
    "mkdir /d; open /d w = 3",
    "mkdir /d; rename /d /d/e",
    "open /d/a r = 3; rmdir /d",
    "open /d/a r = 3; rename /d/a /d",
    "open /a r = 3; open /a wcx = 4",
    "open /a r = 3; open /b r = 3",
    "open /a r = 3; write 3 1",
    "open /a w = 3; mkdir /a/b",
    "rename /a /b; unlink /a",
  )
  expect inferred(calls) fails BadLine { line: 2, .. }
}
