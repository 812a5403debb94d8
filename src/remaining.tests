import ./samples { untimed }

// Returns the lines that the last remaining call depends on.
fn last_waits_for(lines: Str) -> List<Int> {
  (analysis, rest) = analyze(untimed(lines), [9])
  var found = List<Int>()
  analysis.graph.each_pair(edge => {
    if edge.call == rest.ids.size - 1 { found.push(rest.recording.calls[edge.before].line) }
  })

  found.sorted()
}

test "nothing depends on a left-out look, or on what that waited for" {
  expect last_waits_for("mkdir /a; 9 list /; 2 mkdir /b") == []
  expect last_waits_for("open /f wc = 3; write 3 1; 9 stat /f; write 3 1") == [1]
}

test "a left-out change hides no dependency" {
  overwritten = "open /f rwc = 3; write 3 1; 9 open /f w = 3; 9 write 3 1"
  expect last_waits_for("{overwritten}; pread 3 1 0") == [1, 2]
}

test "a close is the last though a left-out process still has the descriptor" {
  last = each("close 3", "dup 4 = 3", "exit")
  shared = "file /f 9; open /f r = 3; fork 9; 9 read 3 1; read 3 1; open /f r = 4"
  expect last_waits_for("{shared}; {last}; 9 exit").has(5)
}
