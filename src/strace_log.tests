fn events(log: Str) -> List<Text> {
  var found = List<Text>()
  each_event(log.bytes.lines(), (thread, event) => found.push(match event {
    :began(call) => "{thread} began {summary(call)}"
    :returned(call) => "{thread} returned {summary(call)}"
    :ended(line, _) => "{thread} ended on {line}"
    :superseded(other) => "{thread} superseded by {other}"
  }))

  found
}

fn summary(call: Syscall) -> Text {
  value = if call.outcome is :succeeded(text) { text.utf8_lossy() } else { "?" }
  "{call.name.utf8_lossy()} {call.lines.first}-{call.lines.last} = {value}"
}

test "a split call is whole where it begins and where it returns" {
  log = """
    10    1.000000 vfork( <unfinished ...>
    11    1.000100 close(3</a>)      = 0 <0.000010>
    11    1.000200 --- SIGTERM \{si_signo=SIGTERM} ---
    11    1.000300 +++ killed by SIGTERM +++
    10    1.000400 <... vfork resumed>) = 11 <0.000400>
    10    1.000500 read(0</a>,  <{each("unfinished", "detached")} ...>
    """
  expect events(log) == [
    "10 began vfork 1-5 = 11",
    "11 began close 2-2 = 0",
    "11 returned close 2-2 = 0",
    "11 ended on 4",
    "10 returned vfork 1-5 = 11",
    "10 began read 6-6 = ?",
  ]
}

test "a second thread's execve returns in the first" {
  log = """
    10 1.0 pause( <unfinished ...>
    11 2.0 execve("/bin/true", [], NULL <{each("unfinished", "pid changed to 10")} ...>
    10 3.0 +++ superseded by execve in pid 11 +++
    10 4.0 <... execve resumed>) = 0 <2.0>
    """
  expect events(log)[2..] == ["10 superseded by 11", "10 returned execve 2-4 = 0"]
}

test "the first malformed line is refused" {
  second = each(
    "",
    "2.0 close(3</a>) = 0 <0.1>",
    "11 close(3</a>) = 0 <0.1>",
    "11 12:00:02.000000 close(3</a>) = 0 <0.1>",
    "11 2.0 close(3</a>) = 0",
    "11 2.0 +++ exited",
    "11 2.0 hello",
    "11 2.0 <... close resumed>) = 0 <0.1>",
    "10 2.0 <... close resumed>) = 0 <0.1>",
    "10 2.0 close(3</a>) = 0 <0.1>",
  )
  log = "10 1.0 vfork( <unfinished ...>\n{second}\n10 3.0 <... vfork resumed>) = 11\nbad"
  expect events(log) fails BadLine { line: 2, .. }
}
