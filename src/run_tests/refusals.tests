// The traces that are refused.
import server/scenarios { CommandResult }
import ../main { retrace }
import ./helpers { deep_device, example }

with scenarios

test "a trace with a wrong result is refused with its line" {
  input = "file /in 100\n0 0 1 open /in r = 3\n1 0 1 read 3 4096 = 4096\n"
  problem = "the trace says that this call returned 4096, but after the lines above it returns 100"
  expect retrace("run -", input)
    == CommandResult { exit_code: 1, stderr: "retrace: line 3: {problem}\n" }
}

test "a trace that's out of order is refused" {
  command = each("run - -d {deep_device} --full", "run - --ignore-threads", "deps -")
  input = """
    file /log 0
    0 0 1 open /log wa = 3
    1 0 1 write 3 4096
    100 0 1 write 3 4096
    0 0 2 open /log wa = 3
    1 0 2 write 3 4096
    100 0 2 write 3 4096
    """
  stderr = "retrace: line 5: this call ended more than 0.1 seconds before the one on line 4 began\n"
  expect retrace(command, input) == CommandResult { exit_code: 1, stderr }
}

test "a trace that's too large or too slow is refused" {
  huge = ["a", "b", "c", "d"].map(name => "file /{name} {1 << 60}\n")
  (target, input, message) = each(
    ("ssd", huge.join(""), "the files don't fit on the simulated disk of 2^62 bytes"),
    (
      "ssd,rate=1",
      "{huge[0]}0 0 1 open /a r = 3\n0 0 1 read 3 {1 << 60}",
      "a replay would take more than 292 years",
    ),
  )
  expect retrace("run - -d {target}", input)
    == CommandResult { exit_code: 1, stderr: "retrace: {message}\n" }
}

test "a damaged trace is timed, or else refused with its line" (position: u16, new_byte: u8?) {
  set_time_limit(120s)
  var damaged = copy example
  at = Int(position) % damaged.size
  if new_byte is some(byte) { damaged[at] = byte } else { damaged.truncate(at) }
  ended = retrace("run trace", files: [("trace", damaged)])
  if ended.exit_code == 0 {
    expect ended.stdout.ends_with("total\n") and ended.stderr == ""
  } else {
    expect ended.exit_code == 1 and ended.stdout == ""
    expect ended.stderr.starts_with("retrace: line ")
  }
}
