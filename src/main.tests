// These tests run the real main on a simulated machine.
import server/scenarios { CommandResult, run_command }

fn with_tool(scene: fn()) { scenarios.run(main, autostart: false, scene) }

test "a bad trace exits with 1, and one that can't be read with 2" with scenarios {
  with_tool(() => {
    expect run_command("run -", input: "\n0 0 1 close x")
      == CommandResult { exit_code: 1, stderr: "retrace: line 2: expected a file descriptor\n" }
    expect run_command("run x")
      == CommandResult { exit_code: 2, stderr: "retrace: \"x\": no such file or folder\n" }
  })
}

// A millisecond for each request, and another for each block.
const slow_device = "d,delay=1ms,rate=4096000,depth=2"

const two_reads = """
  file /f 8192
  0 1 1 open /f r = 3
  1 1 1 read 3 4096
  5 1 1 read 3 4096
  """

test "a run worked out by hand" with scenarios {
  stdout = """
    Recorded: 3 calls by 1 thread, in 6.000000000 seconds.
    Replayed: every result, and the final files, matched the original order.

    device      seconds  speedup      compute        delay     transfer
    d       3.006000000    1.00x  3.000000000  0.003000000  0.003000000

    The chain of calls that limits d:
        seconds  calls  lines  waited for  call
    0.002000000      1  2      nothing     open /f
    3.004000000      2  3-4    thread      read /f
    3.006000000      3  total

    """
  with_tool(() => {
    expect run_command("run - -d {slow_device}", input: two_reads) == CommandResult { stdout }
  })
}

test "without their thread, two reads overlap" with scenarios {
  chain = """
    seconds\tline\twaited for\tcall
    0.002000000\t2\tnothing\topen /f
    0.002000000\t3\thandle\tread /f
    0.001000000\t4\tchannel\tread /f
    0.005000000\ttotal

    """
  with_tool(() => {
    arguments = "run - -d {slow_device} --ignore-threads --full"
    expect run_command(arguments, input: two_reads).stdout.ends_with(chain)
  })
}

test "deps lists each line with those that it depends on" with scenarios {
  with_tool(() => {
    expect run_command("deps -", input: "{two_reads}\n6 1 1 unlink /f")
      == CommandResult { stdout: "3 after 2 handle\n4 after 2 handle\n5 after 2 path\n" }
  })
}

test "an empty trace takes no time" with scenarios {
  with_tool(() => {
    expect run_command("run -", input: "").stdout.ends_with("0.000000000      0  total\n")
  })
}

test "a bad device, and a trace that's too large or too slow, are refused" with scenarios {
  huge = ["a", "b", "c", "d"].map(name => "file /{name} {1 << 60}\n")
  (target, input, exit_code, message) = each(
    ("ssd,depth=0", "", 2, "--device: the depth has to be a number above 0"),
    ("ssd", huge.join(""), 1, "the files don't fit on the simulated disk of 2^62 bytes"),
    (
      "ssd,rate=1",
      "{huge[0]}0 0 1 open /a r = 3\n0 0 1 read 3 {1 << 60}",
      1,
      "a replay would take more than 292 years",
    ),
  )
  with_tool(() => {
    expect run_command("run - -d {target}", input: input)
      == CommandResult { exit_code, stderr: "retrace: {message}\n" }
  })
}

const example: [u8] = embed "../examples/pipeline.trace"

test "a damaged trace is timed, or else refused with its line" (position: u16, new_byte: u8?)
    with scenarios {
  set_time_limit(120s)
  var damaged = copy example
  at = Int(position) % damaged.size
  if new_byte is some(byte) { damaged[at] = byte } else { damaged.truncate(at) }
  with_tool(() => {
    scenarios.write_file("trace", damaged)
    ended = run_command("run trace")
    if ended.exit_code == 0 {
      expect ended.stdout.ends_with("total\n") and ended.stderr == ""
    } else {
      expect ended.exit_code == 1 and ended.stdout == ""
      expect ended.stderr.starts_with("retrace: line ")
    }
  })
}
