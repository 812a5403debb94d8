// `--without`. remaining.tests tries it on random traces.
import server/scenarios { CommandResult }
import ../main { retrace }
import ./helpers { advice, outline }

with scenarios

const polled = """
  file /out 0
  0 0.001 1 open /out w = 3
  0.5 0.001 9 stat /out = 0
  9.5 0.001 9 stat /out = 0
  10.001 1 1 write 3 4096
  11.001 0 1 exit
  18.5 0.001 9 stat /out = 4096
  """

test "a left-out monitor's look hides no computing" {
  expect outline(polled, "--without 9") == """
    Left out: 3 calls.
    compute 10, delay 0.002, transfer 0.002
    0.002 | 2 | nothing | open /out
    10.002 | 5 | thread | write /out
    10.004 | total
    """
}

test "a left-out look holds nobody up, and is no thread's launch" {
  input = """
    folder /d
    0 0.001 1 stat /d
    0 0.001 2 stat /d
    5.001 0.001 1 mkdir /d/a
    6 0.001 9 list /d = 1
    7.001 0.001 2 mkdir /d/b
    8 0.001 8 list /d = 2
    10.002 0.001 3 stat /d
    """
  expect outline(input, "--without 9 --without 8") == """
    Left out: 2 calls.
    compute 10, delay 0.003, transfer 0.004
    0.002 | 2 | nothing | stat /d
    0.001 | 3 | channel | stat /d
    7.002 | 6 | thread | mkdir /d/b
    3.002 | 8 | launch | stat /d
    10.007 | total
    """
}

test "a left-out call takes no place in the queue" {
  input = """
    file /big 40960000
    file /in 4096
    0 0.001 9 open /big r = 3
    0.001 0.001 1 open /in r = 3
    0.001 1 9 read 3 40960000
    0.002 1 1 read 3 4096
    2 0 1 close 3
    2 0 9 close 3
    """
  expect outline(input, "--without 9 --ignore-threads", device: "d,delay=1ms,rate=4096000,depth=1")
    == """
      Left out: 3 calls.
      compute 0, delay 0.002, transfer 0.002
      0.002 | 4 | nothing | open /in
      0.002 | 6 | handle | read /in
      0.004 | total
      """
}

test "a monitor's threads and children are left out, and a wait for it takes no time" {
  input = """
    file /in 4096000
    file /status 4096
    0 0 1 fork 9
    1 0.001 1 open /in r = 3
    1.001 0.001 9 fork 9/10
    1.002 0.001 9/10 fork 11
    1.003 0.001 11 fork 12
    1.004 0.001 12 open /status r = 3
    1.005 0.001 12 read 3 4096
    1.006 0 12 exit
    1.004 0.002 11 wait 12
    1.007 0 11 exit
    1.001 20 1 read 3 4096000
    30 0.001 9/10 stat /status
    30.001 0 9 exit
    23.001 7 1 wait 9
    33.001 0 1 exit
    """
  expect outline(input, "--without 9") == """
    Left out: 10 calls.
    compute 6, delay 0.002, transfer 1.001
    0 | 3 | nothing | fork
    1.002 | 4 | thread | open /in
    1.001 | 13 | thread | read /in
    2 | 16 | thread | wait
    3 | 17 | thread | exit
    7.003 | total
    """
}

test "a later process with a left-out child's number stays in" {
  input = """
    file /in 4096
    0 0 1 fork 9
    0 0 9 fork 20
    1 0.001 20 stat /in
    1.001 0 20 exit
    2 0 1 fork 20
    3 0.001 20 open /in r = 3
    3.001 5 20 read 3 4096
    8.001 0 20 exit
    2 6.001 1 wait 20
    9.001 0 1 exit
    """
  expect outline(input, "--without 9") == """
    Left out: 3 calls.
    compute 4, delay 0.002, transfer 0.002
    0 | 2 | nothing | fork
    2 | 6 | thread | fork
    1.002 | 7 | thread | open /in
    0.002 | 8 | thread | read /in
    0 | 9 | thread | exit
    1 | 11 | thread | exit
    4.004 | total
    """
}

test "a file that a left-out process wrote is there to read, and hides no computing" {
  input = """
    0 0 1 fork 9
    9 0 9 open /status wc = 3
    9 0 9 write 3 8192
    9 0 9 exit
    10 0 1 open /status r = 3
    10 0 1 read 3 9000 = 8192
    """
  expect outline(input, "--without 9") == """
    Left out: 3 calls.
    compute 10, delay 0.002, transfer 0.003
    0 | 1 | nothing | fork
    10.002 | 5 | thread | open /status
    0.003 | 6 | thread | read /status
    10.005 | total
    """
}

test "calls on either side of a left-out change keep their order" {
  input = """
    folder /d
    0 0 1 list /d = 0
    1 0 9 mkdir /d/status
    2 0 2 list /d = 1
    """
  expect outline(input, "--without 9 --ignore-threads") == """
    Left out: 1 call.
    compute 0, delay 0.002, transfer 0.002
    0.002 | 2 | nothing | list /d
    0.002 | 4 | path | list /d
    0.004 | total
    """
}

test "each left-out call is counted once, however often it's named" {
  (count, shown) = each((1, "1 call"), (2128, "2,128 calls"))
  input = "0 0 1 stat /\n" + "0 0 9 stat /\n".repeat(count)
  stdout = retrace("run - -d ssd --without 9 --without 9", input).stdout
  expect stdout.lines()[1] == "Left out: {shown}."
}

test "only a remaining wait for a remaining process is warned of" {
  input = "0 9 9 wait 2\n0 9 1 wait 9\n0 9 3 wait 2\n1 0 2 stat /\n1 0 9 stat /"
  expect retrace("run - --without 9", input).stderr
    == "retrace: warning: 1 wait is listed too early, the first on line 3. {advice}\n"
}

test "a bad PID exits with 2, and is named" {
  (pids, input, problem) = each<(Str, Str, Str)>(
    ("9 --without 77", polled, "no process 77 makes a call"),
    ("9/10", polled, "\"9/10\" isn't a plain process number"),
    ("-x", polled, "\"-x\" isn't a plain process number"),
    ("9", "", "no process 9 makes a call"),
    ("1", "file /in 4096\n0 0 1 fork 2\n1 0.001 2 stat /in\n", "no call would be left"),
  )
  expect retrace("run - --without {pids}", input)
    == CommandResult { exit_code: 2, stderr: "retrace: --without: {problem}\n" }
}

test "a wrong result is refused, even on a line that's left out" {
  ended = retrace("run - --without 9", "0 0 1 stat /\n0 0 9 stat /x")
  expect ended.exit_code == 1 and ended.stderr.starts_with("retrace: line 2: ")
}
