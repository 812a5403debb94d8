// What a thread with no `fork` follows, numbers that are used again, and skew between clocks.
import server/scenarios
import ../samples { parsed }
import ./helpers { outline }

with scenarios

test "a stage with no fork that began after a wait follows what was waited for" {
  input = """
    0 0 1 fork 2
    10 0 2 exit
    0 10 1 wait 2
    11 0 3 fork 4
    21 0 4 exit
    """
  expect outline(input) == """
    compute 21, delay 0, transfer 0
    0 | 1 | nothing | fork
    10 | 2 | thread | exit
    1 | 4 | launch | fork
    10 | 5 | thread | exit
    21 | total
    """
}

test "a stage with no fork follows the call that ended last, wherever it's listed" {
  (long, short) = ("0 100 1 read 3 4096", "1 1 2 fstat 3")
  (middle, line) = each(("{long}\n{short}", 4), ("{short}\n{long}", 5))
  input = """
    file /in 4096
    0 0 1 open /in r = 3
    0 0 1 fork 2
    {middle}
    101 0 3 mkdir /out
    """
  chain = "0.002 | {line} | thread | read /in\n1.002 | 6 | launch | mkdir /out\n"
  expect outline(input).ends_with("{chain}1.006 | total")
}

test "a process that reuses a number doesn't follow the one that exited" {
  (start, rows) = each(
    ("# It has no fork.", "100.002 | 7 | launch"),
    ("100 0 1 fork 2", "0 | 6 | thread | fork\n100.002 | 7 | thread"),
  )
  input = """
    file /in 4096
    0 0 1 open /in r = 3
    0 0 1 fork 2
    50 0 2 exit
    0 100 1 read 3 4096
    {start}
    200 0 2 mkdir /out
    """
  expect outline(input).ends_with(" | read /in\n{rows} | mkdir /out\n100.006 | total")
  expect parsed(input).threads.size == 3
}

test "clock skew is timed, and no time counts twice for it" {
  input = "0 0 1 fork 2\n10 0 1 stat /\n9.9 0 3 exit\n0 20 1 wait 2"
  expect outline(input).ends_with("10 | 4 | thread | wait\n20.002 | total")
}

test "skew is cut in a trace with no remainder too" {
  input = """
    0 0 1 mkdir /a
    0 0 1 fork 2
    1.05 0 2 mkdir /b
    1 0 1 mkdir /b/c
    2 0 1 exit
    """
  expect outline(input) == """
    compute 2, delay 0.003, transfer 0.003
    0.002 | 1 | nothing | mkdir /a
    0 | 2 | thread | fork
    1.052 | 3 | thread | mkdir /b
    0.002 | 4 | path | mkdir /b/c
    0.95 | 5 | thread | exit
    2.006 | total
    """
}
