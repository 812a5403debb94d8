// A call computes through its `append` waits, and through no other wait for a file's bytes.
import server/scenarios
import ./helpers { outline }

with scenarios

test "workers that share a log compute side by side" {
  input = """
    file /log 0
    0 0 1 open /log wa = 3
    0 0 2 open /log wa = 3
    10 0 1 write 3 4096
    13 0 2 write 3 4096
    """
  expect outline(input) == """
    compute 13, delay 0.003, transfer 0.003
    0.002 | 2 | nothing | open /log
    0.002 | 3 | launch | open /log
    13.002 | 5 | thread | write /log
    13.006 | total
    """
}

test "if computing and an append wait end together, the chain shows the computing" {
  input = """
    file /log 0
    0 0 1 open /log wa = 3
    0 0 2 open /log wa = 3
    10 0 1 write 3 4096
    10 0 2 write 3 4096
    """
  expect outline(input) == """
    compute 10, delay 0.003, transfer 0.003
    0.002 | 2 | nothing | open /log
    0.002 | 3 | launch | open /log
    10.002 | 5 | thread | write /log
    10.006 | total
    """
}

test "if an append wait outlasts the computing, the chain shows no compute time" {
  input = """
    file /log 0
    file /in 40960000
    0 0 1 open /log wa = 3
    0 0 1 open /in r = 4
    0 0 2 open /log wa = 3
    0 1 1 read 4 40960000
    2 0 1 write 3 4096
    5 0 2 write 3 4096
    6 0 2 exit
    """
  expect outline(input) == """
    compute 2, delay 0.005, transfer 10.005
    0.002 | 3 | nothing | open /log
    0.002 | 4 | thread | open /in
    0.002 | 5 | launch | open /log
    10 | 6 | channel | read /in
    1.002 | 7 | thread | write /log
    0.002 | 8 | append | write /log
    1 | 9 | thread | exit
    12.01 | total
    """
}

test "workers that share a log stay side by side, round after round" {
  input = """
    file /log 0
    0 0 1 open /log wa = 3
    0 0 2 open /log wa = 3
    0 0 3 open /log wa = 3
    9 0 1 write 3 4096
    10 0 2 write 3 4096
    11 0 3 write 3 4096
    19 0 3 write 3 4096
    20 0 1 write 3 4096
    21 0 2 write 3 4096
    """
  expect outline(input) == """
    compute 21, delay 0.004, transfer 0.004
    0.002 | 2 | nothing | open /log
    0.002 | 3 | launch | open /log
    10.002 | 6 | thread | write /log
    11.002 | 10 | thread | write /log
    21.008 | total
    """
}

test "without their threads, appends still take turns" {
  input = """
    file /log 0
    0 0 1 open /log wa = 3
    0 0 2 open /log wa = 3
    10 0 1 write 3 4096
    13 0 2 write 3 4096
    """
  expect outline(input, "--ignore-threads") == """
    compute 0, delay 0.003, transfer 0.003
    0.002 | 2 | nothing | open /log
    0.002 | 4 | handle | write /log
    0.002 | 5 | append | write /log
    0.006 | total
    """
}

test "without threads there's no computing to win a tie with an append wait" {
  input = "file /log 0\n0 0 1 open /log wa = 3\n0 0 1 fstat 3\n0 0 1 write 3 4096"
  expect outline(input, "--ignore-threads")
    .ends_with("0.002 | 4 | append | write /log\n0.004 | total")
}

test "a reader of the log only computes once it has been written" {
  input = """
    file /log 0
    0 0 1 open /log wa = 3
    0 0 2 open /log r = 3
    10 0 1 write 3 4096
    13 0 2 read 3 4096 = 4096
    """
  expect outline(input) == """
    compute 13, delay 0.003, transfer 0.003
    0.002 | 2 | nothing | open /log
    10.002 | 4 | thread | write /log
    3.002 | 5 | bytes | read /log
    13.006 | total
    """
}
