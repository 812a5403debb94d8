// What a `wait` waits for, and its remainder.
import server/scenarios
import ./helpers { example, outline }

with scenarios

test "the example's merge is only forked once its slower aligner has exited" {
  handover = """
    0.09 | 27 | thread | exit
    0 | 30 | thread | wait
    0 | 31 | thread | fork
    """
  expect outline(example.utf8_lossy(), device: "nvme").contains("\n{handover}\n")
}

test "a wait for a process waits for all of its threads" {
  input = """
    file /in 4096
    0 0 1 fork 2
    0 0 2 open /in r = 3
    1 0 2 fork 2/3
    1 98 2/3 read 3 4096
    100 0 2/3 exit
    0 100 1 wait 2
    101 0 1 exit
    """
  expect outline(input) == """
    compute 3, delay 0.002, transfer 0.002
    0 | 2 | nothing | fork
    0.002 | 3 | thread | open /in
    1 | 4 | thread | fork
    0.002 | 5 | thread | read /in
    1 | 6 | thread | exit
    1 | 8 | thread | exit
    3.004 | total
    """
}

test "a wait within a process only waits for one thread" {
  input = """
    file /in 4096
    0 0 1 open /in r = 3
    1 0 1 fork 1/2
    2 0 1 fork 1/3
    3 50 1/3 read 3 4096
    3 57 1/2 wait 1
    """
  expect outline(input) == """
    compute 60, delay 0.001, transfer 0.001
    0.002 | 2 | nothing | open /in
    1 | 3 | thread | fork
    59 | 6 | thread | wait
    60.002 | total
    """
}

test "a wait names a process even if only an earlier one had a first thread" {
  (awaited, total) = each(("2", "4.004"), ("2/2", "4.004"), ("2/3", "4.004"), ("2/4", "102"))
  input = """
    file /in 4096
    0 0 2 exit
    0 0 1 fork 2/3
    0 0 2/3 open /in r = 3
    1 98 2/3 read 3 4096
    100 0 2/3 exit
    0 100 1 wait {awaited}
    102 0 1 exit
    """
  expect outline(input).ends_with("\n{total} | total")
}

test "a worker's computing after its last call is replayed" {
  input = """
    file /in 4096
    0 0 1 open /in r = 3
    1 0 1 fork 1/2
    1 1 1/2 read 3 4096
    1 61 1 wait 1/2
    63 0 1 exit
    """
  expect outline(input) == """
    compute 62, delay 0.002, transfer 0.002
    0.002 | 2 | nothing | open /in
    1 | 3 | thread | fork
    0.002 | 4 | thread | read /in
    60 | 5 | thread | wait
    1 | 6 | thread | exit
    62.004 | total
    """
}

test "a wait on the last line lasts until its remainder is over" {
  input = """
    0 0 1 fork 1/2
    5 55 1 wait 1/2
    """
  expect outline(input) == """
    compute 60, delay 0, transfer 0
    0 | 1 | nothing | fork
    60 | 2 | thread | wait
    60 | total
    """
}

test "a wait that took no time has no remainder" {
  input = """
    file /in 4096
    0 0 1 open /in r = 3
    1 0 1 fork 1/2
    2 0 1/2 fstat 3 = 4096
    1 49 1 read 3 4096
    50 0 1 wait 1/2
    51 0 1 exit
    """
  expect outline(input) == """
    compute 3, delay 0.001, transfer 0.001
    0.002 | 2 | nothing | open /in
    1 | 3 | thread | fork
    1 | 4 | thread | fstat /in
    1 | 7 | thread | exit
    3.002 | total
    """
}

test "each of two waits in a row has its own remainder" {
  input = """
    0 0 1 fork 1/2
    1 0 1 fork 1/3
    2 28 1 wait 1/2
    30 10 1 wait 1/3
    41 0 1 exit
    """
  expect outline(input) == """
    compute 41, delay 0, transfer 0
    0 | 1 | nothing | fork
    1 | 2 | thread | fork
    29 | 3 | thread | wait
    10 | 4 | thread | wait
    1 | 5 | thread | exit
    41 | total
    """
}

test "a wait for a waiter, and a launch after it, follow the remainders" {
  input = """
    0 0 1 fork 2
    1 0 2 fork 2/3
    2 9 2 wait 2/3
    0 14 1 wait 2
    15 0 4 mkdir /d
    """
  expect outline(input) == """
    compute 15, delay 0.001, transfer 0.001
    0 | 1 | nothing | fork
    1 | 2 | thread | fork
    10 | 3 | thread | wait
    3 | 4 | thread | wait
    1.002 | 5 | launch | mkdir /d
    15.002 | total
    """
}

test "if a wait is made just as its thread finishes, its row keeps the pause before it" {
  input = """
    0 0 1 fork 2
    5 0 2 exit
    5 3 1 wait 2
    """
  expect outline(input) == """
    compute 8, delay 0, transfer 0
    0 | 1 | nothing | fork
    8 | 3 | thread | wait
    8 | total
    """
}

test "without threads, a wait has no remainder" {
  input = """
    file /in 4096
    0 0 1 open /in r = 3
    1 0 1 fork 1/2
    1 1 1/2 read 3 4096
    1 61 1 wait 1/2
    63 0 1 exit
    """
  expect outline(input, "--ignore-threads") == """
    compute 0, delay 0.002, transfer 0.002
    0.002 | 2 | nothing | open /in
    0.002 | 4 | handle | read /in
    0.004 | total
    """
}
