// A last close computes through its waits on other processes, and not through those on its own.
import server/scenarios
import ./helpers { outline }

with scenarios

test "being last to close a shared descriptor doesn't hide computing" {
  input = """
    file /in 4096
    0 0 1 open /in r = 3
    1 0 1 fork 2
    2 97 1 read 3 4096
    99 0 1 close 3
    100 0 2 exit
    """
  expect outline(input) == """
    compute 100, delay 0.001, transfer 0.001
    0.002 | 2 | nothing | open /in
    1 | 3 | thread | fork
    99 | 6 | thread | exit
    100.002 | total
    """
}

test "if another process's use outlasts the computing, the last close shows none" {
  input = """
    file /in 40960000
    0 0 1 open /in r = 3
    1 0 1 fork 2
    1 1 1 read 3 40960000
    3 0 1 close 3
    5 0 2 close 3
    6 0 2 exit
    """
  expect outline(input) == """
    compute 3, delay 0.002, transfer 10.001
    0.002 | 2 | nothing | open /in
    1 | 3 | thread | fork
    10.001 | 4 | thread | read /in
    1 | 5 | thread | close /in
    0 | 6 | handle | close /in
    1 | 7 | thread | exit
    13.003 | total
    """
}

test "a last close still waits for its own process before it computes" {
  input = """
    file /in 4096
    0 0 1 open /in r = 3
    1 0 1 fork 1/2
    2 97 1/2 read 3 4096
    100 0 1 close 3
    """
  expect outline(input) == """
    compute 3, delay 0.002, transfer 0.002
    0.002 | 2 | nothing | open /in
    1 | 3 | thread | fork
    1.002 | 4 | thread | read /in
    1 | 5 | handle | close /in
    3.004 | total
    """
}

test "if a last close follows its own use of a shared descriptor, the chain says handle" {
  input = "0 0 1 open /f rc = 3\n0 0 1 fork 2\n0 0 1 close 3\n1 0 2 fstat 3\n3 0 2 exit"
  expect outline(input).ends_with("2 | 5 | handle | exit\n3.002 | total")
}
