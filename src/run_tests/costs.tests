// What a call asks of a device. simulation.tests has how a device serves that.
import server/scenarios
import ./helpers { outline }

with scenarios

test "an open that truncates costs one request" {
  input = "file /a 5\n0 0 1 open /a wt = 3"
  expect outline(input, each("", "--ignore-threads"), device: "hdd") == """
    compute 0, delay 0.0001, transfer 0.000022756
    0.000122756 | 2 | nothing | open /a
    0.000122756 | total
    """
}

test "an ftruncate costs a request of its own" {
  input = """
    file /a 5
    0 0 1 open /a wct = 3
    0 0 1 ftruncate 3 0
    0 0 1 stat /a = 0
    """
  expect outline(input) == """
    compute 0, delay 0.003, transfer 0.003
    0.002 | 2 | nothing | open /a
    0.002 | 3 | thread | ftruncate /a
    0.002 | 4 | thread | stat /a
    0.006 | total
    """
}

test "a rename of the root into a missing folder is timed" {
  input = """
    0 0 1 fork 2
    10 0 1 rename / /x/y = ENOENT
    9.9 0 3 exit
    0 20 1 wait 2
    """
  expect outline(input) == """
    compute 20, delay 0.001, transfer 0.001
    0 | 1 | nothing | fork
    10.002 | 2 | thread | rename /
    10 | 4 | thread | wait
    20.002 | total
    """
}
