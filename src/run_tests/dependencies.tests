// What `deps` prints, and `--ignore-threads`, which keeps to nothing else.
import server/scenarios { CommandResult }
import ../main { retrace }
import ./helpers { outline, slow_device }

with scenarios

const two_reads = """
  file /f 8192
  0 1 1 open /f r = 3
  1 1 1 read 3 4096
  5 1 1 read 3 4096
  """

test "deps lists each line with those that it depends on" {
  expect retrace("deps -", "{two_reads}\n6 1 1 unlink /f")
    == CommandResult { stdout: "3 after 2 handle\n4 after 2 handle\n5 after 2 path\n" }
}

test "deps follows a file through a rename, and a name that's used again" {
  input = """
    file /in 8192
    0 0 1 open /in r = 3
    0 0 1 read 3 4096
    0 0 1 read 3 4096
    0 0 1 open /t wc = 4
    0 0 1 write 4 4096
    0 0 1 fsync 4
    0 0 1 rename /t /out
    0 0 2 open /out r = 3
    0 0 2 read 3 4096
    0 0 2 open /t wc = 4
    0 0 2 write 4 4096
    """
  stdout = """
    3 after 2 handle
    4 after 2 handle
    6 after 5 handle
    7 after 5 handle
    7 after 6 sync
    8 after 5 path
    9 after 8 path
    10 after 9 handle
    10 after 6 bytes
    11 after 8 path
    12 after 11 handle

    """
  expect retrace("deps -", input) == CommandResult { stdout }
}

test "without their thread, two reads overlap" {
  expect outline(two_reads, "--ignore-threads", device: slow_device) == """
    compute 0, delay 0.002, transfer 0.003
    0.002 | 2 | nothing | open /f
    0.002 | 3 | handle | read /f
    0.001 | 4 | channel | read /f
    0.005 | total
    """
}
