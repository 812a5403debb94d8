// How a report is laid out. These tests spell it out whole, so that the others don't have to.
import server/scenarios { CommandResult }
import ../main { retrace }
import ./helpers { deep_device, slow_device }

with scenarios

test "a run worked out by hand" {
  input = """
    file /f 8192
    0 1 1 open /f r = 3
    1 1 1 read 3 4096
    5 1 1 read 3 4096
    """
  stdout = """
    Recorded: 3 calls by 1 thread, in 6.000000000 seconds.
    Replayed: every result, and the final files, matched the original order.

    device      seconds  speedup      compute        delay     transfer
    d       3.006000000    1.00x  3.000000000  0.003000000  0.003000000

    The chain of calls that limits d:
        seconds  calls  lines  waited for  call
    0.002000000      1  2      nothing     open /f
    3.004000000      2  3-4    thread      read /f
    3.006000000      3  total

    """
  expect retrace("run - -d {slow_device}", input) == CommandResult { stdout }
}

test "with no device named, it compares the four presets, and --full lists each one's chain" {
  input = """
    file /in 1800000
    0 0 1 open /in r = 3
    1 0 1 read 3 1800000
    1 0 1 open /out wc = 4
    1 0 1 write 4 900000
    1 0 1 fsync 4
    """
  stdout = """
    Recorded: 5 calls by 1 thread, in 1.000000000 seconds.
    Replayed: every result, and the final files, matched the original order.

    device      seconds  speedup      compute        delay     transfer
    hdd     1.041445512    1.00x  1.000000000  0.026400000  0.015045512
    nas     1.011708192    1.03x  1.000000000  0.009000000  0.002708192
    ssd     1.006816384    1.03x  1.000000000  0.001400000  0.005416384
    nvme    1.000857048    1.04x  1.000000000  0.000180000  0.000677048

    The chain of calls that limits hdd:
    seconds\tline\twaited for\tcall
    0.000122756\t2\tnothing\topen /in
    1.010100000\t3\tthread\tread /in
    0.008122756\t4\tthread\topen /out
    0.013100000\t5\tthread\twrite /out
    0.010000000\t6\tthread\tfsync /out
    1.041445512\ttotal

    The chain of calls that limits nas:
    seconds\tline\twaited for\tcall
    0.001004096\t2\tnothing\topen /in
    1.002800000\t3\tthread\tread /in
    0.001004096\t4\tthread\topen /out
    0.001900000\t5\tthread\twrite /out
    0.005000000\t6\tthread\tfsync /out
    1.011708192\ttotal

    The chain of calls that limits ssd:
    seconds\tline\twaited for\tcall
    0.000108192\t2\tnothing\topen /in
    1.003700000\t3\tthread\tread /in
    0.000108192\t4\tthread\topen /out
    0.001900000\t5\tthread\twrite /out
    0.001000000\t6\tthread\tfsync /out
    1.006816384\ttotal

    The chain of calls that limits nvme:
    seconds\tline\twaited for\tcall
    0.000021024\t2\tnothing\topen /in
    1.000470000\t3\tthread\tread /in
    0.000021024\t4\tthread\topen /out
    0.000245000\t5\tthread\twrite /out
    0.000100000\t6\tthread\tfsync /out
    1.000857048\ttotal

    """
  expect retrace("run - --full", input) == CommandResult { stdout }
}

test "a summary puts like calls in one row" {
  input = """
    file /log 0
    0 0 1 open /log wa = 3
    0 0 2 open /log wa = 3
    0 0 3 open /log wa = 3
    9 0 1 write 3 4096
    10 0 2 write 3 4096
    11 0 3 write 3 4096
    19 0 3 write 3 4096
    20 0 1 write 3 4096
    21 0 2 write 3 4096
    """
  stdout = """
    Recorded: 9 calls by 3 threads, in 21.000000000 seconds.
    Replayed: every result, and the final files, matched the original order.

    device       seconds  speedup       compute        delay     transfer
    d       21.008000000    1.00x  21.000000000  0.004000000  0.004000000

    The chain of calls that limits d:
         seconds  calls  lines  waited for  call
     0.002000000      1  2      nothing     open /log
     0.002000000      1  3      launch      open /log
    21.004000000      2  6-10   thread      write /log
    21.008000000      4  total

    """
  expect retrace("run - -d {deep_device}", input) == CommandResult { stdout }
}

test "a summary shows its ten longest rows, and adds up the others" {
  input = """
    0 0 1 open /f rwc = 3
    1 0 1 ftruncate 3 40960
    1 0 1 read 3 40960 = 40960
    2 0 1 mkdir /d0
    4 0 1 mkdir /d1
    7 0 1 mkdir /d2
    11 0 1 mkdir /d3
    16 0 1 mkdir /d4
    22 0 1 mkdir /d5
    29 0 1 mkdir /d6
    37 0 1 mkdir /d7
    46 0 1 mkdir /d8
    """
  stdout = """
    Recorded: 12 calls by 1 thread, in 46.000000000 seconds.
    Replayed: every result, and the final files, matched the original order.

    device       seconds  speedup       compute        delay     transfer
    d       46.022000000    1.00x  46.000000000  0.011000000  0.011000000

    The chain of calls that limits d:
         seconds  calls  lines   waited for  call
     1.002000000      1  2       thread      ftruncate /f
     1.002000000      1  4       thread      mkdir /d0
     2.002000000      1  5       thread      mkdir /d1
     3.002000000      1  6       thread      mkdir /d2
     4.002000000      1  7       thread      mkdir /d3
     5.002000000      1  8       thread      mkdir /d4
     6.002000000      1  9       thread      mkdir /d5
     7.002000000      1  10      thread      mkdir /d6
     8.002000000      1  11      thread      mkdir /d7
     9.002000000      1  12      thread      mkdir /d8
     0.002000000      2  others
    46.022000000     12  total

    """
  expect retrace("run - -d {deep_device}", input) == CommandResult { stdout }
}

test "with --without, it says how many calls were left out, and keeps the whole trace's lines" {
  input = """
    file /in 4096
    0 0 1 open /in r = 3
    0 0 9 open /note wc = 3
    1 0 9 write 3 8192
    5 0 1 open /note r = 4
    6 0 1 read 4 8192 = 8192
    """
  stdout = """
    Recorded: 5 calls by 2 threads, in 6.000000000 seconds.
    Left out: 2 calls.
    Replayed: every result, and the final files, matched the original order.

    device      seconds  speedup      compute        delay     transfer
    d       6.007000000    1.00x  6.000000000  0.003000000  0.004000000

    The chain of calls that limits d:
    seconds\tline\twaited for\tcall
    0.002000000\t2\tnothing\topen /in
    5.002000000\t5\tthread\topen /note
    1.003000000\t6\tthread\tread /note
    6.007000000\ttotal

    """
  expect retrace("run - --without 9 -d {deep_device} --full", input) == CommandResult { stdout }
}

test "it counts every thread that's named, and the time from the first start to the last end" {
  (input, recorded) = each(
    ("0 0 1 stat /", "1 call by 1 thread, in 0.000000000"),
    ("2 9 1 stat /\n1 1 2 stat /", "2 calls by 2 threads, in 10.000000000"),
    ("0 0 1 fork 1/2\n5 55 1 wait 1/2", "2 calls by 2 threads, in 60.000000000"),
    ("0 0 1 fork 2\n0 9 1 wait 3", "2 calls by 3 threads, in 9.000000000"),
    (
      "0 0 1 fork 2\n0 0 2 fork 2/3\n1 0 2/3 exit\n0 1 1 wait 2",
      "4 calls by 3 threads, in 1.000000000",
    ),
    ("0 0 1 fork 2\n1 0 2 exit\n2 0 1 fork 2", "3 calls by 3 threads, in 2.000000000"),
  )
  expect retrace("run -", input).stdout.starts_with("Recorded: {recorded} seconds.\n")
}

test "an empty trace takes no time" {
  expect retrace("run -", "").stdout.ends_with("0.000000000      0  total\n")
}
