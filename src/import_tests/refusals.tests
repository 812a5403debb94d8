// The logs that are refused.
import server/scenarios { CommandResult }
import ../trace
import ./helpers { imported, log_of }

with scenarios

test "a refusal gives the log's lines, and no trace" {
  log = """
    10 1.000000 getpid() = 10 <0.000001>
    10 2.000000 mkdir("/data/a", 0777) = 0 <0.000001>
    10 3.000000 mkdir("/data/a", 0777 <unfinished ...>
    10 3.000001 <... mkdir resumed>) = 0 <0.000001>
    """
  problem = "this call succeeded, but after the lines above it would fail with EEXIST"
  stderr = "retrace: line 4: {problem} (the call began on line 3)\n"
  expect imported(log) == CommandResult { exit_code: 1, stderr }
}

test "a file that's opened in a folder which the log made empty is refused" {
  log = """
    10    1.000000 brk(NULL)                 = 0x559a0000 <0.000010>
    10    1.100000 openat(AT_FDCWD</data>, "/etc/hosts", O_RDONLY) = 3</etc/hosts> <0.000010>
    10    1.200000 close(3</etc/hosts>)      = 0 <0.000010>
    10    2.000000 mkdir("out", 0777)        = 0 <0.001000>
    10    3.000000 openat(AT_FDCWD</data>, "out/theirs", O_RDONLY) = 3</data/out/theirs> <0.001000>
    10    4.000000 +++ exited with 0 +++
    """
  problem = "this call succeeded, but after the lines above it would fail with ENOENT"
  expect imported(log) == CommandResult { exit_code: 1, stderr: "retrace: line 5: {problem}\n" }
}

test "an open of a number that's still open is refused" {
  log = "10 1.000000 open(\"/data/a\", O_RDONLY) = 3</data/a> <0.000001>\n".repeat(2)
  stderr = "retrace: line 2: descriptor 3 is still open\n"
  expect imported(log) == CommandResult { exit_code: 1, stderr }
}

test "a change that a trace can't hold is refused" {
  crosses = "this rename crosses the edge of a FOLDER"
  (call, problem) = each(
    (`rename("/tmp/a", "/data/a") = 0`, crosses),
    (`rename("/data", "/old") = 0`, crosses),
    (`rename("/mnt", "/old") = 0`, crosses),
    (
      `renameat2(3</data>, "a", 3</data>, "b", RENAME_EXCHANGE) = 0`,
      "a trace has no call that exchanges two names",
    ),
    (`mkdir("where", 0777) = 0`, "the log doesn't show this call's working folder"),
    (
      `unlinkat(3, "a", 0) = 0`,
      "expected a descriptor with its path, as strace -f -ttt -T -y writes it",
    ),
  )
  expect imported(log_of("getpid() = 10; {call}"))
    == CommandResult { exit_code: 1, stderr: "retrace: line 2: {problem}\n" }
}

test "a log that was made without -y is refused" {
  log = """
    10    1.000000 openat(AT_FDCWD, "/data/in", O_RDONLY) = 3 <0.001000>
    10    2.000000 read(3, "ACGT"..., 4096)  = 4096 <0.500000>
    10    3.000000 +++ exited with 0 +++
    """
  problem = "expected a descriptor with its path, as strace -f -ttt -T -y writes it"
  expect imported(log) == CommandResult { exit_code: 1, stderr: "retrace: line 1: {problem}\n" }
}

test "a log whose clock goes back is refused" {
  log = """
    10 1.000000 getpid() = 10 <0.000001>
    10 3.000000 mkdir("/data/a", 0777) = 0 <0.000001>
    10 2.000000 mkdir("/data/b", 0777) = 0 <0.000001>
    """
  stderr = "retrace: line 3: this call ended more than 0.1 seconds before the one on line 2 began\n"
  expect imported(log) == CommandResult { exit_code: 1, stderr }
}

test "a log with nothing under any FOLDER is refused" {
  log = each(
    "",
    "10 1.000000 mkdir(\"/database\", 0777) = 0 <0.000001>\n10 2.000000 +++ exited with 0 +++",
  )
  stderr = "retrace: the log has nothing under any FOLDER\n"
  expect imported(log) == CommandResult { exit_code: 1, stderr }
}

test "a log that's too slow to replay is refused" {
  read = "10 2.000000 pread64(3</data/a>, 0x10, 1, 0) = {trace.max_bytes} <0.000001>\n"
  log = "10 1.000000 open(\"/data/a\", O_RDONLY) = 3</data/a> <0.000001>\n{read}"
  expect imported(log).exit_code == 0
  stderr = "retrace: a replay would take more than 292 years\n"
  expect imported(log + read) == CommandResult { exit_code: 1, stderr }
}
