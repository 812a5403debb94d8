// Logs of whole jobs, written out or drawn at random.
import server/scenarios { CommandResult }
import ../main { retrace }
import ../sample_logs { random_log }
import ./helpers { imported }

with scenarios

test "an aligner's log is imported from a file" {
  log = """
    10    5.000000 execve("/usr/bin/align", ["align"], 0x7ffe0000 /* 9 vars */) = 0 <0.000400>
    10    5.001000 openat(AT_FDCWD</data/run>, "/etc/ld.so.cache", O_RDONLY|O_CLOEXEC) = 3</etc/ld.so.cache> <0.000010>
    10    5.002000 close(3</etc/ld.so.cache>) = 0 <0.000010>
    10    5.100000 access("/database", F_OK) = 0 <0.000010>
    10    5.200000 access("done", F_OK)      = -1 ENOENT (No such file or directory) <0.001000>
    10    5.300000 openat(AT_FDCWD</data/run>, "locked", O_RDONLY) = -1 EACCES (Permission denied) <0.001000>
    10    6.000000 openat(AT_FDCWD</data/run>, "../lane 1.fq", O_RDONLY) = 3</data/lane 1.fq> <0.010000>
    10    6.100000 newfstatat(3</data/lane 1.fq>, "", \{st_mode=S_IFREG|0644, st_size=5000, ...}, AT_EMPTY_PATH) = 0 <0.000010>
    10    6.200000 read(3</data/lane 1.fq>, "@r1 \\"x\\") = 7 <0.5>\\n"..., 4096) = 4096 <0.500000>
    10    7.000000 lseek(3</data/lane 1.fq>, -100, SEEK_END) = 4900 <0.000010>
    10    7.100000 read(3</data/lane 1.fq>, "ACGT"..., 4096) = 100 <0.100000>
    10    8.000000 chdir("/scratch")         = 0 <0.000010>
    10    8.100000 mkdir("out", 0777)        = 0 <0.010000>
    10    8.200000 openat(AT_FDCWD</scratch>, "out/1.part", O_WRONLY|O_CREAT|O_TRUNC, 0666) = 4</scratch/out/1.part> <0.010000>
    10    8.300000 writev(4</scratch/out/1.part>, [\{iov_base="BAM", iov_len=3}, \{iov_base="\\1\\0\\0"..., iov_len=997}], 2) = 600 <0.200000>
    10    8.600000 write(1</dev/pts/0>, "ok\\n", 3) = 3 <0.000010>
    10    8.700000 fdatasync(4</scratch/out/1.part>) = 0 <0.100000>
    10    8.900000 rename("out/1.part", "./out/1.bam") = 0 <0.010000>
    10    9.000000 exit_group(0)             = ?
    10    9.000100 +++ exited with 0 +++
    """
  stdout = """
    file /data/lane%201.fq 5000
    folder /scratch
    5.200000 0.001000 10 stat /data/run/done = ENOENT
    6.000000 0.010000 10 open /data/lane%201.fq r = 3
    6.100000 0.000010 10 fstat 3
    6.200000 0.500000 10 read 3 4096
    7.000000 0.000010 10 seek 3 4900 set
    7.100000 0.100000 10 read 3 100
    8.100000 0.010000 10 mkdir /scratch/out
    8.200000 0.010000 10 open /scratch/out/1.part wct = 4
    8.300000 0.200000 10 write 4 600
    8.700000 0.100000 10 fsync 4
    8.900000 0.010000 10 rename /scratch/out/1.part /scratch/out/1.bam
    9.000100 0.000000 10 exit

    """
  expect retrace("import run.log --under /data --under /scratch", files: [("run.log", log)])
    == CommandResult { stdout }
}

test "a shell's log is imported, with its child" {
  log = """
    10    1.000000 openat(AT_FDCWD</data>, "job.sh", O_RDONLY|O_CLOEXEC) = 5</data/job.sh> <0.001000>
    10    1.100000 openat(AT_FDCWD</data>, "copy", O_WRONLY|O_CREAT|O_TRUNC, 0666) = 3</data/copy> <0.001000>
    10    1.200000 dup2(3</data/copy>, 1</dev/pts/0>) = 1</data/copy> <0.000010>
    10    1.300000 close(3</data/copy>)      = 0 <0.000010>
    10    2.000000 vfork( <unfinished ...>
    11    2.000100 execve("/usr/bin/cat", ["cat", "link"], 0x55e00000 /* 9 vars */) = 0 <0.000200>
    10    2.000400 <... vfork resumed>)      = 11 <0.000400>
    10    2.001000 wait4(-1,  <unfinished ...>
    11    2.100000 openat(AT_FDCWD</data>, "link", O_RDONLY) = 3</data/in> <0.001000>
    11    2.200000 copy_file_range(3</data/in>, NULL, 1</data/copy>, NULL, 9223372035781033984, 0) = 8000 <3.000000>
    11    5.300000 exit_group(0)             = ?
    11    5.400000 +++ exited with 0 +++
    10    5.401000 <... wait4 resumed>[\{WIFEXITED(s) && WEXITSTATUS(s) == 0}], 0, NULL) = 11 <3.400000>
    10    5.402000 --- SIGCHLD \{si_signo=SIGCHLD, si_code=CLD_EXITED, si_pid=11, si_uid=0, si_status=0, si_utime=0, si_stime=0} ---
    10    5.500000 wait4(-1, 0x7ffc0000, WNOHANG, NULL) = -1 ECHILD (No child processes) <0.000010>
    10    5.600000 dup2(2</dev/pts/0>, 1</data/copy>) = 1</dev/pts/0> <0.000020>
    10    5.700000 write(1</dev/pts/0>, "ok\\n", 3) = 3 <0.000010>
    10    6.000000 +++ killed by SIGKILL +++
    """
  stdout = """
    file /data/in 8000
    file /data/job.sh 0
    1.000000 0.001000 10 open /data/job.sh r = 5
    1.100000 0.001000 10 open /data/copy wct = 3
    1.200000 0.000010 10 dup 3 = 1
    1.300000 0.000010 10 close 3
    2.000000 0.000400 10 fork 11
    2.000300 0.000000 11 close 5
    2.100000 0.001000 11 open /data/in r = 3
    2.200000 3.000000 11 read 3 8000
    5.200000 0.000000 11 write 1 8000
    5.400000 0.000000 11 exit
    2.001000 3.400000 10 wait 11
    5.600020 0.000000 10 close 1
    6.000000 0.000000 10 exit

    """
  expect imported(log) == CommandResult { stdout }
}

test "a sort's log is imported, with its odd name and its temporary file" {
  log = """
    10 1.000000 openat(AT_FDCWD</data>, "lane 1%.fq", O_RDONLY|O_CLOEXEC) = 3</data/lane 1%.fq> <0.001000>
    10 1.100000 dup2(3</data/lane 1%.fq>, 0</dev/null>) = 0</data/lane 1%.fq> <0.000010>
    10 1.200000 execve("/bin/sort", ["sort"], 0x10 /* 9 vars */) = 0 <0.002000>
    10 1.300000 read(0</data/lane 1%.fq>, "ACGT"..., 4096) = 100 <0.500000>
    10 2.000000 openat(AT_FDCWD</data>, ".", O_RDWR|O_TMPFILE, 0600) = 3</data/#71>(deleted) <0.001000>
    10 2.100000 write(3</data/#71>(deleted), "ACGT"..., 100) = 100 <0.001000>
    10 2.200000 openat(AT_FDCWD</data>, "gone", O_RDONLY) = -1 ENOENT (No such file or directory) <0.000010>
    10 2.300000 close_range(3, 4294967295, 0) = 0 <0.000010>
    10 3.000000 +++ exited with 0 +++
    """
  stdout = """
    file /data/lane%201%25.fq 100
    1.000000 0.001000 10 open /data/lane%201%25.fq r = 3
    1.100000 0.000010 10 dup 3 = 0
    1.202000 0.000000 10 close 3
    1.300000 0.500000 10 read 0 100
    2.000000 0.001000 10 open /data/#71 rwcx = 3
    2.001000 0.000000 10 unlink /data/#71
    2.100000 0.001000 10 write 3 100
    2.200000 0.000010 10 open /data/gone r = ENOENT
    2.300010 0.000000 10 close 3
    3.000000 0.000000 10 exit

    """
  expect imported(log) == CommandResult { stdout }
}

fn expect_run_accepts(trace_text: Str) {
  ended = retrace("run - -d ssd", trace_text)
  expect ended.exit_code == 0 and ended.stderr == ""
}

test "run accepts a busy log's trace, and no read or write goes missing" (seed: Int, length: u8) {
  set_time_limit(120s)
  drawn = random_log(seed, length)
  ended = imported(drawn.text)
  expect ended.exit_code == 0
  expect_run_accepts(ended.stdout)

  kept = ended.stdout.lines().count(line => line.words().get(3) is some("read" | "write"))
  lost = drawn.transfers - kept
  expect if lost == 0 {
    ended.stderr == ""
  } else {
    ended.stderr.starts_with("retrace: warning: {lost} map")
  }
}

test "a damaged log is imported for run, or else refused" (
  seed: Int,
  position: u16,
  new_byte: u8?,
) {
  set_time_limit(120s)
  var damaged = copy random_log(seed, 40).text.bytes
  at = Int(position) % damaged.size
  if new_byte is some(byte) { damaged[at] = byte } else { damaged.truncate(at) }
  ended = imported(damaged)
  if ended.exit_code == 0 { return expect_run_accepts(ended.stdout) }
  expect ended.exit_code == 1 and ended.stdout == ""
  expect ended.stderr.starts_with("retrace: line ") or ended.stderr.contains("nothing under")
}

test "the drawn logs have kept calls, lost calls and waits" {
  ended = imported(random_log(1, 2000).text)
  word = each("read", "write", "close", "stat", "fork", "wait", "exit")
  expect ended.stdout.count(" {word}") >= 10 and ended.stderr.contains("warning")
}
