// Which calls become `wait`s, and for whom. idle_time.tests has when they start.
import server/scenarios { CommandResult }
import ../main { retrace }
import ../run_tests/helpers as runs { slow_device }
import ./helpers { imported, log_of, open_a, translated }

with scenarios

test "only a call that reports a child's end is a wait" {
  ended = "\{si_signo=SIGCHLD, si_code=CLD_KILLED, si_pid=11, si_uid=0}"
  (call, words) = each(
    ("wait4(-1, NULL, 0, NULL) = 11", "wait 11"),
    ("wait4(-1, 0x10, WNOHANG, NULL) = 0", ""),
    (`wait4(11, [{WIFSTOPPED(s) && WSTOPSIG(s) == SIGSTOP}], WSTOPPED, NULL) = 11`, ""),
    ("waitid(P_ALL, 0, {ended}, WEXITED, NULL) = 0", "wait 11"),
    ("waitid(P_ALL, 0, {ended}, WEXITED|WNOWAIT, NULL) = 0", "wait 11"),
    (`waitid(P_ALL, 0, {si_code=CLD_STOPPED, si_pid=11}, WSTOPPED|WNOWAIT, NULL) = 0`, ""),
    (`waitid(P_ALL, 0, {}, WEXITED|WNOHANG, NULL) = 0`, ""),
  )
  expect translated(call) == words
}

test "a parent that waits as Go does waits for its child" {
  log = """
    10    1.000000 clone(child_stack=NULL, flags=SIGCHLD) = 20 <0.000100>
    10    1.100000 waitid(P_PID, 20,  <unfinished ...>
    20    1.200000 openat(AT_FDCWD</data>, "in", O_RDONLY) = 3</data/in> <0.001000>
    20    1.300000 read(3</data/in>, "@r1"..., 4096) = 4096 <60.000000>
    20    61.400000 +++ exited with 0 +++
    10    61.400100 <... waitid resumed>\{si_signo=SIGCHLD, si_code=CLD_EXITED, si_pid=20, si_uid=0, si_status=0, si_utime=0, si_stime=0}, WEXITED|WNOWAIT, NULL) = 0 <60.300100>
    10    61.500000 wait4(20, [\{WIFEXITED(s) && WEXITSTATUS(s) == 0}], 0, NULL) = 20 <0.000050>
    10    61.600000 +++ exited with 0 +++
    """
  stdout = """
    file /data/in 4096
    1.000000 0.000100 10 fork 20
    1.200000 0.001000 20 open /data/in r = 3
    1.300000 60.000000 20 read 3 4096
    61.400000 0.000000 20 exit
    1.100000 60.300100 10 wait 20
    61.500000 0.000050 10 wait 20
    61.600000 0.000000 10 exit

    """
  expect imported(log) == CommandResult { stdout }
}

const child_ended = "\{si_signo=SIGCHLD, si_code=CLD_EXITED, si_pid=20, si_status=0}"

// Each of these blocks until child 20 has ended. Returns the call's two halves.
fn each_way_to_wait() -> (Text, Text) {
  if each(true, false) {
    status = each("NULL", `[{WIFEXITED(s)}]`, `[{WIFSIGNALED(s) && WTERMSIG(s) == SIGKILL}]`)
    return ("{each("wait4", "waitpid")}(-1, ", "{status}, {each("0", "WSTOPPED|__WALL")}) = 20")
  }

  which = each("P_PID, 20", "P_ALL, 0", "P_PIDFD, 5<anon_inode:[pidfd]>")
  news = child_ended.replace("EXITED", each("EXITED", "KILLED", "DUMPED"))
  options = "WEXITED{each("", "|WSTOPPED")}{each("", "|WNOWAIT")}"
  ("waitid({which}, ", "{news}, {options}, NULL) = 0")
}

test "however a parent waits for its child's end, that time isn't computing" {
  (first_half, second_half) = each_way_to_wait()
  log = """
    10 1.0 fork() = 20 <0.0>
    10 1.0 {first_half} <unfinished ...>
    20 1.0 open("/data/in", O_RDONLY) = 3</data/in> <0.0>
    20 1.0 read(3</data/in>, 0x10, 4096) = 4096 <60.0>
    20 61.0 +++ exited with 0 +++
    10 61.0 <... {first_half.cut('(').0} resumed>{second_half} <60.0>
    10 61.0 +++ exited with 0 +++
    """
  report = retrace("run - -d {slow_device}", imported(log).stdout).stdout
  expect report.contains("d       0.004000000    1.00x  0.000000000")
}

test "calls that were blocked on a pipe, a futex or a signal become waits" {
  log = """
    10    1.000000 pipe2([3<pipe:[70]>, 4<pipe:[70]>], 0) = 0 <0.000010>
    10    1.100000 clone(child_stack=NULL, flags=CLONE_CHILD_CLEARTID|CLONE_CHILD_SETTID|SIGCHLD, child_tidptr=0x7f000a10) = 20 <0.000100>
    10    1.200000 clone3(\{flags=CLONE_VM|CLONE_FS|CLONE_FILES|CLONE_SIGHAND|CLONE_THREAD|CLONE_SYSVSEM, exit_signal=0, stack=0x7f100000, stack_size=0x7fff80} => \{parent_tid=[11]}, 88) = 11 <0.000100>
    10    1.300000 futex(0x7f200990, FUTEX_WAIT_PRIVATE, 0, NULL <unfinished ...>
    11    1.400000 read(3<pipe:[70]>,  <unfinished ...>
    20    1.500000 openat(AT_FDCWD</data>, "in", O_RDONLY) = 5</data/in> <0.001000>
    20    2.000000 pread64(5</data/in>, "ACGT"..., 4096, 8192) = 4096 <7.000000>
    20    9.100000 write(4<pipe:[70]>, "ACGT"..., 4096) = 4096 <0.000010>
    11    9.101000 <... read resumed>"ACGT"..., 4096) = 4096 <7.701000>
    11    9.200000 futex(0x7f200990, FUTEX_WAKE_PRIVATE, 1) = 1 <0.000010>
    20    9.200100 futex(0x7f200990, FUTEX_WAKE_PRIVATE, 1) = 0 <0.000010>
    10    9.201000 <... futex resumed>)      = 0 <7.901000>
    10    9.300000 poll([\{fd=3<pipe:[70]>, events=POLLIN}], 1, 200 <unfinished ...>
    20    9.400000 write(2<pipe:[71]>, "hm\\n", 3) = 3 <0.000010>
    10    9.500000 <... poll resumed>)       = 0 (Timeout) <0.200000>
    11    9.600000 exit(0)                   = ?
    11    9.600100 +++ exited with 0 +++
    10    9.700000 rt_sigsuspend([], 8 <unfinished ...>
    20    11.000000 +++ exited with 0 +++
    10    11.001000 <... rt_sigsuspend resumed>) = ? ERESTARTNOHAND (To be restarted if no handler) <1.301000>
    10    12.000000 +++ exited with 0 +++
    """
  stdout = """
    file /data/in 12288
    1.100000 0.000100 10 fork 20
    1.200000 0.000100 10 fork 10/11
    1.500000 0.001000 20 open /data/in r = 5
    2.000000 7.000000 20 pread 5 4096 8192
    1.400000 7.701000 10/11 wait 20
    1.300000 7.901000 10 wait 10/11
    11.000000 0.000000 20 exit
    9.500000 1.501000 10 wait 20
    12.000000 0.000000 10 exit

    """
  expect imported(log) == CommandResult { stdout }
}

// Thread 10, which has a second thread 11 and has /data/a open, makes a call that the others split.
fn around(first_half: Str, others: Str) -> Text {
  name = first_half.cut('(').0
  calls = "{first_half} <unfinished ...>; {others}; <... {name} resumed>) = 1"
  translated(calls, after: "{open_a}; clone(flags=CLONE_THREAD) = 11")
}

const pipe_read = "read(5<pipe:[70]>, 0x10, 9"
const futex_wait = "futex(0x10, FUTEX_WAIT, 0, NULL"

test "a blocked call waits for the last thread to end, or to begin a call on what it names" {
  (blocked, others, words) = each(
    (pipe_read, "20 close(4<pipe:[70]>) = 0; 30 close(4<pipe:[71]>) = 0", "wait 20"),
    (pipe_read, "20 close(4<pipe:[70]>) = 0; 11 +++ exited with 0 +++", "wait 10/11"),
    (pipe_read, "11 exit(0) = ?; 20 write(4<pipe:[70]>, 0x10, 9 <unfinished ...>", "wait 20"),
    (futex_wait, "11 exit(0) = ?", "wait 10/11"),
    (futex_wait, "11 futex(0x20, FUTEX_CMP_REQUEUE, 1, 9, 0x10, 0) = 1", "wait 10/11"),
    ("pselect6(9, [4<pipe:[7]> 5<pipe:[70]>], NULL", "20 close(4<pipe:[70]>) = 0", "wait 20"),
    (
      "epoll_wait(4<anon_inode:[eventpoll]>, [], 9, -1",
      "20 +++ killed by SIGINT +++",
      "exit; wait 20",
    ),
    (
      "splice(5<pipe:[70]>, NULL, 3</data/a>, NULL, 9, 0",
      "11 exit(0) = ?",
      "wait 10/11; write 3 1",
    ),
    ("sendfile(5<pipe:[70]>, 3</data/a>, NULL, 9", "11 exit(0) = ?", "read 3 1; wait 10/11"),
  )
  expect around(blocked, others) == words
}

test "other blocked time is computing" {
  (blocked, others) = each(
    (pipe_read, "20 write(4<pipe:[7]>, 0x10, 9) = 9"),
    (futex_wait, "20 futex(0x10, FUTEX_WAKE, 1) = 0"),
    (futex_wait, "11 futex(0x20, FUTEX_WAKE, 1) = 0"),
    ("read(5<socket:[70]>, 0x10, 9", "11 exit(0) = ?"),
    ("close(5<pipe:[70]>", "11 exit(0) = ?"),
    ("nanosleep(0x10, NULL", "11 exit(0) = ?"),
  )
  expect around(blocked, others) == ""
}

test "a call that began before the blocked one doesn't count" {
  calls = [
    `mkdir("/data", 0777) = 0`,
    "20 write(4<pipe:[70]>, 0x10, 9 <unfinished ...>",
    "{pipe_read} <unfinished ...>",
    "20 <... write resumed>) = 9",
    "<... read resumed>) = 9",
  ]
  stdout = "1.000000 0.000000 10 mkdir /data\n1.000000 0.000000 20 wait 10\n"
  expect imported(log_of(calls.join("; "))) == CommandResult { stdout }
}

test "a wait that run would warn of is shortened" {
  log = """
    10 1.000000 wait4(-1, NULL, 0, NULL) = 11 <1.000009>
    11 2.000000 mkdir("/data", 0777) = 0 <0.000005>
    """
  stdout = "1.000000 1.000005 10 wait 11\n2.000000 0.000005 11 mkdir /data\n"
  expect imported(log) == CommandResult { stdout }
}
