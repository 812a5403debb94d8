// Timeouts and interrupted calls, whose time goes to the next `wait`, and `restart_syscall`.
import random
import server/scenarios { CommandResult }
import ../main { retrace }
import ../run_tests/helpers as runs { slow_device }
import ../sample_logs { idle_calls }
import ./helpers { imported, open_a, translated }

with scenarios

test "a thread that wakes on a timer waits for all but the time between its timeouts" {
  log = """
    10    1.000000 clone3(\{flags=CLONE_VM|CLONE_FS|CLONE_FILES|CLONE_SIGHAND|CLONE_THREAD|CLONE_SYSVSEM, exit_signal=0, stack=0x7f100000, stack_size=0x7fff80} => \{parent_tid=[11]}, 88) = 11 <0.000100>
    10    1.100000 openat(AT_FDCWD</data>, "in", O_RDONLY) = 3</data/in> <0.001000>
    10    1.200000 read(3</data/in>,  <unfinished ...>
    11    1.500000 futex(0x7f200990, FUTEX_WAIT_PRIVATE, 0, \{tv_sec=40, tv_nsec=0}) = -1 ETIMEDOUT (Connection timed out) <40.000000>
    11    41.600000 futex(0x7f200940, FUTEX_WAKE_PRIVATE, 1) = 0 <0.000010>
    11    42.000000 futex(0x7f200994, FUTEX_WAIT_PRIVATE, 0, \{tv_sec=40, tv_nsec=0}) = -1 ETIMEDOUT (Connection timed out) <40.000000>
    11    82.500000 futex(0x7f200990, FUTEX_WAIT_PRIVATE, 0, \{tv_sec=40, tv_nsec=0} <unfinished ...>
    10    100.200000 <... read resumed>"ACGT"..., 4096) = 4096 <99.000000>
    10    101.000000 futex(0x7f200990, FUTEX_WAKE_PRIVATE, 1) = 1 <0.000010>
    11    101.001000 <... futex resumed>)    = 0 <18.501000>
    11    101.100000 +++ exited with 0 +++
    10    102.000000 +++ exited with 0 +++
    """
  stdout = """
    file /data/in 4096
    1.000000 0.000100 10 fork 10/11
    1.100000 0.001000 10 open /data/in r = 3
    1.200000 99.000000 10 read 3 4096
    2.500000 98.501000 10/11 wait 10
    102.000000 0.000000 10 exit

    """
  expect imported(log) == CommandResult { stdout }
}

test "a timeout is never a wait, and only the wait just after it takes its time" {
  log = """
    10    1.000000 clone(child_stack=NULL, flags=CLONE_CHILD_CLEARTID|CLONE_CHILD_SETTID|SIGCHLD, child_tidptr=0x7f000a10) = 20 <0.000100>
    10    1.100000 clone(child_stack=NULL, flags=CLONE_CHILD_CLEARTID|CLONE_CHILD_SETTID|SIGCHLD, child_tidptr=0x7f000a10) = 30 <0.000100>
    10    2.000000 futex(0x7f200990, FUTEX_WAIT_PRIVATE, 0, \{tv_sec=5, tv_nsec=0} <unfinished ...>
    20    3.000000 +++ exited with 0 +++
    10    7.000000 <... futex resumed>)      = -1 ETIMEDOUT (Connection timed out) <5.000000>
    10    7.500000 access("/data/done", F_OK) = -1 ENOENT (No such file or directory) <0.001000>
    10    8.000000 pselect6(0, NULL, NULL, NULL, \{tv_sec=2, tv_nsec=0}, NULL) = 0 (Timeout) <2.000000>
    10    10.250000 epoll_wait(4<anon_inode:[eventpoll]>,  <unfinished ...>
    30    11.000000 +++ exited with 0 +++
    10    13.250000 <... epoll_wait resumed>[], 16, 3000) = 0 <3.000000>
    10    13.500000 wait4(30, [\{WIFEXITED(s) && WEXITSTATUS(s) == 0}], WNOHANG, NULL) = 30 <0.000010>
    10    13.600000 wait4(20, [\{WIFEXITED(s) && WEXITSTATUS(s) == 0}], WNOHANG, NULL) = 20 <0.000010>
    10    14.000000 +++ exited with 0 +++
    """
  stdout = """
    1.000000 0.000100 10 fork 20
    1.100000 0.000100 10 fork 30
    3.000000 0.000000 20 exit
    7.500000 0.001000 10 stat /data/done = ENOENT
    11.000000 0.000000 30 exit
    8.500000 5.000010 10 wait 30
    13.600000 0.000010 10 wait 20
    14.000000 0.000000 10 exit

    """
  expect imported(log) == CommandResult { stdout }
}

test "however a thread idles until the work is done, only what it computed is left" {
  (first_half, second_half) = idle_calls[each(0..idle_calls.size)]
  log = """
    10 1.0 clone(flags=CLONE_THREAD) = 11 <0.0>
    10 1.0 open("/data/in", O_RDONLY) = 3</data/in> <0.0>
    10 1.0 read(3</data/in>,  <unfinished ...>
    11 1.0 {first_half}{second_half} <29.5>
    11 31.0 {first_half}{second_half} <29.0>
    11 60.0 futex(0x10, FUTEX_WAIT, 0, NULL <unfinished ...>
    10 61.0 <... read resumed>0x10, 4096) = 4096 <60.0>
    10 61.0 futex(0x10, FUTEX_WAKE, 1) = 1 <0.0>
    11 61.0 <... futex resumed>) = 0 <1.0>
    """
  report = retrace("run - -d {slow_device}", imported(log).stdout).stdout
  expect report.contains("d       0.500000000    1.00x  0.500000000")
}

test "a wait for a child goes on through another child's signal" {
  log = """
    10    1.000000 clone(child_stack=NULL, flags=CLONE_CHILD_CLEARTID|CLONE_CHILD_SETTID|SIGCHLD, child_tidptr=0x7f000a10) = 20 <0.000100>
    10    1.100000 clone(child_stack=NULL, flags=CLONE_CHILD_CLEARTID|CLONE_CHILD_SETTID|SIGCHLD, child_tidptr=0x7f000a10) = 30 <0.000100>
    20    1.200000 openat(AT_FDCWD</data>, "a", O_RDONLY) = 3</data/a> <0.001000>
    30    1.300000 openat(AT_FDCWD</data>, "b", O_RDONLY) = 3</data/b> <0.001000>
    10    2.000000 wait4(20,  <unfinished ...>
    20    2.100000 read(3</data/a>,  <unfinished ...>
    30    2.200000 read(3</data/b>, "ACGT"..., 4096) = 4096 <88.000000>
    30    91.000000 +++ exited with 0 +++
    10    91.001000 <... wait4 resumed>0x7ffc0000, 0, NULL) = ? ERESTARTSYS (To be restarted if SA_RESTART is set) <89.001000>
    10    91.002000 --- SIGCHLD \{si_signo=SIGCHLD, si_code=CLD_EXITED, si_pid=30, si_uid=0, si_status=0, si_utime=0, si_stime=0} ---
    10    91.100000 wait4(20,  <unfinished ...>
    20    100.100000 <... read resumed>"ACGT"..., 4096) = 4096 <98.000000>
    20    101.000000 +++ exited with 0 +++
    10    101.001000 <... wait4 resumed>[\{WIFEXITED(s) && WEXITSTATUS(s) == 0}], 0, NULL) = 20 <9.901000>
    10    101.100000 wait4(30, [\{WIFEXITED(s) && WEXITSTATUS(s) == 0}], 0, NULL) = 30 <0.000010>
    10    102.000000 +++ exited with 0 +++
    """
  stdout = """
    file /data/a 4096
    file /data/b 4096
    1.000000 0.000100 10 fork 20
    1.100000 0.000100 10 fork 30
    1.200000 0.001000 20 open /data/a r = 3
    1.300000 0.001000 30 open /data/b r = 3
    2.200000 88.000000 30 read 3 4096
    91.000000 0.000000 30 exit
    2.100000 98.000000 20 read 3 4096
    101.000000 0.000000 20 exit
    2.099000 98.902000 10 wait 20
    101.100000 0.000010 10 wait 30
    102.000000 0.000000 10 exit

    """
  expect imported(log) == CommandResult { stdout }
}

test "a wait never reaches back into its thread's previous call, or to before time began" {
  (above, duration, wait) = each(
    (`10 1.0 access("/data", F_OK) = 0 <1.0>`, "1.000009", "2.000000 5.000000"),
    (`10 1.0 access("/data", F_OK) = 0 <4.5>`, "1.0", "5.000000 2.000000"),
    (`20 1.0 access("/data", F_OK) = 0 <1.0>`, "9000000000.0", "0.000000 7.000000"),
  )
  timeout = "10 2.0 poll([], 0, 1000) = 0 (Timeout) <{duration}>\n"
  log = "{above}\n{timeout.repeat(3)}10 5.0 wait4(30, NULL, 0, NULL) = 30 <2.0>"
  expect imported(log).stdout.lines().last() == "{wait} 10 wait 30"
}

// Draws the life of thread 11, as a log and as the lines that a trace should have for it.
type Life {
  rng: random.Rng,
  log: Text = "",
  expected: List<Text> = [],
  now: Int = 1,   // In seconds.
  idle: Int = 0,  // Since the last of those lines.
}

fn Life.add(edit self, thread: Int, text: Str) { @log.add("{thread} {@now}.0 {text}\n") }

// Returns how long the call took. If it's split, others do all that could wake it.
fn Life.call(edit self, first_half: Str, second_half: Str, is_split: Bool = false) -> Int {
  duration = @rng.below(9)
  @add(
    11,
    "{first_half}{if is_split { " <unfinished ...>" } else { "{second_half} <{duration}.0>" }}",
  )
  @now += duration
  if is_split {
    @add(20, "+++ exited with 0 +++")
    @add(10, "write(8<pipe:[70]>, 0x10, 9) = 9 <0.0>")
    @add(10, "futex(0x10, FUTEX_WAKE, 1) = 1 <0.0>")
    @add(11, "<... {first_half.cut('(').0} resumed>{second_half} <{duration}.0>")
  }

  duration
}

fn Life.keep(edit self, duration: Int, words: Str) {
  @expected.push("{@now - duration}.000000 {duration}.000000 10/11 {words}")
  @idle = 0
}

fn Life.keep_wait(edit self, duration: Int, thread: Int) {
  @keep(duration + @idle, "wait {thread}")
}

fn Life.step(edit self) {
  @now += @rng.below(3)
  match @rng.below(12) {
    0..=4 => {
      (first_half, second_half) = idle_calls[@rng.below(idle_calls.size)]
      duration = @call(first_half, second_half, is_split: @rng.chance(0.5))
      @idle += duration
    }
    5 => @keep_wait(@call("futex(0x10, FUTEX_WAIT, 0, NULL", ") = 0", is_split: true), 10)
    6 => @keep_wait(@call("wait4(30, ", "NULL, 0, NULL) = 30"), 30)
    7 => @keep(@call(`access("/data/in", F_OK`, ") = 0"), "stat /data/in")
    8 => _ = @call(`access("/data/in", F_OK`, ") = -1 ENOENT (No such file)")  // It's contradicted.
    9 => _ = @call("nanosleep(0x10, ", "NULL) = 0", is_split: true)
    10 => _ = @call("poll([\{fd=5<socket:[9]>}], 1, 9000", ") = 1 ([\{fd=5, revents=POLLIN}])")
    else => {
      @add(11, "+++ exited with 0 +++")
      @begin()
    }
  }
}

fn Life.begin(edit self) {
  @add(10, "clone(flags=CLONE_THREAD) = 11 <0.0>")
  @idle = 0
}

test "a wait takes all of its thread's idle time since its last call, and no other time" (
  seed: Int,
  length: u8,
) {
  set_time_limit(120s)
  var life = Life { rng: random.new(seed) }
  life.add(10, `open("/data/in", O_RDONLY) = 3</data/in> <0.0>`)
  life.begin()
  for _ in 0..length { life.step() }
  ended = imported(life.log)
  lines = ended.stdout.lines().filter(line => line.words().get(2) == "10/11")
  expect ended.exit_code == 0 and lines.join("\n") == life.expected.join("\n")
}

test "a poll that's restarted still waits on its pipes" {
  log = """
    10    0.900000 pipe2([3<pipe:[70]>, 4<pipe:[70]>], 0) = 0 <0.000010>
    10    1.000000 clone(child_stack=NULL, flags=CLONE_CHILD_CLEARTID|CLONE_CHILD_SETTID|SIGCHLD, child_tidptr=0x7f000a10) = 20 <0.000100>
    10    1.100000 clone(child_stack=NULL, flags=CLONE_CHILD_CLEARTID|CLONE_CHILD_SETTID|SIGCHLD, child_tidptr=0x7f000a10) = 30 <0.000100>
    20    1.200000 openat(AT_FDCWD</data>, "in", O_RDONLY) = 5</data/in> <0.001000>
    10    2.000000 poll([\{fd=3<pipe:[70]>, events=POLLIN}], 1, -1 <unfinished ...>
    20    2.100000 read(5</data/in>,  <unfinished ...>
    30    3.000000 +++ exited with 0 +++
    10    3.001000 <... poll resumed>)       = ? ERESTART_RESTARTBLOCK (Interrupted by signal) <1.001000>
    10    3.002000 --- SIGCHLD \{si_signo=SIGCHLD, si_code=CLD_EXITED, si_pid=30, si_uid=0, si_status=0, si_utime=0, si_stime=0} ---
    10    3.100000 restart_syscall(<... resuming interrupted poll ...> <unfinished ...>
    20    50.100000 <... read resumed>"ACGT"..., 4096) = 4096 <48.000000>
    20    50.200000 write(4<pipe:[70]>, "ACGT"..., 4096) = 4096 <0.000010>
    10    50.201000 <... restart_syscall resumed>) = 1 <47.101000>
    20    51.000000 +++ exited with 0 +++
    10    52.000000 +++ exited with 0 +++
    """
  stdout = """
    file /data/in 4096
    1.000000 0.000100 10 fork 20
    1.100000 0.000100 10 fork 30
    1.200000 0.001000 20 open /data/in r = 5
    3.000000 0.000000 30 exit
    2.000000 1.001000 10 wait 30
    2.100000 48.000000 20 read 5 4096
    3.100000 47.101000 10 wait 20
    51.000000 0.000000 20 exit
    52.000000 0.000000 10 exit

    """
  expect imported(log) == CommandResult { stdout }
}

const interrupted = ") = ? ERESTART_RESTARTBLOCK (Interrupted by signal)"

// Thread 11 makes the call three times, and signals interrupt the first two. Meanwhile, thread 12
// blocks on the same things, and thread 10 may make a call.
fn made_thrice(calls: [Text], result: Str, meanwhile: Str, is_split: Bool) -> Text {
  var log = """
    10 0.0 mknod("/data/p", S_IFIFO|0666) = 0 <0.0>
    10 0.0 open("/data/p", O_RDWR) = 6</data/p> <0.0>
    10 0.0 access("/data", F_OK) = 0 <0.0>
    10 0.0 clone(flags=CLONE_THREAD) = 11 <0.0>
    10 0.0 clone(flags=CLONE_THREAD) = 12 <0.0>

    """
  for at, call in calls {
    ending = "{if at < 2 { interrupted } else { ") = {result}" }} <1.0>"
    log.add("12 {2 * at}.0 {calls[0]} <unfinished ...>\n")
    log.add("11 {2 * at}.0 {call}{if is_split { " <unfinished ...>" } else { ending }}\n")
    log.add("10 {2 * at + 1}.0 {meanwhile} <0.0>\n")
    if is_split {
      log.add("11 {2 * at + 1}.0 <... {call.cut('(').0} resumed>{ending}\n")
    }

    log.add("12 {2 * at + 1}.0 <... {calls[0].cut('(').0} resumed>) = 1 <1.0>\n")
  }

  ended = imported(log + "11 6.0 wait4(30, NULL, 0, NULL) = 30 <1.0>")
  expect ended.exit_code == 0
  ended.stdout
}

test "a restart_syscall has the same trace as making its call again" {
  call: Text = each(
    "poll([\{fd=7<pipe:[70]>, events=POLLIN}], 1, 9000",
    "poll([\{fd=6</data/p>, events=POLLIN}], 1, 9000",
    "futex(0x10, FUTEX_WAIT_PRIVATE, 0, \{tv_sec=9}",
    "nanosleep(\{tv_sec=9}, 0x10",
  )
  result = each("0", "1", "-1 ETIMEDOUT (Connection timed out)")
  meanwhile = each(
    "write(8<pipe:[70]>, 0x10, 9) = 9",
    "write(6</data/p>, 0x10, 9) = 9",
    "futex(0x10, FUTEX_WAKE, 1) = 1",
    "exit(0) = ?",
  )
  is_split = each(true, false)

  // After the first time, strace no longer says which call it was.
  restarts = [call.cut('(').0, "restart_syscall"].map(
    name => "restart_syscall(<... resuming interrupted {name} ...>"
  )
  expect made_thrice([copy call] + restarts, result, meanwhile, is_split)
    == made_thrice(List.filled(3, call), result, meanwhile, is_split)
}

test "a restart_syscall resumes its own thread's last interrupted call, or else what it names" {
  poll = "poll([\{fd=5<pipe:[70]>}], 1, -1{interrupted}"
  (above, name, words) = each(
    ("{poll}; 11 nanosleep(0x10, 0x20{interrupted}", "poll", "wait 20"),
    ("{poll}; nanosleep(0x10, 0x20{interrupted}", "nanosleep", ""),
    ("11 {poll}", "poll", "wait 10/11"),
    ("11 {poll}", "system call", ""),
  )
  calls = [
    above,
    "restart_syscall(<... resuming interrupted {name} ...> <unfinished ...>",
    "11 exit(0) = ?; 20 close(4<pipe:[70]>) = 0",
    "<... restart_syscall resumed>) = 1",
  ]
  expect translated(calls.join("; "), after: "{open_a}; clone(flags=CLONE_THREAD) = 11") == words
}
