import random
import ./sample_logs { idle_calls }

fn converted(log: Str) -> Imported { convert(log, Folders([copy "/data".bytes])) }

// Draws the life of thread 11, as a log and as the lines that a trace should have for it.
type Life {
  rng: random.Rng,
  log: Text = "",
  expected: List<Text> = [],
  now: Int = 1,   // In seconds.
  idle: Int = 0,  // Since the last of those lines.
}

fn Life.add(edit self, thread: Int, text: Str) { @log.add("{thread} {@now}.0 {text}\n") }

// Returns how long the call took. If it's split, others do all that could wake it.
fn Life.call(edit self, first_half: Str, second_half: Str, is_split: Bool = false) -> Int {
  duration = @rng.below(9)
  @add(
    11,
    "{first_half}{if is_split { " <unfinished ...>" } else { "{second_half} <{duration}.0>" }}",
  )
  @now += duration
  if is_split {
    @add(20, "+++ exited with 0 +++")
    @add(10, "write(8<pipe:[70]>, 0x10, 9) = 9 <0.0>")
    @add(10, "futex(0x10, FUTEX_WAKE, 1) = 1 <0.0>")
    @add(11, "<... {first_half.cut('(').0} resumed>{second_half} <{duration}.0>")
  }

  duration
}

fn Life.keep(edit self, duration: Int, words: Str) {
  @expected.push("{@now - duration}.000000 {duration}.000000 10/11 {words}")
  @idle = 0
}

fn Life.keep_wait(edit self, duration: Int, thread: Int) {
  @keep(duration + @idle, "wait {thread}")
}

fn Life.step(edit self) {
  @now += @rng.below(3)
  match @rng.below(12) {
    0..=4 => {
      (first_half, second_half) = idle_calls[@rng.below(idle_calls.size)]
      duration = @call(first_half, second_half, is_split: @rng.chance(0.5))
      @idle += duration
    }
    5 => @keep_wait(@call("futex(0x10, FUTEX_WAIT, 0, NULL", ") = 0", is_split: true), 10)
    6 => @keep_wait(@call("wait4(30, ", "NULL, 0, NULL) = 30"), 30)
    7 => @keep(@call(`access("/data/in", F_OK`, ") = 0"), "stat /data/in")
    8 => _ = @call(`access("/data/in", F_OK`, ") = -1 ENOENT (No such file)")  // It's contradicted.
    9 => _ = @call("nanosleep(0x10, ", "NULL) = 0", is_split: true)
    10 => _ = @call("poll([\{fd=5<socket:[9]>}], 1, 9000", ") = 1 ([\{fd=5, revents=POLLIN}])")
    else => {
      @add(11, "+++ exited with 0 +++")
      @begin()
    }
  }
}

fn Life.begin(edit self) {
  @add(10, "clone(flags=CLONE_THREAD) = 11 <0.0>")
  @idle = 0
}

test "a wait takes all of its thread's idle time since its last call, and no other time" (
  seed: Int,
  length: u8,
) {
  var life = Life { rng: random.new(seed) }
  life.add(10, `open("/data/in", O_RDONLY) = 3</data/in> <0.0>`)
  life.begin()
  for _ in 0..length { life.step() }
  expect converted(life.log).lines.filter(line => line.words().get(2) == "10/11") == life.expected
}

test "a wait never reaches back into its thread's previous call, or to before time began" {
  (above, duration, wait) = each(
    (`10 1.0 access("/data", F_OK) = 0 <1.0>`, "1.000009", "2.000000 5.000000"),
    (`10 1.0 access("/data", F_OK) = 0 <4.5>`, "1.0", "5.000000 2.000000"),
    (`20 1.0 access("/data", F_OK) = 0 <1.0>`, "9000000000.0", "0.000000 7.000000"),
  )
  timeout = "10 2.0 poll([], 0, 1000) = 0 (Timeout) <{duration}>\n"
  log = "{above}\n{timeout.repeat(3)}10 5.0 wait4(30, NULL, 0, NULL) = 30 <2.0>"
  expect converted(log).lines.last() == "{wait} 10 wait 30"
}

const interrupted = ") = ? ERESTART_RESTARTBLOCK (Interrupted by signal)"

// Thread 11 makes the call three times, and signals interrupt the first two. Meanwhile, thread 12
// blocks on the same things, and thread 10 may make a call.
fn made_thrice(calls: [Text], result: Str, meanwhile: Str, is_split: Bool) -> List<Text> {
  var log = """
    10 0.0 mknod("/data/p", S_IFIFO|0666) = 0 <0.0>
    10 0.0 open("/data/p", O_RDWR) = 6</data/p> <0.0>
    10 0.0 access("/data", F_OK) = 0 <0.0>
    10 0.0 clone(flags=CLONE_THREAD) = 11 <0.0>
    10 0.0 clone(flags=CLONE_THREAD) = 12 <0.0>

    """
  for at, call in calls {
    ending = "{if at < 2 { interrupted } else { ") = {result}" }} <1.0>"
    log.add("12 {2 * at}.0 {calls[0]} <unfinished ...>\n")
    log.add("11 {2 * at}.0 {call}{if is_split { " <unfinished ...>" } else { ending }}\n")
    log.add("10 {2 * at + 1}.0 {meanwhile} <0.0>\n")
    if is_split {
      log.add("11 {2 * at + 1}.0 <... {call.cut('(').0} resumed>{ending}\n")
    }

    log.add("12 {2 * at + 1}.0 <... {calls[0].cut('(').0} resumed>) = 1 <1.0>\n")
  }

  converted(log + "11 6.0 wait4(30, NULL, 0, NULL) = 30 <1.0>").lines
}

test "a restart_syscall has the same trace as making its call again" {
  call: Text = each(
    "poll([\{fd=7<pipe:[70]>, events=POLLIN}], 1, 9000",
    "poll([\{fd=6</data/p>, events=POLLIN}], 1, 9000",
    "futex(0x10, FUTEX_WAIT_PRIVATE, 0, \{tv_sec=9}",
    "nanosleep(\{tv_sec=9}, 0x10",
  )
  result = each("0", "1", "-1 ETIMEDOUT (Connection timed out)")
  meanwhile = each(
    "write(8<pipe:[70]>, 0x10, 9) = 9",
    "write(6</data/p>, 0x10, 9) = 9",
    "futex(0x10, FUTEX_WAKE, 1) = 1",
    "exit(0) = ?",
  )
  is_split = each(true, false)

  // After the first time, strace no longer says which call it was.
  restarts = [call.cut('(').0, "restart_syscall"].map(
    name => "restart_syscall(<... resuming interrupted {name} ...>"
  )
  expect made_thrice([copy call] + restarts, result, meanwhile, is_split)
    == made_thrice(List.filled(3, call), result, meanwhile, is_split)
}

test "a file that's made where a pipe or a link has been is new, and keeps its holes" {
  made = each(
    `mknod("/data/a", S_IFIFO|0666)`,
    `symlink("in", "/data/a")`,
    `link("/data/in", "/data/a")`,
  )
  (freed, first_line) = each(
    (`unlink("/data/a")`, "folder /data"),
    (`rename("/data/a", "/data/b")`, "folder /data"),
    (`rename("/data/c", "/data/a")`, "file /data/c 9"),
  )
  log = """
    10 1.0 {made} = 0 <0.0>
    10 1.0 {freed} = 0 <0.0>
    10 1.0 open("/data/a", O_RDWR|O_CREAT) = 3</data/a> <0.0>
    10 1.0 ftruncate(3</data/a>, 9) = 0 <0.0>
    10 1.0 read(3</data/a>, 0x10, 9) = 9 <0.0>
    """
  expect converted(log).lines[0] == first_line
}

test "copies may take longer in all than any one call can, and the first may be split" {
  copying = "sendfile(4<socket:[90]>, 3</data/a>, NULL, 9"
  log = """
    10 1.0 open("/data/a", O_RDONLY) = 3</data/a> <0.0>
    10 1.0 {copying} <unfinished ...>
    10 1.0 <... sendfile resumed>) = 9 <9000000000.0>
    10 1.0 {copying}) = 9 <9000000000.000001>
    """
  expect converted(log).warnings[0]
    .contains("for 18000000000.000001 seconds, the first on line 3 (the call began on line 2).")
}
