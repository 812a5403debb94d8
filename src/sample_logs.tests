// Draws logs of busy pipelines, which always make sense but are split and jittered at random.
import random

// `transfers` counts the successful reads and writes that it shows under /data.
pub data DrawnLog { text: Text = "", transfers: Int = 0 }

// Calls in which a thread only idles, as their two halves.
pub const idle_calls: List<(Text, Text)> = [
  ("futex(0x10, FUTEX_WAIT_PRIVATE, 0, \{tv_sec=9}", ") = -1 ETIMEDOUT (Connection timed out)"),
  ("futex_waitv(0x10, 1, 0, \{tv_sec=9}, CLOCK_MONOTONIC", ") = -1 ETIMEDOUT (Timed out)"),
  ("poll([\{fd=7<pipe:[70]>, events=POLLIN}], 1, 9000", ") = 0 (Timeout)"),
  ("ppoll([\{fd=7<pipe:[70]>, events=POLLIN}], 1, \{tv_sec=9}, NULL, 8", ") = 0 (Timeout)"),
  ("epoll_wait(4<anon_inode:[eventpoll]>, ", "[], 16, 9000) = 0"),
  ("epoll_pwait(4<anon_inode:[eventpoll]>, ", "[], 16, 9000, NULL, 8) = 0"),
  ("epoll_pwait2(4<anon_inode:[eventpoll]>, ", "[], 16, \{tv_sec=9}, NULL, 8) = 0"),
  ("select(8, [7<pipe:[70]>], NULL, NULL, \{tv_sec=9}", ") = 0 (Timeout)"),
  ("_newselect(8, [7<pipe:[70]>], NULL, NULL, \{tv_sec=9}", ") = 0 (Timeout)"),
  ("pselect6(0, NULL, NULL, NULL, \{tv_sec=9}, NULL", ") = 0 (Timeout)"),
  ("wait4(30, ", "0x10, 0, NULL) = ? ERESTARTSYS (To be restarted if SA_RESTART is set)"),
  ("wait4(-1, ", "0x10, 0, NULL) = -1 EINTR (Interrupted system call)"),
  ("waitpid(30, ", "0x10, 0) = ? ERESTARTSYS (To be restarted if SA_RESTART is set)"),
  ("waitid(P_PID, 30, ", "0x10, WEXITED, NULL) = ? ERESTARTSYS (To be restarted)"),
]

// A call in two halves. It opens the descriptor `opens` when it returns.
data Halves {
  name: Text,
  arguments: Text,
  result: Text,
  opens: Int? = none,
  start: Int = 0,
  transfers: Int = 0,
}

data Task { number: Int, process: Int, unfinished: Halves? = none }

type LogWriter {
  rng: random.Rng,
  log: DrawnLog = DrawnLog {},
  tasks: List<Task> = [Task { number: 10, process: 10 }],
  descriptors: Map<Int, Map<Int, Bool>>,  // For each process. An unfinished open's is false.
  next_number: Int = 11,
  now: Int = 1_000_000,  // In microseconds.
}

pub fn random_log(seed: Int, length: Int) -> DrawnLog {
  var writer = LogWriter { rng: random.new(seed), descriptors: Map() }
  writer.descriptors[10] = Map.of_pairs([(0, true)])  // It's from before the log began.
  writer.add(10, `access("/data", F_OK) = 0 <0.000001>`)
  for _ in 0..length { writer.step(writer.rng.below(writer.tasks.size)) }
  take writer.log
}

fn seconds(micros: Int) -> Text { "{micros / 1_000_000}.{(micros % 1_000_000).zero_pad(6)}" }

fn LogWriter.add(edit self, thread: Int, text: Str) {
  @now += @rng.below(10)
  @log.text.add("{thread} {seconds(@now)} {text}\n")
}

fn LogWriter.step(edit self, at: Int) {
  (number, process) = (@tasks[at].number, @tasks[at].process)
  if @tasks[at].unfinished.take() is some(call) {
    @finish(number, process, call, "<... {call.name} resumed>")
  } else if at > 0 and @rng.chance(0.1) {
    if number == process and @tasks.count(task => task.process == process) > 1 { return }
    @add(number, "+++ exited with 0 +++")
    _ = @tasks.remove(at)
  } else {
    call = Halves { ..@draw_call(process), start: @now }
    if @rng.chance(0.5) {
      return @finish(number, process, call, "{call.name}({call.arguments}")
    }

    @add(number, "{call.name}({call.arguments} <unfinished ...>")
    @tasks[at].unfinished = call
  }
}

fn LogWriter.finish(edit self, thread: Int, process: Int, call: Halves, before: Str) {
  duration = max(@now - call.start + @rng.below(60) - 20, 0)
  @add(thread, "{before}) = {call.result} <{seconds(duration)}>")
  if call.opens is some(number) { @descriptors[process][number] = true }
  @log.transfers += call.transfers
}

fn LogWriter.draw_call(edit self, process: Int) -> Halves {
  number = @rng.below(3)
  file = "{number}</data/a>"
  verb = if @rng.chance(0.5) { "read" } else { "write" }
  is_open = @descriptors[process].get(number)
  match @rng.below(14) {
    0..=4 if is_open == true => Halves {
      name: verb,
      arguments: "{file}, 0x10, 9",
      result: "9",
      transfers: 1,
    }
    5 if is_open == true => {
      @descriptors[process].swap_remove(number)
      Halves { name: "close", arguments: file, result: "0" }
    }
    0..=5 if is_open is none => {
      @descriptors[process][number] = false
      Halves { name: "open", arguments: `"/data/a", O_RDWR|O_CREAT`, result: file, opens: number }
    }
    6 => @draw_fork(process)
    7 => Halves {
      name: "wait4",
      arguments: "-1, NULL",
      result: "{10 + @rng.below(@next_number - 10)}",
    }
    8 => {
      result = if @rng.chance(0.5) { "0" } else { "-1 ENOENT (No such file or directory)" }
      Halves { name: "access", arguments: `"/data/a", F_OK`, result }
    }
    9 => Halves { name: "futex", arguments: "0x10, FUTEX_WAIT, 0", result: "0" }
    10 => {
      (first_half, second_half) = idle_calls[@rng.below(idle_calls.size)]
      call = first_half + second_half
      (name, some(rest)) = call.cut('(') else panic("a call has arguments")
      (arguments, some(result)) = rest.cut_text(") = ") else panic("a call has a result")
      Halves { name, arguments, result }
    }
    11 => @draw_submission()
    else => Halves { name: verb, arguments: "7<pipe:[70]>, 0x10, 9", result: "9" }
  }
}

// A buffer or a path may look like a request, and strace cuts a long list short.
fn LogWriter.draw_submission(edit self) -> Halves {
  files = ["0</data/a>", `9</data/b, \"}, {>(deleted)`, "8</database>", "7<pipe:[70]>"]
  opcodes = ["PREAD", "PWRITE", "PREADV", "PWRITEV", "FSYNC", "POLL"]
  buffer = `"}, {aio_lio_opcode=IOCB_CMD_PREAD, aio_fildes=0</data/a>"...`
  (shown, hidden) = (@rng.below(5), @rng.below(2))
  accepted = @rng.below(shown + hidden + 2) - 1
  var requests = List<Text>(), transfers = 0
  for at in 0..shown {
    (file, opcode) = (@rng.below(files.size), @rng.below(opcodes.size))
    fields = "aio_lio_opcode=IOCB_CMD_{opcodes[opcode]}, aio_fildes={files[file]}"
    requests.push("\{aio_data=0, {fields}, aio_buf=[\{iov_base={buffer}, iov_len=99}]}")
    if at < accepted and file < 2 and opcode < 4 { transfers += 1 }
  }

  if hidden > 0 { requests.push("...") }
  Halves {
    name: "io_submit",
    arguments: "0x10, {shown + hidden}, [{requests.join(", ")}]",
    result: if accepted < 0 {
      "-1 EAGAIN (Resource temporarily unavailable)"
    } else {
      "{accepted}"
    },
    transfers,
  }
}

fn LogWriter.draw_fork(edit self, process: Int) -> Halves {
  child = @next_number
  @next_number += 1
  is_thread = @rng.chance(0.5)
  @tasks.push(Task { number: child, process: if is_thread { process } else { child } })
  if not is_thread {
    @descriptors[child] = @descriptors[process].filter((_, is_open) => is_open)
  }

  flags = if is_thread { "CLONE_THREAD" } else { "SIGCHLD" }
  Halves { name: "clone", arguments: "flags={flags}", result: "{child}" }
}
