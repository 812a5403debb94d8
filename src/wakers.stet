// Guesses which thread a blocked call was waiting for, from what happened between its two lines.
import ./namespace { Inode }
import ./syscall { Syscall }
import ./trace { Process, Thread }

pub type Wakers {
  last_end: Waker? = none,
  last_calls: Map<Channel, Waker> = Map(),  // The last call to have begun on each.
}

data Waker { line: Int, thread: Thread }

type Channel = pipe(List<u8>) | named_pipe(Inode) | futex(Process, address: List<u8>)

pub fn Wakers.new() -> Wakers { Wakers {} }

pub fn Wakers.note_end(edit self, thread: Thread, line: Int) { @last_end = Waker { line, thread } }

pub fn Wakers.note_start(edit self, thread: Thread, call: Syscall, named_pipes: [Inode]) {
  // A thread that joins this one is often woken before the `+++` line.
  if call.name is "exit" | "exit_group" { @note_end(thread, call.lines.first) }
  for channel in channels(thread, call, named_pipes) {
    @last_calls[channel] = Waker { line: call.lines.first, thread }
  }
}

// This is for when the call returns.
pub fn Wakers.awaited_by(self, thread: Thread, call: Syscall, named_pipes: [Inode]) -> Thread? {
  if call.lines.first == call.lines.last or not can_be_woken(call, named_pipes) { return none }
  var wakers =
    channels(thread, call, named_pipes).filter_map(channel => copy @last_calls.get(channel))
  if @last_end is some(end) { wakers.push(end) }
  last = try wakers.max_by(waker => waker.line)
  if last.line > call.lines.first { last.thread } else { none }
}

fn can_be_woken(call: Syscall, named_pipes: [Inode]) -> Bool {
  has_pipe = not call.pipes.is_empty() or not named_pipes.is_empty()
  match call.name {
    "open" | "openat" | "openat2" | "creat" => not named_pipes.is_empty()
    "read" | "readv" | "preadv2" | "write" | "writev" | "pwritev2" => has_pipe
    "splice" | "sendfile" | "sendfile64" | "tee" | "vmsplice" => has_pipe
    "poll" | "ppoll" | "epoll_wait" | "epoll_pwait" | "epoll_pwait2" => true
    "select" | "_newselect" | "pselect6" | "sigsuspend" | "rt_sigsuspend" => true
    else => call.name.starts_with("futex")
  }
}

fn channels(thread: Thread, call: Syscall, named_pipes: [Inode]) -> List<Channel> {
  var found = call.pipes.map(pipe => Channel.pipe(pipe))
  for pipe in named_pipes { found.push(:named_pipe(pipe)) }
  if not call.name.starts_with("futex") { return found }

  // The fifth argument is a second futex, in the operations that have one.
  for at, argument in call.arguments {
    has_second =
      at == 4 and (call.arguments[1].contains("REQUEUE") or call.arguments[1].contains("WAKE_OP"))
    if at == 0 or has_second { found.push(:futex(thread.process, argument)) }
  }

  found
}
