// Guesses which thread a blocked call was waiting for, from what happened between its two lines, or
// that it only idled.
import ./namespace { Inode }
import ./syscall { Outcome, Syscall }
import ./trace { Process, Thread }

pub type Wakers {
  last_end: Waker? = none,
  last_calls: Map<Channel, Waker> = Map(),  // The last call to have begun on each.
}

data Waker { line: Int, thread: Thread }

type Channel = pipe(List<u8>) | named_pipe(Inode) | futex(Process, address: List<u8>)

// The calls that can block until another thread does something.
type Kind = pipe | signal | poll | futex

pub type Blocked = idle | waiting_for(Thread)

pub fn Wakers.new() -> Wakers { Wakers {} }

pub fn Wakers.note_end(edit self, thread: Thread, line: Int) { @last_end = Waker { line, thread } }

pub fn Wakers.note_start(edit self, thread: Thread, call: Syscall, named_pipes: [Inode]) {
  // A thread that joins this one is often woken before the `+++` line.
  if call.name is "exit" | "exit_group" { @note_end(thread, call.lines.first) }
  for channel in channels(thread, call, named_pipes) {
    @last_calls[channel] = Waker { line: call.lines.first, thread }
  }
}

// This is for when the call returns. If it returns none, the call's time is computing.
pub fn Wakers.blocked(self, thread: Thread, call: Syscall, named_pipes: [Inode]) -> Blocked? {
  if is_idle(try kind_of(call, named_pipes), call.outcome) { return :idle }
  if call.lines.first == call.lines.last { return none }
  var wakers =
    channels(thread, call, named_pipes).filter_map(channel => copy @last_calls.get(channel))
  if @last_end is some(end) { wakers.push(end) }
  last = try wakers.max_by(waker => waker.line)
  if last.line > call.lines.first { :waiting_for(last.thread) } else { none }
}

fn kind_of(call: Syscall, named_pipes: [Inode]) -> Kind? {
  has_pipe = not call.pipes.is_empty() or not named_pipes.is_empty()
  match call.name {
    "open" | "openat" | "openat2" | "creat" if not named_pipes.is_empty() => :pipe
    "read" | "readv" | "preadv2" | "write" | "writev" | "pwritev2" if has_pipe => :pipe
    "splice" | "sendfile" | "sendfile64" | "tee" | "vmsplice" if has_pipe => :pipe
    "poll" | "ppoll" | "epoll_wait" | "epoll_pwait" | "epoll_pwait2" => :poll
    "select" | "_newselect" | "pselect6" => :poll
    "sigsuspend" | "rt_sigsuspend" => :signal
    else => if call.name.starts_with("futex") { :futex } else { none }
  }
}

// Nothing woke a call that timed out. A poll then returns 0, which strace may mark `(Timeout)`.
fn is_idle(kind: Kind, outcome: Outcome) -> Bool {
  match kind {
    :poll => outcome is :succeeded(value) and value.cut(' ').0 is "0"
    :futex => outcome is :failed("ETIMEDOUT")
    :pipe | :signal => false
  }
}

fn channels(thread: Thread, call: Syscall, named_pipes: [Inode]) -> List<Channel> {
  var found = call.pipes.map(pipe => Channel.pipe(pipe))
  for pipe in named_pipes { found.push(:named_pipe(pipe)) }
  if not call.name.starts_with("futex") { return found }

  // The fifth argument is a second futex, in the operations that have one.
  for at, argument in call.arguments {
    has_second =
      at == 4 and (call.arguments[1].contains("REQUEUE") or call.arguments[1].contains("WAKE_OP"))
    if at == 0 or has_second { found.push(:futex(thread.process, argument)) }
  }

  found
}
