// Says what a blocked call's time was. Either it only idled, or it was waiting for a thread, which
// is guessed from what happened between the call's two lines.
import ./child_waits { is_child_wait }
import ./namespace { Inode }
import ./opening { opening_of }
import ./syscall { Outcome, Syscall }
import ./trace { Process, Thread }

pub type BlockedCalls {
  last_end: Waker? = none,
  last_calls: Map<Channel, Waker> = Map(),     // The last call to have begun on each.
  interrupted: Map<Thread, Blocking> = Map(),  // What a `restart_syscall` would resume.
}

// A thread that did something on this line, which may have woken another.
data Waker { line: Int, thread: Thread }

type Channel = pipe(List<u8>) | named_pipe(Inode) | futex(Process, address: List<u8>)

// What a call can block on, until another thread does something.
type Cause = pipe | signal | poll | futex | child

data Blocking { cause: Cause?, channels: List<Channel> = [] }

pub type Blocked = idle | waiting_for(Thread)

pub fn BlockedCalls.new() -> BlockedCalls { BlockedCalls {} }

pub fn BlockedCalls.note_end(edit self, thread: Thread, line: Int) {
  @last_end = Waker { line, thread }
  @interrupted.swap_remove(thread)
}

pub fn BlockedCalls.note_start(edit self, thread: Thread, call: Syscall, named_pipes: [Inode]) {
  // A thread that joins this one is often woken before the `+++` line.
  if call.name is "exit" | "exit_group" { @note_end(thread, call.lines.first) }
  blocking = @blocking(thread, call, named_pipes)
  for channel in blocking.channels {
    @last_calls[channel] = Waker { line: call.lines.first, thread }
  }

  if is_interrupted(call.outcome) { @interrupted[thread] = blocking }
}

// This is for when the call returns. If it returns none, the call's time is computing.
pub fn BlockedCalls.explain(self, thread: Thread, call: Syscall, named_pipes: [Inode]) -> Blocked? {
  blocking = @blocking(thread, call, named_pipes)
  cause = try blocking.cause
  if is_idle(cause, call.outcome) { return :idle }

  // A wait for a child says which one ended, so it needs no guess.
  if cause is :child or call.lines.first == call.lines.last { return none }
  var wakers = blocking.channels.filter_map(channel => copy @last_calls.get(channel))
  if @last_end is some(end) { wakers.push(end) }
  last = try wakers.max_by(waker => waker.line)
  if last.line > call.lines.first { :waiting_for(last.thread) } else { none }
}

fn BlockedCalls.blocking(self, thread: Thread, call: Syscall, named_pipes: [Inode]) -> Blocking {
  if call.name is "restart_syscall" {
    if @interrupted.get(thread) is some(resumed) { return resumed }

    // If the log began during the call, it only shows `<... resuming interrupted poll ...>`.
    return Blocking { cause: cause_of(call.arguments[0].words().get(3) else "") }
  }

  Blocking {
    cause: cause_of(call.name, not call.pipes.is_empty(), not named_pipes.is_empty()),
    channels: channels(thread, call, named_pipes),
  }
}

fn cause_of(name: [u8], has_unnamed_pipe: Bool = false, has_named_pipe: Bool = false) -> Cause? {
  if has_named_pipe and opening_of(name) is not none { return :pipe }
  if is_child_wait(name) { return :child }

  has_pipe = has_unnamed_pipe or has_named_pipe
  match name {
    "read" | "readv" | "preadv2" | "write" | "writev" | "pwritev2" if has_pipe => :pipe
    "splice" | "sendfile" | "sendfile64" | "tee" | "vmsplice" if has_pipe => :pipe
    "poll" | "ppoll" | "epoll_wait" | "epoll_pwait" | "epoll_pwait2" => :poll
    "select" | "_newselect" | "pselect6" => :poll
    "sigsuspend" | "rt_sigsuspend" => :signal
    else => if name.starts_with("futex") { :futex } else { none }
  }
}

// Nothing woke a call that timed out. A poll then returns 0, which strace may mark `(Timeout)`.
fn is_idle(cause: Cause, outcome: Outcome) -> Bool {
  match cause {
    :poll => outcome is :succeeded(value) and value.cut(' ').0 is "0"
    :futex => outcome is :failed("ETIMEDOUT")
    :child => is_interrupted(outcome)
    :pipe | :signal => false
  }
}

fn is_interrupted(outcome: Outcome) -> Bool {
  outcome is :failed(error) and (error is "EINTR" or error.starts_with("ERESTART"))
}

fn channels(thread: Thread, call: Syscall, named_pipes: [Inode]) -> List<Channel> {
  var found = call.pipes.map(pipe => Channel.pipe(pipe))
  for pipe in named_pipes { found.push(:named_pipe(pipe)) }
  if not call.name.starts_with("futex") { return found }

  // The fifth argument is a second futex, in the operations that have one.
  for at, argument in call.arguments {
    has_second =
      at == 4 and (call.arguments[1].contains("REQUEUE") or call.arguments[1].contains("WAKE_OP"))
    if at == 0 or has_second { found.push(:futex(thread.process, argument)) }
  }

  found
}
