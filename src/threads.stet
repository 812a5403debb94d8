// Gives each thread of a trace an id of its own, though the trace may use its number again.
import ./trace { Process, Thread, ThreadId }

pub type Threads {
  pub readonly all: List<Thread> = [],
  latest: Map<Thread, ThreadId> = Map(),  // The last thread to have had each number.
  processes: Map<Process, Life> = Map(),  // The last process to have had each number.
}

// A thread with a lower id than `first_thread` belonged to an earlier process.
data Life { first_thread: Size = 0, has_exited: Bool = false }

pub fn Threads.new() -> Threads { Threads {} }

// Returns the thread that a `wait` names, which may have ended.
pub fn Threads.awaited(edit self, thread: Thread) -> ThreadId {
  @latest.get(thread) else @add(thread)
}

// Returns the thread that makes a call or is forked. If its process had exited, that's a new one.
pub fn Threads.running(edit self, thread: Thread) -> ThreadId {
  if edit @processes.get(thread.process) is some(life) and life.has_exited {
    life = Life { first_thread: @all.size }
  }

  @in_latest_process(thread)
}

// An `exit` ends all of its process's threads. A trace may show it more than once, as one for each.
pub fn Threads.exiting(edit self, thread: Thread) -> ThreadId {
  @processes.get_or_insert(thread.process, Life {}).has_exited = true
  @in_latest_process(thread)
}

fn Threads.in_latest_process(edit self, thread: Thread) -> ThreadId {
  first_thread = @processes.get(thread.process)?.first_thread else 0
  if @latest.get(thread) is some(id) and id >= first_thread { id } else { @add(thread) }
}

fn Threads.add(edit self, thread: Thread) -> ThreadId {
  id = u32(@all.size)
  @all.push(thread)
  @latest[thread] = id
  id
}
