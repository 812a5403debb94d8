// Gives each thread and process of a trace an id of its own, though its number may be used again.
import ./trace { Awaited, Process, ProcessId, Thread, ThreadId }

pub type Threads {
  pub readonly all: List<Thread> = [],
  pub readonly process_ids: List<ProcessId> = [],  // For each thread.
  latest: Map<Thread, ThreadId> = Map(),           // The last thread to have had each number.
  processes: Map<Process, Life> = Map(),           // The last process to have had each number.
}

// A thread with a lower id than its process's belonged to an earlier process.
data Life { id: ProcessId, has_exited: Bool = false }

pub fn Threads.new() -> Threads { Threads {} }

// Returns what a `wait` names, which may have ended. To other processes, a first thread's number
// stands for its whole process.
pub fn Threads.awaited(edit self, thread: Thread, caller: Thread) -> Awaited {
  id = @latest.get(thread) else @add(thread)
  if thread.number == thread.process and thread.process != caller.process {
    :process(@life_of(thread).id)
  } else {
    :thread(id)
  }
}

// Returns the thread that makes a call or is forked. If its process had exited, that's a new one.
pub fn Threads.running(edit self, thread: Thread) -> ThreadId {
  if @life_of(thread).has_exited { @processes[thread.process] = Life { id: u32(@all.size) } }
  @in_latest_process(thread)
}

// An `exit` ends all of its process's threads. A trace may show it more than once, as one for each.
pub fn Threads.exiting(edit self, thread: Thread) -> ThreadId {
  @life_of(thread).has_exited = true
  @in_latest_process(thread)
}

// If the process is new, the caller goes on to add the thread.
fn Threads.life_of(edit self, thread: Thread) -> edit Life {
  @processes.get_or_insert(thread.process, Life { id: u32(@all.size) })
}

fn Threads.in_latest_process(edit self, thread: Thread) -> ThreadId {
  first_thread = @life_of(thread).id
  if @latest.get(thread) is some(id) and id >= first_thread { id } else { @add(thread) }
}

fn Threads.add(edit self, thread: Thread) -> ThreadId {
  id = u32(@all.size)
  process = @life_of(thread).id
  @process_ids.push(process)
  @all.push(thread)
  @latest[thread] = id
  id
}
