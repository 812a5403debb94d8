// How far each thread and each process has got, as a node of the graph that others can follow.
import ./graph { Graph, Node }
import ./trace { Awaited, ProcessId, ThreadId, Trace }

pub type Progress {
  process_ids: [ProcessId],
  threads: List<ThreadProgress>,
  processes: List<ProcessProgress>,
}

data ThreadProgress { node: Node? = none, is_joined: Bool = true }

// Its threads are only joined when something waits for it, and only those that have moved since.
// So the graph stays linear, however many threads and waits there are.
data ProcessProgress { node: Node? = none, moved: List<ThreadId> = [] }

pub fn Progress.new(recording: Trace) -> Progress {
  Progress {
    process_ids: recording.process_ids,
    threads: List.filled(recording.threads.size, ThreadProgress {}),
    processes: List.filled(recording.threads.size, ProcessProgress {}),
  }
}

pub fn Progress.of_thread(self, thread: ThreadId) -> Node? { @threads[thread].node }

// The node has to come after the thread's previous one.
pub fn Progress.advance(edit self, thread: ThreadId, node: Node) {
  if @threads[thread].is_joined { @processes[@process_ids[thread]].moved.push(thread) }
  @threads[thread] = ThreadProgress { node, is_joined: false }
}

pub fn Progress.of_awaited(edit self, awaited: Awaited, edit graph: Graph) -> Node? {
  match awaited {
    :thread(id) => @of_thread(id)
    :process(id) => @of_process(id, edit graph)
  }
}

fn Progress.of_process(edit self, id: ProcessId, edit graph: Graph) -> Node? {
  edit process = @processes[id]
  while process.moved.pop() is some(thread) {
    node = @threads[thread].node else panic("a thread that has moved has a node")
    process.node = graph.join(process.node, node)
    @threads[thread].is_joined = true
  }

  process.node
}
