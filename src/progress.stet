// How far each thread and each process has got, as a node of the graph that others can follow.
import ./graph { Graph, Node }
import ./trace { Awaited, ProcessId, ThreadId, Trace }

// Each process has a binary tree with its threads as the leaves. The root is at 1, and the branch
// at n joins those at 2n and 2n + 1. A `wait` only rejoins the branches above threads that have
// moved, so many waits for a process with many threads stay cheap.
pub type Progress {
  process_ids: [ProcessId],
  trees: List<List<Branch>>,  // For each process.
  leaves: List<Int>,          // For each thread, its position in its process's tree.
}

data Branch { node: Node? = none, is_stale: Bool = false }

pub fn Progress.new(recording: Trace) -> Progress {
  process_ids = recording.process_ids[..]
  var sizes = List.filled(process_ids.size, 0), leaves = List<Int>()
  for process in process_ids { sizes[process] += 1 }
  for process in process_ids {
    leaves.push(sizes[process])
    sizes[process] += 1
  }

  Progress { process_ids, trees: sizes.map(size => List.filled(size, Branch {})), leaves }
}

pub fn Progress.of_thread(self, thread: ThreadId) -> Node? {
  @trees[@process_ids[thread]][@leaves[thread]].node
}

pub fn Progress.advance(edit self, thread: ThreadId, node: Node) {
  edit tree = @trees[@process_ids[thread]]
  var at = @leaves[thread]
  tree[at].node = node
  while at > 1 and not tree[at / 2].is_stale {
    at /= 2
    tree[at].is_stale = true
  }
}

pub fn Progress.of_awaited(edit self, awaited: Awaited, edit graph: Graph) -> Node? {
  match awaited {
    :thread(id) => @of_thread(id)
    :process(id) => rejoin(edit @trees[id], 1, edit graph)
    :nobody => none
  }
}

fn rejoin(edit tree: List<Branch>, at: Int, edit graph: Graph) -> Node? {
  if tree[at].is_stale {
    left = rejoin(edit tree, 2 * at, edit graph)
    right = rejoin(edit tree, 2 * at + 1, edit graph)
    tree[at] = Branch { node: if right is some(node) { graph.join(left, node) } else { left } }
  }

  tree[at].node
}
