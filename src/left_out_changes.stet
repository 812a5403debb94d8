// A remaining call may read what a left-out process wrote, so a replay still makes that process's
// changes, off the clock. It makes each as late as it can, so that those which no remaining call
// needs don't even take up space on the disk. A left-out call that changed nothing is skipped.
import ./graph { Edge, Graph, Node }
import ./infer { Tracker }
import ./left_out { LeftOut }
import ./operation { Handle }
import ./original { Step }
import ./trace { CallId, Trace }

pub type Fate = remains | untimed | skipped

// Calls go by their positions in the whole trace.
pub type Changes {
  pub readonly fates: List<Fate>,
  handles: Set<Handle>,  // The open files that the changes are made through.
  order: Graph,          // What the calls that are made have to follow, to keep their results.
}

// `changed` says of each call whether it changed a file or a folder.
pub fn Changes.new(whole: Trace, steps: [Step], changed: [Bool], absent: LeftOut) -> Changes {
  var fates = whole.calls.map(call => if absent.has(call.thread) { Fate.skipped } else { :remains })
  var handles = Set<Handle>()
  for id, step in steps {
    if fates[id] is :remains or not changed[id] { continue }
    fates[id] = :untimed
    handle = step.handle else continue
    handles.add(handle)
    if fates[handle] is :skipped { fates[handle] = :untimed }
  }

  var tracker = Tracker(steps.size)
  if fates.has(:untimed) {
    _ = original.run(whole, (call, touches) => {
      if fates[call] is :skipped { return }

      // No result depends on when a file is synced, and a change's file is never closed.
      tracker.add(call, touches.filter(touch => touch is not :synced(_) | :closed(_)))
    })
  }

  Changes { fates, handles, order: tracker.finish() }
}

pub fn Changes.with_nothing_left_out(call_count: Size) -> Changes {
  Changes { fates: List.filled(call_count, Fate.remains), handles: Set(), order: Graph(call_count) }
}

// A change can be made after the remaining processes have all closed its file.
pub fn Changes.keep_open(self, take step: Step) -> Step {
  if edit step.operation is :close(closed) { closed.retain(handle => not @handles.has(handle)) }
  step
}

// Adds the order to the remaining calls' graph, where a change is just a join of what it follows.
// That graph goes by TimedId, so `nodes` has what stands there for each of the order's nodes.
pub fn Changes.add_orderings(self, ids: [CallId], edit graph: Graph) {
  var nodes = List<Node?>.filled(@order.call_count, none)
  for timed, id in ids { nodes[id] = u32(timed) }
  for edge in @order.edges {
    while nodes.size <= edge.before {
      (others, member) = @order.joins[nodes.size - @order.call_count]
      group = nodes[others]
      nodes.push(if nodes[member] is some(node) { graph.join(group, node) } else { group })
    }

    before = nodes[edge.before] else continue
    if @fates[edge.call] is :remains and nodes[edge.call] is some(timed) {
      graph.add_ordering(Edge { before, call: timed, reason: edge.reason })
    } else {
      nodes[edge.call] = graph.join(nodes[edge.call], before)
    }
  }
}

// Returns, in order, the changes that the call needs and that no other has. `reached` starts empty,
// and is kept from one call to the next.
pub fn Changes.needed_by(self, call: CallId, edit reached: List<Bool>) -> List<CallId> {
  if @order.edges.is_empty() { return [] }

  reached.grow_to(@order.node_count(), false)
  var needed = List<CallId>(), pending = List<Node>()
  @push_followed(call, edit pending)
  while pending.pop() is some(node) {
    if replace(edit reached[node], true) { continue }
    if node >= @order.call_count {
      (others, member) = @order.joins[node - @order.call_count]
      pending.extend([others, member])
    } else if @fates[node] is :untimed {
      needed.push(node)
      @push_followed(node, edit pending)
    }
  }

  needed.sorted()
}

fn Changes.push_followed(self, call: CallId, edit pending: List<Node>) {
  for edge in @order.edges[@order.edges.partition_point(other => other.call < call)..] {
    if edge.call != call { break }
    pending.push(edge.before)
  }
}
