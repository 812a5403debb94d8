// Turns a graph of dependencies into all that each call waits for, given that it has a thread.
import sorted { SortedMap }
import ./graph { Graph, Node }
import ./original { Step }
import ./progress { Progress }
import ./trace { Nanos, TimedId, Trace }

// A last close still waits for every use, but only its own process's come before its computing.
pub fn mark_shared_closes(recording: Trace, steps: [Step], edit graph: Graph) {
  for at in 0..graph.edges.size {
    edge = graph.edges[at]
    if edge.reason is not :handle or steps[edge.call].operation is not :close([_, ..]) { continue }

    users = graph.members_of(edge.before)
    own = users.filter(user => recording.process_of(user) == recording.process_of(edge.call))
    if own.size == users.size { continue }

    // The first call is joined with itself, so that even a single one is behind a join. A call's
    // joins are released after its other followers, so in a tie with `thread`, a chain says
    // `handle`.
    var group = own.first()
    for user in own { group = graph.join(group, user) }
    graph.add_edge(group, edge.call, :handle)
    graph.set_reason(at, :shared)
  }
}

// Each call follows its thread's previous one, its `fork` or its launch, and what a `wait` awaited.
pub fn add_thread_order(recording: Trace, remainders: Map<TimedId, Nanos>, edit graph: Graph) {
  var progress = Progress(recording)

  // The calls so far, by when they ended. Of those that ended together, it keeps the last listed.
  var launchers = SortedMap<Nanos, Node>.new()
  for position, call in recording.calls {
    id = u32(position)
    if progress.of_thread(call.thread) is some(previous) {
      graph.add_edge(previous, id, :thread)
    } else {
      // Nothing says who started this thread. If it kept its recorded start, a pipeline's later
      // stages could never gain from faster storage, so it follows the last call that had ended.
      var ended = launchers.iter().at_most(call.start).descending()
      graph.add_edge(ended.next()?.value, id, :launch)
    }

    awaited = if call.action is :wait(other) {
      progress.of_awaited(other, edit graph)
    } else {
      none
    }

    if awaited is not none and remainders.has(id) { graph.add_edge(awaited, id, :awaited) }

    // A `wait` with no remainder finishes as soon as it's made, so what stands for a `wait`'s end
    // is a join with what it waited for.
    done = graph.join(awaited, id)
    progress.advance(call.thread, done)
    if call.action is :fork(child) {
      progress.advance(child, graph.join(progress.of_thread(child), id))
    }

    _ = launchers.put(call.end, done)
  }
}
