// Works out which of a trace's time was computing: in the pause before each call, and in a `wait`.
import ./followers { Followers, overlaps_computing }
import ./graph { Graph, Node }
import ./trace { Call, Nanos, ProcessId, ThreadId, TimedId, Trace }

// A `wait`'s remainder is the part of its duration after all that it waited for had ended. The
// thread that it waited for was computing then, with no later call to show it.
pub fn wait_remainders(recording: Trace) -> Map<TimedId, Nanos> {
  // Only a `wait` has one, and it's no longer than the `wait` was.
  claim every id, remainder in result {
    id < recording.calls.size
      and recording.calls[id].action is :wait(_)
      and 0 < remainder <= recording.calls[id].end - recording.calls[id].start
  }

  // The time that the awaited calls took is never turned into computing.
  claim every id, remainder in result { follows_awaited(recording, id, remainder) }

  var remainders = Map<TimedId, Nanos>()

  // For each thread and process, when all that a `wait` for it would wait for had ended.
  var thread_ends = List<Nanos>.filled(recording.threads.size, 0), process_ends = copy thread_ends
  for at, call in recording.calls {
    invariant every id, end in thread_ends { thread_had_ended_by(recording.calls[..at], id, end) }

    invariant every id, end in process_ends {
      process_had_ended_by(recording.calls[..at], recording.process_ids, id, end)
    }

    var end = call.end
    if call.action is :wait(awaited) {
      awaited_end = match awaited {
        :thread(id) => thread_ends[id]
        :process(id) => process_ends[id]
        :nobody => call.end  // None of its time was computing.
      }

      began = max(call.start, awaited_end)
      if call.end > began { remainders[u32(at)] = call.end - began }
      end = max(end, awaited_end)
    }

    for thread in [call.thread, if call.action is :fork(child) { child } else { call.thread }] {
      process = recording.process_ids[thread]
      thread_ends[thread] = max(thread_ends[thread], end)
      process_ends[process] = max(process_ends[process], end)
    }
  }

  remainders
}

spec fn follows_awaited(recording: Trace, id: TimedId, remainder: Int) -> Bool {
  call = recording.calls.get(id) else return false
  above = recording.calls[..id]
  match call.action {
    :wait(:thread(thread)) => thread_had_ended_by(above, thread, call.end - remainder)
    :wait(:process(process)) =>
      process_had_ended_by(above, recording.process_ids, process, call.end - remainder)
    else => false
  }
}

// Whether the thread's calls, and its forks, had all ended by the given time.
spec fn thread_had_ended_by(calls: [Call], thread: Int, time: Int) -> Bool {
  every call in calls {
    if call.thread == thread or (call.action is :fork(child) and child == thread) {
      call.end <= time
    }
  }
}

// The same, for all of the process's threads.
spec fn process_had_ended_by(calls: [Call], ids: [ProcessId], process: Int, time: Int) -> Bool {
  every call in calls {
    if is_in(ids, call.thread, process)
        or (call.action is :fork(child) and is_in(ids, child, process)) {
      call.end <= time
    }
  }
}

spec fn is_in(ids: [ProcessId], thread: ThreadId, process: Int) -> Bool {
  thread < ids.size and ids[thread] == process
}

// The pause before a call counts as waiting until the last call that it follows has ended, and as
// computing after that.
pub fn compute_times(calls: [Call], graph: Graph) -> List<Nanos> {
  claim result.size == calls.size

  // No time counts as computing if it also passes in a wait, or came before the trace began.
  claim every edge in graph.edges {
    if edge.reason is not :append | :shared | :awaited
        and edge.call < calls.size
        and result[edge.call] > 0 {
      calls[edge.call].start - result[edge.call] >= recorded_end(calls, graph, edge.before)
    }
  }

  claim every at, compute in result {
    any call in calls { call.start <= calls[at].start - compute }
  }

  // None is lost, since the computing goes back as far as one of those.
  claim every at, compute in result {
    began = calls[at].start - compute
    (every call in calls { began <= call.start }) or any edge in graph.edges {
      edge.call == at
        and edge.reason is not :append | :shared | :awaited
        and began <= recorded_end(calls, graph, edge.before)
    }
  }

  first = calls.min_by(call => call.start) else return []
  var ends = calls.map(call => call.end)
  for at, (others, member) in graph.joins {
    invariant ends.size == calls.size + at
    invariant every node, end in ends { end == recorded_end(calls, graph, node) }

    ends.push(max(ends[others], ends[member]))
  }

  var ready = List.filled(calls.size, first.start)
  for at, edge in graph.edges {
    invariant every done in graph.edges[..at] {
      if done.reason is not :append | :shared | :awaited {
        done.call < calls.size and ready[done.call] >= recorded_end(calls, graph, done.before)
      }
    }

    invariant every call, time in ready {
      time == first.start
        or (time > first.start and any done in graph.edges {
          done.call == call
            and done.reason is not :append | :shared | :awaited
            and time == recorded_end(calls, graph, done.before)
        })
    }

    if overlaps_computing(edge.reason) { continue }
    ready[edge.call] = max(ready[edge.call], ends[edge.before])
  }

  List.filled_by(ready.size, call => max(calls[call].start - ready[call], 0))
}

// When the call ended in the trace, or for a join, when the last of its calls did.
spec fn recorded_end(calls: [Call], graph: Graph, node: Int) -> Int {
  decreases node

  if 0 <= node < calls.size { return calls[node].end }
  (others, member) = graph.joins.get(node - calls.size) else return 0
  if others >= node or member >= node { return 0 }
  max(recorded_end(calls, graph, others), recorded_end(calls, graph, member))
}

// A `wait` can be recorded as overlapping calls that a replay puts before it or after it, such as
// those of its own thread. Its remainder and their pauses are then the same time. With skew, two
// pauses can be too. So this follows a replay on storage that takes no time, and cuts any computing
// that would end later than it did in the trace.
pub fn cut_time_counted_twice(
  calls: [Call],
  followers: Followers,
  edit compute: [Nanos],
  edit remainders: Map<TimedId, Nanos>,
) {
  first = calls.min_by(call => call.start) else return

  // For each node, when its waits are over, and once it's done, when it finished.
  var times = List.filled(followers.wait_counts.size, first.start)
  var overlap_ends = List.filled(calls.size, first.start)
  var wait_counts = copy followers.wait_counts, done_nodes = List<Node>()
  for at, call in calls {
    compute[at] = min(compute[at], max(call.start - times[at], 0))
    times[at] = max(times[at] + compute[at], overlap_ends[at])
    if edit remainders.get(u32(at)) is some(remainder) {
      remainder = min(remainder, max(call.end - times[at], 0))
      times[at] += remainder
    }

    done_nodes.push(u32(at))
    while done_nodes.pop() is some(node) {
      for follower in followers.of(node) {
        match follower {
          :overlapping(later, _) => overlap_ends[later] = max(overlap_ends[later], times[node])
          :blocked(later, _) => times[later] = max(times[later], times[node])
          :join(join) => {
            times[join] = max(times[join], times[node])
            wait_counts[join] -= 1
            if wait_counts[join] == 0 { done_nodes.push(join) }
          }
        }
      }
    }
  }
}
