// What a replay follows: who each call releases when it finishes, and how long its thread computes
// before making it. One schedule serves every device.
import sorted { SortedMap }
import ./followers { Followers, overlaps_computing }
import ./graph { Graph, Node }
import ./original { Step }
import ./progress { Progress }
import ./trace { Call, CallId, Nanos, ProcessId, ThreadId, TimedId, Trace }

pub data Schedule {
  followers: Followers,
  compute: List<Nanos>,                     // For each call.
  remainders: Map<TimedId, Nanos> = Map(),  // For each `wait` that has one.
} where compute.size == followers.overlap_counts.size

// The computing that comes after all of the call's waits, even those that overlap the rest of it.
pub fn Schedule.remainder_of(self, call: TimedId) -> Nanos { @remainders.get(call) else 0 }

// Every call is made as soon as its dependencies allow.
pub fn ignoring_threads(graph: Graph) -> Schedule {
  Schedule {
    followers: Followers(graph, has_threads: false),
    compute: List.filled(graph.call_count, 0),
  }
}

// Each thread also makes one call at a time, and computes between them as it did in the trace.
pub fn with_threads(recording: Trace, steps: [Step], take graph: Graph) -> Schedule {
  var remainders = wait_remainders(recording)
  mark_shared_closes(recording, steps, edit graph)
  add_thread_order(recording, remainders, edit graph)
  var compute = compute_times(recording.calls, graph)
  followers = Followers(graph)
  cut_time_counted_twice(recording.calls, followers, edit compute, edit remainders)
  Schedule { followers, compute, remainders }
}

// A last close still waits for every use, but only its own process's come before its computing.
fn mark_shared_closes(recording: Trace, steps: [Step], edit graph: Graph) {
  for at in 0..graph.edges.size {
    edge = graph.edges[at]
    if edge.reason is not :handle or steps[edge.call].operation is not :close([_, ..]) { continue }

    users = graph.members_of(edge.before)
    own = users.filter(user => recording.process_of(user) == recording.process_of(edge.call))
    if own.size == users.size { continue }

    // The first call is joined with itself, so that even a single one is behind a join. A call's
    // joins are released after its other followers, so in a tie with `thread`, a chain says
    // `handle`.
    var group = own.first()
    for user in own { group = graph.join(group, user) }
    graph.add_edge(group, edge.call, :handle)
    graph.set_reason(at, :shared)
  }
}

// A `wait`'s remainder is the part of its duration after all that it waited for had ended. The
// thread that it waited for was computing then, with no later call to show it.
fn wait_remainders(recording: Trace) -> Map<CallId, Nanos> {
  // Only a `wait` has one, and it's no longer than the `wait` was.
  claim every id, remainder in result {
    id < recording.calls.size
      and recording.calls[id].action is :wait(_)
      and 0 < remainder <= recording.calls[id].end - recording.calls[id].start
  }

  // The time that the awaited calls took is never turned into computing.
  claim every id, remainder in result { follows_awaited(recording, id, remainder) }

  var remainders = Map<CallId, Nanos>()

  // For each thread and process, when all that a `wait` for it would wait for had ended.
  var thread_ends = List<Nanos>.filled(recording.threads.size, 0), process_ends = copy thread_ends
  for at, call in recording.calls {
    invariant every id, end in thread_ends { thread_had_ended_by(recording.calls[..at], id, end) }

    invariant every id, end in process_ends {
      process_had_ended_by(recording.calls[..at], recording.process_ids, id, end)
    }

    var end = call.end
    if call.action is :wait(awaited) {
      awaited_end = match awaited {
        :thread(id) => thread_ends[id]
        :process(id) => process_ends[id]
        :nobody => call.end  // None of its time was computing.
      }

      began = max(call.start, awaited_end)
      if call.end > began { remainders[u32(at)] = call.end - began }
      end = max(end, awaited_end)
    }

    for thread in [call.thread, if call.action is :fork(child) { child } else { call.thread }] {
      process = recording.process_ids[thread]
      thread_ends[thread] = max(thread_ends[thread], end)
      process_ends[process] = max(process_ends[process], end)
    }
  }

  remainders
}

spec fn follows_awaited(recording: Trace, id: CallId, remainder: Int) -> Bool {
  call = recording.calls.get(id) else return false
  above = recording.calls[..id]
  match call.action {
    :wait(:thread(thread)) => thread_had_ended_by(above, thread, call.end - remainder)
    :wait(:process(process)) =>
      process_had_ended_by(above, recording.process_ids, process, call.end - remainder)
    else => false
  }
}

// Whether the thread's calls, and its forks, had all ended by the given time.
spec fn thread_had_ended_by(calls: [Call], thread: Int, time: Int) -> Bool {
  every call in calls {
    if call.thread == thread or (call.action is :fork(child) and child == thread) {
      call.end <= time
    }
  }
}

// The same, for all of the process's threads.
spec fn process_had_ended_by(calls: [Call], ids: [ProcessId], process: Int, time: Int) -> Bool {
  every call in calls {
    if is_in(ids, call.thread, process)
        or (call.action is :fork(child) and is_in(ids, child, process)) {
      call.end <= time
    }
  }
}

spec fn is_in(ids: [ProcessId], thread: ThreadId, process: Int) -> Bool {
  thread < ids.size and ids[thread] == process
}

fn add_thread_order(recording: Trace, remainders: Map<CallId, Nanos>, edit graph: Graph) {
  var progress = Progress(recording)

  // The calls so far, by when they ended. Of those that ended together, it keeps the last listed.
  var launchers = SortedMap<Nanos, Node>.new()
  for position, call in recording.calls {
    id = u32(position)
    if progress.of_thread(call.thread) is some(previous) {
      graph.add_edge(previous, id, :thread)
    } else {
      // Nothing says who started this thread. If it kept its recorded start, a pipeline's later
      // stages could never gain from faster storage, so it follows the last call that had ended.
      var ended = launchers.iter().at_most(call.start).descending()
      graph.add_edge(ended.next()?.value, id, :launch)
    }

    awaited = if call.action is :wait(other) {
      progress.of_awaited(other, edit graph)
    } else {
      none
    }

    if awaited is not none and remainders.has(id) { graph.add_edge(awaited, id, :awaited) }

    // A `wait` with no remainder finishes as soon as it's made, so what stands for a `wait`'s end
    // is a join with what it waited for.
    done = graph.join(awaited, id)
    progress.advance(call.thread, done)
    if call.action is :fork(child) {
      progress.advance(child, graph.join(progress.of_thread(child), id))
    }

    _ = launchers.put(call.end, done)
  }
}

// The pause before a call counts as waiting until the last call that it follows has ended, and as
// computing after that.
fn compute_times(calls: [Call], graph: Graph) -> List<Nanos> {
  claim result.size == calls.size

  // No time counts as computing if it also passes in a wait, or came before the trace began.
  claim every edge in graph.edges {
    if edge.reason is not :append | :shared | :awaited
        and edge.call < calls.size
        and result[edge.call] > 0 {
      calls[edge.call].start - result[edge.call] >= recorded_end(calls, graph, edge.before)
    }
  }

  claim every at, compute in result {
    any call in calls { call.start <= calls[at].start - compute }
  }

  // None is lost, since the computing goes back as far as one of those.
  claim every at, compute in result {
    began = calls[at].start - compute
    (every call in calls { began <= call.start }) or any edge in graph.edges {
      edge.call == at
        and edge.reason is not :append | :shared | :awaited
        and began <= recorded_end(calls, graph, edge.before)
    }
  }

  first = calls.min_by(call => call.start) else return []
  var ends = calls.map(call => call.end)
  for at, (others, member) in graph.joins {
    invariant ends.size == calls.size + at
    invariant every node, end in ends { end == recorded_end(calls, graph, node) }

    ends.push(max(ends[others], ends[member]))
  }

  var ready = List.filled(calls.size, first.start)
  for at, edge in graph.edges {
    invariant every done in graph.edges[..at] {
      if done.reason is not :append | :shared | :awaited {
        done.call < calls.size and ready[done.call] >= recorded_end(calls, graph, done.before)
      }
    }

    invariant every call, time in ready {
      time == first.start
        or (time > first.start and any done in graph.edges {
          done.call == call
            and done.reason is not :append | :shared | :awaited
            and time == recorded_end(calls, graph, done.before)
        })
    }

    if overlaps_computing(edge.reason) { continue }
    ready[edge.call] = max(ready[edge.call], ends[edge.before])
  }

  List.filled_by(ready.size, call => max(calls[call].start - ready[call], 0))
}

// When the call ended in the trace, or for a join, when the last of its calls did.
spec fn recorded_end(calls: [Call], graph: Graph, node: Int) -> Int {
  decreases node

  if 0 <= node < calls.size { return calls[node].end }
  (others, member) = graph.joins.get(node - calls.size) else return 0
  if others >= node or member >= node { return 0 }
  max(recorded_end(calls, graph, others), recorded_end(calls, graph, member))
}

// A `wait` can be recorded as overlapping calls that a replay puts before it or after it, such as
// those of its own thread. Its remainder and their pauses are then the same time. With skew, two
// pauses can be too. So this follows a replay on storage that takes no time, and cuts any computing
// that would end later than it did in the trace.
fn cut_time_counted_twice(
  calls: [Call],
  followers: Followers,
  edit compute: [Nanos],
  edit remainders: Map<CallId, Nanos>,
) {
  first = calls.min_by(call => call.start) else return

  // For each node, when its waits are over, and once it's done, when it finished.
  var times = List.filled(followers.wait_counts.size, first.start)
  var overlap_ends = List.filled(calls.size, first.start)
  var wait_counts = copy followers.wait_counts, done_nodes = List<Node>()
  for at, call in calls {
    compute[at] = min(compute[at], max(call.start - times[at], 0))
    times[at] = max(times[at] + compute[at], overlap_ends[at])
    if edit remainders.get(u32(at)) is some(remainder) {
      remainder = min(remainder, max(call.end - times[at], 0))
      times[at] += remainder
    }

    done_nodes.push(u32(at))
    while done_nodes.pop() is some(node) {
      for follower in followers.of(node) {
        match follower {
          :overlapping(later, _) => overlap_ends[later] = max(overlap_ends[later], times[node])
          :blocked(later, _) => times[later] = max(times[later], times[node])
          :join(join) => {
            times[join] = max(times[join], times[node])
            wait_counts[join] -= 1
            if wait_counts[join] == 0 { done_nodes.push(join) }
          }
        }
      }
    }
  }
}
