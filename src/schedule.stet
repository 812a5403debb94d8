// What a replay follows: who each call releases when it finishes, and how long its thread computes
// before making it. One schedule serves every device.
import ./computing { compute_times, cut_time_counted_twice, wait_remainders }
import ./followers { Followers }
import ./graph { Graph }
import ./original { Step }
import ./thread_order { add_thread_order, mark_shared_closes }
import ./trace { Nanos, TimedId, Trace }

pub data Schedule {
  followers: Followers,
  compute: List<Nanos>,                     // For each call.
  remainders: Map<TimedId, Nanos> = Map(),  // For each `wait` that has one.
} where compute.size == followers.overlap_counts.size

// The computing that comes after all of the call's waits, even those that overlap the rest of it.
pub fn Schedule.remainder_of(self, call: TimedId) -> Nanos { @remainders.get(call) else 0 }

// Every call is made as soon as its dependencies allow.
pub fn ignoring_threads(graph: Graph) -> Schedule {
  Schedule {
    followers: Followers(graph, has_threads: false),
    compute: List.filled(graph.call_count, 0),
  }
}

// Each thread also makes one call at a time, and computes between them as it did in the trace.
pub fn with_threads(recording: Trace, steps: [Step], take graph: Graph) -> Schedule {
  var remainders = wait_remainders(recording)
  mark_shared_closes(recording, steps, edit graph)
  add_thread_order(recording, remainders, edit graph)
  var compute = compute_times(recording.calls, graph)
  followers = Followers(graph)
  cut_time_counted_twice(recording.calls, followers, edit compute, edit remainders)
  Schedule { followers, compute, remainders }
}
