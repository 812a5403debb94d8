// A graph turned around: for each node, who is waiting for it, and in what way.
import ./graph { Graph, Node, Reason }
import ./trace { TimedId }

pub type Follower =
  | join(Node)
  | blocked(TimedId, Reason)      // The call only begins to compute once this wait is over.
  | overlapping(TimedId, Reason)  // The call computes meanwhile, and is made when both are over.

// Threads that append to one log land in some order, but they weren't waiting for each other. Nor
// were processes that close a shared file, and nor is a thread waiting for another before it makes
// its `wait`. The trace's pauses and the replay both go by this, or a pause would be counted twice.
pub fn overlaps_computing(reason: Reason) -> Bool { reason is :append | :shared | :awaited }

pub type Followers {
  pub readonly wait_counts: List<u32>,  // For each node, the waits that come before its computing.
  pub readonly overlap_counts: List<u32>,  // For each call, the waits that overlap its computing.
  all: List<Follower>,  // Those of all the nodes, in order.
  offsets: List<u32>,  // Where each node's followers begin, and then where the last one's end.
}

// With no threads there's no computing for an edge to overlap.
pub fn Followers.new(graph: Graph, has_threads: Bool = true) -> Followers {
  var wait_counts = List.filled(graph.node_count(), u32(0))
  var overlap_counts = List.filled(graph.call_count, u32(0))
  var offsets = List.filled(graph.node_count() + 1, u32(0))
  each_follower(graph, has_threads, (before, follower) => {
    match follower {
      :join(node) | :blocked(node, _) => wait_counts[node] += 1
      :overlapping(call, _) => overlap_counts[call] += 1
    }

    offsets[before] += 1
  })

  // This is a counting sort. Each offset starts at its node's end, and is moved back as it fills.
  for node in 1..offsets.size { offsets[node] += offsets[node - 1] }
  var all = List.filled(offsets[graph.node_count()], Follower.join(0))
  each_follower(graph, has_threads, (before, follower) => {
    offsets[before] -= 1
    all[offsets[before]] = follower
  })

  Followers { wait_counts, overlap_counts, all, offsets }
}

fn each_follower(graph: Graph, has_threads: Bool, visit: fn(Node, Follower)) {
  for edge in reverse graph.edges {
    if has_threads and overlaps_computing(edge.reason) {
      visit(edge.before, :overlapping(edge.call, edge.reason))
    } else {
      visit(edge.before, :blocked(edge.call, edge.reason))
    }
  }

  // An ordering has no part in the trace's pauses, and a chain only shows it if it holds the call
  // up.
  for edge in reverse graph.orderings { visit(edge.before, :overlapping(edge.call, edge.reason)) }

  for at, (others, member) in graph.joins {
    join = Follower.join(u32(graph.call_count + at))
    visit(others, join)
    visit(member, join)
  }
}

pub fn Followers.of(self, node: Node) -> [Follower] { @all[@offsets[node]..@offsets[node + 1]] }
