// Which calls have to wait for which. They go by their positions in the trace that the graph was
// made for, so in a `Timed` each is a TimedId.
import ./trace { CallId }

// A node below `call_count` is a call. Any other is a join, which is done when both its parts are.
// With joins, m calls that each wait for the same n calls take m + n entries, and not m * n.
pub type Node = u32

pub type Reason =
  // The dependencies, which are all that `deps` prints.
  | path
  | handle
  | bytes
  | size
  | append
  | sync
  // A schedule renames a last close's `handle` dependency to this, if it takes in other processes.
  | shared
  // A schedule adds these three, which aren't dependencies. They keep each thread's calls in order,
  // and a `wait`'s remainder after what it waited for.
  | thread
  | launch
  | awaited

pub data Edge { before: Node, call: CallId, reason: Reason }

pub type Graph {
  pub readonly call_count: Size,
  pub readonly joins: List<(Node, Node)> = [],
  pub readonly edges: List<Edge> = [],

  // These aren't dependencies. They only keep calls in order around changes that were left out.
  pub readonly orderings: List<Edge> = [],
}

pub fn Graph.new(call_count: Size) -> Graph { Graph { call_count } }

pub fn Graph.node_count(self) -> Int { @call_count + @joins.size }

// Returns a node for a group with one more member. An empty group is none.
pub fn Graph.join(edit self, group: Node?, member: Node) -> Node {
  claim @edges == old @edges and @call_count == old @call_count

  others = group else return member
  @joins.push((others, member))
  u32(@node_count() - 1)
}

pub fn Graph.add_edge(edit self, before: Node?, call: CallId, reason: Reason) {
  claim @call_count == old @call_count
  claim every added in @edges {
    (old @edges).has(added) or (added.call == call and added.before == before)
  }

  node = before else return
  edge = Edge { before: node, call, reason }
  if @edges.last() != edge { @edges.push(edge) }
}

pub fn Graph.add_ordering(edit self, edge: Edge) { @orderings.push(edge) }

pub fn Graph.set_reason(edit self, edge: Size, reason: Reason) { @edges[edge].reason = reason }

// Returns the members of a group, beginning with the last to join it.
pub fn Graph.members_of(self, group: Node) -> List<Node> {
  var members = List<Node>(), rest = group
  while rest >= @call_count {
    (others, member) = @joins[rest - @call_count]
    members.push(member)
    rest = others
  }

  members.push(rest)
  members
}

// Visits each pair of calls that has an edge once, with joins spelled out as their calls. It relies
// on each call's edges having been added together.
pub fn Graph.each_pair<E>(self, visit: fn(Edge) fails E) {
  var visited_for = List<CallId?>.filled(@node_count(), none), stack = List<Node>()
  for edge in @edges {
    stack.push(edge.before)
    while stack.pop() is some(node) {
      invariant if edge.before < @call_count {
        every left in stack { left == edge.before }
      }

      if visited_for[node] == edge.call { continue }
      visited_for[node] = edge.call
      if node < @call_count {
        visit(Edge { ..edge, before: node })
      } else {
        (others, member) = @joins[node - @call_count]
        stack.extend([member, others])
      }
    }
  }
}
