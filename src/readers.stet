// Which calls have relied on each part of one file since that part last changed.
//
// In a single map, a large read would have to join every piece that small reads had cut its range
// into. So such a read begins a new layer, and a layer is only merged into the one below when it's
// about as large. Then n reads take about n log n joins, however they overlap.
import ./graph { Graph, Node }
import ./range_map { Range, RangeMap }
import ./trace { CallId }

// A read that meets more pieces of the top layer than this begins a new one.
const max_pieces = 4

pub type Readers {
  layers: List<RangeMap<Node>> = [],
  unsorted: List<(Range, CallId)> = [],  // Most files never change, so these needn't be sorted.
}

pub fn Readers.new() -> Readers { Readers {} }

pub fn Readers.add(edit self, call: CallId, range: Range) { @unsorted.push((range, call)) }

// Forgets who has read the range, and returns groups that hold just those calls.
pub fn Readers.remove(edit self, edit graph: Graph, range: Range) -> List<Node> {
  claim graph.edges == (old graph).edges and graph.call_count == (old graph).call_count

  for (wanted, call) in replace(edit @unsorted, []) { @sort_in(edit graph, wanted, call) }

  var groups = List<Node>()
  for edit layer in @layers {
    layer.each(range, (_, group) => groups.push(group))
    layer.clear(range)
  }

  groups
}

fn Readers.sort_in(edit self, edit graph: Graph, range: Range, call: CallId) {
  claim graph.edges == (old graph).edges and graph.call_count == (old graph).call_count

  while @layers is [.., below, top] and 2 * top.run_count() >= below.run_count() {
    merged = @layers.remove(@layers.size - 1)
    merged.each(Range.onward_from(0), (part, group) => @join_top(edit graph, part, group))
  }

  has_room = @layers.last() is some(top) and not top.has_more_runs_than(max_pieces, range)
  if not has_room { @layers.push(RangeMap.new()) }
  @join_top(edit graph, range, call)
}

fn Readers.join_top(edit self, edit graph: Graph, range: Range, member: Node) {
  claim graph.edges == (old graph).edges and graph.call_count == (old graph).call_count

  edit top = @layers[@layers.size - 1]
  var overlaps = List<(Range, Node)>()
  top.each(range, (part, group) => overlaps.push((part, group)))
  top.set(range, member)
  for (part, group) in overlaps { top.set(part, graph.join(group, member)) }
}
