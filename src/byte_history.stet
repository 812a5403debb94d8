// Which calls last changed each part of one file, and which have relied on it since.
//
// A file's size isn't one resource, or writes to different parts of a growing file would all wait
// for each other. A call that sees where the file ends reads everything from there on, and a call
// that sets where it ends writes everything from there on.
import ./graph { Graph, Reason }
import ./range_map { Range, RangeMap }
import ./readers { Readers }
import ./trace { CallId }

pub type ByteHistory {
  writers: RangeMap<Writer>,
  readers: Readers = Readers(),
  growth: List<Access> = [],  // The calls that took the size across each range, in order.
}

// Just after the call, the file has at least this size.
pub data Writer { call: CallId, size: Int }
data Access { call: CallId, range: Range }

// The call is on record as having written bytes or changed the size.
pub spec fn ByteHistory.was_changed_by(self, call: CallId) -> Bool {
  (any writer: Writer { writer.call == call and @writers.has_value(writer) })
    or any step in @growth { step.call == call }
}

// Any edge that's new makes the call wait for a change.
pub spec fn ByteHistory.only_waits_for_changes(
  self,
  graph: Graph,
  was: Graph,
  call: CallId,
) -> Bool {
  graph.call_count == was.call_count and every edge in graph.edges {
    was.edges.has(edge) or (edge.call == call and @was_changed_by(edge.before))
  }
}

// The only change that can be new is the given call's.
pub spec fn ByteHistory.only_gained(self, was: ByteHistory, call: CallId?) -> Bool {
  every other: CallId {
    if @was_changed_by(other) { was.was_changed_by(other) or other == call }
  }
}

pub fn ByteHistory.new() -> ByteHistory {
  claim every call: CallId { not result.was_changed_by(call) }

  ByteHistory { writers: RangeMap.new() }
}

pub fn ByteHistory.wait_to_read(self, edit graph: Graph, call: CallId, range: Range) {
  claim @only_waits_for_changes(graph, old graph, call)

  var is_last_byte_written = false
  @writers.each(range, (part, writer) => {
    graph.add_edge(writer.call, call, :bytes)
    is_last_byte_written = part.end == range.end and writer.size >= range.end
  })

  // A hole has no writer, but it's only there once the file has grown past it.
  if not is_last_byte_written { @wait_for_size(edit graph, call, range.end, :size) }
}

// Waits for the call that made the file this large, unless it was from the start.
pub fn ByteHistory.wait_for_size(self, edit graph: Graph, call: CallId, size: Int, reason: Reason) {
  claim @only_waits_for_changes(graph, old graph, call)

  grower = @growth.get(@growth.partition_point(step => step.range.end < size)) else return
  if grower.range.start < size { graph.add_edge(grower.call, call, reason) }
}

pub fn ByteHistory.wait_for_writers(
  self,
  edit graph: Graph,
  call: CallId,
  range: Range,
  reason: Reason,
) {
  claim @only_waits_for_changes(graph, old graph, call)

  @writers.each(range, (_, writer) => graph.add_edge(writer.call, call, reason))
}

pub fn ByteHistory.wait_to_change(
  edit self,
  edit graph: Graph,
  call: CallId,
  range: Range,
  reason: Reason,
) {
  claim @only_gained(old self, none)
  claim graph.call_count == (old graph).call_count
  claim every edge in graph.edges { (old graph).edges.has(edge) or edge.call == call }

  @wait_for_writers(edit graph, call, range, reason)

  // The readers can be forgotten, since whatever waits for this call waits for them too.
  for group in @readers.remove(edit graph, range) { graph.add_edge(group, call, reason) }
}

pub fn ByteHistory.add_read(edit self, call: CallId, range: Range) {
  claim @only_gained(old self, none)

  @readers.add(call, range)
}

pub fn ByteHistory.add_change(edit self, writer: Writer, range: Range) {
  claim @only_gained(old self, writer.call)

  @writers.set(range, writer)
}

pub fn ByteHistory.add_growth(edit self, call: CallId, range: Range) {
  claim @only_gained(old self, call)

  @growth.push(Access { call, range })
}

pub fn ByteHistory.add_resize(edit self, call: CallId, size: Int) {
  claim @only_gained(old self, call)

  @add_change(Writer { call, size }, Range.onward_from(size))
  @growth.truncate(@growth.partition_point(step => step.range.start < size))
  if edit @growth.last() is some(step) { step.range.end = min(step.range.end, size) }
}
