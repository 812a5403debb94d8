// Works out which calls depend on which, from what each one touched in the original order.
import ./byte_history { ByteHistory, Writer }
import ./graph { Graph, Node }
import ./operation { FileId, Handle, Slot, Touch }
import ./original { Original }
import ./range_map { Range }
import ./trace { Call, CallId, Trace, is_other_than_read, is_read }

pub data Analysis { original: Original, graph: Graph }

pub fn analyze(recording: Trace) -> Analysis {
  claim if succeeds { keeps_reads_apart(result.graph, recording.calls) }

  var tracker = Tracker(recording.calls.size)
  first_run = original.run(recording, (call, touches) => {
    invariant tracker.keeps_reads_apart(recording.calls)

    tracker.add(call, touches)
  })

  Analysis { original: first_run, graph: tracker.finish() }
}

// A read never depends on a read. Each of its edges comes from one call, so no join can hide one.
pub spec fn keeps_reads_apart(graph: Graph, calls: [Call]) -> Bool {
  graph.call_count == calls.size and every edge in graph.edges {
    if is_read(calls, edge.call) { is_other_than_read(calls, edge.before) }
  }
}

pub spec fn Tracker.keeps_reads_apart(self, calls: [Call]) -> Bool {
  keeps_reads_apart(@graph, calls) and every other: CallId {
    if @files.were_changed_by(other) { is_other_than_read(calls, other) }
  }
}

// Everything is tracked by inode and not by path, so it follows a file through renames, and a new
// file with an old name starts afresh.
pub type Tracker {
  graph: Graph,
  slots: Map<Slot, SlotHistory> = Map(),
  handle_users: Map<Handle, Node> = Map(),
  files: Files = Files {},
}

// The call that last changed what has the name, and those that have looked it up since.
data SlotHistory { binder: CallId? = none, lookups: Node? = none }

// A folder's changes are those to its names. They don't wait for each other, but only for listings.
type FileHistory { bytes: ByteHistory, changes: Node? = none, listings: Node? = none }

type Files { histories: List<FileHistory> = [] }

spec fn Files.were_changed_by(self, call: CallId) -> Bool {
  any history in @histories { history.bytes.was_changed_by(call) }
}

fn Files.at(edit self, file: FileId) -> edit FileHistory {
  while @histories.size <= file { @histories.push(FileHistory { bytes: ByteHistory() }) }
  @histories[file]
}

pub fn Tracker.new(call_count: Size) -> Tracker { Tracker { graph: Graph(call_count) } }

pub fn Tracker.finish(take self) -> Graph { take @graph }

// Calls have to be added in their original order.
pub fn Tracker.add(edit self, call: CallId, touches: [Touch]) {
  claim @graph.call_count == (old @graph).call_count
  claim every other: CallId {
    if @files.were_changed_by(other) {
      (old @files).were_changed_by(other) or (other == call and not are_a_reads(touches))
    }
  }

  claim every edge in @graph.edges {
    (old @graph).edges.has(edge)
      or (edge.call == call
        and (not are_a_reads(touches)
          or touches.has(:used(edge.before))
          or (old @files).were_changed_by(edge.before)))
  }

  // These are two passes so that a call never waits for itself.
  for touch in touches { @add_waits(call, touch) }
  for touch in touches { @record(call, touch) }
}

// A read uses its open file, and otherwise only looks.
pub spec fn are_a_reads(touches: [Touch]) -> Bool {
  every touch in touches { touch is :used(_) or touch.only_looks() }
}

fn Tracker.add_waits(edit self, call: CallId, touch: Touch) {
  claim @graph.call_count == (old @graph).call_count
  claim every other: CallId {
    if @files.were_changed_by(other) { (old @files).were_changed_by(other) }
  }

  claim every edge in @graph.edges {
    (old @graph).edges.has(edge)
      or (edge.call == call and match touch {
        :used(handle) => edge.before == handle
        else => not touch.only_looks() or (old @files).were_changed_by(edge.before)
      })
  }

  match touch {
    :looked_up(slot) => @graph.add_edge(@slots.get(slot)?.binder, call, :path)
    :rebound(slot) => {
      // The call has looked the name up too, so it waits for the last binder already.
      @graph.add_edge(@slots.get(slot)?.lookups, call, :path)
      @graph.add_edge(@files.at(slot.folder).listings, call, :path)
    }
    :listed(folder) => @graph.add_edge(@files.at(folder).changes, call, :path)
    :used(handle) => @graph.add_edge(handle, call, :handle)
    :closed(handle) => @graph.add_edge(@handle_users.get(handle) else handle, call, :handle)
    :read(file, range) => @files.at(file).bytes.wait_to_read(edit @graph, call, range)
    :saw_size_at_least(file, size) =>
      @files.at(file).bytes.wait_for_size(edit @graph, call, size, :size)
    :saw_size_at_most(file, size) => {
      @files.at(file).bytes.wait_for_writers(edit @graph, call, Range.onward_from(size), :size)
    }
    :wrote(file, range) => @files.at(file).bytes.wait_to_change(edit @graph, call, range, :bytes)
    :appended(file, range) => {
      edit bytes = @files.at(file).bytes
      bytes.wait_for_size(edit @graph, call, range.start, :append)
      bytes.wait_to_change(edit @graph, call, Range.onward_from(range.start), :append)
    }
    :resized(file, size) => {
      @files.at(file).bytes.wait_to_change(edit @graph, call, Range.onward_from(size), :size)
    }
    :grew(_, _) => {}
    :synced(file) => @graph.add_edge(@files.at(file).changes, call, :sync)
  }
}

fn Tracker.record(edit self, call: CallId, touch: Touch) {
  claim @graph.edges == (old @graph).edges and @graph.call_count == (old @graph).call_count
  claim every other: CallId {
    if @files.were_changed_by(other) {
      (old @files).were_changed_by(other)
        or (other == call and not touch.only_looks() and touch is not :used(_))
    }
  }

  match touch {
    :looked_up(slot) => {
      edit history = @slots.get_or_insert(slot, SlotHistory {})
      history.lookups = @graph.join(history.lookups, call)
    }
    :rebound(slot) => {
      @slots[slot] = SlotHistory { binder: call }
      @record_change(call, slot.folder)
    }
    :listed(folder) => {
      edit history = @files.at(folder)
      history.listings = @graph.join(history.listings, call)
    }
    :used(handle) => @handle_users[handle] = @graph.join(@handle_users.get(handle), call)
    :closed(handle) => _ = @handle_users.swap_remove(handle)
    :read(file, range) => @files.at(file).bytes.add_read(call, range)
    :saw_size_at_most(file, size) => @files.at(file).bytes.add_read(call, Range.onward_from(size))
    :wrote(file, range) => {
      @files.at(file).bytes.add_change(Writer { call, size: range.end }, range)
      @record_change(call, file)
    }
    :appended(file, range) => {
      tail = Range.onward_from(range.start)
      @files.at(file).bytes.add_change(Writer { call, size: range.end }, tail)
      @record_change(call, file)
    }
    :resized(file, size) => {
      @files.at(file).bytes.add_resize(call, size)
      @record_change(call, file)
    }
    :grew(file, range) => @files.at(file).bytes.add_growth(call, range)
    :saw_size_at_least(_, _) | :synced(_) => {}
  }
}

fn Tracker.record_change(edit self, call: CallId, file: FileId) {
  edit history = @files.at(file)
  history.changes = @graph.join(history.changes, call)
}
