// A plain model of what each call has to do with, worked out from its paths and its result. It
// doesn't use the file system's touches, so it can judge the graph that's made from those.
import ./original { Step }
import ./operation { Handle }
import ./range_map { Range }
import ./trace { Name, Trace }

// A file or a folder is known by a number that the model gives it. The root is 0.
type Entry = (Int, Name)

const nowhere = Range { start: 0, end: 0 }

pub data Footprint {
  call: Int,
  names_seen: List<Entry> = [],
  names_changed: List<Entry> = [],
  listed: Int? = none,
  handle: Handle? = none,
  closed: List<Handle> = [],
  file: Int? = none,
  seen: Range = nowhere,
  changed: Range = nowhere,
  grown: Range = nowhere,
  syncs: Bool = false,
}

// Returns whether the two calls share more than a folder, a file or a descriptor's number.
pub fn Footprint.has_reason_to_follow(self, earlier: Footprint) -> Bool {
  share_a_name = @disturbs_names_of(earlier) or earlier.disturbs_names_of(self)
  share_an_open = @handle == earlier.call
    or @closed.any(handle => handle == earlier.call or handle == earlier.handle)
  share_bytes = @file == earlier.file
    and (overlap(@changed, earlier.changed)
      or overlap(@changed, earlier.seen)
      or overlap(@seen, earlier.changed)
      or overlap(@seen, earlier.grown))

  share_a_name or share_an_open or share_bytes or @syncs_change_by(earlier)
}

pub fn Footprint.syncs_change_by(self, earlier: Footprint) -> Bool {
  changed_bytes = earlier.file == @file and not earlier.changed.is_empty()
  @syncs and (changed_bytes or earlier.names_changed.any(entry => entry.0 == @file))
}

fn Footprint.disturbs_names_of(self, other: Footprint) -> Bool {
  @names_changed.any(entry => other.names_seen.has(entry) or entry.0 == other.listed)
}

fn overlap(a: Range, b: Range) -> Bool { max(a.start, b.start) < min(a.end, b.end) }

pub fn footprints(recording: Trace, steps: [Step]) -> List<Footprint> {
  var model = Model {}
  for item in recording.existing {
    names = recording.paths[item.path].names
    var unused = Footprint { call: -1 }
    for depth in 1..=names.size {
      if model.find(names[..depth], edit unused) is none { _ = model.create(edit unused) }
    }

    model.sizes[model.sizes.size - 1] = item.size else 0
  }

  List.filled_by(steps.size, call => model.follow(call, steps[call], recording))
}

type Model {
  entries: Map<Entry, Int> = Map(),
  sizes: List<Int> = [0],
  opened: Map<Handle, Int> = Map(),
}

fn Model.follow(edit self, call: Int, step: Step, recording: Trace) -> Footprint {
  var mark = Footprint { call, handle: step.handle }
  if step.handle is some(handle) { mark.file = @opened[handle] }
  worked = step.outcome.answer is :value(_)
  size = if mark.file is some(file) { @sizes[file] } else { 0 }
  match step.operation {
    :open(path, mode) => {
      found = @find(recording.paths[path].names, edit mark)
      if not worked { return mark }
      mark.file = found else @create(edit mark)
      @opened[u32(call)] = mark.file else panic("it was just set")
      if mode.truncates and found is not none { @change(edit mark, Range.onward_from(0), 0) }
    }
    :close(handles) => mark.closed = handles
    :read(_, range) => if worked and not range.is_empty() {
      mark.seen = if range.end <= size { range } else { Range.onward_from(range.start) }
    }
    :write(_, range) => @change(edit mark, range, max(size, range.end))
    :append(_, count) => {
      mark.seen = Range.onward_from(size - 1)
      @change(edit mark, Range.onward_from(size), size + count)
    }
    :measure(_) => mark.seen = Range.onward_from(size - 1)
    :resize(_, new_size) => @change(edit mark, Range.onward_from(new_size), new_size)
    :sync(_) => mark.syncs = true
    :named(:stat(path)) => if @find(recording.paths[path].names, edit mark) is some(file) {
      mark.file = file
      mark.seen = Range.onward_from(@sizes[file] - 1)
    }
    :named(:list(path)) => mark.listed = @find(recording.paths[path].names, edit mark)
    :named(:mkdir(path)) => {
      _ = @find(recording.paths[path].names, edit mark)
      if worked { _ = @create(edit mark) }
    }
    :named(:rmdir(path) | :unlink(path)) => {
      found = @find(recording.paths[path].names, edit mark)
      if step.operation is :named(:rmdir(_)) { mark.listed = found }
      if worked { @rebind(edit mark, none) }
    }
    :named(:rename(from, to)) => {
      moved = @find(recording.paths[from].names, edit mark)
      if worked and from != to { @rebind(edit mark, none) }
      mark.listed = @find(recording.paths[to].names, edit mark)
      if worked and from != to { @rebind(edit mark, moved) }
    }
    :settled(_) => {}
  }

  mark
}

fn Model.find(self, path: [Name], edit mark: Footprint) -> Int? {
  var at = 0
  for name in path {
    mark.names_seen.push((at, name))
    at = try @entries.get((at, name))
  }

  at
}

// Changes the name that was seen last.
fn Model.rebind(edit self, edit mark: Footprint, file: Int?) {
  entry = mark.names_seen[mark.names_seen.size - 1]
  mark.names_changed.push(entry)
  if file is some(id) { @entries[entry] = id } else { @entries.swap_remove(entry) }
}

fn Model.create(edit self, edit mark: Footprint) -> Int {
  @sizes.push(0)
  @rebind(edit mark, @sizes.size - 1)
  @sizes.size - 1
}

fn Model.change(edit self, edit mark: Footprint, range: Range, new_size: Int) {
  file = mark.file else panic("only a call on a file changes bytes")
  mark.changed = range
  mark.grown = Range { start: @sizes[file], end: new_size }
  @sizes[file] = new_size
}
