// Works out what must have existed before a trace's first call, and which calls don't fit.
import ./descriptors { Descriptors }
import ./file_size { FileSize }
import ./lazy_tree { FileKind, LazyTree, Sighting }
import ./operation { FileId, Handle, Operation }
import ./syscall { Lines }
import ./trace { Action, BadLine, Call, CallId, Errno, FilePath, Mode, Name, PathId, Trace }

// What a log says about a call, and a trace doesn't.
pub data Detail { lines: Lines, hint: Hint = :nothing }

pub type Hint =
  | nothing
  | stat(found: FileKind?)  // An `fstat` has this too.
  | open(found: FileKind?, name_was_freed: Bool)  // An ignored call may have freed its name.
  | unlink_if_used  // It's dropped unless the calls above used a file there.

// `lines` are the trace's `file` and `folder` lines. `dropped` has the calls that the others
// contradict, and each `unlink` that turned out not to be needed.
pub data Start { lines: List<Text>, dropped: Set<CallId> }

// What a `stat`, a `list` or a failed call saw. These change nothing, so they can be dropped.
type Look =
  | present(Sighting, FileKind?)
  | taken(Sighting)  // By something that was in a `mkdir`'s way.
  | missing(Sighting)
  | rename_missing(from_folder: Sighting, from: Sighting, to_folder: Sighting)
  | impossible

// There's a detail for each call.
pub fn infer(recording: Trace, details: [Detail]) -> Start {
  var descriptors = Descriptors(), files = Files { paths: recording.paths }
  var looks = Map<CallId, Look>(), needless = Set<CallId>()
  for at, call in recording.calls {
    (id, detail) = (u32(at), details[at])
    handle = descriptors.handle_of(recording.threads[call.thread].process, call.action)
    if files.look(call, handle, detail.hint) is some(look) {
      files.note_look(look)
      looks[id] = look
      continue
    }

    if detail.hint is :unlink_if_used
        and call.action is :named(:unlink(path))
        and not files.has_used(path) {
      needless.add(id)
      continue
    }

    _ = descriptors.call(id, call, recording.threads, operation => {
      files.perform(id, call.action, operation, detail)
    }) catch Errno(errno) {
      problem = "this call succeeded, but after the lines above it would fail with {errno.code}"
      fail BadLine { line: call.line, problem }
    }

    if handle is some(used) { files.note_use(used, call.action, detail.lines) }
  }

  if files.sizes.filter_map((_, size) => size.impossible_read()).min() is some(line) {
    fail BadLine { line, problem: "this read got more than its file held after the lines above it" }
  }

  dropped = settle(edit files.tree, looks).union(needless)
  files.fill_holes()
  Start { lines: files.starting_lines(), dropped }
}

// The other calls have had their say, so a look only adds what they left open. Returns the calls
// whose looks don't fit.
fn settle(edit tree: LazyTree, looks: Map<CallId, Look>) -> Set<CallId> {
  var contradicted = Set<CallId>()
  for id, look in looks {
    fits = match look {
      :present(sighting, kind) => tree.assume_present(sighting, kind)
      :taken(sighting) => tree.assume_present(sighting, none)
      :missing(sighting) => tree.assume_missing(sighting)
      :rename_missing(_, _, _) => true  // Either path could be to blame, so it decides nothing.
      :impossible => false
    }

    if not fits { contradicted.add(id) }
  }

  for id, look in looks {
    if contradicted.has(id) { continue }
    match look {
      :taken(sighting) => _ = tree.assume_present(sighting, :folder)  // It's only the likelier.
      :missing(sighting) => if not tree.assume_no_file_on_the_way(sighting) { contradicted.add(id) }
      :rename_missing(from_folder, from, to_folder) => if not rename_misses(
        edit tree,
        from_folder,
        from,
        to_folder,
      ) {
        contradicted.add(id)
      }
      :present(_, _) | :impossible => {}
    }
  }

  contradicted
}

// Linux follows the way to the source, then the way to the target, and then looks for the source.
fn rename_misses(
  edit tree: LazyTree,
  from_folder: Sighting,
  from: Sighting,
  to_folder: Sighting,
) -> Bool {
  for folder in [from_folder, to_folder] {
    if not tree.is_present(folder) { return tree.assume_no_file_on_the_way(folder) }
    if not tree.assume_present(folder, :folder) { return false }
  }

  tree.assume_missing(from)
}

type Files {
  paths: [FilePath],
  tree: LazyTree = LazyTree(),
  opened: Map<Handle, FileId> = Map(),
  sizes: Map<FileId, FileSize> = Map(),  // For each file that has been opened.
  seen: Set<FileId> = Set(),             // What a look has found, unless it showed a folder.
  slacks: Map<Handle, Int> = Map(),      // The file's slack, if an append left the position.
  freed: List<Sighting> = [],            // Where a freed name led, just before it was opened.
}

fn Files.note_look(edit self, look: Look) {
  if look is :present(sighting, none | some(:file)) | :taken(sighting)
      and sighting.target is some(file) {
    @seen.add(file)
  }
}

// A link from before the log may have been taken for the folder that it leads to.
fn Files.has_used(edit self, path: PathId) -> Bool {
  paths = @paths
  sighting = @tree.sight(paths[path].names)
  file = sighting.target else return false
  (@tree.is_present(sighting) or @seen.has(file)) and @tree.allows(file, :file)
}

// Returns none for a call that can't be dropped.
fn Files.look(edit self, call: Call, handle: Handle?, hint: Hint) -> Look? {
  paths = @paths
  kind = if hint is :stat(found) { found } else { none }
  if call.recorded is some(:error(errno)) { return @failure(call.action, errno) }
  match call.action {
    :named(:stat(path)) => :present(@tree.sight(paths[path].names), kind)
    :named(:list(path)) => :present(@tree.sight(paths[path].names), :folder)
    :fstat(_) => {
      file = @opened[try handle]
      :present(Sighting { reached: file, target: file }, kind)
    }
    else => none
  }
}

fn Files.failure(edit self, action: Action, errno: Errno) -> Look {
  paths = @paths
  match (action, errno) {
    (:named(:mkdir(path)), :exists) => :taken(@tree.sight(paths[path].names))
    (:open(path, mode), :exists) if mode.is_exclusive =>
      :present(@tree.sight(paths[path].names), none)
    (:named(:mkdir(path)), :missing) => :missing(@sight_folder_of(paths[path].names))
    (:open(path, mode), :missing) if mode.creates => :missing(@sight_folder_of(paths[path].names))
    (:open(path, _) | :named(:stat(path) | :list(path) | :rmdir(path) | :unlink(path)), :missing) =>
      :missing(@tree.sight(paths[path].names))
    (:named(:rename(from, to)), :missing)
      if not paths[from].names.is_empty() and not paths[to].names.is_empty() => :rename_missing(
        @sight_folder_of(paths[from].names),
        @tree.sight(paths[from].names),
        @sight_folder_of(paths[to].names),
      )
    else => :impossible
  }
}

// The root is its own folder.
fn Files.sight_folder_of(edit self, path: [Name]) -> Sighting {
  @tree.sight(path[..max(path.size - 1, 0)])
}

// Returns what Descriptors needs to move a position.
fn Files.perform(
  edit self,
  id: CallId,
  action: Action,
  operation: Operation,
  detail: Detail,
) -> Int {
  paths = @paths
  match operation {
    :open(path, mode) => @open(id, paths[path].names, mode, detail)
    :read(handle, range) => {
      file = @opened[handle]
      @tree.require_kind(file, :file)
      slack = if action is :read(_, _, none) { @slacks.get(handle) } else { none }
      @sizes[file].read(range, slack, detail.lines.last)
      if @sizes[file].min_start > 0 { @tree.require_existed(file) }
      return range.size()
    }
    :write(handle, range) => return @sizes[@opened[handle]].write(range)
    :append(handle, count) => {
      edit size = @sizes[@opened[handle]]
      if action is :write(_, _, none) { @slacks[handle] = size.slack() }
      return size.append(count)
    }
    :resize(handle, size) => @sizes[@opened[handle]].resize(size)
    :named(:mkdir(path)) => _ = @tree.create(paths[path].names, :folder)
    :named(:rmdir(path)) => @tree.remove(paths[path].names, :folder)
    :named(:unlink(path)) => @tree.remove(paths[path].names, :file)
    :named(:rename(from, to)) => @tree.rename(paths[from].names, paths[to].names)
    else => {}
  }

  0
}

fn Files.open(edit self, handle: Handle, path: [Name], mode: Mode, detail: Detail) {
  if detail.hint is :open(_, true) { @freed.push(@tree.sight(path)) }
  file = @tree.open(path, mode, if detail.hint is :open(found, _) { found } else { none })
  @opened[handle] = file
  edit size = @sizes.get_or_insert(file, FileSize(@tree.may_have_existed(file)))
  if mode.truncates {
    size.resize(0)
    size.note_use(detail.lines, is_change: true)
  }
}

fn Files.note_use(edit self, handle: Handle, action: Action, lines: Lines) {
  if action is :seek(_, _, _) { @slacks.swap_remove(handle) }
  is_change = action is :write(_, _, _) | :ftruncate(_, _)
  if is_change or action is :read(_, _, _) | :seek(_, _, _) {
    @sizes[@opened[handle]].note_use(lines, is_change)
  }
}

// A hole that was read only shows that a file existed if nothing else says, so this comes last.
fn Files.fill_holes(edit self) {
  for sighting in @freed { _ = @tree.assume_missing(sighting) }
  for file, size in @sizes {
    if size.starting() > 0 and @tree.may_have_existed(file) { @tree.require_existed(file) }
  }
}

fn Files.starting_lines(edit self) -> List<Text> {
  var spellings = Map<Name, Text>()
  for path in @paths {
    parts = path.text.split('/').list()
    for depth, name in path.names { spellings[name] = parts[depth + 1] }
  }

  @tree.start(spellings).sorted_by(item => item.path[..]).map(item => match item.kind {
    :file => "file {item.path} {@sizes.get(item.file)?.starting() else 0}"
    :folder => "folder {item.path}"
  })
}
