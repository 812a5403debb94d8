// Works out what must have existed before a trace's first call.
import ./descriptors { Descriptors }
import ./file_size { FileSize }
import ./lazy_tree { Kind, LazyTree }
import ./operation { FileId, Handle, Operation }
import ./syscall { Lines }
import ./trace { Action, BadLine, CallId, Errno, FilePath, Mode, Name, Trace }

// What a log says about a call, and a trace doesn't.
pub data Detail {
  lines: Lines,
  kind: Kind? = none,  // Of what the call found.
}

// `lines` are the trace's `file` and `folder` lines.
pub data Start { lines: List<Text> }

// There's a detail for each call.
pub fn infer(recording: Trace, details: [Detail]) -> Start {
  var descriptors = Descriptors(), files = Files { paths: recording.paths }
  for at, call in recording.calls {
    (id, detail) = (u32(at), details[at])
    _ = descriptors.call(id, call, recording.threads, operation => {
      files.perform(id, operation, detail)
    }) catch Errno(errno) {
      problem = "this call succeeded, but after the lines above it would fail with {errno.code}"
      fail BadLine { line: call.line, problem }
    }

    if descriptors.handle_of(recording.threads[call.thread].process, call.action) is some(handle) {
      files.note_use(handle, call.action, detail.lines)
    }
  }

  if files.sizes.filter_map((_, size) => size.impossible_read()).min() is some(line) {
    fail BadLine { line, problem: "this read got more than its file held after the lines above it" }
  }

  Start { lines: files.starting_lines() }
}

type Files {
  paths: [FilePath],
  tree: LazyTree = LazyTree(),
  opened: Map<Handle, FileId> = Map(),
  sizes: Map<FileId, FileSize> = Map(),  // For each file that has been opened.
}

// Returns what Descriptors needs to move a position.
fn Files.perform(edit self, id: CallId, operation: Operation, detail: Detail) -> Int {
  paths = @paths
  match operation {
    :open(path, mode) => @open(id, paths[path].names, mode, detail)
    :read(handle, range) => {
      file = @opened[handle]
      @tree.require_kind(file, :file)
      @sizes[file].read(range, detail.lines.last)
      if @sizes[file].starting > 0 { @tree.require_existed(file) }
      return range.size()
    }
    :write(handle, range) => return @sizes[@opened[handle]].write(range)
    :append(handle, count) => return @sizes[@opened[handle]].append(count)
    :resize(handle, size) => @sizes[@opened[handle]].resize(size)
    :named(:mkdir(path)) => _ = @tree.create(paths[path].names, :folder)
    :named(:rmdir(path)) => @tree.remove(paths[path].names, :folder)
    :named(:unlink(path)) => @tree.remove(paths[path].names, :file)
    :named(:rename(from, to)) => @tree.rename(paths[from].names, paths[to].names)
    else => {}
  }

  0
}

fn Files.open(edit self, handle: Handle, path: [Name], mode: Mode, detail: Detail) {
  file = @tree.open(path, mode, detail.kind)
  @opened[handle] = file
  edit size = @sizes.get_or_insert(file, FileSize(@tree.may_have_existed(file)))
  if mode.truncates {
    size.resize(0)
    size.note_use(detail.lines, is_change: true)
  }
}

fn Files.note_use(edit self, handle: Handle, action: Action, lines: Lines) {
  is_change = action is :write(_, _, _) | :ftruncate(_, _)
  if is_change or action is :read(_, _, _) | :seek(_, _, _) {
    @sizes[@opened[handle]].note_use(lines, is_change)
  }
}

fn Files.starting_lines(edit self) -> List<Text> {
  var spellings = Map<Name, Text>()
  for path in @paths {
    parts = path.text.split('/').list()
    for depth, name in path.names { spellings[name] = parts[depth + 1] }
  }

  @tree.start(spellings).sorted_by(item => item.path[..]).map(item => match item.kind {
    :file => "file {item.path} {@sizes.get(item.file)?.starting else 0}"
    :folder => "folder {item.path}"
  })
}
