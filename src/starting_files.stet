// Works out what must have existed before a trace's first call.
import ./descriptors { Descriptors }
import ./lazy_tree { Kind, LazyTree }
import ./operation { FileId, Handle, Operation }
import ./trace { BadLine, Call, CallId, Errno, FilePath, Name, Trace }

// What a log says about a call, and a trace doesn't.
pub data Detail {
  kind: Kind? = none,  // Of what the call found.
}

// `lines` are the trace's `file` and `folder` lines.
pub data Start { lines: List<Text> }

// There's a detail for each call.
pub fn infer(recording: Trace, details: [Detail]) -> Start {
  var descriptors = Descriptors(), files = Files { paths: recording.paths }
  for at, call in recording.calls {
    (id, detail) = (u32(at), details[at])
    _ = descriptors.call(id, call, recording.threads, operation => {
      files.perform(id, operation, detail)
    }) catch Errno(errno) {
      problem = "this call succeeded, but after the lines above it would fail with {errno.code}"
      fail BadLine { line: call.line, problem }
    }
  }

  Start { lines: files.starting_lines() }
}

type Files { paths: [FilePath], tree: LazyTree = LazyTree(), opened: Map<Handle, FileId> = Map() }

// Returns what Descriptors needs to move a position.
fn Files.perform(edit self, id: CallId, operation: Operation, detail: Detail) -> Int {
  paths = @paths
  match operation {
    :open(path, mode) => @opened[id] = @tree.open(paths[path].names, mode, detail.kind)
    :named(:mkdir(path)) => _ = @tree.create(paths[path].names, :folder)
    :named(:rmdir(path)) => @tree.remove(paths[path].names, :folder)
    :named(:unlink(path)) => @tree.remove(paths[path].names, :file)
    :named(:rename(from, to)) => @tree.rename(paths[from].names, paths[to].names)
    else => {}
  }

  0
}

fn Files.starting_lines(edit self) -> List<Text> {
  var spellings = Map<Name, Text>()
  for path in @paths {
    parts = path.text.split('/').list()
    for depth, name in path.names { spellings[name] = parts[depth + 1] }
  }

  @tree.start(spellings).sorted_by(item => item.path[..]).map(item => match item.kind {
    :file => "file {item.path} 0"
    :folder => "folder {item.path}"
  })
}
