// A small file system with Linux's rules, which runs one operation at a time.
part file_system_names

import ./disk { Author, Disk, Work, metadata_block }
import ./extents { FileData, mix }
import ./operation { Effects, FileId, Handle, Operation, Outcome, Slot }
import ./range_map { Range }
import ./trace { ByteCount, CallId, Errno, FilePath, Mode, Name, NamedAction }

const root: FileId = 0

pub type FileSystem {
  disk: Disk,
  inodes: List<Inode>,
  open_files: Map<Handle, FileId> = Map(),
  pub readonly effects: Effects = Effects {},  // Those of the latest operation.
}

// `users` counts the name and the handles that lead to it.
type Inode { author: Author, content: Content, users: Int = 1 }
type Content = file(FileData) | folder(Map<Name, FileId>)

pub fn FileSystem.new() -> FileSystem {
  FileSystem { disk: Disk(), inodes: [Inode { author: Int.min_value(), content: :folder(Map()) }] }
}

pub fn FileSystem.apply(
  edit self,
  call: CallId,
  operation: Operation,
  paths: [FilePath],
) -> Outcome {
  claim if succeeds and operation is :write(_, range) and result.answer is :value(end) {
    end == range.end
  }

  claim if operation is :read(_, _) | :settled(_) {
    every touch in @effects.touches { touch.only_looks() }
  }

  @effects.touches.clear()
  @effects.work = Work {}
  @attempt(call, operation, paths) catch Errno(errno) { Outcome { answer: :error(errno) } }
}

fn FileSystem.attempt(edit self, call: CallId, operation: Operation, paths: [FilePath]) -> Outcome {
  match operation {
    :open(path, mode) => @open(call, paths[path], mode)
    :close(handles) => @close(handles)
    :read(handle, range) => @read(@file_of(handle), range)
    :write(handle, range) => @write(call, @file_of(handle), range)
    :append(handle, count) => @append(call, @file_of(handle), count)
    :measure(handle) => @measure(@file_of(handle))
    :resize(handle, size) => {
      @effects.work.add(metadata_block)
      @resize(@file_of(handle), size)
    }
    :sync(handle) => @sync(@file_of(handle))
    :named(action) => @apply_named(call, action, paths)
    :settled(answer) => Outcome { answer }
  }
}

fn done(value: Int = 0, seen: u64 = 0) -> Outcome { Outcome { answer: :value(value), seen } }

fn FileSystem.file_of(self, handle: Handle) -> FileId {
  @open_files.get(handle) else fail Errno.bad_descriptor
}

fn FileSystem.open(edit self, call: CallId, path: FilePath, mode: Mode) -> Outcome {
  @effects.work.add(metadata_block)
  existing = @find(path.names)
  if mode.creates and path.ends_in_slash { fail Errno.is_folder }
  file = if existing is some(found) {
    @check_slash(path, found)
    if mode.is_exclusive { fail Errno.exists }
    if @is_folder(found) and (mode.writes or mode.creates) { fail Errno.is_folder }
    if mode.truncates { _ = @resize(found, 0) }
    found
  } else {
    if not mode.creates { fail Errno.missing }
    @create(@slot_of(path.names), call, :file(FileData()))
  }

  @inodes[file].users += 1
  @open_files[call] = file
  done(seen: mix(0, @inodes[file].author))
}

fn FileSystem.close(edit self, handles: [Handle]) -> Outcome {
  for handle in handles {
    @effects.touches.push(:closed(handle))
    @drop_user(@open_files.swap_remove(handle) else fail Errno.bad_descriptor)
  }

  done()
}

// A file keeps its blocks until it has neither a name nor a handle.
fn FileSystem.drop_user(edit self, file: FileId) {
  edit inode = @inodes[file]
  inode.users -= 1
  if inode.users == 0 and edit inode.content is :file(data) { data.resize(edit @disk, 0) }
}

fn FileSystem.read(edit self, file: FileId, wanted: Range) -> Outcome {
  :file(data) = @inodes[file].content else fail Errno.is_folder
  got = Range { start: wanted.start, end: data.size.clamp(wanted.start, wanted.end) }
  if got.end < wanted.end { @effects.touches.push(:saw_size_at_most(file, got.end)) }
  if got.is_empty() { return done() }

  @effects.touches.push(:read(file, got))
  done(got.size(), data.read(@disk, got, edit @effects.work))
}

fn FileSystem.write(edit self, author: Author, file: FileId, range: Range) -> Outcome {
  @store(author, file, range)
  @effects.touches.push(:wrote(file, range))
  done(range.end)
}

fn FileSystem.append(edit self, author: Author, file: FileId, count: ByteCount) -> Outcome {
  :file(data) = @inodes[file].content else fail Errno.is_folder
  range = Range { start: data.size, end: data.size + count }
  @store(author, file, range) catch Errno(errno) {
    _ = @measure(file)  // Whether an append fits depends on the size.
    fail errno
  }

  @effects.touches.push(:appended(file, range))
  done(range.end)
}

fn FileSystem.store(edit self, author: Author, file: FileId, range: Range) {
  if range.end > trace.max_bytes { fail Errno.too_large }
  :file(data) = edit @inodes[file].content else fail Errno.is_folder
  @effects.note_growth(file, data.size, range.end)
  data.write(edit @disk, range, author, edit @effects.work)
}

fn FileSystem.resize(edit self, file: FileId, size: ByteCount) -> Outcome {
  :file(data) = edit @inodes[file].content else fail Errno.is_folder
  @effects.note_growth(file, data.size, size)
  data.resize(edit @disk, size)
  @effects.touches.push(:resized(file, size))
  done()
}

fn FileSystem.measure(edit self, file: FileId) -> Outcome {
  identity = mix(0, @inodes[file].author)
  :file(data) = @inodes[file].content else return done(0, identity)
  @effects.touches.push(:saw_size_at_least(file, data.size))
  @effects.touches.push(:saw_size_at_most(file, data.size))
  done(data.size, identity)
}

fn FileSystem.sync(edit self, file: FileId) -> Outcome {
  @effects.touches.push(:synced(file))
  @effects.work.syncs = true
  done()
}

// `parent` is a position in the snapshot, and a folder has no size.
pub data SnapshotEntry {
  parent: Int,
  name: Name,
  author: Author,
  size: Int? = none,
  contents: u64 = 0,
}

// Lists every file and folder below the root, in an order that only depends on their names.
pub fn FileSystem.snapshot(self) -> List<SnapshotEntry> {
  var entries = List<SnapshotEntry>(), folders: List<(Int, FileId)> = [(-1, root)], work = Work {}
  while folders.pop() is some((parent, folder)) {
    for name in @names_in(folder).keys().sorted() {
      file = @names_in(folder)[name]
      var entry = SnapshotEntry { parent, name, author: @inodes[file].author }
      match @inodes[file].content {
        :folder(_) => folders.push((entries.size, file))
        :file(data) => {
          entry.size = data.size
          entry.contents = data.read(@disk, Range { start: 0, end: data.size }, edit work)
        }
      }

      entries.push(entry)
    }
  }

  entries
}
