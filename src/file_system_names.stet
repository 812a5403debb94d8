// The file system's folders, and the calls that work on names.
part of file_system

// Adds a file that existed before the trace, or a folder if there's no size, and any folders above.
pub fn FileSystem.add_existing(edit self, author: Author, path: [Name], size: ByteCount?) {
  var at = root
  for depth, name in path {
    slot = @slot_in(at, name)
    if depth == path.size - 1 and size is some(end) and @look_up(slot) is none {
      @store(author, @create(slot, author, :file(FileData())), Range { start: 0, end })
      return
    }

    at = @look_up(slot) else @create(slot, author, :folder(Map()))
  }

  if size is not none or not @is_folder(at) { fail Errno.exists }
}

fn FileSystem.apply_named(
  edit self,
  call: CallId,
  action: NamedAction,
  paths: [FilePath],
) -> Outcome {
  @effects.work.add(metadata_block)
  match action {
    :stat(path) => {
      file = @find(paths[path].names) else fail Errno.missing
      @check_slash(paths[path], file)
      return @measure(file)
    }
    :list(path) => return @list(@find(paths[path].names) else fail Errno.missing)
    :mkdir(path) => @make_folder(call, paths[path].names)
    :rmdir(path) => @remove(paths[path], as_folder: true)
    :unlink(path) => @remove(paths[path], as_folder: false)
    :rename(from, to) => @rename(paths[from], paths[to])
  }

  done()
}

fn FileSystem.list(edit self, folder: FileId) -> Outcome {
  if not @is_folder(folder) { fail Errno.not_folder }
  @effects.touches.push(:listed(folder))
  var seen = u64(0)
  for name, file in @names_in(folder) { seen = seen +% mix(name, @inodes[file].author) }
  done(@names_in(folder).size, seen)
}

fn FileSystem.make_folder(edit self, author: Author, path: [Name]) {
  if @find(path) is not none { fail Errno.exists }
  _ = @create(@slot_of(path), author, :folder(Map()))
}

fn FileSystem.create(edit self, slot: Slot, author: Author, take content: Content) -> FileId {
  file = u32(@inodes.size)
  @inodes.push(Inode { author, content })
  @rebind(slot, file)
  file
}

fn FileSystem.remove(edit self, path: FilePath, as_folder: Bool) {
  if path.names.is_empty() and not as_folder { fail Errno.is_folder }
  slot = @slot_of(path.names)
  file = @look_up(slot) else fail Errno.missing
  @check_slash(path, file)
  @discard(file, as_folder)
  @rebind(slot, none)
}

// The failures are tested in the same order as on Linux.
fn FileSystem.rename(edit self, from: FilePath, to: FilePath) {
  if from.names.is_empty() { _ = @slot_of(to.names) }  // Both paths are followed before EBUSY.
  source = @slot_of(from.names)
  target = @slot_of(to.names)
  file = @look_up(source) else fail Errno.missing
  if is_below(to.names, from.names) { fail Errno.invalid }
  if is_below(from.names, to.names) { fail Errno.not_empty }
  @check_slash(from, file)
  @check_slash(to, file)
  if source == target { return }

  if @look_up(target) is some(replaced) { @discard(replaced, as_folder: @is_folder(file)) }
  @rebind(source, none)
  @rebind(target, file)
}

// There are no links, so comparing the paths is enough.
fn is_below(path: [Name], folder: [Name]) -> Bool {
  path.size > folder.size and path[..folder.size] == folder
}

// Lets go of a file or an empty folder that's about to lose its name.
fn FileSystem.discard(edit self, file: FileId, as_folder: Bool) {
  if as_folder {
    if not @is_folder(file) { fail Errno.not_folder }
    @effects.touches.push(:listed(file))
    if not @names_in(file).is_empty() { fail Errno.not_empty }
  } else if @is_folder(file) {
    fail Errno.is_folder
  }

  @drop_user(file)
}

// A path that ends in a slash can only name a folder.
fn FileSystem.check_slash(self, path: FilePath, file: FileId) {
  if path.ends_in_slash and not @is_folder(file) { fail Errno.not_folder }
}

// Returns none if only the last name is missing.
fn FileSystem.find(edit self, path: [Name]) -> FileId? {
  if path.is_empty() { root } else { @look_up(@slot_of(path)) }
}

// The root is in no folder, so it can't be moved, removed or replaced.
fn FileSystem.slot_of(edit self, path: [Name]) -> Slot {
  last = path.last() else fail Errno.busy
  var folder = root
  for name in path[..path.size - 1] {
    folder = @look_up(@slot_in(folder, name)) else fail Errno.missing
  }

  @slot_in(folder, last)
}

fn FileSystem.slot_in(self, folder: FileId, name: Name) -> Slot {
  if not @is_folder(folder) { fail Errno.not_folder }
  Slot { folder, name }
}

fn FileSystem.look_up(edit self, slot: Slot) -> FileId? {
  @effects.touches.push(:looked_up(slot))
  @names_in(slot.folder).get(slot.name)
}

fn FileSystem.rebind(edit self, slot: Slot, file: FileId?) {
  @effects.touches.push(:rebound(slot))
  edit names = @names_in(slot.folder)
  if file is some(id) { names[slot.name] = id } else { names.swap_remove(slot.name) }
}

fn FileSystem.is_folder(self, file: FileId) -> Bool { @inodes[file].content is :folder(_) }

fn FileSystem.names_in(self, folder: FileId) -> edit Map<Name, FileId> {
  match edit @inodes[folder].content {
    :folder(names) => names
    :file(_) => panic("the caller has checked that it's a folder")
  }
}
