// Follows each process's descriptors through the original order, to turn calls into operations.
// Like a processor's register renaming, this removes two false dependencies: a number that's
// reused, and a position that one read leaves for the next.
import ./operation { Handle, Operation }
import ./range_map { Range }
import ./trace {
  Action, Answer, BadLine, ByteCount, Call, CallId, Descriptor, Errno, Mode, PathId, Process,
  Thread, Whence,
}

pub type Descriptors {
  tables: Map<Process, Map<Descriptor, Handle>> = Map(),
  open_files: Map<Handle, OpenFile> = Map(),
}
  // A file is open for exactly as long as some process has a descriptor for it.
  claim every handle: Handle {
    references_to(@open_files, handle) == descriptor_count(@tables, handle)
  }
  claim every handle, file in @open_files { file.handle == handle and file.references > 0 }

spec fn references_to(open_files: Map<Handle, OpenFile>, handle: Handle) -> Int {
  if open_files.get(handle) is some(file) { file.references } else { 0 }
}

spec fn descriptor_count(tables: Map<Process, Map<Descriptor, Handle>>, handle: Handle) -> Int {
  tables.values().sum(table => table.values().count_of(handle))
}

// The descriptors that `dup` and `fork` make share one of these.
data OpenFile { handle: Handle, path: PathId, mode: Mode, position: Int = 0, references: Int = 1 }

pub fn Descriptors.new() -> Descriptors { Descriptors {} }

// Returns the open file that the call's descriptor refers to.
pub fn Descriptors.handle_of(self, process: Process, action: Action) -> Handle? {
  match action {
    :close(number) | :dup(number) | :fstat(number) | :fsync(number) => @handle(process, number)
    :read(number, _, _) | :write(number, _, _) => @handle(process, number)
    :seek(number, _, _) | :ftruncate(number, _) => @handle(process, number)
    :open(_, _) | :named(_) | :fork(_) | :wait(_) | :exit => none
  }
}

// Returns the path that the call names, or by which its descriptor was opened.
pub fn Descriptors.path_of(self, process: Process, action: Action) -> PathId? {
  match action {
    :open(path, _) | :named(:stat(path) | :list(path) | :mkdir(path) | :rmdir(path)) => path
    :named(:unlink(path) | :rename(path, _)) => path
    else => @open_files[try @handle_of(process, action)].path
  }
}

// Returns the call's result, or fails with its Errno. It calls `perform` at most once, and not at
// all if the file system isn't needed.
pub fn Descriptors.call<E>(
  edit self,
  id: CallId,
  call: Call,
  threads: [Thread],
  perform: fn(Operation) -> Int fails E | Errno,
) -> Int {
  claim if succeeds {
    every owner: Process {
      every number: Descriptor {
        @bound_to(owner, number) == (old self).bound_after(id, call, threads, result, owner, number)
      }
    }
  }

  // Only an open makes an open file, and it starts at position 0.
  claim every handle, file in @open_files {
    (old @open_files).has(handle)
      or (handle == id and call.action is :open(_, _) and file.position == 0)
  }

  // Only a read, a write or a seek moves a position, and only that of its own open file.
  claim every handle, file in @open_files {
    if (old self).position_of(handle) is some(earlier) and earlier != file.position {
      succeeds
        and call.action is :read(number, _, none) | :write(number, _, none) | :seek(number, _, _)
        and (old self).bound_to(threads[call.thread].process, number) == handle
    }
  }

  process = threads[call.thread].process
  match call.action {
    :open(path, mode) => {
      _ = perform(:open(path, mode))
      number = new_descriptor(call)
      if @handle(process, number) is not none {
        fail BadLine { line: call.line, problem: "descriptor {number} is still open" }
      }

      @open(process, number, id, path, mode)
      number
    }
    :close(number) => perform(@close(process, number))
    :dup(source) => {
      handle = @expect_open(process, source)
      number = new_descriptor(call)
      if @dup(process, number, handle) is some(closing) { _ = perform(closing) }
      number
    }
    :read(number, count, offset) => {
      handle = @expect_open(process, number)
      @open_files[handle].read(count, offset, perform)
    }
    :write(number, count, offset) => {
      handle = @expect_open(process, number)
      @open_files[handle].write(count, offset, perform)
    }
    :seek(number, distance, whence) => {
      handle = @expect_open(process, number)
      @open_files[handle].seek(distance, whence, perform)
    }
    :fstat(number) => perform(:measure(@expect_open(process, number)))
    :ftruncate(number, size) => {
      file = @open_files[@expect_open(process, number)]
      if not file.mode.writes { fail Errno.invalid }
      perform(:resize(file.handle, size))
    }
    :fsync(number) => perform(:sync(@expect_open(process, number)))
    :named(action) => perform(:named(action))
    :fork(child) => {
      @fork(process, threads[child].process, call.line)
      0
    }
    :wait(_) => 0
    :exit => perform(@exit(process))
  }
}

// Linux's rules for what a process's descriptor refers to, once the call has returned `answer`.
spec fn Descriptors.bound_after(
  self,
  id: CallId,
  call: Call,
  threads: [Thread],
  answer: Int,
  owner: Process,
  number: Descriptor,
) -> Handle? {
  caller = (try threads.get(call.thread)).process
  match call.action {
    :open(_, _) if owner == caller and number == answer => id
    :dup(source) if owner == caller and number == answer => @bound_to(caller, source)
    :close(closed) if owner == caller and number == closed => none
    :exit if owner == caller => none
    :fork(child) if owner == threads.get(child)?.process => @bound_to(caller, number)
    else => @bound_to(owner, number)
  }
}

pub spec fn Descriptors.is_open(self, handle: Handle) -> Bool { @open_files.has(handle) }

pub spec fn Descriptors.position_of(self, handle: Handle) -> Int? {
  @open_files.get(handle)?.position
}

pub spec fn Descriptors.appends(self, handle: Handle) -> Bool {
  @open_files.get(handle) is some(file) and file.mode.appends
}

// Which number a process gets depends on pipes and sockets too, so it has to come from the trace.
fn new_descriptor(call: Call) -> Descriptor {
  if call.recorded is some(:value(value)) and u32.of(value) is some(number) { return number }
  fail BadLine { line: call.line, problem: "this call succeeds, so it needs = and its descriptor" }
}

fn Descriptors.handle(self, process: Process, number: Descriptor) -> Handle? {
  (try @tables.get(process)).get(number)
}

fn Descriptors.expect_open(self, process: Process, number: Descriptor) -> Handle {
  @handle(process, number) else fail Errno.bad_descriptor
}

// Every open file that's left is as it was, apart from its references, and no other has appeared.
spec fn Descriptors.keeps_files_of(self, was: Descriptors) -> Bool {
  every handle, file in @open_files {
    was.open_files.get(handle) is some(earlier)
      and file == OpenFile { ..earlier, references: file.references }
  }
}

// The operation closes just the files that have stopped being open.
spec fn Descriptors.has_closed(self, was: Descriptors, operation: Operation) -> Bool {
  operation is :close(closed) and every handle: Handle {
    closed.has(handle) == (was.open_files.has(handle) and not @open_files.has(handle))
  }
}

// That descriptor now refers to the handle, and every other one to what it did before.
spec fn Descriptors.rebinds(
  self,
  was: Descriptors,
  process: Process,
  number: Descriptor,
  handle: Handle?,
) -> Bool {
  every owner: Process {
    every other: Descriptor {
      @bound_to(owner, other)
        == if owner == process and other == number { handle } else { was.bound_to(owner, other) }
    }
  }
}

pub spec fn Descriptors.bound_to(self, process: Process, number: Descriptor) -> Handle? {
  table = @tables.get(process) else return none
  table.get(number)
}

fn Descriptors.open(
  edit self,
  process: Process,
  number: Descriptor,
  handle: Handle,
  path: PathId,
  mode: Mode,
) {
  require not @open_files.has(handle)
  proved require @bound_to(process, number) is none
  claim @rebinds(old self, process, number, handle)
  claim @open_files.get(handle) == OpenFile { handle, path, mode, position: 0 }
  claim every other: Handle {
    other == handle or @open_files.get(other) == (old @open_files).get(other)
  }

  @open_files[handle] = OpenFile { handle, path, mode }
  @tables.get_or_insert(process, Map())[number] = handle
}

fn Descriptors.close(edit self, process: Process, number: Descriptor) -> Operation {
  claim fails == ((old self).bound_to(process, number) is none)
  claim @rebinds(old self, process, number, none) and @keeps_files_of(old self)
  claim if succeeds { @has_closed(old self, result) }

  handle = @expect_open(process, number)
  @tables[process].swap_remove(number)
  release(edit @open_files, [handle])
}

// Returns none if the number was free.
fn Descriptors.dup(edit self, process: Process, number: Descriptor, handle: Handle) -> Operation? {
  claim @rebinds(old self, process, number, handle) and @keeps_files_of(old self)
  claim if result is some(closing) {
    @has_closed(old self, closing)
  } else {
    every other: Handle { @is_open(other) == (old self).is_open(other) }
  }

  share(edit @open_files, [handle])
  replaced = try @tables[process].put(number, handle)
  release(edit @open_files, [replaced])
}

fn Descriptors.exit(edit self, process: Process) -> Operation {
  claim every owner: Process {
    every number: Descriptor {
      @bound_to(owner, number)
        == if owner == process { none } else { (old self).bound_to(owner, number) }
    }
  }

  claim @keeps_files_of(old self) and @has_closed(old self, result)

  release(edit @open_files, (@tables.swap_remove(process) else Map()).values())
}

fn Descriptors.fork(edit self, parent: Process, child: Process, line: Int) {
  claim if succeeds {
    every owner: Process {
      every number: Descriptor {
        @bound_to(owner, number)
          == (old self).bound_to(if owner == child { parent } else { owner }, number)
      }
    }
  }

  claim @keeps_files_of(old self)
  claim every handle: Handle { @is_open(handle) == (old self).is_open(handle) }

  if child == parent { return }  // A new thread uses its process's own table.
  if @tables.get(child) is some(table) and not table.is_empty() {
    fail BadLine { line, problem: "process {child} is already running" }
  }

  inherited = copy @tables.get_or_insert(parent, Map())
  share(edit @open_files, inherited.values())
  @tables[child] = inherited
}

// Adds a reference to each handle.
fn share(edit open_files: Map<Handle, OpenFile>, handles: [Handle]) {
  claim every handle: Handle {
    differs_by(open_files, old open_files, handle, handles.count_of(handle))
  }

  for at, handle in handles {
    invariant every other: Handle {
      differs_by(open_files, old open_files, other, handles[..at].count_of(other))
    }

    open_files[handle].references += 1
  }
}

// Drops a reference to each handle, and returns an operation that closes those with none left.
fn release(edit open_files: Map<Handle, OpenFile>, handles: [Handle]) -> Operation {
  proved require every _, file in open_files { file.references > 0 }
  claim every handle: Handle {
    differs_by(open_files, old open_files, handle, -handles.count_of(handle))
  }

  claim every _, file in open_files { file.references > 0 }
  claim result is :close(closed) and every handle: Handle {
    closed.has(handle) == ((old open_files).has(handle) and not open_files.has(handle))
  }

  var unused = List<Handle>()
  for at, handle in handles {
    invariant every other: Handle {
      differs_by(open_files, old open_files, other, -handles[..at].count_of(other))
    }

    invariant every _, file in open_files { file.references > 0 }
    invariant every other: Handle {
      unused.has(other) == ((old open_files).has(other) and not open_files.has(other))
    }

    open_files[handle].references -= 1
    if open_files[handle].references == 0 {
      open_files.swap_remove(handle)
      unused.push(handle)
    }
  }

  :close(unused)
}

// The handle has that many more references than it had, and nothing else about it has changed.
spec fn differs_by(
  now: Map<Handle, OpenFile>,
  was: Map<Handle, OpenFile>,
  handle: Handle,
  more: Int,
) -> Bool {
  if references_to(now, handle) != references_to(was, handle) + more { return false }
  file = now.get(handle) else return true
  was.get(handle) is some(earlier) and file == OpenFile { ..earlier, references: file.references }
}

fn OpenFile.read<E>(
  edit self,
  count: ByteCount,
  offset: ByteCount?,
  perform: fn(Operation) -> Int fails E | Errno,
) -> Int {
  // A read moves the position past the bytes that it got, and a pread leaves it alone.
  claim self == OpenFile { ..old self, position: @position }
  claim @position == old @position + if succeeds and offset is none { result } else { 0 }

  if not @mode.reads { fail Errno.bad_descriptor }
  got = perform(:read(@handle, @range(count, offset)))
  if offset is none { @position += got }
  got
}

// As on Linux, a file that was opened to append ignores an offset.
fn OpenFile.write<E>(
  edit self,
  count: ByteCount,
  offset: ByteCount?,
  perform: fn(Operation) -> Int fails E | Errno,
) -> Int {
  claim self == OpenFile { ..old self, position: @position }
  claim if fails or offset is not none or count == 0 { @position == old @position }

  if not @mode.writes { fail Errno.bad_descriptor }
  if count == 0 { return 0 }
  end = perform(
    if @mode.appends { :append(@handle, count) } else { :write(@handle, @range(count, offset)) }
  )
  if offset is none { @position = end }
  count
}

fn OpenFile.range(self, count: ByteCount, offset: ByteCount?) -> Range {
  start = offset else @position
  Range { start, end: start + count }
}

fn OpenFile.seek<E>(
  edit self,
  distance: Int,
  whence: Whence,
  perform: fn(Operation) -> Int fails E | Errno,
) -> Int {
  claim self == OpenFile { ..old self, position: @position }
  claim @position == if succeeds { result } else { old @position }
  claim if succeeds and whence is :set { result == distance }
  claim if succeeds and whence is :cur { result == old @position + distance }

  origin = match whence {
    :set => 0
    :cur => @position
    :end => perform(:measure(@handle))
  }

  target = origin.checked_add(distance) else fail Errno.invalid
  @position = ByteCount.of(target) else fail Errno.invalid
  @position
}
