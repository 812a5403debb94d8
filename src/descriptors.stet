// Follows each process's descriptors through the original order, to turn calls into operations.
// Like a processor's register renaming, this removes two false dependencies: a number that's
// reused, and a position that one read leaves for the next.
import ./operation { Handle, Operation }
import ./range_map { Range }
import ./trace {
  Action, Answer, BadLine, ByteCount, Call, CallId, Descriptor, Errno, Mode, PathId, Process,
  Thread, Whence,
}

pub type Descriptors {
  tables: Map<Process, Map<Descriptor, Handle>> = Map(),
  open_files: Map<Handle, OpenFile> = Map(),
}

// The descriptors that `dup` and `fork` make share one of these.
data OpenFile { handle: Handle, path: PathId, mode: Mode, position: Int = 0, references: Int = 1 }

pub fn Descriptors.new() -> Descriptors { Descriptors {} }

// Returns the open file that the call's descriptor refers to.
pub fn Descriptors.handle_of(self, process: Process, action: Action) -> Handle? {
  match action {
    :close(number) | :dup(number) | :fstat(number) | :fsync(number) => @handle(process, number)
    :read(number, _, _) | :write(number, _, _) => @handle(process, number)
    :seek(number, _, _) | :ftruncate(number, _) => @handle(process, number)
    :open(_, _) | :named(_) | :fork(_) | :wait(_) | :exit => none
  }
}

// Returns the path that the call names, or by which its descriptor was opened.
pub fn Descriptors.path_of(self, process: Process, action: Action) -> PathId? {
  match action {
    :open(path, _) | :named(:stat(path) | :list(path) | :mkdir(path) | :rmdir(path)) => path
    :named(:unlink(path) | :rename(path, _)) => path
    else => @open_files[try @handle_of(process, action)].path
  }
}

// Returns the call's result, or fails with its Errno. It calls `perform` at most once, and not at
// all if the file system isn't needed.
pub fn Descriptors.call<E>(
  edit self,
  id: CallId,
  call: Call,
  threads: [Thread],
  perform: fn(Operation) -> Int fails E | Errno,
) -> Int {
  process = threads[call.thread].process
  match call.action {
    :open(path, mode) => {
      _ = perform(:open(path, mode))
      number = new_descriptor(call)
      if @handle(process, number) is not none {
        fail BadLine { line: call.line, problem: "descriptor {number} is still open" }
      }

      @open_files[id] = OpenFile { handle: id, path, mode }
      @tables.get_or_insert(process, Map())[number] = id
      number
    }
    :close(number) => {
      handle = @file(process, number).handle
      @tables[process].swap_remove(number)
      perform(@release([handle]))
    }
    :dup(source) => {
      handle = @file(process, source).handle
      number = new_descriptor(call)
      @open_files[handle].references += 1
      if @tables[process].put(number, handle) is some(replaced) {
        _ = perform(@release([replaced]))
      }

      number
    }
    :read(number, count, offset) => @file(process, number).read(count, offset, perform)
    :write(number, count, offset) => @file(process, number).write(count, offset, perform)
    :seek(number, distance, whence) => @file(process, number).seek(distance, whence, perform)
    :fstat(number) => perform(:measure(@file(process, number).handle))
    :ftruncate(number, size) => {
      file = @file(process, number)
      if not file.mode.writes { fail Errno.invalid }
      perform(:resize(file.handle, size))
    }
    :fsync(number) => perform(:sync(@file(process, number).handle))
    :named(action) => perform(:named(action))
    :fork(child) => {
      @fork(process, threads[child].process, call.line)
      0
    }
    :wait(_) => 0
    :exit => perform(@release((@tables.swap_remove(process) else Map()).values()))
  }
}

// Which number a process gets depends on pipes and sockets too, so it has to come from the trace.
fn new_descriptor(call: Call) -> Descriptor {
  if call.recorded is some(:value(value)) and u32.of(value) is some(number) { return number }
  fail BadLine { line: call.line, problem: "this call succeeds, so it needs = and its descriptor" }
}

fn Descriptors.handle(self, process: Process, number: Descriptor) -> Handle? {
  (try @tables.get(process)).get(number)
}

fn Descriptors.file(self, process: Process, number: Descriptor) -> edit OpenFile fails Errno {
  handle = @handle(process, number) else fail Errno.bad_descriptor
  @open_files[handle]
}

fn Descriptors.fork(edit self, parent: Process, child: Process, line: Int) {
  if child == parent { return }  // A new thread uses its process's own table.
  if @tables.get(child) is some(table) and not table.is_empty() {
    fail BadLine { line, problem: "process {child} is already running" }
  }

  inherited = copy @tables.get_or_insert(parent, Map())
  for _, handle in inherited { @open_files[handle].references += 1 }
  @tables[child] = inherited
}

// Drops a reference to each handle, and returns an operation that closes those with none left.
fn Descriptors.release(edit self, handles: [Handle]) -> Operation {
  var unused = List<Handle>()
  for handle in handles {
    @open_files[handle].references -= 1
    if @open_files[handle].references == 0 {
      @open_files.swap_remove(handle)
      unused.push(handle)
    }
  }

  :close(unused)
}

fn OpenFile.read<E>(
  edit self,
  count: ByteCount,
  offset: ByteCount?,
  perform: fn(Operation) -> Int fails E | Errno,
) -> Int {
  if not @mode.reads { fail Errno.bad_descriptor }
  got = perform(:read(@handle, @range(count, offset)))
  if offset is none { @position += got }
  got
}

// As on Linux, a file that was opened to append ignores an offset.
fn OpenFile.write<E>(
  edit self,
  count: ByteCount,
  offset: ByteCount?,
  perform: fn(Operation) -> Int fails E | Errno,
) -> Int {
  if not @mode.writes { fail Errno.bad_descriptor }
  if count == 0 { return 0 }
  end = perform(
    if @mode.appends { :append(@handle, count) } else { :write(@handle, @range(count, offset)) }
  )
  if offset is none { @position = end }
  count
}

fn OpenFile.range(self, count: ByteCount, offset: ByteCount?) -> Range {
  start = offset else @position
  Range { start, end: start + count }
}

fn OpenFile.seek<E>(
  edit self,
  distance: Int,
  whence: Whence,
  perform: fn(Operation) -> Int fails E | Errno,
) -> Int {
  origin = match whence {
    :set => 0
    :cur => @position
    :end => perform(:measure(@handle))
  }

  target = origin.checked_add(distance) else fail Errno.invalid
  @position = ByteCount.of(target) else fail Errno.invalid
  @position
}
