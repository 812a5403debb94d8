// A recording of file calls, as it was written down. README.md describes the text format.

// The largest offset, count or file size. It leaves room in an Int to add two and round up.
pub const max_bytes = 1 << 60

pub type ByteCount = Int where 0 <= it <= max_bytes
pub type Nanos = Int where it >= 0

pub type CallId = u32      // A position in `Trace.calls`, which is the original order.
pub type PathId = u32      // A position in `Trace.paths`.
pub type ThreadId = u32    // A position in `Trace.threads`.
pub type Name = u32        // One part of a path. Parts that are spelled alike have the same number.
pub type Process = u32     // A process's number, which a later process may have too.
pub type ProcessId = u32   // The id of the first of a process's threads to appear in the trace.
pub type Descriptor = u32  // The number by which a process knows an open file.

// A position among the calls that are timed, which differs from the call's position in the whole
// trace if `--without` leaves some out. workload.stet says which goes where.
pub type TimedId = u32

pub data Trace {
  existing: List<Existing> = [],
  calls: List<Call> = [],
  paths: List<FilePath> = [],
  threads: List<Thread> = [],
  process_ids: List<ProcessId> = [],  // For each thread.
}

pub fn Trace.process_of(self, call: CallId) -> ProcessId { @process_ids[@calls[call].thread] }

// Something that was there before the first call. It's a folder if it has no size.
pub data Existing { line: Int, path: PathId, size: ByteCount? }

// The root has no names. `text` is escaped, so it's safe to print.
pub data FilePath { names: List<Name>, text: Text, ends_in_slash: Bool }

// As on Linux, a process's first thread has the process's own number. After an `exit`, other
// threads may have the same numbers.
pub data Thread { process: Process, number: u32 }

pub Thread is Shown {
  fn text(self) -> Text {
    if @number == @process { "{@process}" } else { "{@process}/{@number}" }
  }
}

pub data Call {
  line: Int,
  start: Nanos,
  end: Nanos,
  thread: ThreadId,
  action: Action,
  recorded: Answer?,  // None means that the call succeeded, and the trace doesn't say with what.
}

pub type Answer = value(Int) | error(Errno)

pub Answer is Shown {
  fn text(self) -> Text {
    match self {
      :value(value) => "{value}"
      :error(errno) => errno.code
    }
  }
}

pub table Errno  | code: Str {
  missing        | "ENOENT"
  exists         | "EEXIST"
  not_folder     | "ENOTDIR"
  is_folder      | "EISDIR"
  not_empty      | "ENOTEMPTY"
  bad_descriptor | "EBADF"
  invalid        | "EINVAL"
  busy           | "EBUSY"
  too_large      | "EFBIG"
}

// A read or a write with no offset uses the descriptor's position, and moves it.
pub type Action =
  | open(PathId, Mode)
  | close(Descriptor)
  | dup(Descriptor)
  | read(Descriptor, count: ByteCount, offset: ByteCount?)
  | write(Descriptor, count: ByteCount, offset: ByteCount?)
  | seek(Descriptor, distance: Int, Whence)
  | fstat(Descriptor)
  | ftruncate(Descriptor, size: ByteCount)
  | fsync(Descriptor)
  | named(NamedAction)
  | fork(child: ThreadId)
  | wait(Awaited)
  | exit

// A `wait` names nobody once `--without` has left out what it named.
pub type Awaited = thread(ThreadId) | process(ProcessId) | nobody

// The calls that neither use a descriptor nor make one.
pub type NamedAction =
  | stat(PathId)
  | list(PathId)
  | mkdir(PathId)
  | rmdir(PathId)
  | unlink(PathId)
  | rename(from: PathId, to: PathId)

// Returns the word for the call in a trace.
pub fn Action.verb(self) -> Literal {
  match self {
    :open(_, _) => "open"
    :close(_) => "close"
    :dup(_) => "dup"
    :read(_, _, none) => "read"
    :read(_, _, some(_)) => "pread"
    :write(_, _, none) => "write"
    :write(_, _, some(_)) => "pwrite"
    :seek(_, _, _) => "seek"
    :fstat(_) => "fstat"
    :ftruncate(_, _) => "ftruncate"
    :fsync(_) => "fsync"
    :named(:stat(_)) => "stat"
    :named(:list(_)) => "list"
    :named(:mkdir(_)) => "mkdir"
    :named(:rmdir(_)) => "rmdir"
    :named(:unlink(_)) => "unlink"
    :named(:rename(_, _)) => "rename"
    :fork(_) => "fork"
    :wait(_) => "wait"
    :exit => "exit"
  }
}

pub spec fn is_read(calls: [Call], id: CallId) -> Bool {
  id < calls.size and calls[id].action is :read(_, _, _)
}

pub spec fn is_other_than_read(calls: [Call], id: CallId) -> Bool {
  id < calls.size and calls[id].action is not :read(_, _, _)
}

pub type Whence = set | cur | end

pub data Mode {
  reads: Bool = false,
  writes: Bool = false,
  appends: Bool = false,
  creates: Bool = false,
  is_exclusive: Bool = false,
  truncates: Bool = false,
}

// Why a trace is refused.
pub data BadLine { line: Int, problem: Text }
