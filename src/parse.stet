// Turns the text of a trace into a Trace, a line at a time.
import ./fields { Fields }
import ./threads { Threads }
import ./trace { Action, BadLine, Call, Existing, FilePath, Name, Nanos, PathId, Thread, Trace }

pub const printable = ascii_set_where(c => c is '!'..='~' and c != '%')
pub const max_skew = 100_000_000  // In nanoseconds.

pub type Parser {
  trace: Trace = Trace {},
  line: Int = 0,
  names: Map<List<u8>, Name> = Map(),
  paths: Map<List<u8>, PathId> = Map(),
  threads: Threads = Threads(),
  latest_start: Nanos = 0,
  latest_start_line: Int = 0,  // The first line to have had it.
}

pub fn Parser.new() -> Parser { Parser {} }

pub fn Parser.add_line(edit self, text: [u8]) { @add_line_at(@line + 1, text) }

// An imported trace's lines go by their numbers in the log.
pub fn Parser.add_line_at(edit self, line: Int, text: [u8]) {
  @line = line
  var fields = Fields(text, @line)
  if fields.is_at_end() { return }

  if fields.eat("file") {
    @add_existing(edit fields, has_size: true)
  } else if fields.eat("folder") {
    @add_existing(edit fields, has_size: false)
  } else {
    @add_call(edit fields)
  }

  if not fields.is_at_end() { fail fields.expected("the end of the line") }
}

pub fn Parser.finish(take self) -> Trace {
  @trace.threads = @threads.all
  @trace.process_ids = @threads.process_ids
  take @trace
}

fn Parser.add_existing(edit self, edit fields: Fields, has_size: Bool) {
  if not @trace.calls.is_empty() {
    fail fields.expected("files and folders before the first call")
  }

  path = @path(edit fields)
  size = if has_size { some(fields.byte_count()) } else { none }
  @trace.existing.push(Existing { line: @line, path, size })
}

fn Parser.add_call(edit self, edit fields: Fields) {
  start = fields.seconds()
  end = start.checked_add(fields.seconds()) else fail fields.expected("an end before 2^63 ns")
  caller = fields.thread()
  action = @action(edit fields, caller)
  thread = if action is :exit { @threads.exiting(caller) } else { @threads.running(caller) }
  @trace.calls.push(Call { line: @line, start, end, thread, action, recorded: fields.answer() })
  @check_order(start, end)
}

// Lines are in the order in which their calls took effect, so only skew between clocks can make a
// call end before one above it began.
fn Parser.check_order(edit self, start: Nanos, end: Nanos) {
  if @latest_start - end > max_skew {
    problem =
      "this call ended more than 0.1 seconds before the one on line {@latest_start_line} began"
    fail BadLine { line: @line, problem }
  }

  if start > @latest_start {
    @latest_start = start
    @latest_start_line = @line
  }
}

fn Parser.action(edit self, edit fields: Fields, caller: Thread) -> Action {
  match fields.word() {
    "read" => :read(fields.descriptor(), fields.byte_count(), none)
    "write" => :write(fields.descriptor(), fields.byte_count(), none)
    "pread" => :read(fields.descriptor(), fields.byte_count(), fields.byte_count())
    "pwrite" => :write(fields.descriptor(), fields.byte_count(), fields.byte_count())
    "open" => :open(@path(edit fields), fields.mode())
    "close" => :close(fields.descriptor())
    "dup" => :dup(fields.descriptor())
    "seek" => :seek(fields.descriptor(), fields.distance(), fields.whence())
    "fstat" => :fstat(fields.descriptor())
    "ftruncate" => :ftruncate(fields.descriptor(), fields.byte_count())
    "fsync" => :fsync(fields.descriptor())
    "stat" => :named(:stat(@path(edit fields)))
    "list" => :named(:list(@path(edit fields)))
    "mkdir" => :named(:mkdir(@path(edit fields)))
    "rmdir" => :named(:rmdir(@path(edit fields)))
    "unlink" => :named(:unlink(@path(edit fields)))
    "rename" => :named(:rename(@path(edit fields), @path(edit fields)))
    "fork" => :fork(@threads.running(fields.thread()))
    "wait" => :wait(@threads.awaited(fields.thread(), caller))
    "exit" => :exit
    else => fail fields.expected("a call, such as open, read or rename")
  }
}

fn Parser.path(edit self, edit fields: Fields) -> PathId {
  word = fields.word()
  if @paths.get(word) is some(known) { return known }

  path = @split_path(word) else fail fields.expected("an absolute path, with no . or .. in it")
  id = u32(@trace.paths.size)
  @trace.paths.push(path)
  @paths[word] = id
  id
}

fn Parser.split_path(edit self, word: [u8]) -> FilePath? {
  var names = List<Name>(), text = ""
  for part in (try word.strip_prefix("/")).split('/') {
    if part.is_empty() { continue }
    name = part.percent_decode_lenient()
    if name == ".".bytes or name == "..".bytes or name.has('/') { return none }
    names.push(@names.get_or_insert(name, u32(@names.size)))
    text.add("/{name.percent_encode(printable)}")
  }

  FilePath {
    names,
    text: if text.is_empty() { "/" } else { text },
    ends_in_slash: not names.is_empty() and word.ends_with("/"),
  }
}
