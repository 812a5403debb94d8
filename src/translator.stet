// Turns the events of a log into the calls of a trace.
part translator_descriptors
part translator_makings
part translator_names
part translator_opens
part translator_pipes, translator_renames
part translator_threads
part translator_transfers

import ./blocked_calls { BlockedCalls }
import ./child_waits { ended_child }
import ./folders { Absolute, Folders, escaped, is_within, resolve }
import ./idle { Idle }
import ./lazy_tree { FileKind }
import ./namespace { AsOf, Inode, Namespace, Place }
import ./opening { Opening, opening_of }
import ./parse { max_skew }
import ./starting_files { Detail, Hint }
import ./strace_log { Tid }
import ./syscall { Lines, PathArgument, Syscall, Target }
import ./trace { BadLine, Descriptor, Nanos, Process, Thread }

// A line of the trace. `line` is where it's listed in the log, and `words` are as in `read 3 4096`.
pub data Entry { line: Int, start: Nanos, end: Nanos, thread: Thread, words: Text, detail: Detail }

pub data Draft {
  entries: List<Entry> = [],
  idles: List<Idle> = [],
  lost: Tally = Tally {},       // The maps, reads and writes that couldn't be followed.
  one_sided: Tally = Tally {},  // The copies that have just one side kept.
}

type Translator {
  folders: read Folders,
  first_folder: Absolute?,  // The working folder that the log began in.
  draft: Draft = Draft {},
  caller: Thread = Thread { process: 0, number: 0 },  // Whose event it is.
  processes: Map<Process, ProcessState> = Map(),
  later_threads: Map<Tid, Process> = Map(),  // Those that aren't their process's first.
  namespace: Namespace = Namespace(),
  makings: Map<Tid, Making> = Map(),  // Those that have begun, and aren't in the namespace yet.
  blocked_calls: BlockedCalls = BlockedCalls(),
  may_miss_closes: Bool = false,
}

data ProcessState { working_folder: Absolute?, descriptors: Map<Descriptor, Held> = Map() }

pub fn translate(lines: [[u8]], folders: Folders) -> Draft {
  var translator = Translator { folders, first_folder: first_working_folder(lines) }
  strace_log.each_event(lines, (tid, event) => {
    translator.caller = translator.thread(tid)
    match event {
      :began(call) => translator.begin(call)
      :returned(call) => translator.finish(call)
      :ended(line, time) => translator.end_thread(line, time)
      :superseded(other) => _ = translator.later_threads.swap_remove(other)
    }
  })

  take translator.draft
}

fn Translator.process(edit self) -> edit ProcessState {
  if not @processes.has(@caller.process) {
    @processes[@caller.process] = ProcessState { working_folder: @first_folder }
  }

  @processes[@caller.process]
}

fn Translator.begin(edit self, call: Syscall) {
  if call.working_folder() is some(shown) { @process().working_folder = resolve("", shown) }
  pipes = @named_pipes(call)
  @blocked_calls.note_start(@caller, call, pipes)
  if call.name is "close" { @close(call) }
  @begin_making(call)
  if renaming_of(call.name) is some(renaming) { @begin_rename(call, renaming) }
  if call.name is "fork" | "vfork" | "clone" | "clone3" { @fork(call) }

  // A call that never returned may still have closed a descriptor, or made a thread that does.
  if call.outcome is :unknown and call.name is "close" | "clone" | "clone3" {
    @may_miss_closes = true
  }
}

fn Translator.finish(edit self, call: Syscall) {
  if call.outcome is :unknown { return }

  pipes = @named_pipes(call)
  blocked = @blocked_calls.explain(@caller, call, pipes)
  if blocked is some(:idle) {
    duration = call.end - call.start
    return @draft.idles.push(Idle { line: call.lines.last, thread: @caller, duration })
  }

  // A call that has a file on one side and a pipe on the other is still a read, and then a write.
  waits_first = call.name is "splice" and @is_pipe(call, call.argument(0))
  if waits_first and blocked is some(:waiting_for(thread)) { @add_wait(call, thread) }
  @translate_outcome(call)
  if not waits_first and blocked is some(:waiting_for(thread)) { @add_wait(call, thread) }
}

fn Translator.translate_outcome(edit self, call: Syscall) {
  match call.outcome {
    :succeeded(value) => {
      @finish_making(call, @caller.number)
      @use_names(call)
      @use_descriptors(call, value)
      @move_bytes(call, value)
      if ended_child(call, value) is some(child) { @add_wait(call, @thread(child)) }
    }
    :failed("ENOENT" | "EEXIST") => @use_names(call)
    :failed(_) | :unknown => {}
  }
}

// Lists the call where it returned, with its own times, and with its error if it failed.
fn Translator.add(edit self, call: Syscall, take words: Text, hint: Hint = :nothing) {
  if call.outcome is :failed(error) { words.add(" = {error.utf8_lossy()}") }
  @draft.entries.push(@entry(call, words, hint))
}

fn Translator.add_at_start(edit self, call: Syscall, take words: Text) {
  @draft.entries.push(Entry { ..@entry(call, words), line: call.lines.first })
}

// Adds something else that the call did, as taking no time.
fn Translator.add_at_end(edit self, call: Syscall, take words: Text) {
  @draft.entries.push(Entry { ..@entry(call, words), start: call.end })
}

fn Translator.entry(self, call: Syscall, take words: Text, hint: Hint = :nothing) -> Entry {
  detail = Detail { lines: call.lines, hint }
  Entry { line: call.lines.last, start: call.start, end: call.end, thread: @caller, words, detail }
}
