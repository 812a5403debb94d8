// Ways for tests to make traces.
import random
import ./infer
import ./original { Machine }
import ./parse { Parser }
import ./report
import ./schedule { Schedule }
import ./trace { Action, Awaited, Call, Mode, Thread, ThreadId, Trace, Whence }

pub fn parsed(text: [u8]) -> Trace {
  var parser = Parser()
  for line in text.lines() { parser.add_line(line) }
  parser.finish()
}

// Takes lines with ; between them. A call has no times, and is process 1's unless it names a
// thread.
pub fn untimed(lines: Str) -> Trace {
  parsed(
    lines.split(';')
      .map(part => {
        line = part.trim()
        if line.starts_with("file") or line.starts_with("folder") { return "{line}" }
        if line[0].is_digit() { "0 0 {line}" } else { "0 0 1 {line}" }
      })
      .join("\n")
  )
}

pub fn planned(recording: Trace) -> Schedule {
  infer.Analysis { original, graph } = infer.analyze(recording)
  schedule.with_threads(recording, original.steps, graph)
}

pub type Shape = one_fork | pipeline

pub fn Shape.draw(self, seed: Int, length: Int) -> Trace {
  match self {
    :one_fork => random_trace(seed, length)
    :pipeline => random_pipeline(seed, length)
  }
}

// Three threads in two processes make calls on so few names, descriptors and offsets that they
// keep meeting.
pub fn random_trace(seed: Int, length: Int) -> Trace {
  var writer = RandomWriter(seed, threads: ["1", "1/3", "2"])
  writer.open_shared_files(0)
  writer.add(0, :fork(2))

  share_on_names = writer.rng.float().powi(2)
  for _ in 0..length {
    thread = writer.pick(3)
    if writer.rng.chance(share_on_names) {
      writer.add_on_names(thread)
    } else {
      writer.add_on_bytes(thread)
    }
  }

  writer.add(2, :exit)
  writer.add_wait(0, 2)
  writer.add_on_bytes(0)
  take writer.recording
}

// Processes and threads keep starting, waiting for each other and ending, and their numbers are
// reused. Most are forked, by any thread that's running, but some start with no `fork`.
pub fn random_pipeline(seed: Int, length: Int) -> Trace {
  var writer = RandomWriter(seed, threads: ["1", "2", "3", "4", "5", "6", "1/7", "2/8", "2/9"])
  threads = copy writer.recording.threads
  var running = List<ThreadId>(), ended = List<ThreadId>()
  share_on_threads = 0.15 + 0.7 * writer.rng.float()
  for _ in 0..length + 1 {
    other = writer.pick(threads.size)
    is_process_running = running.any(id => threads[id].process == threads[other].process)
    if running.is_empty() or (not running.has(other) and writer.rng.chance(0.1)) {
      running.push(other)
      if not is_process_running { writer.open_shared_files(other) }
      continue
    }

    thread = running[writer.pick(running.size)]
    if not writer.rng.chance(share_on_threads) {
      if writer.rng.chance(0.3) { writer.add_on_names(thread) } else { writer.add_on_bytes(thread) }
      continue
    }

    process = threads[thread].process
    match writer.rng.below(10) {
      0..=3 => {
        if running.has(other) { continue }
        if is_process_running and threads[other].process != process { continue }
        running.push(other)
        writer.add(thread, :fork(other))
      }
      4 | 5 => {
        ended.extend(running.filter(id => threads[id].process == process))
        running.retain(id => threads[id].process != process)
        writer.add(thread, :exit)
      }
      6..=8 => writer.add_wait(thread, ended.pop() else other)
      else => writer.add(thread, :close(writer.pick(3)))
    }
  }

  take writer.recording
}

// Returns the threads that a `wait` stands for, as if it named each of them.
pub fn named_threads(recording: Trace, awaited: Awaited) -> List<ThreadId> {
  List
    .filled_by(recording.threads.size, id => u32(id))
    .filter(id => awaited == :thread(id) or awaited == :process(recording.process_ids[id]))
}

// Writes out a drawn trace, with a `stat` for each of its file calls. After each `exit`, the
// process's numbers go up by `step`. A `wait` names the latest process or thread to have had the
// drawn number.
pub fn written_out(recording: Trace, step: Int = 0) -> Text {
  var shifts = Map<u32, Int>(), names = List<Text>.filled(recording.threads.size, "99"), text = ""
  var latest_processes = Map<u32, Int>()
  for call in recording.calls {
    running = if call.action is :fork(child) { child } else { call.thread }
    for id in [call.thread, running] {
      thread = recording.threads[id]
      shift = shifts.get(thread.process) else 0
      names[id] = "{thread.process + shift}/{thread.number + shift}"
      latest_processes[thread.process] = thread.process + shift
    }

    action = match call.action {
      :fork(child) => "fork {names[child]}"
      :wait(:thread(other)) => "wait {names[other]}"
      :wait(:process(other)) => {
        process = recording.threads[other].process
        "wait {latest_processes.get(process) else process}"
      }
      :exit => "exit"
      else => "stat /"
    }

    times = "{report.seconds(call.start)} {report.seconds(call.end - call.start)}"
    text.add("{times} {names[call.thread]} {action}\n")
    if call.action is :exit {
      process = recording.threads[call.thread].process
      shifts.get_or_insert(process, 0) += step

      // A new process can't name just the old one's first thread, except by having its number.
      for id, thread in recording.threads {
        if thread.process == process and thread.number == process { names[id] = "99" }
      }
    }
  }

  text
}

// Has the parser read the drawn trace's threads, and then puts its file calls back in.
pub fn renumbered(recording: Trace, step: Int = 0) -> Trace {
  text = written_out(recording, step)
  var read_back = Trace { ..parsed(text), existing: recording.existing, paths: recording.paths }
  for at, call in recording.calls {
    if call.action is :fork(_) | :wait(_) | :exit { continue }
    read_back.calls[at] = Call { ..call, thread: read_back.calls[at].thread }
  }

  read_back
}

type RandomWriter { machine: Machine, recording: Trace, rng: random.Rng, now: Int = 0 }

fn RandomWriter.new(seed: Int, threads: [Str]) -> RandomWriter {
  // These calls are never made. They only give the threads and the other paths their ids.
  closes = threads.map(thread => "{thread} close 0").join("; ")
  stats = "stat /d; stat /b; stat /d/b; stat /b/a; stat /"
  var recording = untimed("file /a 6144; file /d/a 3072; {closes}; {stats}")
  recording.calls.clear()
  RandomWriter { machine: Machine(recording), recording, rng: random.new(seed) }
}

// Descriptor 0 writes in place, and 1 appends, as to a log.
fn RandomWriter.open_shared_files(edit self, thread: u32) {
  for descriptor in u32(0)..2 {
    @add(thread, :open(0, Mode { reads: true, writes: true, appends: descriptor == 1 }), descriptor)
  }
}

fn RandomWriter.pick(edit self, count: Int) -> u32 { u32(@rng.below(count)) }
fn RandomWriter.path(edit self) -> u32 { @pick(@recording.paths.size) }

fn RandomWriter.add_wait(edit self, thread: u32, other: u32) {
  Thread { process, number } = @recording.threads[other]
  is_whole = number == process and process != @recording.threads[thread].process
  @add(
    thread,
    :wait(if is_whole { :process(@recording.process_ids[other]) } else { :thread(other) }),
  )
}

fn RandomWriter.add_on_bytes(edit self, thread: u32) {
  (number, count, offset) = (@pick(2), 1024 * @rng.below(4), 1024 * @rng.below(12))
  @add(thread, match @rng.below(12) {
    0..=2 => :read(number, count, offset)
    3 => :read(number, count, none)
    4..=6 => :write(number, count, offset)
    7 => :write(number, count, none)
    8 => :seek(number, count - 1024, Whence.all[@rng.below(3)])
    9 => :fstat(number)
    10 => :ftruncate(number, offset)
    else => :fsync(number)
  })
}

fn RandomWriter.add_on_names(edit self, thread: u32) {
  descriptor = @pick(3)
  action: Action = match @rng.below(12) {
    0..=2 => :open(@path(), @mode())
    3 => :dup(@pick(3))
    4 | 5 => :named(:stat(@path()))
    6 => :named(:list(@path()))
    7 => :named(:mkdir(@path()))
    8 => :named(:rmdir(@path()))
    9 => :named(:unlink(@path()))
    else => :named(:rename(@path(), @path()))
  }

  if action is :open(_, _) { @add(thread, :close(descriptor)) }
  @add(thread, action, descriptor)
}

fn RandomWriter.mode(edit self) -> Mode {
  creates = @rng.chance(0.6)
  Mode {
    reads: true,
    writes: @rng.chance(0.8),
    appends: @rng.chance(0.2),
    creates,
    is_exclusive: creates and @rng.chance(0.2),
    truncates: @rng.chance(0.2),
  }
}

// Records the call with whatever it returns. `descriptor` is the number that an open or a dup gets.
fn RandomWriter.add(edit self, thread: u32, action: Action, descriptor: u32 = 0) {
  id = @recording.calls.size
  @now += @rng.below(8)
  var call = Call {
    line: id + 3,
    start: @now,
    end: @now + @rng.below(6),
    thread,
    action,
    recorded: :value(descriptor),
  }

  call.recorded = @machine.call(u32(id), call, @recording).1
  @recording.calls.push(call)
}

test "the drawn pipelines are made of forks, waits and exits" {
  calls = List.filled_by(10, seed => random_pipeline(seed, 200).calls).flat_map(drawn => drawn)
  verb = each("fork", "wait", "exit", "read", "write")
  expect calls.count(call => call.action.verb() == verb) >= 30
}
