// Ways for tests to make traces.
import random
import ./original { Machine }
import ./parse { Parser }
import ./trace { Action, Call, Mode, Trace, Whence }

pub fn parsed(text: [u8]) -> Trace {
  var parser = Parser()
  for line in text.lines() { parser.add_line(line) }
  parser.finish()
}

// Takes lines with ; between them. A call has no times, and is process 1's unless it names a
// thread.
pub fn untimed(lines: Str) -> Trace {
  parsed(
    lines.split(';')
      .map(part => {
        line = part.trim()
        if line.starts_with("file") or line.starts_with("folder") { return "{line}" }
        if line[0].is_digit() { "0 0 {line}" } else { "0 0 1 {line}" }
      })
      .join("\n")
  )
}

// Three threads in two processes make calls on so few names, descriptors and offsets that they
// keep meeting.
pub fn random_trace(seed: Int, length: Int) -> Trace {
  // These calls are never made. They only give the other paths and the threads their ids.
  mentions = "stat /d; 1/3 stat /b; 2 stat /d/b; stat /b/a"
  recording = untimed("file /a 6144; file /d/a 3072; {mentions}")
  var writer = RandomWriter { machine: Machine(recording), recording, rng: random.new(seed) }
  writer.recording.calls.clear()
  writer.add(0, :open(0, Mode { reads: true, writes: true }), descriptor: 0)
  writer.add(0, :open(0, Mode { reads: true, writes: true, appends: true }), descriptor: 1)
  writer.add(0, :fork(2))

  share_on_names = writer.rng.float().powi(2)
  for _ in 0..length {
    thread = writer.pick(3)
    if writer.rng.chance(share_on_names) {
      writer.add_on_names(thread)
    } else {
      writer.add_on_bytes(thread)
    }
  }

  writer.add(2, :exit)
  writer.add(0, :wait(2))
  writer.add_on_bytes(0)
  take writer.recording
}

type RandomWriter { machine: Machine, recording: Trace, rng: random.Rng, now: Int = 0 }

fn RandomWriter.pick(edit self, count: Int) -> u32 { u32(@rng.below(count)) }
fn RandomWriter.path(edit self) -> u32 { @pick(@recording.paths.size) }

fn RandomWriter.add_on_bytes(edit self, thread: u32) {
  (number, count, offset) = (@pick(2), 1024 * @rng.below(4), 1024 * @rng.below(12))
  @add(thread, match @rng.below(12) {
    0..=2 => :read(number, count, offset)
    3 => :read(number, count, none)
    4..=6 => :write(number, count, offset)
    7 => :write(number, count, none)
    8 => :seek(number, count - 1024, Whence.all[@rng.below(3)])
    9 => :fstat(number)
    10 => :ftruncate(number, offset)
    else => :fsync(number)
  })
}

fn RandomWriter.add_on_names(edit self, thread: u32) {
  descriptor = @pick(3)
  action: Action = match @rng.below(12) {
    0..=2 => :open(@path(), @mode())
    3 => :dup(@pick(3))
    4 | 5 => :named(:stat(@path()))
    6 => :named(:list(@path()))
    7 => :named(:mkdir(@path()))
    8 => :named(:rmdir(@path()))
    9 => :named(:unlink(@path()))
    else => :named(:rename(@path(), @path()))
  }

  if action is :open(_, _) { @add(thread, :close(descriptor)) }
  @add(thread, action, descriptor)
}

fn RandomWriter.mode(edit self) -> Mode {
  creates = @rng.chance(0.6)
  Mode {
    reads: true,
    writes: @rng.chance(0.8),
    appends: @rng.chance(0.2),
    creates,
    is_exclusive: creates and @rng.chance(0.2),
    truncates: @rng.chance(0.2),
  }
}

// Records the call with whatever it returns. `descriptor` is the number that an open or a dup gets.
fn RandomWriter.add(edit self, thread: u32, action: Action, descriptor: u32 = 0) {
  id = @recording.calls.size
  @now += @rng.below(8)
  var call = Call {
    line: id + 3,
    start: @now,
    end: @now + @rng.below(6),
    thread,
    action,
    recorded: :value(descriptor),
  }

  call.recorded = @machine.call(u32(id), call, @recording).1
  @recording.calls.push(call)
}
