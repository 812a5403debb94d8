// Runs a trace in its original order, to learn what each call does and returns.
import ./descriptors { Descriptors }
import ./file_system { FileSystem, SnapshotEntry }
import ./operation { Handle, Operation, Outcome, Touch }
import ./trace { Action, Answer, BadLine, Call, CallId, Errno, PathId, Process, Trace }

// What every replay has to reproduce. There's a step for each call.
pub data Original { steps: List<Step>, final_files: List<SnapshotEntry> }
pub data Step { operation: Operation, outcome: Outcome, path: PathId?, handle: Handle? }

// Passes `observe` each call in turn, with all that it touched.
pub fn run(recording: Trace, observe: fn(CallId, [Touch])) -> Original {
  claim if succeeds {
    result.steps.size == recording.calls.size and reads_close_nothing(recording.calls, result.steps)
  }

  var machine = Machine(recording), steps = List<Step>(), touches = List<Touch>()
  steps.reserve(recording.calls.size)
  for id, call in recording.calls {
    invariant steps.size == id and reads_close_nothing(recording.calls, steps)
    invariant every handle: Handle {
      if machine.descriptors.is_open(handle) { trace.is_other_than_read(recording.calls, handle) }
    }

    (step, answer) = machine.call(u32(id), call, recording)
    check_recorded(call, answer)

    // A call needs its file to be open even if it never reaches the file system, as a seek doesn't.
    touches.clear()
    if step.handle is some(handle) { touches.push(:used(handle)) }
    touches.extend(machine.system.effects.touches)
    observe(u32(id), touches)
    steps.push(step)
  }

  Original { steps, final_files: machine.system.snapshot() }
}

pub spec fn reads_close_nothing(calls: [Call], steps: [Step]) -> Bool {
  every at, step in steps {
    not (at < calls.size and calls[at].action is :read(_, _, _) and step.operation is :close(_))
  }
}

pub fn starting_files(recording: Trace) -> FileSystem {
  var system = FileSystem()
  for item in recording.existing {
    system.add_existing(-item.line, recording.paths[item.path].names, item.size) catch Errno(_) {
      fail BadLine { line: item.line, problem: "this clashes with an earlier file or folder" }
    }
  }

  system
}

fn check_recorded(call: Call, answer: Answer) {
  if call.recorded == answer or (call.recorded is none and answer is :value(_)) { return }

  recorded = if call.recorded is some(other) { "returned {other}" } else { "succeeded" }
  problem =
    "the trace says that this call {recorded}, but after the lines above it returns {answer}"
  fail BadLine { line: call.line, problem }
}

pub type Machine { system: FileSystem, descriptors: Descriptors }

pub fn Machine.new(recording: Trace) -> Machine {
  Machine { system: starting_files(recording), descriptors: Descriptors() }
}

// Returns the call's step, and the answer that its process gets.
pub fn Machine.call(edit self, id: CallId, call: Call, recording: Trace) -> (Step, Answer) {
  // Every replay reuses the step, so no replay could notice if it had the wrong file or bytes.
  claim if succeeds and result.1 is :value(answer) {
    follows_position(
      old @descriptors,
      @descriptors,
      recording.threads[call.thread].process,
      call.action,
      result.0,
      answer,
    )
  }

  // The step closes just the files that have lost their last descriptor.
  claim if succeeds and result.1 is :value(_) {
    every handle: Handle {
      (result.0.operation is :close(closed) and closed.has(handle))
        == ((old @descriptors).is_open(handle) and not @descriptors.is_open(handle))
    }
  }

  claim if succeeds and result.0.handle is some(handle) { (old @descriptors).is_open(handle) }
  claim every handle: Handle {
    if @descriptors.is_open(handle) {
      (old @descriptors).is_open(handle) or (handle == id and call.action is :open(_, _))
    }
  }

  claim if succeeds and call.action is :read(_, _, _) {
    result.0.operation is not :close(_)
      and every touch in @system.effects.touches { touch.only_looks() }
  }

  process = recording.threads[call.thread].process
  path = @descriptors.path_of(process, call.action)
  handle = @descriptors.handle_of(process, call.action)
  var performed: Step? = none
  answer = Answer.value(@descriptors.call(id, call, recording.threads, operation => {
    outcome = @system.apply(id, operation, recording.paths)
    performed = Step { operation, outcome, path, handle }
    match outcome.answer {
      :value(value) => value
      :error(errno) => fail errno
    }
  })) catch Errno(errno) {
    :error(errno)
  }

  if take performed is some(step) { return (step, answer) }
  operation = Operation.settled(answer)
  (Step { operation, outcome: @system.apply(id, operation, recording.paths), path, handle }, answer)
}

// A transfer uses the file that its descriptor refers to. It begins at its offset, or else at that
// file's position, which it then leaves just past the bytes that it moved. An append lands where
// the file system says.
spec fn follows_position(
  was: Descriptors,
  now: Descriptors,
  process: Process,
  action: Action,
  step: Step,
  answer: Int,
) -> Bool {
  :read(number, _, _) | :write(number, _, _) | :seek(number, _, _) = action else return true
  handle = was.bound_to(process, number) else return false
  before = was.position_of(handle) else return false
  after = now.position_of(handle) else return false
  match (action, step.operation) {
    (:read(_, count, offset), :read(used, range)) => used == handle
      and range.start == (offset else before)
      and range.end == range.start + count
      and after == if offset is none { before + answer } else { before }
    (:write(_, count, offset), :write(used, range)) => used == handle
      and not was.appends(handle)
      and answer == count
      and range.start == (offset else before)
      and range.end == range.start + count
      and after == if offset is none { before + count } else { before }
    (:write(_, count, offset), :append(used, appended)) => used == handle
      and was.appends(handle)
      and answer == count
      and appended == count
      and if offset is none { step.outcome.answer == :value(after) } else { after == before }
    (:write(_, 0, _), :settled(_)) => answer == 0 and after == before
    (:seek(_, distance, :set), :settled(_)) => answer == distance and after == answer
    (:seek(_, distance, :cur), :settled(_)) => answer == before + distance and after == answer
    (:seek(_, distance, :end), :measure(used)) => used == handle
      and step.outcome.answer is :value(size)
      and answer == size + distance
      and after == answer
    else => false
  }
}
