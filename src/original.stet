// Runs a trace in its original order, to learn what each call does and returns.
import ./descriptors { Descriptors }
import ./file_system { FileSystem, SnapshotEntry }
import ./operation { Handle, Operation, Outcome, Touch }
import ./trace { Answer, BadLine, Call, CallId, Errno, PathId, Trace }

// What every replay has to reproduce. There's a step for each call.
pub data Original { steps: List<Step>, final_files: List<SnapshotEntry> }
pub data Step { operation: Operation, outcome: Outcome, path: PathId?, handle: Handle? }

// Passes `observe` each call in turn, with all that it touched.
pub fn run(recording: Trace, observe: fn(CallId, [Touch])) -> Original {
  var machine = Machine(recording), steps = List<Step>(), touches = List<Touch>()
  steps.reserve(recording.calls.size)
  for id, call in recording.calls {
    (step, answer) = machine.call(u32(id), call, recording)
    check_recorded(call, answer)

    // A call needs its file to be open even if it never reaches the file system, as a seek doesn't.
    touches.clear()
    if step.handle is some(handle) { touches.push(:used(handle)) }
    touches.extend(machine.system.effects.touches)
    observe(u32(id), touches)
    steps.push(step)
  }

  Original { steps, final_files: machine.system.snapshot() }
}

pub fn starting_files(recording: Trace) -> FileSystem {
  var system = FileSystem()
  for item in recording.existing {
    system.add_existing(-item.line, recording.paths[item.path].names, item.size) catch Errno(_) {
      fail BadLine { line: item.line, problem: "this clashes with an earlier file or folder" }
    }
  }

  system
}

fn check_recorded(call: Call, answer: Answer) {
  if call.recorded == answer or (call.recorded is none and answer is :value(_)) { return }

  recorded = if call.recorded is some(other) { "returned {other}" } else { "succeeded" }
  problem =
    "the trace says that this call {recorded}, but after the lines above it returns {answer}"
  fail BadLine { line: call.line, problem }
}

pub type Machine { system: FileSystem, descriptors: Descriptors }

pub fn Machine.new(recording: Trace) -> Machine {
  Machine { system: starting_files(recording), descriptors: Descriptors() }
}

// Returns the call's step, and the answer that its process gets.
pub fn Machine.call(edit self, id: CallId, call: Call, recording: Trace) -> (Step, Answer) {
  process = recording.threads[call.thread].process
  path = @descriptors.path_of(process, call.action)
  handle = @descriptors.handle_of(process, call.action)
  var performed: Step? = none
  answer = Answer.value(@descriptors.call(id, call, recording.threads, operation => {
    outcome = @system.apply(id, operation, recording.paths)
    performed = Step { operation, outcome, path, handle }
    match outcome.answer {
      :value(value) => value
      :error(errno) => fail errno
    }
  })) catch Errno(errno) {
    :error(errno)
  }

  if take performed is some(step) { return (step, answer) }
  operation = Operation.settled(answer)
  (Step { operation, outcome: @system.apply(id, operation, recording.paths), path, handle }, answer)
}
