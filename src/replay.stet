// Replays a trace on a fresh file system over one device.
import ./device { Device }
import ./file_system { FileSystem }
import ./original { Original }
import ./remaining { Remaining }
import ./schedule { Schedule }
import ./simulation
import ./timeline { Chain }
import ./trace { CallId, Trace }

// A replay differed from the original order, so the graph lacks an edge and its time means nothing.
// A call differs if it has another result, or if it isn't made exactly once.
pub type Diverged = call(line: Int) | final_files

pub fn run(recording: Trace, first_run: Original, schedule: Schedule, device: Device) -> Chain {
  // There's no chain to report unless the checks below have passed.
  claim if succeeds { Replay.make never failed and Replay.finish returned _ }

  var replay = Replay {
    system: original.starting_files(recording),
    is_made: List.filled(recording.calls.size, false),
  }

  chain = simulation.run(schedule, device, call => {
    replay.make(call, recording, first_run)
    replay.system.effects.work
  })

  replay.finish(recording, first_run)
  chain
}

// The schedule and the chain have only the remaining calls.
pub fn run_remaining(
  whole: Trace,
  first_run: Original,
  rest: Remaining,
  schedule: Schedule,
  device: Device,
) -> Chain {
  claim if succeeds { Replay.make never failed and Replay.finish returned _ }

  var reached = List<Bool>()
  var replay = Replay {
    system: original.starting_files(whole),
    is_made: rest.changes.fates.map(fate => fate is :skipped),
  }

  chain = simulation.run(schedule, device, call => {
    id = rest.ids[call]
    for change in rest.changes.needed_by(id, edit reached) { replay.make(change, whole, first_run) }
    replay.make(id, whole, first_run)
    replay.system.effects.work
  })

  for id, fate in rest.changes.fates {
    if fate is :untimed and not replay.is_made[id] { replay.make(u32(id), whole, first_run) }
  }

  replay.finish(whole, first_run)
  chain
}

type Replay { system: FileSystem, is_made: List<Bool> }

fn Replay.make(edit self, call: CallId, recording: Trace, first_run: Original) {
  claim if succeeds {
    not (old @is_made)[call] and @is_made == (old @is_made).with_item_at(call, true)
  }

  claim if succeeds {
    step = first_run.steps[call]
    last FileSystem.apply(_, made, operation, _) returned outcome
      and made == call
      and operation == step.operation
      and outcome == step.outcome
  }

  step = first_run.steps[call]
  if @is_made[call] or @system.apply(call, step.operation, recording.paths) != step.outcome {
    fail Diverged.call(recording.calls[call].line)
  }

  @is_made[call] = true
}

fn Replay.finish(self, recording: Trace, first_run: Original) {
  claim if succeeds {
    every made in @is_made { made }
  }

  claim if succeeds {
    last FileSystem.snapshot returned files and files == first_run.final_files
  }

  if @is_made.find(false) is some(missed) { fail Diverged.call(recording.calls[missed].line) }
  if @system.snapshot() != first_run.final_files { fail Diverged.final_files }
}
