// Replays a trace on a fresh file system over one device.
import ./device { Device }
import ./file_system { FileSystem }
import ./original
import ./schedule { Schedule }
import ./simulation
import ./timeline { Chain }
import ./trace { CallId }
import ./workload { Script }

// A replay differed from the original order, so the graph lacks an edge and its time means nothing.
// A call differs if it has another result, or if it isn't made exactly once.
pub type Diverged = call(line: Int) | final_files

pub fn run(script: Script, schedule: Schedule, device: Device) -> Chain {
  // There's no chain to report unless the checks below have passed.
  claim if succeeds { Replay.make never failed and Replay.finish returned _ }

  var reached = List<Bool>()
  var replay = Replay {
    system: original.starting_files(script.recording),
    is_made: script.changes.fates.map(fate => fate is :skipped),
  }

  chain = simulation.run(schedule, device, timed => {
    call = script.ids[timed]
    for change in script.changes.needed_by(call, edit reached) { replay.make(change, script) }
    replay.make(call, script)
    replay.system.effects.work
  })

  for call, fate in script.changes.fates {
    if fate is :untimed and not replay.is_made[call] { replay.make(u32(call), script) }
  }

  replay.finish(script)
  chain
}

type Replay { system: FileSystem, is_made: List<Bool> }

fn Replay.make(edit self, call: CallId, script: Script) {
  claim if succeeds {
    not (old @is_made)[call] and @is_made == (old @is_made).with_item_at(call, true)
  }

  claim if succeeds {
    step = script.steps[call]
    last FileSystem.apply(_, made, operation, _) returned outcome
      and made == call
      and operation == step.operation
      and outcome == step.outcome
  }

  step = script.steps[call]
  if @is_made[call] or @system.apply(call, step.operation, script.recording.paths) != step.outcome {
    fail Diverged.call(script.recording.calls[call].line)
  }

  @is_made[call] = true
}

fn Replay.finish(self, script: Script) {
  claim if succeeds {
    every made in @is_made { made }
  }

  claim if succeeds {
    last FileSystem.snapshot returned files and files == script.final_files
  }

  if @is_made.find(false) is some(missed) {
    fail Diverged.call(script.recording.calls[missed].line)
  }

  if @system.snapshot() != script.final_files { fail Diverged.final_files }
}
