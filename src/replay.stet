// Replays a trace on a fresh file system over one device.
import ./device { Device }
import ./original { Original }
import ./schedule { Schedule }
import ./simulation
import ./timeline { Chain }
import ./trace { Trace }

// A replay differed from the original order, so the graph lacks an edge and its time means nothing.
pub type Diverged = call(line: Int) | final_files

pub fn run(recording: Trace, first_run: Original, schedule: Schedule, device: Device) -> Chain {
  var system = original.starting_files(recording)
  chain = simulation.run(schedule, device, call => {
    step = first_run.steps[call]
    if system.apply(call, step.operation, recording.paths) != step.outcome {
      fail Diverged.call(recording.calls[call].line)
    }

    system.effects.work
  })

  if system.snapshot() != first_run.final_files { fail Diverged.final_files }
  chain
}
