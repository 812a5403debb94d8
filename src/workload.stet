// A trace that's ready for `run`, whether or not `--without` leaves some of it out.
//
// It has two halves, and each numbers its calls in just one way. `Timed` has the calls that remain,
// by TimedId, and so do the schedule and the chains that come from it. `Script` has the whole
// trace, by CallId, since results and files have to match the whole trace's. `Script.ids` leads
// from the one to the other. If nothing is left out, the halves share one trace.
import ./file_system { SnapshotEntry }
import ./graph { Graph }
import ./infer { Analysis }
import ./left_out_changes { Changes }
import ./original { Original, Step }
import ./remaining
import ./trace { CallId, Process, Trace }

pub data Workload { timed: Timed, script: Script }

// What's scheduled and reported. The handles in these steps are the script's names for open files,
// so they're no positions here.
pub data Timed { recording: Frozen<Trace>, steps: Frozen<List<Step>>, graph: Graph }

// What a replay does to the file system, and has to get back.
pub data Script {
  recording: Frozen<Trace>,
  steps: Frozen<List<Step>>,
  final_files: List<SnapshotEntry>,
  ids: List<CallId>,  // For each timed call.
  changes: Changes,
}

pub fn Workload.new(take whole: Trace, without: [Process] = []) -> Workload {
  claim if succeeds {
    infer.keeps_reads_apart(result.timed.graph, result.timed.recording.calls)
  }

  if not without.is_empty() { return remaining.workload(whole, without) }

  Analysis { original, graph } = infer.analyze(whole)
  Original { steps, final_files } = take original
  count = whole.calls.size
  script = Script {
    recording: Frozen.of(whole),
    steps: Frozen.of(steps),
    final_files,
    ids: List.filled_by(count, id => u32(id)),
    changes: Changes.with_nothing_left_out(count),
  }

  Workload { timed: Timed { recording: script.recording, steps: script.steps, graph }, script }
}
