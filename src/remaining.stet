// Works out what the calls that `--without` keeps depend on, as if no others had been made.
import ./descriptors { Descriptors }
import ./graph { Graph }
import ./infer { Tracker }
import ./left_out { LeftOut }
import ./left_out_changes { Changes }
import ./operation { Handle, Touch }
import ./original { Step, reads_close_nothing }
import ./trace { CallId, Process, TimedId, Trace, is_read }
import ./workload { Script, Timed, Workload }

// The calls that remain, with each one's step and its position in the whole trace.
data Remaining { recording: Trace, steps: List<Step>, ids: List<CallId> }

pub fn workload(take whole: Trace, without: [Process]) -> Workload {
  claim if succeeds {
    infer.keeps_reads_apart(result.timed.graph, result.timed.recording.calls)
  }

  var changed = List<Bool>()
  var first_run =
    original.run(whole, (_, touches) => changed.push(touches.any(touch => touch.is_change())))

  absent = LeftOut(whole, without)
  (recording, ids) = absent.remove_from(whole)
  var steps = ids.map(id => first_run.steps[id])
  find_last_closes(recording, ids, absent, edit steps)

  changes = Changes(whole, first_run.steps, changed, absent)
  for timed, id in ids { first_run.steps[id] = changes.keep_open(steps[timed]) }

  rest = Remaining { recording, steps, ids }
  var graph = rest.dependencies(whole)
  changes.add_orderings(rest.ids, edit graph)
  Workload {
    timed: Timed {
      recording: Frozen.of(take rest.recording),
      steps: Frozen.of(take rest.steps),
      graph,
    },
    script: Script {
      recording: Frozen.of(whole),
      steps: Frozen.of(take first_run.steps),
      final_files: take first_run.final_files,
      ids: take rest.ids,
      changes,
    },
  }
}

// A left-out process inherits no descriptors, so a close may be the last though it wasn't before.
fn find_last_closes(recording: Trace, ids: [CallId], absent: LeftOut, edit steps: List<Step>) {
  proved require reads_close_nothing(recording.calls, steps)
  claim steps.size == (old steps).size and reads_close_nothing(recording.calls, steps)

  var descriptors = Descriptors()
  for timed, call in recording.calls {
    rebinds = match call.action {
      :open(_, _) | :close(_) | :dup(_) | :exit => true
      :fork(child) => not absent.has(child)
      else => false
    }

    if not rebinds or call.recorded is some(:error(_)) { continue }

    _ = descriptors.call(ids[timed], call, recording.threads, operation => {
      steps[timed].operation = operation
      0
    }) catch _ {
      panic("the call succeeded in the whole trace, with the same descriptors")
    }
  }
}

// The touches come from the whole trace, and the graph goes by TimedId, so this renumbers each call
// and each handle.
fn Remaining.dependencies(self, whole: Trace) -> Graph {
  proved require @ids.size == @recording.calls.size and @steps.size == @ids.size
  proved require reads_close_nothing(@recording.calls, @steps)
  proved require every timed, id in @ids {
    id < whole.calls.size
      and (@recording.calls[timed].action is :read(_, _, _)) == is_read(whole.calls, id)
  }

  claim if succeeds { infer.keeps_reads_apart(result, @recording.calls) }

  var timed_ids = List<TimedId?>.filled(whole.calls.size, none)
  for timed, id in @ids {
    invariant every other, timed_id in timed_ids {
      if timed_id is some(found) { found < @ids.size and @ids[found] == other }
    }

    timed_ids[id] = u32(timed)
  }

  var tracker = Tracker(@ids.size), touches = List<Touch>()
  _ = original.run(whole, (id, touched) => {
    invariant tracker.keeps_reads_apart(@recording.calls)

    timed = timed_ids[id] else return
    touches.clear()
    for touch in touched {
      invariant if is_read(@recording.calls, timed) {
        infer.are_a_reads(touches) and every added in touches {
          if added is :used(open) { trace.is_other_than_read(@recording.calls, open) }
        }
      }

      match touch {
        :used(handle) => touches.push(:used(timed_open(timed_ids, handle)))
        :closed(_) => {}
        else => touches.push(touch)
      }
    }

    if @steps[timed].operation is :close(handles) {
      for handle in handles { touches.push(:closed(timed_open(timed_ids, handle))) }
    }

    tracker.add(timed, touches)
  })

  tracker.finish()
}

fn timed_open(timed_ids: [TimedId?], open: Handle) -> TimedId {
  timed_ids[open] else panic("only a left-out process inherits from one")
}
