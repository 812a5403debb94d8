// Works out what the calls that `--without` keeps depend on, as if no others had been made.
import ./descriptors { Descriptors }
import ./graph { Graph }
import ./infer { Analysis, Tracker }
import ./left_out { LeftOut }
import ./left_out_changes { Changes }
import ./operation { Touch }
import ./original { Step, reads_close_nothing }
import ./trace { CallId, Process, Trace, is_read }

// A schedule and a chain only know these calls, and go by their positions here.
pub data Remaining {
  recording: Trace,
  steps: List<Step>,
  ids: List<CallId>,  // Each call's position in the whole trace.
  changes: Changes,
}

// The analysis has the remaining calls' graph, and the whole trace's steps for a replay to match.
pub fn analyze(whole: Trace, pids: [Process]) -> (Analysis, Remaining) {
  claim if succeeds {
    infer.keeps_reads_apart(result.0.graph, result.1.recording.calls)
  }

  var changed = List<Bool>()
  var first_run =
    original.run(whole, (_, touches) => changed.push(touches.any(touch => touch.is_change())))

  absent = LeftOut(whole, pids)
  (recording, ids) = absent.remove_from(whole)
  var steps = ids.map(id => first_run.steps[id])
  find_last_closes(recording, ids, absent, edit steps)

  changes = Changes(whole, first_run.steps, changed, absent)
  for at, id in ids { first_run.steps[id] = changes.keep_open(steps[at]) }

  rest = Remaining { recording, steps, ids, changes }
  var graph = rest.dependencies(whole)
  rest.changes.add_orderings(rest.ids, edit graph)
  (Analysis { original: first_run, graph }, rest)
}

// A left-out process inherits no descriptors, so a close may be the last though it wasn't before.
fn find_last_closes(recording: Trace, ids: [CallId], absent: LeftOut, edit steps: List<Step>) {
  proved require reads_close_nothing(recording.calls, steps)
  claim steps.size == (old steps).size and reads_close_nothing(recording.calls, steps)

  var descriptors = Descriptors()
  for at, call in recording.calls {
    rebinds = match call.action {
      :open(_, _) | :close(_) | :dup(_) | :exit => true
      :fork(child) => not absent.has(child)
      else => false
    }

    if not rebinds or call.recorded is some(:error(_)) { continue }

    _ = descriptors.call(ids[at], call, recording.threads, operation => {
      steps[at].operation = operation
      0
    }) catch _ {
      panic("the call succeeded in the whole trace, with the same descriptors")
    }
  }
}

fn Remaining.dependencies(self, whole: Trace) -> Graph {
  proved require @ids.size == @recording.calls.size and @steps.size == @ids.size
  proved require reads_close_nothing(@recording.calls, @steps)
  proved require every at, id in @ids {
    id < whole.calls.size
      and (@recording.calls[at].action is :read(_, _, _)) == is_read(whole.calls, id)
  }

  claim if succeeds { infer.keeps_reads_apart(result, @recording.calls) }

  var positions = List<CallId?>.filled(whole.calls.size, none)
  for at, id in @ids {
    invariant every other, position in positions {
      if position is some(call) { call < @ids.size and @ids[call] == other }
    }

    positions[id] = u32(at)
  }

  var tracker = Tracker(@ids.size), touches = List<Touch>()
  _ = original.run(whole, (id, touched) => {
    invariant tracker.keeps_reads_apart(@recording.calls)

    call = positions[id] else return
    touches.clear()
    for touch in touched {
      invariant if is_read(@recording.calls, call) {
        infer.are_a_reads(touches) and every added in touches {
          if added is :used(open) { trace.is_other_than_read(@recording.calls, open) }
        }
      }

      match touch {
        :used(handle) => touches.push(:used(position_of(positions, handle)))
        :closed(_) => {}
        else => touches.push(touch)
      }
    }

    if @steps[call].operation is :close(handles) {
      for handle in handles { touches.push(:closed(position_of(positions, handle))) }
    }

    tracker.add(call, touches)
  })

  tracker.finish()
}

fn position_of(positions: [CallId?], open: CallId) -> CallId {
  positions[open] else panic("only a left-out process inherits from one")
}
