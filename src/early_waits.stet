// Finds the `wait`s that are listed above calls that they must have waited for, or mends them.
import ./trace { Call, Nanos, Trace }

// Returns the lines, in order, of the `wait`s that name a thread or a process with a call that's
// listed below them and ended strictly before they did.
pub fn lines(recording: Trace) -> List<Int> {
  var found = List<Int>()

  // For each thread and process, the earliest end of its calls below.
  var thread_ends = List<Nanos>.filled(recording.threads.size, Int.max_value())
  var process_ends = copy thread_ends
  for call in reverse recording.calls {
    if call.action is :wait(awaited) {
      earliest_end = match awaited {
        :thread(id) => thread_ends[id]
        :process(id) => process_ends[id]
        :nobody => call.end
      }

      if earliest_end < call.end { found.push(call.line) }
    }

    process = recording.process_ids[call.thread]
    thread_ends[call.thread] = min(thread_ends[call.thread], call.end)
    process_ends[process] = min(process_ends[process], call.end)
  }

  found.reverse()
  found
}

// Makes each such `wait` end when the call below it did.
pub fn shorten(edit recording: Trace) {
  // No other call's times change, and no `wait` ends later than it did.
  claim recording.calls.size == (old recording.calls).size
  claim every at, call in recording.calls { is_shortened(call, (old recording.calls)[at]) }

  var thread_ends = List<Nanos>.filled(recording.threads.size, Int.max_value())
  var process_ends = copy thread_ends
  for at in reverse 0..recording.calls.size {
    edit call = recording.calls[at]
    if call.action is :wait(awaited) {
      earliest_end = match awaited {
        :thread(id) => thread_ends[id]
        :process(id) => process_ends[id]
        :nobody => call.end
      }

      call.end = min(call.end, earliest_end)
      call.start = min(call.start, call.end)
    }

    process = recording.process_ids[call.thread]
    thread_ends[call.thread] = min(thread_ends[call.thread], call.end)
    process_ends[process] = min(process_ends[process], call.end)
  }
}

spec fn is_shortened(now: Call, was: Call) -> Bool {
  now == was
    or (was.action is :wait(_)
      and now == Call { ..was, start: now.start, end: now.end }
      and now.start <= now.end <= was.end)
}
