// Gives each `wait` of an imported trace the time that its thread idled just before it.
import ./trace { Call, Nanos, Thread, Trace }

// A call in which a thread only idled, and which returned on this line of the log.
pub data Idle { line: Int, thread: Thread, duration: Nanos }

type TotalNanos = i128 where it >= 0

// Starts each `wait` earlier by all of its thread's idle time since that thread's previous call.
// The trace has just the calls that are kept. They and `idles` are in the order of their lines.
pub fn start_waits_earlier(edit recording: Trace, idles: [Idle]) {
  // Only a `wait` changes, and only by starting earlier.
  claim recording.calls.size == (old recording.calls).size
  claim every at, call in recording.calls { is_lengthened(call, (old recording.calls)[at]) }

  // It never takes time that one of its thread's earlier calls took.
  claim every at, call in recording.calls {
    if call.start < (old recording.calls)[at].start {
      had_ended_by((old recording.calls)[..at], call.thread, call.start)
    }
  }

  var unspent = Map<Thread, TotalNanos>(), ahead = idles
  var thread_ends = List<Nanos>.filled(recording.threads.size, 0)
  for at in 0..recording.calls.size {
    invariant every id, end in thread_ends { had_ended_by((old recording.calls)[..at], id, end) }

    edit call = recording.calls[at]
    while ahead.first() is some(idle) and idle.line < call.line {
      unspent.get_or_insert(idle.thread, 0) += idle.duration
      ahead = ahead[1..]
    }

    idled = unspent.swap_remove(recording.threads[call.thread]) else 0
    if call.action is :wait(_) {
      // With jitter, the durations can add up to more than the pause that they lie in.
      pause = max(call.start - thread_ends[call.thread], 0)
      call.start -= Int(min(idled, pause))
    }

    // An earlier thread may have had the child's number.
    if call.action is :fork(child) { unspent.swap_remove(recording.threads[child]) }
    thread_ends[call.thread] = max(thread_ends[call.thread], call.end)
  }
}

spec fn is_lengthened(now: Call, was: Call) -> Bool {
  now == was
    or (was.action is :wait(_)
      and now == Call { ..was, start: now.start }
      and now.start < was.start)
}

spec fn had_ended_by(calls: [Call], thread: Int, time: Int) -> Bool {
  every call in calls {
    if call.thread == thread { call.end <= time }
  }
}
