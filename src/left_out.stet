// Finds the processes that `--without` leaves out of a trace, and the calls that remain.
import ./fields
import ./trace { Call, CallId, Process, ProcessId, Trace }

pub data BadPid { problem: Text }

pub fn parse_pid(word: Str) -> Process {
  fields.parse_u32(word) else fail BadPid { problem: "\"{word}\" isn't a plain process number" }
}

pub type LeftOut { threads: List<Bool> }

pub fn LeftOut.new(recording: Trace, pids: [Process]) -> LeftOut {
  for pid in pids {
    if not recording.calls.any(call => recording.threads[call.thread].process == pid) {
      fail BadPid { problem: "no process {pid} makes a call" }
    }
  }

  processes = with_descendants(recording, pids)
  threads = recording.process_ids.map(process => processes.has(process))
  if recording.calls.all(call => threads[call.thread]) {
    fail BadPid { problem: "no call would be left" }
  }

  LeftOut { threads }
}

// A child's calls can be listed above its `fork`, so one pass down the trace wouldn't do.
fn with_descendants(recording: Trace, pids: [Process]) -> Set<ProcessId> {
  var children = Map<ProcessId, List<ProcessId>>()
  for call in recording.calls {
    :fork(child) = call.action else continue
    parent = recording.process_ids[call.thread]
    children.get_or_insert(parent, []).push(recording.process_ids[child])
  }

  var found = Set<ProcessId>(), pending = List<ProcessId>()
  for id, thread in recording.threads {
    if pids.has(thread.process) { pending.push(recording.process_ids[id]) }
  }

  while pending.pop() is some(process) {
    if found.has(process) { continue }
    found.add(process)
    if children.get(process) is some(forked) { pending.extend(forked) }
  }

  found
}

// A process's id is that of its first thread, so this answers for either.
pub fn LeftOut.has(self, thread: u32) -> Bool { @threads[thread] }

// Returns the trace with only the remaining calls, and each one's position in the whole trace.
pub fn LeftOut.remove_from(self, recording: Trace) -> (Trace, List<CallId>) {
  // No left-out call remains, whether it's looked up here or in the whole trace.
  claim every call in result.0.calls { not @has(call.thread) }
  claim every id in result.1 {
    id < recording.calls.size and not @has(recording.calls[id].thread)
  }

  // Every other call does, so the count of those that are left out is right.
  claim result.1.size == result.0.calls.size
  claim result.1.size == recording.calls.count(call => not @has(call.thread))
  claim every at, id in result.1 {
    (at == 0 or result.1[at - 1] < id) and @keeps_as(recording.calls[id], result.0.calls[at])
  }

  var calls = List<Call>(), ids = List<CallId>()
  for id, call in recording.calls {
    if @has(call.thread) { continue }
    names_left_out = call.action is :wait(:thread(other) | :process(other)) and @has(other)
    calls.push(if names_left_out { Call { ..call, action: :wait(:nobody) } } else { call })
    ids.push(u32(id))
  }

  (Trace { ..recording, calls }, ids)
}

// Only a `wait` changes, and only if what it names is left out.
spec fn LeftOut.keeps_as(self, was: Call, now: Call) -> Bool {
  if was.action is :wait(:thread(other) | :process(other)) and @threads.get(other) == true {
    now == Call { ..was, action: :wait(:nobody) }
  } else {
    now == was
  }
}
