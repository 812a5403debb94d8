// The starts and ends of threads and processes, and the waits for them.
part of translator

fn Translator.thread(self, tid: Tid) -> Thread {
  Thread { process: @later_threads.get(tid) else tid, number: tid }
}

// The child's own lines may come before the call returns, so this is for when it begins.
fn Translator.fork(edit self, call: Syscall) {
  :succeeded(value) = call.outcome else return
  child = call.thread_number(value)
  if call.arguments.any(argument => argument.contains("CLONE_THREAD")) {
    @later_threads[child] = @caller.process
  } else {
    var inherited = copy @process()
    if call.lines.first < call.lines.last {
      for _, edit held in inherited.descriptors { held.may_be_closed = true }
    }

    @later_threads.swap_remove(child)
    @processes[child] = inherited
  }

  @add_at_start(call, "fork {@thread(child)}")
}

// Linux reports the end of a process's first thread only after all of its others.
fn Translator.end_thread(edit self, line: Int, time: Nanos) {
  @blocked_calls.note_end(@caller, line)
  if @later_threads.swap_remove(@caller.number) is not none { return }
  @processes.swap_remove(@caller.process)
  detail = Detail { lines: Lines { first: line, last: line } }
  @draft.entries.push(Entry {
    line,
    start: time,
    end: time,
    thread: @caller,
    words: "exit",
    detail,
  })
}

// A wait shows no result, even if the call that it stands for failed.
fn Translator.add_wait(edit self, call: Syscall, awaited: Thread) {
  @draft.entries.push(@entry(call, "wait {awaited}"))
}
