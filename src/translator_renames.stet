// Renames, which may move or replace a name that a trace goes without.
part of translator

data Renaming { source: PathArgument, target: PathArgument }

fn renaming_of(name: [u8]) -> Renaming? {
  match name {
    "rename" => Renaming { source: :plain(0), target: :plain(1) }
    "renameat" | "renameat2" => Renaming { source: :at(1), target: :at(3) }
    else => none
  }
}

fn is_exchange(call: Syscall) -> Bool {
  call.name is "renameat2" and call.has_flag(4, "RENAME_EXCHANGE")
}

// If the call is slow, what it does at its start can't be listed where it returns.
fn Translator.begin_rename(edit self, call: Syscall, renaming: Renaming) {
  if @namespace.is_empty() or call.outcome is not :succeeded(_) or is_exchange(call) { return }
  if call.end - call.start <= max_skew { return }
  from = @place(call, renaming.source) else return
  to = @namespace.at(@place(call, renaming.target)?.path else return)
  if not from.is_untraced() and not @namespace.is_same(from, to) {
    @pass_on_name(call, to, line: call.lines.first)
  }
}

// If a file's oldest name is about to be replaced, the trace has to know the file by its next.
fn Translator.pass_on_name(edit self, call: Syscall, replaced: Place, line: Int) {
  :oldest_name(some(next)) = replaced.role else return

  // It's at the call's start, or as near to that as the calls above allow.
  var time = call.start
  for above in reverse @draft.entries {
    if above.line <= call.lines.first { break }
    time = max(time, above.start - max_skew)
  }

  entry = @entry(call, "rename {escaped(replaced.path)} {escaped(next)}")
  @draft.entries.push(Entry { ..entry, line, start: time, end: time })
  @namespace.pass_on(replaced)
}

fn Translator.rename(edit self, call: Syscall, renaming: Renaming) {
  from = @changed_place(call, renaming.source) else return
  named = @changed_place(call, renaming.target) else return
  to = @namespace.at(named.path)  // It replaces whatever has the name by now.
  if call.outcome is not :succeeded(_) {
    if not from.is_untraced() and @folders.hold(from.path) and @kept_path(to) is some(path) {
      @add(call, "rename {escaped(from.path)} {escaped(path)}")
    }

    return
  }

  // Linux leaves both names as they are.
  if @namespace.is_same(from, to) {
    if from.path == to.path and not from.is_untraced() {
      @rename_in_trace(call, from.path, to.path)
    }

    return
  }

  if is_exchange(call) { return @exchange(call, from, to) }
  if from.is_untraced() {
    @unlink(call, to, :unlink_if_used)
  } else {
    @pass_on_name(call, to, line: call.lines.last)
    @rename_in_trace(call, from.path, to.path)
    @namespace.remove(to, call.lines.last)
  }

  @move_name(call, from, to.path)
}

// If a trace goes without one of the two names, it only sees the other one move.
fn Translator.exchange(edit self, call: Syscall, first: Place, second: Place) {
  if not first.is_untraced() {
    if not second.is_untraced() and @folders.hold(first.path) and @folders.hold(second.path) {
      fail BadLine {
        line: call.lines.last,
        problem: "a trace has no call that exchanges two names",
      }
    }

    @rename_in_trace(call, first.path, second.path)
  } else if not second.is_untraced() {
    @rename_in_trace(call, second.path, first.path)
  }

  @move_name(call, first, second.path)
  @move_name(call, second, first.path)
}

fn Translator.move_name(edit self, call: Syscall, from: Place, to: Absolute) {
  if from.role is :later_name(_) and not @folders.hold(to) {
    @namespace.remove(from, call.lines.last)  // A hard link across the edge isn't followed.
  } else if from.node is some(node) {
    @namespace.move(node, to, call.lines.last)
  }
}

fn Translator.rename_in_trace(edit self, call: Syscall, from: Absolute, to: Absolute) {
  if @folders.hold(from) and @folders.hold(to) {
    @add(call, "rename {escaped(from)} {escaped(to)}")
  } else if [from[..], to[..]].any(path => @folders.hold(path) or @folders.lie_in(path)) {
    fail BadLine { line: call.lines.last, problem: "this rename crosses the edge of a FOLDER" }
  }

  for _, edit process in @processes {
    if process.working_folder is some(folder) and is_within(folder, from) {
      process.working_folder = concat([to, folder[from.size..]])
    }
  }
}
