// Opens, of a file, a folder or a named pipe.
part of translator

fn Translator.open(edit self, call: Syscall, opening: Opening) {
  mode = opening.mode(call)
  :succeeded(value) = call.outcome else return @add_failed_open(call, opening, mode)
  target = call.target(value)

  // It can show that a name was removed or made before the call that did so has returned.
  if opening.is_exclusive(call) {
    @clear_name(call, target.path)
  } else {
    @note_opened(call, target.path)
  }

  place = @opened(call, opening, target)
  if place.pipe() is some(pipe) {
    @close_at_end(call, [target.number])
    return @note_open(call, target.number, opening.asks(call, "O_CLOEXEC"), pipe)
  }

  if not target.is_deleted { @namespace.note_file(place.path) }
  path = if @folders.hold(target.path) { place.traced_path() } else { none }
  @close_unseen(call, target.number, is_kept: path is not none)
  if path is some(kept) {
    @add_open(call, opening, kept, "{mode} = {target.number}")
    @note_open(call, target.number, opening.asks(call, "O_CLOEXEC"))
  }
}

fn Translator.add_failed_open(edit self, call: Syscall, opening: Opening, mode: Str) {
  asked = @asked_for(call, opening) else return
  if @kept_path(asked) is some(path) { @add(call, "open {escaped(path)} {mode}") }
}

// An open has returned this number, so it was free. If it was a named pipe's, the trace needs no
// `close`. A file's only gets one if the log leaves room for it, and is otherwise refused later.
fn Translator.close_unseen(edit self, call: Syscall, number: Descriptor, is_kept: Bool) {
  held = @process().descriptors.get(number) else return
  if held.pipe is not none or (is_kept and (@may_miss_closes or held.may_be_closed)) {
    @close_at_end(call, [number])
  }
}

// `ending` has the mode and the result.
fn Translator.add_open(edit self, call: Syscall, opening: Opening, path: Absolute, ending: Str) {
  if opening.asks(call, "O_TMPFILE") { return @add_temporary_file(call, path, ending) }
  is_folder = @folders.lie_in(path) or opening.asks(call, "O_DIRECTORY")
  hint = Hint.open(if is_folder { :folder } else { none }, @namespace.has_freed(path))
  @add(call, "open {escaped(path)} {ending}", hint)
}

// Its name is its inode's number, which the next such file may have too.
fn Translator.add_temporary_file(edit self, call: Syscall, path: Absolute, ending: Str) {
  name = escaped(path.strip_suffix(" (deleted)") else path)
  @add(call, "open {name} {ending}")
  @add_at_end(call, "unlink {name}")
}

// Returns what an open reached, given the descriptor that it returned.
fn Translator.opened(edit self, call: Syscall, opening: Opening, target: Target) -> Place {
  shown = @shown(target)

  // Only O_PATH opens a link itself. Otherwise its removal just hasn't returned yet.
  if shown.role is :symlink and not opening.asks(call, "O_PATH") {
    return Place { path: shown.path }
  }

  if @namespace.is_empty() { return shown }

  // What it asked for may have been removed meanwhile, and a pipe may have been renamed.
  asked = @asked_for(call, opening) else return shown
  is_asked = if target.is_deleted {
    asked.role is not :plain or asked.path == shown.path
  } else {
    asked.role is :pipe(_) and asked.path != shown.path
  }

  if is_asked { asked } else { shown }
}

fn Translator.asked_for(edit self, call: Syscall, opening: Opening) -> Place? {
  :plain(position) | :at(position) = opening.path
  stops_at_link = opening.asks(call, "O_NOFOLLOW") and not call.string(position).ends_with("/")
  @place(call, opening.path, follows: not opening.is_exclusive(call) and not stops_at_link)
}

fn Translator.shown(self, target: Target, as_of: AsOf = :now) -> Place {
  path = resolve("", target.path)
  if target.is_deleted { @namespace.removed_from(path) } else { @namespace.at(path, as_of) }
}
