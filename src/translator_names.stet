// The calls that take a path, and each process's working folder.
part of translator

data Found { folder: Absolute? }

// Calls such as `access` don't show the working folder, and they may come before any that does.
fn first_working_folder(lines: [[u8]]) -> Absolute? {
  strace_log.each_event(lines, (_, event) => {
    :began(call) = event else return
    if call.working_folder() is some(shown) { fail Found { folder: resolve("", shown) } }
    if call.name is "chdir" | "fchdir" { fail Found { folder: none } }
  }) catch Found(found) {
    return found.folder
  }

  none
}

fn Translator.use_names(edit self, call: Syscall) {
  if opening_of(call.name) is some(opening) { return @open(call, opening) }
  if renaming_of(call.name) is some(renaming) { return @rename(call, renaming) }
  match call.name {
    "stat" | "lstat" | "stat64" | "lstat64" | "access" => @stat(call, :plain(0))
    "newfstatat" | "fstatat64" | "statx" | "faccessat" | "faccessat2" => @stat(call, :at(1))
    "mkdir" => @change(call, "mkdir", :plain(0))
    "mkdirat" => @change(call, "mkdir", :at(1))
    "rmdir" => @change(call, "rmdir", :plain(0))
    "unlink" => @change(call, "unlink", :plain(0))
    "unlinkat" => {
      verb = if call.has_flag(2, "AT_REMOVEDIR") { "rmdir" } else { "unlink" }
      @change(call, verb, :at(1))
    }
    "chdir" if call.outcome is :succeeded(_) => {
      folder = @place(call, :plain(0), follows: true)?.path
      @process().working_folder = folder
    }
    "fchdir" if call.outcome is :succeeded(_) => {
      @process().working_folder = resolve("", call.target(call.argument(0)).path)
    }
    else => {}
  }
}

// Returns none for an empty path, or for one that's relative to an unknown working folder.
// `follows` is whether the call follows a link at the path's end.
fn Translator.place(
  edit self,
  call: Syscall,
  argument: PathArgument,
  follows: Bool = false,
) -> Place? {
  :plain(position) | :at(position) = argument
  path = call.string(position)
  if path.is_empty() and call.outcome is :failed(_) { return none }
  base: List<u8> = if path.starts_with("/") {
    []
  } else if argument is :at(_) and not is_working_folder(call, position - 1) {
    call.target(call.argument(position - 1)).path
  } else {
    try (call.working_folder() else @process().working_folder)
  }

  @namespace.find(base, path, follows, :call_began(call.lines.first))
}

// Returns the place's path in the trace, if it has one.
fn Translator.kept_path(self, place: Place) -> Absolute? {
  if @folders.hold(place.path) { place.traced_path() } else { none }
}

fn is_working_folder(call: Syscall, position: Size) -> Bool {
  call.argument(position).starts_with("AT_FDCWD")
}

// If a change were ignored for want of its path, the trace would be wrong with nothing to show it.
fn Translator.changed_place(edit self, call: Syscall, argument: PathArgument) -> Place? {
  place = @place(call, argument)
  if place is none and call.outcome is :succeeded(_) {
    fail BadLine {
      line: call.lines.last,
      problem: "the log doesn't show this call's working folder",
    }
  }

  place
}

fn Translator.stat(edit self, call: Syscall, argument: PathArgument) {
  :plain(position) | :at(position) = argument
  if argument is :at(_) and call.string(position).is_empty() and not is_working_folder(call, 0) {
    if call.outcome is :succeeded(_) { @fstat(call) }
    return
  }

  has_slash = call.string(position).ends_with("/")
  stops_at_link = call.name.starts_with("lstat")
    or call.arguments[position + 1..].any(flags => flags.contains("AT_SYMLINK_NOFOLLOW"))
  place = @place(call, argument, follows: has_slash or not stops_at_link) else return
  path = @kept_path(place) else return
  is_folder = @folders.lie_in(path) or has_slash
  @add(call, "stat {escaped(path)}", :stat(if is_folder { :folder } else { kind_shown(call) }))
}

fn kind_shown(call: Syscall) -> FileKind? {
  status = try call.arguments.find_where(argument => argument.starts_with("\{"))
  if call.has_flag(status, "S_IFDIR") { return :folder }
  if call.has_flag(status, "S_IFREG") { :file } else { none }
}

fn Translator.change(edit self, call: Syscall, verb: Str, argument: PathArgument) {
  place = @changed_place(call, argument) else return
  if call.outcome is not :succeeded(_) {
    if @kept_path(place) is some(path) { @add(call, "{verb} {escaped(path)}") }
    return
  }

  if verb == "unlink" { return @unlink(call, place) }
  @clear_name(call, place.path)
  if @folders.hold(place.path) { @add(call, "{verb} {escaped(place.path)}") }
}

// `:unlink_if_used` is for a call that's ignored, but took the name from whatever had it.
fn Translator.unlink(edit self, call: Syscall, place: Place, hint: Hint = :nothing) {
  if place.role is :oldest_name(some(next)) {
    @add(call, "rename {escaped(place.path)} {escaped(next)}")
  } else if @folders.hold(place.path) and not place.is_untraced() {
    @add(call, "unlink {escaped(place.path)}", hint)
  }

  @namespace.remove(place, call.lines.last)
}

// The call shows that the name was free or a folder's. If it seems to be taken, the call that
// removed it hasn't returned yet, or isn't in the log.
fn Translator.clear_name(edit self, call: Syscall, path: Absolute) {
  place = @namespace.at(path)
  if place.role is :oldest_name(_) { return @unlink(call, place, :unlink_if_used) }
  @namespace.remove(place, call.lines.last)
}
