// The calls that take a path, and each process's working folder.
part of translator

// Where a call's path is among its arguments. In calls such as `openat`, a folder comes before it.
type PathArgument = plain(Size) | at(Size)

data Found { folder: Absolute? }

// Calls such as `access` don't show the working folder, and they may come before any that does.
fn first_working_folder(lines: [[u8]]) -> Absolute? {
  strace_log.each_event(lines, (_, event) => {
    :began(call) = event else return
    if call.working_folder() is some(shown) { fail Found { folder: resolve("", shown) } }
    if call.name is "chdir" | "fchdir" { fail Found { folder: none } }
  }) catch Found(found) {
    return found.folder
  }

  none
}

fn Translator.use_names(edit self, call: Syscall) {
  match call.name {
    "open" => @open(call, :plain(0), flags: 1)
    "openat" | "openat2" => @open(call, :at(1), flags: 2)
    "creat" => @open(call, :plain(0), flags: none)
    "stat" | "lstat" | "stat64" | "lstat64" | "access" => @stat(call, :plain(0))
    "newfstatat" | "fstatat64" | "statx" | "faccessat" | "faccessat2" => @stat(call, :at(1))
    "mkdir" => @change(call, "mkdir", :plain(0))
    "mkdirat" => @change(call, "mkdir", :at(1))
    "rmdir" => @change(call, "rmdir", :plain(0))
    "unlink" => @change(call, "unlink", :plain(0))
    "unlinkat" => {
      verb = if call.has_flag(2, "AT_REMOVEDIR") { "rmdir" } else { "unlink" }
      @change(call, verb, :at(1))
    }
    "rename" => @rename(call, :plain(0), :plain(1))
    "renameat" | "renameat2" => @rename(call, :at(1), :at(3))
    "chdir" if call.outcome is :succeeded(_) => {
      folder = @path(call, :plain(0))
      @process().working_folder = folder
    }
    "fchdir" if call.outcome is :succeeded(_) => {
      @process().working_folder = resolve("", call.target(call.argument(0)).path)
    }
    else => {}
  }
}

// Returns none for an empty path, or for one that's relative to an unknown working folder.
fn Translator.path(edit self, call: Syscall, argument: PathArgument) -> Absolute? {
  :plain(position) | :at(position) = argument
  path = call.string(position)
  if path.is_empty() and call.outcome is :failed(_) { return none }
  if path.starts_with("/") { return resolve("", path) }
  if argument is :at(_) and not is_working_folder(call, position - 1) {
    return resolve(call.target(call.argument(position - 1)).path, path)
  }

  resolve(try (call.working_folder() else @process().working_folder), path)
}

fn is_working_folder(call: Syscall, position: Size) -> Bool {
  call.argument(position).starts_with("AT_FDCWD")
}

// If a change were left out for want of its path, the trace would be wrong with nothing to show it.
fn Translator.changed_path(edit self, call: Syscall, argument: PathArgument) -> Absolute? {
  path = @path(call, argument)
  if path is none and call.outcome is :succeeded(_) {
    fail BadLine {
      line: call.lines.last,
      problem: "the log doesn't show this call's working folder",
    }
  }

  path
}

fn Translator.stat(edit self, call: Syscall, argument: PathArgument) {
  :plain(position) | :at(position) = argument
  if argument is :at(_) and call.string(position).is_empty() and not is_working_folder(call, 0) {
    if call.outcome is :succeeded(_) { @fstat(call) }
    return
  }

  path = @path(call, argument) else return
  if not @folders.hold(path) { return }
  is_folder = @folders.lie_in(path) or call.string(position).ends_with("/")
  @add(call, "stat {escaped(path)}", if is_folder { :folder } else { kind_shown(call) })
}

fn kind_shown(call: Syscall) -> Kind? {
  status = try call.arguments.find_where(argument => argument.starts_with("\{"))
  if call.has_flag(status, "S_IFDIR") { return :folder }
  if call.has_flag(status, "S_IFREG") { :file } else { none }
}

fn Translator.change(edit self, call: Syscall, verb: Str, argument: PathArgument) {
  path = @changed_path(call, argument) else return
  if @folders.hold(path) { @add(call, "{verb} {escaped(path)}") }
}

fn Translator.rename(edit self, call: Syscall, source: PathArgument, target: PathArgument) {
  from = @changed_path(call, source) else return
  to = @changed_path(call, target) else return
  is_inside = @folders.hold(from) and @folders.hold(to)
  if is_inside { @add(call, "rename {escaped(from)} {escaped(to)}") }
  if call.outcome is not :succeeded(_) { return }

  if not is_inside
      and [from[..], to[..]].any(path => @folders.hold(path) or @folders.lie_in(path)) {
    fail BadLine { line: call.lines.last, problem: "this rename crosses the edge of a FOLDER" }
  }

  if is_inside and call.name == "renameat2".bytes and call.has_flag(4, "RENAME_EXCHANGE") {
    fail BadLine { line: call.lines.last, problem: "a trace has no call that exchanges two names" }
  }

  for _, edit process in @processes {
    if process.working_folder is some(folder) and is_within(folder, from) {
      process.working_folder = concat([to, folder[from.size..]])
    }
  }
}
