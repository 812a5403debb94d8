// The calls that make a link or a named pipe. A trace ignores them, but they change what later
// paths mean.
part of translator

// A call that succeeded, and began on line `began`.
data Making { path: Absolute, made: Made, began: Int }

type Made = pipe | symlink(target: List<u8>) | hard_link(source: Absolute)

fn Translator.begin_making(edit self, call: Syscall) {
  if call.outcome is :succeeded(_) and @making_of(call) is some(making) {
    @makings[@caller.number] = making
  }
}

fn Translator.making_of(edit self, call: Syscall) -> Making? {
  (argument, made): (PathArgument, Made) = match call.name {
    "mknod" if call.has_flag(1, "S_IFIFO") => (:plain(0), :pipe)
    "mknodat" if call.has_flag(2, "S_IFIFO") => (:at(1), :pipe)
    "symlink" => (:plain(1), :symlink(call.string(0)))
    "symlinkat" => (:at(2), :symlink(call.string(0)))
    "link" => (:plain(1), :hard_link(try @place(call, :plain(0))?.path))
    "linkat" => {
      // A file that was opened with O_TMPFILE has no name to be known by.
      if call.string(1).is_empty() and call.argument(0).contains("(deleted)") { return none }
      follows = call.has_flag(4, "AT_SYMLINK_FOLLOW")
      (:at(3), :hard_link(try @place(call, :at(1), follows)?.path))
    }
    else => return none
  }

  Making { path: try @place(call, argument)?.path, made, began: call.lines.first }
}

// `call` shows that what the thread was making is there. It's the making itself, or an open.
fn Translator.finish_making(edit self, call: Syscall, maker: Tid) {
  Making { path, made, began } = @makings.swap_remove(maker) else return
  line = call.lines.last
  @clear_name(call, path)
  match made {
    :pipe => @namespace.make(path, :pipe, line)
    :symlink(target) => @namespace.make(path, :symlink(target), line)
    :hard_link(source) => {
      from = @namespace.at(source, :call_began(began))
      if from.role is :pipe(_) | :symlink or (@folders.hold(source) and @folders.hold(path)) {
        @namespace.link(from, path, line)
      }
    }
  }
}

// A name can be opened before the call that makes it has returned.
fn Translator.note_opened(edit self, call: Syscall, path: Absolute) {
  for maker in @makings.filter((_, making) => making.path == path).keys() {
    @finish_making(call, maker)
  }
}
