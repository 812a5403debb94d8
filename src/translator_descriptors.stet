// The calls that copy, use or close a descriptor.
part of translator

// A descriptor that the trace has open, or one of a named pipe.
data Held {
  since: Int,  // The line on which it was returned.
  closes_on_exec: Bool,
  pipe: Inode?,
  may_be_closed: Bool = false,  // Another thread may have closed it during the fork that copied it.
}

fn Translator.note_open(
  edit self,
  call: Syscall,
  number: Descriptor,
  closes_on_exec: Bool,
  pipe: Inode? = none,
) {
  @process().descriptors[number] = Held { since: call.lines.last, closes_on_exec, pipe }
}

// Returns whether the trace had it open.
fn Translator.release(edit self, number: Descriptor) -> Bool {
  @process().descriptors.swap_remove(number) is some(held) and held.pipe is none
}

// If another thread closed the descriptor during the call, its number may be another file's by now.
fn Translator.held(edit self, call: Syscall, target: Target) -> Held? {
  held = try @process().descriptors.get(target.number)
  if held.since < call.lines.first { held } else { none }
}

// Whether the trace has this descriptor.
fn Translator.follows(edit self, call: Syscall, target: Target) -> Bool {
  @folders.hold(target.path) and @held(call, target) is some(held) and held.pipe is none
}

// Returns the call's first argument, if that's a descriptor which the trace has.
fn Translator.followed(edit self, call: Syscall) -> Target? {
  target = call.target(call.argument(0))
  if @follows(call, target) { target } else { none }
}

// The call succeeded, and returned `value`.
fn Translator.use_descriptors(edit self, call: Syscall, value: [u8]) {
  match call.name {
    "fstat" | "fstat64" => @fstat(call)
    "fsync" | "fdatasync" => @add_use(call, "fsync", "")
    "ftruncate" | "ftruncate64" => @add_use(call, "ftruncate", " {call.number(call.argument(1))}")
    "lseek" if not value.starts_with("-") => @add_use(call, "seek", " {call.number(value)} set")
    "_llseek" if call.offset(2) is some(position) => @add_use(call, "seek", " {position} set")
    "getdents" | "getdents64" => {
      target = @followed(call) else return
      if call.number(value) > 0 and not target.is_deleted {
        @add(call, "list {escaped(resolve("", target.path))}")
      }
    }
    "dup" | "dup2" => @dup(call, value, closes_on_exec: false)
    "dup3" => @dup(call, value, closes_on_exec: call.has_flag(2, "O_CLOEXEC"))
    "fcntl" | "fcntl64" | "ioctl" => match call.argument(1) {
      "F_DUPFD" => @dup(call, value, closes_on_exec: false)
      "F_DUPFD_CLOEXEC" => @dup(call, value, closes_on_exec: true)
      "F_SETFD" => @set_closes_on_exec(call, call.has_flag(2, "FD_CLOEXEC"))
      "FIOCLEX" => @set_closes_on_exec(call, true)
      "FIONCLEX" => @set_closes_on_exec(call, false)
      else => {}
    }
    "execve" | "execveat" => {
      closing = @process().descriptors.filter((_, held) => held.closes_on_exec).keys()
      @close_at_end(call, closing)
    }
    "close_range" => @close_range(call)
    else => {}
  }
}

fn Translator.add_use(edit self, call: Syscall, verb: Str, rest: Str) {
  target = @followed(call) else return
  @add(call, "{verb} {target.number}{rest}")
}

fn Translator.fstat(edit self, call: Syscall) {
  target = @followed(call) else return
  @add(call, "fstat {target.number}", :stat(kind_shown(call)))
}

fn Translator.dup(edit self, call: Syscall, value: [u8], closes_on_exec: Bool) {
  number = call.target(value).number
  source = @followed(call) else {
    pipe = @pipe_of(call, call.target(call.argument(0)))
    @close_at_end(call, [number])
    if pipe is not none { @note_open(call, number, closes_on_exec, pipe) }
    return
  }

  @add(call, "dup {source.number} = {number}")
  if number != source.number { @note_open(call, number, closes_on_exec) }
}

fn Translator.set_closes_on_exec(edit self, call: Syscall, closes: Bool) {
  target = call.target(call.argument(0))
  if @follows(call, target) or @held(call, target)?.pipe is not none {
    @process().descriptors[target.number].closes_on_exec = closes
  }
}

// A number is free from the moment that its close begins, and even if the close reports an error.
fn Translator.close(edit self, call: Syscall) {
  if call.outcome is :unknown | :failed("EBADF") { return }
  number = call.target(call.argument(0)).number
  if @release(number) { @add_at_start(call, "close {number}") }
}

fn Translator.close_range(edit self, call: Syscall) {
  first = call.number(call.argument(0))
  last = if call.argument(1).starts_with("~0") {
    Int.max_value()
  } else {
    call.number(call.argument(1))
  }

  numbers = @process().descriptors.keys().filter(number => first <= number <= last)
  if call.has_flag(2, "CLOSE_RANGE_CLOEXEC") {
    for number in numbers { @process().descriptors[number].closes_on_exec = true }
  } else {
    @close_at_end(call, numbers)
  }
}

fn Translator.close_at_end(edit self, call: Syscall, numbers: [Descriptor]) {
  for number in numbers.sorted() {
    if @release(number) { @add_at_end(call, "close {number}") }
  }
}
