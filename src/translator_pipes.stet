// Tells which calls and descriptors are a named pipe's.
part of translator

fn Translator.named_pipes(edit self, call: Syscall) -> List<Inode> {
  if @namespace.is_empty() { return [] }
  opening =
    opening_of(call.name) else return call.targets().filter_map(target => @pipe_of(call, target))

  // An open that failed may have no path to read, as with EFAULT.
  place = @opened(call, opening) catch BadLine(_) { return [] }
  if place?.pipe() is some(pipe) { [pipe] } else { [] }
}

// The path that's shown can be another file's too, once either is removed. So it only decides for a
// descriptor whose open the log doesn't give, such as one that came over a socket.
fn Translator.pipe_of(edit self, call: Syscall, target: Target) -> Inode? {
  if @namespace.is_empty() or not target.path.starts_with("/") { return none }
  if @held(call, target) is some(held) { return held.pipe }
  @shown(target, call.lines.first).pipe()
}

// Whether the argument is a pipe's descriptor, with a name or without.
fn Translator.is_pipe(edit self, call: Syscall, argument: [u8]) -> Bool {
  argument.contains("<pipe:")
    or (argument.contains("</") and @pipe_of(call, call.target(argument)) is not none)
}
