// Tells which calls and descriptors are a named pipe's.
part of translator

// Returns those that the call opens, or shows among its arguments.
fn Translator.named_pipes(edit self, call: Syscall) -> List<Inode> {
  if @namespace.is_empty() { return [] }
  opening =
    opening_of(call.name) else return call.targets().filter_map(target => @pipe_of(call, target))

  place = if call.outcome is :succeeded(value) {
    some(@opened(call, opening, call.target(value)))
  } else {
    @asked_for(call, opening) catch BadLine(_) { return [] }  // After EFAULT, there's no path.
  }

  if place?.pipe() is some(pipe) { [pipe] } else { [] }
}

// The path that's shown can be another file's too, once either is removed. So it only decides for a
// descriptor whose open the log doesn't give, such as one that came over a socket.
fn Translator.pipe_of(edit self, call: Syscall, target: Target) -> Inode? {
  if @namespace.is_empty() or not target.path.starts_with("/") { return none }
  if @held(call, target) is some(held) { return held.pipe }
  @shown(target, :call_began(call.lines.first)).pipe()
}

// Whether the argument is a pipe's descriptor, with a name or without.
fn Translator.is_pipe(edit self, call: Syscall, argument: [u8]) -> Bool {
  argument.contains("<pipe:")
    or (argument.contains("</") and @pipe_of(call, call.target(argument)) is not none)
}
