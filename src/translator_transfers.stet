// Reads, writes and maps. Each one under a FOLDER is either kept or counted as lost.
part of translator

// The calls that a warning tells of: how many, the first one's line, and how long they took in all.
pub data Tally { count: Int = 0, first: Int? = none, duration: i128 = 0 }

fn Tally.add(edit self, call: Syscall) {
  @count += 1
  @first = @first else call.lines.last
  @duration += call.end - call.start
}

// A read or a write, with the positions of its descriptor and its offset among a call's arguments.
data Transfer { verb: Literal, descriptor: Size, offset: Size? = none }

fn transfers_of(name: [u8]) -> List<Transfer> {
  match name {
    "read" | "readv" => [Transfer { verb: "read", descriptor: 0 }]
    "write" | "writev" => [Transfer { verb: "write", descriptor: 0 }]
    "pread64" | "preadv" | "preadv2" => [Transfer { verb: "read", descriptor: 0, offset: 3 }]
    "pwrite64" | "pwritev" | "pwritev2" => [Transfer { verb: "write", descriptor: 0, offset: 3 }]
    "copy_file_range" | "splice" => [
      Transfer { verb: "read", descriptor: 0, offset: 1 },
      Transfer { verb: "write", descriptor: 2, offset: 3 },
    ]
    "sendfile" | "sendfile64" => [
      Transfer { verb: "read", descriptor: 1, offset: 2 },
      Transfer { verb: "write", descriptor: 0 },
    ]
    else => []
  }
}

// The call succeeded, and returned `value`.
fn Translator.move_bytes(edit self, call: Syscall, value: [u8]) {
  sides = transfers_of(call.name)
  var kept = 0
  for transfer in sides {
    if @transfer(call, transfer, call.number(value), at_end: kept > 0) { kept += 1 }
  }

  if 0 < kept < sides.size { @draft.one_sided.add(call) }
  if call.name is "mmap" | "mmap2" and not call.has_flag(3, "MAP_ANONYMOUS") {
    if @folders.hold(call.target(call.argument(4)).path) { @draft.lost.add(call) }
  }

  if call.name is "io_submit" { @lose_requests(call, accepted: call.number(value)) }
}

fn Translator.lose_requests(edit self, call: Syscall, accepted: Int) {
  for request in syscall.items(call.argument(2)).first_items(accepted) {
    opcode = syscall.field(request, "aio_lio_opcode")?.strip_prefix("IOCB_CMD_")
    if opcode is not some("PREAD" | "PREADV" | "PWRITE" | "PWRITEV") { continue }
    target = call.target(syscall.field(request, "aio_fildes") else "")
    if @folders.hold(target.path) and @pipe_of(call, target) is none { @draft.lost.add(call) }
  }
}

// Returns whether it's kept.
fn Translator.transfer(
  edit self,
  call: Syscall,
  transfer: Transfer,
  count: Int,
  at_end: Bool,
) -> Bool {
  // Under a FOLDER, it's either drafted once or counted once. Elsewhere, or on a named pipe, it's
  // neither.
  claim if succeeds {
    @draft.entries.size == (old @draft.entries).size + if result { 1 } else { 0 }
      and last Translator.pipe_of returned pipe
      and last Folders.hold returned is_under
      and ((is_under and pipe is none) or not result)
      and @draft.lost.count
        == (old @draft).lost.count + if is_under and pipe is none and not result { 1 } else { 0 }
  }

  target = call.target(call.argument(transfer.descriptor))
  is_named_pipe = @pipe_of(call, target) is not none
  if not @folders.hold(target.path) or is_named_pipe { return false }
  if @held(call, target) is none {
    @draft.lost.add(call)
    return false
  }

  words = if transfer.offset is some(position) and call.offset(position) is some(offset) {
    "p{transfer.verb} {target.number} {count} {offset}"
  } else {
    "{transfer.verb} {target.number} {count}"
  }

  if at_end { @add_at_end(call, words) } else { @add(call, words) }
  true
}
