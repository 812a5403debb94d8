fn parsed(text: Str) -> Syscall { parse(text, 1_000_000_000, Lines { first: 4, last: 7 }) }

test "a string or a path can't pass for the call's own punctuation" {
  call = parsed(`write(3</a,b) = 1 \74[>, "@r1 \"x\") = 7 <0.5>\\"..., 4096) = 600 <0.200000>`)
  expect call.name == "write".bytes and call.arguments.size == 3
  expect call.outcome == :succeeded("600") and call.end == 1_200_000_000
  expect call.target(call.argument(0)).path == "/a,b) = 1 <[".bytes
}

test "a structure is one argument" {
  call = parsed(`poll([{fd=3<pipe:[70]>, events=POLLIN}, {fd=4</pipe:[1]>}], 2, 200) = 0 <0.2>`)
  expect call.arguments.size == 3 and call.pipes == ["pipe:[70]".bytes]
  expect call.has_flag(0, "POLLIN") and not call.has_flag(0, "POLL")
}

expect parsed(`write(1</out>, "3<pipe:[70]>", 12) = 12 <0.1>`).pipes.is_empty()
expect parsed("futex(0x10, FUTEX_WAKE_OP, 1, 1, 0x20, 0<<12|1) = 1 <0.1>").arguments.size == 6

test "a call succeeds, fails or never says" {
  expect parsed("f()   = -1 ENOENT (No such file or directory) <0.1>").outcome == :failed("ENOENT")
  expect parsed("f() = ? ERESTARTSYS (To be restarted) <0.1>").outcome == :failed("ERESTARTSYS")
  expect parsed("f() = 3</a b>(deleted) <0.1>").outcome == :succeeded("3</a b>(deleted)")
  text = each(
    "exit(0) = ?",
    "f() = ? <0.1>",
    "???() = ? <unavailable>",
    "read(0,  <unfinished ...>) = ?",
  )
  expect parsed(text).outcome is :unknown
}

test "a call without its result or its duration is refused where it returned" {
  text = each(
    "close(3) = 0",
    "open() = 3</a>",
    "close(3",
    "close(3) <0.1>",
    "close(3) = x <0.1>",
    "close(3) = 0 <0.000000001>",
    "close(3) = 0 <9223372036.0>",
    `write(1, "a) = 1 <0.1>`,
  )
  expect parsed(text) fails BadLine { line: 7, .. }
}

test "escapes are undone in strings and in paths" {
  call = parsed(`f(AT_FDCWD</\303\251>, "\t\n\v\f\r\"\\\0011\76", 9</a>(deleted), 9) = 0 <0.1>`)
  expect call.working_folder() == copy "/é".bytes
  expect call.string(1) == concat([[9, 10, 11, 12, 13, '"', '\\', 1], "1>"])
  expect call.target(call.argument(2))
    == Target { number: 9, path: copy "/a".bytes, is_deleted: true }
  expect call.target(call.argument(3)) fails BadLine { .. }
}

test "no text makes the parser panic" (pieces: List<u8>) {
  alphabet = `f(3<>"\,[]) = 0.`
  text = pieces.map(piece => alphabet[Int(piece) % alphabet.size])
  _ = parse(concat(["f(", text]), 0, Lines { first: 1, last: 1 }) catch BadLine(_) {}
  _ = items(concat(["[", text, "]"]))
  _ = unescape(text)
}

test "an array's items and a structure's fields are found, whatever their strings hold" {
  call = parsed(`f([{buf="}, {fd=1", fd=3</a], b>}, {fds=[1, 2]}, NULL, ...]) = 4 <0.1>`)
  found = items(call.argument(0)).map(item => field(item, "fd")?.utf8_lossy())
  expect found == [some("3</a], b>"), none, none, none]
}
