// Takes calls with ; between them. Each takes no time, and is thread 10's unless it names another.
fn drafted(calls: Str) -> Draft {
  lines = calls.split(';').map(part => {
    line = part.trim()
    (thread, text) = if line[0].is_digit() { line.cut(' ') } else { ("10", some(line)) }
    timing = if line.ends_with(">") and line.contains(" ...") or line.ends_with("+++") {
      ""
    } else {
      " <0.0>"
    }

    "{thread} 1.0 {text else ""}{timing}"
  })

  translate(lines.map(line => line.bytes), Folders([copy "/data".bytes, copy "/mnt/scratch".bytes]))
}

fn translated(calls: Str) -> Text { drafted(calls).entries.map(entry => entry.words).join("; ") }

// Leaves out the first line, which opens /data/a as descriptor 3.
fn after_open(calls: Str) -> Text {
  entries = drafted(`open("/data/a", O_RDWR) = 3</data/a>; ` + calls).entries
  entries[1..].map(entry => entry.words).join("; ")
}

test "what can't be followed is counted, if it's under a FOLDER and succeeded" {
  calls = [
    `write(2</var/log>, "ab", 2) = 2`,
    `read(0</data/in>, 0x10, 9) = -1 EIO (Input/output error)`,
    "mmap(NULL, 9, PROT_READ, MAP_PRIVATE|MAP_ANONYMOUS, 0</data/in>, 0) = 0x10",
    "mmap(NULL, 9, PROT_READ, MAP_PRIVATE, 0</data/in>, 0) = 0x10",
    "dup(0</data/in>) = 5</data/in>",
    `read(5</data/in>, "", 9) = 0`,
    "sendfile(1</data/out>, 0</data/in>, NULL, 9) = 9",
  ]
  expect drafted(calls.join("; ")) == Draft { lost: Lost { count: 4, first: 4 } }
}

test "a read whose descriptor is closed meanwhile isn't put down to another file" {
  calls = [
    `open("/data/a", O_RDONLY) = 3</data/a>`,
    "clone(child_stack=NULL, flags=CLONE_THREAD) = 11",
    "11 read(3</data/a>,  <unfinished ...>",
    "close(3</data/a>) = 0",
    `open("/data/b", O_RDONLY) = 3</data/b>`,
    `11 <... read resumed>"a", 9) = 1`,
  ]
  draft = drafted(calls.join("; "))
  expect draft.entries.size == 4 and draft.lost == Lost { count: 1, first: 6 }
}
