// Takes calls with ; between them. Each takes no time, and is thread 10's unless it names another.
fn drafted(calls: Str) -> Draft {
  lines = calls.split(';').map(part => {
    line = part.trim()
    (thread, text) = if line[0].is_digit() { line.cut(' ') } else { ("10", some(line)) }
    timing = if line.ends_with(">") and line.contains(" ...") or line.ends_with("+++") {
      ""
    } else {
      " <0.0>"
    }

    "{thread} 1.0 {text else ""}{timing}"
  })

  translate(lines.map(line => line.bytes), Folders([copy "/data".bytes, copy "/mnt/scratch".bytes]))
}

fn translated(calls: Str) -> Text { drafted(calls).entries.map(entry => entry.words).join("; ") }

// Leaves out the first line, which opens /data/a as descriptor 3.
fn after_open(calls: Str) -> Text {
  entries = drafted(`open("/data/a", O_RDWR) = 3</data/a>; ` + calls).entries
  entries[1..].map(entry => entry.words).join("; ")
}

test "what can't be followed is counted, if it's under a FOLDER and succeeded" {
  calls = [
    `write(2</var/log>, "ab", 2) = 2`,
    `read(0</data/in>, 0x10, 9) = -1 EIO (Input/output error)`,
    "mmap(NULL, 9, PROT_READ, MAP_PRIVATE|MAP_ANONYMOUS, 0</data/in>, 0) = 0x10",
    "mmap(NULL, 9, PROT_READ, MAP_PRIVATE, 0</data/in>, 0) = 0x10",
    "dup(0</data/in>) = 5</data/in>",
    `read(5</data/in>, "", 9) = 0`,
    "sendfile(1</data/out>, 0</data/in>, NULL, 9) = 9",
  ]
  expect drafted(calls.join("; ")) == Draft { lost: Lost { count: 4, first: 4 } }
}

test "a read whose descriptor is closed meanwhile isn't put down to another file" {
  calls = [
    `open("/data/a", O_RDONLY) = 3</data/a>`,
    "clone(child_stack=NULL, flags=CLONE_THREAD) = 11",
    "11 read(3</data/a>,  <unfinished ...>",
    "close(3</data/a>) = 0",
    `open("/data/b", O_RDONLY) = 3</data/b>`,
    `11 <... read resumed>"a", 9) = 1`,
  ]
  draft = drafted(calls.join("; "))
  expect draft.entries.size == 4 and draft.lost == Lost { count: 1, first: 6 }
}

// Leaves out an `unlink` that's only kept if the file was used, since that's decided later.
fn certain(calls: Str) -> Text {
  drafted(calls).entries
    .filter(entry => not entry.detail.only_if_used)
    .map(entry => entry.words)
    .join("; ")
}

fn with_link(calls: Str) -> Text { certain(`symlink("d/../e/f", "/data/l") = 0; ` + calls) }

test "a link at a path's end is only followed by the calls that do so on Linux" {
  (call, words) = each(
    (`statx(4</data>, "l", AT_STATX_SYNC_AS_STAT, STATX_ALL, 0x10) = 0`, "stat /data/e/f"),
    (`statx(4</data>, "l", AT_SYMLINK_NOFOLLOW, STATX_ALL, 0x10) = 0`, ""),
    (`faccessat2(4</data>, "l", F_OK, AT_EACCESS|AT_SYMLINK_NOFOLLOW) = 0`, ""),
    (`lstat("/data/l/", 0x10) = 0; lstat("/data/l/.", 0x10) = 0`, "stat /data/e/f; stat /data/e/f"),
    (`lstat("/data/l/..", 0x10) = 0`, "stat /data/e"),
    (`open("/data/l", O_RDONLY) = -1 ENOENT (No such file)`, "open /data/e/f r = ENOENT"),
    (`open("/data/l", O_RDWR|O_CREAT|O_EXCL) = -1 EEXIST (File exists)`, ""),
    (`open("/data/l", O_PATH|O_NOFOLLOW) = 3</data/l>; fstat(3</data/l>, 0x10) = 0`, ""),
    (`mkdir("/data/l/", 0777) = -1 EEXIST (File exists)`, ""),
    (
      `rename("/data/a", "/data/l") = 0; stat("/data/l", 0x10) = 0`,
      "rename /data/a /data/l; stat /data/l",
    ),
  )
  expect with_link(call) == words
}

test "a loop of links ends" {
  expect with_link(`symlink("../l", "/data/e/f") = 0; access("/data/l", F_OK) = 0`) == ""
}

test "a link's name can be taken again before its removal has returned" {
  (taking, after, words) = each(
    (
      `symlink("b", "/data/l") = 0`,
      `stat("/data/l", 0x10) = 0; unlink("/data/l") = 0`,
      "stat /data/b",
    ),
    (`mkdir("/data/l", 0777) = 0`, `rmdir("/data/l") = 0`, "mkdir /data/l; rmdir /data/l"),
    (
      `creat("/data/l", 0666) = 3</data/l>`,
      `unlink("/data/l") = 0`,
      "open /data/l wct = 3; unlink /data/l",
    ),
  )
  calls =
    `20 unlink("/data/l" <unfinished ...>; ` + "{taking}; 20 <... unlink resumed>) = 0; {after}"
  expect with_link(calls) == words
}

test "a split call goes through the link that was there when it began" {
  calls =
    `mkdir("/data/l/g", 0777 <unfinished ...>; 20 unlink("/data/l") = 0; <... mkdir resumed>) = 0`
  expect with_link(calls) == "mkdir /data/e/f/g"
}

// The file's names are a, b and c, from the oldest on.
fn with_names(calls: Str) -> Text {
  certain(`link("/data/a", "/data/b") = 0; link("/data/b", "/data/c") = 0; ` + calls)
}

test "a file goes by its oldest name, through whatever happens to its names" {
  (calls, words) = each(
    (`rename("/data/a", "/data/z") = 0`, "rename /data/a /data/z; stat /data/z"),
    (
      `rename("/data/b", "/data/z") = 0; unlink("/data/a") = 0`,
      "rename /data/a /data/z; stat /data/z",
    ),
    (`unlink("/data/b") = 0; unlink("/data/a") = 0`, "rename /data/a /data/c; stat /data/c"),
    (
      `rename("/data/b", "/tmp/b") = 0; unlink("/data/a") = 0`,
      "rename /data/a /data/c; stat /data/c",
    ),
    (`rename("/data/a", "/data/b") = 0; rename("/data/c", "/data/a") = 0`, "stat /data/a"),
    (`rename("/data/z", "/data/b") = 0`, "rename /data/z /data/b; stat /data/a"),
    (
      `symlink("z", "/data/l") = 0; rename("/data/l", "/data/a") = 0`,
      "rename /data/a /data/b; stat /data/b",
    ),
    (`rename("/data", "/data") = 0`, "rename /data /data; stat /data/a"),
  )
  expect with_names(calls + `; stat("/data/c", 0x10) = 0`) == words
}

test "a hard link that isn't covered is a file of its own" {
  made = each(
    `link("/data/a", "/data/b") = -1 EEXIST (File exists)`,
    `link("/tmp/a", "/data/b") = 0`,
    `link("/data/a", "/tmp/a") = 0; link("/tmp/a", "/data/b") = 0`,
    `linkat(3</data/#7>(deleted), "", 4</data>, "b", AT_EMPTY_PATH) = 0`,
    `linkat(4</data>, "/proc/self/fd/3", 4</data>, "b", AT_SYMLINK_FOLLOW) = 0`,
  )
  expect translated(made + `; unlink("/data/b") = 0`) == "unlink /data/b"
}

test "a hard link can be made from a descriptor" {
  made = `linkat(3</data/a>, "", 4</mnt/scratch>, "b", AT_EMPTY_PATH) = 0`
  expect translated(made + `; access("/mnt/scratch/b", F_OK) = 0`) == "stat /data/a"
}

test "an open reaches its file though the name is removed meanwhile" {
  (name, words) =
    each(("a", "rename /data/a /data/b; open /data/b r = 3"), ("b", "open /data/a r = 3"))
  calls = [
    "open(\"/data/{name}\", O_RDONLY <unfinished ...>",
    "20 unlink(\"/data/{name}\") = 0",
    "<... open resumed>) = 3</data/{name}>(deleted)",
  ]
  expect with_names(calls.join("; ")) == words
}

test "a file's name can be taken again before its removal has returned" {
  (name, words) = each(("a", "rename /data/a /data/b; "), ("b", ""))
  calls = [
    "20 unlink(\"/data/{name}\" <unfinished ...>",
    "open(\"/data/{name}\", O_RDWR|O_CREAT|O_EXCL) = 3</data/{name}>",
    "20 <... unlink resumed>) = 0",
  ]
  expect with_names(calls.join("; ")) == "{words}open /data/{name} rwcx = 3"
}

test "a name can be opened before the call that makes it has returned" {
  (making, words) = each(
    (`mknod("/data/b", S_IFIFO|0666`, ""),
    (`link("/data/a", "/data/b"`, "open /data/a rw = 3; write 3 9"),
  )
  calls = [
    "20 {making} <unfinished ...>",
    `open("/data/b", O_RDWR) = 3</data/b>`,
    "20 <... {making.cut('(').0} resumed>) = 0",
    `write(3</data/b>, 0x10, 9) = 9; unlink("/data/b") = 0`,
  ]
  expect translated(calls.join("; ")) == words
}

test "two workers can link to one input at the same time" {
  calls = [
    `20 link("/data/a", "/data/b" <unfinished ...>; 30 link("/data/a", "/data/c") = 0`,
    `20 <... link resumed>) = 0; unlink("/data/a") = 0; access("/data/b", F_OK) = 0`,
  ]
  expect translated(calls.join("; ")) == "rename /data/a /data/c; stat /data/c"
}
