// Takes calls with ; between them. Each takes no time, and is thread 10's unless it names another.
fn drafted(calls: Str) -> Draft {
  lines = calls.split(';').map(part => {
    line = part.trim()
    (thread, text) = if line[0].is_digit() { line.cut(' ') } else { ("10", some(line)) }
    timing = if line.ends_with(">") and line.contains(" ...") or line.ends_with("+++") {
      ""
    } else {
      " <0.0>"
    }

    "{thread} 1.0 {text else ""}{timing}"
  })

  translate(lines.map(line => line.bytes), Folders([copy "/data".bytes, copy "/mnt/scratch".bytes]))
}

fn translated(calls: Str) -> Text { drafted(calls).entries.map(entry => entry.words).join("; ") }

test "each usual form of a call on a name is kept" {
  (call, words) = each(
    (`access("/data", F_OK) = 0`, "stat /data"),
    (`lstat("/data/a", 0x10) = -1 ENOENT (No such file)`, "stat /data/a = ENOENT"),
    (`statx(AT_FDCWD</data>, "a", 0, STATX_ALL, {stx_size=1}) = 0`, "stat /data/a"),
    (`faccessat2(7</mnt>, "scratch/", R_OK, 0) = 0`, "stat /mnt/scratch"),
    (`newfstatat(AT_FDCWD</data>, "", {st_size=1}, AT_EMPTY_PATH) = 0`, "stat /data"),
    (`mkdirat(-1, "/data/d", 0777) = -1 EEXIST (File exists)`, "mkdir /data/d = EEXIST"),
    (`unlinkat(4</data/d>, "../a b", 0) = 0`, "unlink /data/a%20b"),
    (`unlinkat(4</data>, "d", AT_REMOVEDIR) = 0`, "rmdir /data/d"),
    (
      `renameat2(4</data>, "a", 5</mnt/scratch>, "b", RENAME_NOREPLACE) = 0`,
      "rename /data/a /mnt/scratch/b",
    ),
  )
  expect translated(call) == words
}

test "other places, other errors and other calls are left out" {
  call = each(
    `access("/database", F_OK) = 0`,
    `mkdir("/mnt", 0777) = -1 EEXIST (File exists)`,
    `rmdir("/data/d") = -1 ENOTEMPTY (Directory not empty)`,
    `rename("/tmp/a", "/data/a") = -1 ENOENT (No such file)`,
    `rename("/tmp/a", "/tmp/b") = 0`,
    `newfstatat(AT_FDCWD</data>, "", 0x10, 0) = -1 ENOENT (No such file)`,
    `access("where", F_OK) = 0`,
    `chmod("/data/a", 0644) = 0`,
  )
  expect translated(call) == ""
}

test "a relative path follows the working folder" {
  (moves, path) = each(
    (`chdir("e") = 0`, "/data/d/e/a"),
    (`chdir("e") = -1 ENOENT (No such file)`, "/data/d/a"),
    (`fchdir(3</mnt/scratch>) = 0`, "/mnt/scratch/a"),
    (`chdir("link") = 0; readlinkat(AT_FDCWD</data/real>, "x", "", 9) = 0`, "/data/real/a"),
    (`20 rename("/data/d", "/data/e") = 0`, "/data/e/a"),
    (`20 chdir("/") = 0`, "/data/d/a"),
  )
  words = translated(
    `unlink("b") = 0; utimensat(AT_FDCWD</data/d>, "b", NULL, 0) = 0; `
      + moves
      + `; unlink("a") = 0`
  )
  expect words.starts_with("unlink /data/d/b") and words.ends_with("unlink {path}")
}

test "a change that a trace can't hold is refused" {
  call = each(
    `rename("/tmp/a", "/data/a") = 0`,
    `rename("/data", "/old") = 0`,
    `rename("/mnt", "/old") = 0`,
    `renameat2(3</data>, "a", 3</data>, "b", RENAME_EXCHANGE) = 0`,
    `mkdir("where", 0777) = 0`,
    `unlinkat(3, "a", 0) = 0`,
  )
  expect drafted("getpid() = 10; {call}") fails BadLine { line: 2, .. }
}

test "each usual form of an open is kept, with the path that's shown for it" {
  (call, words) = each(
    (`open("/link", O_RDONLY|O_EXCL) = 3</data/a>`, "open /data/a r = 3"),
    (`creat("/data/a", 0666) = 3</data/a>`, "open /data/a wct = 3"),
    (
      `openat2(4</>, "a", {flags=O_RDWR|O_CREAT|O_EXCL|O_APPEND}, 24) = 3</data/a>`,
      "open /data/a rwcxa = 3",
    ),
    (`open("/data", O_RDWR|O_CREAT|O_PATH) = 3</data>`, "open /data r = 3"),
    (`open("/data/d/a", O_WRONLY|O_CREAT) = -1 ENOENT (No)`, "open /data/d/a wc = ENOENT"),
    (
      `open("/data", O_RDWR|O_TMPFILE) = 3</data/#7>(deleted)`,
      "open /data/#7 rwcx = 3; unlink /data/#7",
    ),
    (`open("/data/link", O_RDONLY) = 3</etc/hosts>`, ""),
  )
  expect translated(call) == words
}

// Leaves out the first line, which opens /data/a as descriptor 3.
fn after_open(calls: Str) -> Text {
  entries = drafted(`open("/data/a", O_RDWR) = 3</data/a>; ` + calls).entries
  entries[1..].map(entry => entry.words).join("; ")
}

test "each usual form of a call on a descriptor is kept" {
  (call, words) = each(
    (`statx(3</data/a>, NULL, AT_EMPTY_PATH, STATX_ALL, {stx_size=1}) = 0`, "fstat 3"),
    (`fstat(3</data/a>, {st_size=1}) = 0`, "fstat 3"),
    ("ftruncate(3</data/a>, 70) = 0", "ftruncate 3 70"),
    ("lseek(3</data/a>, -5, SEEK_CUR) = 65", "seek 3 65 set"),
    ("getdents64(3</data/b>, 0x10 /* 3 entries */, 99) = 72", "list /data/b"),
    (
      "fcntl(3</data/a>, F_DUPFD, 10) = 10</data/a>; fsync(10</data/a>) = 0",
      "dup 3 = 10; fsync 10",
    ),
    ("close(3</data/a>) = -1 EIO (Input/output error)", "close 3"),
    ("close(3) = -1 EBADF (Bad file descriptor)", ""),
    ("fsync(4</data/a>) = 0; dup(4</data/a>) = 5</data/a>; close(5</data/a>) = 0", ""),
  )
  expect after_open(call) == words
}

test "a descriptor gets a close however it goes" {
  (calls, words) = each(
    ("dup2(4</etc/hosts>, 3</data/a>) = 3</etc/hosts>", "close 3"),
    ("dup(3</data/a>) = 0</data/a>; close_range(0, ~0U, 0) = 0", "dup 3 = 0; close 0; close 3"),
    ("close_range(4, 4294967295, 0) = 0; close_range(0, 2, 0) = 0", ""),
    ("close_range(3, 3, CLOSE_RANGE_CLOEXEC) = 0; fsync(3</data/a>) = 0", "fsync 3; close 3"),
    (
      "fcntl(3</data/a>, F_SETFD, FD_CLOEXEC) = 0; dup(3</data/a>) = 4</data/a>",
      "dup 3 = 4; close 3",
    ),
    ("ioctl(3</data/a>, FIOCLEX) = 0; dup2(3</data/a>, 3) = 3</data/a>", "dup 3 = 3; close 3"),
    ("ioctl(3</data/a>, FIOCLEX) = 0; fcntl(3</data/a>, F_SETFD, 0) = 0", ""),
    ("dup3(3</data/a>, 4, O_CLOEXEC) = 4</data/a>", "dup 3 = 4; close 4"),
    ("fcntl(3</data/a>, F_DUPFD_CLOEXEC, 0) = 4</data/a>", "dup 3 = 4; close 4"),
    (
      "fcntl(3</data/a>, F_DUPFD_CLOEXEC, 0) = 4</data/a>; ioctl(4</data/a>, FIONCLEX) = 0",
      "dup 3 = 4",
    ),
  )
  expect after_open(calls + `; execve("/bin/true", [], NULL) = 0`) == words
}

test "each usual form of a read or a write is kept, with what it moved" {
  (call, words) = each(
    (`readv(3</data/a>, [{iov_base="a, b", iov_len=90}], 1) = 4`, "read 3 4"),
    (`pwrite64(3</data/a>, "ab", 2, 70) = 1`, "pwrite 3 1 70"),
    (`preadv2(3</data/a>, [{iov_base="", iov_len=9}], 1, -1, 0) = 0`, "read 3 0"),
    (`pwritev(3</data/a>, [{iov_base="ab", iov_len=2}], 1, 5) = 2`, "pwrite 3 2 5"),
    ("sendfile(3</data/a>, 3</data/a>, [3] => [13], 99) = 10", "pread 3 10 3; write 3 10"),
    (
      "copy_file_range(3</data/a>, NULL, 3</data/a>, [20], 99, 0) = 10",
      "read 3 10; pwrite 3 10 20",
    ),
    ("splice(5<pipe:[70]>, NULL, 3</data/a>, [4], 5, 0) = 5", "pwrite 3 5 4"),
    ("_llseek(3</data/a>, 0, [70], SEEK_END) = 0", "seek 3 70 set"),
    (`write(3</data/a>, "ab", 2) = -1 ENOSPC (No space left on device)`, ""),
  )
  expect after_open(call) == words
}

test "what can't be followed is counted, if it's under a FOLDER and succeeded" {
  calls = [
    `write(2</var/log>, "ab", 2) = 2`,
    `read(0</data/in>, 0x10, 9) = -1 EIO (Input/output error)`,
    "mmap(NULL, 9, PROT_READ, MAP_PRIVATE|MAP_ANONYMOUS, 0</data/in>, 0) = 0x10",
    "mmap(NULL, 9, PROT_READ, MAP_PRIVATE, 0</data/in>, 0) = 0x10",
    "dup(0</data/in>) = 5</data/in>",
    `read(5</data/in>, "", 9) = 0`,
    "sendfile(1</data/out>, 0</data/in>, NULL, 9) = 9",
  ]
  expect drafted(calls.join("; ")) == Draft { lost: Lost { count: 4, first: 4 } }
}

test "only a call that reports a child's end is a wait" {
  ended = "\{si_signo=SIGCHLD, si_code=CLD_KILLED, si_pid=11, si_uid=0}"
  (call, words) = each(
    ("wait4(-1, NULL, 0, NULL) = 11", "wait 11"),
    ("wait4(-1, 0x10, WNOHANG, NULL) = 0", ""),
    (`wait4(11, [{WIFSTOPPED(s) && WSTOPSIG(s) == SIGSTOP}], WSTOPPED, NULL) = 11`, ""),
    ("waitid(P_ALL, 0, {ended}, WEXITED, NULL) = 0", "wait 11"),
    ("waitid(P_ALL, 0, {ended}, WEXITED|WNOWAIT, NULL) = 0", "wait 11"),
    (`waitid(P_ALL, 0, {si_code=CLD_STOPPED, si_pid=11}, WSTOPPED|WNOWAIT, NULL) = 0`, ""),
    (`waitid(P_ALL, 0, {}, WEXITED|WNOHANG, NULL) = 0`, ""),
  )
  expect translated(call) == words
}

test "threads share a working folder and descriptors, and a process gets copies" {
  (flags, words) = each(
    ("CLONE_VM|CLONE_THREAD", "fork 10/11; close 3; stat /data/d/b"),
    ("CLONE_VM|SIGCHLD", "fork 11; close 3; exit; stat /data/b; fsync 3"),
  )
  calls = [
    `chdir("/data") = 0`,
    "clone(child_stack=NULL, flags={flags}) = 11",
    `11 chdir("d") = 0`,
    "11 close(3</data/a>) = 0",
    "11 +++ exited with 0 +++",
    `access("b", F_OK) = 0`,
    "fsync(3</data/a>) = 0",
  ]
  expect after_open(calls.join("; ")) == words
}

test "a child may lack a descriptor that was closed while it was forked" {
  calls = [
    "clone(child_stack=NULL, flags=CLONE_THREAD) = 11",
    "vfork( <unfinished ...>",
    "11 close(3</data/a>) = 0",
    `20 open("/data/b", O_RDONLY) = 3</data/b>`,
    "<... vfork resumed>) = 20",
  ]
  expect after_open(calls.join("; ")) == "fork 10/11; fork 20; close 3; close 3; open /data/b r = 3"
}

test "a read whose descriptor is closed meanwhile isn't put down to another file" {
  calls = [
    `open("/data/a", O_RDONLY) = 3</data/a>`,
    "clone(child_stack=NULL, flags=CLONE_THREAD) = 11",
    "11 read(3</data/a>,  <unfinished ...>",
    "close(3</data/a>) = 0",
    `open("/data/b", O_RDONLY) = 3</data/b>`,
    `11 <... read resumed>"a", 9) = 1`,
  ]
  draft = drafted(calls.join("; "))
  expect draft.entries.size == 4 and draft.lost == Lost { count: 1, first: 6 }
}

// Thread 10, which has a second thread 11 and has /data/a open, makes a call that the others split.
fn around(first_half: Str, others: Str) -> Text {
  name = first_half.cut('(').0
  calls = "clone(flags=CLONE_THREAD) = 11; {first_half} <unfinished ...>; {others}; <... {name} resumed>) = 1"
  after_open(calls).trim_prefix("fork 10/11").trim_prefix("; ")
}

const pipe_read = "read(5<pipe:[70]>, 0x10, 9"
const futex_wait = "futex(0x10, FUTEX_WAIT, 0, NULL"

test "a blocked call waits for the last thread to end, or to begin a call on what it names" {
  (blocked, others, words) = each(
    (pipe_read, "20 close(4<pipe:[70]>) = 0; 30 close(4<pipe:[71]>) = 0", "wait 20"),
    (pipe_read, "20 close(4<pipe:[70]>) = 0; 11 +++ exited with 0 +++", "wait 10/11"),
    (pipe_read, "11 exit(0) = ?; 20 write(4<pipe:[70]>, 0x10, 9 <unfinished ...>", "wait 20"),
    (futex_wait, "11 exit(0) = ?", "wait 10/11"),
    (futex_wait, "11 futex(0x20, FUTEX_CMP_REQUEUE, 1, 9, 0x10, 0) = 1", "wait 10/11"),
    ("pselect6(9, [4<pipe:[7]> 5<pipe:[70]>], NULL", "20 close(4<pipe:[70]>) = 0", "wait 20"),
    (
      "epoll_wait(4<anon_inode:[eventpoll]>, [], 9, -1",
      "20 +++ killed by SIGINT +++",
      "exit; wait 20",
    ),
    (
      "splice(5<pipe:[70]>, NULL, 3</data/a>, NULL, 9, 0",
      "11 exit(0) = ?",
      "wait 10/11; write 3 1",
    ),
    ("sendfile(5<pipe:[70]>, 3</data/a>, NULL, 9", "11 exit(0) = ?", "read 3 1; wait 10/11"),
  )
  expect around(blocked, others) == words
}

test "other blocked time is computing" {
  (blocked, others) = each(
    (pipe_read, "20 write(4<pipe:[7]>, 0x10, 9) = 9"),
    (futex_wait, "20 futex(0x10, FUTEX_WAKE, 1) = 0"),
    (futex_wait, "11 futex(0x20, FUTEX_WAKE, 1) = 0"),
    ("read(5<socket:[70]>, 0x10, 9", "11 exit(0) = ?"),
    ("close(5<pipe:[70]>", "11 exit(0) = ?"),
    ("nanosleep(0x10, NULL", "11 exit(0) = ?"),
  )
  expect around(blocked, others) == ""
}

test "a call that began before the blocked one doesn't count" {
  calls = [
    "20 write(4<pipe:[70]>, 0x10, 9 <unfinished ...>",
    "{pipe_read} <unfinished ...>",
    "20 <... write resumed>) = 9",
    "<... read resumed>) = 9",
  ]
  expect drafted(calls.join("; ")).entries.map(entry => "{entry.thread} {entry.words}")
    == ["20 wait 10"]
}

test "a close that never returned is only listed if its number is opened again" {
  calls = "clone(flags=CLONE_THREAD) = 11; 11 close(3</data/a>{each(" <unfinished ...>", ") = ?")}"
  expect after_open(calls) == "fork 10/11"
  expect after_open(calls + `; open("/data/b", O_RDONLY) = 3</data/b>`)
    == "fork 10/11; close 3; open /data/b r = 3"
}

test "a thread whose clone never returned may have closed a descriptor" {
  calls = [
    "clone(flags=CLONE_THREAD) = 11",
    "11 clone(flags=CLONE_THREAD <unfinished ...>",
    "12 close(3</data/a>) = 0",
    `open("/data/b", O_RDONLY) = 3</data/b>`,
  ]
  expect after_open(calls.join("; ")) == "fork 10/11; close 3; open /data/b r = 3"
}

// Leaves out an `unlink` that's only kept if the file was used, since that's decided later.
fn certain(calls: Str) -> Text {
  drafted(calls).entries
    .filter(entry => not entry.detail.only_if_used)
    .map(entry => entry.words)
    .join("; ")
}

fn with_pipe(calls: Str) -> Text { certain(`mknod("/data/p", S_IFIFO|0666) = 0; ` + calls) }

test "only a named pipe that the log shows being made is one" {
  made = each(
    `mknod("/data/p", S_IFIFO|0666) = -1 EEXIST (File exists)`,
    `mknodat(3</data>, "p", S_IFREG|0666) = 0`,
    `mknod("p", S_IFIFO|0666) = 0`,
  )
  expect translated(made + `; unlink("/data/p") = 0`) == "unlink /data/p"
}

test "a call on a named pipe is left out, even if it fails or crosses the edge" {
  calls = each(
    `mkdir("/data/p", 0777) = -1 EEXIST (File exists)`,
    `open("/data/p", O_RDWR|O_CREAT|O_EXCL) = -1 EEXIST (File exists)`,
    "open(0x10, O_RDONLY) = -1 EFAULT (Bad address)",
    `rename("/data/p", "/data/d/p") = -1 ENOENT (No such file)`,
    `rename("/data/p", "/tmp/p") = 0; access("/tmp/p", F_OK) = 0`,
    `renameat2(4</>, "tmp/a", 4</>, "tmp/b", RENAME_EXCHANGE) = 0; access("/data/p", F_OK) = 0`,
  )
  expect with_pipe(calls) == ""
}

test "an exchange with a named pipe is a rename of the other name" {
  (first, second) = each(("a", "p"), ("p", "a"))
  exchange = "renameat2(4</data>, \"{first}\", 4</data>, \"{second}\", RENAME_EXCHANGE) = 0"
  expect with_pipe(exchange + `; unlink("/data/a") = 0; unlink("/data/p") = 0`)
    == "rename /data/a /data/p; unlink /data/p"
}

test "a blocked open still reaches its pipe, whatever happens to the name" {
  (change, shown) = each(
    (`20 unlink("/data/p") = 0`, "3</data/p>(deleted)"),
    (`20 rename("/data/p", "/data/q") = 0`, "3</data/q>"),
    (`20 rename("/data/p", "/data/q" <unfinished ...>`, "3</data/q>"),
    (`20 unlink("/data/p") = 0; 20 mknod("/data/p", S_IFIFO) = 0`, "3</data/p>(deleted)"),
  )
  calls = [
    `open("/data/p", O_RDONLY <unfinished ...>`,
    `30 open("/data/p", O_WRONLY) = 3</data/p>`,
    change,
    "<... open resumed>) = {shown}",
    "fstat({shown}, 0x10) = 0",
  ]
  expect with_pipe(calls.join("; ")) == "wait 30"
}

test "an open that loses a race with the pipe's removal makes a file" {
  calls = [
    `creat("/data/p", 0666 <unfinished ...>`,
    `20 unlink("/data/p") = 0`,
    "<... creat resumed>) = 3</data/p>",
  ]
  expect with_pipe(calls.join("; ")) == "open /data/p wct = 3"
}

test "a blocked call on a named pipe waits as any pipe's does" {
  (blocked, result, words) = each(
    (`open("/data/p", O_WRONLY`, "? ERESTARTSYS (To be restarted)", "wait 20"),
    (`poll([{fd=5</data/p>, events=POLLIN}], 1, -1`, "1", "wait 20"),
    ("splice(5</data/p>, NULL, 3</data/a>, NULL, 9, 0", "9", "wait 20; write 3 9"),
    ("sendfile(5</data/p>, 3</data/a>, NULL, 9", "9", "read 3 9; wait 20"),
    (`lstat("/data/p", 0x10`, "0", ""),
  )
  calls = [
    `mknod("/data/p", S_IFIFO|0666) = 0`,
    "{blocked} <unfinished ...>",
    `20 open("/data/p", O_RDWR <unfinished ...>`,
    "<... {blocked.cut('(').0} resumed>) = {result}",
  ]
  expect after_open(calls.join("; ")) == words
}

test "two removed pipes that had one name are told apart" {
  calls = [
    `open("/data/p", O_RDWR) = 3</data/p>; unlink("/data/p") = 0`,
    `20 mknod("/data/p", S_IFIFO) = 0; 30 open("/data/p", O_RDWR) = 3</data/p>`,
    `20 open("/data/p", O_RDWR) = 3</data/p>; 20 unlink("/data/p") = 0; fork() = 40`,
    "20 read(3</data/p>(deleted), 0x10, 9 <unfinished ...>",
    "30 write(3</data/p>(deleted), 0x10, 9) = 9; 40 write(3</data/p>(deleted), 0x10, 9) = 9",
    "20 <... read resumed>) = 9",
  ]
  expect with_pipe(calls.join("; ")) == "fork 40; wait 30"
}

test "a number is a named pipe's until it's closed" {
  (calls, lost) = each(
    ("getpid() = 10", 0),
    ("fcntl(3</data/p>, F_SETFD, 0) = 0; execve(0x10) = 0", 0),
    ("execve(0x10) = 0", 1),
    ("close(3</data/p>) = 0", 1),
  )
  opening = `mknod("/data/p", S_IFIFO) = 0; open("/data/p", O_RDWR|O_CLOEXEC) = 3</data/p>`
  draft = drafted("{opening}; {calls}; write(3</data/q>, 0x10, 9) = 9")
  expect draft.entries.is_empty() and (draft.lost?.count else 0) == lost
}

fn with_link(calls: Str) -> Text { certain(`symlink("d/../e/f", "/data/l") = 0; ` + calls) }

test "a link at a path's end is only followed by the calls that do so on Linux" {
  (call, words) = each(
    (`statx(4</data>, "l", AT_STATX_SYNC_AS_STAT, STATX_ALL, 0x10) = 0`, "stat /data/e/f"),
    (`statx(4</data>, "l", AT_SYMLINK_NOFOLLOW, STATX_ALL, 0x10) = 0`, ""),
    (`faccessat2(4</data>, "l", F_OK, AT_EACCESS|AT_SYMLINK_NOFOLLOW) = 0`, ""),
    (`lstat("/data/l/", 0x10) = 0; lstat("/data/l/.", 0x10) = 0`, "stat /data/e/f; stat /data/e/f"),
    (`lstat("/data/l/..", 0x10) = 0`, "stat /data/e"),
    (`open("/data/l", O_RDONLY) = -1 ENOENT (No such file)`, "open /data/e/f r = ENOENT"),
    (`open("/data/l", O_RDWR|O_CREAT|O_EXCL) = -1 EEXIST (File exists)`, ""),
    (`open("/data/l", O_PATH|O_NOFOLLOW) = 3</data/l>; fstat(3</data/l>, 0x10) = 0`, ""),
    (`mkdir("/data/l/", 0777) = -1 EEXIST (File exists)`, ""),
    (
      `rename("/data/a", "/data/l") = 0; stat("/data/l", 0x10) = 0`,
      "rename /data/a /data/l; stat /data/l",
    ),
  )
  expect with_link(call) == words
}

test "a loop of links ends" {
  expect with_link(`symlink("../l", "/data/e/f") = 0; access("/data/l", F_OK) = 0`) == ""
}

test "a link's name can be taken again before its removal has returned" {
  (taking, after, words) = each(
    (
      `symlink("b", "/data/l") = 0`,
      `stat("/data/l", 0x10) = 0; unlink("/data/l") = 0`,
      "stat /data/b",
    ),
    (`mkdir("/data/l", 0777) = 0`, `rmdir("/data/l") = 0`, "mkdir /data/l; rmdir /data/l"),
    (
      `creat("/data/l", 0666) = 3</data/l>`,
      `unlink("/data/l") = 0`,
      "open /data/l wct = 3; unlink /data/l",
    ),
  )
  calls =
    `20 unlink("/data/l" <unfinished ...>; ` + "{taking}; 20 <... unlink resumed>) = 0; {after}"
  expect with_link(calls) == words
}

test "a split call goes through the link that was there when it began" {
  calls =
    `mkdir("/data/l/g", 0777 <unfinished ...>; 20 unlink("/data/l") = 0; <... mkdir resumed>) = 0`
  expect with_link(calls) == "mkdir /data/e/f/g"
}

// The file's names are a, b and c, from the oldest on.
fn with_names(calls: Str) -> Text {
  certain(`link("/data/a", "/data/b") = 0; link("/data/b", "/data/c") = 0; ` + calls)
}

test "a file goes by its oldest name, through whatever happens to its names" {
  (calls, words) = each(
    (`rename("/data/a", "/data/z") = 0`, "rename /data/a /data/z; stat /data/z"),
    (
      `rename("/data/b", "/data/z") = 0; unlink("/data/a") = 0`,
      "rename /data/a /data/z; stat /data/z",
    ),
    (`unlink("/data/b") = 0; unlink("/data/a") = 0`, "rename /data/a /data/c; stat /data/c"),
    (
      `rename("/data/b", "/tmp/b") = 0; unlink("/data/a") = 0`,
      "rename /data/a /data/c; stat /data/c",
    ),
    (`rename("/data/a", "/data/b") = 0; rename("/data/c", "/data/a") = 0`, "stat /data/a"),
    (`rename("/data/z", "/data/b") = 0`, "rename /data/z /data/b; stat /data/a"),
    (
      `symlink("z", "/data/l") = 0; rename("/data/l", "/data/a") = 0`,
      "rename /data/a /data/b; stat /data/b",
    ),
    (`rename("/data", "/data") = 0`, "rename /data /data; stat /data/a"),
  )
  expect with_names(calls + `; stat("/data/c", 0x10) = 0`) == words
}

test "a hard link that isn't covered is a file of its own" {
  made = each(
    `link("/data/a", "/data/b") = -1 EEXIST (File exists)`,
    `link("/tmp/a", "/data/b") = 0`,
    `link("/data/a", "/tmp/a") = 0; link("/tmp/a", "/data/b") = 0`,
    `linkat(3</data/#7>(deleted), "", 4</data>, "b", AT_EMPTY_PATH) = 0`,
    `linkat(4</data>, "/proc/self/fd/3", 4</data>, "b", AT_SYMLINK_FOLLOW) = 0`,
  )
  expect translated(made + `; unlink("/data/b") = 0`) == "unlink /data/b"
}

test "a hard link can be made from a descriptor" {
  made = `linkat(3</data/a>, "", 4</mnt/scratch>, "b", AT_EMPTY_PATH) = 0`
  expect translated(made + `; access("/mnt/scratch/b", F_OK) = 0`) == "stat /data/a"
}

test "an open reaches its file though the name is removed meanwhile" {
  (name, words) =
    each(("a", "rename /data/a /data/b; open /data/b r = 3"), ("b", "open /data/a r = 3"))
  calls = [
    "open(\"/data/{name}\", O_RDONLY <unfinished ...>",
    "20 unlink(\"/data/{name}\") = 0",
    "<... open resumed>) = 3</data/{name}>(deleted)",
  ]
  expect with_names(calls.join("; ")) == words
}

test "a file's name can be taken again before its removal has returned" {
  (name, words) = each(("a", "rename /data/a /data/b; "), ("b", ""))
  calls = [
    "20 unlink(\"/data/{name}\" <unfinished ...>",
    "open(\"/data/{name}\", O_RDWR|O_CREAT|O_EXCL) = 3</data/{name}>",
    "20 <... unlink resumed>) = 0",
  ]
  expect with_names(calls.join("; ")) == "{words}open /data/{name} rwcx = 3"
}

test "a name can be opened before the call that makes it has returned" {
  (making, words) = each(
    (`mknod("/data/b", S_IFIFO|0666`, ""),
    (`link("/data/a", "/data/b"`, "open /data/a rw = 3; write 3 9"),
  )
  calls = [
    "20 {making} <unfinished ...>",
    `open("/data/b", O_RDWR) = 3</data/b>`,
    "20 <... {making.cut('(').0} resumed>) = 0",
    `write(3</data/b>, 0x10, 9) = 9; unlink("/data/b") = 0`,
  ]
  expect translated(calls.join("; ")) == words
}

test "two workers can link to one input at the same time" {
  calls = [
    `20 link("/data/a", "/data/b" <unfinished ...>; 30 link("/data/a", "/data/c") = 0`,
    `20 <... link resumed>) = 0; unlink("/data/a") = 0; access("/data/b", F_OK) = 0`,
  ]
  expect translated(calls.join("; ")) == "rename /data/a /data/c; stat /data/c"
}

test "a restart_syscall resumes its own thread's last interrupted call, or else what it names" {
  interrupted = ") = ? ERESTART_RESTARTBLOCK (Interrupted by signal)"
  poll = "poll([\{fd=5<pipe:[70]>}], 1, -1{interrupted}"
  (above, name, words) = each(
    ("{poll}; 11 nanosleep(0x10, 0x20{interrupted}", "poll", "wait 20"),
    ("{poll}; nanosleep(0x10, 0x20{interrupted}", "nanosleep", ""),
    ("11 {poll}", "poll", "wait 10/11"),
    ("11 {poll}", "system call", ""),
  )
  calls = [
    "clone(flags=CLONE_THREAD) = 11; {above}",
    "restart_syscall(<... resuming interrupted {name} ...> <unfinished ...>",
    "11 exit(0) = ?; 20 close(4<pipe:[70]>) = 0",
    "<... restart_syscall resumed>) = 1",
  ]
  expect after_open(calls.join("; ")).trim_prefix("fork 10/11").trim_prefix("; ") == words
}
