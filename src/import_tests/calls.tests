// What each call on a name or a descriptor turns into.
import ./helpers { open_a, translated }

test "each usual form of a call on a name is kept" {
  (call, words) = each(
    (`access("/data", F_OK) = 0`, "stat /data"),
    (`lstat("/data/a", 0x10) = -1 ENOENT (No such file)`, "stat /data/a = ENOENT"),
    (`statx(AT_FDCWD</data>, "a", 0, STATX_ALL, {stx_size=1}) = 0`, "stat /data/a"),
    (`faccessat2(7</mnt>, "scratch/", R_OK, 0) = 0`, "stat /mnt/scratch"),
    (`newfstatat(AT_FDCWD</data>, "", {st_size=1}, AT_EMPTY_PATH) = 0`, "stat /data"),
    (`mkdirat(-1, "/data/d", 0777) = -1 EEXIST (File exists)`, "mkdir /data/d = EEXIST"),
    (`unlinkat(4</data/d>, "../a b", 0) = 0`, "unlink /data/a%20b"),
    (`unlinkat(4</data>, "d", AT_REMOVEDIR) = 0`, "rmdir /data/d"),
    (
      `renameat2(4</data>, "a", 5</mnt/scratch>, "b", RENAME_NOREPLACE) = 0`,
      "rename /data/a /mnt/scratch/b",
    ),
  )
  expect translated(call) == words
}

test "other places, other errors and other calls are ignored" {
  call = each(
    `access("/database", F_OK) = 0`,
    `mkdir("/mnt", 0777) = -1 EEXIST (File exists)`,
    `rmdir("/data/d") = -1 ENOTEMPTY (Directory not empty)`,
    `rename("/tmp/a", "/data/a") = -1 ENOENT (No such file)`,
    `rename("/tmp/a", "/tmp/b") = 0`,
    `newfstatat(AT_FDCWD</data>, "", 0x10, 0) = -1 ENOENT (No such file)`,
    `access("where", F_OK) = 0`,
    `chmod("/data/a", 0644) = 0`,
  )
  expect translated(call) == ""
}

test "a relative path follows the working folder" {
  (moves, path) = each(
    (`chdir("e") = 0`, "/data/d/e/a"),
    (`chdir("e") = -1 ENOENT (No such file)`, "/data/d/a"),
    (`fchdir(3</mnt/scratch>) = 0`, "/mnt/scratch/a"),
    (`chdir("link") = 0; readlinkat(AT_FDCWD</data/real>, "x", "", 9) = 0`, "/data/real/a"),
    (`20 rename("/data/d", "/data/e") = 0`, "/data/e/a"),
    (`20 chdir("/") = 0`, "/data/d/a"),
  )
  words = translated(
    `unlink("b") = 0; utimensat(AT_FDCWD</data/d>, "b", NULL, 0) = 0; `
      + moves
      + `; unlink("a") = 0`
  )
  expect words.starts_with("unlink /data/d/b") and words.ends_with("unlink {path}")
}

test "each usual form of an open is kept, with the path that's shown for it" {
  (call, words) = each(
    (`open("/link", O_RDONLY|O_EXCL) = 3</data/a>`, "open /data/a r = 3"),
    (`creat("/data/a", 0666) = 3</data/a>`, "open /data/a wct = 3"),
    (
      `openat2(4</>, "a", {flags=O_RDWR|O_CREAT|O_EXCL|O_APPEND}, 24) = 3</data/a>`,
      "open /data/a rwcxa = 3",
    ),
    (`open("/data", O_RDWR|O_CREAT|O_PATH) = 3</data>`, "open /data r = 3"),
    (`open("/data/d/a", O_WRONLY|O_CREAT) = -1 ENOENT (No)`, "open /data/d/a wc = ENOENT"),
    (
      `open("/data", O_RDWR|O_TMPFILE) = 3</data/#7>(deleted)`,
      "open /data/#7 rwcx = 3; unlink /data/#7",
    ),
    (`open("/data/link", O_RDONLY) = 3</etc/hosts>`, ""),
  )
  expect translated(call) == words
}

test "each usual form of a call on a descriptor is kept" {
  (call, words) = each(
    (`statx(3</data/a>, NULL, AT_EMPTY_PATH, STATX_ALL, {stx_size=1}) = 0`, "fstat 3"),
    (`fstat(3</data/a>, {st_size=1}) = 0`, "fstat 3"),
    ("ftruncate(3</data/a>, 70) = 0", "ftruncate 3 70"),
    ("lseek(3</data/a>, -5, SEEK_CUR) = 65", "seek 3 65 set"),
    ("getdents64(3</data/b>, 0x10 /* 3 entries */, 99) = 72", "list /data/b"),
    (
      "fcntl(3</data/a>, F_DUPFD, 10) = 10</data/a>; fsync(10</data/a>) = 0",
      "dup 3 = 10; fsync 10",
    ),
    ("close(3</data/a>) = -1 EIO (Input/output error)", "close 3"),
    ("close(3) = -1 EBADF (Bad file descriptor)", ""),
    ("fsync(4</data/a>) = 0; dup(4</data/a>) = 5</data/a>; close(5</data/a>) = 0", ""),
  )
  expect translated(call, after: open_a) == words
}

test "each usual form of a read or a write is kept, with what it moved" {
  (call, words) = each(
    (`readv(3</data/a>, [{iov_base="a, b", iov_len=90}], 1) = 4`, "read 3 4"),
    (`pwrite64(3</data/a>, "ab", 2, 70) = 1`, "pwrite 3 1 70"),
    (`preadv2(3</data/a>, [{iov_base="", iov_len=9}], 1, -1, 0) = 0`, "read 3 0"),
    (`pwritev(3</data/a>, [{iov_base="ab", iov_len=2}], 1, 5) = 2`, "pwrite 3 2 5"),
    ("sendfile(3</data/a>, 3</data/a>, [3] => [13], 99) = 10", "pread 3 10 3; write 3 10"),
    (
      "copy_file_range(3</data/a>, NULL, 3</data/a>, [20], 99, 0) = 10",
      "read 3 10; pwrite 3 10 20",
    ),
    ("splice(5<pipe:[70]>, NULL, 3</data/a>, [4], 5, 0) = 5", "pwrite 3 5 4"),
    ("_llseek(3</data/a>, 0, [70], SEEK_END) = 0", "seek 3 70 set"),
    (`write(3</data/a>, "ab", 2) = -1 ENOSPC (No space left on device)`, ""),
  )
  expect translated(call, after: open_a) == words
}

test "a descriptor gets a close however it goes" {
  (calls, words) = each(
    ("dup2(4</etc/hosts>, 3</data/a>) = 3</etc/hosts>", "close 3"),
    ("dup(3</data/a>) = 0</data/a>; close_range(0, ~0U, 0) = 0", "dup 3 = 0; close 0; close 3"),
    ("close_range(4, 4294967295, 0) = 0; close_range(0, 2, 0) = 0", ""),
    ("close_range(3, 3, CLOSE_RANGE_CLOEXEC) = 0; fsync(3</data/a>) = 0", "fsync 3; close 3"),
    (
      "fcntl(3</data/a>, F_SETFD, FD_CLOEXEC) = 0; dup(3</data/a>) = 4</data/a>",
      "dup 3 = 4; close 3",
    ),
    ("ioctl(3</data/a>, FIOCLEX) = 0; dup2(3</data/a>, 3) = 3</data/a>", "dup 3 = 3; close 3"),
    ("ioctl(3</data/a>, FIOCLEX) = 0; fcntl(3</data/a>, F_SETFD, 0) = 0", ""),
    ("dup3(3</data/a>, 4, O_CLOEXEC) = 4</data/a>", "dup 3 = 4; close 4"),
    ("fcntl(3</data/a>, F_DUPFD_CLOEXEC, 0) = 4</data/a>", "dup 3 = 4; close 4"),
    (
      "fcntl(3</data/a>, F_DUPFD_CLOEXEC, 0) = 4</data/a>; ioctl(4</data/a>, FIONCLEX) = 0",
      "dup 3 = 4",
    ),
  )
  expect translated(calls + `; execve("/bin/true", [], NULL) = 0`, after: open_a) == words
}

test "threads share a working folder and descriptors, and a process gets copies" {
  (flags, words) = each(
    ("CLONE_VM|CLONE_THREAD", "fork 10/11; close 3; stat /data/d/b"),
    ("CLONE_VM|SIGCHLD", "fork 11; close 3; exit; stat /data/b; fsync 3"),
  )
  calls = [
    `chdir("/data") = 0`,
    "clone(child_stack=NULL, flags={flags}) = 11",
    `11 chdir("d") = 0`,
    "11 close(3</data/a>) = 0",
    "11 +++ exited with 0 +++",
    `access("b", F_OK) = 0`,
    "fsync(3</data/a>) = 0",
  ]
  expect translated(calls.join("; "), after: open_a) == words
}

test "a child may lack a descriptor that was closed while it was forked" {
  calls = [
    "clone(child_stack=NULL, flags=CLONE_THREAD) = 11",
    "vfork( <unfinished ...>",
    "11 close(3</data/a>) = 0",
    `20 open("/data/b", O_RDONLY) = 3</data/b>`,
    "<... vfork resumed>) = 20",
  ]
  expect translated(calls.join("; "), after: open_a)
    == "fork 10/11; fork 20; close 3; close 3; open /data/b r = 3"
}

test "a close that never returned is only listed if its number is opened again" {
  calls = "clone(flags=CLONE_THREAD) = 11; 11 close(3</data/a>{each(" <unfinished ...>", ") = ?")}"
  expect translated(calls, after: open_a) == "fork 10/11"
  expect translated(calls + `; open("/data/b", O_RDONLY) = 3</data/b>`, after: open_a)
    == "fork 10/11; close 3; open /data/b r = 3"
}

test "a thread whose clone never returned may have closed a descriptor" {
  calls = [
    "clone(flags=CLONE_THREAD) = 11",
    "11 clone(flags=CLONE_THREAD <unfinished ...>",
    "12 close(3</data/a>) = 0",
    `open("/data/b", O_RDONLY) = 3</data/b>`,
  ]
  expect translated(calls.join("; "), after: open_a) == "fork 10/11; close 3; open /data/b r = 3"
}
