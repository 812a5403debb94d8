// Symbolic links that a log makes, and the files that they or named pipes are renamed over.
import server/scenarios { CommandResult }
import ./helpers { imported, log_of, translated }

with scenarios

test "an input that's staged by a symbolic link is read where it lies" {
  log = """
    10    1.000000 mkdirat(AT_FDCWD</data>, "work", 0777) = 0 <0.001000>
    10    1.100000 symlinkat("../lane1.fq", AT_FDCWD</data>, "work/in") = 0 <0.001000>
    10    1.200000 newfstatat(AT_FDCWD</data>, "work/in", \{st_mode=S_IFLNK|0777, st_size=11, ...}, AT_SYMLINK_NOFOLLOW) = 0 <0.001000>
    10    1.300000 newfstatat(AT_FDCWD</data>, "work/in", \{st_mode=S_IFREG|0644, st_size=700, ...}, 0) = 0 <0.001000>
    10    1.400000 openat(AT_FDCWD</data>, "work/in", O_RDONLY) = 3</data/lane1.fq> <0.001000>
    10    1.500000 read(3</data/lane1.fq>, "@r1"..., 4096) = 700 <0.100000>
    10    2.000000 symlinkat("/data/lane2.fq", AT_FDCWD</data>, "work/in") = -1 EEXIST (File exists) <0.001000>
    10    2.100000 symlinkat("/data/lane2.fq", AT_FDCWD</data>, "work/CuXf") = 0 <0.001000>
    10    2.200000 renameat(AT_FDCWD</data>, "work/CuXf", AT_FDCWD</data>, "work/in") = 0 <0.001000>
    10    2.300000 access("work/in", R_OK)   = -1 ENOENT (No such file or directory) <0.001000>
    10    3.000000 unlinkat(AT_FDCWD</data>, "work/in", 0) = 0 <0.001000>
    10    3.100000 unlinkat(AT_FDCWD</data>, "work", AT_REMOVEDIR) = 0 <0.001000>
    """
  stdout = """
    file /data/lane1.fq 700
    1.000000 0.001000 10 mkdir /data/work
    1.300000 0.001000 10 stat /data/lane1.fq
    1.400000 0.001000 10 open /data/lane1.fq r = 3
    1.500000 0.100000 10 read 3 700
    2.300000 0.001000 10 stat /data/lane2.fq = ENOENT
    3.100000 0.001000 10 rmdir /data/work

    """
  expect imported(log) == CommandResult { stdout }
}

test "a path is judged by where its links lead" {
  log = """
    10    1.000000 mkdirat(AT_FDCWD</data>, "v1", 0777) = 0 <0.001000>
    10    1.100000 symlink("/data/v1", "/tmp/cur") = 0 <0.001000>
    10    1.200000 mkdir("/tmp/cur/sub", 0777) = 0 <0.001000>
    10    1.300000 openat(AT_FDCWD</data>, "/tmp/cur/sub/f", O_WRONLY|O_CREAT|O_EXCL, 0666) = 3</data/v1/sub/f> <0.001000>
    10    1.400000 symlink("/ref/genome", "v1/sub/tmp") = 0 <0.001000>
    10    1.500000 rename("/tmp/cur/sub", "/tmp/cur/done") = 0 <0.001000>
    10    1.600000 rename("v1/done/tmp", "v1/done/f") = 0 <0.001000>
    10    1.700000 access("v1/done/f/chr1", F_OK) = 0 <0.001000>
    10    1.800000 chdir("/tmp/cur/done")    = 0 <0.000010>
    10    1.900000 unlink("f")               = 0 <0.001000>
    10    2.000000 rmdir("../done")          = 0 <0.001000>
    """
  stdout = """
    folder /data
    1.000000 0.001000 10 mkdir /data/v1
    1.200000 0.001000 10 mkdir /data/v1/sub
    1.300000 0.001000 10 open /data/v1/sub/f wcx = 3
    1.500000 0.001000 10 rename /data/v1/sub /data/v1/done
    1.600000 0.001000 10 unlink /data/v1/done/f
    2.000000 0.001000 10 rmdir /data/v1/done

    """
  expect imported(log) == CommandResult { stdout }
}

test "a link that's removed twice is still refused" {
  log = """
    10    1.000000 mkdirat(AT_FDCWD</data>, "work", 0777) = 0 <0.001000>
    10    1.100000 symlinkat("../lane1.fq", AT_FDCWD</data>, "work/in") = 0 <0.001000>
    10    1.200000 unlinkat(AT_FDCWD</data>, "work/in", 0) = 0 <0.001000>
    10    1.300000 unlinkat(AT_FDCWD</data>, "work/in", 0) = 0 <0.001000>
    """
  problem = "this call succeeded, but after the lines above it would fail with ENOENT"
  expect imported(log) == CommandResult { exit_code: 1, stderr: "retrace: line 4: {problem}\n" }
}

const make_link = `symlink("d/../e/f", "/data/l") = 0`

test "a link at a path's end is only followed by the calls that do so on Linux" {
  (call, words) = each(
    (`statx(4</data>, "l", AT_STATX_SYNC_AS_STAT, STATX_ALL, 0x10) = 0`, "stat /data/e/f"),
    (`statx(4</data>, "l", AT_SYMLINK_NOFOLLOW, STATX_ALL, 0x10) = 0`, ""),
    (`faccessat2(4</data>, "l", F_OK, AT_EACCESS|AT_SYMLINK_NOFOLLOW) = 0`, ""),
    (`lstat("/data/l/", 0x10) = 0; lstat("/data/l/.", 0x10) = 0`, "stat /data/e/f; stat /data/e/f"),
    (`lstat("/data/l/..", 0x10) = 0`, "stat /data/e"),
    (`open("/data/l", O_RDONLY) = -1 ENOENT (No such file)`, "open /data/e/f r = ENOENT"),
    (`open("/data/l", O_RDWR|O_CREAT|O_EXCL) = -1 EEXIST (File exists)`, ""),
    (`open("/data/l", O_PATH|O_NOFOLLOW) = 3</data/l>; fstat(3</data/l>, 0x10) = 0`, ""),
    (`mkdir("/data/l/", 0777) = -1 EEXIST (File exists)`, ""),
    (
      `rename("/data/a", "/data/l") = 0; stat("/data/l", 0x10) = 0`,
      "rename /data/a /data/l; stat /data/l",
    ),
  )
  expect translated(call, after: make_link) == words
}

test "a loop of links ends" {
  expect translated(
    `symlink("../l", "/data/e/f") = 0; access("/data/l", F_OK) = 0`,
    after: make_link,
  ) == ""
}

test "a link's name can be taken again before its removal has returned" {
  (taking, after, words) = each(
    (
      `symlink("b", "/data/l") = 0`,
      `stat("/data/l", 0x10) = 0; unlink("/data/l") = 0`,
      "stat /data/b",
    ),
    (`mkdir("/data/l", 0777) = 0`, `rmdir("/data/l") = 0`, "mkdir /data/l; rmdir /data/l"),
    (
      `creat("/data/l", 0666) = 3</data/l>`,
      `unlink("/data/l") = 0`,
      "open /data/l wct = 3; unlink /data/l",
    ),
  )
  calls =
    `20 unlink("/data/l" <unfinished ...>; ` + "{taking}; 20 <... unlink resumed>) = 0; {after}"
  expect translated(calls, after: make_link) == words
}

test "a split call goes through the link that was there when it began" {
  calls =
    `mkdir("/data/l/g", 0777 <unfinished ...>; 20 unlink("/data/l") = 0; <... mkdir resumed>) = 0`
  expect translated(calls, after: make_link) == "mkdir /data/e/f/g"
}

test "a rename that's ignored unlinks the file that it replaces, if the trace has used that" {
  (use, ending) = each(
    (`access("/data/a", F_OK)`, "10 stat /data/a\n1.000000 0.000000 10 unlink /data/a\n"),
    (`rename("/data/b", "/data/a")`, "/data/b /data/a\n1.000000 0.000000 10 unlink /data/a\n"),
    (`access("/data/b", F_OK)`, "10 stat /data/b\n"),
    (`unlink("/data/a")`, "file /data/a 0\n1.000000 0.000000 10 unlink /data/a\n"),
    (`mkdir("/data/a/b", 0777)`, "10 mkdir /data/a/b\n"),  // It's a link from before the log.
  )
  log = log_of(use + ` = 0; mknod("/tmp/p", S_IFIFO|0666) = 0; rename("/tmp/p", "/data/a") = 0`)
  expect imported(log).stdout.ends_with(ending)
}

test "a link that's renamed over a new file unlinks it, and over an unused name does nothing" {
  log = """
    10 1.000000 mknod("/data/a", S_IFIFO|0666) = 0 <0.001000>
    10 1.100000 unlink("/data/a") = 0 <0.001000>
    10 1.200000 open("/data/a", O_RDWR|O_CREAT, 0666) = 3</data/a> <0.001000>
    10 1.300000 ftruncate(3</data/a>, 9) = 0 <0.001000>
    10 1.400000 read(3</data/a>, "\\0\\0\\0\\0\\0\\0\\0\\0\\0", 9) = 9 <0.001000>
    10 2.000000 symlink("in", "/data/l") = 0 <0.001000>
    10 2.100000 rename("/data/l", "/data/a") = 0 <0.001000>
    10 2.200000 symlink("in", "/data/l") = 0 <0.001000>
    10 2.300000 rename("/data/l", "/data/b") = 0 <0.001000>
    10 3.000000 +++ exited with 0 +++
    """
  stdout = """
    folder /data
    1.200000 0.001000 10 open /data/a rwc = 3
    1.300000 0.001000 10 ftruncate 3 9
    1.400000 0.001000 10 read 3 9
    2.100000 0.001000 10 unlink /data/a
    3.000000 0.000000 10 exit

    """
  expect imported(log) == CommandResult { stdout }
}
