// The files that an imported trace starts with. ../starting_files.tests has the finer rules, and
// tries them on random traces.
import server/scenarios { CommandResult }
import ./helpers { imported, log_of }

with scenarios

test "a log becomes a trace, with its starting files first" {
  log = """
    10    1.000000 mkdir("/data/out", 0777 <unfinished ...>
    11    1.000100 mkdir("/data/out", 0777) = -1 EEXIST (File exists) <0.000100>
    10    1.000300 <... mkdir resumed>)      = 0 <0.000300>
    11    2.000000 rename("/data/old", "/data/out/new") = 0 <1.000001>
    """
  stdout = """
    file /data/old 0
    1.000000 0.000300 10 mkdir /data/out
    2.000000 1.000001 11 rename /data/old /data/out/new

    """
  expect imported(log) == CommandResult { stdout }
}

test "starting files have their first names, and a race drops a failed call" {
  log = """
    10    1.000000 openat(AT_FDCWD</data>, "log", O_RDWR|O_CREAT|O_APPEND, 0666) = 3</data/log> <0.001000>
    10    1.100000 write(3</data/log>, "started"..., 80) = 80 <0.001000>
    10    1.200000 pread64(3</data/log>, "earlier"..., 4096, 0) = 580 <0.001000>
    10    2.000000 clone(child_stack=0x7f100000, flags=CLONE_VM|CLONE_FS|CLONE_FILES|CLONE_SIGHAND|CLONE_THREAD|CLONE_SYSVSEM) = 11 <0.000100>
    10    3.000000 mkdir("out", 0777 <unfinished ...>
    11    3.000100 mkdir("out", 0777)        = -1 EEXIST (File exists) <0.000100>
    10    3.000300 <... mkdir resumed>)      = 0 <0.000300>
    11    4.000000 rename("old", "out/new")  = 0 <0.001000>
    10    5.000000 close(3</data/log> <unfinished ...>
    11    5.000100 openat(AT_FDCWD</data>, "out/new/a", O_RDONLY) = 3</data/out/new/a> <0.000100>
    10    5.000300 <... close resumed>)      = 0 <0.000300>
    11    6.000000 read(3</data/out/new/a>, "ACGT"..., 4096) = 700 <0.001000>
    10    7.000000 openat(AT_FDCWD</data>, "out", O_RDONLY|O_NONBLOCK|O_DIRECTORY) = 4</data/out> <0.001000>
    10    7.100000 getdents64(4</data/out>, 0x55c70000 /* 3 entries */, 32768) = 72 <0.001000>
    10    7.200000 getdents64(4</data/out>, 0x55c70000 /* 0 entries */, 32768) = 0 <0.001000>
    10    7.300000 unlinkat(4</data/out>, "new/a", 0) = 0 <0.001000>
    10    7.400000 unlinkat(4</data/out>, "new", AT_REMOVEDIR) = 0 <0.001000>
    11    8.000000 read(3</data/out/new/a>(deleted), "", 4096) = 0 <0.001000>
    """
  stdout = """
    file /data/log 500
    file /data/old/a 700
    1.000000 0.001000 10 open /data/log rwca = 3
    1.100000 0.001000 10 write 3 80
    1.200000 0.001000 10 pread 3 580 0
    2.000000 0.000100 10 fork 10/11
    3.000000 0.000300 10 mkdir /data/out
    4.000000 0.001000 10/11 rename /data/old /data/out/new
    5.000000 0.000300 10 close 3
    5.000100 0.000100 10/11 open /data/out/new/a r = 3
    6.000000 0.001000 10/11 read 3 700
    7.000000 0.001000 10 open /data/out r = 4
    7.100000 0.001000 10 list /data/out
    7.300000 0.001000 10 unlink /data/out/new/a
    7.400000 0.001000 10 rmdir /data/out/new
    8.000000 0.001000 10/11 read 3 0

    """
  expect imported(log) == CommandResult { stdout }
}

test "an input that's extended or shortened before it's read is still there at the start" {
  log = """
    10    1.000000 openat(AT_FDCWD</data>, "db", O_RDWR|O_CREAT, 0644) = 3</data/db> <0.001000>
    10    1.100000 pwrite64(3</data/db>, "page"..., 4096, 1000000) = 4096 <0.001000>
    10    1.200000 read(3</data/db>, "page"..., 2000000) = 1004096 <0.500000>
    10    2.000000 openat(AT_FDCWD</data>, "in", O_RDWR) = 4</data/in> <0.001000>
    10    2.100000 ftruncate(4</data/in>, 9972) = 0 <0.001000>
    10    2.200000 read(4</data/in>, "ACGT"..., 8192) = 8192 <0.100000>
    10    3.000000 openat(AT_FDCWD</data>, "regrown", O_RDWR) = 5</data/regrown> <0.001000>
    10    3.100000 ftruncate(5</data/regrown>, 3000) = 0 <0.001000>
    10    3.200000 ftruncate(5</data/regrown>, 9000) = 0 <0.001000>
    10    3.300000 read(5</data/regrown>, "ACGT"..., 9000) = 9000 <0.100000>
    10    4.000000 +++ exited with 0 +++
    """
  stdout = """
    file /data/db 1000000
    file /data/in 8192
    file /data/regrown 3000
    1.000000 0.001000 10 open /data/db rwc = 3
    1.100000 0.001000 10 pwrite 3 4096 1000000
    1.200000 0.500000 10 read 3 1004096
    2.000000 0.001000 10 open /data/in rw = 4
    2.100000 0.001000 10 ftruncate 4 9972
    2.200000 0.100000 10 read 4 8192
    3.000000 0.001000 10 open /data/regrown rw = 5
    3.100000 0.001000 10 ftruncate 5 3000
    3.200000 0.001000 10 ftruncate 5 9000
    3.300000 0.100000 10 read 5 9000
    4.000000 0.000000 10 exit

    """
  expect imported(log) == CommandResult { stdout }
}

test "a file only has holes where the log shows that it was missing or truncated" {
  log = """
    10    1.000000 access("/data/a", F_OK)   = -1 ENOENT (No such file or directory) <0.001000>
    10    1.100000 openat(AT_FDCWD</data>, "a", O_RDWR|O_CREAT, 0644) = 3</data/a> <0.001000>
    10    1.200000 ftruncate(3</data/a>, 8192) = 0 <0.001000>
    10    1.300000 read(3</data/a>, "\0\0\0\0"..., 8192) = 8192 <0.001000>
    10    2.000000 openat(AT_FDCWD</data>, "b", O_RDWR|O_CREAT|O_TRUNC, 0644) = 4</data/b> <0.001000>
    10    2.100000 pwrite64(4</data/b>, "x", 1, 8191) = 1 <0.001000>
    10    2.200000 read(4</data/b>, "\0\0\0\0"..., 8192) = 8192 <0.001000>
    10    3.000000 openat(AT_FDCWD</data>, "c", O_RDWR|O_CREAT, 0644) = 5</data/c> <0.001000>
    10    3.100000 pwrite64(5</data/c>, "ACGT"..., 4096, 8192) = 4096 <0.001000>
    10    3.200000 pread64(5</data/c>, "ACGT"..., 4096, 8192) = 4096 <0.001000>
    10    4.000000 openat(AT_FDCWD</data>, "d", O_RDWR) = 6</data/d> <0.001000>
    10    4.100000 pwrite64(6</data/d>, "x", 1, 8191) = 1 <0.001000>
    10    4.200000 read(6</data/d>, "ACGT"..., 100) = 100 <0.001000>
    10    5.000000 +++ exited with 0 +++
    """
  stdout = """
    file /data/d 100
    1.000000 0.001000 10 stat /data/a = ENOENT
    1.100000 0.001000 10 open /data/a rwc = 3
    1.200000 0.001000 10 ftruncate 3 8192
    1.300000 0.001000 10 read 3 8192
    2.000000 0.001000 10 open /data/b rwct = 4
    2.100000 0.001000 10 pwrite 4 1 8191
    2.200000 0.001000 10 read 4 8192
    3.000000 0.001000 10 open /data/c rwc = 5
    3.100000 0.001000 10 pwrite 5 4096 8192
    3.200000 0.001000 10 pread 5 4096 8192
    4.000000 0.001000 10 open /data/d rw = 6
    4.100000 0.001000 10 pwrite 6 1 8191
    4.200000 0.001000 10 read 6 100
    5.000000 0.000000 10 exit

    """
  expect imported(log) == CommandResult { stdout }
}

test "a file that's made where a pipe or a link has been is new, and keeps its holes" {
  made = each(
    `mknod("/data/a", S_IFIFO|0666)`,
    `symlink("in", "/data/a")`,
    `link("/data/in", "/data/a")`,
  )
  (freed, first_line) = each(
    (`unlink("/data/a")`, "folder /data"),
    (`rename("/data/a", "/data/b")`, "folder /data"),
    (`rename("/data/c", "/data/a")`, "file /data/c 9"),
  )
  log = """
    10 1.0 {made} = 0 <0.0>
    10 1.0 {freed} = 0 <0.0>
    10 1.0 open("/data/a", O_RDWR|O_CREAT) = 3</data/a> <0.0>
    10 1.0 ftruncate(3</data/a>, 9) = 0 <0.0>
    10 1.0 read(3</data/a>, 0x10, 9) = 9 <0.0>
    """
  expect imported(log).stdout.lines()[0] == first_line
}
