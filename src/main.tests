// These tests run the real main on a simulated machine.
import random
import server/scenarios { CommandResult, run_command }
import ./import_tests/helpers { imported, log_of, open_a, why_lost }

fn with_tool(scene: fn()) { scenarios.run(main, autostart: false, scene) }

// Runs the real main on a new simulated machine, whose disk has just these files.
pub fn retrace(arguments: Str, input: [u8] = [], files: [(Str, [u8])] = []) -> CommandResult {
  var ended = CommandResult {}
  scenarios.run(main, autostart: false, files: files, scene: () => {
    ended = run_command(arguments, input)
  })

  ended
}

test "a bad device exits with 2" with scenarios {
  stderr = "retrace: --device: the depth has to be a number above 0\n"
  expect retrace("run - -d ssd,depth=0", each("", "0 0 1 mkdir /d\n"))
    == CommandResult { exit_code: 2, stderr }
}

test "a bad trace exits with 1, and one that can't be read with 2" with scenarios {
  with_tool(() => {
    expect run_command("run -", input: "\n0 0 1 close x")
      == CommandResult { exit_code: 1, stderr: "retrace: line 2: expected a file descriptor\n" }
    expect run_command("run x")
      == CommandResult { exit_code: 2, stderr: "retrace: \"x\": no such file or folder\n" }
  })
}

test "a log becomes a trace, with its starting files first" with scenarios {
  log = """
    10    1.000000 mkdir("/data/out", 0777 <unfinished ...>
    11    1.000100 mkdir("/data/out", 0777) = -1 EEXIST (File exists) <0.000100>
    10    1.000300 <... mkdir resumed>)      = 0 <0.000300>
    11    2.000000 rename("/data/old", "/data/out/new") = 0 <1.000001>
    """
  stdout = """
    file /data/old 0
    1.000000 0.000300 10 mkdir /data/out
    2.000000 1.000001 11 rename /data/old /data/out/new

    """
  expect imported(log) == CommandResult { stdout }
}

test "a FOLDER is required, and has to be absolute" with scenarios {
  with_tool(() => {
    ended = run_command(each("import -", "import - --under /data --under data"))
    expect ended.exit_code == 2 and ended.stdout == "" and ended.stderr.contains("--under")
  })
}

test "a log whose only call under a FOLDER is lost gets a warning" with scenarios {
  log = "10 1.000000 write(1</data/out>, \"a\", 1) = 1 <0.000001>"
  stderr = "retrace: warning: 1 map, read or write is left out, the first on line 1. {why_lost}\n"
  expect imported(log) == CommandResult { stderr }
}

test "starting files have their first names, and a race leaves out a failed call" with scenarios {
  log = """
    10    1.000000 openat(AT_FDCWD</data>, "log", O_RDWR|O_CREAT|O_APPEND, 0666) = 3</data/log> <0.001000>
    10    1.100000 write(3</data/log>, "started"..., 80) = 80 <0.001000>
    10    1.200000 pread64(3</data/log>, "earlier"..., 4096, 0) = 580 <0.001000>
    10    2.000000 clone(child_stack=0x7f100000, flags=CLONE_VM|CLONE_FS|CLONE_FILES|CLONE_SIGHAND|CLONE_THREAD|CLONE_SYSVSEM) = 11 <0.000100>
    10    3.000000 mkdir("out", 0777 <unfinished ...>
    11    3.000100 mkdir("out", 0777)        = -1 EEXIST (File exists) <0.000100>
    10    3.000300 <... mkdir resumed>)      = 0 <0.000300>
    11    4.000000 rename("old", "out/new")  = 0 <0.001000>
    10    5.000000 close(3</data/log> <unfinished ...>
    11    5.000100 openat(AT_FDCWD</data>, "out/new/a", O_RDONLY) = 3</data/out/new/a> <0.000100>
    10    5.000300 <... close resumed>)      = 0 <0.000300>
    11    6.000000 read(3</data/out/new/a>, "ACGT"..., 4096) = 700 <0.001000>
    10    7.000000 openat(AT_FDCWD</data>, "out", O_RDONLY|O_NONBLOCK|O_DIRECTORY) = 4</data/out> <0.001000>
    10    7.100000 getdents64(4</data/out>, 0x55c70000 /* 3 entries */, 32768) = 72 <0.001000>
    10    7.200000 getdents64(4</data/out>, 0x55c70000 /* 0 entries */, 32768) = 0 <0.001000>
    10    7.300000 unlinkat(4</data/out>, "new/a", 0) = 0 <0.001000>
    10    7.400000 unlinkat(4</data/out>, "new", AT_REMOVEDIR) = 0 <0.001000>
    11    8.000000 read(3</data/out/new/a>(deleted), "", 4096) = 0 <0.001000>
    """
  stdout = """
    file /data/log 500
    file /data/old/a 700
    1.000000 0.001000 10 open /data/log rwca = 3
    1.100000 0.001000 10 write 3 80
    1.200000 0.001000 10 pread 3 580 0
    2.000000 0.000100 10 fork 10/11
    3.000000 0.000300 10 mkdir /data/out
    4.000000 0.001000 10/11 rename /data/old /data/out/new
    5.000000 0.000300 10 close 3
    5.000100 0.000100 10/11 open /data/out/new/a r = 3
    6.000000 0.001000 10/11 read 3 700
    7.000000 0.001000 10 open /data/out r = 4
    7.100000 0.001000 10 list /data/out
    7.300000 0.001000 10 unlink /data/out/new/a
    7.400000 0.001000 10 rmdir /data/out/new
    8.000000 0.001000 10/11 read 3 0

    """
  expect imported(log) == CommandResult { stdout }
}

test "a map and an inherited descriptor get one warning" with scenarios {
  log = """
    10    1.000000 openat(AT_FDCWD</data>, "genome.idx", O_RDONLY) = 3</data/genome.idx> <0.001000>
    10    1.100000 mmap(NULL, 8192, PROT_READ|PROT_WRITE, MAP_PRIVATE|MAP_ANONYMOUS, -1, 0) = 0x7f000000 <0.000010>
    10    1.200000 mmap(NULL, 900000, PROT_READ, MAP_SHARED, 3</data/genome.idx>, 0) = 0x7f100000 <0.000010>
    10    1.300000 close(3</data/genome.idx>) = 0 <0.000010>
    10    2.000000 write(1</data/out.sam>, "r1\\t0"..., 4096) = 4096 <0.100000>
    10    2.500000 close(1</data/out.sam>)   = 0 <0.000010>
    10    3.000000 +++ exited with 0 +++
    """
  stdout = """
    file /data/genome.idx 0
    1.000000 0.001000 10 open /data/genome.idx r = 3
    1.300000 0.000010 10 close 3
    3.000000 0.000000 10 exit

    """
  stderr =
    "retrace: warning: 2 maps, reads or writes are left out, the first on line 3. {why_lost}\n"
  expect imported(log) == CommandResult { stdout, stderr }
}

test "the warning's count is plain digits, and a split call's lines are both given" with scenarios {
  split =
    "10 1.0 read(0</data/in>,  <unfinished ...>\n10 1.0 <... read resumed>0x10, 9) = 9 <0.0>\n"
  warning =
    "1000 maps, reads or writes are left out, the first on line 2 (the call began on line 1)"
  expect imported(split.repeat(1000)).stderr == "retrace: warning: {warning}. {why_lost}\n"
}

test "an input that's extended or shortened before it's read is still there at the start"
    with scenarios {
  log = """
    10    1.000000 openat(AT_FDCWD</data>, "db", O_RDWR|O_CREAT, 0644) = 3</data/db> <0.001000>
    10    1.100000 pwrite64(3</data/db>, "page"..., 4096, 1000000) = 4096 <0.001000>
    10    1.200000 read(3</data/db>, "page"..., 2000000) = 1004096 <0.500000>
    10    2.000000 openat(AT_FDCWD</data>, "in", O_RDWR) = 4</data/in> <0.001000>
    10    2.100000 ftruncate(4</data/in>, 9972) = 0 <0.001000>
    10    2.200000 read(4</data/in>, "ACGT"..., 8192) = 8192 <0.100000>
    10    3.000000 openat(AT_FDCWD</data>, "regrown", O_RDWR) = 5</data/regrown> <0.001000>
    10    3.100000 ftruncate(5</data/regrown>, 3000) = 0 <0.001000>
    10    3.200000 ftruncate(5</data/regrown>, 9000) = 0 <0.001000>
    10    3.300000 read(5</data/regrown>, "ACGT"..., 9000) = 9000 <0.100000>
    10    4.000000 +++ exited with 0 +++
    """
  stdout = """
    file /data/db 1000000
    file /data/in 8192
    file /data/regrown 3000
    1.000000 0.001000 10 open /data/db rwc = 3
    1.100000 0.001000 10 pwrite 3 4096 1000000
    1.200000 0.500000 10 read 3 1004096
    2.000000 0.001000 10 open /data/in rw = 4
    2.100000 0.001000 10 ftruncate 4 9972
    2.200000 0.100000 10 read 4 8192
    3.000000 0.001000 10 open /data/regrown rw = 5
    3.100000 0.001000 10 ftruncate 5 3000
    3.200000 0.001000 10 ftruncate 5 9000
    3.300000 0.100000 10 read 5 9000
    4.000000 0.000000 10 exit

    """
  expect imported(log) == CommandResult { stdout }
}

test "a file only has holes where the log shows that it was missing or truncated" with scenarios {
  log = """
    10    1.000000 access("/data/a", F_OK)   = -1 ENOENT (No such file or directory) <0.001000>
    10    1.100000 openat(AT_FDCWD</data>, "a", O_RDWR|O_CREAT, 0644) = 3</data/a> <0.001000>
    10    1.200000 ftruncate(3</data/a>, 8192) = 0 <0.001000>
    10    1.300000 read(3</data/a>, "\0\0\0\0"..., 8192) = 8192 <0.001000>
    10    2.000000 openat(AT_FDCWD</data>, "b", O_RDWR|O_CREAT|O_TRUNC, 0644) = 4</data/b> <0.001000>
    10    2.100000 pwrite64(4</data/b>, "x", 1, 8191) = 1 <0.001000>
    10    2.200000 read(4</data/b>, "\0\0\0\0"..., 8192) = 8192 <0.001000>
    10    3.000000 openat(AT_FDCWD</data>, "c", O_RDWR|O_CREAT, 0644) = 5</data/c> <0.001000>
    10    3.100000 pwrite64(5</data/c>, "ACGT"..., 4096, 8192) = 4096 <0.001000>
    10    3.200000 pread64(5</data/c>, "ACGT"..., 4096, 8192) = 4096 <0.001000>
    10    4.000000 openat(AT_FDCWD</data>, "d", O_RDWR) = 6</data/d> <0.001000>
    10    4.100000 pwrite64(6</data/d>, "x", 1, 8191) = 1 <0.001000>
    10    4.200000 read(6</data/d>, "ACGT"..., 100) = 100 <0.001000>
    10    5.000000 +++ exited with 0 +++
    """
  stdout = """
    file /data/d 100
    1.000000 0.001000 10 stat /data/a = ENOENT
    1.100000 0.001000 10 open /data/a rwc = 3
    1.200000 0.001000 10 ftruncate 3 8192
    1.300000 0.001000 10 read 3 8192
    2.000000 0.001000 10 open /data/b rwct = 4
    2.100000 0.001000 10 pwrite 4 1 8191
    2.200000 0.001000 10 read 4 8192
    3.000000 0.001000 10 open /data/c rwc = 5
    3.100000 0.001000 10 pwrite 5 4096 8192
    3.200000 0.001000 10 pread 5 4096 8192
    4.000000 0.001000 10 open /data/d rw = 6
    4.100000 0.001000 10 pwrite 6 1 8191
    4.200000 0.001000 10 read 6 100
    5.000000 0.000000 10 exit

    """
  expect imported(log) == CommandResult { stdout }
}

const why_untrue =
  "The log can't say how much of that the other side took, so the gain may be wrong"

test "a copy to or from other storage is kept as it was, with a warning" with scenarios {
  log = """
    10    1.000000 openat(AT_FDCWD</data>, "in", O_RDONLY) = 3</data/in> <0.001000>
    10    1.100000 openat(AT_FDCWD</data>, "out", O_WRONLY|O_CREAT|O_TRUNC, 0666) = 4</data/out> <0.001000>
    10    1.200000 openat(AT_FDCWD</data>, "/archive/x", O_RDWR) = 5</archive/x> <0.001000>
    10    1.300000 copy_file_range(3</data/in>, NULL, 5</archive/x>, NULL, 4096, 0) = -1 EXDEV (Invalid cross-device link) <0.000010>
    10    2.000000 sendfile(5</archive/x>, 3</data/in>, NULL, 4096) = 4096 <100.000000>
    10    103.000000 copy_file_range(3</data/in>, NULL, 4</data/out>, NULL, 4096, 0) = 4096 <1.000000>
    10    105.000000 sendfile(6<socket:[90]>, 5</archive/x>, NULL, 4096) = 4096 <4.000000>
    10    110.000000 sendfile(4</data/out>, 5</archive/x>, NULL, 4096) = 4096 <2.500000>
    10    113.000000 +++ exited with 0 +++
    """
  stdout = """
    file /data/in 8192
    1.000000 0.001000 10 open /data/in r = 3
    1.100000 0.001000 10 open /data/out wct = 4
    2.000000 100.000000 10 read 3 4096
    103.000000 1.000000 10 read 3 4096
    104.000000 0.000000 10 write 4 4096
    110.000000 2.500000 10 write 4 4096
    113.000000 0.000000 10 exit

    """
  calls = "2 copies are only kept on one side, for 102.500000 seconds, the first on line 5"
  stderr = "retrace: warning: {calls}. {why_untrue}\n"
  expect imported(log) == CommandResult { stdout, stderr }
}

// Descriptor 3 is kept, and 4 is lost. The others are elsewhere, or are pipes.
const copy_sides: List<Text> = [
  "3</data/a>", "4</data/b>", "5</archive/c>", "6<socket:[90]>", "7<pipe:[70]>", "8</data/p>",
]

test "every copy that's kept on just one side is warned of, and no other" (seed: Int, length: u8)
    with scenarios {
  set_time_limit(120s)
  var log = log_of(`mknod("/data/p", S_IFIFO|0666) = 0; ` + open_a)
  var rng = random.new(seed), lines = List<Int>(), total = 0, has_lost = false
  for at in 0..Int(length) % 20 {
    [from, to] = List.filled_by(2, _ => rng.below(6) * rng.below(2)) else panic("there are two")
    (source, target) = (copy_sides[from], copy_sides[to])
    call = match rng.below(3) {
      0 => "sendfile({target}, {source}, NULL, 9)"
      1 => "copy_file_range({source}, NULL, {target}, [0], 9, 0)"
      else => "splice({source}, NULL, {target}, NULL, 9, 0)"
    }

    result = ["9", "0", "-1 EINVAL (Invalid argument)"][rng.below(3)]
    micros = rng.below(1_000_000)
    log.add("10 {at + 1}.0 {call} = {result} <0.{micros.zero_pad(6)}>\n")
    if result.starts_with("-") { continue }
    if from == 1 or to == 1 { has_lost = true }
    if (from == 0) != (to == 0) {
      lines.push(at + 3)
      total += micros
    }
  }

  warnings = imported(log).stderr.lines().map(line => "{line}")
  expect warnings.size == [has_lost, not lines.is_empty()].count(is_due => is_due)
  if lines.first() is some(first) {
    count = if lines.size == 1 { "1 copy is" } else { "{lines.size} copies are" }
    seconds = "{total / 1_000_000}.{(total % 1_000_000).zero_pad(6)}"
    calls = "{count} only kept on one side, for {seconds} seconds, the first on line {first}"
    expect warnings.last() == "retrace: warning: {calls}. {why_untrue}"
  }
}

test "reads and writes by io_submit are left out, but counted" with scenarios {
  log = """
    10    1.000000 openat(AT_FDCWD</data>, "in", O_RDWR|O_DIRECT) = 3</data/in> <0.001000>
    10    1.100000 openat(AT_FDCWD</data>, "/archive/x", O_RDONLY|O_DIRECT) = 4</archive/x> <0.001000>
    10    1.200000 io_setup(8, [0x7f120000]) = 0 <0.000010>
    10    2.000000 io_submit(0x7f120000, 4, [\{aio_data=0, aio_lio_opcode=IOCB_CMD_PREAD, aio_fildes=3</data/in>, aio_buf=0x56100000, aio_nbytes=4096, aio_offset=0}, \{aio_data=0, aio_lio_opcode=IOCB_CMD_PREAD, aio_fildes=4</archive/x>, aio_buf=0x56100000, aio_nbytes=4096, aio_offset=0}, \{aio_data=0, aio_lio_opcode=IOCB_CMD_PWRITEV, aio_fildes=3</data/in>, aio_buf=[\{iov_base="ACGT"..., iov_len=4096}], aio_offset=4096}, \{aio_data=0, aio_lio_opcode=IOCB_CMD_FSYNC, aio_fildes=3</data/in>}]) = 4 <0.000100>
    10    2.100000 io_submit(0x7f120000, 2, [\{aio_data=0, aio_lio_opcode=IOCB_CMD_PREAD, aio_fildes=3</data/in>, aio_buf=0x56100000, aio_nbytes=4096, aio_offset=0}, \{aio_data=0, aio_lio_opcode=IOCB_CMD_PREAD, aio_fildes=3</data/in>, aio_buf=0x56100000, aio_nbytes=4096, aio_offset=0}]) = 1 <0.000100>
    10    2.200000 io_submit(0x7f120000, 1, [\{aio_data=0, aio_lio_opcode=IOCB_CMD_PREAD, aio_fildes=3</data/in>, aio_buf=0x56100000, aio_nbytes=4096, aio_offset=0}]) = -1 EAGAIN (Resource temporarily unavailable) <0.000010>
    10    4.000000 +++ exited with 0 +++
    """
  stdout = """
    file /data/in 0
    1.000000 0.001000 10 open /data/in rw = 3
    4.000000 0.000000 10 exit

    """
  stderr =
    "retrace: warning: 3 maps, reads or writes are left out, the first on line 4. {why_lost}\n"
  expect imported(log) == CommandResult { stdout, stderr }
}
