// The warning of what can't be followed, and that of copies which are kept on one side.
import random
import server/scenarios { CommandResult }
import ./helpers { imported, log_of, open_a, translated, why_lost }

with scenarios

test "a map and an inherited descriptor get one warning" {
  log = """
    10    1.000000 openat(AT_FDCWD</data>, "genome.idx", O_RDONLY) = 3</data/genome.idx> <0.001000>
    10    1.100000 mmap(NULL, 8192, PROT_READ|PROT_WRITE, MAP_PRIVATE|MAP_ANONYMOUS, -1, 0) = 0x7f000000 <0.000010>
    10    1.200000 mmap(NULL, 900000, PROT_READ, MAP_SHARED, 3</data/genome.idx>, 0) = 0x7f100000 <0.000010>
    10    1.300000 close(3</data/genome.idx>) = 0 <0.000010>
    10    2.000000 write(1</data/out.sam>, "r1\\t0"..., 4096) = 4096 <0.100000>
    10    2.500000 close(1</data/out.sam>)   = 0 <0.000010>
    10    3.000000 +++ exited with 0 +++
    """
  stdout = """
    file /data/genome.idx 0
    1.000000 0.001000 10 open /data/genome.idx r = 3
    1.300000 0.000010 10 close 3
    3.000000 0.000000 10 exit

    """
  stderr =
    "retrace: warning: 2 maps, reads or writes are left out, the first on line 3. {why_lost}\n"
  expect imported(log) == CommandResult { stdout, stderr }
}

test "a log whose only call under a FOLDER is lost gets a warning" {
  log = "10 1.000000 write(1</data/out>, \"a\", 1) = 1 <0.000001>"
  stderr = "retrace: warning: 1 map, read or write is left out, the first on line 1. {why_lost}\n"
  expect imported(log) == CommandResult { stderr }
}

test "what can't be followed is counted, if it's under a FOLDER and succeeded" {
  calls = [
    `write(2</var/log>, "ab", 2) = 2`,
    `read(0</data/in>, 0x10, 9) = -1 EIO (Input/output error)`,
    "mmap(NULL, 9, PROT_READ, MAP_PRIVATE|MAP_ANONYMOUS, 0</data/in>, 0) = 0x10",
    "mmap(NULL, 9, PROT_READ, MAP_PRIVATE, 0</data/in>, 0) = 0x10",
    "dup(0</data/in>) = 5</data/in>",
    `read(5</data/in>, "", 9) = 0`,
    "sendfile(1</data/out>, 0</data/in>, NULL, 9) = 9",
  ]
  stderr =
    "retrace: warning: 4 maps, reads or writes are left out, the first on line 4. {why_lost}\n"
  expect imported(log_of(calls.join("; "))) == CommandResult { stderr }
}

test "a read whose descriptor is closed meanwhile isn't put down to another file" {
  calls = [
    `open("/data/a", O_RDONLY) = 3</data/a>`,
    "clone(child_stack=NULL, flags=CLONE_THREAD) = 11",
    "11 read(3</data/a>,  <unfinished ...>",
    "close(3</data/a>) = 0",
    `open("/data/b", O_RDONLY) = 3</data/b>`,
    `11 <... read resumed>"a", 9) = 1`,
  ].join("; ")
  expect translated(calls) == "open /data/a r = 3; fork 10/11; close 3; open /data/b r = 3"
  expect imported(log_of(calls)).stderr
    .contains(": 1 map, read or write is left out, the first on line 6 ")
}

test "the warning's count is plain digits, and a split call's lines are both given" {
  split =
    "10 1.0 read(0</data/in>,  <unfinished ...>\n10 1.0 <... read resumed>0x10, 9) = 9 <0.0>\n"
  warning =
    "1000 maps, reads or writes are left out, the first on line 2 (the call began on line 1)"
  expect imported(split.repeat(1000)).stderr == "retrace: warning: {warning}. {why_lost}\n"
}

test "reads and writes by io_submit are left out, but counted" {
  log = """
    10    1.000000 openat(AT_FDCWD</data>, "in", O_RDWR|O_DIRECT) = 3</data/in> <0.001000>
    10    1.100000 openat(AT_FDCWD</data>, "/archive/x", O_RDONLY|O_DIRECT) = 4</archive/x> <0.001000>
    10    1.200000 io_setup(8, [0x7f120000]) = 0 <0.000010>
    10    2.000000 io_submit(0x7f120000, 4, [\{aio_data=0, aio_lio_opcode=IOCB_CMD_PREAD, aio_fildes=3</data/in>, aio_buf=0x56100000, aio_nbytes=4096, aio_offset=0}, \{aio_data=0, aio_lio_opcode=IOCB_CMD_PREAD, aio_fildes=4</archive/x>, aio_buf=0x56100000, aio_nbytes=4096, aio_offset=0}, \{aio_data=0, aio_lio_opcode=IOCB_CMD_PWRITEV, aio_fildes=3</data/in>, aio_buf=[\{iov_base="ACGT"..., iov_len=4096}], aio_offset=4096}, \{aio_data=0, aio_lio_opcode=IOCB_CMD_FSYNC, aio_fildes=3</data/in>}]) = 4 <0.000100>
    10    2.100000 io_submit(0x7f120000, 2, [\{aio_data=0, aio_lio_opcode=IOCB_CMD_PREAD, aio_fildes=3</data/in>, aio_buf=0x56100000, aio_nbytes=4096, aio_offset=0}, \{aio_data=0, aio_lio_opcode=IOCB_CMD_PREAD, aio_fildes=3</data/in>, aio_buf=0x56100000, aio_nbytes=4096, aio_offset=0}]) = 1 <0.000100>
    10    2.200000 io_submit(0x7f120000, 1, [\{aio_data=0, aio_lio_opcode=IOCB_CMD_PREAD, aio_fildes=3</data/in>, aio_buf=0x56100000, aio_nbytes=4096, aio_offset=0}]) = -1 EAGAIN (Resource temporarily unavailable) <0.000010>
    10    4.000000 +++ exited with 0 +++
    """
  stdout = """
    file /data/in 0
    1.000000 0.001000 10 open /data/in rw = 3
    4.000000 0.000000 10 exit

    """
  stderr =
    "retrace: warning: 3 maps, reads or writes are left out, the first on line 4. {why_lost}\n"
  expect imported(log) == CommandResult { stdout, stderr }
}

const why_untrue =
  "The log can't say how much of that the other side took, so the gain may be wrong"

test "a copy to or from other storage is kept as it was, with a warning" {
  log = """
    10    1.000000 openat(AT_FDCWD</data>, "in", O_RDONLY) = 3</data/in> <0.001000>
    10    1.100000 openat(AT_FDCWD</data>, "out", O_WRONLY|O_CREAT|O_TRUNC, 0666) = 4</data/out> <0.001000>
    10    1.200000 openat(AT_FDCWD</data>, "/archive/x", O_RDWR) = 5</archive/x> <0.001000>
    10    1.300000 copy_file_range(3</data/in>, NULL, 5</archive/x>, NULL, 4096, 0) = -1 EXDEV (Invalid cross-device link) <0.000010>
    10    2.000000 sendfile(5</archive/x>, 3</data/in>, NULL, 4096) = 4096 <100.000000>
    10    103.000000 copy_file_range(3</data/in>, NULL, 4</data/out>, NULL, 4096, 0) = 4096 <1.000000>
    10    105.000000 sendfile(6<socket:[90]>, 5</archive/x>, NULL, 4096) = 4096 <4.000000>
    10    110.000000 sendfile(4</data/out>, 5</archive/x>, NULL, 4096) = 4096 <2.500000>
    10    113.000000 +++ exited with 0 +++
    """
  stdout = """
    file /data/in 8192
    1.000000 0.001000 10 open /data/in r = 3
    1.100000 0.001000 10 open /data/out wct = 4
    2.000000 100.000000 10 read 3 4096
    103.000000 1.000000 10 read 3 4096
    104.000000 0.000000 10 write 4 4096
    110.000000 2.500000 10 write 4 4096
    113.000000 0.000000 10 exit

    """
  calls = "2 copies are only kept on one side, for 102.500000 seconds, the first on line 5"
  stderr = "retrace: warning: {calls}. {why_untrue}\n"
  expect imported(log) == CommandResult { stdout, stderr }
}

// Descriptor 3 is kept, and 4 is lost. The others are elsewhere, or are pipes.
const copy_sides: List<Text> = [
  "3</data/a>", "4</data/b>", "5</archive/c>", "6<socket:[90]>", "7<pipe:[70]>", "8</data/p>",
]

test "every copy that's kept on just one side is warned of, and no other" (seed: Int, length: u8) {
  set_time_limit(120s)
  var log = log_of(`mknod("/data/p", S_IFIFO|0666) = 0; ` + open_a)
  var rng = random.new(seed), lines = List<Int>(), total = 0, has_lost = false
  for at in 0..Int(length) % 20 {
    [from, to] = List.filled_by(2, _ => rng.below(6) * rng.below(2)) else panic("there are two")
    (source, target) = (copy_sides[from], copy_sides[to])
    call = match rng.below(3) {
      0 => "sendfile({target}, {source}, NULL, 9)"
      1 => "copy_file_range({source}, NULL, {target}, [0], 9, 0)"
      else => "splice({source}, NULL, {target}, NULL, 9, 0)"
    }

    result = ["9", "0", "-1 EINVAL (Invalid argument)"][rng.below(3)]
    micros = rng.below(1_000_000)
    log.add("10 {at + 1}.0 {call} = {result} <0.{micros.zero_pad(6)}>\n")
    if result.starts_with("-") { continue }
    if from == 1 or to == 1 { has_lost = true }
    if (from == 0) != (to == 0) {
      lines.push(at + 3)
      total += micros
    }
  }

  warnings = imported(log).stderr.lines().map(line => "{line}")
  expect warnings.size == [has_lost, not lines.is_empty()].count(is_due => is_due)
  if lines.first() is some(first) {
    count = if lines.size == 1 { "1 copy is" } else { "{lines.size} copies are" }
    seconds = "{total / 1_000_000}.{(total % 1_000_000).zero_pad(6)}"
    calls = "{count} only kept on one side, for {seconds} seconds, the first on line {first}"
    expect warnings.last() == "retrace: warning: {calls}. {why_untrue}"
  }
}

test "copies may take longer in all than any one call can, and the first may be split" {
  copying = "sendfile(4<socket:[90]>, 3</data/a>, NULL, 9"
  log = """
    10 1.0 open("/data/a", O_RDONLY) = 3</data/a> <0.0>
    10 1.0 {copying} <unfinished ...>
    10 1.0 <... sendfile resumed>) = 9 <9000000000.0>
    10 1.0 {copying}) = 9 <9000000000.000001>
    """
  expect imported(log).stderr
    .contains("for 18000000000.000001 seconds, the first on line 3 (the call began on line 2).")
}
