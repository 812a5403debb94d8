// A file that a log gives several names is in the trace under its oldest.
import server/scenarios { CommandResult }
import ../sample_logs { random_log }
import ./helpers { imported, log_of, padding_for, translated }

with scenarios

test "a file with several names is in the trace under its oldest" {
  log = """
    10    1.000000 mkdirat(AT_FDCWD</data>, "work", 0777) = 0 <0.001000>
    10    1.100000 linkat(AT_FDCWD</data>, "lane1.fq", AT_FDCWD</data>, "work/tmp", 0) = 0 <0.001000>
    10    1.200000 rename("work/tmp", "work/in") = 0 <0.001000>
    10    1.300000 access("work/in", R_OK)   = 0 <0.001000>
    10    1.400000 openat(AT_FDCWD</data>, "work/in", O_RDONLY) = 3</data/work/in> <0.001000>
    10    1.500000 read(3</data/work/in>, "@r1"..., 4096) = 700 <0.100000>
    10    2.000000 openat(AT_FDCWD</data>, "work/out", O_WRONLY|O_CREAT|O_TRUNC, 0666) = 4</data/work/out> <0.001000>
    10    2.100000 write(4</data/work/out>, "BAM"..., 300) = 300 <0.100000>
    10    2.300000 link("work/out", "lane1.bam") = 0 <0.001000>
    10    2.400000 link("lane1.bam", "latest.bam") = 0 <0.001000>
    10    3.000000 unlink("work/in")         = 0 <0.001000>
    10    3.100000 unlink("work/out")        = 0 <0.002000>
    10    3.200000 rmdir("work")             = 0 <0.001000>
    10    4.000000 openat(AT_FDCWD</data>, "latest.bam", O_RDONLY) = 5</data/latest.bam> <0.001000>
    10    4.100000 read(5</data/latest.bam>, "BAM"..., 4096) = 300 <0.100000>
    """
  stdout = """
    file /data/lane1.fq 700
    1.000000 0.001000 10 mkdir /data/work
    1.300000 0.001000 10 stat /data/lane1.fq
    1.400000 0.001000 10 open /data/lane1.fq r = 3
    1.500000 0.100000 10 read 3 700
    2.000000 0.001000 10 open /data/work/out wct = 4
    2.100000 0.100000 10 write 4 300
    3.100000 0.002000 10 rename /data/work/out /data/lane1.bam
    3.200000 0.001000 10 rmdir /data/work
    4.000000 0.001000 10 open /data/lane1.bam r = 5
    4.100000 0.100000 10 read 5 300

    """
  expect imported(log) == CommandResult { stdout }
}

test "a busy log has the same trace whichever of its file's names it uses" (seed: Int, length: u8) {
  set_time_limit(120s)
  (making, shown) = each(("link", "</data/b>"), ("symlink", "</data/a>"))
  before = "{making}(\"/data/a\", \"/data/b\") = 0"
  log = random_log(seed, length).text
  renamed = log.replace(`"/data/a"`, `"/data/b"`).replace("</data/a>", shown)
  expect imported(log_of(before) + renamed) == imported(padding_for(before) + log)
}

test "a rename that replaces a file's oldest name comes after one to the next" {
  log = """
    10    1.000000 linkat(AT_FDCWD</data>, "list", AT_FDCWD</data>, "list.old", 0) = 0 <0.001000>
    10    1.100000 openat(AT_FDCWD</data>, "list.new", O_WRONLY|O_CREAT|O_EXCL, 0666) = 3</data/list.new> <0.001000>
    10    1.200000 write(3</data/list.new>, "lane2\\n", 6) = 6 <0.001000>
    10    1.300000 rename("list.new", "list") = 0 <0.002000>
    10    1.400000 openat(AT_FDCWD</data>, "list.old", O_RDONLY) = 4</data/list.old> <0.001000>
    10    1.500000 read(4</data/list.old>, "lane1"..., 4096) = 500 <0.001000>
    """
  stdout = """
    file /data/list 500
    1.100000 0.001000 10 open /data/list.new wcx = 3
    1.200000 0.001000 10 write 3 6
    1.300000 0.000000 10 rename /data/list /data/list.old
    1.300000 0.002000 10 rename /data/list.new /data/list
    1.400000 0.001000 10 open /data/list.old r = 4
    1.500000 0.001000 10 read 4 500

    """
  expect imported(log) == CommandResult { stdout }
}

test "a slow rename that replaces a file's oldest name keeps the trace in order" {
  log = """
    10 1.000000 link("/data/a", "/data/b") = 0 <0.001000>
    10 2.000000 rename("/data/new", "/data/a" <unfinished ...>
    20 3.000000 open("/data/b", O_RDONLY) = 3</data/b> <0.001000>
    10 4.000000 <... rename resumed>) = 0 <2.000000>
    """
  stdout = """
    file /data/a 0
    file /data/new 0
    2.000000 0.000000 10 rename /data/a /data/b
    3.000000 0.001000 20 open /data/b r = 3
    2.000000 2.000000 10 rename /data/new /data/a

    """
  expect imported(log) == CommandResult { stdout }
}

test "so does one whose target only gets a second name meanwhile" {
  log = """
    10 2.000000 rename("/data/new", "/data/a" <unfinished ...>
    20 2.500000 link("/data/a", "/data/b") = 0 <0.001000>
    20 3.000000 open("/data/b", O_RDONLY) = 3</data/b> <0.001000>
    10 4.000000 <... rename resumed>) = 0 <2.000000>
    """
  stdout = """
    file /data/a 0
    file /data/new 0
    3.000000 0.001000 20 open /data/a r = 3
    2.900000 0.000000 10 rename /data/a /data/b
    2.000000 2.000000 10 rename /data/new /data/a

    """
  expect imported(log) == CommandResult { stdout }
}

test "a hard link that isn't covered is a file of its own" {
  made = each(
    `link("/data/a", "/data/b") = -1 EEXIST (File exists)`,
    `link("/tmp/a", "/data/b") = 0`,
    `link("/data/a", "/tmp/a") = 0; link("/tmp/a", "/data/b") = 0`,
    `linkat(3</data/#7>(deleted), "", 4</data>, "b", AT_EMPTY_PATH) = 0`,
    `linkat(4</data>, "/proc/self/fd/3", 4</data>, "b", AT_SYMLINK_FOLLOW) = 0`,
  )
  expect translated(made + `; unlink("/data/b") = 0`) == "unlink /data/b"
}

test "a hard link can be made from a descriptor" {
  made = `linkat(3</data/a>, "", 4</mnt/scratch>, "b", AT_EMPTY_PATH) = 0`
  expect translated(made + `; access("/mnt/scratch/b", F_OK) = 0`) == "stat /data/a"
}

// The file's names are a, b and c, from the oldest on.
const make_names = `link("/data/a", "/data/b") = 0; link("/data/b", "/data/c") = 0`

test "a file goes by its oldest name, through whatever happens to its names" {
  (calls, words) = each(
    (`rename("/data/a", "/data/z") = 0`, "rename /data/a /data/z; stat /data/z"),
    (
      `rename("/data/b", "/data/z") = 0; unlink("/data/a") = 0`,
      "unlink /data/z if used; rename /data/a /data/z; stat /data/z",
    ),
    (`unlink("/data/b") = 0; unlink("/data/a") = 0`, "rename /data/a /data/c; stat /data/c"),
    (
      `rename("/data/b", "/tmp/b") = 0; unlink("/data/a") = 0`,
      "rename /data/a /data/c; stat /data/c",
    ),
    (`rename("/data/a", "/data/b") = 0; rename("/data/c", "/data/a") = 0`, "stat /data/a"),
    (`rename("/data/z", "/data/b") = 0`, "rename /data/z /data/b; stat /data/a"),
    (
      `symlink("z", "/data/l") = 0; rename("/data/l", "/data/a") = 0`,
      "rename /data/a /data/b; stat /data/b",
    ),
    (`rename("/data", "/data") = 0`, "rename /data /data; stat /data/a"),
  )
  expect translated(calls + `; stat("/data/c", 0x10) = 0`, after: make_names) == words
}

test "an open reaches its file though the name is removed meanwhile" {
  (name, words) =
    each(("a", "rename /data/a /data/b; open /data/b r = 3"), ("b", "open /data/a r = 3"))
  calls = [
    "open(\"/data/{name}\", O_RDONLY <unfinished ...>",
    "20 unlink(\"/data/{name}\") = 0",
    "<... open resumed>) = 3</data/{name}>(deleted)",
  ]
  expect translated(calls.join("; "), after: make_names) == words
}

test "a file's name can be taken again before its removal has returned" {
  (name, words) = each(("a", "rename /data/a /data/b; "), ("b", ""))
  calls = [
    "20 unlink(\"/data/{name}\" <unfinished ...>",
    "open(\"/data/{name}\", O_RDWR|O_CREAT|O_EXCL) = 3</data/{name}>",
    "20 <... unlink resumed>) = 0",
  ]
  expect translated(calls.join("; "), after: make_names) == "{words}open /data/{name} rwcx = 3"
}

test "a name can be opened before the call that makes it has returned" {
  (making, words) = each(
    (`mknod("/data/b", S_IFIFO|0666`, ""),
    (`link("/data/a", "/data/b"`, "open /data/a rw = 3; write 3 9"),
  )
  calls = [
    "20 {making} <unfinished ...>",
    `open("/data/b", O_RDWR) = 3</data/b>`,
    "20 <... {making.cut('(').0} resumed>) = 0",
    `write(3</data/b>, 0x10, 9) = 9; unlink("/data/b") = 0`,
  ]
  expect translated(calls.join("; ")) == words
}

test "two workers can link to one input at the same time" {
  calls = [
    `20 link("/data/a", "/data/b" <unfinished ...>; 30 link("/data/a", "/data/c") = 0`,
    `20 <... link resumed>) = 0; unlink("/data/a") = 0; access("/data/b", F_OK) = 0`,
  ]
  expect translated(calls.join("; ")) == "rename /data/a /data/c; stat /data/c"
}
