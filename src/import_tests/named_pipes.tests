// Named pipes that a log makes.
import server/scenarios { CommandResult }
import ../sample_logs { random_log }
import ./helpers { imported, log_of, open_a, padding_for, translated, why_lost }

with scenarios

test "a named pipe isn't a file, and its blocked calls become waits" {
  log = """
    10    1.000000 mknodat(AT_FDCWD</data>, "p", S_IFIFO|0666) = 0 <0.001000>
    10    1.100000 clone(child_stack=NULL, flags=SIGCHLD) = 20 <0.000100>
    10    1.200000 openat(AT_FDCWD</data>, "p", O_RDONLY <unfinished ...>
    20    1.300000 openat(AT_FDCWD</data>, "in.gz", O_RDONLY) = 3</data/in.gz> <0.001000>
    20    2.000000 openat(AT_FDCWD</data>, "p", O_WRONLY|O_CREAT|O_TRUNC, 0666) = 4</data/p> <0.000010>
    10    2.000100 <... openat resumed>)     = 3</data/p> <0.800100>
    10    2.100000 newfstatat(3</data/p>, "", \{st_mode=S_IFIFO|0644, st_size=0, ...}, AT_EMPTY_PATH) = 0 <0.000010>
    10    2.200000 read(3</data/p>,  <unfinished ...>
    20    2.300000 read(3</data/in.gz>, "\\37\\213"..., 4096) = 4096 <5.000000>
    20    7.400000 write(4</data/p>, "@r1"..., 16384) = 16384 <0.000010>
    10    7.400100 <... read resumed>"@r1"..., 65536) = 16384 <5.200100>
    20    7.500000 +++ exited with 0 +++
    10    7.600000 close(3</data/p>)         = 0 <0.000010>
    10    7.700000 unlinkat(AT_FDCWD</data>, "p", 0) = 0 <0.001000>
    10    7.800000 +++ exited with 0 +++
    """
  stdout = """
    file /data/in.gz 4096
    1.100000 0.000100 10 fork 20
    1.300000 0.001000 20 open /data/in.gz r = 3
    1.200000 0.800100 10 wait 20
    2.300000 5.000000 20 read 3 4096
    2.200000 5.200100 10 wait 20
    7.500000 0.000000 20 exit
    7.800000 0.000000 10 exit

    """
  expect imported(log) == CommandResult { stdout }
}

test "a named pipe is a pipe outside every FOLDER, and once it's removed" {
  log = """
    10    1.000000 mknodat(AT_FDCWD</data>, "/tmp/turn", S_IFIFO|0666) = 0 <0.001000>
    10    1.100000 openat(AT_FDCWD</data>, "/tmp/turn", O_RDWR) = 3</tmp/turn> <0.000010>
    10    1.200000 mknod("p", S_IFIFO|0600)  = 0 <0.001000>
    10    1.300000 openat(AT_FDCWD</data>, "p", O_RDWR) = 4</data/p> <0.000010>
    10    1.400000 unlink("p")               = 0 <0.001000>
    10    1.500000 openat(AT_FDCWD</data>, "p", O_WRONLY|O_CREAT|O_EXCL, 0666) = 5</data/p> <0.001000>
    10    2.000000 clone(child_stack=NULL, flags=SIGCHLD) = 20 <0.000100>
    10    2.100000 read(3</tmp/turn>,  <unfinished ...>
    20    2.200000 write(5</data/p>, "BAM"..., 900) = 900 <3.000000>
    20    5.300000 write(3</tmp/turn>, "\\n", 1) = 1 <0.000010>
    10    5.300100 <... read resumed>"\\n", 1) = 1 <3.200100>
    10    5.400000 read(4</data/p>(deleted),  <unfinished ...>
    20    5.500000 fsync(5</data/p>)         = 0 <1.000000>
    20    6.600000 write(4</data/p>(deleted), "\\n", 1) = 1 <0.000010>
    10    6.600100 <... read resumed>"\\n", 1) = 1 <1.200100>
    """
  stdout = """
    folder /data
    1.500000 0.001000 10 open /data/p wcx = 5
    2.000000 0.000100 10 fork 20
    2.200000 3.000000 20 write 5 900
    2.100000 3.200100 10 wait 20
    5.500000 1.000000 20 fsync 5
    5.400000 1.200100 10 wait 20

    """
  expect imported(log) == CommandResult { stdout }
}

test "a busy log has the same trace whether or not its pipe has a name" (seed: Int, length: u8) {
  set_time_limit(120s)
  (before, shown) = each(
    (`mknod("/data/p", S_IFIFO|0666) = 0; sync() = 0`, "</data/p>"),
    (`mknod("/tmp/d/p", S_IFIFO|0666) = 0; rename("/tmp/d", "/tmp/e") = 0`, "</tmp/e/p>"),
    (`mknod("/data/p", S_IFIFO|0666) = 0; unlink("/data/p") = 0`, "</data/p>(deleted)"),
  )
  log = random_log(seed, length).text
  expect imported(log_of(before) + log.replace("<pipe:[70]>", shown))
    == imported(padding_for(before) + log)
}

test "only a named pipe that the log shows being made is one" {
  made = each(
    `mknod("/data/p", S_IFIFO|0666) = -1 EEXIST (File exists)`,
    `mknodat(3</data>, "p", S_IFREG|0666) = 0`,
    `mknod("p", S_IFIFO|0666) = 0`,
  )
  expect translated(made + `; unlink("/data/p") = 0`) == "unlink /data/p"
}

const make_pipe = `mknod("/data/p", S_IFIFO|0666) = 0`
const nothing_under = "retrace: the log has nothing under any FOLDER\n"

test "a log with only a named pipe under a FOLDER has nothing there" {
  log = log_of(make_pipe + `; rename("/data/p", "/data/q") = 0`)
  expect imported(log).stderr == nothing_under
}

test "a call on a named pipe is ignored, even if it fails or crosses the edge" {
  calls = each(
    `mkdir("/data/p", 0777) = -1 EEXIST (File exists)`,
    `open("/data/p", O_RDWR|O_CREAT|O_EXCL) = -1 EEXIST (File exists)`,
    "open(0x10, O_RDONLY) = -1 EFAULT (Bad address)",
    `rename("/data/p", "/data/d/p") = -1 ENOENT (No such file)`,
    `rename("/data/p", "/tmp/p") = 0; access("/tmp/p", F_OK) = 0`,
    `renameat2(4</>, "tmp/a", 4</>, "tmp/b", RENAME_EXCHANGE) = 0; access("/data/p", F_OK) = 0`,
  )
  expect translated(calls, after: make_pipe) == ""
}

test "an exchange with a named pipe is a rename of the other name" {
  (first, second) = each(("a", "p"), ("p", "a"))
  exchange = "renameat2(4</data>, \"{first}\", 4</data>, \"{second}\", RENAME_EXCHANGE) = 0"
  expect translated(exchange + `; unlink("/data/a") = 0; unlink("/data/p") = 0`, after: make_pipe)
    == "rename /data/a /data/p; unlink /data/p"
}

test "a blocked open still reaches its pipe, whatever happens to the name" {
  (change, shown, words) = each(
    (`20 unlink("/data/p") = 0`, "3</data/p>(deleted)", "wait 30"),
    (`20 rename("/data/p", "/data/q") = 0`, "3</data/q>", "unlink /data/q if used; wait 30"),
    (`20 rename("/data/p", "/data/q" <unfinished ...>`, "3</data/q>", "wait 30"),
    (
      `20 unlink("/data/p") = 0; 20 mknod("/data/p", S_IFIFO) = 0`,
      "3</data/p>(deleted)",
      "wait 30",
    ),
  )
  calls = [
    `open("/data/p", O_RDONLY <unfinished ...>`,
    `30 open("/data/p", O_WRONLY) = 3</data/p>`,
    change,
    "<... open resumed>) = {shown}",
    "fstat({shown}, 0x10) = 0",
  ]
  expect translated(calls.join("; "), after: make_pipe) == words
}

test "an open that loses a race with the pipe's removal makes a file" {
  calls = [
    `creat("/data/p", 0666 <unfinished ...>`,
    `20 unlink("/data/p") = 0`,
    "<... creat resumed>) = 3</data/p>",
  ]
  expect translated(calls.join("; "), after: make_pipe) == "open /data/p wct = 3"
}

test "a blocked call on a named pipe waits as any pipe's does" {
  (blocked, result, words) = each(
    (`open("/data/p", O_WRONLY`, "? ERESTARTSYS (To be restarted)", "wait 20"),
    (`poll([{fd=5</data/p>, events=POLLIN}], 1, -1`, "1", "wait 20"),
    ("splice(5</data/p>, NULL, 3</data/a>, NULL, 9, 0", "9", "wait 20; write 3 9"),
    ("sendfile(5</data/p>, 3</data/a>, NULL, 9", "9", "read 3 9; wait 20"),
    (`lstat("/data/p", 0x10`, "0", ""),
  )
  calls = [
    `mknod("/data/p", S_IFIFO|0666) = 0`,
    "{blocked} <unfinished ...>",
    `20 open("/data/p", O_RDWR <unfinished ...>`,
    "<... {blocked.cut('(').0} resumed>) = {result}",
  ]
  expect translated(calls.join("; "), after: open_a) == words
}

test "two removed pipes that had one name are told apart" {
  calls = [
    `open("/data/p", O_RDWR) = 3</data/p>; unlink("/data/p") = 0`,
    `20 mknod("/data/p", S_IFIFO) = 0; 30 open("/data/p", O_RDWR) = 3</data/p>`,
    `20 open("/data/p", O_RDWR) = 3</data/p>; 20 unlink("/data/p") = 0; fork() = 40`,
    "20 read(3</data/p>(deleted), 0x10, 9 <unfinished ...>",
    "30 write(3</data/p>(deleted), 0x10, 9) = 9; 40 write(3</data/p>(deleted), 0x10, 9) = 9",
    "20 <... read resumed>) = 9",
  ]
  expect translated(calls.join("; "), after: make_pipe) == "fork 40; wait 30"
}

test "a number is a named pipe's until it's closed" {
  (calls, is_lost) = each(
    ("getpid() = 10", false),
    ("fcntl(3</data/p>, F_SETFD, 0) = 0; execve(0x10) = 0", false),
    ("execve(0x10) = 0", true),
    ("close(3</data/p>) = 0", true),
  )
  opening = `mknod("/data/p", S_IFIFO) = 0; open("/data/p", O_RDWR|O_CLOEXEC) = 3</data/p>`
  all_calls = "{opening}; {calls}; write(3</data/q>, 0x10, 9) = 9"
  log = log_of(all_calls)
  lost = "1 map, read or write is left out, the first on line {log.lines().size}"
  expect translated(all_calls) == ""
  expect imported(log).stderr
    == if is_lost { "retrace: warning: {lost}. {why_lost}\n" } else { nothing_under }
}
