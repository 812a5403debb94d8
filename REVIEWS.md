# Reviews

Since these were written, the first review's bug 1 and the second's bugs 1, 2 and 6 have been fixed,
and the second's bug 3 gets a warning. README.md gives the limits that remain.

## 2027-01-09, at 5693ceb

**Tried.** About 45 real strace recordings: git, make, cargo, Go, Java, Node, sqlite, tar, sort,
Python's pools and subprocesses, Perl, racing `mkdir`s, killed processes, odd file names and a
folder of 300,000 files. `--without` on real monitors, on up to 60 processes of each of eight
recordings, and on 3,000 random traces (23,020 runs), with no panic, no differing replay and no
left-out call in a chain. Also bad PIDs, input that's empty, doubled or cut short, and the program's
own output.

### Bugs, worst first

**1. If a signal interrupts a parent's wait for a child, that time counts as computing.** It hides
the gain from faster storage, with no warning. Under strace, any other child's end is such a signal,
so it takes only `for p in children: p.wait()`.

    1 0.0 fork() = 2 <0.0>
    1 0.0 fork() = 3 <0.0>
    2 0.0 open("/d/a", O_RDONLY) = 3</d/a> <0.0>
    3 0.0 open("/d/b", O_RDONLY) = 3</d/b> <0.0>
    1 0.0 wait4(2,  <unfinished ...>
    2 0.0 read(3</d/a>,  <unfinished ...>
    3 0.0 read(3</d/b>, "x", 1) = 1 <99.0>
    3 99.0 +++ exited with 0 +++
    1 99.0 <... wait4 resumed>NULL, 0, NULL) = ? ERESTARTSYS (To be restarted) <99.0>
    1 99.0 wait4(2,  <unfinished ...>
    2 100.0 <... read resumed>"x", 1) = 1 <100.0>
    2 100.0 +++ exited with 0 +++
    1 100.0 <... wait4 resumed>NULL, 0, NULL) = 2 <1.0>

- Input: that log, through `import - --under /d` and `run -`.
- Right: under a millisecond on nvme. Nobody computes, and README.md says that a parent's time in
  `wait4` shrinks with its child's time on the device.
- Got: 99 seconds of compute on all four devices, each at 1.00x.
- For real: Python starts two `dd`s that read 8 GiB and 6 GiB. Waiting for the longer one first gives
  9.1 seconds on nvme, all of it compute. The other order gives 4.0, with 0.2 of compute.
  `multiprocessing.Process.join` and Perl's `waitpid` go wrong in the same way.
- So does a poll, which strace shows going on as `restart_syscall(<... resuming interrupted poll
  ...>`. Python's `communicate()` on one `dd`'s pipes, while another ends, gave 3.1 seconds of
  compute on nvme, of which 2.96 were that poll waiting for the `dd`'s reads.

**2. On an imported log, `--without` deletes time that the pipeline spent blocked on something
else,** if the monitor or a child of it ends meanwhile. A shell loop with `sleep` always does that.

    1 0.0 fork() = 9 <0.0>
    1 0.0 poll([{fd=4<socket:[7]>, events=POLLIN}], 1, -1 <unfinished ...>
    9 1.0 access("/d/out", F_OK) = -1 ENOENT (No such file or directory) <0.0>
    9 1.0 +++ exited with 0 +++
    1 100.0 <... poll resumed>) = 1 ([{fd=4, revents=POLLIN}]) <100.0>
    1 100.0 creat("/d/out", 0666) = 3</d/out> <0.0>

- Input: that log, through `import - --under /d` and `run - --without 9`.
- Right: 100 seconds. The rest are to be "timed as if those processes had never run", and the same
  log with no lines from process 9 gives 100. So does the whole log without the option.
- Got: 0.00002 seconds on nvme, with no warning.
- For real: `curl` waits 5 seconds for a server, beside `while :; do ls; sleep 0.5; done`. Leaving
  that loop out gives 0.32 seconds on nvme. Recorded with no loop, the job gets 5.12. Python's
  `Event().wait(5)` gives 0.62 for 5.70, and hdd to nvme then seems to gain 2.26x for a true 1.14x.
- Each step follows its own rule: a blocked call's `wait` is a guess, and a `wait` for what's left
  out has no remainder. Together they break the option's promise, so the owner may have to change
  one of them.

**3. A true log is refused if it opens a removed file by `/dev/stdin`, `/dev/stdout` or
`/dev/fd/N`.**
- Input: a recording of `bash -c 'x=$(seq 30000); cat /dev/stdin > out <<< "$x"'`, with `TMPDIR`
  under the FOLDER. Or of `exec 3>t; rm t; seq 1000 >&3; cat /dev/fd/3`, or of Python giving a
  `TemporaryFile` as standard input to `cat /dev/stdin`.
- Right: a trace, or at worst those reads counted by the warning, as for other descriptors that
  can't be followed. The log has no contradiction, and the limit on links from before the log says
  that a successful open shows where it led.
- Got: exit 1, and "this call succeeded, but after the lines above it would fail with ENOENT", at
  `openat(AT_FDCWD</d>, "/dev/stdin", O_RDONLY) = 3</d/sh-thd.G2z5Ev>(deleted)`.
- Writing to such a file by `> /dev/stdout` makes a second file in the trace. Reading the first back
  is then refused with "this read got more than its file held".

### Gaps for the owner to decide

These follow the rules as they're written, but could hurt a user.
- **A read of a pipe that didn't block waits for nothing,** so on a slower device a stage can use
  its input before it's made. For `wc -l < big | (sleep 1; read n; sleep 3)`, on a device that takes
  10.5 seconds over `big`, the report says 10.9 seconds, for a true 13.9. README.md's limits don't
  give this.
- **Time that's blocked on a lock counts as computing.** Two `dd`s that only read, and take turns by
  `flock`, keep 1.06 of their 2.41 seconds on a device that takes almost no time.
- **A socket's name gets the log refused.** Python's `multiprocessing.Manager()`, with `TMPDIR` under
  the FOLDER, binds one in a new folder. Its `unlink` "would fail with ENOENT".
- **A left-out change that's undone still orders the rest,** which is NOTES.md's open question. Two
  workers each list a folder, and a monitor makes and removes a name there in between. With the
  monitor left out, I got 20 seconds, and with its lines deleted, 11.
- **`--under /` takes in /dev.** `zcat z.gz > /dev/null` is then charged for writing 100 MB.

## 2027-01-09, a second look, at a7dc1c1

The code is the same, so the bugs above are still there. These are new.

**Tried.** About 50 real recordings, mostly in pairs that do the same work in two ways, to see
whether the times are true: files that change before they're read, Java, Go, asyncio, thread pools,
shared logs, copies across the edge, races and links from before the log. Also device settings, and
nine awkward traces of 81,000 to 800,000 calls, each of which took under 5 seconds. I saw no panic
and no differing replay. `zstd -T4`, `xz -T4`, `xargs -P`, `timeout` and both shells' `wait` gave
sensible times.

Each log below goes through `import - --under /d` and `run -`. No wrong time came with a warning.

### Bugs, worst first

**1. Reading an input costs nothing if the log first extends it or shortens it.**

    1 0.0 open("/d/a", O_RDWR) = 3</d/a> <0.0>
    1 0.0 pwrite64(3</d/a>, "x", 1, 1000000000) = 1 <0.0>
    1 0.0 read(3</d/a>, "ACGT"..., 1000000000) = 1000000000 <5.0>

- Right: 5.6 seconds on hdd. The read got a gigabyte of data, which the log shows isn't zeros.
- Got: `file /d/a 0`, and 0.008 seconds.
- For real: sqlite scans a 205 MB database and then creates a table, which gives 11.2 seconds on
  hdd, and nvme at 3.85x. Creating the table first gives 1.9 seconds and 1.14x, from a starting file
  of 4,096 bytes. `dd` of 1 GiB gives 6.17 seconds and 15.61x, but after `truncate -s -28` on that
  file, 0.16 and 1.26x.
- A starting file has the smallest size that explains the reads, and a hole costs nothing. Each is a
  rule, but together they tell a lab that storage doesn't matter.

**2. A thread that wakes on a timer holds every device to the recorded time.** Java has such threads
of its own, and `--without` can't leave out a thread.

    1 0.0 clone(flags=CLONE_THREAD) = 2 <0.0>
    1 0.0 open("/d/a", O_RDONLY) = 3</d/a> <0.0>
    1 0.0 read(3</d/a>,  <unfinished ...>
    2 0.0 futex(0x10, FUTEX_WAIT, 0, {tv_sec=99, tv_nsec=0}) = -1 ETIMEDOUT (Connection timed out) <99.0>
    2 99.0 futex(0x10, FUTEX_WAIT, 0, {tv_sec=99, tv_nsec=0} <unfinished ...>
    1 100.0 <... read resumed>"x", 1) = 1 <100.0>
    1 100.0 futex(0x10, FUTEX_WAKE, 1) = 1 <0.0>
    2 100.0 <... futex resumed>) = 0 <1.0>

- Right: under a millisecond on nvme. Thread 2 only idles until it's told that the work is done.
- Got: 99 seconds, all of it compute.
- For real: a Java program that starts no thread and just reads 24 GiB took 15.96 seconds, 9.45 of
  them in `read`. It gets 15.95 on nvme and on `nvme,rate=40G`, all of it compute, where the second
  should give about 7.2. Python with a thread that loops on `Event.wait(0.1)` does the same.
- README.md says that a sleep counts as computing. But here the user wrote no sleep and ran no
  monitor, and README.md teaches that a chain of compute means that nothing faster is worth buying.

**3. `sendfile` and `copy_file_range` delete the time that their other side took.**

    1 0.0 open("/d/a", O_RDONLY) = 3</d/a> <0.0>
    1 0.0 sendfile(4</other/a>, 3</d/a>, NULL, 1) = 1 <100.0>

- Right: README.md says that time on any other storage counts as computing, and so does time that's
  blocked on a socket. The log can't say how the 100 seconds were split, so at the least a warning.
- Got: 0.00004 seconds on nvme, with no compute.
- For real: Python uploads 100 MB to a receiver that takes 4 seconds over it. With `sendall` that
  gives 4.04 seconds on nvme and 1.14x, and with `socket.sendfile`, 0.04 and 13.73x. `cp` and
  `shutil.copyfile` use these calls too. Copying 1 GiB across the edge took them 1.6 to 2.2 seconds,
  of which at most 0.02 stayed as computing.
- `splice` from a file to a pipe errs the other way, since its time on the device also becomes a
  `wait`'s remainder. With a cold cache, a 1.36 second job gets 1.36 on a device that takes almost no
  time, though it really ran in 0.47 with a warm one.

**4. A shared log still hides a worker's computing, if the worker uses `printf`.** The C library
calls `fstat` just before its first write. This is a trace, for `run -`:

    file /in 1
    file /log 0
    0 0 1 open /log wa = 3
    0 0 2 open /log wa = 3
    0 0 1 open /in r = 4
    0 99 1 read 4 1
    99 0 1 write 3 5
    100 0 2 fstat 3
    100 0 2 write 3 5

- Right: 100 seconds on nvme, as without the `fstat`. Process 2 computes for that long, and
  README.md says that workers that share a log compute side by side.
- Got: 1.0 seconds.
- For real: in `(reader; echo read) >> log & worker >> log; wait`, a C worker computes for 8 seconds
  and prints a line. That gets 6.43 seconds on nvme, and 2.06 on a device that takes almost no time.
  With a log of its own, both give 8.07.
- README.md does say that any other dependency can hide a pause, but its examples are monitors.

**5. A true log is refused if it seeks in a folder on ext4.**

    1 0.0 open("/d/sub", O_RDONLY) = 3</d/sub> <0.0>
    1 0.0 lseek(3</d/sub>, -28, SEEK_END) = 9223372036854775779 <0.0>

- Right: a trace. The log has no contradiction, and the limit of 2^60 bytes is for files.
- Got: exit 1, and "this call succeeded, but after the lines above it would fail with EINVAL".
- For real: `tail -c 28 *` or `tac *` where one name is a folder, and Perl's `seekdir`.

**6. Reads by `io_submit` are neither kept nor counted by the warning.**

    1 0.0 open("/d/a", O_RDONLY|O_DIRECT) = 3</d/a> <0.0>
    1 0.0 io_submit(0x1000, 1, [{aio_lio_opcode=IOCB_CMD_PREAD, aio_fildes=3</d/a>, aio_nbytes=4096, aio_offset=0}]) = 1 <0.0>
    1 0.0 io_getevents(0x1000, 1, 1, [{data=0, obj=0x2000, res=4096, res2=0}], NULL) = 1 <1.0>

- Right: a read or a warning, by NOTES.md's rule 12. Unlike io_uring's work, the log shows this.
- Got: just the `open`, and no warning. A real program that read 1 GiB in this way got 1.26 seconds
  of compute on both hdd and nvme.

### Gaps for the owner to decide

These follow the rules as they're written, but could hurt a user.
- **A thread's computing vanishes if it's joined late.** A worker hashes for about 7 seconds while
  the main thread reads, and is then joined. That gets 0.64 seconds on a device that takes almost no
  time. README.md gives this limit for traces, but a log shows when the thread ended.
- **Some ways of waiting for storage count as computing.** With `asyncio.to_thread`, which waits in
  `epoll_wait`, a job that's 3.1 seconds in `read` gets its recorded 4.92 on that device.
  `subprocess.run` gets 0.50 seconds there, and 6.76 with `timeout=100`, since it then polls.
- **Ordinary races get a true log refused.** One process writes a file and renames it into place,
  and another opens it before the `rename` has returned: "would fail with ENOENT", or "this read got
  more than its file held". A lock that's taken by `mkdir` and freed by `rmdir` gives EEXIST. All
  three busy loops that I recorded were refused, and one such race loses a whole recording.
- **A FOLDER that's a link gives a confident 1.01x,** if the job so much as does `test -f` by that
  path. The `stat`s are kept, so the log isn't refused as having nothing there, but a 1 GiB read is
  dropped.
- **A link from before the log loses dependencies.** In `cp m link/t; mv link/t link/f; cat link/f`,
  the file that `cat` reads becomes a starting file, apart from the one that `cp` wrote.
- **`rate=10Gb` means 10 gigabytes a second,** eight times the network link that's written that way.
