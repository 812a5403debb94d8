# Reviews

## 2027-01-09, at 5693ceb

**Tried.** About 45 real strace recordings: git, make, cargo, Go, Java, Node, sqlite, tar, sort,
Python's pools and subprocesses, Perl, racing `mkdir`s, killed processes, odd file names and a
folder of 300,000 files. `--without` on real monitors, on up to 60 processes of each of eight
recordings, and on 3,000 random traces (23,020 runs), with no panic, no differing replay and no
left-out call in a chain. Also bad PIDs, input that's empty, doubled or cut short, and the program's
own output.

### Bugs, worst first

**1. If a signal interrupts a parent's wait for a child, that time counts as computing.** It hides
the gain from faster storage, with no warning. Under strace, any other child's end is such a signal,
so it takes only `for p in children: p.wait()`.

    1 0.0 fork() = 2 <0.0>
    1 0.0 fork() = 3 <0.0>
    2 0.0 open("/d/a", O_RDONLY) = 3</d/a> <0.0>
    3 0.0 open("/d/b", O_RDONLY) = 3</d/b> <0.0>
    1 0.0 wait4(2,  <unfinished ...>
    2 0.0 read(3</d/a>,  <unfinished ...>
    3 0.0 read(3</d/b>, "x", 1) = 1 <99.0>
    3 99.0 +++ exited with 0 +++
    1 99.0 <... wait4 resumed>NULL, 0, NULL) = ? ERESTARTSYS (To be restarted) <99.0>
    1 99.0 wait4(2,  <unfinished ...>
    2 100.0 <... read resumed>"x", 1) = 1 <100.0>
    2 100.0 +++ exited with 0 +++
    1 100.0 <... wait4 resumed>NULL, 0, NULL) = 2 <1.0>

- Input: that log, through `import - --under /d` and `run -`.
- Right: under a millisecond on nvme. Nobody computes, and README.md says that a parent's time in
  `wait4` shrinks with its child's time on the device.
- Got: 99 seconds of compute on all four devices, each at 1.00x.
- For real: Python starts two `dd`s that read 8 GiB and 6 GiB. Waiting for the longer one first gives
  9.1 seconds on nvme, all of it compute. The other order gives 4.0, with 0.2 of compute.
  `multiprocessing.Process.join` and Perl's `waitpid` go wrong in the same way.
- So does a poll, which strace shows going on as `restart_syscall(<... resuming interrupted poll
  ...>`. Python's `communicate()` on one `dd`'s pipes, while another ends, gave 3.1 seconds of
  compute on nvme, of which 2.96 were that poll waiting for the `dd`'s reads.

**2. On an imported log, `--without` deletes time that the pipeline spent blocked on something
else,** if the monitor or a child of it ends meanwhile. A shell loop with `sleep` always does that.

    1 0.0 fork() = 9 <0.0>
    1 0.0 poll([{fd=4<socket:[7]>, events=POLLIN}], 1, -1 <unfinished ...>
    9 1.0 access("/d/out", F_OK) = -1 ENOENT (No such file or directory) <0.0>
    9 1.0 +++ exited with 0 +++
    1 100.0 <... poll resumed>) = 1 ([{fd=4, revents=POLLIN}]) <100.0>
    1 100.0 creat("/d/out", 0666) = 3</d/out> <0.0>

- Input: that log, through `import - --under /d` and `run - --without 9`.
- Right: 100 seconds. The rest are to be "timed as if those processes had never run", and the same
  log with no lines from process 9 gives 100. So does the whole log without the option.
- Got: 0.00002 seconds on nvme, with no warning.
- For real: `curl` waits 5 seconds for a server, beside `while :; do ls; sleep 0.5; done`. Leaving
  that loop out gives 0.32 seconds on nvme. Recorded with no loop, the job gets 5.12. Python's
  `Event().wait(5)` gives 0.62 for 5.70, and hdd to nvme then seems to gain 2.26x for a true 1.14x.
- Each step follows its own rule: a blocked call's `wait` is a guess, and a `wait` for what's left
  out has no remainder. Together they break the option's promise, so the owner may have to change
  one of them.

**3. A true log is refused if it opens a removed file by `/dev/stdin`, `/dev/stdout` or
`/dev/fd/N`.**
- Input: a recording of `bash -c 'x=$(seq 30000); cat /dev/stdin > out <<< "$x"'`, with `TMPDIR`
  under the FOLDER. Or of `exec 3>t; rm t; seq 1000 >&3; cat /dev/fd/3`, or of Python giving a
  `TemporaryFile` as standard input to `cat /dev/stdin`.
- Right: a trace, or at worst those reads counted by the warning, as for other descriptors that
  can't be followed. The log has no contradiction, and the limit on links from before the log says
  that a successful open shows where it led.
- Got: exit 1, and "this call succeeded, but after the lines above it would fail with ENOENT", at
  `openat(AT_FDCWD</d>, "/dev/stdin", O_RDONLY) = 3</d/sh-thd.G2z5Ev>(deleted)`.
- Writing to such a file by `> /dev/stdout` makes a second file in the trace. Reading the first back
  is then refused with "this read got more than its file held".

### Gaps for the owner to decide

These follow the rules as they're written, but could hurt a user.
- **A read of a pipe that didn't block waits for nothing,** so on a slower device a stage can use
  its input before it's made. For `wc -l < big | (sleep 1; read n; sleep 3)`, on a device that takes
  10.5 seconds over `big`, the report says 10.9 seconds, for a true 13.9. README.md's limits don't
  give this.
- **Time that's blocked on a lock counts as computing.** Two `dd`s that only read, and take turns by
  `flock`, keep 1.06 of their 2.41 seconds on a device that takes almost no time.
- **A socket's name gets the log refused.** Python's `multiprocessing.Manager()`, with `TMPDIR` under
  the FOLDER, binds one in a new folder. Its `unlink` "would fail with ENOENT".
- **A left-out change that's undone still orders the rest,** which is NOTES.md's open question. Two
  workers each list a folder, and a monitor makes and removes a name there in between. With the
  monitor left out, I got 20 seconds, and with its lines deleted, 11.
- **`--under /` takes in /dev.** `zcat z.gz > /dev/null` is then charged for writing 100 MB.
