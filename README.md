# retrace

Would faster storage speed up your pipeline? `retrace` estimates that from one recording of it. It
works out which of the recorded file calls had to wait for which, and replays them on simulated
devices, from a hard disk to an NVMe drive. For each device it prints how long the job would take,
and the chain of calls that limits it. The replay is all simulated, so it touches none of your data.

## From a recording to a report

You need Linux and strace. Run these commands from the top of this project. They build the program,
record a small job that compresses a file, turn strace's log into a *trace*, and time that trace.

    stet build -o tmp/retrace
    mkdir -p tmp/demo
    seq 10000000 > tmp/demo/numbers
    strace -f -ttt -T -y -o tmp/demo.log sh -c 'gzip -1 < tmp/demo/numbers > tmp/demo/numbers.gz'
    tmp/retrace import tmp/demo.log --under "$(pwd -P)/tmp/demo" > tmp/demo.trace
    tmp/retrace run tmp/demo.trace

The report begins like this, though your figures will differ:

    Recorded: 2,508 calls by 2 threads, in 1.539701000 seconds.
    Replayed: every result, and the final files, matched the original order.

    device      seconds  speedup      compute        delay     transfer
    hdd     3.567381770    1.00x  1.413128000  1.593400000  0.560853770
    nas     4.008081431    0.89x  1.413128000  2.494000000  0.100953431
    ssd     1.864434862    1.91x  1.413128000  0.249400000  0.201906862
    nvme    1.488246359    2.40x  1.413128000  0.049880000  0.025238359

Each row gives the job's time on one device, and its speedup over the first. The last three columns
split that time into computing, waiting for the device to respond, and moving bytes. On nvme this
job is nearly all compute, so nothing faster is worth buying for it.

To record your own job, give strace exactly those flags, and put the whole job inside the quotes,
with its redirections. Give `--under FOLDER` once for each folder on the storage in question. It has
to be an absolute path with no link in it, since that's what strace shows. Time on any other storage
counts as computing. Read "Limits" below before you spend money on the answer.

## Finding what holds a job up

Below its table, a report has the chain of calls that limits each device. This trace of a small
sequencing pipeline comes with the project, and always gives the same report:

    $ tmp/retrace run examples/pipeline.trace
    Recorded: 32 calls by 4 threads, in 31.000000000 seconds.
    Replayed: every result, and the final files, matched the original order.

    device       seconds  speedup       compute        delay      transfer
    hdd     30.987483118    1.00x  10.300000000  0.131700000  20.555783118
    nas     18.090036864    1.71x  15.270000000  0.020000000   2.800036864
    ssd     20.872573728    1.48x  15.270000000  0.002500000   5.600073728
    nvme    15.970409216    1.94x  15.270000000  0.000400000   0.700009216

    The chain of calls that limits hdd:
         seconds  calls  lines   waited for  call
     0.018122756      1  12      thread      open /ref/genome.idx
    10.008200000      2  14-15   queue       read /ref/genome.idx
     3.401433334      1  18      thread      read /reads/lane1.fq
     8.616245512      2  24-32   thread      open /scratch/1.part
     5.550644445      2  25-38   thread      write /scratch/1.part
     0.106245512      2  26-40   thread      rename /scratch/1.part
     0.180000000      2  27-41   thread      exit
     0.098122756      1  33      thread      open /scratch/lane1.bam
     1.764766667      1  34      thread      read /scratch/lane1.bam
     1.209211112      1  37      thread      read /scratch/lane2.bam
     0.034491024      9  others
    30.987483118     24  total
    ...

A row is a group of like calls, and its time includes the computing before each of them. The ten
longest groups are shown. `lines` are the trace's, and `waited for` is the last thing that held
those calls up, such as their own thread or the device's queue. On hdd, ten seconds go to reading
the index, which the two aligners have to queue for.

You can ask other questions of the same trace:

    tmp/retrace run examples/pipeline.trace -d ssd -d ssd,depth=1
    tmp/retrace run examples/pipeline.trace -d san,delay=300us,rate=2G,depth=64
    tmp/retrace run examples/pipeline.trace --full
    tmp/retrace run examples/pipeline.trace --ignore-threads
    tmp/retrace run examples/pipeline.trace --without 102
    tmp/retrace deps examples/pipeline.trace

- `-d` chooses a device, changes its settings or describes one of your own.
- `--full` lists every call of each chain, with tabs between the columns.
- Normally each thread makes one call at a time, and computes between calls as it did in the trace.
  `--ignore-threads` makes every call as soon as its dependencies allow, which shows what the
  storage alone could do.
- `--without` leaves out a process, such as a monitor that would otherwise hide the gain.
- `deps` prints which calls depend on which, in lines such as `34 after 25 bytes`.

A trace or a log named `-` is standard input. The program exits with 1 for a trace or a log that it
refuses, 2 for a bad option or a failure to read or print, and 3 if a replay differs from the
original order, which would be a bug.

## How far to trust it

Some rules are **proved** for every trace. A chain's durations add up exactly to its total, and a
read never depends on a read. A transfer takes the shortest time that the device's rate allows, and
each descriptor refers to the open file that it would on Linux, after every call that succeeds.

One rule is **checked on every run**: each replayed call has to return what it did in the original
order, and the final files have to match. If they don't, no time is reported. Likewise, `import`
checks that `run` accepts a trace before it prints it.

Most of the rest is **only tested**, on examples, on random traces and against the real kernel. That
includes finding all the dependencies, the device's queue, choosing the calls in a chain, and
translating a log. The last section of the reference has the whole list.

Nothing proves that a trace is true to your pipeline, or a simulated device to a real one. These
limits say where they may not be.

## Limits

**The devices are simple.**
- Their figures are typical ones, and not measurements. There's no page cache, so a trace with many
  small or repeated reads and writes shows more gain from a fast device than a real machine would.
- A rate is always in bytes. `rate=10Gb` means ten gigabytes a second, which is eight times the
  network link that's written that way.

**Waiting can be taken for computing,** and then faster storage seems to gain less than it would.
- A blocked call's `wait` is a guess. The last thread to do something may not be the one that woke
  it. Other blocked time counts as computing. That includes sleeps, locks and sockets, waiting on an
  eventfd, as Python's asyncio does, and polling by sleeps, as `subprocess.run` does if it has a
  timeout.
- A thread that wakes on a timer can hide the gain, if it makes a call or wakes another on each
  tick.
- strace slows every call, and some of that counts as computing. This matters most in a pipeline of
  many small calls.

**Time can be lost,** and then a job seems quicker than it would be.
- A pause counts as waiting until the calls that the next one depends on have ended. So a monitor's
  look at a file can hide its writer's computing, unless you leave the monitor out. An `fstat`
  before a write to a shared log hides it too, and the C library makes one before `printf` first
  writes.
- A pipe's read that didn't block waits for nothing. So on a slower device, a stage can use its
  input before that has been made.
- Idle time is a guess. A deliberate timeout just before a `wait` can count as waiting.
- A thread's computing after its last call only counts while another is waiting for it.
- `--without` drops any blocked or idle time that went into a `wait` for a left-out process. So if
  the job is blocked on a socket while a child of the monitor ends, that time vanishes with the
  monitor.

**A log doesn't show everything.**
- A sparse file can be charged for its holes, since they're taken for the starting file's data.
- A mapped file can't be followed, nor can a descriptor whose open isn't in the log, or a request by
  `io_submit`. One warning on standard error says how many maps, reads and writes that loses under a
  FOLDER, and the first one's line. So put a redirection inside the recorded command, as above. It
  counts the requests that a call accepted and the log shows, and strace shows only the first 32.
- The log can't say how a `sendfile`, `copy_file_range` or `splice` split its time between its two
  sides. If just one is kept, the time is all put down to that one, so a slow target's is lost, and
  faster storage seems to gain more than it would. `cp` and `shutil.copyfile` copy in such ways. A
  `splice` from a file to a pipe can err the other way, since its time may also become a `wait`. A
  separate warning says how many such calls there are, their total seconds and the first one's line.
- Calls that a trace doesn't have are ignored, such as `truncate`, `fallocate` and `F_SETFL`, and a
  log doesn't show io_uring's work at all. If a later call makes no sense without one, the log is
  refused.
- Links and named pipes that were made before the log aren't followed, except that a successful open
  shows where it led. Such a pipe counts as a file under a FOLDER, and time that's blocked on it
  elsewhere counts as computing. Such a link loses dependencies, since a file that's renamed by way
  of it is taken for another, which was there at the start. So make them inside the recorded
  command.
- A hard link across the FOLDERs' edge isn't followed, nor is one that's made through /proc or to a
  file that was opened with `O_TMPFILE`. The new name counts as a file of its own that was there at
  the start, so the log is refused if it's opened or removed in a folder that the log made.
- If a FOLDER is itself a link, its files' reads and writes are ignored. A `stat` by that path is
  still kept, so you may get a report, with no warning, in which storage hardly matters.
- `--under /` takes in /dev, so even a write to /dev/null is charged to the device.

**A true log can be refused.**
- That can happen if the job opens a removed file by way of /dev/fd, /dev/stdin or /dev/stdout, if
  it seeks in a folder, as `tac *` may, or if it removes a socket's name from a folder that it
  made.
- So can a race, as when one process opens a file before the `rename` that puts it there has
  returned. If such a log isn't refused, it can get a starting file that never existed.
- If the clock is set back, or strace itself stalls in a split call, by more than 0.1 seconds, the
  times can be out of order, and the log is then refused. So keep the log on a fast local disk.

## Speed

These times are from a shared machine with four cores, where they vary widely from run to run. `run`
had its four usual devices, and the inputs came from the scripts in test/.

| Job | Seconds | Memory |
|-|-|-|
| `import` of a million lines | 2 to 3 | 0.4 GB |
| `run` of five million calls | 7 to 14 | 3 GB |
| The same with `--ignore-threads` | 9 to 12 | 4.5 GB |
| The same with `--without` | 8 to 19 | 3.5 GB |

A read costs more for each write whose bytes it gets. So a log file that's read again from its start
after each of 10,000 appends takes 3 seconds and 0.8 GB, and twice as many take 17 seconds and 3 GB.
To check its trace, `import` makes every call once, so it too is slow if a long file or a large
folder is read again and again. `deps` prints every pair, which for a file that's synced after each
of 5,000 writes is 12 million lines.

## Working on it

`stet test` runs the tests, and .ci/run has all that a change has to pass. Start at src/main.stet,
which leads to src/workload.stet for `run` and to src/importer.stet for `import`. A rule that a user
can see is tested in src/run_tests/ or src/import_tests/, which have a file for each subject. A
module's own workings are tested in the file beside it, and the scripts in test/ try the built
program. NOTES.md has the rules that must always hold, and the finer ones that aren't given here.

# Reference

## What `import` keeps

**Calls.** It keeps what's done to a FOLDER or anything in it, in each call's usual forms, such as
`openat`, `readv`, `F_DUPFD` and `statx`.
- Paths become absolute. A successful open takes the path that's shown for its descriptor.
- A count is what was moved. A seek is `set`, to its result. `access` is a `stat`, and a
  `getdents64` that returns entries is a `list`.
- `copy_file_range`, `sendfile` and `splice` are a read and a write. If both are kept, the write
  takes no time, at the read's end.
- A kept descriptor that's closed by `execve`, `close_range` or an ignored `dup2` gets a `close`,
  which takes no time, at that call's end.
- A new thread or process is a `fork`, a process's `+++` line is its `exit`, and reaping a child is
  a `wait`. So is a `waitid` with `WNOWAIT` that reports a child's end, which is how Go waits.
- Only `open`, `dup` and failed calls show results. A failed call is only kept for ENOENT or EEXIST.
- Times are the log's. A split call is listed where it returned, but a `fork` or a `close` is listed
  where it began.

**Waits.** A pipe's read or write, or a futex, poll, select or sigsuspend call, becomes a `wait` if,
between its two lines, another thread ended, or began a call on a pipe or a futex that it names. It
waits for the last such thread. A futex belongs to its process. Since strace's times jitter, a
`wait` is shortened or moved where `run` would warn of it.

A futex, poll or select call that timed out is never a `wait`, whatever other threads did meanwhile.
Its time is *idle*, and so is the time in a `wait4`, `waitpid` or `waitid` that a signal
interrupted. A `wait` starts earlier by all of its thread's idle time since that thread's previous
call in the trace, and ends as before. So a thread that wakes on a timer keeps only what it computed
between its timeouts. Other idle time is computing, as a sleep is.

A `restart_syscall` counts as another call of the kind that it resumes, on the same pipes or futex,
so it can time out or become a `wait`.

**Named pipes and links** are followed if the log shows them being made, by `mknod`, `symlink` or
`link`, and through renames of them or their folders. Those calls themselves are ignored.
- A named pipe is a pipe, wherever it is, and even once it's renamed or removed. No call on it is
  kept as a file's, or counted by the warning. An open is a call on it, and can become a `wait` too.
- A path that passes through a symbolic link is replaced by where it leads, and only then judged to
  be under a FOLDER or not. So is one that ends at a link, if the call follows it, as `access`,
  `chdir` and `stat` do. A call on the link itself, such as `lstat`, `unlink` or `rename`, is
  ignored.
- A file with several names is in the trace under its oldest, which stays the oldest if it's
  renamed. Removing or renaming a later name is ignored. Unlinking the oldest is a `rename` to the
  next oldest. If a kept `rename` replaces the oldest, the `rename` to the next comes first, at that
  call's start, and takes no time.
- A `rename` that's ignored, but replaces a file that the trace has used, is an `unlink` of it.

**Starting files** are whatever the kept calls need, under the name that it had then. Bytes that a
read gets, and that no call above wrote, were in the starting file, even one that's opened with
`O_CREAT`. Its size is the smallest that holds them. They're a hole only where the log shows that
the file was new or missing, or that those bytes were truncated away. A file that's opened with
`O_CREAT` is new if nothing shows otherwise.

**What doesn't fit.** A `stat`, a `list` or a failed call that the other calls contradict, as after
a race, is dropped. These are refused, with the log's line and no output: any other contradiction,
a rename across the FOLDERs' edge, a malformed line, and a log that was made without those flags. So
is a log with nothing under any FOLDER.

## Traces

A trace lists what existed, as `file PATH SIZE` and `folder PATH`, and then one call on each line,
in the order in which they took effect. `#` starts a comment.

    START SECONDS THREAD CALL ARGUMENTS = RESULT

Times are in seconds, with up to nine decimal places. A thread is `PID` or `PID/TID`. Paths are
absolute, with `%20` for a space and `%25` for `%`. The result is a number or an error such as
`ENOENT`. Leave it out to say only that the call succeeded, except for `open` and `dup`. A `fork` or
a `wait` returns 0.

If a call ended more than 0.1 seconds before a call above it began, the trace is out of order, and
both commands refuse it. They give the first such call's line, and that of the call above it that
began latest. Up to 0.1 seconds is clock skew, and is timed.

| Call | |
|-|-|
| `open PATH MODE` | `r`, `w` or `rw`, with `c` to create, `cx` to create only, `t` to truncate, `a` to append |
| `close FD`, `dup FD` | `dup` closes the descriptor that it returns, if that was open, as `dup2` does |
| `read FD COUNT`, `write FD COUNT` | For a short write, give the count that was written |
| `pread FD COUNT OFFSET`, `pwrite FD COUNT OFFSET` | |
| `seek FD DISTANCE FROM` | `FROM` is `set`, `cur` or `end` |
| `stat PATH`, `fstat FD` | Return the size, which is 0 for a folder |
| `ftruncate FD SIZE`, `fsync FD` | |
| `list PATH` | Returns how many names the folder has |
| `mkdir PATH`, `rmdir PATH`, `unlink PATH`, `rename FROM TO` | |
| `fork THREAD` | Starts a thread, or a process that inherits the descriptors |
| `wait THREAD` | Waits for the calls on the lines above, of that thread or of another whole process |
| `exit` | Ends the process, with all its threads, and closes its descriptors. Its numbers can then be reused |

There are no links, permissions or mapped files. Leave out calls on pipes, sockets and terminals.
Where one thread waited for another in a way that no file shows, add a `wait`, or the pause counts
as compute time.

A `wait PID` that's made by another process waits for all of that process's threads, as if it named
each of them. An earlier process with the same number doesn't count. `PID/PID` means `PID`. A `wait`
for any other `PID/TID`, or one that's made within the same process, names just one thread.

A `wait`'s *remainder* is the part of its duration after all that it waited for had ended, the
thread's `fork` included. If it waited for nothing, that's its whole duration. The remainder is
compute time, which is how a worker's computing after its last call gets replayed. This has two
limits:
- A `wait` that's listed too early counts as compute time. It belongs where it returned, below the
  calls that it waited for, however early it started. It doesn't wait for the calls below it, so the
  time that they took is in its remainder, and faster storage won't shorten that. If a thread or
  process that it names has a call below it that ended strictly before it did, `run` prints a
  warning on standard error, with the first such line and how many there are. That's what a trace
  gets if it's sorted by start. The report and the exit status stay the same, and `deps` and
  `--ignore-threads` don't warn.
- A thread's computing after its last call counts only while a `wait` for it is under way. What it
  computed before the `wait` began, or with no `wait` at all, isn't replayed. For a process, an
  `exit` serves as a last call.

## What a call waits for

| Name | It waits for |
|-|-|
| `path` | The call that made or removed a name on its path, or the calls that saw a name that it changes |
| `handle` | Its open. The last close waits for every use |
| `bytes` | The last writers of its byte range. A write also waits for those bytes' readers |
| `size` | The calls that made a size that it sees, or that saw or wrote what it truncates |
| `append` | The calls that decide where the file ends, or that saw it end there |
| `sync` | The earlier changes to the file that it syncs |
| `thread` | Its thread's previous call, `fork` or `wait` |
| `launch` | If its thread has no `fork`, the call above that had ended most recently when the thread began |
| `queue`, `channel` | The device |

Only the first six are dependencies.

A trace doesn't say whether a thread was waiting or computing during a pause. The pause counts as
waiting until all that the next call waits for has ended, and as computing after that. Two kinds of
wait are left out: `append` waits, and the `handle` waits on other processes' calls of a `close`,
`dup` or `exit` that's the last close.

This has a limit: if an unrelated process, such as a monitor, looks at a file just before its
writer's next write, the writer's pause counts as waiting. That doesn't happen if the file was
opened to append, or if the write changes nothing that the monitor saw. Any other dependency can
hide a pause in the same way, as when a monitor lists a folder just before a file is made in it. And
a sleep counts as computing, so with a monitor that polls until the end, no device will beat the
recorded time by much. Leave it out with `--without`, as under "Leaving out a monitor" below.

In a replay, a call goes on computing while its `append` waits are pending, and is made when both
are over. So workers that share a log compute side by side, and their appends keep their order. If
an `append` wait ends later than the computing, the chain shows the call as waiting for `append`,
with no compute time. Otherwise it shows the compute time, after the wait that let it begin. A last
close does the same with its waits on other processes, for which the chain shows `handle`.

A `wait`'s remainder begins once the `wait` has been made and all that it waited for has finished,
and the `wait` finishes when it's over. In a chain, a `wait` with a remainder is one row. If what it
waited for finished after the `wait` was made, the row follows that, waits for `thread`, and holds
only the remainder. Otherwise it holds the compute time before the `wait` as well.

A trace can show a `wait` overlapping calls that have to come before it or after it, such as those
of its own thread. So that no time counts twice, a remainder or a compute time is cut short where it
would end later than it did in the trace, even on storage that takes no time. Every trace is cut in
this way, so skew doesn't count twice either.

## Leaving out a monitor

`--without PID` leaves out every process with that number, with all its threads, and every process
that one of those forks, and so on down. A later process that only reuses a child's number stays in.
It can be repeated, and works with the other options.

- Their calls cost nothing, and the rest are timed as if those processes had never run. So a
  monitor's look holds nobody up, hides nobody's computing, and is no thread's `launch`.
- A remaining thread keeps its `fork` of a left-out process, and its `wait` for one or for one of
  its threads. That `wait` waits for nothing, has no remainder, and is never warned of. The
  computing before and after both still counts.
- Line numbers and the `Recorded:` line are still the whole trace's. Below that comes a line such as
  `Left out: 2,128 calls.`
- It's a bad option if PID isn't a plain process number, if no process with that number makes a
  call, or if no call would be left.

There's one exception, since results and final files still have to match. What a left-out process
*changes* is still changed, at no cost. So a remaining call can read what it wrote, and its lines in
a shared log still take up room there. A call that depends on such a change also stays behind the
calls that the change depended on, even if it has since been undone. That call computes meanwhile,
as it would through an `append` wait. Changes to files and folders that no remaining call uses make
no difference to the times.

## Devices

A device serves up to `depth` calls at once. Each run of consecutive bytes on its disk costs a
`delay`, and a `seek` too unless it follows on from the one before. Delays overlap, but transfers
take turns on one channel, at `rate` bytes a second. An `fsync` costs `sync`.

| | delay | seek | sync | rate | depth |
|-|-|-|-|-|-|
| hdd | 100us | 8ms | 10ms | 180M | 1 |
| nas | 1ms | 0 | 5ms | 1G | 16 |
| ssd | 100us | 0 | 1ms | 500M | 32 |
| nvme | 20us | 0 | 100us | 4G | 256 |

## What's proved, checked and tested

**Proved,** for every run that gets as far as an answer. Each rule goes by the trace as it was
parsed. None shows that a trace is true to the pipeline, such as that a pause was really computing.
- A limiting chain's durations add up exactly to its total, which is the latest finishing time that
  the replay recorded. The printed figures add up too: the summary's rows with `others`, the rows of
  `--full`, and each device's `compute`, `delay` and `transfer`. That the chain has the right calls,
  and that each figure lands in the right line and column, are only tested.
- A read never depends on a read, in the graph or in a line that `deps` prints. One read can still
  come after another, by its thread's order or by way of a call between them, such as a write. The
  proof doesn't cover the order that `--without` keeps around a left-out change.
- `--without` keeps all the calls of the remaining threads, in order, and no others. It changes none
  of them but a `wait` for what's left out. Finding the threads to leave out, and that only the kept
  calls reach a device or a chain, are only tested.
- Descriptors follow Linux's rules, in every call that succeeds. After an `open`, `dup`, `close`,
  `fork` or `exit`, each refers to the right open file, and a file is closed just when its last
  descriptor goes. A `read` or a `write` uses that file, from its position or the given offset,
  unless it appends. Only `read`, `write` and `seek` move a position, and as Linux does. These are
  only tested: which calls fail, how much a read gets, where a file ends, which file the other calls
  use, and which close is the last with `--without`.
- A call's compute time is the part of its pause after all that it waits for had ended in the trace.
  That leaves out `append` waits, a last close's waits on other processes, and the threads that a
  `wait` names. Finding those waits, telling apart threads and processes that have the same number,
  and keeping to the waits in a replay are only tested.
- Only a `wait` has a remainder, which is no longer than the `wait` was. It has none of the time
  until the awaited thread or process had been forked, and had ended its calls above the `wait`.
  That it's no shorter than it should be is only tested. So is working out what a `wait` names, and
  which threads make up a process.
- A transfer takes the shortest time that the device's rate allows for its bytes. How many bytes a
  call asks of the device is only tested.
- For each read or write that `import` finds under a FOLDER, it either adds one call to the trace or
  counts one for the warning. For one on a named pipe, it does neither. These are only tested:
  finding them, telling a pipe from a file, judging whether a path is under a FOLDER, giving the
  call the right descriptor, count and offset, counting `io_submit`'s requests, and printing the
  trace and the warning.
- Giving `wait`s their idle time changes no other call and no `wait`'s end. It only makes a `wait`
  start earlier, and never before its thread's earlier calls had ended. Finding the idle time, and
  giving each `wait` the right amount, are only tested.
- When `import` mends the `wait`s that `run` would warn of, it changes no other call, and makes none
  end later.

Compute times and remainders are proved as they're first worked out. They may then be cut short, so
that no time counts twice, and that step is only tested.

**Checked on every run:** a replay makes each call exactly once, each returns what it did in the
original order, and the final files match. That the graph is enough for this isn't proved, but a
replay that fails the check reports no time. A trace has no data, so every written byte counts as
different, and contents are compared by 64-bit fingerprints. The original order's results are
checked against the trace's. Descriptors and positions are worked out once, in the original order,
so a replay doesn't check them: they rest on the proof above, and on the test with real processes.
With `--without`, a left-out call that changed nothing isn't replayed, unless it opened a file for
one that did.

**Checked on every import:** before anything is printed, `run`'s own code reads the trace, makes its
calls and looks for `wait`s to warn of. If that fails, the log is refused. A trace of petabytes is
replayed on the four devices too.

**Only tested,** mostly on random traces, which include pipelines of many forks, waits and exits:
- Any order that the graph allows gives the same results and files. test/kernel.py tries that on
  real files too.
- The file system answers as Linux does, and never gives a block to two files.
  test/kernel_processes.py compares results, positions and dependencies with those of real processes
  that `fork`, `dup`, `seek`, `read`, `write` and `exit`.
- Calls that only share a folder, a file or a descriptor's number stay independent, and an `fsync`
  waits for every earlier change to its file.
- No call overtakes its thread's earlier calls, its `fork` or what a `wait` waited for, which for
  another process is the calls of all its threads.
- Another process's use of a shared descriptor doesn't, by itself, shorten the computing before a
  last close, and the file is only closed after every use. Like any call, that use can still be what
  the closing thread named in a `wait`, or its `launch`.
- A thread with no `fork` follows the call that had ended most recently, and it makes no difference
  whether a process has a new number or that of one that has exited.
- However reads overlap each other, keeping track of n of them takes about n log n entries.
- If a left-out monitor looks at any file and changes only its own, the chain is exactly that of
  the trace without it. Whichever process is left out, the replay passes its check.
- The warning counts every `wait` that's listed too early, and no other.
- Remainders, and what's cut from them and from compute times, agree with a plain model.
- A pause is never counted twice: with storage that takes no time, a trace whose times agree with
  the order of its lines replays in no more than its recorded time. It takes exactly that long if
  only its `wait` calls took time, and nothing is left out. With skew, it still takes no longer.
- A call that takes a path, and an `ftruncate` that succeeds, each cost one request for one block.
- A device keeps to its depth, its transfers take turns, and its times agree with a clock that ticks
  each nanosecond.
- A trace that's malformed, is out of order or has a wrong result is refused with its line.
- `run` accepts what `import` prints, with no warning, and each successful read or write under a
  FOLDER is in the trace once or is counted. That's tried on random logs, and test/strace.py tries
  it on real recordings, where strace is installed.
- The warning of copies counts each successful one that's kept on just one side, and no other.
- A true log isn't refused for its links or named pipes, each call reaches the file that it really
  did, and no call on a pipe or a symbolic link reaches a device. test/kernel_names.py tries that on
  random calls that the real kernel answers, one at a time. In random logs of many threads, naming a
  pipe or using a file's other name changes nothing. Calls that overlap a change to a link or to a
  pipe's name are tested on examples.
- A parent's time in `wait4`, `waitpid` or `waitid` shrinks with its child's time on the device,
  even if signals interrupt it. A `wait` gets all of its thread's idle time since its previous call,
  and no other time. A `restart_syscall` gives the same trace as making its call again.
- The starting files explain the calls, and each is needed. In a trace that agrees with itself, no
  call is dropped as contradicted. A starting size is the smallest that leaves its file's reads the
  fewest holes, apart from reads that go on from where an append ended. How calls are translated and
  which thread a blocked call waits for are tested on examples.
