# Notes

## Open questions
None.

## Rules that must always hold
1. Every replayed call returns what it returned in the original order, and a replay leaves the same
   files, with the same contents.
2. Reads of the same file never depend on one another. Nor do any calls just because they share a
   folder, a file or a handle's number.
3. The limiting chain's durations add up exactly to its stated total, which is the run's time.
4. A device never serves more calls at once than its queue depth, or moves bytes faster than its
   rate.
5. A trace that's malformed, or that contradicts itself, is refused with its line, and is never
   timed.
6. No pause or idle time is counted twice, even with skew: if storage took no time at all, any trace
   would replay in no more than its recorded time. It would take exactly that if no call ended
   before one above it began, only its `wait` calls took time, and no process is left out.
7. Unless threads are ignored or that process is left out, nothing that follows a `wait` for another
   process overtakes any of that process's calls above the `wait`.
8. Another process's use of a shared descriptor, even its `open`, never by itself shortens the
   computing before a last close, and the file is still closed only after every use.
9. A call that `--without` leaves out never uses a device, and is never in a chain.
10. `run` accepts whatever `import` prints, with no warning.
11. Bytes that pass through a named pipe that the log shows being made never reach a device. Every
    other successful read or write that the log shows under a FOLDER is in the imported trace
    exactly once, or is counted by the warning. That includes each that `io_submit` accepted.
12. A true log is never refused on account of such a pipe, or of a link that it shows being made,
    within the limits that README.md gives.
13. No read gets a hole where its starting file could have held data.

## Other rules

### Traces and reports
- Each call means what it does on Linux. So a path that ends in a slash can only name a folder, and
  in a `rename`, a missing folder or a file on the way to either path comes before the root's EBUSY.
- A file holds at most 2^60 bytes, and the disk 2^62. A replay lasts less than 2^63 nanoseconds.
- A trace that's out of order is refused for that, even if a line above has a wrong result. A run
  that's refused has no warning of early `wait`s.
- After an `exit`, a call or a `fork` with that process's number begins a new process, but a second
  `exit` doesn't. With no `exit` between them, two uses of a number are the same thread.
- A `wait` names the latest thread to have had its number. The report counts a thread that's only
  named by a `wait`, which for `wait PID` is `PID/PID`.
- A chain names an open file by the path that it was opened with.

### What a call waits for
- Failed calls have dependencies too: a name that was missing stays missing until it has been seen.
- Of calls that ended at the same instant, a thread's `launch` is the last that's listed. If that's
  a `wait`, the thread also follows what the `wait` waited for.
- For its remainder, a `wait` also waited for every `fork` of each named thread above it, and for
  whatever that thread's own `wait`s waited for.

### Devices
- A call that takes a path, even one that fails or an `open` that truncates, costs one request for a
  4 KiB block at the start of the disk. So does an `ftruncate` that succeeds. Other calls only use
  the device to read, write or sync.
- A file that existed before the trace lies in one extent, and one that grows reserves as much space
  again as it has, up to 8 MiB. Reading a hole costs nothing.
- Calls that reach the queue or the channel at the same instant go in their original order. A
  transfer is never split, so a very large read or write holds up other calls until it ends.

### `--without`
- It goes by processes as the trace has them. So one that a left-out process forks is left out
  whole, even its calls above that `fork`.
- The whole trace has to agree with itself, and that's checked before the PIDs are looked for.
- The replay begins at the first remaining call. A left-out process's own `wait`s are never warned
  of, and it holds no descriptor, so the last close is the last among the remaining processes.
- A left-out change is made just before the first remaining call that needs it, or else once the
  timing is over. An `fsync` or a close needs none. A file that a left-out process makes, truncates
  or writes keeps its blocks if it's unlinked.

### Importing calls
- A refusal or a warning gives a split call's line as the one where it's listed, and says where it
  began if that's another.
- A call with no duration in the log, such as one that never returned, is ignored. If it made a
  thread, that counts as a process with no `fork`.
- The first working folder that a log shows, before any `chdir`, is where it began. While a working
  folder is unknown, a relative `stat` or failed call is ignored, a link or a pipe that's made there
  isn't followed, and a change is refused.
- An open with `O_TMPFILE` creates the path that's shown, and then unlinks it in no time.
- A `close` that fails, other than with EBADF, is a `close`, since Linux still frees the descriptor.
- If an open returns a number that's still open, a `close` comes first where the log leaves room for
  one: the number was inherited in a split `fork`, or a `close` or `clone` above never returned.
- A rename of a folder above a FOLDER crosses the edge, and a failed rename across the edge is
  ignored. Exchanging two files or folders under a FOLDER is refused. Exchanging one with a symbolic
  link, a named pipe or a file's later name is a `rename` of it, and exchanging two of those is
  ignored.

### Importing waits
- For a blocked call, a thread ends at its `exit` or `exit_group` call as well as at its `+++` line,
  since the kernel wakes a joining thread in between. `epoll_wait` is a poll.
- Any call that shows a pipe among its arguments is a call on it, such as a `close`. Of the calls
  that take a named pipe's path, only an open is.
- A `restart_syscall` resumes its thread's last interrupted call. If the log has none, it's a call
  of the kind that strace names, on no pipe or futex.
- A `wait` is first given its idle time, but never so much that it starts before its thread's
  previous call ended. A call that's ignored or dropped is no previous call. Then, if `run` would
  warn of the `wait`, it ends when the call below it did.

### Importing links and named pipes
- A split call's path means what it did when the call began. A link or a pipe is made where its call
  returned, or where another thread opened it, if that's earlier. If its name is made again before
  its removal returns, the removal came first.
- A hard link to a named pipe is that pipe. One to a symbolic link is a link with the same target.
- A descriptor whose open isn't in the log is a named pipe's if one has the path that's shown. If
  that's shown as deleted, it's the last pipe that was removed there, unless a file came after it.
- The trace has used a file if a call above made, opened, renamed or found it. A file's oldest name
  is passed on by a `rename` even if it hasn't been used.
- A rename between two names of one file is ignored, since Linux does nothing. A later name that's
  renamed across the edge is no longer one of the file's.
- If a `rename` that replaces an oldest name takes over 0.1 seconds, the `rename` to the next is
  listed where the call began. If it would still be out of order, it's made just late enough.

### Starting files
- Something that existed is a file, unless the log shows that it's a folder. Starting files are
  sorted by the bytes of their paths as printed.
- If only `stat`s, `list`s and failed calls disagree on whether a path existed, the earlier is kept.
  A `stat` is contradicted if it shows a file where there's a folder, or the reverse.
- A read of bytes that its file can't have had is a contradiction, unless calls on that file overlap
  a change to it. A short read, or the size in a `stat`, says nothing about a starting size.
- A failed call that's kept shows that a file was missing if the file would have changed its result.
  So does removing or renaming a link or a named pipe that had its name. Other calls that a trace
  doesn't have, such as `truncate`, show nothing about holes.
- Appends land after the starting file's bytes, so they can fill a hole too. A read that goes on
  from where an append ended gets none of the starting file, which is never so large as to push that
  read off the file's end.

### The warnings of `import`
- The warning of lost calls also counts a read or a write whose descriptor another thread closed
  meanwhile. A log whose only calls under a FOLDER are counted by it isn't refused, but one with
  only links and named pipes there is refused as having nothing there.
- The warning of copies that are kept on one side comes second, and counts one that moved no bytes
  too. A copy whose other side can't be followed is counted by both.
