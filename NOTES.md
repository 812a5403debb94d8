# Notes

## Open questions
None.

## Rules that must always hold
1. Every replayed call returns what it returned in the original order.
2. A replay leaves the same files, with the same contents, as the original order.
3. Reads of the same file never depend on one another.
4. The limiting chain's durations add up exactly to its stated total, which is the run's time.
5. Calls don't depend on each other just because they share a folder, a file or a handle's number.
6. A device never serves more calls at once than its queue depth, or moves bytes faster than its rate.
7. A trace that's malformed, or that contradicts itself, is refused with its line, and is never timed.
8. A pause is never counted twice, even with skew: if storage took no time at all, any trace would
   replay in no more than its recorded time. It would take exactly that if its times agree with the
   order of its lines, only its `wait` calls took time, and no process is left out.
9. Unless threads are ignored or that process is left out, nothing that follows a `wait` for another
   process overtakes any of that process's calls above the `wait`.
10. Another process's use of a shared descriptor never, by itself, shortens the computing before a
    last close, and the file is still closed only after every use.
11. `run` accepts whatever `import` prints, with no warning.
12. Bytes that pass through a named pipe that the log shows being made never reach a device. Every
    other successful read or write that the log shows under a FOLDER is in the imported trace
    exactly once, or is counted by the warning. That includes each that `io_submit` accepted.
13. A true log is never refused on account of such a pipe, or of a link that it shows being made,
    within the limits that README.md gives.
14. A call that `--without` leaves out never uses a device, and is never in a chain.
15. Idle time is never counted twice.
16. No read gets a hole where its starting file could have held data.

## Other rules
- The trace format is our own, with one call on each line and Linux's meaning for each call.
- In a call, a path that ends in a slash can only name a folder, as on Linux.
- In a `rename`, a missing folder or a file on the way to either path comes before the root's EBUSY.
- A thread's order is a wait, but no dependency. So a chain can show one read after another, and
  `deps` never does.
- The pause before a call counts as waiting until the last call that it follows has ended, and as
  computing after that. `append` waits are left out, so that a shared log doesn't hide compute time.
  So are all of a last close's `handle` waits on other processes' calls, even one on an `open`.
- After an `exit`, a call or a `fork` with that process's number begins a new process, but a second
  `exit` doesn't. A `wait` names the latest thread or process to have had its number. With no `exit`
  between them, two uses of a number are the same thread.
- Of calls that ended at the same instant, a thread's `launch` is the last that's listed.
- If a thread's `launch` is a `wait`, the thread also follows what that `wait` waited for.
- A trace's times agree with the order of its lines if no call ended before one above it began.
- A trace that's out of order is refused for that, even if a line above has a wrong result.
- For its remainder, a `wait` waited for all of each named thread's calls above it, every `fork` of
  that thread above it, and whatever that thread's own `wait`s waited for.
- The warning of early `wait`s comes just before the report, so a run that's refused has none.
- The report counts a thread that's only named by a `wait`. For `wait PID`, that's `PID/PID`.
- `--without` goes by processes as the trace has them. So one that a left-out process forks is left
  out whole, even its calls above that `fork`, and its number is only free again after an `exit`.
- With `--without`, the whole trace still has to agree with itself, and that's checked before its
  PIDs are looked for. A left-out process's own `wait`s are never warned of.
- With `--without`, the replay begins at the first remaining call. A left-out process holds no
  descriptor, so the last close is the last among the remaining processes.
- A left-out change is made just before the first remaining call that needs it, or else once the
  timing is over. An `fsync` or a close needs none. A file that a left-out process makes, truncates
  or writes keeps its blocks if it's unlinked.
- There's no page cache, so every read and write reaches the device.
- A call that takes a path, even one that fails or an `open` that truncates, costs one request for a
  4 KiB block at the start of the disk. So does an `ftruncate` that succeeds. Other calls only use
  the device to read, write or sync.
- Reading a hole costs nothing. A file that existed before the trace lies in one extent.
- A growing file reserves as much space again as it has, up to 8 MiB.
- A call's transfer is never split, so a very large read or write holds up other calls until it ends.
- Calls that reach the queue or the channel at the same instant go in their original order.
- Failed calls have dependencies too: a name that was missing stays missing until it has been seen.
- A chain names an open file by the path that it was opened with.
- A file holds at most 2^60 bytes, and the disk 2^62. A replay lasts less than 2^63 nanoseconds.
- A refusal or a warning gives a split call's line as the one where it's listed, and says where it
  began if that's another.
- A call with no duration in the log, such as one that never returned, is left out. If it made a
  thread, that counts as a process with no `fork`.
- For a blocked call, a thread ends at its `exit` or `exit_group` call as well as at its `+++` line,
  since the kernel wakes a joining thread in between. `epoll_wait` is a poll. Any call that shows a
  pipe among its arguments is a call on it, such as a `close`.
- A `restart_syscall` resumes its thread's last interrupted call. If the log has none, it's a call
  of the kind that strace names, on no pipe or futex.
- Idle time never starts a `wait` before its thread's previous call ended, though the log's
  durations may add up to more. A call that's left out, even as contradicted, is no previous call.
- An imported `wait` that `run` would warn of ends when the call below it did. That's worked out
  after it has been given its idle time.
- A `close` that fails, other than with EBADF, is a `close`, since Linux still frees the descriptor.
- An open with `O_TMPFILE` creates the path that's shown, and then unlinks it in no time.
- A rename of a folder above a FOLDER crosses the edge. Exchanging two files or folders under one is
  refused too. A failed rename across the edge is left out.
- The first working folder that a log shows, before any `chdir`, is where it began. While a working
  folder is unknown, a relative `stat` or failed call is left out, and a change is refused.
- A read or a write is counted by the warning if another thread closed its descriptor meanwhile.
- The warning of copies that are kept on one side comes after the other, and counts one that moved
  no bytes too. A copy whose other side can't be followed is counted by both.
- If an open returns a number that's still open, a `close` comes first where the log leaves room for
  one: the number was inherited in a split `fork`, or a `close` or `clone` above never returned.
- A log whose only calls under a FOLDER are counted by the warning isn't refused. One with only
  links and named pipes there is refused as having nothing there, as the same job with `|` is.
- If only `stat`s, `list`s and failed calls disagree on whether a path existed, the earlier is kept.
  A `stat` is contradicted if it shows a file where there's a folder, or the reverse.
- A read of bytes that its file can't have had is a contradiction, unless calls on that file overlap
  a change to it. A short read, or the size in a `stat`, says nothing about a starting size.
- A failed call that's kept shows that a file was missing if the file would have changed its result.
  So does removing or renaming a link or a named pipe that had its name. Other calls that a trace
  doesn't have, such as `truncate`, show nothing about holes.
- Appends land after the starting file's bytes, so they can fill a hole too. A read that goes on
  from where an append ended gets none of the starting file, which is never so large as to push that
  read off the file's end.
- Something that existed is a file, unless the log shows that it's a folder. Starting files are
  sorted by the bytes of their paths as printed.
- A hard link to a named pipe is that pipe. One to a symbolic link is a link with the same target.
- A call by name on a named pipe, other than an open, doesn't end another's wait.
- A descriptor whose open isn't in the log is a named pipe's if one has the path that's shown. If
  that's shown as deleted, it's the last pipe that was removed there, unless a file came after it.
- A link or a pipe that's made in an unknown working folder isn't followed.
- A split call's path means what it did when the call began. A link or a pipe is made where its call
  returned, or where another thread opened it, if that's earlier.
- The trace has used a file if a call above made, opened, renamed or found it. A file's oldest name
  is passed on by a `rename` even if it hasn't been used.
- A rename between two names of one file is left out, since Linux does nothing. A later name that's
  renamed across the edge is no longer one of the file's.
- Exchanging a file or a folder with a symbolic link, a named pipe or a later name is a `rename` of
  that file or folder. Exchanging two of those is left out.
- If a `rename` that replaces an oldest name takes over 0.1 seconds, the `rename` to the next is
  listed where the call began. If it would still be out of order, it's made just late enough.
- If a link's or a pipe's name is made again before its removal returns, the removal came first.
