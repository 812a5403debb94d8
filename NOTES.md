# Notes

## Open questions
- Should a trace with skew but no remainder be cut too? The ticket says that only a trace with a
  remainder is, so for now it isn't. But then skew counts twice each time that a call follows one
  that began after it had ended, and that adds up: two processes whose clocks are 0.05 seconds
  apart, and that hand work to and fro 1,000 times in 100 seconds, replay in 150.

## Rules that must always hold
1. Every replayed call returns what it returned in the original order.
2. A replay leaves the same files, with the same contents, as the original order.
3. Reads of the same file never depend on one another.
4. The limiting chain's durations add up exactly to its stated total, which is the run's time.
5. Calls don't depend on each other just because they share a folder, a file or a handle's number.
6. A device never serves more calls at once than its queue depth, or moves bytes faster than its rate.
7. A trace that's malformed, or that contradicts itself, is refused with its line, and is never timed.
8. A pause is never counted twice: if storage took no time at all, a trace whose times agree with the
   order of its lines would replay in no more than its recorded time, and in exactly that if only
   its `wait` calls took time. With skew, a trace that has a remainder still takes no more.
9. Unless threads are ignored, nothing that follows a `wait` for another process overtakes any of
   that process's calls above the `wait`.
10. Another process's use of a shared descriptor never, by itself, shortens the computing before a
    last close, and the file is still closed only after every use.

## Other rules
- The trace format is our own, with one call on each line and Linux's meaning for each call.
- In a call, a path that ends in a slash can only name a folder, as on Linux.
- In a `rename`, a missing folder or a file on the way to either path comes before the root's EBUSY.
- A thread's order is a wait, but no dependency. So a chain can show one read after another, and
  `deps` never does.
- The pause before a call counts as waiting until the last call that it follows has ended, and as
  computing after that. `append` waits are left out, so that a shared log doesn't hide compute time.
  So are all of a last close's `handle` waits on other processes' calls, even one on an `open`.
- After an `exit`, a call or a `fork` with that process's number begins a new process, but a second
  `exit` doesn't. A `wait` names the latest thread or process to have had its number. With no `exit`
  between them, two uses of a number are the same thread.
- Of calls that ended at the same instant, a thread's `launch` is the last that's listed.
- If a thread's `launch` is a `wait`, the thread also follows what that `wait` waited for.
- A trace's times agree with the order of its lines if no call ended before one above it began.
- A trace that's out of order is refused for that, even if a line above has a wrong result.
- For its remainder, a `wait` waited for all of each named thread's calls above it, every `fork` of
  that thread above it, and whatever that thread's own `wait`s waited for.
- The warning of early `wait`s comes just before the report, so a run that's refused has none.
- The report counts a thread that's only named by a `wait`. For `wait PID`, that's `PID/PID`.
- There's no page cache, so every read and write reaches the device.
- A call that takes a path, even one that fails or an `open` that truncates, costs one request for a
  4 KiB block at the start of the disk. So does an `ftruncate` that succeeds. Other calls only use
  the device to read, write or sync.
- Reading a hole costs nothing. A file that existed before the trace lies in one extent.
- A growing file reserves as much space again as it has, up to 8 MiB.
- A call's transfer is never split, so a very large read or write holds up other calls until it ends.
- Calls that reach the queue or the channel at the same instant go in their original order.
- Failed calls have dependencies too: a name that was missing stays missing until it has been seen.
- A chain names an open file by the path that it was opened with.
- A file holds at most 2^60 bytes, and the disk 2^62. A replay lasts less than 2^63 nanoseconds.
