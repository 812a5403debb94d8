#!/usr/bin/env python3
"""Checks the descriptors and positions that $PROGRAM works out, against real processes.

Every replay reuses those, so the program's own check can't see a slip in them. Here real processes
fork, dup, seek, read, write and exit at random, and the kernel says where each transfer began. That
gives each call a plain form, with a pread or pwrite for each transfer and one descriptor for each
open. Then:
- The program has to accept the trace, which has the kernel's results.
- The trace and its plain form have to order the same pairs of calls.
- The plain calls, made in orders that the trace's graph allows, have to read the same bytes and
  leave the same files as the processes did.
"""
import collections
import contextlib
import fcntl
import os
import random
import stat
import sys
import traceback
from multiprocessing.connection import Connection, Pipe
from pathlib import Path

sys.dont_write_bytecode = True
from kernel import RealFiles, dependencies, open_flags, random_order, written_bytes

PROCESSES = [1, 2, 3, 4]
NUMBERS = range(3, 9)
PATHS = ["/a", "/a", "/a", "/b", "/b", "/"]
MODES = ["r", "w", "rw", "rw", "rwc", "rwc", "wct", "rwca", "wca"]
WHENCE = {"set": os.SEEK_SET, "cur": os.SEEK_CUR, "end": os.SEEK_END}
EXISTING_SIZE = 300
HEADER = f"file /a {EXISTING_SIZE}\n"


class PlainFiles(RealFiles):
    """Makes plain calls, in a new folder that has the file in the header."""

    def __init__(self):
        super().__init__()
        Path(self.root, "a").write_bytes(written_bytes(0, EXISTING_SIZE))

    def attempt(self, line, verb, target, *rest):
        if verb == "seek":
            return os.lseek(self.descriptors[target], 0, os.SEEK_SET)
        return super().attempt(line, verb, target, *rest)


def position_of(number):
    """Returns None unless it's an open file. Each file system has its own rules for a folder's."""
    try:
        return os.lseek(number, 0, os.SEEK_CUR) if stat.S_ISREG(os.fstat(number).st_mode) else None
    except OSError:
        return None


class ProcessFiles(RealFiles):
    """Makes one process's calls, with the kernel's own descriptors."""

    def __init__(self, root):
        self.root = root
        self.descriptors = range(100)

    def attempt(self, line, verb, target, *rest):
        if verb == "open":
            return os.open(self.root + target, open_flags(rest[0]))
        if verb == "close":
            return os.close(target)
        if verb == "dup":
            return os.dup2(target, *rest) if rest else os.dup(target)
        if verb == "write":
            return os.write(target, written_bytes(line, rest[0]))
        if verb == "seek":
            return os.lseek(target, rest[0], WHENCE[rest[1]])
        return super().attempt(line, verb, target, *rest)


def serve(process, channels, root):
    """Makes the calls that it's sent, until it's told to exit or the test has ended."""
    files = ProcessFiles(root)
    while True:
        line, (verb, *rest) = channels[process].recv()
        if verb == "fork" and os.fork() == 0:
            process = rest[0]
        elif verb in ("fork", "exit"):
            channels[process].send(((0, None), None))
            if verb == "exit":
                return
        else:
            position = position_of(rest[0]) if isinstance(rest[0], int) else None
            channels[process].send((files.call(line, (verb, *rest)), position))


def reap_children():
    with contextlib.suppress(ChildProcessError):
        while True:
            os.wait()


class Recorder:
    """Runs calls in real processes, and keeps their results and plain forms."""

    def __init__(self):
        self.files = PlainFiles()
        self.channels = {process: Pipe() for process in PROCESSES}
        self.tables = {}  # For each running process, the line that opened each descriptor.
        self.folders = set()  # The lines that opened one.
        self.trace, self.results, self.plain = HEADER, {}, {}

    def launch(self, process):
        """Starts a process that has no descriptors, and no fork in the trace."""
        self.tables[process] = {}
        if os.fork() != 0:
            return
        try:
            channels = {
                name: Connection(fcntl.fcntl(far.fileno(), fcntl.F_DUPFD, 100))
                for name, (_, far) in self.channels.items()
            }
            os.closerange(3, 100)
            serve(process, channels, self.files.root)
        except EOFError:
            pass
        except BaseException:
            traceback.print_exc()
        finally:
            os.closerange(3, 1024)
            reap_children()
            os._exit(0)

    def call(self, process, thread, words):
        line, channel = len(self.results) + 2, self.channels[process][0]
        channel.send((line, words))
        assert channel.poll(60), f"process {process} didn't answer {words}"
        self.results[line], position = channel.recv()
        answer = self.results[line][0]
        shown = words[:2] if words[0] == "dup" else words
        self.trace += f"0 0 {process}/{thread} {' '.join(map(str, shown))} = {answer}\n"

        opened_before = self.opened()
        self.plain[line] = self.plain_form(self.tables[process], words, position)
        if not isinstance(answer, str):
            self.update_tables(line, process, words, answer)
        self.plain[line] += [("close", opener) for opener in sorted(opened_before - self.opened())]

    def opened(self):
        return {opener for table in self.tables.values() for opener in table.values()}

    def plain_form(self, table, words, position):
        verb, *rest = words
        if verb in ("open", "rename", "unlink"):
            return [words]
        if verb in ("fork", "exit") or rest[0] not in table:
            return []
        opener = table[rest[0]]
        if verb in ("read", "write"):
            return [("p" + verb, opener, rest[1], position or 0)]
        if verb == "seek" and rest[2] == "end":
            return [("fstat", opener)]
        if verb in ("seek", "dup", "close"):
            return [("seek", opener, 0, "set")]  # It only needs the file to be open.
        return [(verb, opener, *rest[1:])]

    def update_tables(self, line, process, words, answer):
        table = self.tables[process]
        if words[0] == "open":
            table[answer] = line
            if words[1] == "/":
                self.folders.add(line)
        elif words[0] == "dup":
            table[answer] = table[words[1]]
        elif words[0] == "close":
            del table[words[1]]
        elif words[0] == "fork":
            self.tables[words[1]] = dict(table)
        elif words[0] == "exit":
            del self.tables[process]


def random_call(rng, recorder, table):
    number = rng.choice(list(table) if table and rng.random() < 0.95 else NUMBERS)
    count, offset = rng.choice([0, *range(1, 100, 11)]), rng.randrange(500)
    if len(table) < 2 and rng.random() < 0.7:
        return ("open", rng.choice(PATHS), rng.choice(MODES))

    calls = 6 * [("read", number, count), ("write", number, count)]
    calls += [("pread", number, count, offset), ("pwrite", number, count, offset)]
    calls += [("ftruncate", number, offset), ("fstat", number)]
    calls += [("dup", number), ("dup", number, rng.choice(NUMBERS)), ("close", number)]
    calls += [("close", number), ("open", rng.choice(PATHS), rng.choice(MODES)), ("exit",)]
    calls += [rng.choice([("rename", "/a", "/b"), ("rename", "/b", "/a"), ("unlink", "/b")])]
    calls += [("fork", other) for other in PROCESSES if other not in recorder.tables]
    if table.get(number) not in recorder.folders:
        calls += 2 * [("seek", number, 0, "cur")]
        calls += [("seek", number, offset - 200, whence) for whence in WHENCE]
    return rng.choice(calls)


def record(rng):
    recorder = Recorder()
    for _ in range(150):
        may_launch = not recorder.tables or rng.random() < 0.02
        process = rng.choice(PROCESSES if may_launch else list(recorder.tables))
        if process not in recorder.tables:
            recorder.launch(process)
        words = random_call(rng, recorder, recorder.tables[process])
        recorder.call(process, rng.choice([process, 10 + process]), words)

    for process in list(recorder.tables):
        recorder.call(process, process, ("exit",))
    reap_children()
    return recorder


def run_plain(recorder, order):
    """Returns the results of each line's plain calls, and the final files."""
    files = PlainFiles()
    results = {line: [files.call(line, words) for words in recorder.plain[line]] for line in order}
    return results, files.finish()


def plain_dependencies(recorder, results):
    """Returns the plain trace's edges, by the lines of the real one."""
    trace, source = HEADER, [None, None]
    for line, calls in recorder.plain.items():
        for words, (answer, _) in zip(calls, results[line]):
            trace += f"0 0 1 {' '.join(map(str, words))} = {answer}\n"
            source.append(line)
    return [(source[call], source[before]) for call, before in dependencies(trace)]


def ancestors(edges):
    """Returns the lines that each one has to follow, however indirectly."""
    found = collections.defaultdict(set)
    for line, before in sorted(edges):
        if before != line:
            found[line] |= {before, *found.get(before, ())}
    return found


def check(seed, successes):
    rng = random.Random(seed)
    recorder = record(rng)
    lines, trace, edges = list(recorder.results), recorder.trace, dependencies(recorder.trace)

    in_order = results, final_files = run_plain(recorder, lines)
    assert final_files == recorder.files.finish(), f"the plain calls left other files:\n{trace}"
    for line, calls in recorder.plain.items():
        if calls and calls[0][0] in ("pread", "pwrite"):
            assert results[line][0] == recorder.results[line], f"plain line {line} of:\n{trace}"

    found, expected = ancestors(edges), ancestors(plain_dependencies(recorder, results))
    for line in lines:
        assert found[line] == expected[line], f"line {line} follows other lines in:\n{trace}"

    for _ in range(3):
        order = random_order(rng, lines, edges)
        assert order != lines, f"seed {seed}: nothing was reordered"
        assert run_plain(recorder, order) == in_order, f"{order} differs for:\n{trace}"

    calls = map(str.split, trace.splitlines()[1:])
    successes.update(words[3] for words in calls if words[-1].isdigit())


successes = collections.Counter()
for seed in range(200):
    check(seed, successes)
for verb in ["read", "write", "seek", "dup", "fork", "close", "exit"]:
    assert successes[verb] >= 200, f"only {successes[verb]} calls of {verb} succeeded"
