#!/usr/bin/env python3
"""Checks $PROGRAM against the real kernel, which shares none of its code or beliefs.

It makes random calls on real files and records them as a trace, which the program only accepts if
its file system gives the same results. Then it makes the calls again, in random orders that the
program's graph allows, and expects the same results, the same bytes and the same final files.
"""
import errno
import os
import random
import subprocess
import tempfile
from pathlib import Path

PATHS = ["/a", "/b", "/d", "/d/a", "/d/b", "/b/a"]
MODES = ["r", "rw", "rwc", "rwc", "rwct", "rwca", "rwcx"]
FLAGS = {"c": os.O_CREAT, "t": os.O_TRUNC, "a": os.O_APPEND, "x": os.O_EXCL}


def open_flags(mode):
    access = os.O_RDONLY if "w" not in mode else os.O_RDWR if "r" in mode else os.O_WRONLY
    return access + sum(FLAGS.get(letter, 0) for letter in mode)


def written_bytes(line, count):
    return random.Random(line).randbytes(count)


class RealFiles:
    """Runs calls in a new folder. In the trace, a descriptor is the line that opened it."""

    def __init__(self):
        self.root = tempfile.mkdtemp(dir=".")
        self.descriptors = {}

    def call(self, line, words):
        """Returns the result as a trace gives it, and any bytes or names that were read."""
        try:
            result = self.attempt(line, *words)
        except OSError as error:
            return errno.errorcode[error.errno], None
        return (len(result), result) if isinstance(result, (bytes, list)) else (result or 0, None)

    def attempt(self, line, verb, target, *rest):
        real = self.root + target if isinstance(target, str) else self.descriptors[target]
        if verb == "open":
            self.descriptors[line] = os.open(real, open_flags(rest[0]))
            return line
        if verb == "close":
            return os.close(self.descriptors.pop(target))
        if verb == "pwrite":
            return os.pwrite(real, written_bytes(line, rest[0]), rest[1])
        if verb == "rename":
            # Our root isn't the kernel's, but rename treats a path that ends in a dot as it does /.
            paths = ["/." if path == "/" else path for path in (target, rest[0])]
            return os.rename(*(self.root + path for path in paths))
        if verb == "list":
            return sorted(os.listdir(real))
        if verb in ("stat", "fstat"):
            return 0 if os.path.isdir(real) else os.stat(real).st_size
        return getattr(os, verb)(real, *rest)

    def finish(self):
        """Closes what's still open, and returns the final files."""
        for descriptor in self.descriptors.values():
            os.close(descriptor)
        root = Path(self.root)
        return {p.relative_to(root): p.is_dir() or p.read_bytes() for p in root.rglob("*")}


def random_path(rng):
    return rng.choice(PATHS) + ("/" if rng.random() < 0.15 else "")


def random_call(rng, descriptors):
    if descriptors and rng.random() < 0.6:
        file, count, offset = rng.choice(descriptors), rng.randrange(4000), rng.randrange(12000)
        transfers = [("pread", file, count, offset), ("pwrite", file, count, offset)]
        others = [("fstat", file), ("ftruncate", file, offset), ("close", file)]
        return rng.choice(4 * transfers + others)

    path = random_path(rng)
    renamed = ["/" if rng.random() < 0.1 else end for end in (path, random_path(rng))]
    common = [("open", path, rng.choice(MODES)), ("rename", *renamed)]
    others = [(verb, path) for verb in ["stat", "list", "mkdir", "mkdir", "rmdir", "unlink"]]
    return rng.choice(2 * common + others)


def dependencies(trace):
    printed = subprocess.check_output([os.environ["PROGRAM"], "deps", "-"], input=trace, text=True)
    return [(int(words[0]), int(words[2])) for words in map(str.split, printed.splitlines())]


def random_order(rng, lines, edges):
    times = {line: 2 ** rng.uniform(0, 20) for line in lines}
    for line, before in edges:
        times[line] = max(times[line], times[before] + 2 ** rng.uniform(0, 20))
    return sorted(lines, key=times.get)


def check(seed):
    rng, files = random.Random(seed), RealFiles()
    lines, calls, results, trace = range(1, 121), {}, {}, ""
    for line in lines:
        calls[line] = random_call(rng, list(files.descriptors))
        results[line] = files.call(line, calls[line])
        trace += f"0 0 1 {' '.join(map(str, calls[line]))} = {results[line][0]}\n"

    final_files, edges = files.finish(), dependencies(trace)
    for _ in range(3):
        files, order = RealFiles(), random_order(rng, lines, edges)
        assert order != list(lines), f"seed {seed}: nothing was reordered"
        for line in order:
            assert files.call(line, calls[line]) == results[line], f"line {line} of:\n{trace}"
        assert files.finish() == final_files, f"different final files after:\n{trace}"


if __name__ == "__main__":
    for seed in range(150):
        check(seed)
