#!/usr/bin/env python3
"""Makes random calls on real names, logs them as strace would, and imports the log with $PROGRAM.

The kernel says what each call reached. A call has to be in the trace, once, if that was a file or a
folder under the FOLDER, and otherwise not at all. The real sizes are then written into the trace as
results, so `run` only accepts it if each call reaches the same file as it really did.
"""
import ctypes
import errno
import os
import random
import stat
import subprocess
import tempfile
from pathlib import Path

PROGRAM = os.environ["PROGRAM"]
START = ["data/", "data/a", "data/d/", "data/d/a", "out/"]
KINDS = {getattr(stat, kind): kind for kind in ["S_IFREG", "S_IFDIR", "S_IFIFO", "S_IFLNK"]}
OPENS = ["O_RDWR", "O_RDWR|O_CREAT", "O_RDWR|O_CREAT|O_EXCL", "O_RDWR|O_NOFOLLOW"]


def shown(fd):
    path = os.readlink(f"/proc/self/fd/{fd}")
    gone = path.endswith(" (deleted)")
    return f"{fd}<{path.removesuffix(' (deleted)')}>{'(deleted)' if gone else ''}"


def exchange_names(first, second):
    at_fdcwd, rename_exchange = -100, 2
    renameat2 = ctypes.CDLL(None, use_errno=True).renameat2
    if renameat2(at_fdcwd, first.encode(), at_fdcwd, second.encode(), rename_exchange) != 0:
        raise OSError(ctypes.get_errno(), os.strerror(ctypes.get_errno()))


def real(path, follows):
    folder, name = os.path.split(path)
    return Path(os.path.realpath(path)) if follows else Path(os.path.realpath(folder), name)


class Recording:
    """Line n of the log begins at n seconds."""

    def __init__(self, root, rng):
        self.root, self.rng = root, rng
        self.log = []
        self.kept = {}  # For each line that has to be in the trace, the result that it has to get.
        self.ignored = set()
        self.descriptors = {}  # Whether each is of a file under the FOLDER.

    def is_under(self, path, follows=True):
        return real(path, follows).is_relative_to(self.root / "data")

    def call(self, text, perform, show=lambda _: 0):
        """Returns whether the call succeeded."""
        try:
            self.value = perform()
            result = show(self.value)
        except OSError as error:
            result = f"-1 {errno.errorcode[error.errno]} ({error.strerror})"
        self.log.append(f"10 {len(self.log) + 1}.000000 {text} = {result} <0.000001>")
        return not str(result).startswith("-1")

    def expect(self, is_kept, result=None):
        if is_kept:
            self.kept[len(self.log)] = result
        else:
            self.ignored.add(len(self.log))

    def path(self):
        names = self.rng.choices("abd", k=self.rng.choice([1, 1, 1, 2, 2, 3]))
        path = "/".join([str(self.root), self.rng.choice(["data"] * 3 + ["out"]), *names])
        if os.path.isdir(path) and self.rng.random() < 0.2:
            path += f"/../{self.rng.choice('abd')}"
        # A link may lead anywhere, and the calls mustn't.
        tops = [self.root / "data", self.root / "out"]
        is_safe = all(set(tops) & set(real(path, follows).parents) for follows in (True, False))
        return path if is_safe else f"{self.root}/data/new{len(self.log)}"

    def step(self, name):
        path = self.path()
        folder, last = os.path.split(path)
        if self.rng.random() < 0.2 and self.call(f'chdir("{folder}")', lambda: os.chdir(folder)):
            path = last
        getattr(self, name)(path)
        os.chdir(self.root)

    def stat(self, path):
        name = self.rng.choice(["stat", "lstat"])
        if self.call(f'{name}("{path}", STATUS)', lambda: getattr(os, name)(path)):
            kind = KINDS[stat.S_IFMT(self.value.st_mode)]
            self.log[-1] = self.log[-1].replace("STATUS", f"{{st_mode={kind}|0644, ...}}")
            is_stored = kind in ("S_IFREG", "S_IFDIR") and self.is_under(path)
            self.expect(is_stored, self.value.st_size if kind == "S_IFREG" else 0)
        elif "ENOENT" in self.log[-1] and is_missing(os.path.realpath(path)):
            # With `missing/../a`, the failure says nothing about a.
            self.expect(self.is_under(path))

    def open(self, path):
        words = self.rng.choice(OPENS) + "|O_APPEND|O_NONBLOCK"
        flags = sum(getattr(os, word) for word in words.split("|"))
        if self.call(f'open("{path}", {words})', lambda: os.open(path, flags), shown):
            self.descriptors[self.value] = os.path.isfile(path) and self.is_under(path)
            self.expect(self.descriptors[self.value])

    def use_descriptor(self, _):
        if not self.descriptors:
            return
        fd, is_stored = self.rng.choice(list(self.descriptors.items()))
        count = self.rng.randrange(1, 99)
        verb = self.rng.choice(["write", "write", "read", "dup", "close"])
        if verb == "write":
            self.call(f"write({shown(fd)}, 0x10, {count})", lambda: os.write(fd, bytes(count)), int)
        elif verb == "read":
            self.call(f"read({shown(fd)}, 0x10, 9)", lambda: len(os.read(fd, 9)), int)
        elif verb == "dup":
            self.call(f"dup({shown(fd)})", lambda: os.dup(fd), shown)
            self.descriptors[self.value] = is_stored
        else:
            self.call(f"close({shown(fd)})", lambda: os.close(fd))
            del self.descriptors[fd]
        self.expect(is_stored, self.value if verb in ("read", "write") else None)

    def mkdir(self, path):
        is_stored = self.is_under(path)
        if self.call(f'mkdir("{path}", 0777)', lambda: os.mkdir(path)):
            self.expect(is_stored)

    def rmdir(self, path):
        is_stored = self.is_under(path)
        if self.call(f'rmdir("{path}")', lambda: os.rmdir(path)):
            self.expect(is_stored)

    def unlink(self, path):
        is_stored = is_on_disk(path) and self.is_under(path)
        has_other_names = is_stored and os.stat(path).st_nlink > 1  # Later calls judge this one.
        if self.call(f'unlink("{path}")', lambda: os.unlink(path)) and not has_other_names:
            self.expect(is_stored)

    def rename(self, path):
        to = self.path()
        if not self.crosses_edge(path, to):
            self.call(f'rename("{path}", "{to}")', lambda: os.rename(path, to))

    def exchange(self, path):
        to = self.path()
        sides = [(path, to), (to, path)]
        if all(map(is_on_disk, [path, to])) or any(self.crosses_edge(*side) for side in sides):
            return  # README.md says that this is refused.
        text = f'renameat2(AT_FDCWD<{os.getcwd()}>, "{path}", AT_FDCWD, "{to}", RENAME_EXCHANGE)'
        self.call(text, lambda: exchange_names(path, to))

    def link(self, path):
        to, follows = self.path(), self.rng.random() < 0.3
        source = os.path.realpath(path) if follows and os.path.exists(path) else path
        flags = "AT_SYMLINK_FOLLOW" if source != path else 0
        if not self.crosses_edge(source, to):
            text = f'linkat(AT_FDCWD<{os.getcwd()}>, "{path}", AT_FDCWD, "{to}", {flags})'
            self.call(text, lambda: os.link(source, to, follow_symlinks=False))
            self.expect(False)

    def crosses_edge(self, path, to):
        """README.md gives a file's or a folder's doing so as a limit."""
        return is_on_disk(path) and self.is_under(path) != self.is_under(to, follows=False)

    def mkfifo(self, path):
        self.call(f'mknod("{path}", S_IFIFO|0666)', lambda: os.mkfifo(path))
        self.expect(False)

    def symlink(self, path):
        target = self.rng.choice([self.path(), "a", "d/", "../b", "../data/d", "../../out/a"])
        self.call(f'symlink("{target}", "{path}")', lambda: os.symlink(target, path))
        self.expect(False)

    def clear(self, folder):
        """Looks at all that's left, and removes it."""
        for entry in sorted(os.scandir(folder), key=lambda entry: entry.name):
            self.stat(entry.path)
            if entry.is_dir(follow_symlinks=False):
                self.clear(entry.path)
            else:
                self.unlink(entry.path)
        self.rmdir(str(folder))


def is_missing(path):
    try:
        os.stat(path)
    except OSError as error:
        return error.errno == errno.ENOENT
    return False


def is_on_disk(path):
    return not os.path.islink(path) and (os.path.isfile(path) or os.path.isdir(path))


STEPS = "stat open use_descriptor rename link".split() * 2
STEPS += "mkdir rmdir unlink mkfifo symlink exchange".split()


def record(root, rng):
    for name in START:
        (root / name).mkdir() if name.endswith("/") else (root / name).touch()
    recording = Recording(root, rng)
    for step in rng.choices(STEPS, k=rng.choice([10, 40, 200])):
        recording.step(step)
    recording.clear(root / "data")
    os.chdir(root.parent)
    for fd in recording.descriptors:
        os.close(fd)
    return recording


def retrace(lines, *arguments):
    text = "".join(f"{line}\n" for line in lines)
    ended = subprocess.run([PROGRAM, *arguments], input=text, capture_output=True, text=True)
    assert (ended.returncode, ended.stderr) == (0, ""), ended.stderr
    return ended.stdout.splitlines()


def check(recording):
    start = [str(recording.root / name) for name in START]
    trace, lines = [], []
    for text in retrace(recording.log, "import", "-", "--under", recording.root / "data"):
        first, second, *_ = text.split()
        if first in ("file", "folder"):
            assert second in start, f"this never existed: {text}"
        else:
            lines.append(int(float(first)))
            assert lines[-1] not in recording.ignored, f"this never reached the disk: {text}"
            if (result := recording.kept.get(lines[-1])) is not None:
                text += f" = {result}"
        trace.append(text)
    for line in recording.kept:
        assert lines.count(line) == 1, f"line {line} is in the trace {lines.count(line)} times"
    retrace(trace, "run", "-", "-d", "ssd")


for seed in range(int(os.environ.get("SEEDS", 600))):
    with tempfile.TemporaryDirectory(dir=".") as folder:
        recording = record(Path(folder).resolve(), random.Random(seed))
    try:
        check(recording)
    except AssertionError as error:
        raise SystemExit("\n".join([*recording.log, f"seed {seed}: {error}"]))
