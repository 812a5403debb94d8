#!/usr/bin/env python3
"""Records real programs with the real strace, and imports each log with $PROGRAM.

`run` has to accept the trace in silence, and the log's reads and writes under the folder have to be
in it or be counted by the warning. They're counted here by patterns that share none of its code.
"""
import os
import re
import shutil
import subprocess
import sys
import tempfile
from pathlib import Path

PROGRAM = os.environ["PROGRAM"]
STRACE = ["strace", "-f", "-ttt", "-T", "-y", "-o"]
TRANSFER = re.compile(r"(p?(read|write)(v|v2|64)?|copy_file_range|sendfile|splice)\(")
INPUT = "".join(f"{number}\n" for number in range(20000))

THREADS = """
import concurrent.futures, os, shutil, subprocess, tempfile
def work(number):
    name = f"lane {number} <\\u00e9>, \\"%\\""
    shutil.copyfile("in", name)
    with open(f"{number}.out", "w") as out:
        subprocess.run(["cat", name], stdout=out, check=True)
    with tempfile.TemporaryFile(dir=".") as scratch:
        os.writev(scratch.fileno(), [b"a", b"b"])
        os.pread(scratch.fileno(), 9, 0)
    os.unlink(name)
list(concurrent.futures.ThreadPoolExecutor(4).map(work, range(12)))
"""

LINKS = """
mkdir work; ln -s ../x work/in; ln -sf ../in work/in; sort work/in > work/out; ln work/out result
ln -f in work/out; cp -al work copy; ln -s copy latest; wc latest/in latest/out > work/count
mv work/count result; rm -r work copy
"""

WAITS_AS_GO_DOES = """
import os, subprocess
child = subprocess.Popen(["cp", "in", "out"])
os.waitid(os.P_PID, child.pid, os.WEXITED | os.WNOWAIT)
child.wait()
"""

# Each has what its trace must show, beyond the starting file.
COMMANDS = [
    (["sh", "-c", "(sleep 1; cat in) | sort -S 64K -T . | tee a > b; mv a c; rm b"], r" \d+ wait "),
    (["sh", "-c", "mkdir -p d/e; cp in d/e; cd d; tar cf ../t .; cd ..; rm -r d"], r" rmdir .*d$"),
    (["sh", "-c", "for i in 1 2 3; do cat in >> log & done; wait; wc log; echo x"], r"/log wca = "),
    ([sys.executable, "-c", THREADS], r" fork \d+/\d+$"),
    (["sh", "-c", "mkfifo fifo; cat in > fifo & wc < fifo; rm fifo"], r"\A(?!(?s:.*)/fifo)"),
    (["sh", "-ec", f"truncate -s +28 in; head -c {len(INPUT)} in | wc"], r" ftruncate "),
    (["sh", "-ec", LINKS], r" rename \S+/work/out \S+/result$"),
    ([sys.executable, "-c", WAITS_AS_GO_DOES], r" (wait \d+)\n\S+ \S+ \d+ \1$"),
]
if shutil.which("git"):
    COMMANDS.append((["sh", "-ec", "git init -q .; wc in"], r" rename \S+/config.lock "))


def whole_calls(log):
    """Yields each call's text, and how long strace took over it beyond its duration."""
    unfinished = {}
    for line in log.splitlines():
        thread, time, text = line.split(None, 2)
        start = time
        if text.endswith(" <unfinished ...>"):
            unfinished[thread] = (time, text.removesuffix(" <unfinished ...>"))
            continue
        if text.startswith("<... "):
            start, first_half = unfinished.pop(thread)
            text = first_half + text.split(" resumed>", 1)[1]
        if duration := re.search(r" <([\d.]+)>$", text):
            yield text, float(time) - float(start) - float(duration[1])


def transfers(log, folder):
    """Returns how many reads and writes succeeded on the folder's files, and their bytes."""
    count = moved = 0
    for text, _ in whole_calls(log):
        result = re.search(r"\) += (\d+) <[\d.]+>$", text)
        if result and TRANSFER.match(text):
            sides = len(re.findall(rf"\d<{re.escape(str(folder))}/(?!fifo>)", text))
            count += sides
            moved += sides * int(result[1])
        elif text.startswith("mmap(") and f"<{folder}/" in text:
            count += 1  # The warning counts these too.
    return count, moved


def record(command):
    # If a busy machine stalls strace, its times are out of order, and the log is rightly refused.
    for _ in range(5):
        folder = Path(tempfile.mkdtemp(dir=".")).resolve()
        (folder / "in").write_text(INPUT)
        log = folder.with_suffix(".log")
        with open(folder / "stdout", "w") as stdout:
            subprocess.run(STRACE + [log] + command, cwd=folder, stdout=stdout, check=True)
        if all(stall < 0.09 for _, stall in whole_calls(log.read_text())):
            return folder, log
    skip("this machine keeps stalling strace")


def check(command, pattern):
    folder, log = record(command)
    imported = subprocess.run(
        [PROGRAM, "import", log, "--under", folder], capture_output=True, text=True
    )
    assert imported.returncode == 0, (command, imported.stderr)
    trace = imported.stdout
    assert f"file {folder}/in {len(INPUT)}\n" in trace and re.search(pattern, trace, re.M), command

    replay = subprocess.run([PROGRAM, "run", "-"], input=trace, capture_output=True, text=True)
    assert (replay.returncode, replay.stderr) == (0, ""), (command, replay.stderr)

    # Only standard output was opened before the log began.
    counts = [int(count) for count in re.findall(r" p?(?:read|write) \d+ (\d+)", trace)]
    warning = re.search(r"warning: (\d+) map", imported.stderr)
    kept = (len(counts), sum(counts))
    lost = (int(warning[1]) if warning else 0, (folder / "stdout").stat().st_size)
    assert (kept[0] + lost[0], kept[1] + lost[1]) == transfers(log.read_text(), folder), command


def skip(reason):
    Path(os.environ["SKIP_FILE"]).write_text(reason)
    sys.exit(0)


if not shutil.which("strace") or subprocess.run(STRACE + [os.devnull, "true"]).returncode != 0:
    skip("strace can't record here")
for command, pattern in COMMANDS:
    check(command, pattern)
