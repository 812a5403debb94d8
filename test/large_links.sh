#!/bin/sh
# Imports a log of a million lines with $PROGRAM: 70,000 workers that each get one input by a hard
# link and a symbolic link, and feed a named pipe. The links stay until the end, while the folder
# above them is renamed again and again. Only the input's reads may be in the trace.
set -e

workers=${WORKERS:-70000}
awk -v workers="$workers" '
function line(thread, text) {
  printf "%d %d.%06d %s\n", thread, 1800000000 + now / 1000000, now % 1000000, text
  now += 5
}

function call(thread, text) { line(thread, text " <0.000002>") }

BEGIN {
  call(1, "mkdir(\"/data/run1\", 0777) = 0")
  for (w = 2; w <= workers + 1; w++) {
    run = "/data/run" w
    call(1, "rename(\"/data/run" w - 1 "\", \"" run "\") = 0")
    call(1, "link(\"/data/in\", \"" run "/" w ".fq\") = 0")
    call(1, "symlink(\"" w ".fq\", \"" run "/" w ".link\") = 0")
    call(1, "mknod(\"" run "/p\", S_IFIFO|0666) = 0")
    line(1, "open(\"" run "/p\", O_RDONLY <unfinished ...>")
    call(w, "open(\"" run "/" w ".link\", O_RDONLY) = 3<" run "/" w ".fq>")
    call(w, "read(3<" run "/" w ".fq>, \"ACGT\"..., 4096) = 4096")
    call(w, "open(\"" run "/p\", O_WRONLY) = 4<" run "/p>")
    line(1, "<... open resumed>) = 3<" run "/p> <0.000020>")
    call(1, "unlink(\"" run "/p\") = 0")
    call(w, "write(4<" run "/p>(deleted), \"ACGT\"..., 4096) = 4096")
    line(w, "+++ exited with 0 +++")
    call(1, "close(3<" run "/p>(deleted)) = 0")
  }

  call(1, "unlink(\"/data/in\") = 0")
  for (w = 2; w <= workers + 1; w++) {
    call(1, "unlink(\"" run "/" w ".fq\") = 0")
    call(1, "unlink(\"" run "/" w ".link\") = 0")
  }

  call(1, "rmdir(\"" run "\") = 0")
}' > links.log

"$PROGRAM" import links.log --under /data > links.trace 2> warnings
test "$(grep -c -E ' (read|write) ' links.trace)" = "$workers"
test "$(grep -c ' open /data/in ' links.trace)" = "$workers"
test "$(grep -c ' wait ' links.trace)" = "$workers"
"$PROGRAM" run links.trace -d nvme > report 2>> warnings
test ! -s warnings
