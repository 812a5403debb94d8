#!/bin/sh
# Imports a log of a million lines with $PROGRAM: 5,000 workers that each read a lane, feed a pipe
# and publish a file. Every read and write has to be in the trace, and `run` has to accept it.
set -e

awk -v workers="${WORKERS:-5000}" '
function line(thread, text) {
  printf "%d %d.%06d %s\n", thread, 1800000000 + now / 1000000, now % 1000000, text
  now += 5
}

function call(thread, text) { line(thread, text " <0.000002>") }

BEGIN {
  bytes = "\"ACGTACGTACGTACGTACGTACGTACGTACGT\"..., 4096"
  call(1, "openat(AT_FDCWD</data>, \"all\", O_WRONLY|O_CREAT|O_APPEND, 0666) = 3</data/all>")
  for (w = 2; w <= workers + 1; w++) {
    call(1, "clone(child_stack=NULL, flags=SIGCHLD) = " w)
    call(w, "openat(AT_FDCWD</data>, \"" w ".fq\", O_RDONLY) = 4</data/" w ".fq>")
    call(w, "openat(AT_FDCWD</data>, \"part\", O_WRONLY|O_CREAT, 0666) = 5</data/part>")
    for (r = 0; r < 28; r++) {
      line(1, "read(6<pipe:[" w "]>,  <unfinished ...>")
      call(w, "read(4</data/" w ".fq>, " bytes ") = 4096")
      call(w, "write(5</data/part>, " bytes ") = 4096")
      call(w, "access(\"" w "/" r "\", F_OK) = -1 ENOENT (No such file or directory)")
      call(w, "write(7<pipe:[" w "]>, " bytes ") = 4096")
      line(1, "<... read resumed>" bytes ") = 4096 <0.000025>")
      call(1, "write(3</data/all>, " bytes ") = 4096")
    }

    call(w, "rename(\"part\", \"" w ".bam\") = 0")
    line(w, "+++ exited with 0 +++")
    call(1, "wait4(-1, NULL, 0, NULL) = " w)
  }
}' > large.log

"$PROGRAM" import large.log --under /data > large.trace
kept=$(grep -c -E ' (read|write) ' large.trace)
test "$kept" = "$(grep -c -E '(read|write)\(.</data' large.log)"
"$PROGRAM" run large.trace -d nvme > report 2> warnings
test ! -s warnings
