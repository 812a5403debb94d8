#!/bin/sh
# Imports a log of a million lines with $PROGRAM. One thread patches an input at 200,000 places,
# reads the gaps and copies from it, while another polls. Only its restarted polls time out.
set -e

rounds=${ROUNDS:-200000}
awk -v rounds="$rounds" '
function call(thread, text) { printf "%d %d.000000 %s <1.000000>\n", thread, now, text }

BEGIN {
  call(1, "open(\"/data/in\", O_RDWR|O_CREAT, 0666) = 3</data/in>")
  call(1, "clone(child_stack=NULL, flags=CLONE_THREAD) = 2")
  for (r = 0; r < rounds; r++) {
    now++
    call(1, "pwrite64(3</data/in>, \"N\", 1, " 100 * r + 99 ") = 1")
    call(2, "poll([], 0, 2000) = ? ERESTART_RESTARTBLOCK (Interrupted by signal)")
  }

  for (r = 0; r < rounds; r++) {
    now++
    call(1, "pread64(3</data/in>, \"ACGT\"..., 99, " 100 * r ") = 99")
    call(2, "restart_syscall(<... resuming interrupted poll ...>) = 0")
    call(3, "io_submit(0x10, 1, [{aio_lio_opcode=IOCB_CMD_PREAD, aio_fildes=3</data/in>}]) = 1")
  }

  now++
  call(1, "sendfile(4<socket:[90]>, 3</data/in>, NULL, 99) = 99")
  call(2, "wait4(3, NULL, 0, NULL) = 3")
}' > idle.log

"$PROGRAM" import idle.log --under /data > idle.trace 2> warnings
grep -q "warning: $rounds maps" warnings
grep -q "warning: 1 copy" warnings
test "$(head -n 1 idle.trace)" = "file /data/in $((100 * rounds - 1))"
test "$(tail -n 1 idle.trace)" = "$((rounds + 1)).000000 $((rounds + 1)).000000 1/2 wait 3"
"$PROGRAM" run idle.trace -d nvme > report 2> warnings
test ! -s warnings
