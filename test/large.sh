#!/bin/sh
# Replays a million calls with $PROGRAM: 16 aligners that share a reference and a log, a monitor that
# polls their output, and then a merge that waits for each. Each printed chain has to add up.
# They also have to without the monitor, and without an aligner whose output the merge still reads.
set -e

awk -v rounds="${ROUNDS:-12500}" -v workers=16 '
function call(thread, text) {
  printf "%d.%06d 0.000002 %d %s\n", now / 1000000, now % 1000000, thread, text
  now += 5
}

BEGIN {
  monitor = 99
  merger = 100
  print "file /ref/genome.idx 4000000000"
  for (w = 1; w <= workers; w++) print "file /reads/" w ".fq " rounds "0000"

  for (w = 1; w <= workers; w++) {
    call(w, "open /ref/genome.idx r = 3")
    call(w, "open /reads/" w ".fq r = 4")
    call(w, "open /" w ".part wc = 5")
    call(w, "open /log wca = 6")
  }

  for (r = 0; r < rounds; r++) for (w = 1; w <= workers; w++) {
    call(w, "read 4 10000 = 10000")
    call(w, "pread 3 4096 " ((r * 7919 + w * 104729) % 999983) "000 = 4096")
    call(w, "write 5 5000 = 5000")
    if (r % 100 == 0) { call(w, "write 6 80 = 80"); call(monitor, "stat /" w ".part") }
  }

  call(merger, "open /sample.bam wc = 3")
  for (w = 1; w <= workers; w++) {
    call(w, "rename /" w ".part /" w ".bam")
    call(w, "exit")
    call(merger, "wait " w)
    call(merger, "open /" w ".bam r = 4")
    for (r = 0; r < rounds; r++) { call(merger, "read 4 5000 = 5000"); call(merger, "write 3 5000") }
    call(merger, "close 4")
    call(merger, "unlink /" w ".bam")
  }
}' > large.trace

for options in "" "--ignore-threads" "--without 99 --without 1" "--without 99"; do
  "$PROGRAM" run large.trace --full $options > report
  awk -F '\t' '
    NF < 2 || $1 == "seconds" { next }
    { nanos = $1; sub(/\./, "", nanos) }
    $2 != "total" { sum += nanos; next }
    { if (sum > 0 && sum == nanos + 0) exact++; sum = 0 }
    END { if (exact != 4) { print "only " exact + 0 " of 4 chains add up"; exit 1 } }
  ' report
done

# The last report is that of a trace in which the monitor's lines are blank, below its counts.
grep -qx 'Left out: [0-9,]* calls\.' report
awk '{ print ($3 == 99 ? "" : $0) }' large.trace | "$PROGRAM" run - --full | tail -n +2 > expected
tail -n +3 report | cmp - expected
