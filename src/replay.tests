import ./graph { Graph }
import ./infer
import ./samples { random_trace, untimed }

test "any trace replays with the same results on every device" (seed: Int, length: u8) {
  set_time_limit(120s)
  recording = random_trace(seed, length)
  analysis = infer.analyze(recording)
  for plan in [
    schedule.ignoring_threads(analysis.graph),
    schedule.with_threads(recording, analysis.graph),
  ] {
    for preset in device.presets {
      expect run(recording, analysis.original, plan, preset).total > 0
    }
  }
}

// Replays an open and then two calls in the wrong order.
fn replay_swapped(lines: Str) -> Int {
  recording = untimed(lines)
  var wrong = Graph(3)
  wrong.add_edge(0, 1, :handle)
  wrong.add_edge(0, 2, :handle)
  run(
    recording,
    infer.analyze(recording).original,
    Schedule(wrong, [0, 1, 0]),
    device.presets[0],
  ).total
}

test "a missing edge is noticed, even if every count is the same" {
  opened = "file /f 9; open /f rw = 3"
  expect replay_swapped("{opened}; pwrite 3 1 4; pread 3 9 0") fails Diverged.call(4)
  expect replay_swapped("{opened}; pwrite 3 1 4; pwrite 3 1 4") fails Diverged.final_files
  expect replay_swapped("{opened}; pwrite 3 1 4; pwrite 3 1 5") > 0
}
