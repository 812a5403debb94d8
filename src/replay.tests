import random
import ./disk { Work }
import ./followers { Followers }
import ./graph { Graph }
import ./samples { Shape, named_threads, planned, random_pipeline, renumbered, untimed }
import ./trace { Trace }
import ./workload { Workload }

test "any trace replays with the same results on every device" (seed: Int, length: u8) {
  set_time_limit(120s)
  recording = each(Shape.all).draw(seed, length)
  Workload { timed, script } = Workload(recording)
  for plan in [schedule.ignoring_threads(timed.graph), planned(recording)] {
    for preset in device.presets { expect run(script, plan, preset).total > 0 }
  }
}

fn recorded_time(recording: Trace) -> Int {
  ends = recording.calls.map(call => call.end)
  starts = recording.calls.map(call => call.start)
  (ends.max() else 0) - (starts.min() else 0)
}

fn time_with_instant_storage(recording: Trace) -> Int {
  plan = planned(recording)
  simulation.run(plan, device.presets[0], _ => Work {}).total
}

test "a pause is never counted twice" (seed: Int, length: u8) {
  set_time_limit(120s)
  var recording = each(Shape.all).draw(seed, length), rng = random.new(seed)

  // The calls still take effect in the order of their lines, though some now begin out of order.
  for edit call in recording.calls {
    if call.action is :wait(_) and rng.chance(0.7) { call.start = rng.below(call.start + 1) }
    if rng.chance(0.2) { call.start = max(call.start - rng.below(20), 0) }
  }

  expect time_with_instant_storage(recording) <= recorded_time(recording)
}

test "skew never makes a pause count twice" (seed: Int, length: u8, has_remainders: Bool) {
  set_time_limit(120s)
  var recording = each(Shape.all).draw(seed, length), rng = random.new(seed)
  for edit call in recording.calls {
    skew = rng.below(50)
    call.start += skew
    call.end += skew
    if call.action is :wait(_) {
      call.start = if has_remainders { rng.below(call.start + 1) } else { call.end }
    }
  }

  expect time_with_instant_storage(recording) <= recorded_time(recording)
}

test "a trace that was all pauses replays in exactly its recorded time" (seed: Int, length: u8) {
  set_time_limit(120s)
  var recording = each(Shape.all).draw(seed, length)
  for edit call in recording.calls { call.end = call.start }
  expect time_with_instant_storage(recording) == recorded_time(recording)
}

test "no pause is lost if a wait lasts until its thread is done" (seed: Int, length: u8) {
  set_time_limit(120s)
  drawn = random_pipeline(seed, length)
  var recording = copy drawn, rng = random.new(seed)
  var reached = List<Int?>.filled(recording.threads.size, none)
  for edit call in recording.calls {
    call.end = call.start
    if call.action is :wait(awaited) {
      if rng.chance(0.7) { call.start = reached[call.thread] else call.start }
      ends = named_threads(drawn, awaited).filter_map(thread => reached[thread])
      call.end = max(call.start, ends.max() else 0)
    }

    reached[call.thread] = call.end
    if call.action is :fork(child) { reached[child] = max(call.end, reached[child] else 0) }
  }

  expect time_with_instant_storage(recording) == recorded_time(recording)
}

test "a trace in which only waits took time replays in exactly its recorded time" (
  seed: Int,
  length: u8,
) {
  set_time_limit(120s)
  var recording = each(Shape.all).draw(seed, length), rng = random.new(seed)

  // A wait can be listed anywhere from where it began to where it returned.
  for edit call in recording.calls {
    call.end = call.start
    if call.action is not :wait(_) { continue }
    if rng.chance(0.5) { call.start = rng.below(call.start + 1) }
    if rng.chance(0.5) { call.end += rng.below(100) }
  }

  expect time_with_instant_storage(recording) == recorded_time(recording)
}

test "it makes no difference whether a process gets a new number or a used one" (seed: Int) {
  set_time_limit(120s)
  drawn = random_pipeline(seed, 100)
  target = device.parse("d,delay={each(0, 9)}ns,rate=4096G,depth=2")
  chains = [0, 100].map(step => {
    recording = renumbered(drawn, step)
    run(Workload(recording).script, planned(recording), target)
  })

  expect chains[0].links == chains[1].links
}

// Replays an open and then two calls in the wrong order.
fn replay_swapped(lines: Str) -> Int {
  recording = untimed(lines)
  var wrong = Graph(3)
  wrong.add_edge(0, 1, :handle)
  wrong.add_edge(0, 2, :handle)
  run(
    Workload(recording).script,
    Schedule { followers: Followers(wrong), compute: [0, 1, 0] },
    device.presets[0],
  ).total
}

test "a missing edge is noticed, even if every count is the same" {
  opened = "file /f 9; open /f rw = 3"
  expect replay_swapped("{opened}; pwrite 3 1 4; pread 3 9 0") fails Diverged.call(4)
  expect replay_swapped("{opened}; pwrite 3 1 4; pwrite 3 1 4") fails Diverged.final_files
  expect replay_swapped("{opened}; pwrite 3 1 4; pwrite 3 1 5") > 0
}

test "a call that's left out is noticed, even if it changes no file" {
  recording = untimed("file /f 9; stat /f; stat /f")
  first_only = Schedule { followers: Followers(Graph(1)), compute: [0] }
  expect run(Workload(recording).script, first_only, device.presets[0]) fails Diverged.call(3)
}

// Makes the calls in the given order, by their positions, whatever they depend on.
fn replay_in_order(lines: Str, order: [u32]) -> Int {
  recording = untimed(lines)
  var forced = Graph(order.size)
  for at in 1..order.size { forced.add_edge(order[at - 1], order[at], :thread) }
  plan = schedule.ignoring_threads(forced)
  run(Workload(recording).script, plan, device.presets[0]).total
}

test "a call that finds another file is noticed, though its answer is the same" {
  look = each("stat /a", "open /a r = 3")
  lines = "file /a 5; file /b 5; rename /b /c; rename /c /a; {look}"
  expect replay_in_order(lines, [0, 1, 2]) > 0
  expect replay_in_order(lines, [0, 2, 1]) fails Diverged.call(5)
}

test "a listing with as many names, but other ones, is noticed" {
  expect replay_in_order("file /a 5; rename /a /b; list /", [1, 0]) fails Diverged.call(3)
}

test "final files that only differ in one way are noticed" {
  lines = each(
    "file /a 0; open /a w = 3; ftruncate 3 1; ftruncate 3 2",    // In the size of a hole.
    "file /a 0; file /b 0; stat /; rename /a /c; rename /b /c",  // In which file has the name.
  )
  expect replay_in_order(lines, [0, 1, 2]) > 0
  expect replay_in_order(lines, [0, 2, 1]) fails Diverged.final_files
}
