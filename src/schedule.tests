import random
import ./device
import ./disk { Work }
import ./followers { Follower }
import ./graph { Edge, Node, Reason }
import ./infer
import ./original { Step }
import ./samples { Shape, named_threads, parsed, planned }
import ./simulation
import ./trace { Process }

fn scheduled(text: Str) -> Schedule { planned(parsed(text)) }

fn Schedule.compute_seconds(self) -> List<Int> { @compute.map(nanos => nanos / 1_000_000_000) }

test "a pause is computing, except while a dependency is still to end" {
  schedule = scheduled("""
    100 1 1 stat /
    100 1 2 stat /
    110 1 1 mkdir /done
    113 1 2 stat /done
    """)
  expect schedule.compute_seconds() == [0, 0, 9, 2]
}

test "sharing a log doesn't turn computing into waiting" {
  schedule = scheduled("""
    file /log 0
    0 1 1 open /log wa = 3
    0 1 2 open /log wa = 3
    10 1 1 write 3 1
    13 1 2 write 3 1
    17 1 2 write 3 1
    """)
  expect schedule.compute_seconds() == [0, 0, 9, 12, 3]
}

test "a monitor's look turns a writer's pause into waiting, if the write has to follow it" {
  (mode, size, compute) = each(("w", 0, 1), ("wa", 0, 10), ("w", 9, 10))
  schedule = scheduled("""
    file /out {size}
    0 0 1 open /out {mode} = 3
    9 0 2 stat /out
    10 0 1 write 3 1
    """)
  expect schedule.compute_seconds() == [0, 9, compute]
}

test "only a last close computes through other processes' calls, and not through its own's" {
  (last, compute) = each(("close 3", 6), ("dup 4 = 3", 6), ("exit", 6), ("close 4", 2))
  schedule = scheduled("""
    file /in 1
    0 0 1 open /in r = 3
    0 8 1 open /in r = 4
    0 0 1/5 fork 2
    1 3 2/6 fstat 3
    9 0 1 close 3
    10 0 2 {last}
    """)
  expect schedule.compute_seconds().last() == compute
}

test "waiting for a child isn't computing" {
  schedule = scheduled("""
    0 1 1 fork 2
    3 1 2 stat /
    50 0 2 exit
    5 45 1 wait 2
    51 1 1 stat /
    """)
  expect schedule.compute_seconds() == [0, 2, 46, 4, 1]

  join = Follower.join(5)
  expect schedule.followers.of(2) == [join] and schedule.followers.of(3) == [join]
  expect schedule.followers.of(5) == [Follower.blocked(4, :thread)]
}

test "a wait for a process goes by each thread's latest call, whatever waited for it before" {
  schedule = scheduled("""
    0 9 2 stat /
    0 0 3 {each("stat /", "wait 2")}
    1 0 2 stat /
    1 0 1 wait 2
    10 0 1 exit
    """)
  expect schedule.compute_seconds().last() == 9
}

test "a thread with no fork follows the last call that had ended" {
  schedule = scheduled("""
    0 1 1 stat /
    2 1 1 stat /
    4 9 1 stat /
    8 1 2 stat /
    """)
  expect schedule.followers.of(1).has(:blocked(3, :launch))
  expect schedule.compute_seconds() == [0, 1, 1, 5]
}

expect scheduled("").compute.is_empty()

test "an ordering hides no computing, and is only in the chain if it holds its call up" {
  (delay, reason, total) =
    each((2, Reason.thread, 12), (10, Reason.thread, 20), (11, Reason.path, 22))
  recording = parsed("0 0 1 fork 2\n0 9 1 stat /\n10 0 2 stat /")
  analysis = infer.analyze(recording)
  var ordered = copy analysis.graph
  ordered.add_ordering(Edge { before: 1, call: 2, reason: :path })

  plan = with_threads(recording, analysis.original.steps, ordered)
  target = device.parse("d,delay={delay}s,rate=1G,depth=1")
  chain = simulation.run(plan, target, call => Work { requests: if call == 0 { 0 } else { 1 } })
  expect plan.compute_seconds() == [0, 0, 10] and chain.total == total * 1_000_000_000
  expect chain.links.last()?.wait == :edge(reason)
}

fn Schedule.remainder_seconds(self) -> List<Int> {
  List.filled_by(@compute.size, call => @remainder_of(u32(call)) / 1_000_000_000)
}

test "a remainder begins once all that its wait waited for had ended" {
  (above, remainder) = each(
    ("0 4 3 stat /", 9),  // It waited for nothing.
    ("0 4 3 fork 2", 6),
    ("0 0 3 fork 2\n0 5 2 stat /", 5),
    ("0 7 3 fork 2\n0 5 2 stat /", 3),  // The fork returned late.
    ("0 8 2 stat /\n1 1 2 stat /", 2),  // The last call wasn't the last to end.
    ("0 8 3 stat /\n1 1 2 wait 3", 2),
    ("0 12 2 stat /", 0),
    ("0 8 2/3 stat /\n1 1 2 stat /", 2),
    ("0 4 3 fork 2/3", 6),
    ("0 8 2/3 stat /\n1 1 2 exit\n1 2 2 stat /", 7),  // That was an earlier process.
  )
  expect scheduled("{above}\n1 9 1 wait 2").remainder_seconds().last() == remainder
}

test "a pause during a remainder isn't counted again" {
  schedule = scheduled("""
    0 100 2 wait 3
    1 9 1 wait 2
    11 0 1 stat /
    50 0 1 stat /
    105 0 1 exit
    """)
  expect schedule.remainder_seconds() == [100, 0, 0, 0, 0]
  expect schedule.compute_seconds() == [0, 1, 0, 0, 5]
}

test "a remainder during a pause isn't counted again, even with skew" {
  (duration, remainder) = each(("20", 10), ("10", 0), ("9.9", 0))
  schedule = scheduled("10 0 1 stat /\n0 {duration} 1 wait 2")
  expect schedule.compute_seconds() == [10, 0] and schedule.remainder_seconds() == [0, remainder]
}

test "a wait keeps its remainder if it only overlaps a call's own duration" {
  expect scheduled("0 5 1 fork 2\n1 9 2 wait 3").remainder_seconds() == [0, 9]
}

// A plain model of the `thread` and `launch` waits in README.md, which looks back from each call.
// This returns the calls that have to end before the thread can go on from the given position.
fn holding_up(recording: Trace, thread: u32, position: Int) -> List<Int> {
  var found = List<Int>()
  for at, call in reverse recording.calls[..position] {
    if call.action == :fork(thread) { found.push(at) }
    if call.thread == thread { return found + ending_with(recording, at) }
  }

  found
}

fn ending_with(recording: Trace, at: Int) -> List<Int> { awaited_by(recording, at) + [at] }

fn awaited_by(recording: Trace, at: Int) -> List<Int> {
  :wait(awaited) = recording.calls[at].action else return []
  named_threads(recording, awaited).flat_map(thread => holding_up(recording, thread, at))
}

fn followed_by(recording: Trace, at: Int) -> List<Int> {
  calls = recording.calls
  found = holding_up(recording, calls[at].thread, at)
  if not found.is_empty() { return found }
  ended = List
    .filled_by(at, above => (calls[above].end, above))
    .filter(((end, _)) => end <= calls[at].start)
  (_, launcher) = ended.max() else return []
  ending_with(recording, launcher)
}

// For each `wait`, when the last of all that it waited for had ended, if there was anything.
fn awaited_ends(recording: Trace) -> List<Int?> {
  var found = List<Int?>()
  for at, call in recording.calls {
    var ends = List<Int>()
    if call.action is :wait(awaited) {
      for other in named_threads(recording, awaited) {
        for position, above in recording.calls[..at] {
          if above.thread == other or above.action == :fork(other) { ends.push(above.end) }
          if above.thread == other and found[position] is some(end) { ends.push(end) }
        }
      }
    }

    found.push(ends.max())
  }

  found
}

// Returns the open files of which the step is the last close.
fn closed_by(step: Step) -> List<u32> {
  if step.operation is :close(handles) { handles } else { [] }
}

fn share_a_process(recording: Trace, a: Int, b: Int) -> Bool {
  recording.process_ids[recording.calls[a].thread]
    == recording.process_ids[recording.calls[b].thread]
}

fn latest(times: [Int], positions: [Int]) -> Int? { positions.map(at => times[at]).max() }

test "each call computes for as long as a plain model says" (seed: Int, length: u8, skews: Bool) {
  set_time_limit(120s)
  var recording = each(Shape.all).draw(seed, length), rng = random.new(seed)
  for edit call in recording.calls {
    if rng.chance(0.2) { call.start = rng.below(call.start + 1) }
    if skews and rng.chance(0.1) { call.end = call.start + rng.below(40) }
  }

  calls = recording.calls
  infer.Analysis { original, graph } = infer.analyze(recording)
  var follows = List.filled_by(calls.size, at => followed_by(recording, at))
  var overlaps = calls.map(_ => List<Int>())

  // `each_pair` would only show the first of a pair's reasons.
  for edge in graph.edges {
    for before in graph.calls_in(edge.before) {
      is_shared = edge.reason is :handle
        and not closed_by(original.steps[edge.call]).is_empty()
        and not share_a_process(recording, before, edge.call)
      if edge.reason is :append or is_shared {
        overlaps[edge.call].push(before)
      } else {
        follows[edge.call].push(before)
      }
    }
  }

  first_start = calls.map(call => call.start).min() else 0
  ends = calls.map(call => call.end)
  awaited = awaited_ends(recording)
  remainders = List.filled_by(calls.size, at => {
    if calls[at].action is not :wait(_) { return 0 }
    max(calls[at].end - max(calls[at].start, awaited[at] else 0), 0)
  })

  plan = with_threads(recording, original.steps, graph)
  var finishes = List<Int>()  // On storage that takes no time.
  for at, call in calls {
    var compute = max(call.start - (latest(ends, follows[at]) else first_start), 0)
    var remainder = remainders[at]
    if remainder > 0 { overlaps[at] = awaited_by(recording, at) }

    began = latest(finishes, follows[at]) else first_start
    while compute > 0 and began + compute > call.start { compute -= 1 }
    resumed = max(began + compute, latest(finishes, overlaps[at]) else first_start)
    while remainder > 0 and resumed + remainder > call.end { remainder -= 1 }
    finishes.push(resumed + remainder)
    expect plan.compute[at] == compute and plan.remainder_of(u32(at)) == remainder
  }

  total = simulation.run(plan, device.presets[0], _ => Work {}).total
  expect first_start + total == (finishes.max() else 0)
}

// If it did, it would be computing for time that the stage before it spent on storage.
test "a thread with no fork doesn't compute from before an earlier call's end" (seed: Int) {
  set_time_limit(120s)
  var recording = samples.random_pipeline(seed, 100), rng = random.new(seed)
  for edit call in recording.calls { call.end += rng.below(40) }

  plan = planned(recording)
  for at, call in recording.calls {
    above = recording.calls[..at]
    if above.any(other => other.thread == call.thread or other.action == :fork(call.thread)) {
      continue
    }

    expect not above.any(other => call.start - plan.compute[at] < other.end <= call.start)
  }
}

fn Graph.calls_in(self, node: Node) -> List<Int> {
  if node < @call_count { return [node] }
  (others, member) = @joins[node - @call_count]
  @calls_in(others) + @calls_in(member)
}

test "no call overtakes its thread, its fork or a wait" (seed: Int, length: u8) {
  set_time_limit(120s)
  recording = each(Shape.all).draw(seed, length)
  plan = planned(recording)
  var rng = random.new(seed), is_made = recording.calls.map(_ => false)
  _ = simulation.run(plan, device.presets[seed.floor_mod(4)], call => {
    expect followed_by(recording, call).all(other => is_made[other])
    if plan.remainder_of(call) > 0 {
      expect awaited_by(recording, call).all(other => is_made[other])
    }

    is_made[call] = true
    Work { requests: rng.below(3) }
  })

  expect is_made.all(made => made)
}

// Returns the calls above the position that the latest process with that number made or was forked
// by. It goes by a drawn trace's numbers and exits, and not by anything that the parser works out.
fn calls_of_latest(drawn: Trace, process: Process, position: Int) -> List<Int> {
  var found = List<Int>()
  for at, call in reverse drawn.calls[..position] {
    is_own = drawn.threads[call.thread].process == process
    if is_own and call.action is :exit and not found.is_empty() { break }
    if is_own or (call.action is :fork(child) and drawn.threads[child].process == process) {
      found.push(at)
    }
  }

  found
}

test "a wait for another process outlasts all its calls, and takes none for computing" (seed: Int) {
  set_time_limit(120s)
  var drawn = samples.random_pipeline(seed, 100), rng = random.new(seed)
  for edit call in drawn.calls { call.end += rng.below(40) }

  recording = samples.renumbered(drawn)
  plan = planned(recording)
  var made_at = drawn.calls.map(_ => 0), made_count = 0
  _ = simulation.run(plan, device.presets[seed.floor_mod(4)], call => {
    made_at[call] = made_count
    made_count += 1
    Work { requests: rng.below(3) }
  })

  for at, wait in drawn.calls {
    :wait(:process(first_thread)) = wait.action else continue
    awaited = calls_of_latest(drawn, drawn.threads[first_thread].process, at)
    remainder = plan.remainder_of(u32(at))
    expect remainder == 0 or awaited.all(other => drawn.calls[other].end <= wait.end - remainder)
    for next in at + 1..drawn.calls.size {
      if followed_by(recording, next).has(at) {
        expect awaited.all(other => made_at[other] < made_at[next])
      }
    }
  }
}

test "many waits for a process with many threads make about n log n entries" {
  calls = List.filled_by(300, thread => "2/{thread + 3} stat /; wait 2")
  recording = samples.untimed(calls.join("; "))
  expect planned(recording).followers.wait_counts.size < 600 + 300 * 10
}

test "however late other processes' calls end, a last close computes for as long" (seed: Int) {
  set_time_limit(120s)
  var drawn = each(Shape.all).draw(seed, 80)

  // With no remainders and no skew, nothing is cut.
  for edit call in drawn.calls { call.end = call.start }
  plan = planned(drawn)
  for at, step in infer.analyze(drawn).original.steps {
    // A thread with no fork is launched by the latest end, whoever's it is.
    own_waits = holding_up(drawn, drawn.calls[at].thread, at)
    if closed_by(step).is_empty() or own_waits.is_empty() { continue }

    var slowed = copy drawn
    for other in 0..at {
      if share_a_process(drawn, other, at) or own_waits.has(other) { continue }
      if drawn.calls[other].action is not :wait(_) {
        slowed.calls[other].end = drawn.calls[at].start
      }
    }

    expect planned(slowed).compute[at] == plan.compute[at]
  }
}

test "a file is only closed after every use" (seed: Int, length: u8) {
  set_time_limit(120s)
  recording = each(Shape.all).draw(seed, length)
  steps = infer.analyze(recording).original.steps
  plan = planned(recording)
  var rng = random.new(seed), closed = Set<u32>()
  _ = simulation.run(plan, device.presets[seed.floor_mod(4)], call => {
    expect not closed.has(call) and not closed.has(steps[call].handle else call)
    closed.extend(closed_by(steps[call]))
    Work { requests: rng.below(3) }
  })
}
