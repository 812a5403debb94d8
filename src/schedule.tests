import random
import ./device
import ./disk { Work }
import ./infer
import ./samples { Shape, parsed }
import ./simulation
import ./trace { Call }

fn scheduled(text: Str) -> Schedule {
  recording = parsed(text)
  with_threads(recording, infer.analyze(recording).graph)
}

fn Schedule.compute_seconds(self) -> List<Int> { @compute.map(nanos => nanos / 1_000_000_000) }

test "a pause is computing, except while a dependency is still to end" {
  schedule = scheduled("""
    100 1 1 stat /
    100 1 2 stat /
    110 1 1 mkdir /done
    113 1 2 stat /done
    """)
  expect schedule.compute_seconds() == [0, 0, 9, 2]
}

test "sharing a log doesn't turn computing into waiting" {
  schedule = scheduled("""
    file /log 0
    0 1 1 open /log wa = 3
    0 1 2 open /log wa = 3
    10 1 1 write 3 1
    13 1 2 write 3 1
    17 1 2 write 3 1
    """)
  expect schedule.compute_seconds() == [0, 0, 9, 12, 3]
}

test "a monitor's look turns a writer's pause into waiting, if the write has to follow it" {
  (mode, size, compute) = each(("w", 0, 1), ("wa", 0, 10), ("w", 9, 10))
  schedule = scheduled("""
    file /out {size}
    0 0 1 open /out {mode} = 3
    9 0 2 stat /out
    10 0 1 write 3 1
    """)
  expect schedule.compute_seconds() == [0, 9, compute]
}

test "waiting for a child isn't computing" {
  schedule = scheduled("""
    0 1 1 fork 2
    3 1 2 stat /
    50 0 2 exit
    5 45 1 wait 2
    51 1 1 stat /
    """)
  expect schedule.compute_seconds() == [0, 2, 46, 4, 1]

  join = Follower { node: 5, reason: none }
  expect schedule.followers_of(2) == [join] and schedule.followers_of(3) == [join]
  expect schedule.followers_of(5) == [Follower { node: 4, reason: :thread }]
}

test "a thread with no fork follows the last call that had ended" {
  schedule = scheduled("""
    0 1 1 stat /
    2 1 1 stat /
    4 9 1 stat /
    8 1 2 stat /
    """)
  expect schedule.followers_of(1).has(Follower { node: 3, reason: :launch })
  expect schedule.compute_seconds() == [0, 1, 1, 5]
}

expect scheduled("").compute.is_empty()

// A plain model of the `thread` and `launch` waits in README.md, which looks back from each call.
// This returns the calls that have to end before the thread can go on from the given position.
fn holding_up(calls: [Call], thread: u32, position: Int) -> List<Int> {
  var found = List<Int>()
  for at in reverse 0..position {
    if calls[at].action == :fork(thread) { found.push(at) }
    if calls[at].thread == thread { return found + ending_with(calls, at) }
  }

  found
}

fn ending_with(calls: [Call], at: Int) -> List<Int> {
  var found: List<Int> = [at]
  if calls[at].action is :wait(other) { found.extend(holding_up(calls, other, at)) }
  found
}

fn followed_by(calls: [Call], at: Int) -> List<Int> {
  found = holding_up(calls, calls[at].thread, at)
  if not found.is_empty() { return found }
  launcher = calls[..at].find_last_where(other => other.end <= calls[at].start) else return []
  ending_with(calls, launcher)
}

test "each call computes for as long as a plain model says" (seed: Int, length: u8) {
  set_time_limit(120s)
  var recording = each(Shape.all).draw(seed, length), rng = random.new(seed)
  for edit call in recording.calls {
    if rng.chance(0.2) { call.start = rng.below(call.start + 1) }
  }

  calls = recording.calls
  graph = infer.analyze(recording).graph
  var follows = List.filled_by(calls.size, at => followed_by(calls, at))

  // `each_pair` would only show the first of a pair's reasons.
  for edge in graph.edges {
    if edge.reason is not :append { follows[edge.call].extend(graph.calls_in(edge.before)) }
  }

  first_start = calls.map(call => call.start).min() else 0
  for at, compute in with_threads(recording, graph).compute {
    ready = follows[at].map(other => calls[other].end).max() else first_start
    expect compute == max(calls[at].start - ready, 0)
  }
}

fn Graph.calls_in(self, node: Node) -> List<Int> {
  if node < @call_count { return [node] }
  (others, member) = @joins[node - @call_count]
  @calls_in(others) + @calls_in(member)
}

test "no call overtakes its thread, its fork or a wait" (seed: Int, length: u8) {
  set_time_limit(120s)
  recording = each(Shape.all).draw(seed, length)
  plan = with_threads(recording, infer.analyze(recording).graph)
  var rng = random.new(seed), is_made = recording.calls.map(_ => false)
  _ = simulation.run(plan, device.presets[seed.floor_mod(4)], call => {
    expect followed_by(recording.calls, call).all(other => is_made[other])
    is_made[call] = true
    Work { requests: rng.below(3) }
  })

  expect is_made.all(made => made)
}
