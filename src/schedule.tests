import ./infer
import ./samples { parsed }

fn scheduled(text: Str) -> Schedule {
  recording = parsed(text)
  with_threads(recording, infer.analyze(recording).graph)
}

fn Schedule.compute_seconds(self) -> List<Int> { @compute.map(nanos => nanos / 1_000_000_000) }

test "a pause is computing, except while a dependency is still to end" {
  schedule = scheduled("""
    100 1 1 stat /
    100 1 2 stat /
    110 1 1 mkdir /done
    113 1 2 stat /done
    """)
  expect schedule.compute_seconds() == [0, 0, 9, 2]
}

test "sharing a log doesn't turn computing into waiting" {
  schedule = scheduled("""
    file /log 0
    0 1 1 open /log wa = 3
    0 1 2 open /log wa = 3
    10 1 1 write 3 1
    13 1 2 write 3 1
    17 1 2 write 3 1
    """)
  expect schedule.compute_seconds() == [0, 0, 9, 12, 3]
}

test "a monitor's look turns a writer's pause into waiting, if the write has to follow it" {
  (mode, size, compute) = each(("w", 0, 1), ("wa", 0, 10), ("w", 9, 10))
  schedule = scheduled("""
    file /out {size}
    0 0 1 open /out {mode} = 3
    9 0 2 stat /out
    10 0 1 write 3 1
    """)
  expect schedule.compute_seconds() == [0, 9, compute]
}

test "waiting for a child isn't computing" {
  schedule = scheduled("""
    0 1 1 fork 2
    3 1 2 stat /
    50 0 2 exit
    5 45 1 wait 2
    51 1 1 stat /
    """)
  expect schedule.compute_seconds() == [0, 2, 46, 4, 1]

  join = Follower { node: 5, reason: none }
  expect schedule.followers_of(2) == [join] and schedule.followers_of(3) == [join]
  expect schedule.followers_of(5) == [Follower { node: 4, reason: :thread }]
}

test "a thread with no fork follows the last call that had ended" {
  schedule = scheduled("""
    0 1 1 stat /
    2 1 1 stat /
    4 9 1 stat /
    8 1 2 stat /
    """)
  expect schedule.followers_of(1).has(Follower { node: 3, reason: :launch })
  expect schedule.compute_seconds() == [0, 1, 1, 5]
}

expect scheduled("").compute.is_empty()
