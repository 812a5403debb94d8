// A `wait` that's listed above calls that it waited for is computing, and gets a warning.
import random
import server/scenarios
import ../main { retrace }
import ../samples { named_threads, parsed }
import ./helpers { advice, example, outline }

with scenarios

test "a wait only covers the calls above it" {
  wait = "0 10 1 wait 2\n"
  first_stage = "10 0 2 exit\n"

  // Whichever comes first accounts for the first ten seconds.
  (middle, limit) = each((first_stage + wait, "exit"), (wait + first_stage, "wait"))
  expect outline("0 0 1 fork 2\n{middle}20 0 1 exit") == """
    compute 20, delay 0, transfer 0
    0 | 1 | nothing | fork
    10 | 2 | thread | {limit}
    10 | 4 | thread | exit
    20 | total
    """
}

test "a wait that's listed too early counts as compute time" {
  input = """
    0 0 1 fork 2
    1 9 1 wait 2
    1 9 2 mkdir /d
    11 0 1 exit
    """
  expect outline(input) == """
    compute 11, delay 0, transfer 0
    0 | 1 | nothing | fork
    10 | 2 | thread | wait
    1 | 4 | thread | exit
    11 | total
    """
}

test "a wait that's listed too early gets a warning, and the same report" {
  input = """
    file /in 4096
    0 0 1 fork 2
    0 100 1 wait 2
    0 0 2 open /in r = 3
    0 99 2 read 3 4096
    100 0 2 exit
    """
  expect outline(input) == """
    retrace: warning: 1 wait is listed too early, the first on line 3. {advice}
    compute 100, delay 0, transfer 0
    0 | 2 | nothing | fork
    100 | 3 | thread | wait
    100 | total
    """
  for command in ["run - --ignore-threads", "deps -"] {
    ended = retrace(command, input)
    expect ended.exit_code == 0 and ended.stderr == ""
  }
}

test "every wait that's listed too early is counted, and no other" (seed: Int, sorts: Bool) {
  set_time_limit(120s)
  var drawn = samples.random_pipeline(seed, 60), rng = random.new(seed)
  for edit call in drawn.calls {
    if call.action is :wait(_) and rng.chance(0.3) { call.start = rng.below(call.start + 1) }
    if rng.chance(0.3) { call.end += rng.below(20) }
  }

  if sorts { drawn.calls.sort_by(call => call.start) }
  input = samples.written_out(drawn)
  recording = parsed(input)
  early = recording.calls.filter(wait => {
    :wait(awaited) = wait.action else return false
    threads = named_threads(recording, awaited)
    recording.calls[wait.line..].any(below => threads.has(below.thread) and below.end < wait.end)
  })

  stderr: Text = if early.first() is some(first) {
    count = if early.size == 1 { "1 wait is" } else { "{early.size} waits are" }
    "retrace: warning: {count} listed too early, the first on line {first.line}. {advice}\n"
  } else {
    ""
  }

  ended = retrace("run - -d ssd", input)
  expect ended.exit_code == 0 and ended.stderr == stderr
}

test "each of the example's waits is listed below all the calls that it waited for" {
  recording = parsed(example)
  calls = recording.calls
  expect calls.any(call => call.action is :wait(_))
  for waiter in calls {
    :wait(awaited) = waiter.action else continue
    threads = named_threads(recording, awaited)
    for call in calls {
      if threads.has(call.thread) and call.start <= waiter.end { expect call.line < waiter.line }
    }
  }
}
