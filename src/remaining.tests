import random
import ./device { Device }
import ./disk { Work }
import ./original { Machine }
import ./replay
import ./samples { Shape, untimed }
import ./schedule { Schedule }
import ./simulation
import ./timeline { Chain, Link }
import ./trace { Action, Call, Existing, FilePath, Mode, Thread }

// Returns the lines that the last remaining call depends on.
fn last_waits_for(lines: Str) -> List<Int> {
  Timed { recording, graph, .. } = workload(untimed(lines), [9]).timed
  var found = List<Int>()
  graph.each_pair(edge => {
    if edge.call == recording.calls.size - 1 { found.push(recording.calls[edge.before].line) }
  })

  found.sorted()
}

test "nothing depends on a left-out look, or on what that waited for" {
  expect last_waits_for("mkdir /a; 9 list /; 2 mkdir /b") == []
  expect last_waits_for("open /f wc = 3; write 3 1; 9 stat /f; write 3 1") == [1]
}

test "a left-out change hides no dependency" {
  overwritten = "open /f rwc = 3; write 3 1; 9 open /f w = 3; 9 write 3 1"
  expect last_waits_for("{overwritten}; pread 3 1 0") == [1, 2]
}

test "a close is the last though a left-out process still has the descriptor" {
  last = each("close 3", "dup 4 = 3", "exit")
  shared = "file /f 9; open /f r = 3; fork 9; 9 read 3 1; read 3 1; open /f r = 4"
  expect last_waits_for("{shared}; {last}; 9 exit").has(5)
}

// A plain model of which threads are left out, which goes over the forks until it finds no more.
fn left_out_threads(whole: Trace, pid: Process) -> List<Bool> {
  var found = whole.threads.map(thread => thread.process == pid)
  loop {
    earlier = copy found
    for call in whole.calls {
      :fork(child) = call.action else continue
      for id, process in whole.process_ids {
        if earlier[call.thread] and process == whole.process_ids[child] { found[id] = true }
      }
    }

    if found == earlier { return found }
  }
}

// Returns a drawn trace, one of its PIDs and the threads that go with that, if any call is left.
fn draw(seed: Int, length: Int) -> (Trace, Process, List<Bool>)? {
  whole = match each(Shape.all) {
    :one_fork => samples.random_trace(seed, length)
    :pipeline => samples.renumbered(samples.random_pipeline(seed, length))
  }

  pid = whole.threads[whole.calls[whole.calls.size - 1].thread].process
  is_out = left_out_threads(whole, pid)
  if whole.calls.all(call => is_out[call.thread]) { none } else { (whole, pid, is_out) }
}

// Returns each call's line, with its link.
fn described(chain: Chain, recording: Trace) -> List<(Int, Link)> {
  chain.links.map(link => (recording.calls[link.call].line, Link { ..link, call: 0 }))
}

fn plan_for(timed: Timed, has_threads: Bool) -> Schedule {
  if has_threads {
    schedule.with_threads(timed.recording, timed.steps, timed.graph)
  } else {
    schedule.ignoring_threads(timed.graph)
  }
}

fn chain_without(whole: Trace, pid: Process, has_threads: Bool, on: Device) -> List<(Int, Link)> {
  Workload { timed, script } = workload(whole, [pid])
  described(replay.run(script, plan_for(timed, has_threads), on), timed.recording)
}

test "whatever is left out, results and files match, and no chain has it" (seed: Int, length: u8) {
  set_time_limit(120s)
  (whole, pid, is_out) = draw(seed, length) else return
  kept = whole.calls.filter(call => not is_out[call.thread]).map(call => call.line)
  expect workload(whole, [pid]).timed.recording.calls.map(call => call.line) == kept

  chain = chain_without(whole, pid, each(true, false), device.presets[seed.floor_mod(4)])
  expect chain.all(((line, _)) => kept.has(line))
}

test "with processes left out, a pause is never counted twice" (seed: Int, length: u8) {
  set_time_limit(120s)
  (whole, pid, _) = draw(seed, length) else return
  timed = workload(whole, [pid]).timed
  plan = plan_for(timed, has_threads: true)
  first = timed.recording.calls.map(call => call.start).min() else 0
  last = timed.recording.calls.map(call => call.end).max() else 0
  expect simulation.run(plan, device.presets[0], _ => Work {}).total <= last - first
}

// Adds process 99, which is forked partway through. It looks at the others' files, by name and by
// the descriptors that it inherits, and changes only its own. Its fork is a call of both traces.
fn plain_and_monitored(drawn: Trace, seed: Int) -> (Trace, Trace) {
  var rng = random.new(seed), monitored = Trace { ..drawn, calls: [] }
  monitor = u32(drawn.threads.size)
  monitored.threads.push(Thread { process: 99, number: 99 })
  monitored.process_ids.push(monitor)
  own_file = u32(drawn.paths.size)
  monitored.paths.push(FilePath { names: [99], text: "/own", ends_in_slash: false })
  monitored.existing.push(Existing { line: 9000, path: own_file, size: 0 })

  var plain = copy monitored
  forked_at = rng.below(drawn.calls.size)
  for at, call in drawn.calls {
    if at == forked_at {
      fork = Call { ..call, line: 1000, action: :fork(monitor), recorded: none }
      plain.calls.push(fork)
      monitored.calls.push(fork)
    }

    plain.calls.push(call)
    monitored.calls.push(call)
    while at >= forked_at and rng.chance(0.4) {
      path = u32(rng.below(drawn.paths.size))
      action: Action = match rng.below(9) {
        0 => :named(:stat(path))
        1 => :named(:list(path))
        2 => :open(path, Mode { reads: true })
        3 => :read(u32(rng.below(3)), 9000, 0)
        4 => :fstat(u32(rng.below(3)))
        5 => :fsync(u32(rng.below(3)))
        6 => :close(u32(rng.below(3)))
        7 => :open(own_file, Mode { writes: true, appends: true, truncates: rng.chance(0.3) })
        else => :write(9, 5000, none)
      }

      number = u32(if action is :open(opened, _) and opened == own_file { 9 } else { 2 })
      added = Call { ..call, line: 2000, thread: monitor, action, recorded: :value(number) }
      if action is :open(_, _) {
        monitored.calls.push(Call { ..added, action: :close(number) })
      }

      monitored.calls.push(added)
    }
  }

  monitored.calls.push(Call { ..drawn.calls[drawn.calls.size - 1], thread: monitor, action: :exit })

  // With no monitor, the fork passes on no descriptors.
  plain.calls[forked_at].action = :wait(:nobody)
  (with_answers(plain), with_answers(monitored))
}

fn with_answers(take recording: Trace) -> Trace {
  var machine = Machine(recording)
  for id in 0..recording.calls.size {
    answer = machine.call(u32(id), recording.calls[id], recording).1
    recording.calls[id].recorded = answer
  }

  recording
}

test "the rest are timed as if the monitor had never run" (seed: Int, length: u8) {
  set_time_limit(120s)
  (plain, monitored) = plain_and_monitored(each(Shape.all).draw(seed, length), seed)
  has_threads = each(true, false)
  Workload { timed, script } = Workload(plain)
  plan = plan_for(timed, has_threads)
  for preset in device.presets[..2] {
    chain = replay.run(script, plan, preset)
    expect chain_without(monitored, 99, has_threads, preset) == described(chain, plain)
  }
}
