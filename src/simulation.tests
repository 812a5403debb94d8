import ./followers { Followers }
import ./graph { Graph }
import ./range_map { Range }

type Small = Int where 0 <= it <= 9
type Depth = Int where 1 <= it <= 4

// `follows` and `overlaps` have distances back to earlier jobs. A job computes while it waits for
// the latter, as a `wait` does if it has a remainder, and otherwise as a last close or an append
// does.
data Job {
  follows: List<Small> = [],
  overlaps: List<Small> = [],
  compute: Small = 0,
  remainder: Small? = none,
  start: Small = 0,
  bytes: Small = 0,
  syncs: Bool = false,
  closes: Bool = false,
}

// The reason for the job's overlapping waits, and the one that a chain gives for them.
fn Job.overlap_reasons(self) -> (Reason, Reason) {
  if @remainder is not none { return (:awaited, :thread) }
  if @closes { (:shared, :handle) } else { (:append, :append) }
}

// A byte takes a nanosecond.
fn test_device(depth: Depth, delay: Small, seek: Small = 0) -> Device {
  Device { name: "test", delay, seek, sync: 7, rate: 1_000_000_000, depth }
}

fn earlier_jobs(at: Int, distances: [Small]) -> List<Int> {
  distances.map(distance => at - 1 - distance).filter(other => other >= 0)
}

// Returns the chain, and the order in which the calls were made.
fn run_jobs(jobs: [Job], device: Device) -> (Chain, List<Int>) {
  var graph = Graph(jobs.size), order = List<Int>(), remainders = Map<TimedId, Nanos>()
  for at, job in jobs {
    var group: Node? = none
    for other in earlier_jobs(at, job.follows) { group = graph.join(group, u32(other)) }
    graph.add_edge(group, u32(at), :bytes)
    for other in earlier_jobs(at, job.overlaps) {
      graph.add_edge(u32(other), u32(at), job.overlap_reasons().0)
    }

    if job.remainder is some(time) { remainders[u32(at)] = time }
  }

  compute = jobs.map(job => Nanos(job.compute))
  chain = run(Schedule { followers: Followers(graph), compute, remainders }, device, call => {
    order.push(call)
    var work = Work { syncs: jobs[call].syncs }
    if jobs[call].bytes > 0 {
      work.add(Range { start: jobs[call].start, end: jobs[call].start + jobs[call].bytes })
    }

    work
  })

  (chain, order)
}

test "delays overlap up to the queue's depth, and transfers never do" {
  jobs = List.filled(4, Job { bytes: 1 })
  expect run_jobs(jobs, test_device(1, 9)).0.total == 40
  expect run_jobs(jobs, test_device(4, 9)).0.total == 13
  expect run_jobs(jobs, test_device(2, 9)).0.links == [
    Link { call: 0, wait: :nothing, delay: 9, transfer: 1 },
    Link { call: 1, wait: :channel, transfer: 1 },
    Link { call: 3, wait: :queue, delay: 9, transfer: 1 },
  ]
}

test "no run beats its device's rate or depth" (jobs: List<Job>, depth: Depth, delay: Small) {
  total = run_jobs(jobs, test_device(depth, delay)).0.total
  expect total >= jobs.sum(job => Int(job.bytes))
  expect total * depth >= jobs.sum(job => if job.bytes > 0 { delay + job.bytes } else { 0 })
}

// A state that holds a time ends then.
type State =
  | blocked
  | computing(Int)
  | computed
  | in_remainder(Int)
  | delaying(Int)
  | finishing(Int)
  | in_line
  | done

// A clock that ticks each nanosecond, and looks at every job.
type Model {
  states: List<State>,
  finishes: List<Int>,
  order: List<Int> = [],
  now: Int = 0,
  head: Int = 0,
  holding_places: Set<Int> = Set(),
  line: List<Int> = [],
  channel_free_at: Int = 0,
}

fn Model.take_place(edit self, at: Int, job: Job, device: Device) {
  var delay = if job.syncs { device.sync } else { 0 }
  if job.bytes > 0 {
    delay += device.delay + (if job.start == @head { 0 } else { device.seek })
    @head = job.start + job.bytes
  }

  @holding_places.add(at)
  @states[at] = :delaying(@now + delay)
}

fn Model.are_done(self, others: [Int]) -> Bool { others.all(other => @states[other] is :done) }

fn Model.last_finish(self, others: [Int]) -> Int {
  others.map(other => @finishes[other]).max() else 0
}

// Moves the earliest job that can move at this instant, and returns whether there was one.
fn Model.step(edit self, jobs: [Job], device: Device) -> Bool {
  for at, job in jobs {
    match @states[at] {
      :blocked if @are_done(earlier_jobs(at, job.follows)) => {
        @states[at] = :computing(@now + job.compute)
      }
      :computing(until) if until == @now => @states[at] = :computed
      :computed if @are_done(earlier_jobs(at, job.overlaps)) => {
        @states[at] = :in_remainder(@now + (job.remainder else 0))
      }
      :in_remainder(until) if until == @now => {
        @order.push(at)
        if job.bytes == 0 and not job.syncs {
          @states[at] = :finishing(@now)
        } else if @holding_places.size < device.depth {
          @take_place(at, job, device)
        } else {
          @line.push(at)
          @states[at] = :in_line
        }
      }
      :delaying(until) if until == @now => {
        if job.bytes > 0 { @channel_free_at = max(@channel_free_at, @now) + job.bytes }
        @states[at] = :finishing(if job.bytes > 0 { @channel_free_at } else { @now })
      }
      :finishing(until) if until == @now => {
        @states[at] = :done
        @finishes[at] = @now
        if @holding_places.swap_remove(at) and not @line.is_empty() {
          next = @line.remove(0)
          @take_place(next, jobs[next], device)
        }
      }
      else => continue
    }

    return true
  }

  false
}

test "agrees with a ticking clock" (jobs: List<Job>, depth: Depth, delay: Small, seek: Small) {
  set_time_limit(120s)
  device = test_device(depth, delay, seek)
  var model = Model { states: jobs.map(_ => State.blocked), finishes: jobs.map(_ => 0) }
  while model.states.any(state => state is not :done) {
    if not model.step(jobs, device) { model.now += 1 }
  }

  (chain, order) = run_jobs(jobs, device)
  expect chain.total == model.now and order == model.order

  var elapsed = 0
  for at, link in chain.links {
    elapsed += link.compute + link.delay + link.transfer
    expect elapsed == model.finishes[link.call]
    expect (link.wait is :nothing) == (at == 0)
    if link.wait is :queue | :channel { continue }

    job = jobs[link.call]
    follows = earlier_jobs(link.call, job.follows)
    overlaps = earlier_jobs(link.call, job.overlaps)
    remainder = job.remainder else 0
    if model.last_finish(overlaps) > model.last_finish(follows) + job.compute {
      expect link.wait == :edge(job.overlap_reasons().1)
      expect link.compute == remainder
      expect overlaps.has(chain.links[at - 1].call)
    } else {
      expect link.wait is :nothing | :edge(:bytes) and link.compute == job.compute + remainder
      expect if at == 0 { follows.is_empty() } else { follows.has(chain.links[at - 1].call) }
    }
  }
}
