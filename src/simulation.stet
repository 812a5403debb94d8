// Runs a schedule against a device, in simulated time.
//
// A call computes once all that it follows have finished, apart from the waits that overlap its
// computing: an append's, a last close's for other processes, a `wait`'s for what it names, and
// the graph's orderings. When the computing and those are over, a `wait` computes for its
// remainder, and then the call is performed. If it has work for the device, it takes a place in the
// queue, sits out the device's delay there, and then has the channel to itself for its transfer.
// Places and the channel are first come, first served.
import ./device { Device }
import ./disk { Work }
import ./graph { Node, Reason }
import ./schedule { Schedule }
import ./timeline { Chain, Link, Timeline, Wait, later }
import ./trace { TimedId, Nanos }

// Calls `perform` with each call at the moment that it's made, to learn what work it needs.
pub fn run<E>(schedule: Schedule, device: Device, perform: fn(TimedId) -> Work fails E) -> Chain {
  var state = Simulation {
    wait_counts: schedule.followers.wait_counts,
    overlap_counts: schedule.followers.overlap_counts,
    free_places: device.depth,
  }

  for call, compute in schedule.compute {
    if schedule.followers.wait_counts[call] == 0 {
      state.begin(Link { call: u32(call), wait: :nothing, compute }, none, schedule)
    }
  }

  while state.events.pop(is_earlier) is some(event) {
    state.now = event.time
    match event.stage {
      :made(flight) => state.submit(Request { flight, work: perform(event.call) }, device)
      :delayed(flight) => state.transfer(flight)
      :finished(entry, held_place) => {
        if held_place { state.give_up_place(entry, device) }
        state.release_followers(event.call, entry, schedule)
      }
    }
  }

  if state.wait_counts.any(count => count > 0) or not state.held.is_empty() {
    panic("a call only waits for earlier ones")
  }

  state.timeline.limiting_chain()
}

type Simulation {
  now: Nanos = 0,
  events: Heap<Event> = Heap(),
  timeline: Timeline = Timeline(),
  wait_counts: List<u32>,
  overlap_counts: List<u32>,
  // The calls that began computing, and still have waits that overlap it.
  held: Map<TimedId, Flight> = Map(),
  done_nodes: List<Node> = [],  // Scratch space for `release_followers`.
  free_places: Int,
  backlog: Deque<Request> = Deque(),
  head: Int = 0,                // The address at which the latest request ends.
  last_transfer: Size? = none,  // The timeline's entry for it.
}

// A call that's under way: what it has done since its last wait, and the entry that ended that
// wait.
data Flight { link: Link, after: Size? }
data Request { flight: Flight, work: Work }

data Event { time: Nanos, call: TimedId, stage: Stage }
type Stage = made(Flight) | delayed(Flight) | finished(entry: Size, held_place: Bool)

// A call has one event at a time, so the original order settles every tie.
fn is_earlier(a: Event, b: Event) -> Bool { (a.time, a.call) < (b.time, b.call) }

fn Simulation.add_event(edit self, time: Nanos, call: TimedId, stage: Stage) {
  @events.push(Event { time, call, stage }, is_earlier)
}

fn Simulation.begin(edit self, link: Link, after: Size?, schedule: Schedule) {
  flight = Flight { link, after }
  if @overlap_counts[link.call] > 0 { @held[link.call] = flight } else { @make(flight, schedule) }
}

fn Simulation.end_overlapping_wait(
  edit self,
  call: TimedId,
  reason: Reason,
  entry: Size,
  schedule: Schedule,
) {
  @overlap_counts[call] -= 1
  if @overlap_counts[call] > 0 { return }

  computing = @held.swap_remove(call) else return
  if @end_of_computing(computing) >= @now {
    @make(computing, schedule)
  } else {
    wait: Wait = match reason {
      :shared => :edge(:handle)
      :awaited => :edge(:thread)
      else => :edge(reason)
    }

    @make(Flight { link: Link { call, wait }, after: entry }, schedule)
  }
}

fn Simulation.make(edit self, take flight: Flight, schedule: Schedule) {
  flight.link.compute = later(flight.link.compute, schedule.remainder_of(flight.link.call))
  @add_event(@end_of_computing(flight), flight.link.call, :made(flight))
}

fn Simulation.end_of_computing(self, flight: Flight) -> Nanos {
  later(@timeline.finish_of(flight.after), flight.link.compute)
}

fn Simulation.submit(edit self, request: Request, device: Device) {
  if request.work.requests == 0 and not request.work.syncs {
    _ = @complete(request.flight, held_place: false)
  } else if @free_places > 0 {
    @free_places -= 1
    @serve(request.flight, request.work, device)
  } else {
    @backlog.push_back(request)
  }
}

fn Simulation.give_up_place(edit self, entry: Size, device: Device) {
  if @backlog.pop_front() is some(next) {
    link = Link { call: next.flight.link.call, wait: :queue }
    @serve(Flight { link, after: entry }, next.work, device)
  } else {
    @free_places += 1
  }
}

fn Simulation.serve(edit self, flight: Flight, work: Work, device: Device) {
  delay = device.delay_for(work, @head)
  if work.requests > 0 { @head = work.end }
  link = Link { ..flight.link, delay, transfer: device.transfer_for(work) }
  @add_event(later(@now, delay), link.call, :delayed(Flight { ..flight, link }))
}

fn Simulation.transfer(edit self, flight: Flight) {
  if flight.link.transfer == 0 {
    _ = @complete(flight, held_place: true)
  } else if @timeline.finish_of(@last_transfer) <= @now {
    @last_transfer = @complete(flight, held_place: true)
  } else {
    link = Link { call: flight.link.call, wait: :channel, transfer: flight.link.transfer }
    @last_transfer = @complete(Flight { link, after: @last_transfer }, held_place: true)
  }
}

// Nothing else can hold the call up, so its finishing time is known.
fn Simulation.complete(edit self, flight: Flight, held_place: Bool) -> Size {
  entry = @timeline.add(flight.link, flight.after)
  @add_event(@timeline.finish_of(entry), flight.link.call, :finished(entry, held_place))
  entry
}

fn Simulation.release_followers(edit self, call: TimedId, entry: Size, schedule: Schedule) {
  @done_nodes.push(call)
  while @done_nodes.pop() is some(node) {
    for follower in schedule.followers.of(node) {
      match follower {
        :join(join) => if @end_wait(join) { @done_nodes.push(join) }
        :blocked(next, reason) => if @end_wait(next) {
          link = Link { call: next, wait: :edge(reason), compute: schedule.compute[next] }
          @begin(link, entry, schedule)
        }
        :overlapping(next, reason) => @end_overlapping_wait(next, reason, entry, schedule)
      }
    }
  }
}

// Returns whether that was the node's last.
fn Simulation.end_wait(edit self, node: Node) -> Bool {
  @wait_counts[node] -= 1
  @wait_counts[node] == 0
}
