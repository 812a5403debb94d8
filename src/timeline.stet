// When each call of a replay finished and why, and the chain of calls that limits the replay.
import ./graph { Reason }
import ./trace { TimedId, Nanos }

// The last thing that held a call up: an edge, a full queue, or another call's transfer.
pub type Wait = nothing | edge(Reason) | queue | channel

// The part of a call that comes after its last wait.
pub data Link {
  call: TimedId,
  wait: Wait,
  compute: Nanos = 0,
  delay: Nanos = 0,
  transfer: Nanos = 0,
}

pub fn Link.duration(self) -> Nanos { @compute + @delay + @transfer }

pub spec fn total_duration(links: [Link]) -> Int {
  links.sum(link => link.compute + link.delay + link.transfer)
}

// `after` is the position of the entry whose finish ended the link's wait.
data Entry { link: Link, after: Size?, finish: Nanos }

pub data TooLong {}

pub type Timeline { entries: List<Entry> = [] }
  claim every at in 0..@entries.size { follows_on(@entries, at) }

// Each link begins at the instant that an earlier one finishes, or else at 0.
spec fn follows_on(entries: [Entry], at: Int) -> Bool {
  entry = entries.get(at) else return false
  duration = entry.link.compute + entry.link.delay + entry.link.transfer
  earlier = entry.after else return entry.finish == duration
  earlier < at and entry.finish == entries[earlier].finish + duration
}

pub type Chain { pub readonly links: List<Link>, pub readonly total: Nanos }
  // The limiting chain's durations add up exactly to its stated total.
  claim total_duration(@links) == @total

pub fn Timeline.new() -> Timeline { Timeline {} }

pub fn later(time: Nanos, duration: Nanos) -> Nanos {
  time.checked_add(duration) else fail TooLong {}
}

// Returns the new entry's position. A replay takes each finishing time from here, and doesn't work
// it out for itself, so the chain can't disagree with its clock.
pub fn Timeline.add(edit self, link: Link, after: Size?) -> Size {
  finish = later(later(later(@finish_of(after), link.compute), link.delay), link.transfer)
  @entries.push(Entry { link, after, finish })
  @entries.size - 1
}

pub fn Timeline.finish_of(self, entry: Size?) -> Nanos {
  if entry is some(at) { @entries[at].finish } else { 0 }
}

pub fn Timeline.limiting_chain(self) -> Chain {
  // The stated total is the time at which the last call finished.
  claim every entry in @entries { entry.finish <= result.total }
  claim result.total == 0 or any entry in @entries { entry.finish == result.total }

  last: Size? = @entries.find_max_by(entry => entry.finish)
  total = @finish_of(last)
  var links = List<Link>(), next = last
  while next is some(at) {
    invariant if next is some(position) {
      position < @entries.size and total_duration(links) + @entries[position].finish == total
    } else {
      total_duration(links) == total
    }

    links.push(@entries[at].link)
    next = @entries[at].after
  }

  links.reverse()
  Chain { links, total }
}
