// Puts the results of the replays into words and tables.
import unicode
import ./timeline { Chain, Link, Wait, total_duration }
import ./trace { TimedId, Nanos, PathId, Trace }
import ./original { Step }

pub data Run { device: Text, chain: Chain }

// What's needed to describe a call.
pub data Calls { recording: read Trace, steps: [Step] }

// The nanoseconds that a reader sees in a cell such as 12.000000345, or -1 if it has another form.
spec fn nanos_in(cell: [u8]) -> Int {
  point = cell.size - 10
  if point < 1 or cell[point] != '.' { return -1 }
  whole = parsed_int(cell[..point]) else return -1
  fraction = parsed_int(cell[point + 1..]) else return -1
  whole * 1_000_000_000 + fraction
}

spec fn nanos_at(row: [Text], column: Size) -> Int {
  if column < row.size { nanos_in(row[column]) } else { -1 }
}

// Times are never rounded, so that a printed column adds up too.
pub fn seconds(time: Nanos) -> Text {
  claim nanos_in(result) == time

  "{time / 1_000_000_000}.{(time % 1_000_000_000).zero_pad(9)}"
}

pub fn overview(recording: Trace, left_out_count: Int) -> Text {
  start = recording.calls.min_by(call => call.start)?.start else 0
  end = recording.calls.max_by(call => call.end)?.end else 0
  calls = recording.calls.size.with_noun("call", "calls")
  threads = recording.threads.size.with_noun("thread", "threads")
  var text = "Recorded: {calls} by {threads}, in {seconds(end - start)} seconds.\n"
  if left_out_count > 0 {
    text.add("Left out: {left_out_count.with_noun("call", "calls")}.\n")
  }

  text + "Replayed: every result, and the final files, matched the original order.\n"
}

// The speedup is over the first run, and the last three columns split up the limiting chain.
pub fn totals(runs: [Run]) -> Text {
  var rows: List<List<Text>> = [["device", "seconds", "speedup", "compute", "delay", "transfer"]]
  for run in runs { rows.push(totals_row(run, runs[0].chain.total)) }
  unicode.format_table(rows, [:left, :right, :right, :right, :right, :right])
}

fn totals_row(run: Run, first_total: Nanos) -> List<Text> {
  claim nanos_at(result, 1) == run.chain.total
  claim nanos_at(result, 3) + nanos_at(result, 4) + nanos_at(result, 5) == run.chain.total

  links = run.chain.links
  total = run.chain.total
  [
    run.device,
    seconds(total),
    if total == 0 { "-" } else { "{(F64(first_total) / F64(total)).to_fixed(2)}x" },
    seconds(links.sum(link => link.compute)),
    seconds(links.sum(link => link.delay)),
    seconds(links.sum(link => link.transfer)),
  ]
}

// The links of a chain that make the same call on the same file, after the same kind of wait.
data Group { first: TimedId, last: TimedId, wait: Wait, count: Int = 0, duration: Nanos = 0 }

// Returns the groups in the order in which the chain reaches them.
fn Calls.groups(self, chain: Chain) -> List<Group> {
  claim result.sum(group => group.duration) == chain.total
  claim every group in result { group.count > 0 }

  var groups = Map<(Literal, PathId?, Wait), Group>()
  for at, link in chain.links {
    invariant groups.values().sum(group => group.duration) == total_duration(chain.links[..at])
    invariant every _, group in groups { group.count > 0 }

    key = (@recording.calls[link.call].action.verb(), @steps[link.call].path, link.wait)
    edit group =
      groups.get_or_insert(key, Group { first: link.call, last: link.call, wait: link.wait })
    group.first = min(group.first, link.call)
    group.last = max(group.last, link.call)
    group.count += 1
    group.duration += link.duration()
  }

  groups.values()
}

// Shows the chain's longest groups, and one more row for all the others.
pub fn Calls.chain_summary(self, chain: Chain, max_groups: Size = 10) -> Text {
  unicode.format_table(@summary_rows(chain, max_groups), [:right, :right, :left, :left, :left])
}

fn Calls.summary_rows(self, chain: Chain, max_groups: Size) -> List<List<Text>> {
  // The last row has the total, and those between it and the heading add up to exactly that.
  claim result.size >= 2 and nanos_at(result[result.size - 1], 0) == chain.total
  claim result[1..result.size - 1].sum(row => nanos_at(row, 0)) == chain.total

  groups = @groups(chain)
  by_duration = List.filled_by(groups.size, at => at).sorted_by(at => -groups[at].duration)
  var rows: List<List<Text>> = [["seconds", "calls", "lines", "waited for", "call"]]
  var other_count = 0, other_duration: Nanos = 0
  for at, group in groups {
    invariant rows.size >= 1 and other_count >= 0 and (other_count > 0 or other_duration == 0)
    invariant rows[1..].sum(row => nanos_at(row, 0)) + other_duration
      == groups[..at].sum(done => done.duration)

    if not by_duration.first_items(max_groups).has(at) {
      other_count += group.count
      other_duration += group.duration
      continue
    }

    var lines = "{@line(group.first)}"
    if group.count > 1 { lines.add("-{@line(group.last)}") }
    rows.push([
      seconds(group.duration),
      "{group.count}",
      lines,
      wait_name(group.wait),
      @describe(group.first),
    ])
  }

  if other_count > 0 {
    rows.push([seconds(other_duration), "{other_count}", "others"])
  }

  rows.push([seconds(chain.total), "{chain.links.size}", "total"])
  rows
}

// Lists every link, with tabs between the columns. There can be millions, so it writes as it goes.
pub fn Calls.write_chain<E>(self, chain: Chain, write: fn([u8]) fails E) {
  // After the heading, each link's exact duration is shown once, in order, and then their sum.
  claim if succeeds { write_row.calls.size == chain.links.size + 2 }
  claim before write_row(first, _, _) {
    row = write_row.calls.size
    if 1 <= row <= chain.links.size {
      link = chain.links[row - 1]
      nanos_in(first) == link.compute + link.delay + link.transfer
    } else {
      row == 0 or nanos_in(first) == total_duration(chain.links)
    }
  }

  write_row("seconds", "line\twaited for\tcall", write)
  for link in chain.links {
    rest = "{@line(link.call)}\t{wait_name(link.wait)}\t{@describe(link.call)}"
    write_row(seconds(link.duration()), rest, write)
  }

  write_row(seconds(chain.total), "total", write)
}

// The claims above only see the rows that go through here.
fn write_row<E>(first: Str, rest: Str, write: fn([u8]) fails E) { write("{first}\t{rest}\n") }

fn Calls.line(self, call: TimedId) -> Int { @recording.calls[call].line }

fn Calls.describe(self, call: TimedId) -> Text {
  verb = @recording.calls[call].action.verb()
  path = @steps[call].path else return verb
  "{verb} {@recording.paths[path].text}"
}

fn wait_name(wait: Wait) -> Str {
  match wait {
    :nothing => "nothing"
    :edge(reason) => reason.name
    :queue => "queue"
    :channel => "channel"
  }
}
