// Puts the results of the replays into words and tables.
import unicode
import ./timeline { Chain, Wait }
import ./trace { CallId, Nanos, PathId, Trace }
import ./original { Step }

pub data Run { device: Text, chain: Chain }

// What's needed to describe a call.
pub data Calls { recording: read Trace, steps: [Step] }

// Times are never rounded, so that a printed column adds up too.
pub fn seconds(time: Nanos) -> Text {
  "{time / 1_000_000_000}.{(time % 1_000_000_000).zero_pad(9)}"
}

pub fn overview(recording: Trace) -> Text {
  start = recording.calls.min_by(call => call.start)?.start else 0
  end = recording.calls.max_by(call => call.end)?.end else 0
  calls = recording.calls.size.with_noun("call", "calls")
  threads = recording.threads.size.with_noun("thread", "threads")
  """
    Recorded: {calls} by {threads}, in {seconds(end - start)} seconds.
    Replayed: every result, and the final files, matched the original order.

    """
}

// The speedup is over the first run, and the last three columns split up the limiting chain.
pub fn totals(runs: [Run]) -> Text {
  var rows: List<List<Text>> = [["device", "seconds", "speedup", "compute", "delay", "transfer"]]
  for run in runs {
    links = run.chain.links
    total = run.chain.total
    rows.push([
      run.device,
      seconds(total),
      if total == 0 { "-" } else { "{(F64(runs[0].chain.total) / F64(total)).to_fixed(2)}x" },
      seconds(links.sum(link => link.compute)),
      seconds(links.sum(link => link.delay)),
      seconds(links.sum(link => link.transfer)),
    ])
  }

  unicode.format_table(rows, [:left, :right, :right, :right, :right, :right])
}

// The links of a chain that make the same call on the same file, after the same kind of wait.
data Group { first: CallId, last: CallId, wait: Wait, count: Int = 0, duration: Nanos = 0 }

// Returns the groups in the order in which the chain reaches them.
fn Calls.groups(self, chain: Chain) -> List<Group> {
  var groups = Map<(Literal, PathId?, Wait), Group>()
  for link in chain.links {
    key = (@recording.calls[link.call].action.verb(), @steps[link.call].path, link.wait)
    edit group =
      groups.get_or_insert(key, Group { first: link.call, last: link.call, wait: link.wait })
    group.first = min(group.first, link.call)
    group.last = max(group.last, link.call)
    group.count += 1
    group.duration += link.duration()
  }

  groups.values()
}

// Shows the chain's longest groups, and one more row for all the others.
pub fn Calls.chain_summary(self, chain: Chain, max_groups: Size = 10) -> Text {
  groups = @groups(chain)
  by_duration = List.filled_by(groups.size, at => at).sorted_by(at => -groups[at].duration)
  var rows: List<List<Text>> = [["seconds", "calls", "lines", "waited for", "call"]]
  var other_count = 0, other_duration: Nanos = 0
  for at, group in groups {
    if not by_duration.first_items(max_groups).has(at) {
      other_count += group.count
      other_duration += group.duration
      continue
    }

    var lines = "{@line(group.first)}"
    if group.count > 1 { lines.add("-{@line(group.last)}") }
    rows.push([
      seconds(group.duration),
      "{group.count}",
      lines,
      wait_name(group.wait),
      @describe(group.first),
    ])
  }

  if other_count > 0 {
    rows.push([seconds(other_duration), "{other_count}", "others"])
  }

  rows.push([seconds(chain.total), "{chain.links.size}", "total"])
  unicode.format_table(rows, [:right, :right, :left, :left, :left])
}

// Lists every link, with tabs between the columns. There can be millions, so it writes as it goes.
pub fn Calls.write_chain<E>(self, chain: Chain, write: fn([u8]) fails E) {
  write("seconds\tline\twaited for\tcall\n")
  for link in chain.links {
    write("{seconds(link.duration())}\t{@line(link.call)}\t")
    write("{wait_name(link.wait)}\t{@describe(link.call)}\n")
  }

  write("{seconds(chain.total)}\ttotal\n")
}

fn Calls.line(self, call: CallId) -> Int { @recording.calls[call].line }

fn Calls.describe(self, call: CallId) -> Text {
  verb = @recording.calls[call].action.verb()
  path = @steps[call].path else return verb
  "{verb} {@recording.paths[path].text}"
}

fn wait_name(wait: Wait) -> Str {
  match wait {
    :nothing => "nothing"
    :edge(reason) => reason.name
    :queue => "queue"
    :channel => "channel"
  }
}
