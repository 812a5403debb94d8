// A value for each range of positions. It holds a file's extents, a disk's contents, and who last
// read or wrote each byte.
import sorted { SortedMap }

// The positions from `start` up to `end`, which isn't included.
pub data Range { start: Int, end: Int }

pub fn Range.size(self) -> Int { @end - @start }
pub fn Range.is_empty(self) -> Bool { @end <= @start }

pub fn Range.shifted(self, distance: Int) -> Range {
  Range { start: @start + distance, end: @end + distance }
}

pub fn Range.onward_from(start: Int) -> Range { Range { start, end: Int.max_value() } }

// Runs never overlap. Each is keyed by its end, so that one search finds the first in a range.
pub type RangeMap<V: Plain> { runs: SortedMap<Int, Run<V>> }
  claim @runs.is_valid()

data Run<V> { start: Int, value: V }

// Some position has this value.
pub spec fn RangeMap.has_value(self, value: V) -> Bool {
  any entry in @runs.entries() { identical(entry.value.value, value) }
}

pub fn RangeMap.new<V: Plain>() -> RangeMap<V> {
  claim every value: V { not result.has_value(value) }

  RangeMap { runs: SortedMap.new() }
}

pub fn RangeMap.set(edit self, range: Range, value: V) {
  claim every other: V {
    if @has_value(other) { identical(other, value) or (old self).has_value(other) }
  }

  if range.is_empty() { return }
  @clear(range)
  _ = @runs.put(range.end, Run { start: range.start, value })
}

pub fn RangeMap.clear(edit self, range: Range) {
  claim every value: V {
    if @has_value(value) { (old self).has_value(value) }
  }

  if range.is_empty() { return }

  while @first_run_from(range.start) is some((run, value)) and run.start < range.end {
    invariant @runs.is_valid()
    invariant every other: V {
      if @has_value(other) { (old self).has_value(other) }
    }

    if run.start < range.start { _ = @runs.put(range.start, Run { start: run.start, value }) }
    if run.end > range.end {
      _ = @runs.put(run.end, Run { start: range.end, value })
      return
    }

    _ = @runs.remove(run.end)
  }
}

// Returns the whole of the run that has the position, or else the next one.
pub fn RangeMap.first_run_from(self, position: Int) -> (Range, V)? {
  claim if result is some((_, value)) { @has_value(value) }

  var later = @runs.iter().greater_than(position)
  entry = try later.next()
  (Range { start: entry.value.start, end: entry.key }, entry.value.value)
}

pub fn RangeMap.run_count(self) -> Int { @runs.size }

// Counts those that overlap the range, and looks no further than it has to.
pub fn RangeMap.has_more_runs_than(self, limit: Size, range: Range) -> Bool {
  var count = 0
  for entry in @runs.iter().greater_than(range.start) {
    if entry.value.start >= range.end or count > limit { break }
    count += 1
  }

  count > limit
}

// Visits the parts of the range that have values, in order.
pub fn RangeMap.each(self, range: Range, visit: fn(Range, V)) {
  if range.is_empty() { return }

  for entry in @runs.iter().greater_than(range.start) {
    invariant every left in _rest.entries() { @has_value(left.value.value) }

    run = entry.value
    if run.start >= range.end { return }
    visit(Range { start: max(run.start, range.start), end: min(entry.key, range.end) }, run.value)
    if entry.key >= range.end { return }
  }
}
