// Follows one file's size through a log, to find the smallest start that holds what its reads got.
import ./range_map { Range, RangeMap }
import ./syscall { Lines }
import ./trace { ByteCount, Errno }

// Sizes and positions are those of a file that started empty. With a starting size of s, the file's
// size is the larger of `size` and s + `appended`.
pub type FileSize {
  pub readonly least: Int = 0,  // With a smaller start, a read would get fewer bytes than it did.
  most: Int = trace.max_bytes,  // And so it would with a larger one.
  has_start: Bool,              // False if the file was made or truncated in the log.
  size: ByteCount = 0,
  appended: Int = 0,

  // The holes that a start could fill, each with what had been appended before it was left.
  holes: RangeMap<Int>,
  wanted: RangeMap<Bool>,         // The bytes that a start needs, to fill those that were read.
  unexplained_read: Int? = none,  // The line of the first read that no starting size explains.
  last_use: Int = 0,              // These two are lines too.
  last_change: Int = 0,
  has_race: Bool = false,
}

pub fn FileSize.new(may_have_existed: Bool) -> FileSize {
  FileSize { has_start: may_have_existed, holes: RangeMap.new(), wanted: RangeMap.new() }
}

// Returns the starting size, if the file existed.
pub fn FileSize.starting(self) -> Int {
  var size = @least
  @wanted.each(Range { start: @least, end: @most }, (bytes, _) => { size = bytes.end })
  size
}

// Returns how large the start can be without moving where the file now ends.
pub fn FileSize.slack(self) -> Int {
  if @has_start { @size - @appended } else { trace.max_bytes }
}

// The range is what the read got. If it goes on from where an append ended, its position depends on
// the start, and `slack` is the file's slack at that append.
pub fn FileSize.read(edit self, range: Range, slack: Int?, line: Int) {
  if range.is_empty() { return }
  if range.end > trace.max_bytes { fail Errno.too_large }
  if slack is some(room) {
    // A larger start can't hold these bytes. It only pushes the read on, and perhaps off the end.
    end_keeps_ahead = @has_start and range.end - room <= @appended
    if not end_keeps_ahead { @most = min(@most, room + @size - range.end) }
  } else {
    @holes.each(range, (hole, appended) => @wanted.set(hole.shifted(-appended), true))
    @holes.clear(range)  // So reading them again costs nothing here.
  }

  if range.end <= @size { return }
  if @has_start {
    @least = max(@least, range.end - @appended)
  } else if @unexplained_read is none {
    @unexplained_read = line
  }
}

// A write and an append both return where their bytes end.
pub fn FileSize.write(edit self, range: Range) -> Int {
  @leave_hole_until(range.start)
  @holes.clear(range)
  @size = ByteCount.of(max(@size, range.end)) else fail Errno.too_large
  range.end
}

pub fn FileSize.append(edit self, count: ByteCount) -> Int {
  end = @write(Range { start: @size, end: @size + count })
  if @has_start { @appended += count }
  end
}

pub fn FileSize.resize(edit self, size: ByteCount) {
  @leave_hole_until(size)
  @holes.clear(Range.onward_from(size))
  @size = size
  @has_start = false
}

fn FileSize.leave_hole_until(edit self, end: Int) {
  if @has_start { @holes.set(Range { start: @size, end }, @appended) }
}

// Calls whose lines overlap may have taken effect in another order than they're listed in.
pub fn FileSize.note_use(edit self, lines: Lines, is_change: Bool) {
  if lines.first < if is_change { @last_use } else { @last_change } { @has_race = true }
  @last_use = lines.last
  if is_change { @last_change = lines.last }
}

// Returns the line of a read that got bytes which the file can't have had.
pub fn FileSize.impossible_read(self) -> Int? {
  if @has_race { none } else { @unexplained_read }
}
