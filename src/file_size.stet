// Follows one file's size through a log, to find the smallest start that holds what its reads got.
//
// The start isn't known until the end, so sizes and positions are those of a file that started
// empty. With a start of s bytes, the file's size is the larger of `size` and s + `appended`.
// Here's an example, which file_size.tests follows:
//
// 1. A read gets bytes 0 to 20. Nothing has written them, so `min_start` is 20.
// 2. A write at 90 to 100 leaves a hole at 0 to 90, which a start could fill.
// 3. An append of 5 bytes lands at 100. It would with any start up to 100, so that's its `slack`.
//    Each byte of a start beyond that would move it on by one.
// 4. An `ftruncate` to 300 leaves another hole, at 105 to 300.
// 5. A read gets bytes 0 to 300, with both holes. A start of 90 would fill the first. One of 295
//    would fill the second, since the 5 appended bytes would come after it. So `hole_fillers` has 0
//    to 90 and 100 to 295, and the best start so far is 295.
// 6. A read goes on from where the append ended, and gets 150 bytes, at 105 to 255. It can only
//    move on by 45 before it runs off the end. So `max_start` is that plus the slack, or 145.
//
// The start is then 145, where the last of the fillers between `min_start` and `max_start` ends.
import ./range_map { Range, RangeMap }
import ./syscall { Lines }
import ./trace { ByteCount, Errno }

pub type FileSize {
  // With a start outside these two, a read would get fewer bytes than it did.
  pub readonly min_start: Int = 0,
  max_start: Int = trace.max_bytes,

  has_start: Bool,  // False if the file was made or truncated in the log.
  size: ByteCount = 0,
  appended: Int = 0,

  // The holes that a start could fill, each with what had been appended before it was left.
  holes: RangeMap<Int>,
  hole_fillers: RangeMap<Bool>,   // The bytes that a start needs, to fill the holes that were read.
  unexplained_read: Int? = none,  // The line of the first read that no starting size explains.
  last_use: Int = 0,              // These two are lines too.
  last_change: Int = 0,
  has_race: Bool = false,
}

pub fn FileSize.new(may_have_existed: Bool) -> FileSize {
  FileSize { has_start: may_have_existed, holes: RangeMap.new(), hole_fillers: RangeMap.new() }
}

// Returns the starting size, if the file existed.
pub fn FileSize.starting(self) -> Int {
  var size = @min_start
  @hole_fillers.each(Range { start: @min_start, end: @max_start }, (bytes, _) => {
    size = bytes.end
  })

  size
}

// Returns the largest start that wouldn't move where the file now ends, or where an append lands.
pub fn FileSize.slack(self) -> Int {
  if @has_start { @size - @appended } else { trace.max_bytes }
}

// The range is what the read got. If it goes on from where an append ended, its position depends on
// the start, and `slack` is the file's slack at that append.
pub fn FileSize.read(edit self, range: Range, slack: Int?, line: Int) {
  if range.is_empty() { return }
  if range.end > trace.max_bytes { fail Errno.too_large }
  if slack is some(slack_then) {
    // A larger start can't hold these bytes. It only pushes the read on, and perhaps off the end.
    end_keeps_ahead = @has_start and range.end - slack_then <= @appended
    if not end_keeps_ahead { @max_start = min(@max_start, slack_then + @size - range.end) }
  } else {
    @holes.each(range, (hole, appended) => @hole_fillers.set(hole.shifted(-appended), true))
    @holes.clear(range)  // So reading them again costs nothing here.
  }

  if range.end <= @size { return }
  if @has_start {
    @min_start = max(@min_start, range.end - @appended)
  } else if @unexplained_read is none {
    @unexplained_read = line
  }
}

// A write and an append both return where their bytes end.
pub fn FileSize.write(edit self, range: Range) -> Int {
  @leave_hole_until(range.start)
  @holes.clear(range)
  @size = ByteCount.of(max(@size, range.end)) else fail Errno.too_large
  range.end
}

pub fn FileSize.append(edit self, count: ByteCount) -> Int {
  end = @write(Range { start: @size, end: @size + count })
  if @has_start { @appended += count }
  end
}

pub fn FileSize.resize(edit self, size: ByteCount) {
  @leave_hole_until(size)
  @holes.clear(Range.onward_from(size))
  @size = size
  @has_start = false
}

fn FileSize.leave_hole_until(edit self, end: Int) {
  if @has_start { @holes.set(Range { start: @size, end }, @appended) }
}

// Calls whose lines overlap may have taken effect in another order than they're listed in.
pub fn FileSize.note_use(edit self, lines: Lines, is_change: Bool) {
  if lines.first < if is_change { @last_use } else { @last_change } { @has_race = true }
  @last_use = lines.last
  if is_change { @last_change = lines.last }
}

// Returns the line of a read that got bytes which the file can't have had.
pub fn FileSize.impossible_read(self) -> Int? {
  if @has_race { none } else { @unexplained_read }
}
