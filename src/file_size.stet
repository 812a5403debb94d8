// Follows one file's size through a log, to find the smallest start that explains its reads.
import ./range_map { Range }
import ./syscall { Lines }
import ./trace { ByteCount, Errno }

// With a starting size of s, the file's size is the larger of `size` and s + `appended`.
pub type FileSize {
  pub readonly starting: Int = 0,
  has_start: Bool,  // False if the file was made or truncated in the log.
  size: ByteCount = 0,
  appended: Int = 0,
  unexplained_read: Int? = none,  // The line of the first read that no starting size explains.
  last_use: Int = 0,              // These two are lines too.
  last_change: Int = 0,
  has_race: Bool = false,
}

pub fn FileSize.new(may_have_existed: Bool) -> FileSize { FileSize { has_start: may_have_existed } }

// The range is what the read got.
pub fn FileSize.read(edit self, range: Range, line: Int) {
  if range.is_empty() or range.end <= @size { return }
  if range.end > trace.max_bytes { fail Errno.too_large }
  if @has_start {
    @starting = max(@starting, range.end - @appended)
  } else if @unexplained_read is none {
    @unexplained_read = line
  }
}

// A write and an append both return where their bytes end.
pub fn FileSize.write(edit self, range: Range) -> Int {
  @size = ByteCount.of(max(@size, range.end)) else fail Errno.too_large
  range.end
}

pub fn FileSize.append(edit self, count: ByteCount) -> Int {
  end = @write(Range { start: @size, end: @size + count })
  if @has_start { @appended += count }
  end
}

pub fn FileSize.resize(edit self, size: ByteCount) {
  @size = size
  @has_start = false
}

// Calls whose lines overlap may have taken effect in another order than they're listed in.
pub fn FileSize.note_use(edit self, lines: Lines, is_change: Bool) {
  if lines.first < if is_change { @last_use } else { @last_change } { @has_race = true }
  @last_use = lines.last
  if is_change { @last_change = lines.last }
}

// Returns the line of a read that got bytes which the file can't have had.
pub fn FileSize.impossible_read(self) -> Int? {
  if @has_race { none } else { @unexplained_read }
}
