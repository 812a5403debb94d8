// A file's bytes, which lie on the disk in extents: runs of consecutive blocks.
import splitmix
import ./disk { Author, Disk, Stamp, Work, block_size }
import ./range_map { Range, RangeMap }

// A growing file reserves as much again as it has, up to this. Otherwise files that grow side by
// side would be interleaved at every write.
const max_reserve = 8 << 20

pub type FileData {
  pub readonly size: Int = 0,
  extents: RangeMap<Int>,  // What to add to an offset in the file to get its address on the disk.
}

pub fn FileData.new() -> FileData { FileData { extents: RangeMap.new() } }

// Returns a fingerprint of the bytes. It doesn't depend on where they lie or how they're split up,
// since each run adds the difference of a hash at its two ends, and the inner ends cancel out.
pub fn FileData.read(self, disk: Disk, range: Range, edit work: Work) -> u64 {
  var fingerprint = u64(0)
  @extents.each(range, (part, shift) => {
    disk.contents.each(part.shifted(shift), (addresses, stamp) => {
      work.add(addresses)
      source = mix(mix(0, stamp.author), stamp.base - shift)
      offsets = addresses.shifted(-shift)
      fingerprint = fingerprint +% mix(source, offsets.end) -% mix(source, offsets.start)
    })
  })

  fingerprint
}

pub fn mix(fingerprint: u64, number: Int) -> u64 {
  splitmix.mix(splitmix.mix(fingerprint +% splitmix.increment) +% u64.wrap(number))
}

pub fn FileData.write(edit self, edit disk: Disk, range: Range, author: Author, edit work: Work) {
  var offset = range.start
  while offset < range.end {
    (extent, shift) = @extent_for(edit disk, Range { start: offset, end: range.end })
    end = min(extent.end, range.end)
    addresses = Range { start: offset, end }.shifted(shift)
    disk.contents.set(addresses, Stamp { author, base: range.start + shift })
    work.add(addresses)
    @size = max(@size, end)
    offset = end
  }
}

// Returns the extent that has the first of the wanted bytes, and allocates it if there's none.
fn FileData.extent_for(edit self, edit disk: Disk, wanted: Range) -> (Range, Int) {
  var extent = Range {
    start: wanted.start - wanted.start % block_size,
    end: (wanted.end + min(wanted.start, max_reserve)).round_up(block_size),
  }

  if @extents.first_run_from(wanted.start) is some((next, next_shift)) {
    if next.start <= wanted.start { return (next, next_shift) }
    extent.end = min(extent.end, next.start)
  }

  shift = disk.allocate(extent.size()) - extent.start
  @extents.set(extent, shift)
  (extent, shift)
}

pub fn FileData.resize(edit self, edit disk: Disk, size: Int) {
  spare = Range.onward_from(size.round_up(block_size))
  @extents.each(spare, (part, shift) => disk.release(part.shifted(shift)))
  @extents.clear(spare)

  // The rest of the last block has to read as zeros if the file grows again.
  tail = Range { start: size, end: spare.start }
  @extents.each(tail, (part, shift) => disk.contents.clear(part.shifted(shift)))
  @size = size
}
