// A simulated disk: which of its blocks are free, and what the others hold.
import sorted { SortedMap, SortedSet }
import ./range_map { Range, RangeMap }

pub const block_size = 4096

// The first block stands for all the file system's names and inodes, which it keeps in memory.
pub const metadata_block = Range { start: 0, end: block_size }

// Who made a file or a byte: a call's id, or minus the line that says it existed before the calls.
pub type Author = Int

// A trace doesn't have the bytes that were written, so each byte is known by its author, and by its
// place among that author's bytes, which is its address minus `base`. No two are alike.
pub data Stamp { author: Author, base: Int }

pub data DiskFull {}

pub type Disk {
  pub contents: RangeMap<Stamp>,        // An address that has no stamp reads as zero.
  free_ends: SortedMap<Int, Int>,       // The end of each free range, by its start.
  free_by_size: SortedSet<(Int, Int)>,  // The size and the start of each free range.
}

pub fn Disk.new(capacity: Int = 1 << 62) -> Disk {
  var disk = Disk {
    contents: RangeMap.new(),
    free_ends: SortedMap.new(),
    free_by_size: SortedSet.new(),
  }

  disk.add_free(Range { start: metadata_block.end, end: capacity })
  disk
}

// Returns the address of `size` bytes in a row, from the smallest free range that has room.
pub fn Disk.allocate(edit self, size: Int) -> Int {
  require size > 0, size % block_size == 0

  var large_enough = @free_by_size.iter().at_least((size, 0))
  (room, start) = large_enough.next() else fail DiskFull {}
  @remove_free(Range { start, end: start + room })
  if room > size { @add_free(Range { start: start + size, end: start + room }) }
  start
}

// Erases the blocks, so that their next owner can't read what they held.
pub fn Disk.release(edit self, blocks: Range) {
  @contents.clear(blocks)

  var merged = blocks
  if @free_ends.get(blocks.end) is some(end) {
    merged.end = end
    @remove_free(Range { start: blocks.end, end })
  }

  var earlier = @free_ends.iter().less_than(blocks.start).descending()
  if earlier.next() is some(neighbor) and neighbor.value == blocks.start {
    merged.start = neighbor.key
    @remove_free(Range { start: merged.start, end: blocks.start })
  }

  @add_free(merged)
}

fn Disk.add_free(edit self, range: Range) {
  _ = @free_ends.put(range.start, range.end)
  _ = @free_by_size.add((range.size(), range.start))
}

fn Disk.remove_free(edit self, range: Range) {
  _ = @free_ends.remove(range.start)
  _ = @free_by_size.remove((range.size(), range.start))
}

// What one call asks of the device.
pub data Work {
  requests: Int = 0,  // One for each run of consecutive addresses.
  bytes: Int = 0,
  start: Int = 0,  // Where the first request starts.
  end: Int = 0,    // Where the last request ends.
  syncs: Bool = false,
}

pub fn Work.add(edit self, addresses: Range) {
  if @requests == 0 { @start = addresses.start }
  if @requests == 0 or @end != addresses.start { @requests += 1 }
  @end = addresses.end
  @bytes += addresses.size()
}
