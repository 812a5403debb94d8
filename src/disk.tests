const block_count = 16

type Blocks = Int where 1 <= it <= 6
type Step = allocate(Blocks) | release(u8)

test "no block is given out twice, and the disk is only full if no free run is long enough" (
  steps: List<Step>,
) {
  var disk = Disk(block_count * block_size), held = List<Range>()
  var is_free = List.filled_by(block_count, block => block > 0)
  for step in steps {
    match step {
      :allocate(count) => {
        if not any first in 0..=block_count - count {
          not is_free[first..first + count].has(false)
        } {
          expect disk.allocate(count * block_size) fails DiskFull {}
          continue
        }

        start = disk.allocate(count * block_size)
        held.push(Range { start, end: start + count * block_size })
        for block in start / block_size..start / block_size + count {
          expect is_free[block]
          is_free[block] = false
        }
      }
      :release(choice) => if not held.is_empty() {
        range = held.swap_remove(Int(choice) % held.size)
        disk.release(range)
        is_free[range.start / block_size..range.end / block_size].fill(true)
      }
    }
  }
}

test "consecutive addresses make one request" {
  var work = Work {}
  for start in [10, 15, 40] { work.add(Range { start, end: start + 5 }) }
  expect work == Work { requests: 2, bytes: 15, start: 10, end: 45 }
}
