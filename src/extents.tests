import ./disk { DiskFull }

// Offsets are multiples of this, so that most of them fall inside a block.
const cell = 1024

type Cells = Int where 0 <= it <= 12
type Which = Int where 0 <= it <= 1
type Step = write(Which, start: Cells, count: Cells) | resize(Which, Cells)

// A cell of the model has the write that filled it, and the cell at which that write began.
data Source { author: Author, start: Int }

fn cells(start: Int, end: Int) -> Range { Range { start: start * cell, end: end * cell } }

// The fingerprint of one cell, in a file of its own that only had that one write.
fn fingerprint_alone(source: Source, at: Int) -> u64 {
  var disk = Disk(), file = FileData(), work = Work {}
  file.write(edit disk, cells(source.start, at + 1), source.author, edit work)
  file.read(disk, cells(at, at + 1), edit work)
}

test "two files on one disk each read back what was last written to them" (steps: List<Step>) {
  var disk = Disk(), files = [FileData(), FileData()], work = Work {}
  var models = [List<Source?>(), List<Source?>()]
  for author, step in steps {
    match step {
      :write(which, start, count) => {
        files[which].write(edit disk, cells(start, start + count), author, edit work)
        for at in start..start + count {
          models[which].grow_to(at + 1, none)
          models[which][at] = Source { author, start }
        }
      }
      :resize(which, size) => {
        files[which].resize(edit disk, size * cell)
        models[which].truncate(size)
        models[which].grow_to(size, none)
      }
    }
  }

  for which, model in models {
    expect files[which].size == model.size * cell
    var whole = u64(0)
    for at, source in model {
      expected = if source is some(written) { fingerprint_alone(written, at) } else { 0 }
      expect files[which].read(disk, cells(at, at + 1), edit work) == expected
      whole = whole +% expected
    }

    expect files[which].read(disk, cells(0, model.size), edit work) == whole
  }
}

test "a fingerprint depends on the write, where it landed and which of its bytes are read" {
  var seen = Set<u64>()
  for (author, start, at) in [(0, 0, 0), (0, 0, 1), (1, 0, 1), (0, 1, 1)] {
    seen.add(fingerprint_alone(Source { author, start }, at))
  }

  expect seen.size == 4 and not seen.has(0)
}

test "files that grow side by side stay in few extents" {
  var disk = Disk(), files = [FileData(), FileData()], writing = Work {}, reading = Work {}
  for at in 0..1000 {
    for edit file in files { file.write(edit disk, cells(at, at + 1), at, edit writing) }
  }

  _ = files[0].read(disk, cells(0, 1000), edit reading)
  expect reading.requests == 8 and reading.bytes == 1000 * cell
}

test "a shrunken file's blocks are reused" {
  var disk = Disk(3 * block_size), first = FileData(), second = FileData(), work = Work {}
  first.write(edit disk, cells(0, 8), 0, edit work)
  expect second.write(edit disk, cells(0, 4), 1, edit work) fails DiskFull {}
  first.resize(edit disk, 1)
  second.write(edit disk, cells(0, 4), 1, edit work)
  expect second.size == block_size
}
