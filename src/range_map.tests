const position_count = 12

type Position = Int where 0 <= it <= position_count
data Change { start: Position, end: Position, value: u8? }

fn RangeMap.spelled_out(self, range: Range) -> List<V?> {
  var values = List<V?>.filled(position_count, none)
  @each(range, (part, value) => {
    for position in part.start..part.end { values[position] = value }
  })

  values
}

test "agrees with a value for each position" (changes: List<Change>, from: Position, to: Position) {
  var map = RangeMap<u8>.new(), model = List<u8?>.filled(position_count, none)
  for change in changes {
    range = Range { start: change.start, end: change.end }
    if change.value is some(value) { map.set(range, value) } else { map.clear(range) }
    for position in change.start..change.end { model[position] = change.value }

    expect map.spelled_out(Range.onward_from(0)) == model
    expect map.spelled_out(Range { start: from, end: to })
      == List.filled_by(position_count, at => if from <= at < to { model[at] } else { none })
  }
}

test "clearing the middle of a run leaves both ends" {
  var map = RangeMap<u8>.new()
  map.set(Range.onward_from(2), 7)
  map.clear(Range { start: 4, end: 6 })
  expect map.first_run_from(3) == (Range { start: 2, end: 4 }, 7)
  expect map.first_run_from(4) == (Range.onward_from(6), 7)
}
