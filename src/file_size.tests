test "the example at the top of file_size.stet" {
  var file = FileSize(may_have_existed: true)
  file.read(Range { start: 0, end: 20 }, none, line: 1)
  expect file.min_start == 20 and file.starting() == 20

  expect file.write(Range { start: 90, end: 100 }) == 100
  slack = file.slack()
  expect slack == 100 and file.append(5) == 105

  // A hole that nothing has read asks for no more of a start.
  file.resize(300)
  expect file.starting() == 20

  file.read(Range { start: 0, end: 300 }, none, line: 5)
  expect file.starting() == 295

  file.read(Range { start: 105, end: 255 }, slack, line: 6)
  expect file.max_start == 145 and file.starting() == 145
}
