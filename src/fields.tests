test "times are exact to the nanosecond" {
  expect parse_seconds("2") == 2_000_000_000
  expect parse_seconds("0.25") == 250_000_000
  expect parse_seconds("1799447465.000000001") == 1_799_447_465_000_000_001
  expect parse_seconds("9223372036.854775807") == Int.max_value()
}

test "a time that's malformed or doesn't fit is refused" {
  word = each("", ".5", "1.", "-1", "1.-5", "1e3", "0.0000000001", "9223372036.854775808")
  expect parse_seconds(word) is none
}

test "words are split at blanks, up to a comment" {
  var fields = Fields("  files\t7/8  = ENOENT # why", 1)
  expect not fields.eat("file") and fields.eat("files")
  expect fields.thread() == Thread { process: 7, number: 8 }
  expect fields.answer() == :error(:missing)
  expect fields.is_at_end()
}

test "a mode has to read or write, and x needs c" {
  expect parse_mode("wcx") == Mode { writes: true, creates: true, is_exclusive: true }
  expect parse_mode("rat") == Mode { reads: true, appends: true, truncates: true }
  expect parse_mode(each("", "c", "wx", "r+")) is none
}

expect parse_thread("7") == parse_thread("7/7")
expect parse_thread("4294967296") is none
