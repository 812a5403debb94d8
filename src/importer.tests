fn converted(log: Str) -> Imported { convert(log, Folders([copy "/data".bytes])) }

test "a file that's made where a pipe or a link has been is new, and keeps its holes" {
  made = each(
    `mknod("/data/a", S_IFIFO|0666)`,
    `symlink("in", "/data/a")`,
    `link("/data/in", "/data/a")`,
  )
  (freed, first_line) = each(
    (`unlink("/data/a")`, "folder /data"),
    (`rename("/data/a", "/data/b")`, "folder /data"),
    (`rename("/data/c", "/data/a")`, "file /data/c 9"),
  )
  log = """
    10 1.0 {made} = 0 <0.0>
    10 1.0 {freed} = 0 <0.0>
    10 1.0 open("/data/a", O_RDWR|O_CREAT) = 3</data/a> <0.0>
    10 1.0 ftruncate(3</data/a>, 9) = 0 <0.0>
    10 1.0 read(3</data/a>, 0x10, 9) = 9 <0.0>
    """
  expect converted(log).lines[0] == first_line
}

test "copies may take longer in all than any one call can, and the first may be split" {
  copying = "sendfile(4<socket:[90]>, 3</data/a>, NULL, 9"
  log = """
    10 1.0 open("/data/a", O_RDONLY) = 3</data/a> <0.0>
    10 1.0 {copying} <unfinished ...>
    10 1.0 <... sendfile resumed>) = 9 <9000000000.0>
    10 1.0 {copying}) = 9 <9000000000.000001>
    """
  expect converted(log).warnings[0]
    .contains("for 18000000000.000001 seconds, the first on line 3 (the call began on line 2).")
}
