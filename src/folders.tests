test "a path becomes absolute and plain" {
  (path, resolved) = each(
    ("a", "/data/run/a"),
    ("./a//b/", "/data/run/a/b"),
    ("../lane 1%é", "/data/lane%201%25%C3%A9"),
    ("/x/../y/.", "/y"),
    ("../../..", "/"),
    ("...", "/data/run/..."),
  )
  expect escaped(resolve("/data/run", path)) == resolved
}

test "a FOLDER holds itself and what's in it, however it's spelled" {
  folders = Folders([copy each("/data/run", "/data//run/", "/data/x/../run").bytes])
  expect folders.hold("/data/run") and folders.hold("/data/run/a")
  expect not folders.hold("/data/run2") and not folders.hold("/data")
  expect folders.lie_in("/data")
    and not folders.lie_in("/dat")
    and not folders.lie_in("/data/run/a")
}

expect Folders([copy "/".bytes]).hold("/a") and not Folders([copy "/".bytes]).hold("pipe:[70]")
