// The command line and its exit codes. Each command's rules are tested in run_tests/ and
// import_tests/, and a module's own workings in the file beside it.
import server/scenarios { CommandResult, run_command }

with scenarios

// Runs the real main on a new simulated machine, whose disk has just these files.
pub fn retrace(arguments: Str, input: [u8] = [], files: [(Str, [u8])] = []) -> CommandResult {
  var ended = CommandResult {}
  scenarios.run(main, autostart: false, files: files, scene: () => {
    ended = run_command(arguments, input)
  })

  ended
}

test "a bad trace exits with 1, and one that can't be read with 2" {
  expect retrace("run -", "\n0 0 1 close x")
    == CommandResult { exit_code: 1, stderr: "retrace: line 2: expected a file descriptor\n" }
  expect retrace("run x")
    == CommandResult { exit_code: 2, stderr: "retrace: \"x\": no such file or folder\n" }
}

test "a bad device exits with 2" {
  stderr = "retrace: --device: the depth has to be a number above 0\n"
  expect retrace("run - -d ssd,depth=0", each("", "0 0 1 mkdir /d\n"))
    == CommandResult { exit_code: 2, stderr }
}

test "a FOLDER is required, and has to be absolute" {
  ended = retrace(each("import -", "import - --under /data --under data"))
  expect ended.exit_code == 2 and ended.stdout == "" and ended.stderr.contains("--under")
}
