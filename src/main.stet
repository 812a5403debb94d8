// retrace: replays a trace of file calls on simulated storage devices.
import cli
import io
import parallel
import system
import ./device { BadDevice, Device }
import ./disk { DiskFull }
import ./early_waits
import ./folders { Folders }
import ./graph { Edge }
import ./importer { NothingUnder }
import ./infer
import ./left_out { BadPid }
import ./parse { Parser }
import ./replay { Diverged }
import ./report { Calls, Run }
import ./schedule
import ./timeline { TooLong }
import ./trace { BadLine, Call, Trace }
import ./workload { Timed, Workload }

// Replays a trace of file calls on simulated storage devices.
type Command =
  | run(trace: cli.FileOrDash, RunOptions)      // time the trace on each device
  | deps(trace: cli.FileOrDash)                 // list which lines depend on which
  | import(log: cli.FileOrDash, ImportOptions)  // make a trace from strace -f -ttt -T -y -o LOG

data RunOptions {
  // hdd, nas, ssd or nvme, or as in ssd,depth=4 or san,delay=1ms,rate=2G,depth=8
  devices: List<Text>,
  ignore_threads: Bool,  // make each call as soon as its dependencies allow, with no compute time
  full: Bool,            // list every call of each limiting chain

  // leave out a process, such as a monitor, and all that it forks
  without: List<cli.AnyText>,
}

data ImportOptions {
  under: FolderNames,  // keep what's done to this folder, or to anything in it
}

type FolderNames = List<FolderName> where not it.is_empty(), "is needed"
type FolderName = Text where it.starts_with("/"), "has to be an absolute path"

Command is cli.Cli
ImportOptions is cli.Cli { under as "--under FOLDER" }
RunOptions is cli.Cli { devices as "-d --device DEVICE", without as "--without PID" }

fn read_trace(file: cli.FileOrDash) -> Trace {
  var parser = Parser()
  io.reader_or_stdin(file.path()).each_line(line => parser.add_line(line))
  parser.finish()
}

fn run(file: cli.FileOrDash, options: RunOptions) {
  devices: List<Device> = if options.devices.is_empty() {
    device.presets
  } else {
    options.devices.map(description => device.parse(description))
  }

  pids = options.without.map(word => left_out.parse_pid(word.text()))
  Workload { timed, script } = Workload(read_trace(file), without: pids)
  Timed { recording, steps, graph } = take timed
  plan = if options.ignore_threads {
    schedule.ignoring_threads(graph)
  } else {
    schedule.with_threads(recording, steps, graph)
  }

  runs = parallel.map(devices, target => Run {
    device: target.name,
    chain: replay.run(script, plan, target),
  })

  if not options.ignore_threads { warn_of_early_waits(recording) }

  calls = Calls { recording, steps }
  left_out_count = script.recording.calls.size - recording.calls.size
  io.with_stdout(write => {
    write("{report.overview(script.recording, left_out_count)}\n{report.totals(runs)}")
    for finished in runs {
      write("\nThe chain of calls that limits {finished.device}:\n")
      if options.full {
        calls.write_chain(finished.chain, write)
      } else {
        write(calls.chain_summary(finished.chain))
      }
    }
  })
}

fn warn_of_early_waits(recording: Trace) {
  lines = early_waits.lines(recording)
  first = lines.first() else return
  count = lines.size.with_noun("wait is", "waits are")
  advice = "A wait belongs where it returned, below the calls that it waited for"
  warn("{count} listed too early, the first on line {first}. {advice}")
}

fn warn(warning: Str) {
  Log.line("retrace: warning: {system.unquoted_line(warning)}")
}

fn list_dependencies(file: cli.FileOrDash) {
  // No line says that a read depends on a read.
  claim before dependency_line(listed, edge) {
    not (trace.is_read(listed, edge.call) and trace.is_read(listed, edge.before))
  }

  recording = read_trace(file)
  graph = infer.analyze(recording).graph
  calls = recording.calls
  io.with_stdout(write => graph.each_pair(edge => write(dependency_line(calls, edge))))
}

fn dependency_line(calls: [Call], edge: Edge) -> Text {
  "{calls[edge.call].line} after {calls[edge.before].line} {edge.reason.name}\n"
}

fn import_log(file: cli.FileOrDash, options: ImportOptions) {
  log = io.reader_or_stdin(file.path()).read_all()
  imported = importer.convert(log, Folders(options.under.map(name => system.raw_name_bytes(name))))
  for warning in imported.warnings { warn(warning) }
  io.with_stdout(
    write => for line in imported.lines {
      write(line.text)
      write("\n")
    }
  )
}

fn execute(command: Command) {
  match command {
    :run(file, options) => run(file, options)
    :deps(file) => list_dependencies(file)
    :import(file, options) => import_log(file, options)
  }
}

fn report_error(exit_code: u8, message: Str) -> u8 {
  io.report(exit_code, "retrace: {system.unquoted_line(message)}")
}

fn main() -> u8 {
  command = cli.read<Command>("retrace") catch e { return cli.report(e) }
  execute(command) catch failure {
    return match failure {
      BadLine(bad) => report_error(1, "line {bad.line}: {bad.problem}")
      NothingUnder(_) => report_error(1, "the log has nothing under any FOLDER")
      DiskFull(_) => report_error(1, "the files don't fit on the simulated disk of 2^62 bytes")
      TooLong(_) => report_error(1, "a replay would take more than 292 years")
      BadDevice(bad) => report_error(2, "--device: {bad.problem}")
      BadPid(bad) => report_error(2, "--without: {bad.problem}")
      io.Error(e) => report_error(2, "{e}")
      Diverged(:call(line)) => report_error(3, "bug: line {line} had another result in a replay")
      Diverged(:final_files) => report_error(3, "bug: a replay left different files")
    }
  }

  0
}
