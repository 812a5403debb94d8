// This folder tests `import`, with a file for each subject. A test writes its log out, or has
// `log_of` write it if the times don't matter, and then gives it to `imported`. If it only asks
// what a few calls turn into, `translated` answers in one line.
import server/scenarios { CommandResult }
import ../folders { Folders }
import ../main { retrace }
import ../translator

const under: List<Text> = ["/data", "/mnt/scratch"]

pub const open_a = `open("/data/a", O_RDWR) = 3</data/a>`

pub const why_lost =
  "A mapped file can't be followed, nor can a descriptor whose open isn't in the log, or io_submit"

// Takes calls with ; between them. Each takes no time, and is thread 10's unless it names another.
pub fn log_of(calls: Str) -> Text {
  var log = ""
  for part in calls.split(';') {
    line = part.trim()
    if line.is_empty() { continue }
    (thread, text) = if line[0].is_digit() { line.cut(' ') } else { ("10", some(line)) }
    is_untimed = line.ends_with(" ...>") or line.ends_with("+++")
    log.add("{thread} 1.0 {text else ""}{if is_untimed { "" } else { " <0.0>" }}\n")
  }

  log
}

// As many lines as the calls take, in which nothing happens.
pub fn padding_for(calls: Str) -> Text {
  log_of("sched_yield() = 0;".repeat(log_of(calls).count("\n")))
}

pub fn imported(log: [u8]) -> CommandResult {
  retrace("import - --under {under.join(" --under ")}", log)
}

// Takes calls as `log_of` does, and returns the trace's in the same form, with no threads. It stops
// before the starting files are worked out, so the calls needn't make sense together, and none is
// dropped as contradicted. An `unlink` that may yet be dropped as needless ends in `if used`.
// `after` has calls that come first, and whose own lines aren't returned.
pub fn translated(calls: Str, after: Str = "") -> Text {
  above = log_of(after)
  log = above + log_of(calls)
  draft = translator.translate(log.bytes.lines(), Folders(under.map(folder => copy folder.bytes)))
  draft.entries
    .filter(entry => entry.line > above.count("\n"))
    .map(entry => entry.words + if entry.detail.hint is :unlink_if_used { " if used" } else { "" })
    .join("; ")
}
