// Reads the lines of a log from `strace -f -ttt -T -y`, and joins the halves of each split call.
import ./fields { parse_u32 }
import ./syscall { Lines, Syscall, malformed }
import ./trace { BadLine, Nanos }

// The kernel's number for a thread, which is all that a log gives.
pub type Tid = u32

// A call is whole in both of its events, so what it will return is known when it begins.
pub type Event =
  | began(read Syscall)
  | returned(read Syscall)
  | ended(line: Int, time: Nanos)
  | superseded(by: Tid)  // That thread's `execve` gives it this one's number.

data Line { thread: Tid, time: Nanos, content: Content }

type Content =
  | whole([u8])
  | first_half([u8])
  | second_half(name: [u8], rest: [u8])
  | ended
  | superseded(by: Tid)
  | notice

// A call's first half, as a position among the lines, for each thread that's in the middle of one.
type Unfinished = Map<Tid, Int>

pub fn each_event<E>(lines: [[u8]], visit: fn(Tid, Event) fails E | BadLine) {
  second_halves = find_second_halves(lines)
  var unfinished = Unfinished()
  for at, text in lines {
    number = at + 1
    line = parse_line(text, number)
    first_half = advance(edit unfinished, line, at)
    if line.content is :whole(_) | :first_half(_) and first_half is some(earlier) {
      fail malformed(number, "the rest of the call on line {earlier + 1}")
    }

    match line.content {
      :whole(call_text) => {
        call = syscall.parse(call_text, line.time, Lines { first: number, last: number })
        visit(line.thread, :began(call))
        visit(line.thread, :returned(call))
      }
      :first_half(half) => {
        if second_halves.get(at) is some(last) {
          with_joined(lines, at, last, call => visit(line.thread, :began(call)))
        } else {
          call = syscall.parse_unfinished(half, line.time, Lines { first: number, last: number })
          visit(line.thread, :began(call))
        }
      }
      :second_half(_, _) => {
        first = first_half else fail malformed(number, "this call's first half above it")
        with_joined(lines, first, at, call => visit(line.thread, :returned(call)))
      }
      :ended => visit(line.thread, :ended(number, line.time))
      :superseded(other) => visit(line.thread, :superseded(other))
      :notice => {}
    }
  }
}

// If the line is the second half of a call, returns the line of its first.
pub fn first_half_of(lines: [[u8]], line: Int) -> Int? {
  for first, second in find_second_halves(lines) {
    if second + 1 == line { return first + 1 }
  }

  none
}

// Maps the position of each first half to that of its second. It passes over whatever is malformed,
// so that the first such line is the one that's refused.
fn find_second_halves(lines: [[u8]]) -> Map<Int, Int> {
  var unfinished = Unfinished(), found = Map<Int, Int>()
  for at, text in lines {
    line = parse_line(text, at + 1) catch _ { continue }
    if advance(edit unfinished, line, at) is some(first) and line.content is :second_half(_, _) {
      with_joined(lines, first, at, _ => { found[first] = at }) catch BadLine(_) {}
    }
  }

  found
}

// Returns the call that was unfinished in the line's thread.
fn advance(edit unfinished: Unfinished, line: Line, at: Int) -> Int? {
  if line.content is :notice { return none }
  earlier = unfinished.swap_remove(line.thread)
  if line.content is :first_half(_) { unfinished[line.thread] = at }
  if line.content is :superseded(other) and unfinished.swap_remove(other) is some(execve) {
    unfinished[line.thread] = execve
  }

  earlier
}

fn with_joined<E>(lines: [[u8]], first: Int, last: Int, use: fn(Syscall) fails E | BadLine) {
  beginning = parse_line(lines[first], first + 1)
  (:first_half(half), :second_half(name, rest)) = (
    beginning.content,
    parse_line(lines[last], last + 1).content,
  ) else panic("only halves are paired")
  if half.cut('(').0 != name {
    fail malformed(last + 1, "the rest of the call on line {first + 1}")
  }

  text = concat([half, rest])
  use(syscall.parse(text, beginning.time, Lines { first: first + 1, last: last + 1 }))
}

fn parse_line(text: [u8], number: Int) -> Line {
  (thread_word, after_thread) = text.cut(' ')
  thread = parse_u32(thread_word) else fail malformed(number, "a thread's number")
  (time_word, rest) = (after_thread else "").trim_start().cut(' ')
  time = syscall.parse_time(time_word) else fail malformed(number, "a time in seconds")
  content = parse_content(rest else "") else fail malformed(number, "a call, a signal or an exit")
  Line { thread, time, content }
}

fn parse_content(text: [u8]) -> Content? {
  if text.strip_prefix("+++ ") is some(marked) {
    news = try marked.strip_suffix(" +++")
    if news.starts_with("exited with ") or news.starts_with("killed by ") { return :ended }
    return :superseded(try parse_u32(try news.strip_prefix("superseded by execve in pid ")))
  }

  if text.starts_with("--- ") and text.ends_with(" ---") { return :notice }
  if text.strip_prefix("<... ") is some(resumed) {
    if text.ends_with("<detached ...>") { return :notice }
    (name, rest) = resumed.cut_bytes(" resumed>")
    return :second_half(name, try rest)
  }

  // These end in `<unfinished ...>`, `<detached ...>` or `<pid changed to 10 ...>`.
  if text.ends_with(" ...>") { :first_half(text.cut_last_bytes(" <").0) } else { :whole(text) }
}
