// One system call as `strace -T -y` writes it, such as `read(3</in>, "AC"..., 9) = 9 <0.000010>`.
import ./fields { parse_seconds, parse_u32 }
import ./trace { BadLine, Descriptor, Nanos }

const word_bytes = ascii_set_where(c => c.is_letter() or c.is_digit() or c == '_' or c == '?')
const digits = ascii_set("0123456789")
const octal_digits = ascii_set("01234567")

// The log's lines on which a call began and returned, which differ if strace split it.
pub data Lines { first: Int, last: Int }

pub data Syscall {
  lines: Lines,
  start: Nanos,
  end: Nanos = 0,
  name: [u8],
  arguments: List<[u8]> = [],
  pipes: List<[u8]> = [],  // All that its arguments show, such as `pipe:[70]`.
  files: List<[u8]> = [],  // Likewise for descriptors that have a path, such as `3</in>`.
  outcome: Outcome = :unknown,
}

// An interrupted call counts as failed. One that has no result is unknown.
pub type Outcome = succeeded(value: [u8]) | failed(error: [u8]) | unknown

// A descriptor, with the path or the other target that -y shows for it.
pub data Target { number: Descriptor, path: List<u8>, is_deleted: Bool }

// Where a call's path is among its arguments. In calls such as `openat`, a folder comes before it.
pub type PathArgument = plain(Size) | at(Size)

pub fn malformed(line: Int, expected: Str) -> BadLine {
  BadLine { line, problem: "expected {expected}, as strace -f -ttt -T -y writes it" }
}

// A trace is written to the microsecond, like the log.
pub fn parse_time(word: [u8]) -> Nanos? {
  if (try word.cut('.').1).size > 6 { return none }
  parse_seconds(word)
}

// Reads a call that has no second half.
pub fn parse_unfinished(text: [u8], start: Nanos, lines: Lines) -> Syscall {
  parse_call(text, start, lines).0
}

pub fn parse(text: [u8], start: Nanos, lines: Lines) -> Syscall {
  (unfinished, rest) = parse_call(text, start, lines)
  var call = unfinished
  ending = rest.trim_start().strip_prefix("= ") else fail call.expected("a call's result")
  (value, timing) = ending.cut_last_bytes(" <")
  duration = parse_time(timing?.strip_suffix(">") else "") else {
    if ending.starts_with("?") { return call }
    fail call.expected("the call's duration")
  }

  if value is "?" { return call }
  call.end = start.checked_add(duration) else fail call.expected("an end before 2^63 ns")
  call.outcome = if (value.strip_prefix("-1 ") else value.strip_prefix("? ")) is some(error) {
    :failed(error.cut(' ').0)
  } else if (value.strip_prefix("-") else value).skip(0, digits) > 0 {
    :succeeded(value)
  } else {
    fail call.expected("a call's result")
  }

  call
}

// Also returns what follows the closing parenthesis, if there is one.
fn parse_call(text: [u8], start: Nanos, lines: Lines) -> (Syscall, [u8]) {
  opening = text.skip(0, word_bytes)
  if opening == 0 or text.get(opening) != '(' { fail malformed(lines.first, "a call") }

  Parts { items, pipes, files, rest } = parse_parts(text, opening)
  (Syscall { lines, start, name: text[..opening], arguments: items, pipes, files }, rest)
}

// What's between commas, with the pipes and the files that it shows.
data Parts {
  items: List<[u8]> = [],
  pipes: List<[u8]> = [],
  files: List<[u8]> = [],
  rest: [u8] = "",
}

// Reads from an opening bracket to a closing parenthesis, or else to the end.
fn parse_parts(text: [u8], opening: Size) -> Parts {
  var parts = Parts {}, at = opening + 1, item_start = at, depth = 0
  while at < text.size and not (depth == 0 and text[at] == ')') {
    match text[at] {
      '"' => at = closing_quote(text, at)
      '<' if begins_target(text, at) => {
        target = text[at + 1..].cut('>').0
        if target.starts_with("pipe:") { parts.pipes.push(target) }
        if target.starts_with("/") and text[at - 1].is_digit() {
          parts.files.push(descriptor_around(text, at, at + target.size + 2))
        }

        at += target.size + 1
      }
      '(' | '[' | '{' => depth += 1
      ')' | ']' | '}' if depth > 0 => depth -= 1
      ',' if depth == 0 => {
        parts.items.push(text[item_start..at].trim())
        item_start = at + 1
      }
      else => {}
    }

    at += 1
  }

  end = min(at, text.size)
  parts.items.push(text[item_start..end].trim())
  parts.rest = text[min(end + 1, text.size)..]
  parts
}

// Returns what an array or a structure holds. Anything else, such as `NULL` or `...`, holds
// nothing.
pub fn items(text: [u8]) -> List<[u8]> {
  ['[', .., ']'] | ['{', .., '}'] = text else return []
  parse_parts(text[..text.size - 1], 0).items
}

// Returns the value of a structure's field.
pub fn field(structure: [u8], name: Str) -> [u8]? {
  item = try items(structure).first_where(item => item.cut('=').0 == name.bytes)
  item.cut('=').1
}

// Returns the text's size if the string never ends.
fn closing_quote(text: [u8], opening: Size) -> Size {
  var at = opening + 1
  while at < text.size and text[at] != '"' {
    at += if text[at] == '\\' { 2 } else { 1 }
  }

  min(at, text.size)
}

// Other angle brackets are shifts, as in `1<<CAP_CHOWN`, or strace's own remarks.
fn begins_target(text: [u8], at: Size) -> Bool {
  (text[at - 1].is_digit() or text[..at].ends_with("AT_FDCWD")) and text.get(at + 1) != '<'
}

// Adds the number before a path in angle brackets, and any mark after it.
fn descriptor_around(text: [u8], opening: Size, end: Int) -> [u8] {
  var start = opening
  while start > 0 and text[start - 1].is_digit() { start -= 1 }
  rest = text[min(end, text.size)..]
  text[start..text.size - (rest.strip_prefix("(deleted)") else rest).size]
}

pub fn Syscall.expected(self, what: Str) -> BadLine { malformed(@lines.last, what) }

pub fn Syscall.argument(self, position: Size) -> [u8] {
  @arguments.get(position) else fail @expected("more arguments")
}

// Whether the argument has the flag, by itself or within a structure.
pub fn Syscall.has_flag(self, position: Size, flag: [u8]) -> Bool {
  text = @argument(position)
  var at = 0
  while at < text.size {
    end = text.skip(at, word_bytes)
    if text[at..end] == flag { return true }
    at = end + 1
  }

  false
}

// As in `statx`, NULL is an empty string.
pub fn Syscall.string(self, position: Size) -> List<u8> {
  if @argument(position) is "NULL" { return [] }
  text = @argument(position).strip_prefix("\"")?.strip_suffix("\"")
  unescape(text else fail @expected("a path"))
}

// Returns the digits at the start of an argument or a result, such as the 3 of `3</in>`.
pub fn Syscall.number(self, text: [u8]) -> Int {
  text[..text.skip(0, digits)].parse_digits(10) else fail @expected("a number")
}

pub fn Syscall.thread_number(self, text: [u8]) -> u32 {
  u32.of(@number(text)) else fail @expected("a thread's number")
}

// Reads `70`, or the first number of `[70] => [80]`. Returns none if the call uses the position.
pub fn Syscall.offset(self, position: Size) -> Int? {
  text = @argument(position)
  if text is "NULL" | "-1" { none } else { @number(text.strip_prefix("[") else text) }
}

pub fn Syscall.target(self, text: [u8]) -> Target {
  parse_target(text) else fail @expected("a descriptor with its path")
}

pub fn Syscall.targets(self) -> List<Target> { @files.filter_map(parse_target) }

fn parse_target(text: [u8]) -> Target? {
  Target {
    number: try parse_u32(text.cut('<').0),
    path: try shown_path(text),
    is_deleted: text.ends_with(">(deleted)"),
  }
}

fn shown_path(text: [u8]) -> List<u8>? {
  (path, some(_)) = (try text.cut('<').1).cut('>') else return none
  unescape(path)
}

// Returns the working folder, if the call shows it.
pub fn Syscall.working_folder(self) -> List<u8>? {
  shown_path(try @arguments.first_where(argument => argument.starts_with("AT_FDCWD<")))
}

fn unescape(text: [u8]) -> List<u8> {
  var bytes = List<u8>(), rest = text
  loop {
    (plain, escaped) = rest.cut('\\')
    bytes.extend(plain)
    escape = escaped else return bytes
    letter = escape.first() else return bytes
    octal = escape.first_items(3).span(octal_digits)
    bytes.push(
      if octal.parse_digits_max(8, 255) is some(code) { u8(code) } else { control(letter) }
    )
    rest = escape[max(octal.size, 1)..]
  }
}

fn control(letter: u8) -> u8 {
  if "tnvfr".find(letter) is some(position) { u8(9 + position) } else { letter }
}
