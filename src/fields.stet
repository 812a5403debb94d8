// Reads the words of one line of a trace, and checks the range of each number.
import ./trace { Answer, BadLine, ByteCount, Descriptor, Errno, Mode, Nanos, Thread, Whence }

const blank = ascii_set(" \t")
const second_places = 9

pub type Fields { rest: [u8], pub readonly line: Int }

pub fn Fields.new(text: [u8], line: Int) -> Fields {
  Fields { rest: text[text.skip(0, blank)..], line }
}

// A comment counts as the end of the line.
pub fn Fields.is_at_end(self) -> Bool { @rest.is_empty() or @rest[0] == '#' }

pub fn Fields.expected(self, what: Str) -> BadLine {
  BadLine { line: @line, problem: "expected {what}" }
}

// Returns an empty word at the end of the line.
pub fn Fields.word(edit self) -> [u8] {
  text = @rest
  end = text.find_in_or_end(blank)
  @rest = text[text.skip(end, blank)..]
  text[..end]
}

pub fn Fields.eat(edit self, keyword: [u8]) -> Bool {
  after = @rest.strip_prefix(keyword) else return false
  if not after.is_empty() and not blank.has(after[0]) { return false }
  @rest = after[after.skip(0, blank)..]
  true
}

pub fn Fields.seconds(edit self) -> Nanos {
  parse_seconds(@word()) else fail @expected("a time in seconds, with at most 9 decimal places")
}

pub fn parse_seconds(word: [u8]) -> Nanos? {
  (whole, fraction) = word.cut('.')
  nanos = try (try whole.parse_digits(10)).checked_mul(1_000_000_000)
  digits = fraction else return Nanos.of(nanos)
  if digits.size > second_places { return none }

  var part = try digits.parse_digits(10)
  for _ in digits.size..second_places { part *= 10 }
  Nanos.of(try nanos.checked_add(part))
}

pub fn Fields.byte_count(edit self) -> ByteCount {
  @word().parse_digits_max(10, trace.max_bytes)
    else fail @expected("a number of bytes, from 0 to 2^60")
}

pub fn Fields.distance(edit self) -> Int {
  @word().to_int() else fail @expected("a distance in bytes")
}

pub fn Fields.whence(edit self) -> Whence {
  Whence.from_name(@word().utf8_lossy()) else fail @expected("set, cur or end")
}

pub fn Fields.descriptor(edit self) -> Descriptor {
  parse_u32(@word()) else fail @expected("a file descriptor")
}

pub fn Fields.thread(edit self) -> Thread {
  parse_thread(@word()) else fail @expected("a thread, as PID or PID/TID")
}

fn parse_thread(word: [u8]) -> Thread? {
  (process, number) = word.cut('/')
  Thread { process: try parse_u32(process), number: try parse_u32(number else process) }
}

pub fn parse_u32(word: [u8]) -> u32? { u32.of(try word.parse_digits(10)) }

pub fn Fields.mode(edit self) -> Mode {
  parse_mode(@word()) else fail @expected("a mode: r, w or rw, and any of a, c, cx and t")
}

fn parse_mode(word: [u8]) -> Mode? {
  var mode = Mode {}
  for letter in word {
    match letter {
      'r' => mode.reads = true
      'w' => mode.writes = true
      'a' => mode.appends = true
      'c' => mode.creates = true
      'x' => mode.is_exclusive = true
      't' => mode.truncates = true
      else => return none
    }
  }

  if (mode.reads or mode.writes) and (mode.creates or not mode.is_exclusive) { mode } else { none }
}

// Reads `= RESULT`, if it's there.
pub fn Fields.answer(edit self) -> Answer? {
  if not @eat("=") { return none }
  parse_answer(@word())
    else fail @expected("a number, or one of {Errno.all.map(errno => errno.code).join(" ")}")
}

fn parse_answer(word: [u8]) -> Answer? {
  if word.parse_digits(10) is some(value) { return :value(value) }
  :error(try Errno.all.first_where(errno => errno.code.bytes == word))
}
