// Ways for tests to make traces.
import ./parse { Parser }
import ./trace { Trace }

pub fn parsed(text: [u8]) -> Trace {
  var parser = Parser()
  for line in text.lines() { parser.add_line(line) }
  parser.finish()
}
