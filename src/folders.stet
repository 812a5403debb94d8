// Absolute paths, and the FOLDERs whose calls an import keeps.
import ./parse { printable }

// It has no `.`, no `..` and no slash at its end, so the root is empty.
pub type Absolute = List<u8>

// This knows of no links, so `..` just takes off the last name.
pub fn resolve(base: [u8], path: [u8]) -> Absolute {
  var resolved = Absolute()
  for part in [if path.starts_with("/") { "".bytes } else { base }, path] {
    for name in part.split('/') {
      match name {
        "" | "." => {}
        ".." => resolved.truncate(resolved.find_last('/') else 0)
        else => {
          resolved.push('/')
          resolved.extend(name)
        }
      }
    }
  }

  resolved
}

pub fn is_within(path: [u8], folder: [u8]) -> Bool {
  path.strip_prefix(folder) is some(rest) and (rest.is_empty() or rest[0] == '/')
}

// Writes a path as a trace does.
pub fn escaped(path: [u8]) -> Text {
  if path.is_empty() { "/" } else { path.percent_encode(printable) }
}

pub type Folders { paths: List<Absolute> }

pub fn Folders.new(paths: [List<u8>]) -> Folders {
  Folders { paths: paths.map(path => resolve("", path)) }
}

// Whether the path is a FOLDER, or is in one.
pub fn Folders.hold(self, path: [u8]) -> Bool { @paths.any(folder => is_within(path, folder)) }

// Whether the path is a FOLDER, or has one in it.
pub fn Folders.lie_in(self, path: [u8]) -> Bool { @paths.any(folder => is_within(folder, path)) }
