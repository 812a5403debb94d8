// The calls that open a path, and what their arguments ask for.
import ./syscall { PathArgument, Syscall }

// `flags` is a position among the arguments. `creat` has none, and always means the same.
pub data Opening { path: PathArgument, flags: Size? }

pub fn opening_of(name: [u8]) -> Opening? {
  match name {
    "open" => Opening { path: :plain(0), flags: 1 }
    "openat" | "openat2" => Opening { path: :at(1), flags: 2 }
    "creat" => Opening { path: :plain(0), flags: none }
    else => none
  }
}

pub fn Opening.asks(self, call: Syscall, flag: Str) -> Bool {
  position = @flags else return flag is "O_WRONLY" | "O_CREAT" | "O_TRUNC"
  call.has_flag(position, flag)
}

pub fn Opening.is_exclusive(self, call: Syscall) -> Bool {
  @asks(call, "O_EXCL") and @asks(call, "O_CREAT") and not @asks(call, "O_PATH")
}

// Returns the mode as a trace writes it.
pub fn Opening.mode(self, call: Syscall) -> Text {
  if @asks(call, "O_PATH") { return "r" }  // Linux ignores the other flags.

  var letters = ""
  if not @asks(call, "O_WRONLY") { letters.add("r") }
  if not @asks(call, "O_RDONLY") { letters.add("w") }
  if @asks(call, "O_TMPFILE") and call.outcome is :succeeded(_) {
    letters.add("cx")
  } else if @asks(call, "O_CREAT") {
    letters.add(if @asks(call, "O_EXCL") { "cx" } else { "c" })
  }

  if @asks(call, "O_TRUNC") { letters.add("t") }
  if @asks(call, "O_APPEND") { letters.add("a") }
  letters
}
