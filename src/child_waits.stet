// The calls that wait for a child process.
import ./strace_log { Tid }
import ./syscall { Syscall }

// Where such a call says which child it found.
type Answer = in_result | in_siginfo

fn answer_of(name: [u8]) -> Answer? {
  match name {
    "wait4" | "waitpid" => :in_result
    "waitid" => :in_siginfo
    else => none
  }
}

pub fn is_child_wait(name: [u8]) -> Bool { answer_of(name) is not none }

// Returns the child whose end the call reports, whether or not it reaps that child.
pub fn ended_child(call: Syscall, value: [u8]) -> Tid? {
  match try answer_of(call.name) {
    :in_result => {
      if value is "0" or call.has_flag(1, "WIFSTOPPED") or call.has_flag(1, "WIFCONTINUED") {
        return none
      }

      call.thread_number(value)
    }
    :in_siginfo => {
      has_ended = ["CLD_EXITED", "CLD_KILLED", "CLD_DUMPED"].any(code => call.has_flag(2, code))
      if not has_ended { return none }
      call.thread_number(call.argument(2).cut_bytes("si_pid=").1 else "")
    }
  }
}
