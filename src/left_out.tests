import ./early_waits
import ./samples { parsed, planned, untimed }

fn without_9(recording: Trace) -> Trace { LeftOut(recording, [9]).remove_from(recording).0 }

test "a process is left out with its threads, and all that they fork" {
  (lines, remaining) = each<(Str, List<Int>)>(
    ("fork 9; 9 fork 9/10; 9/10 fork 11; 11 fork 12; 12/13 stat /; wait 9", [1, 6]),
    ("9 exit; fork 9; 9/10 stat /", [2]),                             // Both have the number.
    ("9 fork 20; 20 exit; fork 20; 20 fork 21; 21 exit", [3, 4, 5]),  // A later 20 stays in,
    ("fork 20; 20 exit; 9 fork 20; 20 exit", [1, 2]),                 // and an earlier one.
    ("21 stat /; 20 fork 21; 9 fork 20; stat /", [4]),                // The forks are below.
    ("9 fork 20; 20 fork 9; 1/9 stat /", [3]),                        // That 9 is only a thread.
  )
  expect without_9(untimed(lines)).calls.map(call => call.line) == remaining
}

test "a PID has to make a call, and a call has to be left" {
  (lines, problem) = each(
    ("fork 9; wait 9; 1/9 stat /", "no process 9 makes a call"),
    ("9 fork 2; 2 stat /", "no call would be left"),
  )
  expect without_9(untimed(lines)) fails BadPid { problem }
}

test "a PID is only digits" {
  expect parse_pid("4294967295") == 4294967295
  expect parse_pid(each("", "9/10", "9/9", "+9", "-9", " 9", "x", "4294967296")) fails BadPid { .. }
}

test "a wait for what's left out waits for nothing, has no remainder and isn't warned of" {
  rest = without_9(parsed("""
    0 0 1 stat /
    0 1 2 fork 9
    1 0 9 fork 20
    3 7 1 wait {each("9", "9/10", "9/11", "20")}
    4 0 9/10 stat /
    5 0 20 exit
    12 0 1 exit
    """))
  plan = planned(rest)
  expect plan.compute == [0, 0, 3_000_000_000, 2_000_000_000] and plan.remainder_of(2) == 0
  expect plan.followers.of(1).is_empty() and early_waits.lines(rest).is_empty()
}
