import random
import ./samples { parsed }

test "a wait is too early if what it names has a call below that ended strictly before it" {
  (wait, below, is_early) = each(
    ("1 wait 2", "0 9.999999999 2 stat /", true),
    ("1 wait 2", "0 10 2 stat /", false),
    ("1 wait 2", "0 20 2 stat /\n1 0 2 stat /", true),
    ("1 wait 2", "1 0 2/3 stat /", true),
    ("1 wait 2/3", "1 0 2 stat /", false),
    ("2/4 wait 2", "1 0 2/3 stat /", false),
    ("2/4 wait 2", "1 0 2 stat /", true),
    ("1 wait 2", "1 0 1 fork 2/3", false),             // A fork is its caller's call.
    ("1 wait 2", "0 10 2 exit\n1 0 2 stat /", false),  // That's a later process.
  )
  expect lines(parsed("0 10 {wait}\n{below}")) == if is_early { [1] } else { [] }
}

test "a wait is shortened only as far as it has to be" (seed: Int) {
  set_time_limit(120s)
  var drawn = samples.random_pipeline(seed, 60), rng = random.new(seed)
  for edit call in drawn.calls {
    call.start += rng.below(20)
    call.end += 20 + rng.below(20)
  }

  var mended = copy drawn
  shorten(edit mended)
  expect lines(mended).is_empty()
  for at, call in drawn.calls {
    if mended.calls[at] == call { continue }
    var longer = copy mended
    longer.calls[at].end += 1
    expect lines(longer).has(call.line)
  }
}
