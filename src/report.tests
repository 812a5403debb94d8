import ./device
import ./replay
import ./samples { Shape }
import ./schedule
import ./workload { Workload }

expect seconds(0) == "0.000000000" and seconds(12_000_000_345) == "12.000000345"

fn expect_adds_up(printed: Str, total: Int) {
  column =
    printed.lines()[1..].filter_map(line => (try line.words().first()).replace(".", "").to_int())
  expect column.last() == total and column[..column.size - 1].sum() == total
}

test "a printed chain adds up to its printed total" (seed: Int, length: u8, max_groups: u8) {
  set_time_limit(120s)
  recording = each(Shape.all).draw(seed, length)
  Workload { timed, script } = Workload(recording)
  plan = schedule.with_threads(recording, timed.steps, timed.graph)
  chain = replay.run(script, plan, device.presets[seed.floor_mod(4)])
  calls = Calls { recording, steps: timed.steps }
  expect_adds_up(calls.chain_summary(chain, max_groups), chain.total)

  var full = List<u8>()
  calls.write_chain(chain, piece => full.extend(piece))
  expect_adds_up(full.utf8_lossy(), chain.total)
}
