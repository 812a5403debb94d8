// A simulated storage device: its settings, and how long it takes over one call's work.
import settings { SizeBase }
import time { NanoDuration }
import ./disk { Work }
import ./timeline { TooLong }
import ./trace { Nanos }

pub type Positive = Int where it >= 1

pub data Device {
  name: Text,
  delay: Nanos,     // For each request.
  seek: Nanos = 0,  // More for a request that doesn't start where the one before it ended.
  sync: Nanos = 0,  // For each fsync.
  rate: Positive,   // Bytes a second, over the one channel that all calls share.
  depth: Positive,  // How many calls it serves at once.
}

const us = 1_000
const ms = 1_000_000
const mb = 1_000_000

pub const presets: List<Device> = [
  Device { name: "hdd", delay: 100 * us, seek: 8 * ms, sync: 10 * ms, rate: 180 * mb, depth: 1 },
  Device { name: "nas", delay: 1 * ms, sync: 5 * ms, rate: 1_000 * mb, depth: 16 },
  Device { name: "ssd", delay: 100 * us, sync: 1 * ms, rate: 500 * mb, depth: 32 },
  Device { name: "nvme", delay: 20 * us, sync: 100 * us, rate: 4_000 * mb, depth: 256 },
]

// Returns the time before the transfer can begin. `head` is where the previous request ended.
pub fn Device.delay_for(self, work: Work, head: Int) -> Nanos {
  seeks = if work.requests > 0 and work.start == head { work.requests - 1 } else { work.requests }
  sync = if work.syncs { @sync } else { 0 }
  Nanos.of(i128(work.requests) * @delay + i128(seeks) * @seek + sync) else fail TooLong {}
}

pub fn Device.transfer_for(self, work: Work) -> Nanos {
  // It's the shortest time in which the bytes don't move faster than the rate.
  claim if succeeds {
    (result - 1) * @rate < work.bytes * 1_000_000_000 <= result * @rate
  }

  work.bytes.mul_div(1_000_000_000, @rate, :up) else fail TooLong {}
}

pub data BadDevice { problem: Text }

// Reads a description such as `nvme,depth=4` or `san,delay=300us,rate=2G,depth=64`.
pub fn parse(description: Str) -> Device {
  parts = description.split(',').list()
  var device = Device { name: description, delay: 0, rate: 1, depth: 1 }
  if presets.first_where(preset => preset.name == parts[0]) is some(preset) {
    device = Device { ..preset, name: description }
  } else if ["delay", "rate", "depth"].all(key => description.contains(",{key}=")) {
    device.name = parts[0]
  } else {
    fail BadDevice {
      problem: "name hdd, nas, ssd or nvme, or give a name and its delay, rate and depth",
    }
  }

  for setting in parts[1..] {
    match setting.cut('=') {
      ("delay", some(value)) => device.delay = parse_time(value)
      ("seek", some(value)) => device.seek = parse_time(value)
      ("sync", some(value)) => device.sync = parse_time(value)
      ("rate", some(value)) => device.rate = positive(SizeBase.decimal.parse_size(value), "rate")
      ("depth", some(value)) => device.depth = positive(value.to_int(), "depth")
      else => fail BadDevice { problem: "the settings are delay=, seek=, sync=, rate= and depth=" }
    }
  }

  device
}

fn parse_time(text: Str) -> Nanos {
  if NanoDuration.read(text) is some(duration) and duration.ns >= 0 { return duration.ns }
  fail BadDevice { problem: "expected a time such as 80us or 4ms" }
}

fn positive(number: Int?, key: Str) -> Positive {
  if number is some(value) and value >= 1 { return value }
  fail BadDevice { problem: "the {key} has to be a number above 0" }
}
