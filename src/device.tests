test "a preset can be adjusted, and a new device described" {
  expect parse("hdd") == presets[0]
  expect parse("nvme,depth=4") == Device { ..presets[3], name: "nvme,depth=4", depth: 4 }
  expect parse("san,depth=64,delay=1.5us,rate=2G,seek=7ns,sync=1ms")
    == Device { name: "san", delay: 1_500, seek: 7, sync: ms, rate: 2_000 * mb, depth: 64 }
}

test "a description that's incomplete or impossible is refused" {
  expect parse(each("", "tape", "san,delay=1ms,rate=1G", "ssd,", "ssd,speed=1")) fails BadDevice {
    ..,
  }

  expect parse(
    "ssd,{each("depth=0", "rate=0", "rate=x", "delay=-1ms", "seek=5")}"
  ) fails BadDevice { .. }
}

test "only a request that starts somewhere else seeks" {
  device = parse("d,delay=1ns,seek=10ns,sync=100ns,rate=1,depth=1")
  work = Work { requests: 3, start: 50 }
  expect device.delay_for(work, 50) == 23 and device.delay_for(work, 49) == 33
  expect device.delay_for(Work { syncs: true }, each(0, 1)) == 100
}

test "a transfer is rounded up to a nanosecond, and fails if it doesn't fit" {
  expect parse("ssd,rate=3G").transfer_for(Work { bytes: 10 }) == 4
  expect parse("ssd,rate=1").transfer_for(Work { bytes: 1 << 60 }) fails TooLong {}
}
