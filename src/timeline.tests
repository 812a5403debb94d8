test "the chain leads to the last finish, and leaves out what ran beside it" {
  first = Link { call: 0, wait: :nothing, compute: 1, delay: 2 }
  slow = Link { call: 1, wait: :edge(:bytes), delay: 4, transfer: 8 }
  var timeline = Timeline()
  start = timeline.add(first, none)
  _ = timeline.add(slow, start)
  _ = timeline.add(Link { call: 2, wait: :queue, delay: 11 }, start)

  chain = timeline.limiting_chain()
  expect chain.links == [first, slow] and chain.total == 15
}

test "a time that doesn't fit is a failure" {
  var timeline = Timeline()
  start = timeline.add(Link { call: 0, wait: :nothing, compute: Int.max_value() }, none)
  expect timeline.add(Link { call: 1, wait: :queue, delay: 1 }, start) fails TooLong {}
}

expect Timeline().limiting_chain().total == 0
