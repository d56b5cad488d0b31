fn Link.download(edit self, count: Int, bytes: u32, time: Duration) {
  for _ in 0..count {
    @work(time)
    @receive(bytes)
  }
}

test "the estimate follows the network up and down" {
  var link = Link.new()
  link.download(10, 500_000, 100ms)
  expect 4.5e6 < link.bytes_per_second() < 5.1e6

  link.download(400, 10_000, 100ms)
  expect 0.95e5 < link.bytes_per_second() < 1.05e5
}

test "a stall of any length brings it down, and it recovers afterward" {
  var link = Link.new()
  link.work(each(20s, 100_000h))
  expect 0.0 <= link.bytes_per_second() < 100.0

  link.download(100, 100_000, 100ms)
  expect link.bytes_per_second() > 9.0e5
}

test "an untried network is taken to be 2 Mbit/s" {
  expect Link.new().bytes_per_second() == 250_000.0
}
