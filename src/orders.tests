test "a prefetcher's last ticket is below the next one's first" {
  serial: Serial = each(0, 899_999_998)
  var next = Tickets.new(serial + 1)
  var tickets = Tickets { serial, last: next.last - 2 }
  expect tickets.issue(0, :rough).ticket < next.issue(0, :rough).ticket
}
