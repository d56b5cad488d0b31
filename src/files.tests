test "a strip goes from rough to sharp, and only as far as the goal" {
  var files = Files.new()
  expect files.next_to_fetch(0, each(Quality.all), 0s) == :rough

  files.store(0, :rough)
  expect files.next_to_fetch(0, :rough, 0s) is none
  expect files.next_to_fetch(0, :sharp, 0s) == :sharp

  files.store(0, :sharp)
  expect files.next_to_fetch(0, :sharp, 0s) is none
}

test "a rough file that arrives late doesn't hide the sharp one" {
  var files = Files.new()
  files.store(0, :sharp)
  expect not files.would_improve(0, :rough)

  files.store(0, :rough)
  expect files.best(0) == :sharp
}

test "a blank strip falls back on whichever quality hasn't just failed" {
  var files = Files.new()
  files.lose(0, :rough, 0s, is_decode: false)
  expect files.next_to_fetch(0, :rough, 0s) == :sharp

  files.lose(0, :sharp, 0s, is_decode: false)
  expect files.next_to_fetch(0, :sharp, 249ms) is none
  expect files.next_to_fetch(0, :sharp, 250ms) == :rough
}

test "the wait doubles up to 512 seconds, even if the file arrives each time" {
  var files = Files.new(), now = 0s
  for delay in [250ms, 500ms, 1s, 2s, 4s, 8s, 16s, 32s, 64s, 128s, 256s, 512s, 512s] {
    files.store(0, :sharp)
    files.lose(0, :sharp, now, is_decode: true)
    now += delay
    expect files.best(0) is none
    expect files.is_waiting_out(0, :sharp, now - 1us) and not files.is_waiting_out(0, :sharp, now)
  }
}
