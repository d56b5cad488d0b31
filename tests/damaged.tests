// A strip on screen whose files can never be decoded.

import /comicscroll { Limits, Prefetcher }
import /src/page { Quality }
import /src/samples { demo_episode }
import ./session { Program }

// A program, and the milliseconds at which it was told to fetch each image.
data Watch { program: Program, fetched: List<(Quality, Int)> = [] }

fn Watch.new() -> Watch {
  limits = Limits { offscreen_bytes: 64_000_000, connections: 4, decoders: 2 }
  var program = Program { prefetcher: Prefetcher.new(limits) }
  _ = program.report(:added(demo_episode(1)))
  _ = program.scroll_to(0, 0s)
  Watch { program }
}

// Reports each job at once, lowest ticket first, and ticks every 50 ms up to `end`.
fn Watch.run_until(edit self, end: Duration, is_line_down: Bool = false) {
  while @program.now < end {
    while @program.running.find_min_by(order => order.job.ticket) is some(first) {
      order = @program.running.remove(first)
      if order.action == :fetch { @fetched.push((order.job.quality, @program.now.ms())) }

      ticket = order.job.ticket
      has_arrived = order.action == :fetch and not is_line_down
      _ = @program.report(if has_arrived { :finished(ticket) } else { :failed(ticket) })
    }

    _ = @program.tick(50ms)
  }
}

fn Watch.times_of(self, image: Quality) -> List<Int> {
  @fetched.filter_map(((quality, ms)) => if quality == image { ms } else { none })
}

test "an image that can't be decoded is fetched 18 times in an hour" {
  var watch = Watch.new()
  watch.run_until(1h)
  for image in Quality.all {
    expect watch.times_of(image) == [
      0, 250, 750, 1750, 3750, 7750, 15_750, 31_750, 63_750, 127_750, 255_750, 511_750,
      1_023_750, 1_535_750, 2_047_750, 2_559_750, 3_071_750, 3_583_750,
    ]
  }
}

test "a correction ends a long wait, and the waits start over" {
  var watch = Watch.new()
  watch.run_until(600s)
  expect watch.program.report(:corrected(0)) == ["fetch 0 rough"]

  watch.fetched.clear()
  watch.run_until(632s)
  expect watch.times_of(:rough).map(ms => ms - 600_000)
    == [0, 250, 750, 1750, 3750, 7750, 15_750, 31_750]
}

test "failed downloads don't count toward the longer waits, and wait 8 s even after one" {
  var watch = Watch.new()
  watch.run_until(20s, is_line_down: true)
  watch.run_until(100s)
  watch.run_until(140s, is_line_down: true)
  for image in Quality.all {
    expect watch.times_of(image) == [
      0, 250, 750, 1750, 3750, 7750, 15_750, 23_750, 31_750, 39_750, 47_750, 55_750, 63_750,
      71_750, 87_750, 119_750, 127_750, 135_750,
    ]
  }
}
