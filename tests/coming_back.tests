// Sessions with the demo's strips, where the line or the window goes away and comes back.

import /comicscroll { Event, Limits, Prefetcher }
import /src/orders { Action, Order }
import /src/page { Quality, Viewport }
import /src/samples { demo_episode }

// A program that reports each job at once, lowest ticket first.
data Program {
  prefetcher: Prefetcher,
  failing_downloads: List<Quality> = [],
  are_decodes_failing: Bool = false,
  now: Duration = 0s,
  history: List<(Duration, Order)> = [],
}

fn with_strips(count: Size, budget: u64 = 0) -> Program {
  limits = Limits { offscreen_bytes: budget, connections: 4, decoders: 2 }
  var program = Program { prefetcher: Prefetcher.new(limits) }
  program.report(:added(demo_episode(count)))
  program
}

// Reports the event, and then the end of each job that it leads to.
fn Program.report(edit self, event: Event) {
  var orders = @prefetcher.report(event, @now), running = List<Order>()
  loop {
    for order in orders {
      @history.push((@now, order))
      if order.action is :fetch | :decode | :sharpen { running.push(order) }
      if order.action == :cancel { running.retain(other => other.job != order.job) }
    }

    next = running.remove(running.find_min_by(order => order.job.ticket) else return)
    orders = @prefetcher.report(@outcome(next), @now)
  }
}

fn Program.outcome(self, order: Order) -> Event {
  has_failed = if order.action == :fetch {
    @failing_downloads.has(order.job.quality)
  } else {
    @are_decodes_failing
  }

  if has_failed { :failed(order.job.ticket) } else { :finished(order.job.ticket) }
}

fn Program.look(edit self, top: Int, height: u32) { @report(:scrolled(Viewport { top, height })) }

fn Program.tick_until(edit self, end: Duration, step: Duration = 50ms) {
  while @now < end {
    @now += step
    @report(:tick)
  }
}

// When the order was given, counting from `start`.
fn Program.times(self, action: Action, quality: Quality, start: Duration = 0s) -> List<Duration> {
  entries = @history.filter(((_, order)) => order.action == action and order.job.quality == quality)
  entries.map(((at, _)) => at - start).filter(time => time >= 0s)
}

// The tries that follow a first failure at 0 s.
const retries: List<Duration> = [0.25s, 0.75s, 1.75s, 3.75s, 7.75s, 15.75s, 23.75s]

// The line is down for 20 s, and the strip is then shown sharp. The window is hidden at 30 s, and
// when it's shown at 90 s both files have gone from the cache.
fn after_an_outage() -> Program {
  var program = Program { ..with_strips(1), failing_downloads: [:rough, :sharp] }
  program.look(0, 1000)
  program.tick_until(20s)
  program.failing_downloads = []
  program.tick_until(30s)
  expect program.times(:show, :sharp) == [23.75s]

  program.look(0, 0)
  program.tick_until(90s)
  program.are_decodes_failing = true
  program.look(0, 1000)
  program.are_decodes_failing = false
  expect Quality.all.all(quality => program.times(:decode, quality, start: 90s) == [0s])
  program
}

test "an outage that ended before the strip was shown doesn't make it wait" {
  var program = after_an_outage()
  program.tick_until(100s)
  expect program.times(:fetch, :rough, start: 90s) == [0.25s]
}

test "a second outage starts from the shortest wait" {
  var program = Program { ..after_an_outage(), failing_downloads: [:rough, :sharp] }
  program.tick_until(120s)
  expect program.times(:fetch, each(Quality.all), start: 90s) == retries
}

test "a file that always arrives damaged backs off to 8 seconds" {
  var program = Program { ..with_strips(1), are_decodes_failing: true }
  program.look(0, 1000)
  program.tick_until(30s)
  expect program.times(:fetch, each(Quality.all)) == [0s] + retries
}

test "showing the rough picture leaves the sharp image's wait as it was" {
  var program = Program { ..with_strips(1), failing_downloads: [:rough, :sharp] }
  program.look(0, 1000)
  program.tick_until(0.25s)
  program.failing_downloads = [:sharp]
  program.tick_until(30s)
  expect program.times(:show, :rough) == [0.75s]
  expect program.times(:fetch, :sharp) == [0s] + retries
}
