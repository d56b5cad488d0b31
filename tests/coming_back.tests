// Sessions with the demo's strips, where the line or the window goes away and comes back.

import /comicscroll { Event, Limits, Prefetcher, Resize }
import /src/orders { Action, Order }
import /src/page { Quality, Viewport }
import /src/samples { demo_episode }

// A program that reports each job at once, lowest ticket first.
data Program {
  prefetcher: Prefetcher,
  failing_downloads: List<Quality> = [],
  are_decodes_failing: Bool = false,
  // Whether a decode is only reported once no download is left.
  are_decodes_slow: Bool = false,
  now: Duration = 0s,
  history: List<(Duration, Order)> = [],
}

fn with_strips(count: Size, budget: u64 = 0) -> Program {
  limits = Limits { offscreen_bytes: budget, connections: 4, decoders: 2 }
  var program = Program { prefetcher: Prefetcher.new(limits) }
  program.report(:added(demo_episode(count)))
  program
}

// Reports the event, and then the end of each job that it leads to.
fn Program.report(edit self, event: Event) {
  var orders = @prefetcher.report(event, @now), running = List<Order>()
  loop {
    for order in orders {
      @history.push((@now, order))
      if order.action is :fetch | :decode | :sharpen { running.push(order) }
      if order.action == :cancel { running.retain(other => other.job != order.job) }
    }

    next = running.find_min_by(order => {
      (@are_decodes_slow and order.action != :fetch, order.job.ticket)
    }) else return

    orders = @prefetcher.report(@outcome(running.remove(next)), @now)
  }
}

fn Program.outcome(self, order: Order) -> Event {
  has_failed = if order.action == :fetch {
    @failing_downloads.has(order.job.quality)
  } else {
    @are_decodes_failing
  }

  if has_failed { :failed(order.job.ticket) } else { :finished(order.job.ticket) }
}

fn Program.look(edit self, top: Int, height: u32) { @report(:scrolled(Viewport { top, height })) }

fn Program.tick_until(edit self, end: Duration, step: Duration = 50ms) {
  while @now < end {
    @now += step
    @report(:tick)
  }
}

// When the order was given, counting from `start`.
fn Program.times(self, action: Action, quality: Quality, start: Duration = 0s) -> List<Duration> {
  entries = @history.filter(((_, order)) => order.action == action and order.job.quality == quality)
  entries.map(((at, _)) => at - start).filter(time => time >= 0s)
}

// The tries that follow a first failure at 0 s.
const retries: List<Duration> = [0.25s, 0.75s, 1.75s, 3.75s, 7.75s, 15.75s, 23.75s]

// The line is down for 20 s, and the strip is then shown sharp. The window is hidden at 30 s, and
// when it's shown at 90 s both files have gone from the cache.
fn after_an_outage() -> Program {
  var program = Program { ..with_strips(1), failing_downloads: [:rough, :sharp] }
  program.look(0, 1000)
  program.tick_until(20s)
  program.failing_downloads = []
  program.tick_until(30s)
  expect program.times(:show, :sharp) == [23.75s]

  program.look(0, 0)
  program.tick_until(90s)
  program.are_decodes_failing = true
  program.look(0, 1000)
  program.are_decodes_failing = false
  expect Quality.all.all(quality => program.times(:decode, quality, start: 90s) == [0s])
  program
}

test "an outage that ended before the strip was shown doesn't make it wait" {
  var program = after_an_outage()
  program.tick_until(100s)
  expect program.times(:fetch, :rough, start: 90s) == [0.25s]
}

test "a second outage starts from the shortest wait" {
  var program = Program { ..after_an_outage(), failing_downloads: [:rough, :sharp] }
  program.tick_until(120s)
  expect program.times(:fetch, each(Quality.all), start: 90s) == retries
}

test "a file that always arrives damaged backs off beyond 8 seconds" {
  var program = Program { ..with_strips(1), are_decodes_failing: true }
  program.look(0, 1000)
  program.tick_until(40s)
  expect program.times(:fetch, each(Quality.all)) == [0s] + retries[..6] + [31.75s]
}

test "showing the rough picture leaves the sharp image's wait as it was" {
  var program = Program { ..with_strips(1), failing_downloads: [:rough, :sharp] }
  program.look(0, 1000)
  program.tick_until(0.25s)
  program.failing_downloads = [:sharp]
  program.tick_until(30s)
  expect program.times(:show, :rough) == [0.75s]
  expect program.times(:fetch, :sharp) == [0s] + retries
}

// The strips that have a picture.
fn Program.pictures(self) -> List<Int> {
  var strips = Set<Int>()
  for (_, Order { action, job }) in @history {
    if action == :show { strips.add(job.strip) }
    if action == :release { _ = strips.swap_remove(job.strip) }
  }

  strips.keys().sorted()
}

// A reader who has scrolled down to `top` in a window that's two strips high, and rested there.
fn come_to(top: Int, budget: u64, are_decodes_slow: Bool = false) -> Program {
  var program = Program { ..with_strips(20, budget), are_decodes_slow }
  program.look(top - 900, 2000)
  program.now = 2s
  program.look(top, 2000)
  program.now = 4s
  program.report(:tick)
  program
}

fn Program.hide(edit self, top: Int) {
  @look(top, 0)
  @tick_until(@now + 1s, step: 100ms)
}

test "a hidden window keeps the strips that were on screen, whatever top it reports" {
  var program = come_to(5500, budget: 12_288_000)
  expect program.pictures() == [4, 5, 6, 7, 8, 9]

  program.hide(each(5500, 0))
  expect program.pictures() == [5, 6, 7]
}

test "if the strips that were on screen don't all fit, those at the top are kept" {
  // With quick decodes, strip 8 is rough first, and sharpening it pushes out strip 4.
  (are_decodes_slow, first) = each((true, 4), (false, 5))
  var program = come_to(5100, 8_192_000, are_decodes_slow)
  expect program.pictures() == List.filled_by(5, i => first + i)

  program.hide(5100)
  expect program.pictures() == [5, 6]
}

test "hiding the window releases nothing if it all fits" {
  var program = come_to(5500, budget: 64_000_000)
  all = List.filled_by(13, i => 1 + i)
  expect program.pictures() == all

  program.hide(5500)
  expect program.pictures() == all and program.times(:release, each(Quality.all)).is_empty()
}

test "what a hidden window has left goes to the strips nearest its top" {
  var program = come_to(5500, budget: 16_384_000)
  program.hide(5500)
  expect program.pictures() == [4, 5, 6, 7]
}

test "a resize, in the report that hides the window or later, doesn't change which strips stay" {
  var program = come_to(5500, budget: 12_288_000)
  if each(false, true) { program.hide(5500) }

  // Strips 8 and 9 move up to where the screen was.
  sizes = demo_episode(6, height: 500).strips
  program.report(:resized(Resize {
    first_strip: 0,
    sizes,
    view: Viewport { top: 5500, height: 0 },
  }))

  expect program.pictures() == [5, 6, 7]
}

test "a strip that was on screen and no longer fits doesn't push out those below it" {
  var program = come_to(5500, budget: 12_288_000), sizes = demo_episode(1).strips
  sizes[0].sharp.decoded_bytes = 9_000_000
  program.report(:resized(Resize {
    first_strip: 6,
    sizes,
    view: Viewport { top: 5500, height: 0 },
  }))

  expect program.pictures() == [4, 5, 7]
}

test "a window that's shown again has a new place to keep" {
  var program = come_to(5500, budget: 12_288_000)
  program.hide(5500)
  program.look(7500, 2000)
  program.hide(5500)
  expect program.pictures() == [7, 8, 9]
}
