// Sessions with the demo's strips, on a line where some downloads fail or never end.

import /comicscroll { Event, Limits, Prefetcher }
import /src/orders { Job, Order }
import /src/samples { demo_episode, screen_at }

fn is_sharp(job: Job) -> Bool { job.quality == :sharp }

// A program whose jobs end at once, apart from the downloads that stall.
data Program {
  prefetcher: Prefetcher,
  stalls: fn(Job) -> Bool = is_sharp,
  // The strips whose next rough download fails.
  failing: Set<Int> = Set(),
  now: Duration = 0s,
  top: Int = 0,
  downloads: List<Job> = [],
  pictures: Set<Int> = Set(),
  history: List<(Duration, Order)> = [],
}

fn open(strips: Size = 80, top: Int = 0, connections: u32 = 4) -> Program {
  limits = Limits { offscreen_bytes: 64_000_000, connections, decoders: 2 }
  var program = Program { prefetcher: Prefetcher.new(limits) }
  _ = program.report(:added(demo_episode(strips)))
  _ = program.scroll(top)
  program
}

// Reports the event, and then the end of each job that it leads to. Returns the event's own orders.
fn Program.report(edit self, event: Event) -> List<Text> {
  first_orders = @prefetcher.report(event, @now)
  var orders = first_orders, jobs = List<Job>()
  loop {
    for order in orders { @obey(order, edit jobs) }
    if jobs.is_empty() { return first_orders.map(describe) }
    job = jobs.remove(0)
    has_failed = @is_failing(job)
    if has_failed { _ = @failing.swap_remove(job.strip) }
    orders =
      @prefetcher.report(if has_failed { :failed(job.ticket) } else { :finished(job.ticket) }, @now)
  }
}

fn Program.is_failing(self, job: Job) -> Bool { job.quality == :rough and @failing.has(job.strip) }

fn Program.obey(edit self, order: Order, edit ending: List<Job>) {
  @history.push((@now, order))
  match order.action {
    :fetch if @stalls(order.job) and not @is_failing(order.job) => @downloads.push(order.job)
    :fetch | :decode | :sharpen => ending.push(order.job)
    :show => @pictures.add(order.job.strip)
    :release => _ = @pictures.swap_remove(order.job.strip)
    :cancel => {
      @downloads.retain(job => job != order.job)
      ending.retain(job => job != order.job)
    }
  }
}

fn describe(order: Order) -> Text {
  "{order.action.name} {order.job.strip} {order.job.quality.name}"
}

fn Program.scroll(edit self, distance: Int) -> List<Text> {
  @top += distance
  @report(:scrolled(screen_at(@top)))
}

fn Program.rest(edit self) {
  for _ in 0..10 {
    @now += 100ms
    _ = @report(:tick)
  }
}

// Rests and then moves by one strip, `count` times. Returns the strips that arrived blank.
fn Program.page(edit self, count: Int, step: Int = 1000) -> List<Int> {
  var blank = List<Int>()
  for _ in 0..count {
    @rest()
    strip = (@top + step) / 1000
    if not @pictures.has(strip) { blank.push(strip) }
    _ = @scroll(step)
  }

  blank
}

fn Program.stalled_strips(self) -> List<Int> { @downloads.map(job => Int(job.strip)).sorted() }

test "no strip arrives blank, paging down or up" {
  (top, step) = each((0, 1000), (70_000, -1000))
  var program = open(top: top)
  expect program.page(24, step) == []
}

test "sharp downloads behind the reader go on while no rough image is waiting" {
  var program = open(strips: 4)
  _ = program.page(3)
  expect program.stalled_strips() == [0, 1, 2, 3]
}

test "the sharp download that's farthest behind gives way, once a strip ahead is unlocked" {
  var program = open(strips: 4)
  _ = program.page(3)
  expect program.report(:added(demo_episode(1, is_locked: true))) == []
  expect program.report(:unlocked(1)) == ["cancel 0 sharp", "fetch 4 rough"]
}

test "downloads for the screen don't give way, even if they hold every connection" {
  var program = open(top: 500, connections: 2)
  expect program.pictures.has(0) and program.pictures.has(1)
  expect program.stalled_strips() == [0, 1]
  expect program.report(:tick) == []
}

test "as many give way as there are rough images waiting, and the rest go on" {
  var program = open(strips: 4)
  _ = program.page(3)
  expect program.report(:added(demo_episode(2)))
    == ["cancel 0 sharp", "cancel 1 sharp", "fetch 4 rough", "fetch 5 rough"]
  expect program.stalled_strips() == [2, 3]
}

test "a free connection is used before any download gives way" {
  var program = open(strips: 4, connections: 5)
  _ = program.page(3)
  expect program.report(:added(demo_episode(2)))
    == ["cancel 0 sharp", "fetch 4 rough", "fetch 5 rough"]
}

// Strip 0 is locked, and the sharp downloads of strips 1 to 4 hold every connection.
fn below_a_locked_strip(top: Int, step: Int) -> Program {
  var program = open(strips: 0, top: top)
  _ = program.report(:added(demo_episode(1, is_locked: true)))
  _ = program.report(:added(demo_episode(4)))
  _ = program.page(3, step)
  expect program.stalled_strips() == [1, 2, 3, 4]
  program
}

test "going up, the lowest download gives way" {
  var program = below_a_locked_strip(4000, -1000)
  expect program.report(:unlocked(1)) == ["cancel 4 sharp", "fetch 0 rough"]
}

test "nothing gives way to a rough image behind, until the reader turns toward it" {
  var program = below_a_locked_strip(1000, 1000)
  _ = program.page(2, -1000)
  program.rest()
  _ = program.scroll(200)
  expect program.stalled_strips() == [1, 2, 3, 4]
  expect program.report(:unlocked(1)) == []
  expect program.scroll(-200) == ["cancel 4 sharp", "fetch 0 rough"]
}

// Five strips, where strip n is episode n + 1. The open ones that are near have their rough files,
// and the sharp images of the screen and of two guesses hold all three connections.
fn with_two_sharp_guesses(on_screen: Int, locked: [Int], step: Int = 1) -> Program {
  var program = open(strips: 0, top: (on_screen - step) * 1000, connections: 3)
  _ = program.page(1, step * 1000)
  for strip in 0..5 { _ = program.report(:added(demo_episode(1, is_locked: true))) }
  for strip in [on_screen, 0, 1, 2, 3, 4] {
    if not locked.has(strip) { _ = program.report(:unlocked(strip + 1)) }
  }

  // The sharp guesses can only start while the screen isn't downloading.
  _ = program.report(:locked(on_screen + 1))
  _ = program.report(:unlocked(on_screen + 1))
  program
}

test "the farthest sharp guess ahead gives way to the rough image of a nearer strip" {
  (first, step) = each((0, 1), (4, -1))
  var program = with_two_sharp_guesses(first, [first + step], step)
  expect program.report(:unlocked(first + step + 1))
    == ["cancel {first + 3 * step} sharp", "fetch {first + step} rough"]
}

test "a sharp guess ahead doesn't give way to the rough image of a farther strip" {
  var program = with_two_sharp_guesses(0, [1])
  expect program.scroll(500) == [] and not program.pictures.has(4)
  expect program.stalled_strips() == [0, 2, 3]
}

test "a sharp download behind gives way before one ahead, even if it's due sooner" {
  var program = with_two_sharp_guesses(1, [2, 3])
  expect program.stalled_strips() == [0, 1, 4]
  expect program.report(:unlocked(3)) == ["cancel 0 sharp", "fetch 2 rough"]
}

fn is_of_12(job: Job) -> Bool { job.strip == 12 }
fn is_sharp_of_12(job: Job) -> Bool { is_of_12(job) and is_sharp(job) }

// Skims down from the top, on a line where strip 12's first rough download fails.
fn skim(take stalls: fn(Job) -> Bool) -> Program {
  limits = Limits { offscreen_bytes: 64_000_000, connections: 4, decoders: 2 }
  var program = Program { prefetcher: Prefetcher.new(limits), stalls, failing: Set.of([12]) }
  _ = program.report(:added(demo_episode(80, height: 1280)))
  _ = program.scroll(0)
  for _ in 1..80 {
    program.now += 16ms
    _ = program.scroll(100)
  }

  expect program.prefetcher.mode() == :skimming
  program
}

fn Program.download_orders(self, strip: Int) -> List<(Duration, Text)> {
  entries =
    @history.filter(((_, order)) => order.job.strip == strip and order.action is :fetch | :cancel)
  entries.map(((at, order)) => (at, describe(order)))
}

test "a sharp image that stands in for a failed rough one runs until the rough one arrives" {
  orders = skim(is_sharp_of_12).download_orders(12)
  expect orders.map(((_, order)) => order)
    == ["fetch 12 rough", "fetch 12 sharp", "fetch 12 rough", "cancel 12 sharp"]

  // The wait of 250 ms is over at the 16th report after the failure.
  expect orders.map(((at, _)) => at - orders[0].0) == [0ms, 0ms, 256ms, 256ms]
}

test "a stand-in outlasts the wait, if the rough image still hasn't arrived" {
  expect skim(is_of_12).download_orders(12).map(((_, order)) => order)
    == ["fetch 12 rough", "fetch 12 sharp", "fetch 12 rough"]
}
