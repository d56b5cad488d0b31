// Sessions with the demo's strips, on a line where some downloads never end.

import /comicscroll { Event, Limits, Prefetcher }
import /src/orders { Job, Order }
import /src/page { Episode, ImageSize, StripSize }
import /src/samples { screen_at }

fn episode_of(count: Size, height: u32 = 1000, is_locked: Bool = false) -> Episode {
  size = StripSize {
    height,
    rough: ImageSize { file_bytes: 15_000, decoded_bytes: 256_000 },
    sharp: ImageSize { file_bytes: 250_000, decoded_bytes: 4_096_000 },
  }

  Episode { strips: List.filled(count, size), is_locked }
}

// A program whose sharp downloads never end, and whose other jobs end at once.
data Program {
  prefetcher: Prefetcher,
  now: Duration = 0s,
  top: Int = 0,
  downloads: List<Job> = [],
  pictures: Set<Int> = Set(),
}

fn open(strips: Size = 80, top: Int = 0, connections: u32 = 4) -> Program {
  limits = Limits { offscreen_bytes: 64_000_000, connections, decoders: 2 }
  var program = Program { prefetcher: Prefetcher.new(limits) }
  _ = program.report(:added(episode_of(strips)))
  _ = program.scroll(top)
  program
}

// Reports the event, and then the end of each job that it leads to. Returns the event's own orders.
fn Program.report(edit self, event: Event) -> List<Text> {
  first_orders = @prefetcher.report(event, @now)
  var orders = first_orders, jobs = List<Job>()
  loop {
    for order in orders { @obey(order, edit jobs) }
    if jobs.is_empty() { return first_orders.map(describe) }
    orders = @prefetcher.report(:finished(jobs.remove(0).ticket), @now)
  }
}

fn Program.obey(edit self, order: Order, edit ending: List<Job>) {
  match order.action {
    :fetch if order.job.quality == :sharp => @downloads.push(order.job)
    :fetch | :decode | :sharpen => ending.push(order.job)
    :show => @pictures.add(order.job.strip)
    :release => _ = @pictures.swap_remove(order.job.strip)
    :cancel => {
      @downloads.retain(job => job != order.job)
      ending.retain(job => job != order.job)
    }
  }
}

fn describe(order: Order) -> Text {
  "{order.action.name} {order.job.strip} {order.job.quality.name}"
}

fn Program.scroll(edit self, distance: Int) -> List<Text> {
  @top += distance
  @report(:scrolled(screen_at(@top)))
}

fn Program.rest(edit self) {
  for _ in 0..10 {
    @now += 100ms
    _ = @report(:tick)
  }
}

// Rests and then moves by one strip, `count` times. Returns the strips that arrived blank.
fn Program.page(edit self, count: Int, step: Int = 1000) -> List<Int> {
  var blank = List<Int>()
  for _ in 0..count {
    @rest()
    strip = (@top + step) / 1000
    if not @pictures.has(strip) { blank.push(strip) }
    _ = @scroll(step)
  }

  blank
}

fn Program.stalled_strips(self) -> List<Int> { @downloads.map(job => Int(job.strip)).sorted() }

test "no strip arrives blank, paging down or up" {
  (top, step) = each((0, 1000), (70_000, -1000))
  var program = open(top: top)
  expect program.page(24, step) == []
}

test "sharp downloads behind the reader go on while no rough image is waiting" {
  var program = open(strips: 4)
  _ = program.page(3)
  expect program.stalled_strips() == [0, 1, 2, 3]
}

test "the sharp download that's farthest behind gives way, once a strip ahead is unlocked" {
  var program = open(strips: 4)
  _ = program.page(3)
  expect program.report(:added(episode_of(1, is_locked: true))) == []
  expect program.report(:unlocked(1)) == ["cancel 0 sharp", "fetch 4 rough"]
}

test "downloads for the screen don't give way, even if they hold every connection" {
  var program = open(top: 500, connections: 2)
  expect program.pictures.has(0) and program.pictures.has(1)
  expect program.stalled_strips() == [0, 1]
  expect program.report(:tick) == []
}

test "as many give way as there are rough images waiting, and the rest go on" {
  var program = open(strips: 4)
  _ = program.page(3)
  expect program.report(:added(episode_of(2)))
    == ["cancel 0 sharp", "cancel 1 sharp", "fetch 4 rough", "fetch 5 rough"]
  expect program.stalled_strips() == [2, 3]
}

test "a free connection is used before any download gives way" {
  var program = open(strips: 4, connections: 5)
  _ = program.page(3)
  expect program.report(:added(episode_of(2)))
    == ["cancel 0 sharp", "fetch 4 rough", "fetch 5 rough"]
}

// Strip 0 is locked, and the sharp downloads of strips 1 to 4 hold every connection.
fn below_a_locked_strip(top: Int, step: Int) -> Program {
  var program = open(strips: 0, top: top)
  _ = program.report(:added(episode_of(1, is_locked: true)))
  _ = program.report(:added(episode_of(4)))
  _ = program.page(3, step)
  expect program.stalled_strips() == [1, 2, 3, 4]
  program
}

test "going up, the lowest download gives way" {
  var program = below_a_locked_strip(4000, -1000)
  expect program.report(:unlocked(1)) == ["cancel 4 sharp", "fetch 0 rough"]
}

test "nothing gives way to a rough image behind, until the reader turns toward it" {
  var program = below_a_locked_strip(1000, 1000)
  _ = program.scroll(-2000)
  program.rest()
  _ = program.scroll(200)
  expect program.stalled_strips() == [1, 2, 3, 4]
  expect program.report(:unlocked(1)) == []
  expect program.scroll(-200) == ["cancel 4 sharp", "fetch 0 rough"]
}
