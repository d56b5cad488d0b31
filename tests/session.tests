// A program that carries out the orders, and whose jobs only end when a test says so.

import /comicscroll { Event, Limits, Prefetcher }
import /src/landings { Landing }
import /src/orders { Order }
import /src/page { Quality, Viewport }
import /src/samples { demo_episode }

pub data Program {
  prefetcher: Prefetcher,
  now: Duration = 0s,
  top: Int = 0,
  height: u32 = 1000,
  // The orders whose jobs are running.
  running: List<Order> = [],
  pictures: Map<Int, Quality> = Map(),
  history: List<Order> = [],
}

// Two unlocked episodes of 80 strips, in a window that's at `top` and has settled.
pub fn open_at(top: Int, budget: u64 = 64_000_000, height: u32 = 1000) -> Program {
  limits = Limits { offscreen_bytes: budget, connections: 4, decoders: 2 }
  var program = Program { prefetcher: Prefetcher.new(limits), height }
  for _ in 0..2 { _ = program.report(:added(demo_episode(80))) }
  program.read_at(top, 0s)
  program
}

// Carries out the report's orders, and returns them.
pub fn Program.report(edit self, event: Event) -> List<Text> {
  orders = @prefetcher.report(event, @now)
  for order in orders {
    @history.push(order)
    match order.action {
      :fetch | :decode | :sharpen => @running.push(order)
      :show => @pictures[order.job.strip] = order.job.quality
      :release => _ = @pictures.swap_remove(order.job.strip)
      :cancel => @running.retain(other => other.job != order.job)
    }
  }

  orders.map(describe)
}

pub fn describe(order: Order) -> Text {
  "{order.action.name} {order.job.strip} {order.job.quality.name}"
}

// Reports every job as finished, lowest ticket first, until none is left. Returns the orders.
pub fn Program.settle(edit self) -> List<Text> {
  var orders = List<Text>()
  while @running.find_min_by(order => order.job.ticket) is some(first) {
    orders += @report(:finished(@running.remove(first).job.ticket))
    expect orders.size < 10_000  // Otherwise orders that never end would hang the test.
  }

  orders
}

pub fn Program.name(edit self, landings: [(Int, Int)]) -> List<Text> {
  @report(:landings(landings.map(((strip, rows)) => Landing { strip, rows })))
}

pub fn Program.scroll_to(edit self, top: Int, after: Duration) -> List<Text> {
  (@top, @now) = (top, @now + after)
  @report(:scrolled(Viewport { top, height: @height }))
}

pub fn Program.read_at(edit self, top: Int, after: Duration) {
  _ = @scroll_to(top, after)
  _ = @settle()
}

pub fn Program.skim(edit self) {
  for _ in 0..60 { @read_at(@top + 100, 16ms) }
  expect @prefetcher.mode() == :skimming
}

pub fn Program.tick(edit self, after: Duration) -> List<Text> {
  @now += after
  @report(:tick)
}

// Ticks every 100 ms, and settles each time.
pub fn Program.rest(edit self, time: Duration) {
  for _ in 0..time.ms() / 100 {
    _ = @tick(100ms)
    _ = @settle()
  }
}

// Reports the end of the job that's described so.
pub fn Program.end(edit self, job: Str, has_failed: Bool = false) -> List<Text> {
  at = @running.find_where(order => describe(order) == job) else panic("it isn't running")
  ticket = @running.remove(at).job.ticket
  @report(if has_failed { :failed(ticket) } else { :finished(ticket) })
}

pub fn fetches(orders: [Text]) -> List<Text> { orders.filter(order => order.starts_with("fetch")) }

pub fn Program.fetching(self) -> List<Text> { fetches(@running.map(describe)) }

pub fn Program.sharp_strips(self) -> List<Int> {
  @pictures.filter_map((strip, quality) => if quality == :sharp { strip } else { none }).sorted()
}
