// Sessions with the demo's strips, for a reader who may jump.

import /comicscroll { Event, Limits, Prefetcher }
import /src/landings { Landing }
import /src/orders { Job, Order }
import /src/page { Quality, Viewport }
import /src/samples { demo_episode, screen_at }

data Program {
  prefetcher: Prefetcher,
  now: Duration = 0s,
  top: Int = 0,
  // The orders whose jobs are running.
  running: List<Order> = [],
  pictures: Map<Int, Quality> = Map(),
  history: List<Order> = [],
}

// Three episodes of 80 strips, of which the last is locked. The window is at the top, and settled.
fn open(budget: u64 = 64_000_000, connections: u32 = 4) -> Program {
  limits = Limits { offscreen_bytes: budget, connections, decoders: 2 }
  var program = Program { prefetcher: Prefetcher.new(limits) }
  for is_locked in [false, false, true] {
    _ = program.report(:added(demo_episode(80, is_locked: is_locked)))
  }

  program.read_at(0, 0s)
  program
}

// Carries out the report's orders, and returns them.
fn Program.report(edit self, event: Event) -> List<Text> {
  orders = @prefetcher.report(event, @now)
  for order in orders {
    @history.push(order)
    match order.action {
      :fetch | :decode | :sharpen => @running.push(order)
      :show => @pictures[order.job.strip] = order.job.quality
      :release => _ = @pictures.swap_remove(order.job.strip)
      :cancel => @running.retain(other => other.job != order.job)
    }
  }

  orders.map(describe)
}

fn describe(order: Order) -> Text {
  "{order.action.name} {order.job.strip} {order.job.quality.name}"
}

// Reports every job as finished, lowest ticket first, until none is left. Returns the orders.
fn Program.settle(edit self) -> List<Text> {
  var orders = List<Text>()
  while @running.find_min_by(order => order.job.ticket) is some(first) {
    orders += @report(:finished(@running.remove(first).job.ticket))
    expect orders.size < 10_000  // Otherwise orders that never end would hang the test.
  }

  orders
}

fn Program.name(edit self, landings: [(Int, Int)]) -> List<Text> {
  @report(:landings(landings.map(((strip, rows)) => Landing { strip, rows })))
}

fn Program.scroll_to(edit self, top: Int, after: Duration) -> List<Text> {
  (@top, @now) = (top, @now + after)
  @report(:scrolled(screen_at(top)))
}

fn Program.read_at(edit self, top: Int, after: Duration) {
  _ = @scroll_to(top, after)
  _ = @settle()
}

fn Program.skim(edit self) {
  for _ in 0..60 { @read_at(@top + 100, 16ms) }
  expect @prefetcher.mode() == :skimming
}

// A program that has named these landings, and settled.
fn prepared(landings: [(Int, Int)], budget: u64 = 64_000_000) -> Program {
  var program = open(budget)
  _ = program.name(landings)
  _ = program.settle()
  program
}

test "a jump exactly to a landing is a fresh start, even in a skim" {
  var program = prepared([(80, 0), (40, 500), (200, 0)])
  program.skim()
  top = each(80_000, 40_500, 200_000, 80_001, 79_999, 40_000)
  _ = program.scroll_to(top, 16ms)
  expect program.prefetcher.mode()
    == if [80_000, 40_500, 200_000].has(top) { :reading } else { :skimming }
}

test "jumps from landing to landing are clicks, and a drag that passes one is still a drag" {
  var program = prepared([(80, 0), (40, 500)])
  for top in [20_000, 80_000, 40_500, 80_000] {
    _ = program.scroll_to(top, 16ms)
    expect program.prefetcher.mode() == :reading
  }

  _ = program.scroll_to(90_000, 16ms)
  expect program.prefetcher.mode() == :skimming
}

test "a skim that reaches a landing by three screens or less goes on" {
  (rows, is_fresh) = each((0, false), (1, true))
  var program = prepared([(9, rows)])
  program.skim()
  _ = program.scroll_to(9000 + rows, 16ms)
  expect (program.prefetcher.mode() == :reading) == is_fresh
}

test "a list is refused, and changes nothing, if it's too long or names no place on the page" {
  var program = prepared(List.filled(8, (239, Int.max_value())))
  before = program.prefetcher
  expect program.name(List.filled(9, (80, 0))) fails :too_many_landings
  expect program.name([(80, 0), (each(240, -1), 0)]) fails :no_such_strip
  expect program.name([(80, 0), (40, -1)]) fails :landing_above_strip
  expect program.prefetcher == before
}
