// The caller that the tests share. It carries out the orders, and its jobs only end when a test
// says so, one at a time with `end` or all together with `settle`.

import /comicscroll { Event, Limits, Prefetcher }
import /src/landings { Landing }
import /src/orders { Action, Order }
import /src/page { Episode, Quality, Viewport }
import /src/samples { demo_episode, episode_of }

pub data Program {
  prefetcher: Prefetcher,
  now: Duration = 0s,
  top: Int = 0,
  height: u32 = 1000,
  // The orders whose jobs are running.
  running: List<Order> = [],
  pictures: Map<Int, Quality> = Map(),
  // Every order, and when it was given.
  history: List<(Duration, Order)> = [],
  // The jobs that `settle` reports as failed.
  failing: fn(Order) -> Bool = no_job,
  // Jobs that it reports as failed just once, each described as its order is.
  failing_once: Set<Text> = Set(),
  // The jobs that it leaves running, unless they're to fail once.
  stalling: fn(Order) -> Bool = no_job,
  // Whether it only reports a decode once no download is left.
  are_decodes_slow: Bool = false,
}

pub fn no_job(_order: Order) -> Bool { false }
pub fn is_download(order: Order) -> Bool { order.action == :fetch }
pub fn is_decode(order: Order) -> Bool { order.action is :decode | :sharpen }

pub fn is_sharp_download(order: Order) -> Bool {
  is_download(order) and order.job.quality == :sharp
}

// A program that has added these episodes, and hasn't shown its window yet.
pub fn Program.new(
  episodes: [Episode],
  budget: u64 = 64_000_000,
  connections: u32 = 4,
  decoders: u32 = 2,
) -> Program {
  limits = Limits { offscreen_bytes: budget, connections, decoders }
  var program = Program { prefetcher: Prefetcher.new(limits) }
  for episode in episodes { _ = program.report(:added(episode)) }
  program
}

// Two unlocked episodes of 80 strips, in a window that's at `top` and has settled.
pub fn open_at(top: Int, budget: u64 = 64_000_000, height: u32 = 1000) -> Program {
  var program = Program { ..Program.new([demo_episode(80), demo_episode(80)], budget), height }
  program.read_at(top, 0s)
  program
}

// One episode of 100 strips whose pictures take 100 bytes when rough, and 1000 when sharp.
pub fn with_limits(budget: u64, connections: u32, decoders: u32) -> Program {
  Program.new([episode_of(100)], budget, connections, decoders)
}

// The same, for a program that makes no guesses.
pub fn on_demand(budget: u64 = 0) -> Program { with_limits(budget, connections: 0, decoders: 1) }

// The same, for one that downloads ahead, and keeps no picture off screen.
pub fn fetching_ahead(connections: u32) -> Program { with_limits(0, connections, decoders: 0) }

// Carries out the report's orders, and returns them. One reads as "fetch 0 rough".
pub fn Program.report(edit self, event: Event) -> List<Text> { @carry_out(event).map(describe) }

// The same at a given time, and with the tickets, as in "#1 fetch 0 rough". A Program's prefetcher
// has serial number 0, whose tickets count up from 1.
pub fn Program.tell(edit self, event: Event, now: Duration = 0s) -> List<Text> {
  @now = now
  @carry_out(event).map(order => "#{order.job.ticket} {describe(order)}")
}

fn Program.carry_out(edit self, event: Event) -> List<Order> {
  if event is :finished(ticket) | :failed(ticket) {
    @running.retain(order => order.job.ticket != ticket)
  }

  orders = @prefetcher.report(event, @now)
  for order in orders {
    @history.push((@now, order))
    match order.action {
      :fetch | :decode | :sharpen => @running.push(order)
      :show => @pictures[order.job.strip] = order.job.quality
      :release => _ = @pictures.swap_remove(order.job.strip)
      :cancel => @running.retain(other => other.job != order.job)
    }
  }

  orders
}

pub fn describe(order: Order) -> Text {
  "{order.action.name} {order.job.strip} {order.job.quality.name}"
}

// Reports the end of every job that doesn't stall, lowest ticket first, until none is left. Returns
// the orders.
pub fn Program.settle(edit self) -> List<Text> {
  var orders = List<Text>()
  while @next_to_end() is some(order) {
    has_failed = @failing_once.swap_remove(describe(order)) or @failing(order)
    orders += @report_end(order, has_failed)
    expect orders.size < 10_000  // Otherwise orders that never end would hang the test.
  }

  orders
}

fn Program.next_to_end(self) -> Order? {
  ending = @running.filter(order => not @stalling(order) or @failing_once.has(describe(order)))
  ending.min_by(order => (@are_decodes_slow and is_decode(order), order.job.ticket))
}

// Reports the end of the job that's described so.
pub fn Program.end(edit self, job: Str, has_failed: Bool = false) -> List<Text> {
  order = @running.first_where(other => describe(other) == job) else panic("it isn't running")
  @report_end(order, has_failed)
}

fn Program.report_end(edit self, order: Order, has_failed: Bool) -> List<Text> {
  @report(if has_failed { :failed(order.job.ticket) } else { :finished(order.job.ticket) })
}

// Returns the event's own orders, and not those that settling leads to.
pub fn Program.report_and_settle(edit self, event: Event) -> List<Text> {
  orders = @report(event)
  _ = @settle()
  orders
}

pub fn Program.name(edit self, landings: [(Int, Int)]) -> List<Text> {
  @report(:landings(landings.map(((strip, rows)) => Landing { strip, rows })))
}

pub fn Program.scroll_to(edit self, top: Int, after: Duration) -> List<Text> {
  (@top, @now) = (top, @now + after)
  @report(:scrolled(Viewport { top, height: @height }))
}

pub fn Program.read_at(edit self, top: Int, after: Duration) {
  _ = @scroll_to(top, after)
  _ = @settle()
}

// Moves by this many rows in each frame of 16 ms, and settles each time.
pub fn Program.glide(edit self, rows: Int, frames: Int) {
  for _ in 0..frames { @read_at(@top + rows, 16ms) }
}

pub fn Program.skim(edit self) {
  @glide(100, frames: 60)
  expect @prefetcher.mode() == :skimming
}

// Reports a hidden window. The next scroll shows it again.
pub fn Program.hide(edit self) -> List<Text> {
  @report(:scrolled(Viewport { top: @top, height: 0 }))
}

pub fn Program.tick(edit self, after: Duration) -> List<Text> {
  @now += after
  @report(:tick)
}

// Ticks after each `step`, and settles each time.
pub fn Program.rest(edit self, time: Duration, step: Duration = 100ms) {
  for _ in 0..time.ms() / step.ms() {
    _ = @tick(step)
    _ = @settle()
  }
}

pub fn fetches(orders: [Text]) -> List<Text> { orders.filter(order => order.starts_with("fetch")) }

pub fn Program.fetching(self) -> List<Text> { fetches(@running.map(describe)) }

pub fn Program.sharp_strips(self) -> List<Int> {
  @pictures.filter_map((strip, quality) => if quality == :sharp { strip } else { none }).sorted()
}

// The strips that have a picture of either quality.
pub fn Program.drawn_strips(self) -> List<Int> { @pictures.keys().sorted() }

pub fn Program.orders(self) -> List<Order> { @history.map(((_, order)) => order) }

// The strips of the orders in the history that have this action.
pub fn Program.strips_of(self, action: Action) -> List<Int> {
  @orders().filter(order => order.action == action).map(order => Int(order.job.strip))
}

// When the order that's described so was given, from `start` on and counting from then.
pub fn Program.times(self, wanted: Str, start: Duration = 0s) -> List<Duration> {
  entries = @history.filter(((at, order)) => at >= start and describe(order) == wanted)
  entries.map(((at, _)) => at - start)
}

pub fn strips_from(first: Int, last: Int) -> List<Int> {
  List.filled_by(last - first + 1, i => first + i)
}
