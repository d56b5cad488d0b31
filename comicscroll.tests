import ./src/orders { Action }
import ./src/page { ImageSize, Quality }
import ./src/samples { episode_of, screen_at, strip_of }

// Tickets count up from 1, and an order reads as "#1 fetch 0 rough".
fn Prefetcher.tell(edit self, event: Event, now: Duration = 0s) -> List<Text> {
  @report(event, now).map(order => {
    "#{order.job.ticket} {order.action.name} {order.job.strip} {order.job.quality.name}"
  })
}

// A prefetcher for one episode of 100 strips.
fn prefetcher_with(limits: Limits) -> Prefetcher {
  var prefetcher = Prefetcher.new(limits)
  _ = prefetcher.tell(:added(episode_of(100)))
  prefetcher
}

// One that makes no guesses.
fn on_demand(offscreen_bytes: u64 = 0) -> Prefetcher {
  prefetcher_with(Limits { offscreen_bytes, connections: 0, decoders: 1 })
}

// One that downloads ahead, and keeps no picture off screen.
fn fetching_ahead(connections: u32) -> Prefetcher {
  prefetcher_with(Limits { offscreen_bytes: 0, connections, decoders: 0 })
}

test "a strip on screen is shown rough, and then sharp" {
  var prefetcher = on_demand()
  expect prefetcher.tell(:scrolled(screen_at(0))) == ["#1 fetch 0 rough"]
  expect prefetcher.tell(:tick).is_empty()
  expect prefetcher.tell(:finished(1)) == ["#2 decode 0 rough", "#3 fetch 0 sharp"]
  expect prefetcher.tell(:finished(2)) == ["#2 show 0 rough"]
  expect prefetcher.tell(:finished(3)) == ["#4 sharpen 0 sharp"]
  expect prefetcher.tell(:finished(4)) == ["#4 show 0 sharp"]
  expect prefetcher.tell(each(Event.tick, Event.finished(4), Event.failed(4))).is_empty()
}

test "a download that's left behind is canceled, and a late report of it is ignored" {
  var prefetcher = on_demand()
  _ = prefetcher.tell(:scrolled(screen_at(0)))
  expect prefetcher.tell(:scrolled(screen_at(50_000))) == ["#1 cancel 0 rough", "#2 fetch 50 rough"]
  expect prefetcher.tell(:scrolled(screen_at(0))) == ["#2 cancel 50 rough", "#3 fetch 0 rough"]
  expect prefetcher.tell(each(Event.finished(1), Event.failed(1))).is_empty()
}

test "a locked strip isn't fetched even on screen, and locking one stops its download" {
  var prefetcher = Prefetcher.new(Limits { offscreen_bytes: 0, connections: 4, decoders: 2 })
  _ = prefetcher.tell(:added(episode_of(1, is_locked: true)))
  expect prefetcher.tell(:scrolled(screen_at(0))).is_empty()
  expect prefetcher.tell(:unlocked(0)) == ["#1 fetch 0 rough"]
  expect prefetcher.tell(:locked(0)) == ["#1 cancel 0 rough"]
}

test "a decode that's running when its episode is locked finishes and is shown" {
  var prefetcher = on_demand()
  _ = prefetcher.tell(:scrolled(screen_at(0)))
  _ = prefetcher.tell(:finished(1))
  expect prefetcher.tell(:locked(0)) == ["#3 cancel 0 sharp"]
  expect prefetcher.tell(:finished(2)) == ["#2 show 0 rough"]
}

test "a failed download is tried again after a wait, which a clock that steps back can't undo" {
  var prefetcher = on_demand()
  _ = prefetcher.tell(:scrolled(screen_at(0)), 10s)
  expect prefetcher.tell(:failed(1), 10s) == ["#2 fetch 0 sharp"]
  expect prefetcher.tell(:failed(2), 1s).is_empty()
  expect prefetcher.tell(:tick, 10.2s).is_empty()
  expect prefetcher.tell(:tick, 10.3s) == ["#3 fetch 0 rough"]
}

test "a rough download is dropped once the sharp one has arrived" {
  var prefetcher = on_demand()
  _ = prefetcher.tell(:scrolled(screen_at(0)))
  _ = prefetcher.tell(:failed(1))
  expect prefetcher.tell(:tick, 1s) == ["#3 fetch 0 rough"]
  expect prefetcher.tell(:finished(2), 1s) == ["#3 cancel 0 rough", "#4 decode 0 sharp"]
}

test "a strip that shrinks brings the next one on screen" {
  var prefetcher = on_demand()
  _ = prefetcher.tell(:scrolled(screen_at(0)))
  resize = Resize { first_strip: 0, sizes: [strip_of(400)], view: screen_at(0) }
  expect prefetcher.tell(:resized(resize)) == ["#2 fetch 1 rough"]
}

test "an event that's refused changes nothing, not even the viewport or the time" {
  var prefetcher = on_demand()
  resize = Resize { first_strip: 100, sizes: [strip_of(400)], view: screen_at(0) }
  expect prefetcher.report(:resized(resize), 1s) fails :no_such_strip
  expect prefetcher == on_demand()
}

// Reports an event, and finishes each job that it leads to. Returns all the orders.
fn Prefetcher.settle(edit self, event: Event, now: Duration = 0s) -> List<Order> {
  var orders = @report(event, now), done = 0
  while orders.get(done) is some(order) {
    if order.action is :fetch | :decode | :sharpen {
      orders += @report(:finished(order.job.ticket), now)
    }

    done += 1
    expect done < 10_000  // Otherwise orders that never end would hang the test.
  }

  orders
}

fn strips_of(orders: [Order], action: Action) -> List<Int> {
  orders.filter(order => order.action == action).map(order => Int(order.job.strip))
}

test "a rough decode that's overtaken by the sharp one is never shown" {
  var prefetcher = on_demand()
  _ = prefetcher.tell(:scrolled(screen_at(0)))
  _ = prefetcher.tell(:finished(1))
  expect prefetcher.tell(:finished(3)) == ["#4 sharpen 0 sharp"]
  expect prefetcher.tell(:finished(4)) == ["#2 cancel 0 rough", "#4 show 0 sharp"]
  expect prefetcher.tell(:finished(2)).is_empty()
}

test "a sharp file that can't be decoded leaves the rough picture, and is fetched again" {
  var prefetcher = on_demand()
  _ = prefetcher.tell(:scrolled(screen_at(0)))
  for ticket in 1..=3 { _ = prefetcher.tell(:finished(ticket)) }
  expect prefetcher.tell(:failed(4)).is_empty()
  expect prefetcher.tell(:tick, 1s) == ["#5 fetch 0 sharp"]
}

test "with no budget, a strip is released as its last row leaves, and comes back sharp" {
  var prefetcher = on_demand()
  _ = prefetcher.settle(:scrolled(screen_at(0)))
  expect prefetcher.tell(:scrolled(screen_at(-999))).is_empty()
  expect prefetcher.tell(:scrolled(screen_at(-1000))) == ["#4 release 0 sharp"]
  expect prefetcher.tell(:scrolled(screen_at(0))) == ["#5 decode 0 sharp"]
}

test "the budget can be filled exactly, and the farthest strip goes first" {
  var prefetcher = on_demand(offscreen_bytes: 2000), released = List<Int>()
  for strip in 0..5 {
    released += strips_of(
      prefetcher.settle(:scrolled(screen_at(strip * 1000)), strip * 2s),
      :release,
    )
  }

  expect released == [0, 1] and prefetcher.offscreen_bytes() == 2000
}

test "a decode that's still running counts against the budget" {
  var prefetcher = on_demand(offscreen_bytes: 1099)
  _ = prefetcher.tell(:scrolled(screen_at(0)))
  for ticket in 1..=3 { _ = prefetcher.tell(:finished(ticket)) }
  expect prefetcher.tell(:scrolled(screen_at(-1000))) == ["#4 cancel 0 sharp"]
  expect prefetcher.offscreen_bytes() == 100
}

test "a picture that turns out to be too large for the budget is released" {
  var prefetcher = on_demand(offscreen_bytes: 1000), size = strip_of(1000)
  _ = prefetcher.settle(:scrolled(screen_at(0)))
  size.sharp.decoded_bytes = 1001
  resize = Resize { first_strip: 0, sizes: [size], view: screen_at(-1000) }
  expect prefetcher.tell(:resized(resize)) == ["#4 release 0 sharp"]
}

test "a strip is only sharpened once the skim is over" {
  var prefetcher = on_demand()
  for step in 0..=2 {
    _ = prefetcher.settle(:scrolled(screen_at(step * 1000)), step * 100ms)
  }

  orders = prefetcher.settle(:scrolled(screen_at(3000)), 300ms)
  expect prefetcher.mode() == :skimming and strips_of(orders, :show) == [3]
  expect strips_of(orders, :sharpen).is_empty()

  expect strips_of(prefetcher.settle(:tick, 700ms), :sharpen) == [3]
  expect prefetcher.mode() == :reading
}

test "keeping the place on a page that's resized isn't looking back" {
  var prefetcher = on_demand()
  _ = prefetcher.tell(:scrolled(screen_at(5000)))
  _ = prefetcher.tell(:resized(Resize {
    first_strip: 0,
    sizes: [strip_of(100)],
    view: screen_at(4100),
  }))

  _ = prefetcher.tell(:scrolled(screen_at(4110)))
  expect prefetcher.mode() == :reading
}

test "guesses take the connections that the screen leaves, soonest first" {
  var prefetcher = fetching_ahead(3)
  expect prefetcher.tell(:scrolled(screen_at(0)))
    == ["#1 fetch 0 rough", "#2 fetch 1 rough", "#3 fetch 2 rough"]
  expect prefetcher.tell(:finished(2)) == ["#4 fetch 3 rough"]
}

test "the least urgent guess gives its connection to a strip that comes on screen" {
  var prefetcher = fetching_ahead(3)
  _ = prefetcher.tell(:scrolled(screen_at(10_000)))
  expect prefetcher.tell(:scrolled(screen_at(9999))) == ["#3 cancel 12 rough", "#4 fetch 9 rough"]
}

test "no sharp guess starts while the screen waits, or takes the last connection" {
  var prefetcher = fetching_ahead(3)
  _ = prefetcher.tell(:scrolled(screen_at(0)))
  for ticket in 2..=4 { _ = prefetcher.tell(:finished(ticket)) }
  expect prefetcher.tell(:finished(1)) == ["#5 decode 0 rough", "#6 fetch 0 sharp"]
  expect prefetcher.tell(:finished(6))
    == ["#7 sharpen 0 sharp", "#8 fetch 1 sharp", "#9 fetch 2 sharp"]
}

test "one connection is enough to sharpen the strips ahead" {
  var prefetcher = fetching_ahead(1)
  _ = prefetcher.settle(:scrolled(screen_at(0)))
  expect [0, 1, 2, 3].all(strip => prefetcher.files.best(strip) == :sharp)
}

fn Prefetcher.fetching(self) -> List<(Size, Quality)> {
  @downloads.running.map(job => (job.strip, job.quality))
}

test "a blank strip on screen shares the line with the sharp guesses that are running" {
  var prefetcher = Prefetcher.new(Limits { offscreen_bytes: 0, connections: 3, decoders: 0 })
  for is_locked in [true, false] { _ = prefetcher.tell(:added(episode_of(1, is_locked))) }
  _ = prefetcher.tell(:scrolled(screen_at(0)))
  expect prefetcher.tell(:finished(1)) == ["#2 fetch 1 sharp"]
  expect prefetcher.tell(:unlocked(0)) == ["#3 fetch 0 rough"]
}

test "a skim cancels the sharp guesses, and a hidden window cancels everything" {
  var prefetcher = fetching_ahead(3)
  _ = prefetcher.tell(:scrolled(screen_at(0)))
  for ticket in 1..=7 { _ = prefetcher.tell(:finished(ticket)) }
  expect prefetcher.fetching() == [(1, :sharp), (2, :sharp)]

  _ = prefetcher.tell(:scrolled(screen_at(3000)))
  expect prefetcher.mode() == :skimming
  expect prefetcher.fetching() == [(4, :rough), (5, :rough), (6, :rough)]

  _ = prefetcher.tell(:scrolled(Viewport { top: 3000, height: 0 }))
  expect prefetcher.downloads.running.is_empty()
}

test "a hidden window keeps the decodes that were on screen, as far as the decoders go" {
  var prefetcher = on_demand(offscreen_bytes: 200)
  _ = prefetcher.tell(:scrolled(screen_at(500)))
  expect prefetcher.tell(:finished(2)) == ["#3 decode 1 rough", "#4 fetch 1 sharp"]
  expect prefetcher.tell(:finished(1)) == ["#5 decode 0 rough", "#6 fetch 0 sharp"]
  expect prefetcher.tell(:scrolled(Viewport { top: 1500, height: 0 }))
    == ["#4 cancel 1 sharp", "#6 cancel 0 sharp", "#3 cancel 1 rough"]
}

test "a hidden window keeps the picture that was drawn before the decode that would replace it" {
  var prefetcher = on_demand(offscreen_bytes: 1000)
  _ = prefetcher.tell(:scrolled(screen_at(0)))
  for ticket in [1, 3, 2] { _ = prefetcher.tell(:finished(ticket)) }
  expect prefetcher.tell(:scrolled(Viewport { top: 0, height: 0 })) == ["#4 cancel 0 sharp"]
}

test "guesses pass over a locked episode, until it's unlocked" {
  var prefetcher = Prefetcher.new(Limits { offscreen_bytes: 0, connections: 9, decoders: 2 })
  for is_locked in [false, true, false] { _ = prefetcher.tell(:added(episode_of(1, is_locked))) }
  expect prefetcher.tell(:scrolled(screen_at(0))) == ["#1 fetch 0 rough", "#2 fetch 2 rough"]
  expect prefetcher.tell(:unlocked(1)) == ["#3 fetch 1 rough"]
  expect prefetcher.tell(:locked(2)) == ["#2 cancel 2 rough"]
}

fn Prefetcher.sharp_strips(self) -> List<Int> {
  ready = @pictures.held.filter(picture => picture.is_ready and picture.job.quality == :sharp)
  ready.map(picture => Int(picture.job.strip)).sorted()
}

test "the budget goes to the strips ahead, and turns round with the reader" {
  var prefetcher = prefetcher_with(Limits { offscreen_bytes: 2500, connections: 4, decoders: 2 })
  _ = prefetcher.settle(:scrolled(screen_at(10_500)))
  expect prefetcher.sharp_strips() == [10, 11, 12, 13]

  _ = prefetcher.settle(:scrolled(screen_at(10_000)), 1s)
  expect prefetcher.mode() == :looking_back and prefetcher.sharp_strips() == [9, 10, 11]
}

test "a steady reader finds each strip sharp, and once under way none is decoded sharp twice" {
  limits = Limits { offscreen_bytes: each(2100, 3500, 100_000), connections: 4, decoders: 2 }
  var prefetcher = prefetcher_with(limits), orders = List<Order>()
  _ = prefetcher.settle(:scrolled(screen_at(0)))
  for step in 1..=200 {
    expect prefetcher.sharp_strips().has((step * 100 + 999) / 1000)
    latest = prefetcher.settle(:scrolled(screen_at(step * 100)), step * 200ms)
    if step >= 10 { orders += latest }
  }

  shown = strips_of(orders.filter(order => order.job.quality == :sharp), :show)
  expect shown.size >= 19 and Set.of(shown).size == shown.size
}

test "a strip that's too large for the budget doesn't hold up those after it" {
  var prefetcher = prefetcher_with(Limits { offscreen_bytes: 1300, connections: 4, decoders: 2 })
  huge = StripSize { ..strip_of(1000), sharp: ImageSize { file_bytes: 1, decoded_bytes: 5000 } }
  _ = prefetcher.settle(:resized(Resize { first_strip: 1, sizes: [huge], view: screen_at(0) }))
  expect prefetcher.sharp_strips() == [0, 2]
}

test "a guess gives its decoder to a strip on screen" {
  var prefetcher = prefetcher_with(Limits { offscreen_bytes: 1000, connections: 2, decoders: 1 })
  _ = prefetcher.tell(:scrolled(screen_at(0)))
  expect prefetcher.tell(:finished(2)) == ["#3 decode 1 rough", "#4 fetch 2 rough"]
  expect prefetcher.tell(:finished(1))
    == ["#3 cancel 1 rough", "#5 decode 0 rough", "#6 fetch 0 sharp"]
}

test "a sharp guess that stalls gets a rough one beside it" {
  var prefetcher = fetching_ahead(4)
  _ = prefetcher.settle(:scrolled(screen_at(0)))

  // A minute with nothing to download says nothing about the network.
  _ = prefetcher.tell(:scrolled(screen_at(100)), 60s)
  _ = prefetcher.tell(:tick, 61s)
  expect prefetcher.fetching() == [(4, :sharp)]

  _ = prefetcher.tell(:tick, 90s)
  expect prefetcher.fetching() == [(4, :sharp), (4, :rough)]
}

test "of two strips on screen, the blank one is fetched first" {
  var prefetcher = on_demand()
  _ = prefetcher.settle(:scrolled(screen_at(0)))
  _ = prefetcher.settle(:scrolled(screen_at(2000)))
  expect strips_of(prefetcher.report(:scrolled(screen_at(2001)), 1s), :fetch) == [3, 2]
}

test "a skim cancels a sharp guess that only skipped its rough image" {
  var prefetcher = fetching_ahead(4)
  _ = prefetcher.settle(:scrolled(screen_at(0)))
  _ = prefetcher.tell(:scrolled(screen_at(100)))
  expect prefetcher.fetching() == [(4, :sharp)]

  _ = prefetcher.tell(:scrolled(screen_at(2000)))
  expect prefetcher.mode() == :skimming
  expect prefetcher.fetching() == [(4, :rough), (5, :rough), (6, :rough), (7, :rough)]
}

// One connection, which strip 0's stand-in still holds after a skim to strip 2. Strips 1 to 3 are
// locked, in one episode each.
fn past_a_stand_in() -> Prefetcher {
  var prefetcher = Prefetcher.new(Limits { offscreen_bytes: 0, connections: 1, decoders: 0 })
  for episode in 0..4 {
    _ = prefetcher.tell(:added(episode_of(1, is_locked: episode > 0)))
  }

  _ = prefetcher.tell(:scrolled(screen_at(0)))
  expect prefetcher.tell(:failed(1)) == ["#2 fetch 0 sharp"]
  expect prefetcher.tell(:scrolled(screen_at(2000))).is_empty() and prefetcher.mode() == :skimming
  prefetcher
}

test "a stand-in stops if it's locked, out of reach or in a hidden window" {
  var prefetcher = past_a_stand_in()
  view = each(screen_at(5000), Viewport { top: 2000, height: 0 })
  expect prefetcher.tell(each(Event.locked(0), Event.scrolled(view))) == ["#2 cancel 0 sharp"]
}

test "a stand-in behind gives way to the screen, and to a rough image ahead" {
  var prefetcher = past_a_stand_in()
  strip = each(2, 3)
  expect prefetcher.tell(:unlocked(strip)) == ["#2 cancel 0 sharp", "#3 fetch {strip} rough"]
}

test "a rough image's failure makes no stand-in once the strip has been shown" {
  var prefetcher = Prefetcher.new(Limits { offscreen_bytes: 0, connections: 2, decoders: 0 })
  _ = prefetcher.tell(:added(episode_of(1)))
  _ = prefetcher.tell(:scrolled(screen_at(0)))
  _ = prefetcher.tell(:failed(1))
  _ = prefetcher.settle(:finished(2))

  // The strip is released and loses its only file. Then it's left ahead, and skips its rough image.
  _ = prefetcher.tell(:scrolled(screen_at(-1000)), 1s)
  expect prefetcher.tell(:scrolled(screen_at(0)), 2s) == ["#4 decode 0 sharp"]
  expect prefetcher.tell(:failed(4), 2s) == ["#5 fetch 0 rough"]
  _ = prefetcher.tell(:scrolled(screen_at(-50_000)), 3s)
  expect prefetcher.tell(:scrolled(screen_at(-3900)), 4s) == ["#6 fetch 0 sharp"]

  expect prefetcher.tell(:scrolled(screen_at(-2000)), 4s)
    == ["#6 cancel 0 sharp", "#7 fetch 0 rough"]
  expect prefetcher.mode() == :skimming
}

test "nothing gives way to a rough image until its failure has been waited out" {
  var prefetcher = Prefetcher.new(Limits { offscreen_bytes: 0, connections: 2, decoders: 0 })
  _ = prefetcher.tell(:added(episode_of(3)))
  _ = prefetcher.tell(:scrolled(screen_at(0)))
  for ticket in 1..=2 { _ = prefetcher.tell(:finished(ticket)) }
  _ = prefetcher.tell(:failed(5))
  _ = prefetcher.tell(:scrolled(screen_at(1000)))
  expect prefetcher.fetching() == [(1, :sharp), (0, :sharp)]

  expect prefetcher.tell(:tick, 249ms).is_empty()
  expect prefetcher.tell(:tick, 250ms) == ["#4 cancel 0 sharp", "#8 fetch 2 rough"]
}

test "every strip has an estimate while the window is open, and nothing else does" {
  var prefetcher = on_demand()
  expect prefetcher.seconds_until(0) is none

  _ = prefetcher.tell(:scrolled(screen_at(0)))
  expect prefetcher.seconds_until(0) == 0.0 and prefetcher.seconds_until(99) == 392.004
  expect prefetcher.seconds_until(each(-1, 100)) is none
}

test "a picture ahead may take the whole budget" {
  var prefetcher = prefetcher_with(Limits { offscreen_bytes: 100, connections: 2, decoders: 1 })
  _ = prefetcher.tell(:scrolled(screen_at(0)))
  expect prefetcher.tell(:finished(2)) == ["#3 decode 1 rough", "#4 fetch 2 rough"]
}

test "a reader going up has each strip decoded sharp just once" {
  var prefetcher =
    prefetcher_with(Limits { offscreen_bytes: each(2100, 3500), connections: 4, decoders: 2 })
  var orders = List<Order>()
  for step in 0..=200 {
    latest = prefetcher.settle(:scrolled(screen_at(50_000 - step * 100)), step * 200ms)
    if step >= 10 { orders += latest }
  }

  shown = strips_of(orders.filter(order => order.job.quality == :sharp), :show)
  expect shown.size >= 19 and Set.of(shown).size == shown.size
}

test "a reader who drags the scroll bar too far and stops finds the strips above ready" {
  var prefetcher = prefetcher_with(Limits { offscreen_bytes: 100_000, connections: 4, decoders: 2 })
  for step in 0..=10 {
    _ = prefetcher.tell(:scrolled(screen_at(step * 5000)), step * 16ms)
  }

  while prefetcher.downloads.running.first() is some(job) {
    _ = prefetcher.settle(:finished(job.ticket), 1s)
  }

  expect prefetcher.sharp_strips() == [48, 49, 50, 51, 52, 53]
}

test "a picture keeps its room until another strip is due in under half its time" {
  // Strip 9 is due in about 6.7 s, and strip 12 in just over or just under half of that.
  (top, kept) = each((10_160, 9), (10_170, 12))
  var prefetcher = prefetcher_with(Limits { offscreen_bytes: 1500, connections: 4, decoders: 2 })
  _ = prefetcher.settle(:scrolled(screen_at(9000)))
  _ = prefetcher.settle(:scrolled(screen_at(top)), 1s)
  expect prefetcher.sharp_strips() == [10, 11, kept].sorted()
}

test "room that a release makes is used by the next report" {
  var prefetcher = prefetcher_with(Limits { offscreen_bytes: 1500, connections: 4, decoders: 2 })
  huge = StripSize { ..strip_of(1000), sharp: ImageSize { file_bytes: 1, decoded_bytes: 5000 } }
  _ = prefetcher.settle(:resized(Resize { first_strip: 0, sizes: [huge], view: screen_at(0) }))

  orders = prefetcher.report(:scrolled(screen_at(1100)), 1s)
  expect strips_of(orders, :release) == [0]
  expect strips_of(orders + prefetcher.report(:tick, 1s), :sharpen) == [2, 3]
}

// The generated sessions keep their numbers small, and these don't.
test "no size, position, time or limit makes a call panic" (
  limits: Limits,
  reports: List<(Event, Duration)>,
) {
  var prefetcher = prefetcher_with(limits)
  for (event, now) in reports {
    _ = prefetcher.settle(event, now) catch _ { continue }
    expect prefetcher.offscreen_bytes() <= limits.offscreen_bytes
    if prefetcher.seconds_until(0) is some(due) { expect due.is_finite() and due >= 0.0 }
  }
}
