import ./src/page { ImageSize }
import ./src/samples { episode_of, screen_at, strip_of }
import ./tests/session { Program, fetches, fetching_ahead, on_demand, with_limits }

test "a strip on screen is shown rough, and then sharp" {
  var program = on_demand()
  expect program.tell(:scrolled(screen_at(0))) == ["#1 fetch 0 rough"]
  expect program.tell(:tick).is_empty()
  expect program.tell(:finished(1)) == ["#2 decode 0 rough", "#3 fetch 0 sharp"]
  expect program.tell(:finished(2)) == ["#2 show 0 rough"]
  expect program.tell(:finished(3)) == ["#4 sharpen 0 sharp"]
  expect program.tell(:finished(4)) == ["#4 show 0 sharp"]
  expect program.tell(each(Event.tick, Event.finished(4), Event.failed(4))).is_empty()
}

test "a download that's left behind is canceled, and a late report of it is ignored" {
  var program = on_demand()
  _ = program.tell(:scrolled(screen_at(0)))
  expect program.tell(:scrolled(screen_at(50_000))) == ["#1 cancel 0 rough", "#2 fetch 50 rough"]
  expect program.tell(:scrolled(screen_at(0))) == ["#2 cancel 50 rough", "#3 fetch 0 rough"]
  expect program.tell(each(Event.finished(1), Event.failed(1))).is_empty()
}

test "a locked strip isn't fetched even on screen, and locking one stops its download" {
  var program =
    Program.new([episode_of(1, is_locked: true)], budget: 0, connections: 4, decoders: 2)
  expect program.tell(:scrolled(screen_at(0))).is_empty()
  expect program.tell(:unlocked(0)) == ["#1 fetch 0 rough"]
  expect program.tell(:locked(0)) == ["#1 cancel 0 rough"]
}

test "a decode that's running when its episode is locked finishes and is shown" {
  var program = on_demand()
  _ = program.tell(:scrolled(screen_at(0)))
  _ = program.tell(:finished(1))
  expect program.tell(:locked(0)) == ["#3 cancel 0 sharp"]
  expect program.tell(:finished(2)) == ["#2 show 0 rough"]
}

test "a failed download is tried again after a wait, which a clock that steps back can't undo" {
  var program = on_demand()
  _ = program.tell(:scrolled(screen_at(0)), 10s)
  expect program.tell(:failed(1), 10s) == ["#2 fetch 0 sharp"]
  expect program.tell(:failed(2), 1s).is_empty()
  expect program.tell(:tick, 10.2s).is_empty()
  expect program.tell(:tick, 10.3s) == ["#3 fetch 0 rough"]
}

test "a rough download is dropped once the sharp one has arrived" {
  var program = on_demand()
  _ = program.tell(:scrolled(screen_at(0)))
  _ = program.tell(:failed(1))
  expect program.tell(:tick, 1s) == ["#3 fetch 0 rough"]
  expect program.tell(:finished(2), 1s) == ["#3 cancel 0 rough", "#4 decode 0 sharp"]
}

test "a strip that shrinks brings the next one on screen" {
  var program = on_demand()
  _ = program.tell(:scrolled(screen_at(0)))
  resize = Resize { first_strip: 0, sizes: [strip_of(400)], view: screen_at(0) }
  expect program.tell(:resized(resize)) == ["#2 fetch 1 rough"]
}

test "an event that's refused changes nothing, not even the viewport or the time" {
  var program = on_demand()
  resize = Resize { first_strip: 100, sizes: [strip_of(400)], view: screen_at(0) }
  expect program.tell(:resized(resize), 1s) fails :no_such_strip
  expect program.prefetcher == on_demand().prefetcher
}

test "a rough decode that's overtaken by the sharp one is never shown" {
  var program = on_demand()
  _ = program.tell(:scrolled(screen_at(0)))
  _ = program.tell(:finished(1))
  expect program.tell(:finished(3)) == ["#4 sharpen 0 sharp"]
  expect program.tell(:finished(4)) == ["#2 cancel 0 rough", "#4 show 0 sharp"]
  expect program.tell(:finished(2)).is_empty()
}

test "a sharp file that can't be decoded leaves the rough picture, and is fetched again" {
  var program = on_demand()
  _ = program.tell(:scrolled(screen_at(0)))
  for ticket in 1..=3 { _ = program.tell(:finished(ticket)) }
  expect program.tell(:failed(4)).is_empty()
  expect program.tell(:tick, 1s) == ["#5 fetch 0 sharp"]
}

test "with no budget, a strip is released as its last row leaves, and comes back sharp" {
  var program = on_demand()
  program.read_at(0, 0s)
  expect program.tell(:scrolled(screen_at(-999))).is_empty()
  expect program.tell(:scrolled(screen_at(-1000))) == ["#4 release 0 sharp"]
  expect program.tell(:scrolled(screen_at(0))) == ["#5 decode 0 sharp"]
}

test "the budget can be filled exactly, and the farthest strip goes first" {
  var program = on_demand(budget: 2000)
  program.read_at(0, 0s)
  for strip in 1..5 { program.read_at(strip * 1000, 2s) }
  expect program.strips_of(:release) == [0, 1] and program.prefetcher.offscreen_bytes() == 2000
}

test "a decode that's still running counts against the budget" {
  var program = on_demand(budget: 1099)
  _ = program.tell(:scrolled(screen_at(0)))
  for ticket in 1..=3 { _ = program.tell(:finished(ticket)) }
  expect program.tell(:scrolled(screen_at(-1000))) == ["#4 cancel 0 sharp"]
  expect program.prefetcher.offscreen_bytes() == 100
}

test "a picture that turns out to be too large for the budget is released" {
  var program = on_demand(budget: 1000), size = strip_of(1000)
  program.read_at(0, 0s)
  size.sharp.decoded_bytes = 1001
  resize = Resize { first_strip: 0, sizes: [size], view: screen_at(-1000) }
  expect program.tell(:resized(resize)) == ["#4 release 0 sharp"]
}

test "a strip is only sharpened once the skim is over" {
  var program = on_demand()
  program.read_at(0, 0s)
  for step in 1..=2 { program.read_at(step * 1000, 100ms) }

  program.history.clear()
  program.read_at(3000, 100ms)
  expect program.prefetcher.mode() == :skimming and program.strips_of(:show) == [3]
  expect program.strips_of(:sharpen).is_empty()

  program.rest(400ms, step: 400ms)
  expect program.strips_of(:sharpen) == [3] and program.prefetcher.mode() == :reading
}

test "keeping the place on a page that's resized isn't looking back" {
  var program = on_demand()
  _ = program.tell(:scrolled(screen_at(5000)))
  _ = program.tell(:resized(Resize {
    first_strip: 0,
    sizes: [strip_of(100)],
    view: screen_at(4100),
  }))

  _ = program.tell(:scrolled(screen_at(4110)))
  expect program.prefetcher.mode() == :reading
}

test "guesses take the connections that the screen leaves, soonest first" {
  var program = fetching_ahead(3)
  expect program.tell(:scrolled(screen_at(0)))
    == ["#1 fetch 0 rough", "#2 fetch 1 rough", "#3 fetch 2 rough"]
  expect program.tell(:finished(2)) == ["#4 fetch 3 rough"]
}

test "the least urgent guess gives its connection to a strip that comes on screen" {
  var program = fetching_ahead(3)
  _ = program.tell(:scrolled(screen_at(10_000)))
  expect program.tell(:scrolled(screen_at(9999))) == ["#3 cancel 12 rough", "#4 fetch 9 rough"]
}

test "no sharp guess starts while the screen waits, or takes the last connection" {
  var program = fetching_ahead(3)
  _ = program.tell(:scrolled(screen_at(0)))
  for ticket in 2..=4 { _ = program.tell(:finished(ticket)) }
  expect program.tell(:finished(1)) == ["#5 decode 0 rough", "#6 fetch 0 sharp"]
  expect program.tell(:finished(6))
    == ["#7 sharpen 0 sharp", "#8 fetch 1 sharp", "#9 fetch 2 sharp"]
}

test "one connection is enough to sharpen the strips ahead" {
  var program = fetching_ahead(1)
  program.read_at(0, 0s)
  expect [0, 1, 2, 3].all(strip => program.prefetcher.files.best(strip) == :sharp)
}

test "a blank strip on screen shares the line with the sharp guesses that are running" {
  var program = Program.new([], budget: 0, connections: 3, decoders: 0)
  for is_locked in [true, false] { _ = program.tell(:added(episode_of(1, is_locked))) }
  _ = program.tell(:scrolled(screen_at(0)))
  expect program.tell(:finished(1)) == ["#2 fetch 1 sharp"]
  expect program.tell(:unlocked(0)) == ["#3 fetch 0 rough"]
}

test "a skim cancels the sharp guesses, and a hidden window cancels everything" {
  var program = fetching_ahead(3)
  _ = program.tell(:scrolled(screen_at(0)))
  for ticket in 1..=7 { _ = program.tell(:finished(ticket)) }
  expect program.fetching() == ["fetch 1 sharp", "fetch 2 sharp"]

  _ = program.tell(:scrolled(screen_at(3000)))
  expect program.prefetcher.mode() == :skimming
  expect program.fetching() == ["fetch 4 rough", "fetch 5 rough", "fetch 6 rough"]

  _ = program.tell(:scrolled(Viewport { top: 3000, height: 0 }))
  expect program.fetching().is_empty()
}

test "a hidden window keeps the decodes that were on screen, as far as the decoders go" {
  var program = on_demand(budget: 200)
  _ = program.tell(:scrolled(screen_at(500)))
  expect program.tell(:finished(2)) == ["#3 decode 1 rough", "#4 fetch 1 sharp"]
  expect program.tell(:finished(1)) == ["#5 decode 0 rough", "#6 fetch 0 sharp"]
  expect program.tell(:scrolled(Viewport { top: 1500, height: 0 }))
    == ["#4 cancel 1 sharp", "#6 cancel 0 sharp", "#3 cancel 1 rough"]
}

test "a hidden window keeps the picture that was drawn before the decode that would replace it" {
  var program = on_demand(budget: 1000)
  _ = program.tell(:scrolled(screen_at(0)))
  for ticket in [1, 3, 2] { _ = program.tell(:finished(ticket)) }
  expect program.tell(:scrolled(Viewport { top: 0, height: 0 })) == ["#4 cancel 0 sharp"]
}

test "guesses pass over a locked episode, until it's unlocked" {
  var program = Program.new([], budget: 0, connections: 9, decoders: 2)
  for is_locked in [false, true, false] { _ = program.tell(:added(episode_of(1, is_locked))) }
  expect program.tell(:scrolled(screen_at(0))) == ["#1 fetch 0 rough", "#2 fetch 2 rough"]
  expect program.tell(:unlocked(1)) == ["#3 fetch 1 rough"]
  expect program.tell(:locked(2)) == ["#2 cancel 2 rough"]
}

test "the budget goes to the strips ahead, and turns round with the reader" {
  var program = with_limits(budget: 2500, connections: 4, decoders: 2)
  program.read_at(10_500, 0s)
  expect program.sharp_strips() == [10, 11, 12, 13]

  program.read_at(10_000, 1s)
  expect program.prefetcher.mode() == :looking_back and program.sharp_strips() == [9, 10, 11]
}

// Whether at least 19 strips have been shown sharp since the reader got under way, and none twice.
fn Program.shows_each_strip_once(self) -> Bool {
  shown = @history.filter_map(((at, order)) => {
    is_counted = at >= 2s and order.action == :show and order.job.quality == :sharp
    if is_counted { order.job.strip } else { none }
  })

  shown.size >= 19 and Set.of(shown).size == shown.size
}

test "a steady reader finds each strip sharp, and once under way none is decoded sharp twice" {
  var program = with_limits(budget: each(2100, 3500, 100_000), connections: 4, decoders: 2)
  program.read_at(0, 0s)
  for step in 1..=200 {
    expect program.sharp_strips().has((step * 100 + 999) / 1000)
    program.read_at(step * 100, 200ms)
  }

  expect program.shows_each_strip_once()
}

test "a reader going up has each strip decoded sharp just once" {
  var program = with_limits(budget: each(2100, 3500), connections: 4, decoders: 2)
  program.read_at(50_000, 0s)
  for step in 1..=200 { program.read_at(50_000 - step * 100, 200ms) }
  expect program.shows_each_strip_once()
}

test "a strip that's too large for the budget doesn't hold up those after it" {
  var program = with_limits(budget: 1300, connections: 4, decoders: 2)
  huge = StripSize { ..strip_of(1000), sharp: ImageSize { file_bytes: 1, decoded_bytes: 5000 } }
  _ = program.report_and_settle(:resized(Resize {
    first_strip: 1,
    sizes: [huge],
    view: screen_at(0),
  }))

  expect program.sharp_strips() == [0, 2]
}

test "a guess gives its decoder to a strip on screen" {
  var program = with_limits(budget: 1000, connections: 2, decoders: 1)
  _ = program.tell(:scrolled(screen_at(0)))
  expect program.tell(:finished(2)) == ["#3 decode 1 rough", "#4 fetch 2 rough"]
  expect program.tell(:finished(1))
    == ["#3 cancel 1 rough", "#5 decode 0 rough", "#6 fetch 0 sharp"]
}

test "a sharp guess that stalls gets a rough one beside it" {
  var program = fetching_ahead(4)
  program.read_at(0, 0s)

  // A minute with nothing to download says nothing about the network.
  _ = program.tell(:scrolled(screen_at(100)), 60s)
  _ = program.tell(:tick, 61s)
  expect program.fetching() == ["fetch 4 sharp"]

  _ = program.tell(:tick, 90s)
  expect program.fetching() == ["fetch 4 sharp", "fetch 4 rough"]
}

test "of two strips on screen, the blank one is fetched first" {
  var program = on_demand()
  program.read_at(0, 0s)
  program.read_at(2000, 0s)
  expect fetches(program.scroll_to(2001, 1s)) == ["fetch 3 rough", "fetch 2 sharp"]
}

test "a skim cancels a sharp guess that only skipped its rough image" {
  var program = fetching_ahead(4)
  program.read_at(0, 0s)
  _ = program.tell(:scrolled(screen_at(100)))
  expect program.fetching() == ["fetch 4 sharp"]

  _ = program.tell(:scrolled(screen_at(2000)))
  expect program.prefetcher.mode() == :skimming
  expect program.fetching() == ["fetch 4 rough", "fetch 5 rough", "fetch 6 rough", "fetch 7 rough"]
}

// One connection, which strip 0's stand-in still holds after a skim to strip 2. Strips 1 to 3 are
// locked, in one episode each.
fn past_a_stand_in() -> Program {
  var program = Program.new([], budget: 0, connections: 1, decoders: 0)
  for episode in 0..4 {
    _ = program.tell(:added(episode_of(1, is_locked: episode > 0)))
  }

  _ = program.tell(:scrolled(screen_at(0)))
  expect program.tell(:failed(1)) == ["#2 fetch 0 sharp"]
  expect program.tell(:scrolled(screen_at(2000))).is_empty()
    and program.prefetcher.mode() == :skimming
  program
}

test "a stand-in stops if it's locked, out of reach or in a hidden window" {
  var program = past_a_stand_in()
  view = each(screen_at(5000), Viewport { top: 2000, height: 0 })
  expect program.tell(each(Event.locked(0), Event.scrolled(view))) == ["#2 cancel 0 sharp"]
}

test "a stand-in behind gives way to the screen, and to a rough image ahead" {
  var program = past_a_stand_in()
  strip = each(2, 3)
  expect program.tell(:unlocked(strip)) == ["#2 cancel 0 sharp", "#3 fetch {strip} rough"]
}

test "a rough image's failure makes no stand-in once the strip has been shown" {
  var program = Program.new([episode_of(1)], budget: 0, connections: 2, decoders: 0)
  _ = program.tell(:scrolled(screen_at(0)))
  _ = program.tell(:failed(1))
  _ = program.report_and_settle(:finished(2))

  // The strip is released and loses its only file. Then it's left ahead, and skips its rough image.
  _ = program.tell(:scrolled(screen_at(-1000)), 1s)
  expect program.tell(:scrolled(screen_at(0)), 2s) == ["#4 decode 0 sharp"]
  expect program.tell(:failed(4), 2s) == ["#5 fetch 0 rough"]
  _ = program.tell(:scrolled(screen_at(-50_000)), 3s)
  expect program.tell(:scrolled(screen_at(-3900)), 4s) == ["#6 fetch 0 sharp"]

  expect program.tell(:scrolled(screen_at(-2000)), 4s) == ["#6 cancel 0 sharp", "#7 fetch 0 rough"]
  expect program.prefetcher.mode() == :skimming
}

test "nothing gives way to a rough image until its failure has been waited out" {
  var program = Program.new([episode_of(3)], budget: 0, connections: 2, decoders: 0)
  _ = program.tell(:scrolled(screen_at(0)))
  for ticket in 1..=2 { _ = program.tell(:finished(ticket)) }
  _ = program.tell(:failed(5))
  _ = program.tell(:scrolled(screen_at(1000)))
  expect program.fetching() == ["fetch 0 sharp", "fetch 1 sharp"]

  expect program.tell(:tick, 249ms).is_empty()
  expect program.tell(:tick, 250ms) == ["#4 cancel 0 sharp", "#8 fetch 2 rough"]
}

test "every strip has an estimate while the window is open, and nothing else does" {
  var program = on_demand()
  expect program.prefetcher.seconds_until(0) is none

  _ = program.tell(:scrolled(screen_at(0)))
  expect program.prefetcher.seconds_until(0) == 0.0
    and program.prefetcher.seconds_until(99) == 392.004
  expect program.prefetcher.seconds_until(each(-1, 100)) is none
}

test "a picture ahead may take the whole budget" {
  var program = with_limits(budget: 100, connections: 2, decoders: 1)
  _ = program.tell(:scrolled(screen_at(0)))
  expect program.tell(:finished(2)) == ["#3 decode 1 rough", "#4 fetch 2 rough"]
}

test "a reader who drags the scroll bar too far and stops finds the strips above ready" {
  var program = with_limits(budget: 100_000, connections: 4, decoders: 2)
  for step in 0..=10 {
    _ = program.tell(:scrolled(screen_at(step * 5000)), step * 16ms)
  }

  program.now = 1s
  _ = program.settle()
  expect program.sharp_strips() == [48, 49, 50, 51, 52, 53]
}

test "a picture keeps its room until another strip is due in under half its time" {
  // Strip 9 is due in about 6.7 s, and strip 12 in just over or just under half of that.
  (top, kept) = each((10_160, 9), (10_170, 12))
  var program = with_limits(budget: 1500, connections: 4, decoders: 2)
  program.read_at(9000, 0s)
  program.read_at(top, 1s)
  expect program.sharp_strips() == [10, 11, kept].sorted()
}

test "room that a release makes is used by the next report" {
  var program = with_limits(budget: 1500, connections: 4, decoders: 2)
  huge = StripSize { ..strip_of(1000), sharp: ImageSize { file_bytes: 1, decoded_bytes: 5000 } }
  _ = program.report_and_settle(:resized(Resize {
    first_strip: 0,
    sizes: [huge],
    view: screen_at(0),
  }))

  program.history.clear()
  _ = program.scroll_to(1100, 1s)
  expect program.strips_of(:release) == [0]
  _ = program.tick(0s)
  expect program.strips_of(:sharpen) == [2, 3]
}

// The generated sessions keep their numbers small, and these don't.
test "no size, position, time or limit makes a call panic" (
  limits: Limits,
  reports: List<(Event, Duration)>,
) {
  var program = with_limits(limits.offscreen_bytes, limits.connections, limits.decoders)
  for (event, now) in reports {
    program.now = now
    _ = program.report_and_settle(event) catch _ { continue }
    expect program.prefetcher.offscreen_bytes() <= limits.offscreen_bytes
    if program.prefetcher.seconds_until(0) is some(due) { expect due.is_finite() and due >= 0.0 }
  }
}
