// Which pictures get the budget and the decoders, while the window is shown and has no landings.

import /comicscroll { Resize }
import /src/page { ImageSize, StripSize }
import /src/samples { demo_episode, screen_at, strip_of }
import ./session { Program, on_demand, open_at, strips_from, with_limits }

test "with no budget, a strip is released as its last row leaves, and comes back sharp" {
  var program = on_demand()
  program.read_at(0, 0s)
  expect program.tell(:scrolled(screen_at(-999))).is_empty()
  expect program.tell(:scrolled(screen_at(-1000))) == ["#4 release 0 sharp"]
  expect program.tell(:scrolled(screen_at(0))) == ["#5 decode 0 sharp"]
}

test "the budget can be filled exactly, and the farthest strip goes first" {
  var program = on_demand(budget: 2000)
  program.read_at(0, 0s)
  for strip in 1..5 { program.read_at(strip * 1000, 2s) }
  expect program.strips_of(:release) == [0, 1] and program.prefetcher.offscreen_bytes() == 2000
}

test "a decode that's still running counts against the budget" {
  var program = on_demand(budget: 1099)
  _ = program.tell(:scrolled(screen_at(0)))
  for ticket in 1..=3 { _ = program.tell(:finished(ticket)) }
  expect program.tell(:scrolled(screen_at(-1000))) == ["#4 cancel 0 sharp"]
  expect program.prefetcher.offscreen_bytes() == 100
}

test "a picture that turns out to be too large for the budget is released" {
  var program = on_demand(budget: 1000), size = strip_of(1000)
  program.read_at(0, 0s)
  size.sharp.decoded_bytes = 1001
  resize = Resize { first_strip: 0, sizes: [size], view: screen_at(-1000) }
  expect program.tell(:resized(resize)) == ["#4 release 0 sharp"]
}

test "a picture ahead may take the whole budget" {
  var program = with_limits(budget: 100, connections: 2, decoders: 1)
  _ = program.tell(:scrolled(screen_at(0)))
  expect program.tell(:finished(2)) == ["#3 decode 1 rough", "#4 fetch 2 rough"]
}

test "the budget goes to the strips ahead, and turns round with the reader" {
  var program = with_limits(budget: 2500, connections: 4, decoders: 2)
  program.read_at(10_500, 0s)
  expect program.sharp_strips() == [10, 11, 12, 13]

  program.read_at(10_000, 1s)
  expect program.prefetcher.mode() == :looking_back and program.sharp_strips() == [9, 10, 11]
}

// Whether at least 19 strips have been shown sharp since the reader got under way, and none twice.
fn Program.shows_each_strip_once(self) -> Bool {
  shown = @history.filter_map(((at, order)) => {
    is_counted = at >= 2s and order.action == :show and order.job.quality == :sharp
    if is_counted { order.job.strip } else { none }
  })

  shown.size >= 19 and Set.of(shown).size == shown.size
}

test "a steady reader finds each strip sharp, and once under way none is decoded sharp twice" {
  var program = with_limits(budget: each(2100, 3500, 100_000), connections: 4, decoders: 2)
  program.read_at(0, 0s)
  for step in 1..=200 {
    expect program.sharp_strips().has((step * 100 + 999) / 1000)
    program.read_at(step * 100, 200ms)
  }

  expect program.shows_each_strip_once()
}

test "a reader going up has each strip decoded sharp just once" {
  var program = with_limits(budget: each(2100, 3500), connections: 4, decoders: 2)
  program.read_at(50_000, 0s)
  for step in 1..=200 { program.read_at(50_000 - step * 100, 200ms) }
  expect program.shows_each_strip_once()
}

test "a strip that's too large for the budget doesn't hold up those after it" {
  var program = with_limits(budget: 1300, connections: 4, decoders: 2)
  huge = StripSize { ..strip_of(1000), sharp: ImageSize { file_bytes: 1, decoded_bytes: 5000 } }
  _ = program.report_and_settle(:resized(Resize {
    first_strip: 1,
    sizes: [huge],
    view: screen_at(0),
  }))

  expect program.sharp_strips() == [0, 2]
}

test "a guess gives its decoder to a strip on screen" {
  var program = with_limits(budget: 1000, connections: 2, decoders: 1)
  _ = program.tell(:scrolled(screen_at(0)))
  expect program.tell(:finished(2)) == ["#3 decode 1 rough", "#4 fetch 2 rough"]
  expect program.tell(:finished(1))
    == ["#3 cancel 1 rough", "#5 decode 0 rough", "#6 fetch 0 sharp"]
}

test "a reader who drags the scroll bar too far and stops finds the strips above ready" {
  var program = with_limits(budget: 100_000, connections: 4, decoders: 2)
  for step in 0..=10 {
    _ = program.tell(:scrolled(screen_at(step * 5000)), step * 16ms)
  }

  program.now = 1s
  _ = program.settle()
  expect program.sharp_strips() == [48, 49, 50, 51, 52, 53]
}

test "a picture keeps its room until another strip is due in under half its time" {
  // Strip 9 is due in about 6.7 s, and strip 12 in just over or just under half of that.
  (top, kept) = each((10_160, 9), (10_170, 12))
  var program = with_limits(budget: 1500, connections: 4, decoders: 2)
  program.read_at(9000, 0s)
  program.read_at(top, 1s)
  expect program.sharp_strips() == [10, 11, kept].sorted()
}

test "room that a release makes is used by the next report" {
  var program = with_limits(budget: 1500, connections: 4, decoders: 2)
  huge = StripSize { ..strip_of(1000), sharp: ImageSize { file_bytes: 1, decoded_bytes: 5000 } }
  _ = program.report_and_settle(:resized(Resize {
    first_strip: 0,
    sizes: [huge],
    view: screen_at(0),
  }))

  program.history.clear()
  _ = program.scroll_to(1100, 1s)
  expect program.strips_of(:release) == [0]
  _ = program.tick(0s)
  expect program.strips_of(:sharpen) == [2, 3]
}

test "a reader who rests after looking back has three screens above, and two below" {
  var program = Program.new([demo_episode(80), demo_episode(80)])
  _ = program.scroll_to(40_200, 0s)
  program.read_at(40_000, 0s)
  program.rest(1m)
  expect program.prefetcher.mode() == :looking_back
  expect program.drawn_strips() == strips_from(37, 42)
  expect program.sharp_strips() == strips_from(37, 42)
}

test "a file that's on hand isn't decoded while it's locked, even on screen" {
  var program = open_at(0, budget: 0)
  expect [1, 2, 3].all(strip => program.times("fetch {strip} sharp") == [0s])
  expect program.drawn_strips() == [0]

  expect program.report(:locked(0)).is_empty()
  expect program.scroll_to(1000, 1s) == ["release 0 sharp"]
  expect program.report(:unlocked(0)) == ["decode 1 sharp", "fetch 4 sharp"]
}
