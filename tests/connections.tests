// Which downloads get the connections, and which give way.

import /src/page { Viewport }
import /src/samples { demo_episode, episode_of, screen_at }
import ./session { Program, fetching_ahead, is_sharp_download }

test "guesses take the connections that the screen leaves, soonest first" {
  var program = fetching_ahead(3)
  expect program.tell(:scrolled(screen_at(0)))
    == ["#1 fetch 0 rough", "#2 fetch 1 rough", "#3 fetch 2 rough"]
  expect program.tell(:finished(2)) == ["#4 fetch 3 rough"]
}

test "the least urgent guess gives its connection to a strip that comes on screen" {
  var program = fetching_ahead(3)
  _ = program.tell(:scrolled(screen_at(10_000)))
  expect program.tell(:scrolled(screen_at(9999))) == ["#3 cancel 12 rough", "#4 fetch 9 rough"]
}

test "no sharp guess starts while the screen waits, or takes the last connection" {
  var program = fetching_ahead(3)
  _ = program.tell(:scrolled(screen_at(0)))
  for ticket in 2..=4 { _ = program.tell(:finished(ticket)) }
  expect program.tell(:finished(1)) == ["#5 decode 0 rough", "#6 fetch 0 sharp"]
  expect program.tell(:finished(6))
    == ["#7 sharpen 0 sharp", "#8 fetch 1 sharp", "#9 fetch 2 sharp"]
}

test "one connection is enough to sharpen the strips ahead" {
  var program = fetching_ahead(1)
  program.read_at(0, 0s)
  expect [0, 1, 2, 3].all(strip => program.times("fetch {strip} sharp") == [0s])
  expect not program.orders().any(order => order.action == :cancel)
}

test "a blank strip on screen shares the line with the sharp guesses that are running" {
  var program = Program.new([], budget: 0, connections: 3, decoders: 0)
  for is_locked in [true, false] { _ = program.tell(:added(episode_of(1, is_locked))) }
  _ = program.tell(:scrolled(screen_at(0)))
  expect program.tell(:finished(1)) == ["#2 fetch 1 sharp"]
  expect program.tell(:unlocked(0)) == ["#3 fetch 0 rough"]
}

test "a skim cancels the sharp guesses, and a hidden window cancels everything" {
  var program = fetching_ahead(3)
  _ = program.tell(:scrolled(screen_at(0)))
  for ticket in 1..=7 { _ = program.tell(:finished(ticket)) }
  expect program.fetching() == ["fetch 1 sharp", "fetch 2 sharp"]

  _ = program.tell(:scrolled(screen_at(3000)))
  expect program.prefetcher.mode() == :skimming
  expect program.fetching() == ["fetch 4 rough", "fetch 5 rough", "fetch 6 rough"]

  _ = program.tell(:scrolled(Viewport { top: 3000, height: 0 }))
  expect program.fetching().is_empty()
}

test "a skim cancels a sharp guess that only skipped its rough image" {
  var program = fetching_ahead(4)
  program.read_at(0, 0s)
  _ = program.tell(:scrolled(screen_at(100)))
  expect program.fetching() == ["fetch 4 sharp"]

  _ = program.tell(:scrolled(screen_at(2000)))
  expect program.prefetcher.mode() == :skimming
  expect program.fetching() == ["fetch 4 rough", "fetch 5 rough", "fetch 6 rough", "fetch 7 rough"]
}

test "guesses pass over a locked episode, until it's unlocked" {
  var program = Program.new([], budget: 0, connections: 9, decoders: 2)
  for is_locked in [false, true, false] { _ = program.tell(:added(episode_of(1, is_locked))) }
  expect program.tell(:scrolled(screen_at(0))) == ["#1 fetch 0 rough", "#2 fetch 2 rough"]
  expect program.tell(:unlocked(1)) == ["#3 fetch 1 rough"]
  expect program.tell(:locked(2)) == ["#2 cancel 2 rough"]
}

test "a sharp guess that stalls gets a rough one beside it" {
  var program = fetching_ahead(4)
  program.read_at(0, 0s)

  // A minute with nothing to download says nothing about the network.
  _ = program.tell(:scrolled(screen_at(100)), 60s)
  _ = program.tell(:tick, 61s)
  expect program.fetching() == ["fetch 4 sharp"]

  _ = program.tell(:tick, 90s)
  expect program.fetching() == ["fetch 4 sharp", "fetch 4 rough"]
}

// Strips with the demo's bytes, on a line where no sharp download ever ends.
fn on_a_slow_line(strips: Size = 80, top: Int = 0, connections: u32 = 4) -> Program {
  var program = Program.new([demo_episode(strips)], connections: connections)
  program.stalling = is_sharp_download
  program.read_at(top, 0s)
  program
}

// Scrolls and settles, and returns the scroll's own orders.
fn Program.scroll_by(edit self, distance: Int) -> List<Text> {
  @top += distance
  @report_and_settle(:scrolled(screen_at(@top)))
}

// Rests and then moves by one strip, `count` times. Returns the strips that arrived blank.
fn Program.page(edit self, count: Int, step: Int = 1000) -> List<Int> {
  var blank = List<Int>()
  for _ in 0..count {
    @rest(1s)
    strip = (@top + step) / 1000
    if not @pictures.has(strip) { blank.push(strip) }
    _ = @scroll_by(step)
  }

  blank
}

fn Program.stalled_strips(self) -> List<Int> {
  @running.map(order => Int(order.job.strip)).sorted()
}

test "no strip arrives blank, paging down or up" {
  (top, step) = each((0, 1000), (70_000, -1000))
  var program = on_a_slow_line(top: top)
  expect program.page(24, step) == []
}

test "sharp downloads behind the reader go on while no rough image is waiting" {
  var program = on_a_slow_line(strips: 4)
  _ = program.page(3)
  expect program.stalled_strips() == [0, 1, 2, 3]
}

test "the sharp download that's farthest behind gives way, once a strip ahead is unlocked" {
  var program = on_a_slow_line(strips: 4)
  _ = program.page(3)
  expect program.report_and_settle(:added(demo_episode(1, is_locked: true))) == []
  expect program.report_and_settle(:unlocked(1)) == ["cancel 0 sharp", "fetch 4 rough"]
}

test "downloads for the screen don't give way, even if they hold every connection" {
  var program = on_a_slow_line(top: 500, connections: 2)
  expect program.pictures.has(0) and program.pictures.has(1)
  expect program.stalled_strips() == [0, 1]
  expect program.report_and_settle(:tick) == []
}

test "as many give way as there are rough images waiting, and the rest go on" {
  var program = on_a_slow_line(strips: 4)
  _ = program.page(3)
  expect program.report_and_settle(:added(demo_episode(2)))
    == ["cancel 0 sharp", "cancel 1 sharp", "fetch 4 rough", "fetch 5 rough"]
  expect program.stalled_strips() == [2, 3]
}

test "a free connection is used before any download gives way" {
  var program = on_a_slow_line(strips: 4, connections: 5)
  _ = program.page(3)
  expect program.report_and_settle(:added(demo_episode(2)))
    == ["cancel 0 sharp", "fetch 4 rough", "fetch 5 rough"]
}

// Strip 0 is locked, and the sharp downloads of strips 1 to 4 hold every connection.
fn below_a_locked_strip(top: Int, step: Int) -> Program {
  var program = on_a_slow_line(strips: 0, top: top)
  _ = program.report_and_settle(:added(demo_episode(1, is_locked: true)))
  _ = program.report_and_settle(:added(demo_episode(4)))
  _ = program.page(3, step)
  expect program.stalled_strips() == [1, 2, 3, 4]
  program
}

test "going up, the lowest download gives way" {
  var program = below_a_locked_strip(4000, -1000)
  expect program.report_and_settle(:unlocked(1)) == ["cancel 4 sharp", "fetch 0 rough"]
}

test "nothing gives way to a rough image behind, until the reader turns toward it" {
  var program = below_a_locked_strip(1000, 1000)
  _ = program.page(2, -1000)
  program.rest(1s)
  _ = program.scroll_by(200)
  expect program.stalled_strips() == [1, 2, 3, 4]
  expect program.report_and_settle(:unlocked(1)) == []
  expect program.scroll_by(-200) == ["cancel 4 sharp", "fetch 0 rough"]
}

// Five strips, where strip n is episode n + 1. The open ones that are near have their rough files,
// and the sharp images of the screen and of two guesses hold all three connections.
fn with_two_sharp_guesses(on_screen: Int, locked: [Int], step: Int = 1) -> Program {
  var program = on_a_slow_line(strips: 0, top: (on_screen - step) * 1000, connections: 3)
  _ = program.page(1, step * 1000)
  for strip in 0..5 {
    _ = program.report_and_settle(:added(demo_episode(1, is_locked: true)))
  }

  for strip in [on_screen, 0, 1, 2, 3, 4] {
    if not locked.has(strip) { _ = program.report_and_settle(:unlocked(strip + 1)) }
  }

  // The sharp guesses can only start while the screen isn't downloading.
  _ = program.report_and_settle(:locked(on_screen + 1))
  _ = program.report_and_settle(:unlocked(on_screen + 1))
  program
}

test "the farthest sharp guess ahead gives way to the rough image of a nearer strip" {
  (first, step) = each((0, 1), (4, -1))
  var program = with_two_sharp_guesses(first, [first + step], step)
  expect program.report_and_settle(:unlocked(first + step + 1))
    == ["cancel {first + 3 * step} sharp", "fetch {first + step} rough"]
}

test "a sharp guess ahead doesn't give way to the rough image of a farther strip" {
  var program = with_two_sharp_guesses(0, [1])
  expect program.scroll_by(500) == [] and not program.pictures.has(4)
  expect program.stalled_strips() == [0, 2, 3]
}

test "a sharp download behind gives way before one ahead, even if it's due sooner" {
  var program = with_two_sharp_guesses(1, [2, 3])
  expect program.stalled_strips() == [0, 1, 4]
  expect program.report_and_settle(:unlocked(3)) == ["cancel 0 sharp", "fetch 2 rough"]
}
