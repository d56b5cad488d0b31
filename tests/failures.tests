// Downloads and decodes that fail, the waits that follow, and sharp images that stand in for rough
// ones.

import /comicscroll { Event }
import /src/orders { Order }
import /src/page { Quality, Viewport }
import /src/samples { demo_episode, episode_of, screen_at }
import ./session { Program, describe, is_decode, is_download, is_sharp_download, no_job, on_demand }

test "a failed download is tried again after a wait, which a clock that steps back can't undo" {
  var program = on_demand()
  _ = program.tell(:scrolled(screen_at(0)), 10s)
  expect program.tell(:failed(1), 10s) == ["#2 fetch 0 sharp"]
  expect program.tell(:failed(2), 1s).is_empty()
  expect program.tell(:tick, 10.2s).is_empty()
  expect program.tell(:tick, 10.3s) == ["#3 fetch 0 rough"]
}

test "a rough download is dropped once the sharp one has arrived" {
  var program = on_demand()
  _ = program.tell(:scrolled(screen_at(0)))
  _ = program.tell(:failed(1))
  expect program.tell(:tick, 1s) == ["#3 fetch 0 rough"]
  expect program.tell(:finished(2), 1s) == ["#3 cancel 0 rough", "#4 decode 0 sharp"]
}

test "a sharp file that can't be decoded leaves the rough picture, and is fetched again" {
  var program = on_demand()
  _ = program.tell(:scrolled(screen_at(0)))
  for ticket in 1..=3 { _ = program.tell(:finished(ticket)) }
  expect program.tell(:failed(4)).is_empty()
  expect program.tell(:tick, 1s) == ["#5 fetch 0 sharp"]
}

test "nothing gives way to a rough image until its failure has been waited out" {
  var program = Program.new([episode_of(3)], budget: 0, connections: 2, decoders: 0)
  _ = program.tell(:scrolled(screen_at(0)))
  for ticket in 1..=2 { _ = program.tell(:finished(ticket)) }
  _ = program.tell(:failed(5))
  _ = program.tell(:scrolled(screen_at(1000)))
  expect program.fetching() == ["fetch 0 sharp", "fetch 1 sharp"]

  expect program.tell(:tick, 249ms).is_empty()
  expect program.tell(:tick, 250ms) == ["#4 cancel 0 sharp", "#8 fetch 2 rough"]
}

// The tries that follow a first failure at 0 s.
const retries: List<Duration> = [0.25s, 0.75s, 1.75s, 3.75s, 7.75s, 15.75s, 23.75s]

// One strip with the demo's bytes, which is on screen.
fn one_strip(take failing: fn(Order) -> Bool, budget: u64 = 0) -> Program {
  var program = Program { ..Program.new([demo_episode(1)], budget), failing }
  program.read_at(0, 0s)
  program
}

fn Program.tick_until(edit self, end: Duration) { @rest(end - @now, step: 50ms) }

fn Program.fetch_times(self, quality: Quality, start: Duration = 0s) -> List<Duration> {
  @times("fetch 0 {quality.name}", start)
}

// The line is down for 20 s, and the strip is then shown sharp. The window is hidden at 30 s, and
// when it's shown at 90 s both files have gone from the cache.
fn after_an_outage() -> Program {
  var program = one_strip(failing: is_download)
  program.tick_until(20s)
  program.failing = no_job
  program.tick_until(30s)
  expect program.times("show 0 sharp") == [23.75s]

  _ = program.hide()
  program.tick_until(90s)
  program.failing = is_decode
  program.read_at(0, 0s)
  program.failing = no_job
  expect Quality.all.all(quality => program.times("decode 0 {quality.name}", start: 90s) == [0s])
  program
}

test "an outage that ended before the strip was shown doesn't make it wait" {
  var program = after_an_outage()
  program.tick_until(100s)
  expect program.fetch_times(:rough, start: 90s) == [0.25s]
}

test "a second outage starts from the shortest wait" {
  var program = Program { ..after_an_outage(), failing: is_download }
  program.tick_until(120s)
  expect program.fetch_times(each(Quality.all), start: 90s) == retries
}

test "a file that always arrives damaged backs off beyond 8 seconds" {
  var program = one_strip(failing: is_decode)
  program.tick_until(40s)
  expect program.fetch_times(each(Quality.all)) == [0s] + retries[..6] + [31.75s]
}

test "showing the rough picture leaves the sharp image's wait as it was" {
  var program = one_strip(failing: is_download)
  program.tick_until(0.25s)
  program.failing = is_sharp_download
  program.tick_until(30s)
  expect program.times("show 0 rough") == [0.75s]
  expect program.fetch_times(:sharp) == [0s] + retries
}

test "an image that can't be decoded is fetched 18 times in an hour" {
  var program = one_strip(failing: is_decode, budget: 64_000_000)
  program.tick_until(1h)
  for image in Quality.all {
    expect program.fetch_times(image).map(time => time.ms()) == [
      0, 250, 750, 1750, 3750, 7750, 15_750, 31_750, 63_750, 127_750, 255_750, 511_750,
      1_023_750, 1_535_750, 2_047_750, 2_559_750, 3_071_750, 3_583_750,
    ]
  }
}

test "a correction ends a long wait, and the waits start over" {
  var program = one_strip(failing: is_decode, budget: 64_000_000)
  program.tick_until(600s)
  expect program.report_and_settle(:corrected(0)) == ["fetch 0 rough"]

  program.tick_until(632s)
  expect program.fetch_times(:rough, start: 600s) == [0s] + retries[..6] + [31.75s]
}

fn is_sharp_decode(order: Order) -> Bool { is_decode(order) and order.job.quality == :sharp }

test "showing the sharp picture ends its long waits, and the next failure's is the shortest" {
  var program = one_strip(failing: is_sharp_decode)
  program.tick_until(100s)
  program.failing = no_job
  program.tick_until(200s)
  _ = program.hide()
  program.tick_until(201s)
  program.failing_once.add("decode 0 sharp")
  program.read_at(0, 0s)
  program.tick_until(210s)

  expect program.fetch_times(:rough) == [0s]
  expect program.fetch_times(:sharp)
    == [0s, 0.25s, 0.75s, 1.75s, 3.75s, 7.75s, 15.75s, 31.75s, 63.75s, 127.75s, 201.25s]
  expect program.times("show 0 sharp") == [127.75s, 201.25s]
}

fn every_job(_order: Order) -> Bool { true }

test "failed downloads don't count toward the longer waits, and wait 8 s even after one" {
  var program = one_strip(failing: every_job, budget: 64_000_000)
  program.tick_until(20s)
  program.failing = is_decode
  program.tick_until(100s)
  program.failing = every_job
  program.tick_until(140s)
  for image in Quality.all {
    expect program.fetch_times(image).map(time => time.ms()) == [
      0, 250, 750, 1750, 3750, 7750, 15_750, 23_750, 31_750, 39_750, 47_750, 55_750, 63_750,
      71_750, 87_750, 119_750, 127_750, 135_750,
    ]
  }
}

// One connection, which strip 0's stand-in still holds after a skim to strip 2. Strips 1 to 3 are
// locked, in one episode each.
fn past_a_stand_in() -> Program {
  var program = Program.new([], budget: 0, connections: 1, decoders: 0)
  for episode in 0..4 {
    _ = program.tell(:added(episode_of(1, is_locked: episode > 0)))
  }

  _ = program.tell(:scrolled(screen_at(0)))
  expect program.tell(:failed(1)) == ["#2 fetch 0 sharp"]
  expect program.tell(:scrolled(screen_at(2000))).is_empty()
    and program.prefetcher.mode() == :skimming
  program
}

test "a stand-in stops if it's locked, out of reach or in a hidden window" {
  var program = past_a_stand_in()
  view = each(screen_at(5000), Viewport { top: 2000, height: 0 })
  expect program.tell(each(Event.locked(0), Event.scrolled(view))) == ["#2 cancel 0 sharp"]
}

test "a stand-in behind gives way to the screen, and to a rough image ahead" {
  var program = past_a_stand_in()
  strip = each(2, 3)
  expect program.tell(:unlocked(strip)) == ["#2 cancel 0 sharp", "#3 fetch {strip} rough"]
}

test "a rough image's failure makes no stand-in once the strip has been shown" {
  var program = Program.new([episode_of(1)], budget: 0, connections: 2, decoders: 0)
  _ = program.tell(:scrolled(screen_at(0)))
  _ = program.tell(:failed(1))
  _ = program.report_and_settle(:finished(2))

  // The strip is released and loses its only file. Then it's left ahead, and skips its rough image.
  _ = program.tell(:scrolled(screen_at(-1000)), 1s)
  expect program.tell(:scrolled(screen_at(0)), 2s) == ["#4 decode 0 sharp"]
  expect program.tell(:failed(4), 2s) == ["#5 fetch 0 rough"]
  _ = program.tell(:scrolled(screen_at(-50_000)), 3s)
  expect program.tell(:scrolled(screen_at(-3900)), 4s) == ["#6 fetch 0 sharp"]

  expect program.tell(:scrolled(screen_at(-2000)), 4s) == ["#6 cancel 0 sharp", "#7 fetch 0 rough"]
  expect program.prefetcher.mode() == :skimming
}

fn is_download_of_12(order: Order) -> Bool { is_download(order) and order.job.strip == 12 }

fn is_sharp_download_of_12(order: Order) -> Bool {
  is_sharp_download(order) and order.job.strip == 12
}

// Skims down from the top, on a line where strip 12's first rough download fails.
fn skim_toward_12(take stalling: fn(Order) -> Bool) -> Program {
  var program = Program { ..Program.new([demo_episode(80, height: 1280)]), stalling }
  program.failing_once.add("fetch 12 rough")
  program.read_at(0, 0s)
  program.glide(100, frames: 79)
  expect program.prefetcher.mode() == :skimming
  program
}

fn Program.download_orders(self, strip: Int) -> List<(Duration, Text)> {
  entries =
    @history.filter(((_, order)) => order.job.strip == strip and order.action is :fetch | :cancel)
  entries.map(((at, order)) => (at, describe(order)))
}

test "a sharp image that stands in for a failed rough one runs until the rough one arrives" {
  orders = skim_toward_12(is_sharp_download_of_12).download_orders(12)
  expect orders.map(((_, order)) => order)
    == ["fetch 12 rough", "fetch 12 sharp", "fetch 12 rough", "cancel 12 sharp"]

  // The wait of 250 ms is over at the 16th report after the failure.
  expect orders.map(((at, _)) => at - orders[0].0) == [0ms, 0ms, 256ms, 256ms]
}

test "a stand-in outlasts the wait, if the rough image still hasn't arrived" {
  expect skim_toward_12(is_download_of_12).download_orders(12).map(((_, order)) => order)
    == ["fetch 12 rough", "fetch 12 sharp", "fetch 12 rough"]
}
