// Sessions with the demo's strips, some of which are corrected.

import ./session { Program, fetches, open_at }

// Two episodes of 80 strips. The window is at the top, and settled.
fn at_the_top() -> Program {
  program = open_at(0)
  expect program.sharp_strips() == [0, 1, 2, 3]
  expect program.prefetcher.offscreen_bytes() == 12_288_000
  program
}

fn Program.correct(edit self, strip: Int) -> List<Text> { @report(:corrected(strip)) }

test "a coming strip is released and fetched again, each time that it's corrected" {
  var program = at_the_top()
  for _ in 0..2 {
    expect program.correct(2) == ["release 2 sharp", "fetch 2 sharp"]
    expect program.prefetcher.offscreen_bytes() == 8_192_000
    expect program.settle() == ["decode 2 sharp", "show 2 sharp"]
    expect program.prefetcher.offscreen_bytes() == 12_288_000
  }
}

test "a corrected strip that's near doesn't skip its rough image" {
  var program = at_the_top()
  expect program.correct(1) == ["release 1 sharp", "fetch 1 rough"]
  expect fetches(program.settle()) == ["fetch 1 sharp"] and program.pictures.get(1) == :sharp
}

test "correcting a strip with no files orders nothing, and one that isn't there is refused" {
  var program = at_the_top()
  before = program.prefetcher
  expect program.correct(each(50, 159)).is_empty()
  expect program.prefetcher.report(:corrected(each(160, -1)), 1s) fails :no_such_strip
  expect program.prefetcher == before and program.tick(0s).is_empty()
}

test "a corrected strip that's far away is released, and only fetched when it's wanted" {
  var program = at_the_top()
  program.read_at(40_000, 1s)
  _ = program.scroll_to(0, 1s)
  expect program.prefetcher.offscreen_bytes() == 36_864_000
  expect program.correct(40) == ["release 40 sharp"]
  expect program.prefetcher.offscreen_bytes() == 32_768_000
  expect program.scroll_to(40_000, 1s) == ["fetch 40 rough"]
}

test "a correction cancels the strip's jobs, and late reports of them are ignored" {
  var program = at_the_top()
  _ = program.name([(80, 0)])
  expect program.end("fetch 80 rough") == ["decode 80 rough", "fetch 80 sharp"]

  canceled = program.running.map(order => order.job.ticket)
  expect program.correct(80) == ["cancel 80 sharp", "cancel 80 rough", "fetch 80 rough"]
  has_failed = each(false, true)
  for ticket in canceled {
    expect program.report(if has_failed { :failed(ticket) } else { :finished(ticket) }).is_empty()
  }

  _ = program.settle()
  expect program.pictures.get(80) == :sharp
}

test "a correction replaces a download with one of the new image, in the same report" {
  var program = at_the_top()
  _ = program.name([(80, 0)])
  expect program.correct(80) == ["cancel 80 rough", "fetch 80 rough"]
}

test "the corrected images have never failed" {
  var program = at_the_top()
  _ = program.name([(80, 0)])
  expect program.end("fetch 80 rough", has_failed: true) == ["fetch 80 sharp"]
  _ = program.end("fetch 80 sharp", has_failed: true)
  expect program.tick(0s).is_empty()
  expect program.correct(80) == ["fetch 80 rough"]

  // The sharp one has no wait left, and the rough one's next wait is the shortest.
  expect program.end("fetch 80 rough", has_failed: true) == ["fetch 80 sharp"]
  expect program.tick(249ms).is_empty() and program.tick(1ms) == ["fetch 80 rough"]
}

test "a strip that's corrected in a hidden window is fetched once the window is shown" {
  var program = at_the_top()
  _ = program.hide()
  expect program.correct(2) == ["release 2 sharp"]
  expect program.scroll_to(0, 0s) == ["fetch 2 sharp"]
}

test "an outdated picture on screen stays until the corrected one is shown, and never gets rougher" {
  var program = at_the_top()
  expect program.correct(0) == ["fetch 0 sharp"]
  expect program.settle() == ["sharpen 0 sharp", "show 0 sharp"]
  expect program.scroll_to(-1000, 1s).is_empty()
}

test "an outdated rough picture on screen is replaced by the corrected rough one" {
  var program = at_the_top()
  _ = program.scroll_to(40_000, 1s)
  for job in ["fetch 40 rough", "decode 40 rough"] { _ = program.end(job) }
  expect program.correct(40) == ["cancel 40 sharp", "fetch 40 rough"]
  expect program.end("fetch 40 rough") == ["sharpen 40 rough", "fetch 40 sharp"]
  expect program.end("sharpen 40 rough") == ["show 40 rough"]
  expect not program.hide().has("release 40 rough")
}

test "an outdated picture is released as its last row leaves the screen, though there's room for it" {
  var program = at_the_top()
  for _ in 0..each(1, 2) { _ = program.correct(0) }
  expect not program.scroll_to(-999, 1s).has("release 0 sharp")
  expect program.scroll_to(-1000, 1s).count(order => order == "release 0 sharp") == 1
}

test "a hidden window keeps no outdated picture, even one that was on screen" {
  var program = at_the_top()
  orders = if each(true, false) {
    program.correct(0) + program.hide()
  } else {
    program.hide() + program.correct(0)
  }

  expect orders.has("release 0 sharp") and program.sharp_strips() == [1, 2, 3]
  expect program.scroll_to(0, 0s) == ["fetch 0 rough"]
}

test "a second correction on screen cancels the work for the first" {
  var program = at_the_top()
  _ = program.correct(0)
  if each(false, true) { expect program.end("fetch 0 sharp") == ["sharpen 0 sharp"] }

  first = program.running[0].job.ticket
  expect program.correct(0) == ["cancel 0 sharp", "fetch 0 sharp"]
  expect program.report(:finished(first)).is_empty()
  expect program.settle() == ["sharpen 0 sharp", "show 0 sharp"]
}

test "an outdated sharp picture waits out the corrected one's failure, with no rough image" {
  var program = at_the_top()
  _ = program.correct(0)
  job = each("fetch 0 sharp", "sharpen 0 sharp")
  if job == "sharpen 0 sharp" { _ = program.end("fetch 0 sharp") }

  expect program.end(job, has_failed: true).is_empty()
  expect program.tick(249ms).is_empty() and program.tick(1ms) == ["fetch 0 sharp"]
}

test "an outdated sharp picture on screen waits for a skim to end" {
  var program = at_the_top()
  program.read_at(2000, 16ms)
  expect program.prefetcher.mode() == :skimming
  expect program.correct(2).is_empty() and program.prefetcher.mode() == :skimming
  expect program.tick(1s) == ["fetch 2 sharp"]
}

test "a corrected strip that leaves the screen keeps its download, and is blank like any other" {
  var program = at_the_top()
  _ = program.correct(0)

  // The line has stalled, so the strip doesn't skip its rough image.
  expect program.scroll_to(-1000, 1m) == ["release 0 sharp", "fetch 0 rough"]
  expect program.fetching() == ["fetch 0 sharp", "fetch 0 rough"]

  // It's behind the reader, so its decode waits for a rest.
  expect program.end("fetch 0 rough").is_empty() and program.tick(1s) == ["decode 0 rough"]
}

test "a locked strip loses its outdated picture off screen, and isn't fetched until it's unlocked" {
  var program = at_the_top()
  _ = program.report(:locked(0))
  expect program.correct(0).is_empty() and program.correct(1) == ["release 1 sharp"]
  expect program.report(:unlocked(0)) == ["fetch 0 sharp", "fetch 1 rough"]
}

test "a corrected strip on screen takes a landing's connection" {
  var program = at_the_top()
  _ = program.name([(80, 0), (90, 0), (100, 0), (110, 0)])
  expect program.correct(0) == ["cancel 110 rough", "fetch 0 sharp"]
}

test "a corrected landing is released, and prepared again from its rough image" {
  var program = at_the_top()
  _ = program.name([(80, 0)])
  _ = program.settle()
  expect program.prefetcher.offscreen_bytes() == 16_384_000

  expect program.correct(80) == ["release 80 sharp", "fetch 80 rough"]
  expect program.prefetcher.offscreen_bytes() == 12_288_000

  _ = program.settle()
  expect program.pictures.get(80) == :sharp and program.prefetcher.offscreen_bytes() == 16_384_000
}
