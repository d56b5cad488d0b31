// Sessions with the demo's strips, for a reader who may jump.

import random

import /comicscroll { Resize }
import /src/landings { Landing }
import /src/motion { Mode }
import /src/page { ImageSize, Quality, StripSize, Viewport }
import /src/samples { demo_episode, screen_at }
import ./session { Program, describe, fetches, open_at, strips_from }

// Three episodes of 80 strips, of which the last is locked. The window is at the top, and settled.
fn three_episodes(budget: u64 = 64_000_000, connections: u32 = 4) -> Program {
  episodes = [false, false, true].map(is_locked => demo_episode(80, is_locked: is_locked))
  var program = Program.new(episodes, budget, connections)
  program.read_at(0, 0s)
  program
}

// A program that has named these landings, and settled.
fn prepared(landings: [(Int, Int)], budget: u64 = 64_000_000) -> Program {
  var program = three_episodes(budget)
  _ = program.name(landings)
  _ = program.settle()
  program
}

test "a jump exactly to a landing is a fresh start, even in a skim" {
  var program = prepared([(80, 0), (40, 500), (200, 0)])
  program.skim()
  top = each(80_000, 40_500, 200_000, 80_001, 79_999, 40_000)
  _ = program.scroll_to(top, 16ms)
  expect program.prefetcher.mode()
    == if [80_000, 40_500, 200_000].has(top) { :reading } else { :skimming }
}

test "jumps from landing to landing are clicks, and a drag that passes one is still a drag" {
  var program = prepared([(80, 0), (40, 500)])
  for top in [20_000, 80_000, 40_500, 80_000] {
    _ = program.scroll_to(top, 16ms)
    expect program.prefetcher.mode() == :reading
  }

  _ = program.scroll_to(90_000, 16ms)
  expect program.prefetcher.mode() == :skimming
}

test "a skim that reaches a landing by a screen or less goes on" {
  (rows, is_fresh) = each((0, false), (1, true))
  var program = prepared([(7, rows)])
  program.skim()
  _ = program.scroll_to(7000 + rows, 16ms)
  expect (program.prefetcher.mode() == :reading) == is_fresh
}

test "a list is refused, and changes nothing, if it's too long or names no place on the page" {
  var program = prepared(List.filled(8, (239, Int.max_value())))
  before = program.prefetcher
  expect program.name(List.filled(9, (80, 0))) fails :too_many_landings
  expect program.name([(80, 0), (each(240, -1), 0)]) fails :no_such_strip
  expect program.name([(80, 0), (40, -1)]) fails :landing_above_strip
  expect program.prefetcher == before
}

// A program whose landings' three rough images are being downloaded.
fn preparing() -> Program {
  var program = three_episodes()
  expect program.name([(80, 0), (40, 500)])
    == ["fetch 80 rough", "fetch 40 rough", "fetch 41 rough"]
  program
}

test "landings get their rough images, and then their sharp ones one at a time" {
  var program = preparing()
  for strip in [41, 80, 40] { _ = program.end("fetch {strip} rough") }
  for strip in [80, 40, 41] {
    expect program.fetching() == ["fetch {strip} sharp"]
    _ = program.end("fetch {strip} sharp")
  }

  expect program.fetching().is_empty()
}

test "a strip has its first place in landing order, and a coming one has none" {
  var program = three_episodes(connections: 9)
  expect program.name([(0, 0), (41, 0), (3, 500), (40, 500), (79, 1500)])
    == [41, 4, 40, 80, 81].map(strip => "fetch {strip} rough")
}

test "a landing's locked strip is only fetched while it's unlocked" {
  var program = prepared([(159, 500)])
  expect not program.orders().any(order => order.job.strip == 160)
  expect program.report(:unlocked(2)) == ["fetch 160 rough"]
  expect program.report(:locked(2)) == ["cancel 160 rough"]
}

test "a new list cancels the downloads that it leaves out, and one that's refused doesn't" {
  var program = preparing()
  expect program.name([(40, 500)]) == ["cancel 80 rough"]
  expect program.name([(240, 0)]) fails :no_such_strip
  expect program.name(List.filled(9, (80, 0))) fails :too_many_landings
  expect program.tick(0s).is_empty()
  expect program.name([]) == ["cancel 40 rough", "cancel 41 rough"]
}

test "the download of a landing that's left out goes on if a guess's would" {
  var program = three_episodes()
  expect program.name([(6, 500)]) == ["fetch 6 rough", "fetch 7 rough"]
  expect program.name([]) == ["cancel 7 rough"]
}

test "a hidden window remembers its landings, whose strips follow the sizes" {
  var program = preparing()
  hidden = Viewport { top: 0, height: 0 }
  expect program.report(:scrolled(hidden))
    == ["cancel 80 rough", "cancel 40 rough", "cancel 41 rough"]

  sizes = demo_episode(1, height: 2000).strips
  expect program.report(:resized(Resize { first_strip: 40, sizes, view: hidden })).is_empty()
  expect program.scroll_to(0, 0s) == ["fetch 80 rough", "fetch 40 rough"]
}

test "a landing's rough image goes after a coming strip's, and before its sharp one" {
  var program = three_episodes(connections: 1)
  _ = program.scroll_to(20_000, 1s)
  _ = program.name([(80, 0)])
  coming = [21, 22, 19, 23, 18]
  expect fetches(program.settle())
    == ["fetch 20 sharp", "fetch 21 rough", "fetch 80 rough"]
      + coming.map(strip => "fetch {strip} sharp")
      + ["fetch 80 sharp"]
}

test "a skim cancels a landing's sharp download, which starts again after it" {
  var program = three_episodes()
  _ = program.name([(80, 0)])
  _ = program.end("fetch 80 rough")
  expect program.scroll_to(2000, 16ms).has("cancel 80 sharp")
  expect not program.settle().has("fetch 80 sharp")
  _ = program.tick(1s)
  expect fetches(program.settle()).last() == "fetch 80 sharp"
}

test "a landing's stand-in waits for a quiet line, and outlasts a skim" {
  var program = three_episodes()
  _ = program.name([(80, 0), (40, 0)])
  expect program.end("fetch 80 rough", has_failed: true).is_empty()
  expect fetches(program.end("fetch 40 rough")) == ["fetch 80 sharp"]
  expect program.tick(249ms).is_empty() and program.tick(1ms) == ["fetch 80 rough"]

  _ = program.scroll_to(-2000, 16ms)
  expect program.prefetcher.mode() == :skimming and program.fetching().has("fetch 80 sharp")
  expect program.end("fetch 80 rough").has("cancel 80 sharp")
}

test "the last landings give their connections to the coming strips, even those behind" {
  var program = preparing()
  expect program.scroll_to(159_000, 1s) == [
    "cancel 41 rough", "cancel 40 rough", "fetch 159 rough", "fetch 158 rough", "fetch 157 rough",
  ]
  expect program.fetching().has("fetch 80 rough")
}

// Strips 0 to 29 are locked, in an episode each, and the window shows 10 to 14. The connections are
// held by a landing's sharp image, a sharp guess of strip 29, and two landings' rough images.
fn crowded() -> Program {
  episodes = List.filled(30, demo_episode(1, is_locked: true)) + [demo_episode(60)]
  var program = Program.new(episodes, budget: 0, decoders: 0)
  _ = program.report(:scrolled(Viewport { top: 10_000, height: 5000 }))

  _ = program.name([(89, 0)])
  _ = program.end("fetch 89 rough")

  // While a strip on screen is blank, strip 29 doesn't skip its rough image.
  for strip in [14, 29] { _ = program.report(:unlocked(strip)) }
  for image in ["29 rough", "14 rough", "14 sharp"] { _ = program.end("fetch {image}") }
  _ = program.name([(89, 0), (60, 0), (50, 0)])

  // Nor does any strip on a line that has stalled.
  expect program.tick(1m).is_empty()
  expect program.fetching().sorted()
    == ["fetch 29 sharp", "fetch 60 rough", "fetch 61 rough", "fetch 89 sharp"]
  program
}

test "a landing's sharp image gives way first, then a sharp guess, and then landings' rough ones" {
  var program = crowded()

  // The first four are on screen, and the others are ahead.
  strips = each([10, 11, 12, 13], [15, 16, 17, 18])
  for at, download in ["89 sharp", "29 sharp", "61 rough", "60 rough"] {
    expect program.report(:unlocked(strips[at]))
      == ["cancel {download}", "fetch {strips[at]} rough"]
  }
}

test "only landings give way to a rough image behind" {
  var program = crowded()
  _ = program.report(:unlocked(10))
  expect program.report(:unlocked(9)) == ["cancel 61 rough", "fetch 9 rough"]
  expect program.report(:unlocked(8)) == ["cancel 60 rough", "fetch 8 rough"]
  expect program.report(:unlocked(7)).is_empty() and program.fetching().has("fetch 29 sharp")
}

test "nothing gives way to a landing, even one that's likelier" {
  var program = crowded()
  expect program.name([(40, 0), (89, 0), (60, 0)]).is_empty()
}

test "the downloads of the strips that the reader arrives at go on" {
  var program = preparing()
  expect not program.scroll_to(40_500, 1s)
    .any(order => order.contains(" 40 ") or order.contains(" 41 "))
  expect program.fetching().has("fetch 40 rough") and program.fetching().has("fetch 41 rough")
}

test "a reader who has rested finds a landing sharp" {
  var program = preparing()
  expect fetches(program.settle()) == ["fetch 80 sharp", "fetch 40 sharp", "fetch 41 sharp"]
  expect program.prefetcher.offscreen_bytes() == 24_576_000
  expect not program.scroll_to(80_000, 1s).any(order => order.contains(" 80 "))
  expect program.pictures.get(80) == :sharp
}

test "a landing that's partly locked is sharp as far as the lock" {
  expect prepared([(159, 500)]).sharp_strips() == [0, 1, 2, 3, 159]
}

test "the budget goes to the coming strips, and then to each landing that still fits" {
  var program = prepared([(80, 0), (40, 0)], budget: 17_000_000)
  expect program.sharp_strips() == [0, 1, 2, 3, 80] and program.pictures.get(40) == :rough
  expect program.orders().any(order => describe(order) == "fetch 40 sharp")
  expect program.prefetcher.offscreen_bytes() == 16_640_000

  program.read_at(1000, 2s)
  expect program.sharp_strips() == [0, 1, 2, 3, 4]
  expect not program.pictures.has(80) and program.pictures.get(40) == :rough
}

test "a landing gets the budget before the strips that have been read" {
  var program = three_episodes()
  for screen in 1..=30 { program.read_at(screen * 1000, 5s) }
  expect program.sharp_strips() == strips_from(19, 34)

  orders = program.name([(80, 0)]) + program.settle()
  expect program.pictures.get(80) == :sharp
  expect orders.filter(order => order.starts_with("release")) == ["release 19 sharp"]

  for screen in 31..=40 { program.read_at(screen * 1000, 5s) }
  expect not program.orders().any(order => order.action == :release and order.job.strip == 80)
  expect program.sharp_strips() == strips_from(30, 44) + [80]
}

test "a likelier landing takes the memory of one that's named after it" {
  var program = prepared([(80, 0), (40, 0)], budget: 17_000_000)
  expect program.name([(40, 0), (80, 0)]) == ["release 80 sharp", "sharpen 40 sharp"]
}

test "a landing that's left out keeps its files, and its picture until the budget is needed" {
  var program = prepared([(80, 0)], budget: 17_000_000)
  expect program.name([]).is_empty()
  expect (program.name([(40, 0)]) + program.settle()).has("release 80 sharp")
  expect program.name([(80, 0)]) == ["release 40 sharp", "decode 80 sharp"]
}

// There's room for three sharp pictures off screen, and strip 4 has one. The window is far above.
fn holding_strip_4() -> Program {
  var program = prepared([(4, 0)], budget: 13_000_000)
  program.read_at(-20_000, 1m)
  expect program.pictures.get(4) == :sharp
  program
}

test "a landing that's almost coming doesn't keep a coming strip from its picture" {
  var program = holding_strip_4()
  program.read_at(0, 1m)
  expect program.sharp_strips() == [0, 1, 2, 3]
}

test "a coming strip, and not a landing, gets the room that an ordinary picture kept from it" {
  // Strip 4 is due in just over 12 s, and strip 3 in more than half of that.
  var program = holding_strip_4()
  _ = program.name([])
  program.read_at(0, 1m)
  expect program.sharp_strips() == [0, 1, 2, 4]
  expect program.name([(80, 0)]) == ["release 4 sharp", "decode 3 sharp", "fetch 80 rough"]
}

test "a hidden window gives a landing's picture no more room than any other" {
  var program = prepared([(80, 0)], budget: 17_000_000)
  expect program.report(:scrolled(Viewport { top: 0, height: 0 })) == ["release 80 sharp"]
}

// Strips 0 to 3, 40 and 80 have their files but no pictures, and the window is hidden.
fn without_pictures() -> Program {
  var program = prepared([(80, 0), (40, 0)])
  huge = StripSize {
    ..demo_episode(1).strips[0],
    sharp: ImageSize { file_bytes: 1, decoded_bytes: 99_000_000 },
  }

  view = Viewport { top: 0, height: 0 }
  for sizes in [List.filled(81, huge), demo_episode(81).strips] {
    _ = program.report(:resized(Resize { first_strip: 0, sizes, view }))
  }

  expect program.pictures.is_empty()
  program
}

test "landings get the decoders that the screen and the coming strips leave" {
  var program = without_pictures()
  orders = program.scroll_to(0, 1s) + program.settle()
  expect orders.filter(order => order.starts_with("decode"))
    == [0, 1, 2, 3, 80, 40].map(strip => "decode {strip} sharp")
}

test "the last landing gives its decoder to the screen, and one that's arrived at keeps its own" {
  var program = without_pictures()
  expect program.scroll_to(-20_000, 1s) == ["decode 80 sharp", "decode 40 sharp"]
  (top, canceled) = each((0, ["cancel 40 sharp"]), (40_000, List<Text>()))
  expect program.scroll_to(top, 1s).filter(order => order.starts_with("cancel")) == canceled
}

test "a landing keeps its rough picture unless the sharp one fits beside it" {
  (budget, quality) = each((16_640_000, Quality.sharp), (16_639_999, Quality.rough))
  program = prepared([(80, 0)], u64(budget))
  expect program.pictures.get(80) == quality
  expect not program.orders().any(order => order.action == :release)
}

test "landings don't change when a strip is expected" {
  expect prepared([(80, 0)]).prefetcher.seconds_until(80)
    == three_episodes().prefetcher.seconds_until(80)
}

test "a landing stays in the list after the reader has been there" {
  var program = prepared([(80, 0)])
  program.read_at(80_000, 1s)
  program.read_at(0, 1s)
  program.skim()
  _ = program.scroll_to(80_000, 16ms)
  expect program.prefetcher.mode() == :reading and program.pictures.get(80) == :sharp
}

test "a landing's rough image waits for a sharp guess, even one behind the reader" {
  var program = three_episodes(connections: 1)
  _ = program.scroll_to(159_000, 1s)
  for image in ["159 rough", "159 sharp"] { _ = program.end("fetch {image}") }
  expect program.fetching() == ["fetch 158 sharp"]

  _ = program.report(:added(demo_episode(1)))
  expect program.name([(240, 0)]).is_empty()
  expect program.end("fetch 158 sharp").has("fetch 240 rough")
}

test "a landing's running decode keeps its decoder, and a coming strip gets the next that's free" {
  var program = without_pictures()
  expect program.scroll_to(-20_000, 1s) == ["decode 80 sharp", "decode 40 sharp"]
  expect program.scroll_to(-1000, 1s).is_empty()
  expect program.end("decode 80 sharp") == ["show 80 sharp", "decode 0 sharp"]
}

// A reader who has read down from 70,000 in this many scrolls, and then rested for a minute.
fn near_the_end(landings: [(Int, Int)], scrolls: Int, budget: u64, height: u32 = 1000) -> Program {
  var program = open_at(70_000, budget, height)
  _ = program.name(landings)
  _ = program.settle()
  for _ in 0..scrolls {
    program.rest(10s)
    program.read_at(program.top + 1000, 0s)
  }

  program.rest(1m)
  program
}

test "a strip that was read long ago gives its room to a landing that's coming" {
  var program = near_the_end([(80, 0)], scrolls: 7, budget: 21_000_000)
  expect program.sharp_strips() == strips_from(75, 80) and program.pictures.size == 6
  _ = program.scroll_to(80_000, 0s)
  expect program.pictures.get(80) == :sharp
}

test "each strip of a landing that's coming gets its room" {
  program = near_the_end([(80, 0)], scrolls: 6, budget: 29_000_000, height: 1440)
  expect program.sharp_strips().has(80) and program.sharp_strips().has(81)
}

test "that strip keeps its room if there's no landing, or none with a strip off screen" {
  landings: List<(Int, Int)> = each([], [(77, 0)], [(159, 1000)])
  program = near_the_end(landings, scrolls: 7, budget: 21_000_000)
  expect program.sharp_strips() == strips_from(74, 79) and program.pictures.size == 6
}

// A reader who has a landing at `target`, and has wandered from 70,000 by even rows, and rested.
fn wander(seed: u64, target: Int, budget: Int) -> Program {
  var rng = random.new(seed)
  var program = open_at(70_000, u64(budget), height: u32(600 + rng.below(1000)))
  _ = program.name([(0, target)])
  for _ in 0..rng.below(12) {
    program.read_at(program.top + 2 * rng.below(750) - 400, rng.below(10) * 1s)
  }

  program.rest(1s)
  program
}

test "after a rest, a landing at any distance is sharp in the first frame, given room" (seed: u64) {
  // The budget changes no estimate, so a session without one says which strips will be coming.
  trial = wander(seed, target: 0, budget: 0)
  target = trial.top - 5001 + 2 * Int(seed % 6000)  // No move so far has ended there.
  shown = strips_from(target / 1000, (target + trial.height - 1) / 1000)
  horizon = if trial.prefetcher.mode() == :reading { 12.0 } else { 6.0 }
  needed = strips_from(0, 159).count(strip => {
    due = trial.prefetcher.seconds_until(strip) else panic("the window is open")
    due > 0.0 and (due <= horizon or shown.has(strip))
  })

  // There's just room for those and the landing, and for a rough picture that's being replaced.
  var program = wander(seed, target, budget: needed * 4_096_000 + 256_000)
  _ = program.scroll_to(target, 0s)
  expect shown.all(strip => program.pictures.get(strip) == :sharp)
}

// A reader who has rested at `from`, with a landing at 80,000, and then moved to `to`.
fn after_a_move(from: Int, to: Int) -> Program {
  var program = open_at(from)
  _ = program.name([(80, 0)])
  program.rest(5s)
  program.read_at(to, 0s)
  program
}

test "a click on a landing from more than a screen away is a fresh start" {
  var program = after_a_move(each(77_000, 78_000, 82_000), 80_000)
  expect program.prefetcher.mode() == :reading
  for _ in 0..188 {
    program.read_at(program.top + 8, 16ms)
    expect program.prefetcher.mode() == :reading
  }
}

test "a move that misses a landing, or reaches it from a screen away, is scrolling" {
  expect after_a_move(77_001, 80_001).prefetcher.mode() == :skimming
  expect after_a_move(81_000, 80_000).prefetcher.mode() == :looking_back
}

test "a landing past the page is fetched once an episode is added there, unless that's locked" {
  var program = open_at(0)
  expect program.name([(159, 1000)]).is_empty()
  is_locked = each(false, true)
  orders = program.report(:added(demo_episode(80, is_locked: is_locked)))
  expect if is_locked { orders.is_empty() } else { orders == ["fetch 160 rough"] }
}

test "after a resize, a click is a move to where the landing is now" {
  (top, mode) = each((81_000, Mode.reading), (80_000, Mode.skimming))
  var program = open_at(78_000)
  _ = program.name([(80, 0)])
  _ = program.settle()

  sizes = demo_episode(1, height: 2000).strips
  _ = program.report_and_settle(:resized(Resize {
    first_strip: 10,
    sizes,
    view: screen_at(78_000),
  }))

  program.rest(5s)
  _ = program.scroll_to(top, 0s)
  expect program.prefetcher.mode() == mode
}
