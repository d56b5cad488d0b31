// Holds `mode()` to what NOTES.md says of skims, turns and jumps, through reports alone.

import random

import /comicscroll { Limits, Prefetcher, Resize }
import /src/landings { Landing }
import /src/motion { Mode }
import /src/page { Viewport }
import /src/samples { episode_of, screen_at, strip_of }
import ./session { on_demand, open_at }

// At this height, none of the thresholds for a turn or a skim falls on a whole row.
const screen = 1001

// Only the mode matters to a Reader, so it has no strips to fetch and no orders to carry out.
data Reader { prefetcher: Prefetcher, now: Duration = 0s, top: Int = 0 }

fn Reader.new() -> Reader {
  limits = Limits { offscreen_bytes: 0, connections: 0, decoders: 0 }
  var reader = Reader { prefetcher: Prefetcher.new(limits) }
  _ = reader.move(0)
  reader
}

// Moves by this many rows in each frame of 10 ms, and returns the mode after the last.
fn Reader.move(edit self, rows: Int, frames: Int = 1) -> Mode {
  for _ in 0..frames {
    @now += 10ms
    @top += rows
    _ = @prefetcher.report(:scrolled(Viewport { top: @top, height: screen }), @now)
  }

  @prefetcher.mode()
}

test "a jump in the middle of steady reading doesn't start a skim" {
  var reader = Reader.new()
  expect reader.move(9, frames: 1000) == :reading
  expect reader.move(each(50_000, -50_000)) == :reading
  expect reader.move(9, frames: 3000) == :reading
}

// Rows a frame, up to 1.4 screens a second.
type ReadingPace = Int where -14 <= it <= 14

data Passage { pace: ReadingPace, frames: u8, jump: i32 }

test "reading is never a skim, and a jump between any two passages is a fresh start" (
  passages: List<Passage>,
) {
  var reader = Reader.new()
  for Passage { pace, frames, jump } in passages {
    // Jumps that are less than 0.4 s apart may be a drag of the scroll bar.
    for _ in 0..40 + Int(frames) { expect reader.move(pace) != :skimming }

    shortest = 3 * screen + 1
    expect reader.move(Int(jump) + if jump < 0 { -shortest } else { shortest }) == :reading
  }
}

test "a drag of the scroll bar stays a skim, however long its steps are" {
  var reader = Reader.new()
  _ = reader.move(each(0, 9), frames: 100)
  _ = reader.move(each(2000, 9000))
  for rows in [9000, 10, 9000, 9000] { expect reader.move(rows) == :skimming }
}

test "two jumps with a rest between them aren't a drag" {
  var reader = Reader.new()
  _ = reader.move(9000)
  _ = reader.move(0, frames: 39)
  expect reader.move(9000) == :reading
}

test "a reader going up is looking back, though the page slips down a row now and then" {
  var reader = Reader.new()
  for _ in 0..50 {
    _ = reader.move(-6, frames: 20)
    _ = reader.move(1)
  }

  expect reader.prefetcher.mode() == :looking_back
}

test "the reader turns on coming 0.15 of a screen back from the farthest point" (moves: List<i8>) {
  var reader = Reader.new(), mode = Mode.reading
  var since_turn: List<Int> = [0]
  for rows in moves {
    _ = reader.move(rows)
    since_turn.push(reader.top)
    if mode == :reading and since_turn.any(top => top - reader.top > 150) {
      (mode, since_turn) = (:looking_back, [reader.top])
    } else if mode == :looking_back and since_turn.any(top => reader.top - top > 150) {
      (mode, since_turn) = (:reading, [reader.top])
    }

    // The pause keeps the pace below a skim's.
    expect reader.move(0, frames: 10) == mode
  }
}

test "a move up before a jump doesn't count toward a turn after it" {
  var reader = Reader.new()
  for rows in [-100, 9000, -100] { expect reader.move(rows) == :reading }
}

test "hunting up and down at five screens a second is a skim" {
  var reader = Reader.new()
  for _ in 0..10 {
    for rows in [50, -50] { expect reader.move(rows, frames: 50) == :skimming }
  }
}

// Rows a frame, from 1.6 screens a second to just short of a jump.
type SkimmingPace = Int where 16 <= it <= 3 * screen

test "a fast pace is a skim, wherever it turns round" (pace: SkimmingPace, legs: List<u8>) {
  var reader = Reader.new()
  for leg, frames in legs {
    for _ in 0..=frames {
      mode = reader.move(if leg % 2 == 0 { pace } else { -pace })

      // The slowest of these paces takes nearly 3 s to tell from a flick.
      expect mode == :skimming or reader.now < 3s
    }
  }
}

test "a crawl after a drag of the scroll bar is reading, with a sharp screen" {
  var program = open_at(0)
  program.glide(1600, frames: 60)
  program.glide(3, frames: 75)
  expect program.prefetcher.mode() == :reading and program.top == 96_225
  expect [96, 97].all(strip => program.pictures.get(strip) == :sharp)
  expect program.prefetcher.seconds_until(100) is some(due) and 10.0 <= due <= 15.0

  for _ in 75..625 {
    program.glide(3, frames: 1)
    expect program.prefetcher.mode() == :reading
  }
}

test "a skim goes on at 0.875 screens a second" {
  var program = open_at(0)
  program.glide(64, frames: 50)
  for _ in 0..625 {
    program.glide(14, frames: 1)
    expect program.prefetcher.mode() == :skimming
  }
}

test "a strip is only sharpened once the skim is over" {
  var program = on_demand()
  program.read_at(0, 0s)
  for step in 1..=2 { program.read_at(step * 1000, 100ms) }

  program.history.clear()
  program.read_at(3000, 100ms)
  expect program.prefetcher.mode() == :skimming and program.strips_of(:show) == [3]
  expect program.strips_of(:sharpen).is_empty()

  program.rest(400ms, step: 400ms)
  expect program.strips_of(:sharpen) == [3] and program.prefetcher.mode() == :reading
}

test "keeping the place on a page that's resized isn't looking back" {
  var program = on_demand()
  _ = program.tell(:scrolled(screen_at(5000)))
  _ = program.tell(:resized(Resize {
    first_strip: 0,
    sizes: [strip_of(100)],
    view: screen_at(4100),
  }))

  _ = program.tell(:scrolled(screen_at(4110)))
  expect program.prefetcher.mode() == :reading
}

// A stretch of scrolling at one pace, which may turn round at each frame or skip some.
data Stretch { rows: Int, frames: Int, period: Int, is_shaking: Bool }

// Paces from a crawl to a drag, and many that are close to 0.8 screens a second.
fn draw_stretch(edit rng: random.Rng) -> Stretch {
  period = [1, 1, 2, 7, 30][rng.below(5)]
  fastest = [4, 10, 10, 50, 3 * screen][rng.below(5)]
  rows = min(rng.below(fastest + 1) * period, 3 * screen) * if rng.below(4) == 0 { -1 } else { 1 }
  Stretch { rows, frames: 1 + rng.below(200), period, is_shaking: rng.below(4) == 0 }
}

test "a skim ends once the page has been slow for a second, and leaves nothing behind" (seed: u64) {
  var rng = random.new(seed), reader = Reader.new()

  // The rows that the page has moved in each frame, and in all since the last skim.
  var moved = List<Int>(), since_skim = 0
  for _ in 0..8 {
    Stretch { rows, frames, period, is_shaking } = draw_stretch(edit rng)
    for frame in 0..frames {
      step = if frame % period > 0 {
        0
      } else if is_shaking and frame % 2 == 1 {
        -rows
      } else {
        rows
      }

      was_skimming = reader.prefetcher.mode() == :skimming
      is_skimming = reader.move(step) == :skimming

      // This is the second before the frame, so it allows a hundredth of a second more.
      was_slow = 10 * moved.last_items(100).sum() < 8 * screen
      moved.push(step.abs())
      since_skim = step.abs() + if was_skimming { 0 } else { since_skim }

      // Only a new skim can follow, and that takes more than a screen and a half of its own.
      if is_skimming and (was_slow or not was_skimming) { expect 2 * since_skim > 3 * screen }
    }
  }
}

// Rows a frame, from just over 0.8 screens a second.
type BriskPace = Int where 9 <= it <= 3 * screen

test "no skim ends while the page keeps up 0.8 screens a second" (paces: List<(BriskPace, u8)>) {
  var reader = Reader.new()
  _ = reader.move(2 * screen)
  for leg, (pace, frames) in paces {
    for _ in 0..frames {
      expect reader.move(if leg % 2 == 0 { pace } else { -pace }) == :skimming
    }
  }
}

// Moves from `from` to `to`, which is a landing if `is_named`, without scrolling to `from` first.
fn Reader.move_between(edit self, from: Int, to: Int, is_named: Bool) {
  view = Viewport { top: from, height: screen }
  _ = @prefetcher.report(:resized(Resize { first_strip: 0, sizes: [], view }), @now)
  if is_named {
    _ = @prefetcher.report(:landings([Landing { strip: 0, rows: to }]), @now)
  }

  @top = from
  _ = @move(to - from)
}

test "a move to a landing is like a far click if it's over a screen, or else like any" (seed: u64) {
  var rng = random.new(seed), reader = Reader.new()
  _ = reader.prefetcher.report(:added(episode_of(1, is_locked: true)), reader.now)
  for _ in 0..rng.below(3) {
    stretch = draw_stretch(edit rng)
    _ = reader.move(stretch.rows, stretch.frames)
  }

  landing = 1_000_000
  rows = [screen, screen + 1, rng.below(4 * screen)][rng.below(3)] * (2 * rng.below(2) - 1)
  var twin = copy reader
  reader.move_between(landing - rows, landing, is_named: true)
  if rows.abs() > screen {
    twin.move_between(0, landing, is_named: true)
    expect reader.prefetcher.mode() == :reading
  } else {
    twin.move_between(landing - rows, landing, is_named: false)
    _ = reader.prefetcher.report(:landings([]), reader.now)
  }

  expect reader == twin
}
