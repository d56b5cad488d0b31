// What a window keeps while it's hidden.

import /comicscroll { Resize }
import /src/page { Viewport }
import /src/samples { demo_episode, screen_at }
import ./session { Program, on_demand, open_at, strips_from }

// A reader who has scrolled down to `top` in a window that's two strips high, and rested there.
fn come_to(top: Int, budget: u64, are_decodes_slow: Bool = false) -> Program {
  var program = Program {
    ..Program.new([demo_episode(20)], budget),
    height: 2000,
    are_decodes_slow,
  }

  program.read_at(top - 900, 0s)
  program.read_at(top, 2s)
  program.rest(2s, step: 2s)
  program
}

// Hides the window, which reports this top, and leaves it so for a second.
fn Program.hide_at(edit self, top: Int) {
  _ = @report_and_settle(:scrolled(Viewport { top, height: 0 }))
  @rest(1s)
}

test "a hidden window keeps the strips that were on screen, whatever top it reports" {
  var program = come_to(5500, budget: 12_288_000)
  expect program.drawn_strips() == [4, 5, 6, 7, 8, 9]

  program.hide_at(each(5500, 0))
  expect program.drawn_strips() == [5, 6, 7]
}

test "if the strips that were on screen don't all fit, those at the top are kept" {
  // With quick decodes, strip 8 is rough first, and sharpening it pushes out strip 4.
  (are_decodes_slow, first) = each((true, 4), (false, 5))
  var program = come_to(5100, 8_192_000, are_decodes_slow)
  expect program.drawn_strips() == strips_from(first, first + 4)

  program.hide_at(5100)
  expect program.drawn_strips() == [5, 6]
}

test "hiding the window releases nothing if it all fits" {
  var program = come_to(5500, budget: 64_000_000)
  all = strips_from(1, 13)
  expect program.drawn_strips() == all

  program.hide_at(5500)
  expect program.drawn_strips() == all and program.strips_of(:release).is_empty()
}

test "if the reader was at rest, what a hidden window has left goes to the strips nearest its top" {
  var program = come_to(5500, budget: 16_384_000)
  program.hide_at(5500)
  expect program.drawn_strips() == [4, 5, 6, 7]
}

test "if the reader was moving, a hidden window drops a strip behind before a farther one ahead" {
  (rest, released) = each((0s, 40), (1m, 55))
  var program = open_at(20_000)
  program.glide(16, frames: 1500)
  expect program.top == 44_000 and program.sharp_strips() == strips_from(40, 55)

  program.rest(rest)
  expect program.hide() == ["release {released} sharp"]
}

test "a resize, in the report that hides the window or later, doesn't change which strips stay" {
  var program = come_to(5500, budget: 12_288_000)
  if each(false, true) { program.hide_at(5500) }

  // Strips 8 and 9 move up to where the screen was.
  sizes = demo_episode(6, height: 500).strips
  _ = program.report_and_settle(:resized(Resize {
    first_strip: 0,
    sizes,
    view: Viewport { top: 5500, height: 0 },
  }))

  expect program.drawn_strips() == [5, 6, 7]
}

test "a strip that was on screen and no longer fits doesn't push out those below it" {
  var program = come_to(5500, budget: 12_288_000), sizes = demo_episode(1).strips
  sizes[0].sharp.decoded_bytes = 9_000_000
  _ = program.report_and_settle(:resized(Resize {
    first_strip: 6,
    sizes,
    view: Viewport { top: 5500, height: 0 },
  }))

  expect program.drawn_strips() == [4, 5, 7]
}

test "a window that's shown again has a new place to keep" {
  var program = come_to(5500, budget: 12_288_000)
  program.hide_at(5500)
  program.read_at(7500, 0s)
  program.hide_at(5500)
  expect program.drawn_strips() == [7, 8, 9]
}

test "a hidden window keeps the decodes that were on screen, as far as the decoders go" {
  var program = on_demand(budget: 200)
  _ = program.tell(:scrolled(screen_at(500)))
  expect program.tell(:finished(2)) == ["#3 decode 1 rough", "#4 fetch 1 sharp"]
  expect program.tell(:finished(1)) == ["#5 decode 0 rough", "#6 fetch 0 sharp"]
  expect program.tell(:scrolled(Viewport { top: 1500, height: 0 }))
    == ["#4 cancel 1 sharp", "#6 cancel 0 sharp", "#3 cancel 1 rough"]
}

test "a hidden window keeps the picture that was drawn before the decode that would replace it" {
  var program = on_demand(budget: 1000)
  _ = program.tell(:scrolled(screen_at(0)))
  for ticket in [1, 3, 2] { _ = program.tell(:finished(ticket)) }
  expect program.tell(:scrolled(Viewport { top: 0, height: 0 })) == ["#4 cancel 0 sharp"]
}
