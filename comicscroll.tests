// The strips on screen, refusals and extreme input. tests/ has a file for each other subject.

import ./src/samples { episode_of, screen_at, strip_of }
import ./tests/session { Program, fetches, on_demand, with_limits }

test "a strip on screen is shown rough, and then sharp" {
  var program = on_demand()
  expect program.tell(:scrolled(screen_at(0))) == ["#1 fetch 0 rough"]
  expect program.tell(:tick).is_empty()
  expect program.tell(:finished(1)) == ["#2 decode 0 rough", "#3 fetch 0 sharp"]
  expect program.tell(:finished(2)) == ["#2 show 0 rough"]
  expect program.tell(:finished(3)) == ["#4 sharpen 0 sharp"]
  expect program.tell(:finished(4)) == ["#4 show 0 sharp"]
  expect program.tell(each(Event.tick, Event.finished(4), Event.failed(4))).is_empty()
}

test "a download that's left behind is canceled, and a late report of it is ignored" {
  var program = on_demand()
  _ = program.tell(:scrolled(screen_at(0)))
  expect program.tell(:scrolled(screen_at(50_000))) == ["#1 cancel 0 rough", "#2 fetch 50 rough"]
  expect program.tell(:scrolled(screen_at(0))) == ["#2 cancel 50 rough", "#3 fetch 0 rough"]
  expect program.tell(each(Event.finished(1), Event.failed(1))).is_empty()
}

test "a locked strip isn't fetched even on screen, and locking one stops its download" {
  var program =
    Program.new([episode_of(1, is_locked: true)], budget: 0, connections: 4, decoders: 2)
  expect program.tell(:scrolled(screen_at(0))).is_empty()
  expect program.tell(:unlocked(0)) == ["#1 fetch 0 rough"]
  expect program.tell(:locked(0)) == ["#1 cancel 0 rough"]
}

test "a decode that's running when its episode is locked finishes and is shown" {
  var program = on_demand()
  _ = program.tell(:scrolled(screen_at(0)))
  _ = program.tell(:finished(1))
  expect program.tell(:locked(0)) == ["#3 cancel 0 sharp"]
  expect program.tell(:finished(2)) == ["#2 show 0 rough"]
}

test "a strip that shrinks brings the next one on screen" {
  var program = on_demand()
  _ = program.tell(:scrolled(screen_at(0)))
  resize = Resize { first_strip: 0, sizes: [strip_of(400)], view: screen_at(0) }
  expect program.tell(:resized(resize)) == ["#2 fetch 1 rough"]
}

test "an event that's refused changes nothing, not even the viewport or the time" {
  var program = on_demand()
  resize = Resize { first_strip: 100, sizes: [strip_of(400)], view: screen_at(0) }
  expect program.tell(:resized(resize), 1s) fails :no_such_strip
  expect program.prefetcher == on_demand().prefetcher
}

test "a rough decode that's overtaken by the sharp one is never shown" {
  var program = on_demand()
  _ = program.tell(:scrolled(screen_at(0)))
  _ = program.tell(:finished(1))
  expect program.tell(:finished(3)) == ["#4 sharpen 0 sharp"]
  expect program.tell(:finished(4)) == ["#2 cancel 0 rough", "#4 show 0 sharp"]
  expect program.tell(:finished(2)).is_empty()
}

test "of two strips on screen, the blank one is fetched first" {
  var program = on_demand()
  program.read_at(0, 0s)
  program.read_at(2000, 0s)
  expect fetches(program.scroll_to(2001, 1s)) == ["fetch 3 rough", "fetch 2 sharp"]
}

test "every strip has an estimate while the window is open, and nothing else does" {
  var program = on_demand()
  expect program.prefetcher.seconds_until(0) is none

  _ = program.tell(:scrolled(screen_at(0)))
  expect program.prefetcher.seconds_until(0) == 0.0
    and program.prefetcher.seconds_until(99) == 392.004
  expect program.prefetcher.seconds_until(each(-1, 100)) is none
}

// The generated sessions keep their numbers small, and these don't.
test "no size, position, time or limit makes a call panic" (
  limits: Limits,
  reports: List<(Event, Duration)>,
) {
  var program = with_limits(limits.offscreen_bytes, limits.connections, limits.decoders)
  for (event, now) in reports {
    program.now = now
    _ = program.report_and_settle(event) catch _ { continue }
    expect program.prefetcher.offscreen_bytes() <= limits.offscreen_bytes
    if program.prefetcher.seconds_until(0) is some(due) { expect due.is_finite() and due >= 0.0 }
  }
}
