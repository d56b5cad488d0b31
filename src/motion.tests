import ./samples { screen_at }

// Scrolls at a steady speed, in pixels a second, on a screen of 1000 that reports every `frame_ms`.
fn Motion.glide(edit self, speed: Int, ms: Int, frame_ms: Int = 10) {
  for _ in 0..ms / frame_ms {
    @elapse(Duration.from_ms(frame_ms))
    @scroll(screen_at(0), screen_at(speed * frame_ms / 1000))
  }
}

test "a steady pace is reading, and is measured the same at any frame rate" {
  var motion = Motion.new()
  motion.glide(400, 30_000, frame_ms: each(5, 20, 100))
  expect motion.mode() == :reading and 0.39 < motion.speed() < 0.41
}

test "flicks of a screen with rests between them are reading throughout" {
  var motion = Motion.new()
  for _ in 0..10 {
    motion.glide(5000, 200)
    expect motion.mode() == :reading
    motion.glide(0, 1000)
  }
}

test "a skim in either direction is noticed within half a second, and ends with a rest" {
  (speed, afterward) = each((5000, Mode.reading), (-5000, Mode.looking_back))
  var motion = Motion.new()
  motion.glide(speed, 500)
  expect motion.mode() == :skimming and motion.is_upward == (speed < 0)

  motion.glide(speed, 5000)
  expect 4.9 < motion.speed() < 5.1

  motion.glide(0, 390)
  expect motion.mode() == :skimming
  motion.glide(0, 10)
  expect motion.mode() == afterward and motion.speed() < 0.2
}

test "a speed between reading and skimming keeps whichever mode it had" {
  (before, mode) = each((400, Mode.reading), (5000, Mode.skimming))
  var motion = Motion.new()
  motion.glide(before, 2000)
  motion.glide(1100, 10_000)
  expect motion.mode() == mode

  motion.glide(400, 2000)
  expect motion.mode() == :reading
}

test "looking back takes more than a nudge, and lasts until the reader moves on" {
  var motion = Motion.new()
  motion.glide(-100, 1000)
  expect motion.mode() == :reading

  motion.glide(-100, 1000)
  motion.glide(0, 60_000, frame_ms: 1000)
  expect motion.mode() == :looking_back

  motion.glide(400, 500)
  expect motion.mode() == :reading
}

test "one jump is a fresh start, and a drag of the scroll bar is a skim" {
  var motion = Motion.new()
  motion.scroll(screen_at(Int.max_value()), screen_at(Int.min_value()))
  expect motion.mode() == :reading and motion.speed() == 0.0

  motion.elapse(16ms)
  motion.scroll(screen_at(0), screen_at(900_000))
  expect motion.mode() == :skimming and motion.speed() == 3.0
}

test "a window that changes its height isn't scrolling" {
  var motion = Motion.new()
  motion.scroll(screen_at(2000), Viewport { top: 0, height: each(0, 900) })
  expect motion == Motion.new()
}

test "a reader is under way after a whole screen in either direction, until a turn or a jump" {
  step = each(500, -500)
  var motion = Motion.new()
  for is_under_way in [false, true] {
    motion.elapse(1s)
    motion.scroll(screen_at(0), screen_at(step))
    expect motion.is_under_way() == is_under_way
  }

  motion.elapse(1s)
  motion.scroll(screen_at(0), screen_at(each(-step / 100, 10 * step)))
  expect not motion.is_under_way()

  motion.elapse(1s)
  motion.scroll(screen_at(0), screen_at(900))
  expect not motion.is_under_way()
}

test "after a rest, a skim takes more than a screen and a half, whatever came before" {
  (distance, mode) = each((1500, Mode.reading), (1501, Mode.skimming))
  var motion = Motion.new()
  motion.glide(each(0, 5000, -5000), 2000)
  motion.elapse(400ms)
  motion.scroll(screen_at(0), screen_at(distance))
  expect motion.mode() == mode
}

test "a turn takes more than 0.15 of a screen" {
  (distance, mode) = each((-150, Mode.reading), (-151, Mode.looking_back))
  var motion = Motion.new()
  motion.scroll(screen_at(0), screen_at(distance))
  expect motion.mode() == mode
}

test "a skim goes on at exactly 0.8 screens a second, and ends just below, at any frame rate" {
  (speed, mode) = each((800, Mode.skimming), (799, Mode.reading))
  frame_ms = each(5, 10, 20, 100, 250)
  var motion = Motion.new()
  motion.glide(10_000, 2000, frame_ms)
  motion.scroll(screen_at(0), screen_at(3000))
  for frame in 0..1100 / frame_ms + 1 {
    motion.elapse(Duration.from_ms(frame_ms))
    rows = speed * frame_ms * (frame + 1) / 1000 - speed * frame_ms * frame / 1000
    motion.scroll(screen_at(0), screen_at(rows))
  }

  expect motion.mode() == mode
}
