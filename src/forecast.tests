import ./samples { motion_at, page_of, screen_at }

// The forecast for someone who's looking at strip 50.
fn forecast_at(page: Page, motion: Motion, view: Viewport = screen_at(50_000)) -> Forecast {
  Forecast.new(page, view, motion)
}

fn guessed(speed: Int, strips: Size = 100) -> List<Int> {
  page = page_of(strips)
  forecast_at(page, motion_at(speed)).guesses().map(guess => Int(guess.strip))
}

test "a strip is due when a steady reader would reach it" {
  page = page_of(100)
  expect forecast_at(page, motion_at(500)).due(50) == 0.0
  expect (forecast_at(page, motion_at(500)).due(53) - 4.0).abs() < 0.05
  expect (forecast_at(page, motion_at(5000)).due(61) - 2.0).abs() < 0.05
  expect (forecast_at(page, motion_at(-5000)).due(39) - 2.0).abs() < 0.05
}

test "a reader at rest has three screens ready below, and two above" {
  expect guessed(0) == [51, 52, 49, 53, 48]
}

test "looking back puts the strips above first, and keeps the way down ready" {
  expect guessed(-600) == [49, 48, 51, 47, 52, 46]
}

test "a skim looks far ahead, and barely behind" {
  expect guessed(4500).sorted() == [49] + List.filled_by(14, i => 51 + i)
}

test "guesses stop at the end of the page" { expect guessed(0, strips: 52) == [51, 49, 48] }

test "there are no guesses far off the page, or in a hidden window" {
  page = page_of(2)
  view =
    each(screen_at(Int.min_value()), screen_at(Int.max_value()), Viewport { top: 999, height: 0 })
  expect forecast_at(page, motion_at(0), view).guesses().is_empty()
  expect not forecast_at(page, motion_at(0), view).is_in_reach(1)
}

test "work goes on beyond where it would start" {
  page = page_of(100)
  expect forecast_at(page, motion_at(0)).is_in_reach(56)
    and not forecast_at(page, motion_at(0)).is_in_reach(57)
}

test "the last row of the third screen ahead is prepared at rest, and the next one isn't" {
  page = page_of(100)
  (top, last) = each((50_000, 53), (50_001, 54))
  expect forecast_at(page, motion_at(0), screen_at(top)).guesses().map(guess => guess.strip).max()
    == last
}

test "a strip behind is due once the reader has turned round and gone back slowly" {
  page = page_of(100)
  (speed, strip, due) = each((500, 48, 10.0), (5000, 48, 4.0), (-500, 52, 4.0), (-5000, 52, 4.0))
  expect (forecast_at(page, motion_at(speed)).due(strip) - due).abs() < 0.01
}

test "with no strip on screen, the first one below is still ahead of a reader going down" {
  page = page_of(100)
  expect forecast_at(page, motion_at(500), each(screen_at(-2000), Viewport { top: 0, height: 0 }))
    .is_ahead(0)
}
