// Estimates when each strip will come on screen.

part proofs/forecast

must only panic explicitly

import ./motion { Mode, Motion }
import ./page { Page, Span, Viewport, strips_are_in_order }

// What to expect in a mode. A reader at rest may move on at any moment, so is taken to go at least
// `least_speed` screens a second. One who turns round does so after `turn_seconds`, and then goes
// at that speed. Strips are prepared `horizon_seconds` before they're due.
data Outlook { least_speed: F64, turn_seconds: F64, horizon_seconds: F64 }

table outlook(mode: Mode) -> Outlook {
  :reading      => Outlook { least_speed: 0.25, turn_seconds: 6.0, horizon_seconds: 12.0 }
  :skimming     => Outlook { least_speed: 0.5, turn_seconds: 2.0, horizon_seconds: 3.0 }
  :looking_back => Outlook { least_speed: 0.5, turn_seconds: 2.0, horizon_seconds: 6.0 }
}

// A strip that's off screen, and how many seconds are left until it's expected.
pub data Guess { strip: Size, due: F64 }

pub type Forecast {
  pub readonly page: read Page,
  pub readonly view: Viewport,
  pub readonly visible: Span,
  pub readonly motion: read Motion,
}
  claim every strip: Size { @visible.has(strip) == @page.shows(strip, @view) }
  claim @visible.first <= @visible.end <= @page.strips.size
  claim every strip, placed in @page.strips {
    (strip < @visible.first) == (placed.bottom <= @view.top)
  }

pub fn Forecast.new(page: Page, view: Viewport, motion: Motion) -> Forecast {
  Forecast { page, view, visible: page.visible(view), motion }
}

// The seconds until the strip is expected on screen, or 0 if it's there.
pub fn Forecast.due(self, strip: Size) -> F64 {
  if @visible.has(strip) { return 0.0 }
  seconds_to_cross(@page.gap(strip, @view), @view.height, @motion, @is_ahead(strip))
}

fn seconds_to_cross(gap: F64, height: u32, motion: Motion, is_ahead: Bool) -> F64 {
  // A hidden window counts as one row, which still puts the nearest strips first.
  screens = (gap + 1.0) / F64(max(height, 1))
  expected = outlook(motion.mode())
  if is_ahead {
    screens / motion.speed().max_ignoring_nan(expected.least_speed)
  } else {
    expected.turn_seconds + screens / expected.least_speed
  }
}

// Whether this offscreen strip is on the side that the reader is moving toward.
pub fn Forecast.is_ahead(self, strip: Size) -> Bool {
  (strip < @visible.first) == @motion.is_upward
}

pub fn Forecast.is_behind(self, strip: Size) -> Bool {
  not @visible.has(strip) and not @is_ahead(strip)
}

// Whether the reader has gone past this offscreen strip, and is still going.
pub fn Forecast.is_passed(self, strip: Size) -> Bool {
  @motion.is_under_way() and not @is_ahead(strip)
}

// Whether the strip is off screen, and due within the time that README.md gives.
pub spec fn Forecast.is_coming(self, strip: Size) -> Bool {
  horizon = match @motion.mode() {
    :reading => 12.0
    :looking_back => 6.0
    :skimming => 3.0
  }

  strip < @page.strips.size
    and @view.height > 0
    and not @visible.has(strip)
    and @due(strip) <= horizon
}

// Whatever the pace is taken to be, the next three screens are coming, or half of that in a skim.
pub proof fn near_is_coming(forecast: Forecast, strip: Size) {
  require strip < forecast.page.strips.size, forecast.view.height > 0
  require not forecast.visible.has(strip), forecast.is_ahead(strip)

  spec rows = forecast.page.rows_to(strip, forecast.view) + 1

  require (if forecast.motion.mode() == :skimming { 2 * rows } else { rows })
    < 3 * forecast.view.height

  claim forecast.is_coming(strip)

  near_is_soon(rows - 1, forecast.view.height, forecast.motion)
}

// The strips that are worth preparing, soonest first.
pub fn Forecast.guesses(self) -> List<Guess> {
  claim every guess in result { not @visible.has(guess.strip) and @is_in_reach(guess.strip) }
  claim result.all_distinct(guess => guess.strip)
  claim every guess in result { @is_sound(guess) }
  claim every strip: Size {
    if @is_coming(strip) {
      any guess in result { guess.strip == strip }
    }
  }

  if @view.height == 0 { return [] }

  horizon = outlook(@motion.mode()).horizon_seconds
  var guesses = List<Guess>()
  for strip in @visible.end..@page.strips.size {
    invariant guesses.all_distinct(guess => guess.strip)
    invariant every guess in guesses { @visible.end <= guess.strip < strip and @is_sound(guess) }
    invariant every near in @visible.end..strip { has_guess(guesses, near) }

    if not @is_due_within(strip, horizon) {
      prove every far in strip..@page.strips.size { not @is_coming(far) } by {
        nearer_is_sooner(self, strip, far)
      }

      break
    }

    guesses.push(Guess { strip, due: @due(strip) })
  }

  for strip in reverse 0..@visible.first {
    invariant guesses.all_distinct(guess => guess.strip)
    invariant every guess in guesses { guess.strip >= strip and @is_sound(guess) }
    invariant every near in strip..@page.strips.size {
      if @is_coming(near) { has_guess(guesses, near) }
    }

    if not @is_due_within(strip, horizon) {
      prove every far in 0..strip + 1 { not @is_coming(far) } by {
        nearer_is_sooner(self, strip, far)
      }

      break
    }

    guesses.push(Guess { strip, due: @due(strip) })
  }

  guesses.sorted_by(guess => guess.due)
}

// Whether the guess is of a strip that's coming, and says when.
pub spec fn Forecast.is_sound(self, guess: Guess) -> Bool {
  @is_coming(guess.strip) and identical(guess.due, @due(guess.strip))
}

pub spec fn has_guess(guesses: [Guess], strip: Size) -> Bool {
  any guess in guesses { guess.strip == strip }
}

// Whether the strip is on screen or coming, in a window that isn't hidden.
pub fn Forecast.is_within_horizon(self, strip: Size) -> Bool {
  @is_due_within(strip, outlook(@motion.mode()).horizon_seconds)
}

// Whether work that has begun on the strip is worth finishing. This reaches further than `guesses`,
// or each small change of pace would cancel a download and start it again.
pub fn Forecast.is_in_reach(self, strip: Size) -> Bool {
  @view.height > 0 and @is_due_within(strip, 2.0 * outlook(@motion.mode()).horizon_seconds)
}

fn Forecast.is_due_within(self, strip: Size, seconds: F64) -> Bool { @due(strip) <= seconds }
