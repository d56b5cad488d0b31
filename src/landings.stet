// The places that the reader may jump to.

must only panic explicitly

import ./forecast { Forecast }
import ./page { Page, Problem, Span, Viewport }

// A place for the window's top, which is `rows` below the top of `strip`. That's 0 or more, and may
// be past the end of the strip.
pub data Landing { strip: Int, rows: Int }

const max_landings = 8

pub fn check(landings: [Landing], page: Page) fails Problem {
  if landings.size > max_landings { fail :too_many_landings }
  if landings.any(landing => not 0 <= landing.strip < page.strips.size) { fail :no_such_strip }
  if landings.any(landing => landing.rows < 0) { fail :landing_above_strip }
}

// The landing's row on the page, or none if that's farther down than a window can be.
pub fn Landing.top(self, page: Page) -> Int? {
  placed = page.strips.get(@strip) else panic("a landing's strip was checked, and is never lost")
  @rows.checked_add(placed.top)
}

// The strips of the landings, apart from those that are on screen or coming.
pub type LandingStrips {
  // In landing order.
  pub readonly strips: List<Size> = [],
  places: Map<Size, Size> = Map(),
}

// A hidden window shows no strip wherever it is, so then there are none.
pub fn LandingStrips.new(landings: [Landing], forecast: Forecast) -> LandingStrips {
  var found = LandingStrips {}
  for landing in landings {
    top = landing.top(forecast.page) else continue
    Span { first, end } = forecast.page.visible(Viewport { top, height: forecast.view.height })
    for strip in first..end {
      if not forecast.is_within_horizon(strip) and not found.has(strip) { found.add(strip) }
    }
  }

  found
}

fn LandingStrips.add(edit self, strip: Size) {
  @places[strip] = @strips.size
  @strips.push(strip)
}

pub fn LandingStrips.has(self, strip: Size) -> Bool { @places.has(strip) }

// How many strips come before this one in landing order, or none if it's no landing's.
pub fn LandingStrips.place(self, strip: Size) -> Size? { @places.get(strip) }
