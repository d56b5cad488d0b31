// The places that the reader may jump to.

must only panic explicitly

import ./forecast { Forecast }
import ./page { Page, Problem, Span, Viewport }

// A place for the window's top, which is `rows` below the top of `strip`. That's 0 or more, and may
// be past the end of the strip.
pub data Landing { strip: Int, rows: Int }

const max_landings = 8

pub fn check(landings: [Landing], page: Page) fails Problem {
  if landings.size > max_landings { fail :too_many_landings }
  if landings.any(landing => not 0 <= landing.strip < page.strips.size) { fail :no_such_strip }
  if landings.any(landing => landing.rows < 0) { fail :landing_above_strip }
}

// The landing's row on the page, or none if that's farther down than a window can be.
pub fn Landing.top(self, page: Page) -> Int? {
  placed = page.strips.get(@strip) else panic("a landing's strip was checked, and is never lost")
  @rows.checked_add(placed.top)
}

// The strips of the landings, apart from those that are on screen or coming.
pub type LandingStrips {
  // In landing order.
  pub readonly strips: List<Size> = [],
  places: Map<Size, Size> = Map(),
  // Whether a landing has a strip that's off screen, even if it's coming and so isn't listed.
  pub readonly is_any_offscreen: Bool = false,
}
  claim @strips.is_empty() or @is_any_offscreen
  claim every place, strip in @strips { @places.get(strip) == place }
  claim every strip, place in @places { @strips.get(place) == strip }

// Whether the strip would be on screen in a window of this height at the landing.
pub spec fn Landing.shows(self, strip: Int, page: Page, height: Int) -> Bool {
  anchor = page.strips.get(@strip) else return false
  placed = page.strips.get(strip) else return false
  height > 0 and placed.top < anchor.top + @rows + height and anchor.top + @rows < placed.bottom
}

// Whether these are just the strips that a landing shows, and that aren't on screen or coming. One
// that's coming is still noticed.
pub spec fn LandingStrips.are_of(self, landings: [Landing], forecast: Forecast) -> Bool {
  every strip: Size {
    is_wanted = not forecast.visible.has(strip)
      and any landing in landings { landing.shows(strip, forecast.page, forecast.view.height) }
    @has(strip) == (is_wanted and not forecast.is_coming(strip))
      and (not is_wanted or @is_any_offscreen)
  }
}

// Whether none of these strips is on screen or coming, so that none is prepared for two reasons.
pub spec fn LandingStrips.are_distant(self, forecast: Forecast) -> Bool {
  every strip in @strips {
    not forecast.visible.has(strip) and not forecast.is_within_horizon(strip)
  }
}

// A hidden window would show no strip wherever it was, so then the landings have none.
pub spec fn LandingStrips.are_none_if_hidden(self, forecast: Forecast) -> Bool {
  forecast.view.height > 0 or not @is_any_offscreen
}

pub fn LandingStrips.new(landings: [Landing], forecast: Forecast) -> LandingStrips {
  claim result.are_of(landings, forecast) and result.are_distant(forecast)
  claim result.are_none_if_hidden(forecast)

  var found = LandingStrips {}
  for at, landing in landings {
    invariant found.are_of(landings[..at], forecast) and found.are_distant(forecast)

    top = landing.top(forecast.page) else continue
    Span { first, end } = forecast.page.visible(Viewport { top, height: forecast.view.height })
    spec before = found
    for strip in first..end {
      invariant found.are_distant(forecast) and found.are_none_if_hidden(forecast)
      invariant every other: Size {
        found.has(other)
          == (before.has(other)
            or (first <= other < strip and not forecast.is_within_horizon(other)))
      }

      invariant found.is_any_offscreen
        or (not before.is_any_offscreen
          and every other in first..strip { forecast.visible.has(other) })

      if forecast.visible.has(strip) { continue }
      found.is_any_offscreen = true
      if not forecast.is_within_horizon(strip) and not found.has(strip) { found.add(strip) }
    }
  }

  found
}

fn LandingStrips.add(edit self, strip: Size) {
  proved require not @has(strip) and @is_any_offscreen

  @places[strip] = @strips.size
  @strips.push(strip)
}

pub fn LandingStrips.has(self, strip: Size) -> Bool { @places.has(strip) }

// How many strips come before this one in landing order, or none if it's no landing's.
pub fn LandingStrips.place(self, strip: Size) -> Size? { @places.get(strip) }
