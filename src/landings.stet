// The places that the reader may jump to.

must only panic explicitly

import ./page { Page, Problem }

// A place for the window's top, which is `rows` below the top of `strip`. That's 0 or more, and may
// be past the end of the strip.
pub data Landing { strip: Int, rows: Int }

const max_landings = 8

pub fn check(landings: [Landing], page: Page) fails Problem {
  if landings.size > max_landings { fail :too_many_landings }
  if landings.any(landing => not 0 <= landing.strip < page.strips.size) { fail :no_such_strip }
  if landings.any(landing => landing.rows < 0) { fail :landing_above_strip }
}

// The landing's row on the page, or none if that's farther down than a window can be.
pub fn Landing.top(self, page: Page) -> Int? {
  placed = page.strips.get(@strip) else panic("a landing's strip was checked, and is never lost")
  @rows.checked_add(placed.top)
}
