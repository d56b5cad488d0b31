// Adds up the memory that pictures take from the budget.

part proofs/costs

must only panic explicitly

import ./forecast { Forecast }
import ./landings { LandingStrips }
import ./orders { Job, Order }
import ./page { Page, Quality, Viewport }
import ./pictures { Picture }
import ./turns { Bid, turn }
import ./wishes { Wish }

// What the picture takes from the budget.
pub fn charge(job: Job, forecast: Forecast) -> u32 {
  claim result == cost(job.strip, job.quality, forecast.page, forecast.view)

  if forecast.visible.has(job.strip) { return 0 }
  forecast.page.image_size(job.strip, job.quality).decoded_bytes
}

pub fn offscreen_bytes(held: [Picture], forecast: Forecast) -> u64 {
  claim result == total_cost(held, forecast.page, forecast.view)

  var total: u64 = 0
  for picture in held {
    total = total.checked_add(charge(picture.job, forecast)) else panic("the budget is a u64")
  }

  total
}

// The memory of the pictures that a new one for this strip mayn't push out.
pub fn bytes_before(
  held: [Picture],
  strip: Size,
  forecast: Forecast,
  landings: LandingStrips,
) -> i128 {
  spec most = cost_up_to(held, turn(strip, forecast, landings), forecast, landings)
  claim 0 <= result <= most and (turn(strip, forecast, landings) == 0 or result == most)

  bid = Bid.new(strip, forecast, landings)
  var total: i128 = 0
  for at, picture in held {
    invariant 0 <= total <= cost_up_to(held[..at], bid.turn, forecast, landings)
    invariant bid.turn == 0 or total == cost_up_to(held[..at], bid.turn, forecast, landings)
    invariant total <= at * u32.max_value()

    if bid.loses_to(picture, forecast, landings) { total += charge(picture.job, forecast) }
  }

  total
}

// The memory that an image takes from the budget once it's decoded.
pub spec fn cost(strip: Int, quality: Quality, page: Page, view: Viewport) -> Int {
  placed = page.strips.get(strip) else return 0
  if page.shows(strip, view) { return 0 }
  if quality == :sharp { placed.size.sharp.decoded_bytes } else { placed.size.rough.decoded_bytes }
}

pub spec fn total_cost(held: [Picture], page: Page, view: Viewport) -> Int {
  held.sum(picture => cost(picture.job.strip, picture.job.quality, page, view))
}

pub spec fn wished_cost(wishes: [Wish], page: Page, view: Viewport) -> Int {
  wishes.sum(wish => cost(wish.strip, wish.quality, page, view))
}

// The same, counting only the strips whose turn for the budget is no later than `last_turn`.
pub spec fn cost_up_to(
  held: [Picture],
  last_turn: Int,
  forecast: Forecast,
  landings: LandingStrips,
) -> Int {
  held.sum(
    picture => counted_cost(picture.job.strip, picture.job.quality, last_turn, forecast, landings)
  )
}

pub spec fn wished_up_to(
  wishes: [Wish],
  last_turn: Int,
  forecast: Forecast,
  landings: LandingStrips,
) -> Int {
  wishes.sum(wish => counted_cost(wish.strip, wish.quality, last_turn, forecast, landings))
}

spec fn counted_cost(
  strip: Size,
  quality: Quality,
  last_turn: Int,
  forecast: Forecast,
  landings: LandingStrips,
) -> Int {
  if turn(strip, forecast, landings) <= last_turn {
    cost(strip, quality, forecast.page, forecast.view)
  } else {
    0
  }
}

// The memory that the pictures of the coming strips take.
pub spec fn coming_cost(held: [Picture], forecast: Forecast) -> Int {
  held.sum(picture => {
    Job { strip, quality, .. } = picture.job
    if forecast.is_coming(strip) { cost(strip, quality, forecast.page, forecast.view) } else { 0 }
  })
}

// Whether the image's picture wouldn't fit beside those whose turn is no later.
pub spec fn is_too_large(
  held: [Picture],
  strip: Size,
  quality: Quality,
  forecast: Forecast,
  landings: LandingStrips,
  budget: Int,
) -> Bool {
  cost_up_to(held, turn(strip, forecast, landings), forecast, landings)
      + cost(strip, quality, forecast.page, forecast.view)
    > budget
}
