// Keeps account of the decoded strips, and of the memory that they take.

must only panic explicitly

import ./files { Files }
import ./forecast { Forecast }
import ./orders { Job, Order, Tickets }
import ./page { Page, Quality }
import ./wishes { Wish }

// A picture takes its memory from the moment that its decode is ordered. So a strip that's being
// sharpened has two, and both count.
pub data Picture { job: Job, is_ready: Bool }

pub type Pictures { pub readonly held: List<Picture> = [] }

pub fn Pictures.new() -> Pictures { Pictures {} }

// Whether the strip has a picture that's at least this good, or is getting one.
pub fn Pictures.covers(self, strip: Size, quality: Quality) -> Bool {
  @held.any(
    picture => picture.job.strip == strip and (picture.job.quality == :sharp or quality == :rough)
  )
}

pub fn Pictures.decode_count(self) -> Int { @held.count(picture => not picture.is_ready) }

// What the picture takes from the budget.
fn charge(job: Job, forecast: Forecast) -> u32 {
  if forecast.visible.has(job.strip) { return 0 }
  forecast.page.image_size(job.strip, job.quality).decoded_bytes
}

pub fn Pictures.offscreen_bytes(self, forecast: Forecast) -> u64 {
  var total: u64 = 0
  for picture in @held {
    total = total.checked_add(charge(picture.job, forecast)) else panic("the budget is a u64")
  }

  total
}

// The image that the strip should be decoded from now, if any. It's always the best one on hand, so
// a strip that was sharp when it was released comes back sharp.
pub fn Pictures.next_to_decode(self, strip: Size, page: Page, files: Files) -> Quality? {
  quality = try files.best(strip)
  if page.is_open(strip) and not @covers(strip, quality) { quality } else { none }
}

// Starts a decode for each strip on screen that has a better file than picture.
pub fn Pictures.decode_visible(
  edit self,
  forecast: Forecast,
  files: Files,
  edit tickets: Tickets,
) -> List<Order> {
  var orders = List<Order>()
  for strip in forecast.visible.first..forecast.visible.end {
    quality = @next_to_decode(strip, forecast.page, files) else continue
    orders.push(@start(tickets.issue(strip, quality)))
  }

  orders
}

fn Pictures.start(edit self, job: Job) -> Order {
  is_blank = not @covers(job.strip, :rough)
  @held.push(Picture { job, is_ready: false })
  Order { action: if is_blank { :decode } else { :sharpen }, job }
}

// Ends the decode that has this ticket, if it's still running, and forgets its picture.
pub fn Pictures.end(edit self, ticket: Int) -> Job? {
  at = try @held.find_where(picture => picture.job.ticket == ticket and not picture.is_ready)
  @held.remove(at).job
}

// Puts a finished decode in the place of its strip's other pictures. If a rough decode is still
// running it's canceled, since it would otherwise finish later and undo this one.
pub fn Pictures.finish(edit self, ticket: Int) -> List<Order> {
  job = @end(ticket) else return []

  var orders = List<Order>()
  if job.quality == :sharp {
    orders = @held.filter(other => other.job.strip == job.strip and not other.is_ready).map(removal)
    @held.retain(other => other.job.strip != job.strip)
  }

  @held.push(Picture { job, is_ready: true })
  orders + [Order { action: :show, job }]
}

fn removal(picture: Picture) -> Order {
  Order { action: if picture.is_ready { :release } else { :cancel }, job: picture.job }
}

// Decodes to start ahead of the reader, and the part of the budget that's left for what's held.
pub data Allotment { decodes: List<Wish>, bytes_left: u64 }

// A picture that's held counts as needed this much sooner than one that isn't. Otherwise two strips
// at the edge of the budget would push each other out with every change of pace.
const held_advantage = 2.0

// Chooses the strips that are due soonest, and that fit beside the pictures that matter more.
pub fn Pictures.allot(
  self,
  forecast: Forecast,
  files: Files,
  budget: u64,
  decoders: u32,
) -> Allotment {
  var decodes = List<Wish>(), bytes_left = budget
  busy = @decode_count()

  // The room only shrinks from one guess to the next, so a size that didn't fit needn't be tried
  // again.
  var too_large = Int.max_value()
  for guess in forecast.guesses() {
    if decodes.size >= Int(decoders) - busy { break }

    // If it was released, that was for a strip ahead, and the next one would push it out again.
    if forecast.is_passed(guess.strip) { continue }
    quality = @next_to_decode(guess.strip, forecast.page, files) else continue

    bytes = forecast.page.image_size(guess.strip, quality).decoded_bytes
    if bytes >= too_large { continue }

    spoken_for = @held.sum(picture => {
      matters_more = forecast.due(picture.job.strip) <= guess.due * held_advantage
      if matters_more { i128(charge(picture.job, forecast)) } else { 0 }
    })

    if bytes <= bytes_left and spoken_for <= bytes_left - bytes {
      decodes.push(Wish { strip: guess.strip, quality })
      bytes_left -= bytes
    } else {
      too_large = bytes
    }
  }

  Allotment { decodes, bytes_left }
}

// Lets go of offscreen pictures until they fit in `budget`, keeping those that are due soonest.
// Also cancels the guesses that hold a decoder which a strip on screen needs.
pub fn Pictures.trim(edit self, forecast: Forecast, budget: u64, decoders: u32) -> List<Order> {
  var kept = @held.filter(picture => forecast.visible.has(picture.job.strip))
  offscreen = @held.filter(picture => not forecast.visible.has(picture.job.strip))

  var dropped = List<Picture>(), room = budget, busy = kept.count(picture => not picture.is_ready)
  for picture in offscreen.sorted_by(picture => forecast.due(picture.job.strip)) {
    bytes = charge(picture.job, forecast)
    if bytes <= room and (picture.is_ready or busy < decoders) {
      kept.push(picture)
      room -= bytes
      if not picture.is_ready { busy += 1 }
    } else {
      dropped.push(picture)
    }
  }

  @held = kept
  dropped.map(removal)
}

// Starts the decodes of an allotment, once `trim` has made room for them.
pub fn Pictures.decode_ahead(edit self, decodes: [Wish], edit tickets: Tickets) -> List<Order> {
  var orders = List<Order>()
  for wish in decodes { orders.push(@start(tickets.issue(wish.strip, wish.quality))) }
  orders
}
