// Keeps account of the decoded strips, and of the memory that they take.

must only panic explicitly

import ./files { Files }
import ./orders { Job, Order, Tickets }
import ./page { Page, Quality, Span }

// A picture takes its memory from the moment that its decode is ordered. So a strip that's being
// sharpened has two, and both count.
pub data Picture { job: Job, is_ready: Bool }

pub type Pictures { pub readonly held: List<Picture> = [] }

pub fn Pictures.new() -> Pictures { Pictures {} }

// Whether the strip has a picture that's at least this good, or is getting one.
pub fn Pictures.covers(self, strip: Size, quality: Quality) -> Bool {
  @held.any(
    picture => picture.job.strip == strip and (picture.job.quality == :sharp or quality == :rough)
  )
}

// What the picture takes from the budget.
fn charge(job: Job, page: Page, visible: Span) -> u32 {
  if visible.has(job.strip) { 0 } else { page.image_size(job.strip, job.quality).decoded_bytes }
}

pub fn Pictures.offscreen_bytes(self, page: Page, visible: Span) -> Int {
  @held.sum(picture => Int(charge(picture.job, page, visible)))
}

// The image that the strip should be decoded from now, if any. It's always the best one on hand, so
// a strip that was sharp when it was released comes back sharp.
pub fn Pictures.next_to_decode(self, strip: Size, page: Page, files: Files) -> Quality? {
  quality = try files.best(strip)
  if page.is_open(strip) and not @covers(strip, quality) { quality } else { none }
}

// Starts a decode for each strip on screen that has a better file than picture.
pub fn Pictures.decode_visible(
  edit self,
  page: Page,
  visible: Span,
  files: Files,
  edit tickets: Tickets,
) -> List<Order> {
  var orders = List<Order>()
  for strip in visible.first..visible.end {
    quality = @next_to_decode(strip, page, files) else continue
    orders.push(@start(tickets.issue(strip, quality)))
  }

  orders
}

fn Pictures.start(edit self, job: Job) -> Order {
  is_blank = not @covers(job.strip, :rough)
  @held.push(Picture { job, is_ready: false })
  Order { action: if is_blank { :decode } else { :sharpen }, job }
}

// Ends the decode that has this ticket, if it's still running, and forgets its picture.
pub fn Pictures.end(edit self, ticket: Int) -> Job? {
  at = try @held.find_where(picture => picture.job.ticket == ticket and not picture.is_ready)
  @held.remove(at).job
}

// Puts a finished decode in the place of its strip's other pictures. If a rough decode is still
// running it's canceled, since it would otherwise finish later and undo this one.
pub fn Pictures.finish(edit self, ticket: Int) -> List<Order> {
  job = @end(ticket) else return []

  var orders = List<Order>()
  if job.quality == :sharp {
    orders = @held.filter(other => other.job.strip == job.strip and not other.is_ready).map(removal)
    @held.retain(other => other.job.strip != job.strip)
  }

  @held.push(Picture { job, is_ready: true })
  orders + [Order { action: :show, job }]
}

fn removal(picture: Picture) -> Order {
  Order { action: if picture.is_ready { :release } else { :cancel }, job: picture.job }
}

// Lets go of offscreen pictures until they fit in `budget`, keeping those that are needed soonest.
pub fn Pictures.trim(
  edit self,
  page: Page,
  visible: Span,
  budget: u64,
  need: pure fn(Size) -> F64,
) -> List<Order> {
  @held.sort_by(picture => need(picture.job.strip))

  var kept = List<Picture>(), orders = List<Order>(), room = budget
  for picture in @held {
    bytes = charge(picture.job, page, visible)
    if bytes <= room {
      kept.push(picture)
      room -= bytes
    } else {
      orders.push(removal(picture))
    }
  }

  @held = kept
  orders
}
