// Keeps account of the decoded strips, and of the decodes that are running.

must only panic explicitly

import ./files { Files }
import ./forecast { Forecast }
import ./orders { Job, Order, Tickets, are_distinct, are_new }
import ./page { Page, Quality, Span, Viewport }

// A picture takes its memory from the moment that its decode is ordered. So a strip that's being
// sharpened has two, and both count.
pub data Picture { job: Job, is_ready: Bool }

pub type Pictures {
  pub readonly held: List<Picture> = [],
  // The pictures that are still drawn, though their strips have been corrected. They're only kept
  // while they're on screen, so they take nothing from the budget.
  pub readonly outdated: List<Job> = [],
}
  claim @held.all_distinct(picture => picture.job.ticket)

  // No image is decoded twice over.
  claim every picture in @held {
    every other in @held {
      if other.job.strip == picture.job.strip and other.job.quality == picture.job.quality {
        other == picture
      }
    }
  }

  // Once a strip is sharp, no rough decode of it is left to finish.
  claim every picture in @held {
    if picture.job.quality == :rough { not is_sharp(picture.job.strip, @held) }
  }

  // A strip whose picture is outdated has only decodes beside it, and none that's rougher.
  claim every job in @outdated {
    every picture in @held {
      if picture.job.strip == job.strip {
        not picture.is_ready and (job.quality == :rough or picture.job.quality == :sharp)
      }
    }
  }

  claim @outdated.all_distinct(job => job.ticket)
  claim every job in @outdated {
    every picture in @held { picture.job.ticket != job.ticket }
  }

pub spec fn Pictures.are_issued(self, tickets: Tickets) -> Bool {
  (every picture in @held { picture.job.ticket <= tickets.last })
    and every job in @outdated { job.ticket <= tickets.last }
}

// Whether the strip is drawn sharp.
pub spec fn is_sharp(strip: Int, held: [Picture]) -> Bool {
  any picture in held {
    picture.job.strip == strip and picture.is_ready and picture.job.quality == :sharp
  }
}

// Whether each order starts a decode, and `after` is `before` with those pictures added.
pub spec fn are_begun(orders: [Order], before: [Picture], after: [Picture]) -> Bool {
  after == before + orders.map(order => Picture { job: order.job, is_ready: false })
    and every order in orders { order.action is :decode | :sharpen }
}

// Whether no guess holds a decoder that a strip on screen needs.
pub spec fn Pictures.leaves_room(self, visible: Span, decoders: u32) -> Bool {
  @decode_count() <= decoders
    or every picture in @held { picture.is_ready or visible.has(picture.job.strip) }
}

pub fn Pictures.new() -> Pictures { Pictures {} }

// Whether the strip has a picture that's at least this good, or is getting one. An outdated
// picture only counts against an image that would be rougher.
pub fn Pictures.covers(self, strip: Size, quality: Quality) -> Bool {
  (quality == :rough and @has_outdated_sharp(strip))
    or @held.any(
      picture => picture.job.strip == strip and (picture.job.quality == :sharp or quality == :rough)
    )
}

pub fn Pictures.has_outdated_sharp(self, strip: Size) -> Bool {
  @outdated.any(job => job.strip == strip and job.quality == :sharp)
}

pub fn Pictures.decode_count(self) -> Int { @held.count(picture => not picture.is_ready) }

// The image that the strip should be decoded from now, if any. It's always the best one on hand, so
// a strip that was sharp when it was released comes back sharp.
pub fn Pictures.next_to_decode(self, strip: Size, page: Page, files: Files) -> Quality? {
  quality = try files.best(strip)
  if page.is_open(strip) and not @covers(strip, quality) { quality } else { none }
}

// Starts a decode for each strip on screen that has a better file than picture.
pub fn Pictures.decode_visible(
  edit self,
  forecast: Forecast,
  files: Files,
  edit tickets: Tickets,
) -> List<Order> {
  proved require @are_issued(tickets)
  claim are_begun(result, old @held, @held) and are_new(result, old tickets, tickets)
  claim every order in result {
    forecast.visible.has(order.job.strip)
      and (old self).next_to_decode(order.job.strip, forecast.page, files) == order.job.quality
  }

  claim every strip in forecast.visible.first..forecast.visible.end {
    @next_to_decode(strip, forecast.page, files) is none
  }

  var orders = List<Order>()
  for strip in forecast.visible.first..forecast.visible.end {
    quality = @next_to_decode(strip, forecast.page, files) else continue
    orders.push(@start(tickets.issue(strip, quality)))
  }

  orders
}

// Records a decode, and returns its order.
pub fn Pictures.start(edit self, job: Job) -> Order {
  proved require not @covers(job.strip, job.quality)
  proved require every other in @held { other.job.ticket < job.ticket }
  proved require every other in @outdated { other.ticket < job.ticket }

  is_blank = not @covers(job.strip, :rough) and not @outdated.any(other => other.strip == job.strip)
  @held.push(Picture { job, is_ready: false })
  Order { action: if is_blank { :decode } else { :sharpen }, job }
}

// Ends the decode that has this ticket, if it's still running, and forgets its picture.
pub fn Pictures.end(edit self, ticket: Int) -> Job? {
  claim every picture: Picture {
    @held.has(picture)
      == ((old @held).has(picture) and (picture.is_ready or picture.job.ticket != ticket))
  }

  claim every picture in old @held {
    if picture.job.ticket == ticket and not picture.is_ready { result == picture.job }
  }

  claim if result is some(job) {
    job.ticket == ticket and (old @held).has(Picture { job, is_ready: false })
  }

  at = try @held.find_where(picture => picture.job.ticket == ticket and not picture.is_ready)
  @held.remove(at).job
}

// Puts a finished decode in the place of its strip's other pictures. If a rough decode is still
// running it's canceled, since it would otherwise finish later and undo this one.
pub fn Pictures.finish(edit self, ticket: Int) -> List<Order> {
  claim are_distinct(result) and every order in result { order.action is :show | :cancel }
  claim every order in result {
    if order.action == :cancel {
      order.job.quality == :rough and result.has(Order {
        action: :show,
        job: Job { ticket, strip: order.job.strip, quality: :sharp },
      })
    }
  }

  claim every order in result {
    (old @held).has(Picture { job: order.job, is_ready: false })
      and (order.action == :show) == (order.job.ticket == ticket)
  }

  claim every order in result {
    if order.action == :show and order.job.quality == :rough {
      not is_sharp(order.job.strip, old @held)
        and not (old self).has_outdated_sharp(order.job.strip)
    }
  }

  claim every picture in old @held {
    if picture.is_ready {
      @held.has(picture) != any order in result {
        order.action == :show and order.job.strip == picture.job.strip
      }
    } else if picture.job.ticket == ticket {
      not @held.has(picture) and result.has(Order { action: :show, job: picture.job })
    } else {
      @held.has(picture) != result.has(removal(picture))
    }
  }

  claim every order in result {
    if order.action == :show { @held.has(Picture { job: order.job, is_ready: true }) }
  }

  claim every picture in @held {
    (old @held).has(picture)
      or (picture.is_ready and result.has(Order { action: :show, job: picture.job }))
  }

  claim every other: Job {
    @outdated.has(other)
      == ((old @outdated).has(other)
        and not any order in result { order.action == :show and order.job.strip == other.strip })
  }

  job = @end(ticket) else return []

  var orders = List<Order>()
  if job.quality == :sharp {
    orders = @held.filter(other => other.job.strip == job.strip and not other.is_ready).map(removal)
    @held.retain(other => other.job.strip != job.strip)
  }

  @outdated.retain(other => other.strip != job.strip)
  @held.push(Picture { job, is_ready: true })
  orders + [Order { action: :show, job }]
}

// Cancels the decodes of a strip that has been corrected, and sets its picture aside as outdated.
pub fn Pictures.outdate(edit self, strip: Size) -> List<Order> {
  claim every picture: Picture {
    @held.has(picture) == ((old @held).has(picture) and picture.job.strip != strip)
  }

  claim every job: Job {
    @outdated.has(job)
      == ((old @outdated).has(job)
        or (job.strip == strip and (old @held).has(Picture { job, is_ready: true })))
  }

  claim are_distinct(result) and every order: Order {
    result.has(order)
      == (order.action == :cancel
        and order.job.strip == strip
        and (old @held).has(Picture { job: order.job, is_ready: false }))
  }

  dropped = @held.filter(picture => picture.job.strip == strip)
  @held.retain(picture => picture.job.strip != strip)
  @outdated += dropped.filter(picture => picture.is_ready).map(picture => picture.job)
  dropped.filter(picture => not picture.is_ready).map(removal)
}

// Releases the outdated pictures that are off screen.
pub fn Pictures.release_outdated(edit self, page: Page, view: Viewport) -> List<Order> {
  claim every job: Job {
    @outdated.has(job) == ((old @outdated).has(job) and page.shows(job.strip, view))
  }

  claim are_distinct(result) and every order: Order {
    result.has(order)
      == (order.action == :release
        and (old @outdated).has(order.job)
        and not @outdated.has(order.job))
  }

  if @outdated.is_empty() { return [] }

  visible = page.visible(view)
  dropped = @outdated.filter(job => not visible.has(job.strip))
  @outdated.retain(job => visible.has(job.strip))
  dropped.map(job => Order { action: :release, job })
}

// Forgets the other pictures that are held. The caller orders their removal.
pub fn Pictures.keep_only(edit self, take kept: List<Picture>) {
  proved require kept.all_distinct(picture => picture.job.ticket)
  proved require every picture in kept { @held.has(picture) }

  @held = kept
}

pub fn removal(picture: Picture) -> Order {
  Order { action: if picture.is_ready { :release } else { :cancel }, job: picture.job }
}
