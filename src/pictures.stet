// Keeps account of the decoded strips, and of the memory that they take.

must only panic explicitly

import ./allotment { is_allotted }
import ./costs { charge, cost, cost_up_to, is_too_large, total_cost, wished_cost, wished_up_to }
import ./files { Files }
import ./forecast { Forecast }
import ./landings { LandingStrips }
import ./orders { Changes, Job, Order, Tickets, are_distinct, are_new, orders_decode }
import ./page { Page, Quality, Span, Viewport }
import ./turns { is_queued, hidden_rank, turn }

// A picture takes its memory from the moment that its decode is ordered. So a strip that's being
// sharpened has two, and both count.
pub data Picture { job: Job, is_ready: Bool }

pub type Pictures {
  pub readonly held: List<Picture> = [],
  // The pictures that are still drawn, though their strips have been corrected. They're only kept
  // while they're on screen, so they take nothing from the budget.
  pub readonly outdated: List<Job> = [],
}
  claim @held.all_distinct(picture => picture.job.ticket)

  // No image is decoded twice over.
  claim every picture in @held {
    every other in @held {
      if other.job.strip == picture.job.strip and other.job.quality == picture.job.quality {
        other == picture
      }
    }
  }

  // Once a strip is sharp, no rough decode of it is left to finish.
  claim every picture in @held {
    if picture.job.quality == :rough { not is_sharp(picture.job.strip, @held) }
  }

  // A strip whose picture is outdated has only decodes beside it, and none that's rougher.
  claim every job in @outdated {
    every picture in @held {
      if picture.job.strip == job.strip {
        not picture.is_ready and (job.quality == :rough or picture.job.quality == :sharp)
      }
    }
  }

  claim @outdated.all_distinct(job => job.ticket)
  claim every job in @outdated {
    every picture in @held { picture.job.ticket != job.ticket }
  }

pub spec fn Pictures.are_issued(self, tickets: Tickets) -> Bool {
  (every picture in @held { picture.job.ticket <= tickets.last })
    and every job in @outdated { job.ticket <= tickets.last }
}

// Whether the strip is drawn sharp.
pub spec fn is_sharp(strip: Int, held: [Picture]) -> Bool {
  any picture in held {
    picture.job.strip == strip and picture.is_ready and picture.job.quality == :sharp
  }
}

// Whether each order starts a decode, and `after` is `before` with those pictures added.
pub spec fn are_begun(orders: [Order], before: [Picture], after: [Picture]) -> Bool {
  after == before + orders.map(order => Picture { job: order.job, is_ready: false })
    and every order in orders { order.action is :decode | :sharpen }
}

// Whether no guess holds a decoder that a strip on screen needs.
pub spec fn Pictures.leaves_room(self, visible: Span, decoders: u32) -> Bool {
  @decode_count() <= decoders
    or every picture in @held { picture.is_ready or visible.has(picture.job.strip) }
}

pub fn Pictures.new() -> Pictures { Pictures {} }

// Whether the strip has a picture that's at least this good, or is getting one. An outdated
// picture only counts against an image that would be rougher.
pub fn Pictures.covers(self, strip: Size, quality: Quality) -> Bool {
  (quality == :rough and @has_outdated_sharp(strip))
    or @held.any(
      picture => picture.job.strip == strip and (picture.job.quality == :sharp or quality == :rough)
    )
}

pub fn Pictures.has_outdated_sharp(self, strip: Size) -> Bool {
  @outdated.any(job => job.strip == strip and job.quality == :sharp)
}

pub fn Pictures.decode_count(self) -> Int { @held.count(picture => not picture.is_ready) }

// The image that the strip should be decoded from now, if any. It's always the best one on hand, so
// a strip that was sharp when it was released comes back sharp.
pub fn Pictures.next_to_decode(self, strip: Size, page: Page, files: Files) -> Quality? {
  quality = try files.best(strip)
  if page.is_open(strip) and not @covers(strip, quality) { quality } else { none }
}

// Starts a decode for each strip on screen that has a better file than picture.
pub fn Pictures.decode_visible(
  edit self,
  forecast: Forecast,
  files: Files,
  edit tickets: Tickets,
) -> List<Order> {
  proved require @are_issued(tickets)
  claim are_begun(result, old @held, @held) and are_new(result, old tickets, tickets)
  claim every order in result {
    forecast.visible.has(order.job.strip)
      and (old self).next_to_decode(order.job.strip, forecast.page, files) == order.job.quality
  }

  claim every strip in forecast.visible.first..forecast.visible.end {
    @next_to_decode(strip, forecast.page, files) is none
  }

  var orders = List<Order>()
  for strip in forecast.visible.first..forecast.visible.end {
    quality = @next_to_decode(strip, forecast.page, files) else continue
    orders.push(@start(tickets.issue(strip, quality)))
  }

  orders
}

// Records a decode, and returns its order.
pub fn Pictures.start(edit self, job: Job) -> Order {
  proved require not @covers(job.strip, job.quality)
  proved require every other in @held { other.job.ticket < job.ticket }
  proved require every other in @outdated { other.ticket < job.ticket }

  is_blank = not @covers(job.strip, :rough) and not @outdated.any(other => other.strip == job.strip)
  @held.push(Picture { job, is_ready: false })
  Order { action: if is_blank { :decode } else { :sharpen }, job }
}

// Ends the decode that has this ticket, if it's still running, and forgets its picture.
pub fn Pictures.end(edit self, ticket: Int) -> Job? {
  claim every picture: Picture {
    @held.has(picture)
      == ((old @held).has(picture) and (picture.is_ready or picture.job.ticket != ticket))
  }

  claim every picture in old @held {
    if picture.job.ticket == ticket and not picture.is_ready { result == picture.job }
  }

  claim if result is some(job) {
    job.ticket == ticket and (old @held).has(Picture { job, is_ready: false })
  }

  at = try @held.find_where(picture => picture.job.ticket == ticket and not picture.is_ready)
  @held.remove(at).job
}

// Puts a finished decode in the place of its strip's other pictures. If a rough decode is still
// running it's canceled, since it would otherwise finish later and undo this one.
pub fn Pictures.finish(edit self, ticket: Int) -> List<Order> {
  claim are_distinct(result) and every order in result { order.action is :show | :cancel }
  claim every order in result {
    if order.action == :cancel {
      order.job.quality == :rough and result.has(Order {
        action: :show,
        job: Job { ticket, strip: order.job.strip, quality: :sharp },
      })
    }
  }

  claim every order in result {
    (old @held).has(Picture { job: order.job, is_ready: false })
      and (order.action == :show) == (order.job.ticket == ticket)
  }

  claim every order in result {
    if order.action == :show and order.job.quality == :rough {
      not is_sharp(order.job.strip, old @held)
        and not (old self).has_outdated_sharp(order.job.strip)
    }
  }

  claim every picture in old @held {
    if picture.is_ready {
      @held.has(picture) != any order in result {
        order.action == :show and order.job.strip == picture.job.strip
      }
    } else if picture.job.ticket == ticket {
      not @held.has(picture) and result.has(Order { action: :show, job: picture.job })
    } else {
      @held.has(picture) != result.has(removal(picture))
    }
  }

  claim every order in result {
    if order.action == :show { @held.has(Picture { job: order.job, is_ready: true }) }
  }

  claim every picture in @held {
    (old @held).has(picture)
      or (picture.is_ready and result.has(Order { action: :show, job: picture.job }))
  }

  claim every other: Job {
    @outdated.has(other)
      == ((old @outdated).has(other)
        and not any order in result { order.action == :show and order.job.strip == other.strip })
  }

  job = @end(ticket) else return []

  var orders = List<Order>()
  if job.quality == :sharp {
    orders = @held.filter(other => other.job.strip == job.strip and not other.is_ready).map(removal)
    @held.retain(other => other.job.strip != job.strip)
  }

  @outdated.retain(other => other.strip != job.strip)
  @held.push(Picture { job, is_ready: true })
  orders + [Order { action: :show, job }]
}

// Cancels the decodes of a strip that has been corrected, and sets its picture aside as outdated.
pub fn Pictures.outdate(edit self, strip: Size) -> List<Order> {
  claim every picture: Picture {
    @held.has(picture) == ((old @held).has(picture) and picture.job.strip != strip)
  }

  claim every job: Job {
    @outdated.has(job)
      == ((old @outdated).has(job)
        or (job.strip == strip and (old @held).has(Picture { job, is_ready: true })))
  }

  claim are_distinct(result) and every order: Order {
    result.has(order)
      == (order.action == :cancel
        and order.job.strip == strip
        and (old @held).has(Picture { job: order.job, is_ready: false }))
  }

  dropped = @held.filter(picture => picture.job.strip == strip)
  @held.retain(picture => picture.job.strip != strip)
  @outdated += dropped.filter(picture => picture.is_ready).map(picture => picture.job)
  dropped.filter(picture => not picture.is_ready).map(removal)
}

// Releases the outdated pictures that are off screen.
pub fn Pictures.release_outdated(edit self, page: Page, view: Viewport) -> List<Order> {
  claim every job: Job {
    @outdated.has(job) == ((old @outdated).has(job) and page.shows(job.strip, view))
  }

  claim are_distinct(result) and every order: Order {
    result.has(order)
      == (order.action == :release
        and (old @outdated).has(order.job)
        and not @outdated.has(order.job))
  }

  if @outdated.is_empty() { return [] }

  visible = page.visible(view)
  dropped = @outdated.filter(job => not visible.has(job.strip))
  @outdated.retain(job => visible.has(job.strip))
  dropped.map(job => Order { action: :release, job })
}

pub fn removal(picture: Picture) -> Order {
  Order { action: if picture.is_ready { :release } else { :cancel }, job: picture.job }
}

// Lets go of what's in the way, and gives the budget and the free decoders to the strips that were
// last on screen, then to the coming strips and the landings, and then to those due soonest.
pub fn Pictures.follow(
  edit self,
  forecast: Forecast,
  landings: LandingStrips,
  last_seen: Span,
  files: Files,
  budget: u64,
  decoders: u32,
  edit tickets: Tickets,
) -> Changes {
  proved require @are_issued(tickets)
  proved require landings.are_distant(forecast) and landings.are_none_if_hidden(forecast)
  claim are_new(result.starts, old tickets, tickets)
  claim total_cost(@held, forecast.page, forecast.view) <= budget
  claim @leaves_room(forecast.visible, decoders)
  claim are_removed(result.stops, old @held, @held, forecast.visible)
  claim every order in result.starts {
    order.action is :decode | :sharpen
      and @held.has(Picture { job: order.job, is_ready: false })
      and not forecast.visible.has(order.job.strip)
      and (old self).next_to_decode(order.job.strip, forecast.page, files) == order.job.quality
  }

  claim every picture in @held {
    (old @held).has(picture) or (not picture.is_ready and orders_decode(picture.job, result.starts))
  }

  claim every order in result.stops {
    is_too_large(@held, order.job.strip, order.job.quality, forecast, landings, budget)
      or (order.action == :cancel and @decode_count() >= decoders)
  }

  claim not result.stops.is_empty() or @is_busy(forecast, landings, files, budget, decoders)
  claim if forecast.view.height == 0 {
    every order in result.stops {
      is_crowded_out(order, @held, forecast, last_seen, budget, decoders)
    }
  }

  allotted = allotment.choose(self, forecast, landings, files, budget, decoders)
  stops = @trim(forecast, landings, last_seen, allotted.bytes_left, decoders)
  spec kept = @held
  starts = allotment.start(edit self, allotted.decodes, forecast, edit tickets)

  // The rest is proof, apart from the last line.
  prove every last_turn: Size {
    cost_up_to(@held, last_turn, forecast, landings)
      == cost_up_to(kept, last_turn, forecast, landings)
        + wished_up_to(allotted.decodes, last_turn, forecast, landings)
  } by {
    costs.started_cost(starts, allotted.decodes, last_turn, forecast, landings)
  }

  prove every last_turn: Size {
    if stops.is_empty() {
      cost_up_to(old @held, last_turn, forecast, landings)
        <= cost_up_to(kept, last_turn, forecast, landings)
    }
  } by {
    costs.part_costs_less(old @held, kept, last_turn, forecast, landings)
  }

  prove if stops.is_empty() and @decode_count() < decoders {
    every strip: Size {
      if is_queued(strip, forecast, landings) {
        is_allotted(old self, strip, allotted.decodes, budget, forecast, landings, files)
      }
    }
  }

  // A picture that goes wouldn't have fit even without the decodes whose turn is later.
  prove every order in stops {
    last_turn = turn(order.job.strip, forecast, landings)
    cost_up_to(kept, last_turn, forecast, landings)
        + cost(order.job.strip, order.job.quality, forecast.page, forecast.view)
      <= cost_up_to(old @held, last_turn, forecast, landings)
  } by {
    costs.part_costs_less(
      kept + [Picture { job: order.job, is_ready: order.action == :release }],
      old @held,
      turn(order.job.strip, forecast, landings),
      forecast,
      landings,
    )
  }

  Changes { stops, starts }
}

// Whether a picture that goes, if its strip was last on screen, has no room or no decoder even
// beside just the pictures from the top of that screen down to its own strip.
pub spec fn is_crowded_out(
  order: Order,
  kept: [Picture],
  forecast: Forecast,
  last_seen: Span,
  budget: Int,
  decoders: u32,
) -> Bool {
  Job { strip, quality, .. } = order.job
  above = kept.filter(picture => last_seen.first <= picture.job.strip <= strip)
  not last_seen.has(strip)
    or total_cost(above, forecast.page, forecast.view)
        + cost(strip, quality, forecast.page, forecast.view)
      > budget
    or (order.action == :cancel and above.count(picture => not picture.is_ready) >= decoders)
}

// Whether every decode that's wanted off screen is waiting for a decoder or for room.
pub spec fn Pictures.is_busy(
  self,
  forecast: Forecast,
  landings: LandingStrips,
  files: Files,
  budget: u64,
  decoders: u32,
) -> Bool {
  @decode_count() >= decoders or every strip: Size {
    if is_queued(strip, forecast, landings)
        and @next_to_decode(strip, forecast.page, files) is some(quality) {
      is_too_large(@held, strip, quality, forecast, landings, budget)
    }
  }
}

// Whether the orders let go of just the pictures that have gone, and none of those is on screen.
pub spec fn are_removed(
  orders: [Order],
  before: [Picture],
  after: [Picture],
  visible: Span,
) -> Bool {
  are_distinct(orders)
    and (every order in orders {
      picture = Picture { job: order.job, is_ready: order.action == :release }
      order.action is :release | :cancel
        and not visible.has(order.job.strip)
        and before.has(picture)
        and not after.has(picture)
    })
    and every picture in before { after.has(picture) or orders.has(removal(picture)) }
}

// Lets go of the offscreen pictures that matter least, until the rest fit in `budget`. Also cancels
// the guesses that hold a decoder which a strip on screen needs.
fn Pictures.trim(
  edit self,
  forecast: Forecast,
  landings: LandingStrips,
  last_seen: Span,
  budget: u64,
  decoders: u32,
) -> List<Order> {
  proved require landings.are_none_if_hidden(forecast)
  claim total_cost(@held, forecast.page, forecast.view) <= budget
  claim @leaves_room(forecast.visible, decoders) and @decode_count() <= (old self).decode_count()
  claim are_removed(result, old @held, @held, forecast.visible)
  claim every picture in @held { (old @held).has(picture) }
  claim if result.is_empty() { is_permutation(@held, old @held) }
  claim every order in result {
    is_too_large(@held, order.job.strip, order.job.quality, forecast, landings, budget)
      or (order.action == :cancel and @decode_count() >= decoders)
  }

  claim if forecast.view.height == 0 {
    every order in result {
      is_crowded_out(order, @held, forecast, last_seen, budget, decoders)
    }
  }

  var kept = @held.filter(picture => forecast.visible.has(picture.job.strip))
  var offscreen = @held.filter(picture => not forecast.visible.has(picture.job.strip))
  prove offscreen.all_distinct(picture => picture.job.ticket)
  spec unsorted = offscreen
  turns.sort_for_keeping(edit offscreen, forecast, landings, last_seen)
  proof permutation_distinct(unsorted, offscreen, picture => picture.job.ticket)

  spec onscreen = kept
  prove every other in onscreen { turn(other.job.strip, forecast, landings) == 0 }
  prove onscreen.count(other => not other.is_ready) + offscreen.count(other => not other.is_ready)
    == @held.count(other => not other.is_ready)

  var dropped = List<Picture>(), room = budget, busy = kept.count(picture => not picture.is_ready)
  for at, picture in offscreen {
    invariant total_cost(kept, forecast.page, forecast.view) + room == budget
    invariant if dropped.is_empty() { kept == onscreen + offscreen[..at] }
    invariant every other in dropped {
      cost_up_to(kept, turn(other.job.strip, forecast, landings), forecast, landings)
            + cost(other.job.strip, other.job.quality, forecast.page, forecast.view)
          > budget
        or (not other.is_ready and busy >= decoders)
    }

    invariant every other in kept {
      every later in offscreen[at..] {
        turn(other.job.strip, forecast, landings) <= turn(later.job.strip, forecast, landings)
      }
    }

    invariant busy == kept.count(other => not other.is_ready)
    invariant busy
      <= onscreen.count(other => not other.is_ready)
        + offscreen[..at].count(other => not other.is_ready)
    invariant busy <= decoders
      or every other in kept { other.is_ready or forecast.visible.has(other.job.strip) }
    invariant every other in kept { @held.has(other) }
    invariant kept.all_distinct(other => other.job.ticket)
    invariant dropped.all_distinct(other => other.job.ticket)
    invariant every other in dropped {
      every later in offscreen[at..] { other.job.ticket != later.job.ticket }
    }

    invariant every other in kept {
      every later in offscreen[at..] { other.job.ticket != later.job.ticket }
    }

    invariant every other in onscreen { kept.has(other) }
    invariant every other in dropped { not forecast.visible.has(other.job.strip) }
    invariant every other in dropped {
      @held.has(other) and not kept.has(other) and not offscreen[at..].has(other)
    }

    invariant every other in offscreen[..at] { kept.has(other) or dropped.has(other) }
    invariant if forecast.view.height == 0 {
      every other in kept {
        every later in offscreen[at..] {
          hidden_rank(other, last_seen) <= hidden_rank(later, last_seen)
        }
      }
    }

    invariant if forecast.view.height == 0 {
      every other in dropped {
        is_crowded_out(removal(other), kept, forecast, last_seen, budget, decoders)
      }
    }

    proof costs.all_cost_most(kept, turn(picture.job.strip, forecast, landings), forecast, landings)
    bytes = charge(picture.job, forecast)
    if bytes <= room and (picture.is_ready or busy < decoders) {
      kept.push(picture)
      room -= bytes
      if not picture.is_ready { busy += 1 }
    } else {
      dropped.push(picture)
    }
  }

  prove every other in @held { kept.has(other) or dropped.has(other) }
  @held = kept
  dropped.map(removal)
}
