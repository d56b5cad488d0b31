// Keeps account of the decoded strips, and of the memory that they take.

must only panic explicitly

import ./files { Files }
import ./forecast { Forecast }
import ./landings { LandingStrips }
import ./orders { Changes, Job, Order, Tickets, are_distinct, are_new, orders_decode }
import ./page { Page, Quality, Span, Viewport }
import ./wishes { Wish }

// A picture takes its memory from the moment that its decode is ordered. So a strip that's being
// sharpened has two, and both count.
pub data Picture { job: Job, is_ready: Bool }

pub type Pictures { pub readonly held: List<Picture> = [] }
  claim @held.all_distinct(picture => picture.job.ticket)

  // No image is decoded twice over.
  claim every picture in @held {
    every other in @held {
      if other.job.strip == picture.job.strip and other.job.quality == picture.job.quality {
        other == picture
      }
    }
  }

  // Once a strip is sharp, no rough decode of it is left to finish.
  claim every picture in @held {
    if picture.job.quality == :rough { not is_sharp(picture.job.strip, @held) }
  }

pub spec fn Pictures.are_issued(self, tickets: Tickets) -> Bool {
  every picture in @held { picture.job.ticket <= tickets.last }
}

// Whether the strip is drawn sharp.
pub spec fn is_sharp(strip: Int, held: [Picture]) -> Bool {
  any picture in held {
    picture.job.strip == strip and picture.is_ready and picture.job.quality == :sharp
  }
}

// Whether each order starts a decode, and `after` is `before` with those pictures added.
pub spec fn are_begun(orders: [Order], before: [Picture], after: [Picture]) -> Bool {
  after == before + orders.map(order => Picture { job: order.job, is_ready: false })
    and every order in orders { order.action is :decode | :sharpen }
}

// The memory that an image takes from the budget once it's decoded.
pub spec fn cost(strip: Int, quality: Quality, page: Page, view: Viewport) -> Int {
  placed = page.strips.get(strip) else return 0
  if page.shows(strip, view) { return 0 }
  if quality == :sharp { placed.size.sharp.decoded_bytes } else { placed.size.rough.decoded_bytes }
}

pub spec fn total_cost(held: [Picture], page: Page, view: Viewport) -> Int {
  held.sum(picture => cost(picture.job.strip, picture.job.quality, page, view))
}

pub spec fn wished_cost(wishes: [Wish], page: Page, view: Viewport) -> Int {
  wishes.sum(wish => cost(wish.strip, wish.quality, page, view))
}

// Whether no guess holds a decoder that a strip on screen needs.
pub spec fn Pictures.leaves_room(self, visible: Span, decoders: u32) -> Bool {
  @decode_count() <= decoders
    or every picture in @held { picture.is_ready or visible.has(picture.job.strip) }
}

pub fn Pictures.new() -> Pictures { Pictures {} }

// Whether the strip has a picture that's at least this good, or is getting one.
pub fn Pictures.covers(self, strip: Size, quality: Quality) -> Bool {
  @held.any(
    picture => picture.job.strip == strip and (picture.job.quality == :sharp or quality == :rough)
  )
}

pub fn Pictures.decode_count(self) -> Int { @held.count(picture => not picture.is_ready) }

// What the picture takes from the budget.
fn charge(job: Job, forecast: Forecast) -> u32 {
  claim result == cost(job.strip, job.quality, forecast.page, forecast.view)

  if forecast.visible.has(job.strip) { return 0 }
  forecast.page.image_size(job.strip, job.quality).decoded_bytes
}

pub fn Pictures.offscreen_bytes(self, forecast: Forecast) -> u64 {
  claim result == total_cost(@held, forecast.page, forecast.view)

  var total: u64 = 0
  for picture in @held {
    total = total.checked_add(charge(picture.job, forecast)) else panic("the budget is a u64")
  }

  total
}

// The image that the strip should be decoded from now, if any. It's always the best one on hand, so
// a strip that was sharp when it was released comes back sharp.
pub fn Pictures.next_to_decode(self, strip: Size, page: Page, files: Files) -> Quality? {
  quality = try files.best(strip)
  if page.is_open(strip) and not @covers(strip, quality) { quality } else { none }
}

// Starts a decode for each strip on screen that has a better file than picture.
pub fn Pictures.decode_visible(
  edit self,
  forecast: Forecast,
  files: Files,
  edit tickets: Tickets,
) -> List<Order> {
  proved require @are_issued(tickets)
  claim are_begun(result, old @held, @held) and are_new(result, old tickets, tickets)
  claim every order in result {
    forecast.visible.has(order.job.strip)
      and (old self).next_to_decode(order.job.strip, forecast.page, files) == order.job.quality
  }

  claim every strip in forecast.visible.first..forecast.visible.end {
    @next_to_decode(strip, forecast.page, files) is none
  }

  var orders = List<Order>()
  for strip in forecast.visible.first..forecast.visible.end {
    quality = @next_to_decode(strip, forecast.page, files) else continue
    orders.push(@start(tickets.issue(strip, quality)))
  }

  orders
}

fn Pictures.start(edit self, job: Job) -> Order {
  proved require not @covers(job.strip, job.quality)
  proved require every other in @held { other.job.ticket < job.ticket }

  is_blank = not @covers(job.strip, :rough)
  @held.push(Picture { job, is_ready: false })
  Order { action: if is_blank { :decode } else { :sharpen }, job }
}

// Ends the decode that has this ticket, if it's still running, and forgets its picture.
pub fn Pictures.end(edit self, ticket: Int) -> Job? {
  claim every picture: Picture {
    @held.has(picture)
      == ((old @held).has(picture) and (picture.is_ready or picture.job.ticket != ticket))
  }

  claim every picture in old @held {
    if picture.job.ticket == ticket and not picture.is_ready { result == picture.job }
  }

  claim if result is some(job) {
    job.ticket == ticket and (old @held).has(Picture { job, is_ready: false })
  }

  at = try @held.find_where(picture => picture.job.ticket == ticket and not picture.is_ready)
  @held.remove(at).job
}

// Puts a finished decode in the place of its strip's other pictures. If a rough decode is still
// running it's canceled, since it would otherwise finish later and undo this one.
pub fn Pictures.finish(edit self, ticket: Int) -> List<Order> {
  claim are_distinct(result) and every order in result { order.action is :show | :cancel }
  claim every order in result {
    if order.action == :cancel {
      order.job.quality == :rough and result.has(Order {
        action: :show,
        job: Job { ticket, strip: order.job.strip, quality: :sharp },
      })
    }
  }

  claim every order in result {
    (old @held).has(Picture { job: order.job, is_ready: false })
      and (order.action == :show) == (order.job.ticket == ticket)
  }

  claim every order in result {
    if order.action == :show and order.job.quality == :rough {
      not is_sharp(order.job.strip, old @held)
    }
  }

  claim every picture in old @held {
    if picture.is_ready {
      @held.has(picture) != any order in result {
        order.action == :show and order.job.strip == picture.job.strip
      }
    } else if picture.job.ticket == ticket {
      not @held.has(picture) and result.has(Order { action: :show, job: picture.job })
    } else {
      @held.has(picture) != result.has(removal(picture))
    }
  }

  claim every order in result {
    if order.action == :show { @held.has(Picture { job: order.job, is_ready: true }) }
  }

  claim every picture in @held {
    (old @held).has(picture)
      or (picture.is_ready and result.has(Order { action: :show, job: picture.job }))
  }

  job = @end(ticket) else return []

  var orders = List<Order>()
  if job.quality == :sharp {
    orders = @held.filter(other => other.job.strip == job.strip and not other.is_ready).map(removal)
    @held.retain(other => other.job.strip != job.strip)
  }

  @held.push(Picture { job, is_ready: true })
  orders + [Order { action: :show, job }]
}

pub fn removal(picture: Picture) -> Order {
  Order { action: if picture.is_ready { :release } else { :cancel }, job: picture.job }
}

// Lets go of what's in the way, and gives the budget and the free decoders to the strips that were
// last on screen, then to the coming strips and the landings, and then to those due soonest.
pub fn Pictures.follow(
  edit self,
  forecast: Forecast,
  landings: LandingStrips,
  last_seen: Span,
  files: Files,
  budget: u64,
  decoders: u32,
  edit tickets: Tickets,
) -> Changes {
  proved require @are_issued(tickets)
  claim are_new(result.starts, old tickets, tickets)
  claim total_cost(@held, forecast.page, forecast.view) <= budget
  claim @leaves_room(forecast.visible, decoders)
  claim are_removed(result.stops, old @held, @held, forecast.visible)
  claim every order in result.starts {
    order.action is :decode | :sharpen
      and @held.has(Picture { job: order.job, is_ready: false })
      and not forecast.visible.has(order.job.strip)
      and (old self).next_to_decode(order.job.strip, forecast.page, files) == order.job.quality
  }

  claim every picture in @held {
    (old @held).has(picture) or (not picture.is_ready and orders_decode(picture.job, result.starts))
  }

  claim every order in result.stops {
    @is_too_large(order.job.strip, order.job.quality, forecast, budget)
      or (order.action == :cancel and @decode_count() >= decoders)
  }

  claim not result.stops.is_empty() or @is_busy(forecast, files, budget, decoders)
  claim if forecast.view.height == 0 {
    every order in result.stops {
      is_crowded_out(order, @held, forecast, last_seen, budget, decoders)
    }
  }

  var allotment = @allot(forecast, landings, files, budget, decoders)
  @allot_landings(edit allotment, forecast, landings, files, decoders)
  stops = @trim(forecast, landings, last_seen, allotment.bytes_left, decoders)
  Changes { stops, starts: @decode_ahead(allotment.decodes, forecast, edit tickets) }
}

// Whether a picture that goes, if its strip was last on screen, has no room or no decoder even
// beside just the pictures from the top of that screen down to its own strip.
pub spec fn is_crowded_out(
  order: Order,
  kept: [Picture],
  forecast: Forecast,
  last_seen: Span,
  budget: Int,
  decoders: u32,
) -> Bool {
  Job { strip, quality, .. } = order.job
  above = kept.filter(picture => last_seen.first <= picture.job.strip <= strip)
  not last_seen.has(strip)
    or total_cost(above, forecast.page, forecast.view)
        + cost(strip, quality, forecast.page, forecast.view)
      > budget
    or (order.action == :cancel and above.count(picture => not picture.is_ready) >= decoders)
}

// Whether every decode that's wanted off screen is waiting for a decoder or for room.
pub spec fn Pictures.is_busy(
  self,
  forecast: Forecast,
  files: Files,
  budget: u64,
  decoders: u32,
) -> Bool {
  @decode_count() >= decoders or every strip: Size {
    if forecast.is_coming(strip)
        and not forecast.is_passed(strip)
        and @next_to_decode(strip, forecast.page, files) is some(quality) {
      @is_too_large(strip, quality, forecast, budget)
    }
  }
}

// Whether the image's picture wouldn't fit beside those that are held.
pub spec fn Pictures.is_too_large(
  self,
  strip: Size,
  quality: Quality,
  forecast: Forecast,
  budget: Int,
) -> Bool {
  total_cost(@held, forecast.page, forecast.view)
      + cost(strip, quality, forecast.page, forecast.view)
    > budget
}

// Whether a strip that has a better file than picture gets its decode, unless it's been passed or
// is too large.
spec fn Pictures.is_allotted(
  self,
  strip: Size,
  decodes: [Wish],
  bytes_left: Int,
  forecast: Forecast,
  files: Files,
) -> Bool {
  quality = @next_to_decode(strip, forecast.page, files) else return true
  forecast.is_passed(strip)
    or decodes.has(Wish { strip, quality })
    or @is_too_large(strip, quality, forecast, bytes_left)
}

// Whether the orders let go of just the pictures that have gone, and none of those is on screen.
pub spec fn are_removed(
  orders: [Order],
  before: [Picture],
  after: [Picture],
  visible: Span,
) -> Bool {
  are_distinct(orders)
    and (every order in orders {
      picture = Picture { job: order.job, is_ready: order.action == :release }
      order.action is :release | :cancel
        and not visible.has(order.job.strip)
        and before.has(picture)
        and not after.has(picture)
    })
    and every picture in before { after.has(picture) or orders.has(removal(picture)) }
}

// Decodes to start ahead of the reader, and the part of the budget that's left for what's held.
data Allotment { decodes: List<Wish>, bytes_left: u64 }

// Whether each decode is for a different offscreen strip, which it would make better.
spec fn Pictures.lacks_all(self, decodes: [Wish], visible: Span) -> Bool {
  decodes.all_distinct(wish => wish.strip) and every wish in decodes {
    not visible.has(wish.strip) and not @covers(wish.strip, wish.quality)
  }
}

// A picture that's held counts as needed this much sooner than one that isn't. Otherwise two strips
// at the edge of the budget would push each other out with every change of pace.
const held_advantage = 2.0

// Chooses the strips that are due soonest, and that fit beside the pictures that matter more.
fn Pictures.allot(
  self,
  forecast: Forecast,
  landings: LandingStrips,
  files: Files,
  budget: u64,
  decoders: u32,
) -> Allotment {
  claim wished_cost(result.decodes, forecast.page, forecast.view) + result.bytes_left == budget
  claim result.decodes.is_empty() or result.decodes.size + @decode_count() <= decoders
  claim @lacks_all(result.decodes, forecast.visible)
  claim if forecast.view.height == 0 { result.decodes.is_empty() }
  claim every wish in result.decodes {
    @next_to_decode(wish.strip, forecast.page, files) == wish.quality
  }

  claim result.decodes.size + @decode_count() >= decoders or every strip: Size {
    if forecast.is_coming(strip) {
      @is_allotted(strip, result.decodes, result.bytes_left, forecast, files)
    }
  }

  var decodes = List<Wish>(), bytes_left = budget
  busy = @decode_count()

  // The room only shrinks from one guess to the next, so a size that didn't fit needn't be tried
  // again.
  var too_large = Int.max_value()
  guesses = forecast.guesses()
  for at, guess in guesses {
    invariant too_large == Int.max_value()
      or total_cost(@held, forecast.page, forecast.view) + too_large > bytes_left
    invariant every earlier in guesses[..at] {
      @is_allotted(earlier.strip, decodes, bytes_left, forecast, files)
    }

    invariant every wish in decodes {
      every later in guesses[at..] { wish.strip != later.strip }
    }

    invariant wished_cost(decodes, forecast.page, forecast.view) + bytes_left == budget

    if decodes.size >= Int(decoders) - busy { break }

    // If it was released, that was for a strip ahead, and the next one would push it out again.
    if forecast.is_passed(guess.strip) { continue }
    quality = @next_to_decode(guess.strip, forecast.page, files) else continue

    bytes = forecast.page.image_size(guess.strip, quality).decoded_bytes
    if bytes >= too_large { continue }

    spoken_for = @bytes_due_within(guess.due * held_advantage, forecast, landings)
    if bytes <= bytes_left and spoken_for <= bytes_left - bytes {
      decodes.push(Wish { strip: guess.strip, quality })
      bytes_left -= bytes
    } else {
      too_large = bytes
    }
  }

  Allotment { decodes, bytes_left }
}

// Adds each landing's strip that fits beside the pictures that come before it, and its own.
fn Pictures.allot_landings(
  self,
  edit allotment: Allotment,
  forecast: Forecast,
  landings: LandingStrips,
  files: Files,
  decoders: u32,
) {
  busy = @decode_count()
  var too_large = Int.max_value()  // As in `allot`, the room only shrinks.
  for strip in landings.strips {
    if allotment.decodes.size >= Int(decoders) - busy { break }
    quality = @next_to_decode(strip, forecast.page, files) else continue

    bytes = forecast.page.image_size(strip, quality).decoded_bytes
    if bytes >= too_large { continue }

    spoken_for = @bytes_up_to(turn(strip, forecast, landings), forecast, landings)
    if bytes <= allotment.bytes_left and spoken_for <= allotment.bytes_left - bytes {
      allotment.decodes.push(Wish { strip, quality })
      allotment.bytes_left -= bytes
    } else {
      too_large = bytes
    }
  }
}

// When a strip gets the budget. The coming strips tie at 0, the landings' follow one by one, and
// the rest tie for last. With no landings to put between them, all tie at 0.
fn turn(strip: Size, forecast: Forecast, landings: LandingStrips) -> Size {
  if landings.strips.is_empty() or forecast.is_within_horizon(strip) { return 0 }
  1 + (landings.place(strip) else landings.strips.size)
}

// The memory that's taken by the offscreen pictures whose turn is no later than this.
fn Pictures.bytes_up_to(
  self,
  last_turn: Size,
  forecast: Forecast,
  landings: LandingStrips,
) -> i128 {
  var total: i128 = 0
  for picture in @held {
    if turn(picture.job.strip, forecast, landings) <= last_turn {
      total += charge(picture.job, forecast)
    }
  }

  total
}

// The memory that's taken by the offscreen pictures that are due this soon, and go before landings.
fn Pictures.bytes_due_within(
  self,
  seconds: F64,
  forecast: Forecast,
  landings: LandingStrips,
) -> i128 {
  claim 0 <= result <= total_cost(@held, forecast.page, forecast.view)

  var total: i128 = 0
  for at, picture in @held {
    invariant 0 <= total <= total_cost(@held[..at], forecast.page, forecast.view)

    strip = picture.job.strip
    if forecast.due(strip) <= seconds and turn(strip, forecast, landings) == 0 {
      total += charge(picture.job, forecast)
    }
  }

  total
}

// The strips that were last on screen come first, from the top down, and a picture that was drawn
// comes before its strip's decodes. All the other pictures tie.
fn rank(picture: Picture, last_seen: Span) -> Int {
  if not last_seen.has(picture.job.strip) { return Int.max_value() }
  2 * picture.job.strip + Int(not picture.is_ready)
}

// Lets go of offscreen pictures until they fit in `budget`, keeping those that were on screen if
// the window is hidden, or else those whose turn is first, and then those that are due soonest.
// Also cancels the guesses that hold a decoder which a strip on screen needs.
fn Pictures.trim(
  edit self,
  forecast: Forecast,
  landings: LandingStrips,
  last_seen: Span,
  budget: u64,
  decoders: u32,
) -> List<Order> {
  claim total_cost(@held, forecast.page, forecast.view) <= budget
  claim @leaves_room(forecast.visible, decoders) and @decode_count() <= (old self).decode_count()
  claim are_removed(result, old @held, @held, forecast.visible)
  claim every picture in @held { (old @held).has(picture) }
  claim if result.is_empty() { is_permutation(@held, old @held) }
  claim every order in result {
    @is_too_large(order.job.strip, order.job.quality, forecast, budget)
      or (order.action == :cancel and @decode_count() >= decoders)
  }

  claim if forecast.view.height == 0 {
    every order in result {
      is_crowded_out(order, @held, forecast, last_seen, budget, decoders)
    }
  }

  var kept = @held.filter(picture => forecast.visible.has(picture.job.strip))
  var offscreen = @held.filter(picture => not forecast.visible.has(picture.job.strip))
  prove offscreen.all_distinct(picture => picture.job.ticket)
  spec unsorted = offscreen
  offscreen.sort_by(picture => forecast.due(picture.job.strip))
  if forecast.view.height == 0 {
    offscreen.sort_by(picture => rank(picture, last_seen))
  } else if not landings.strips.is_empty() {
    offscreen.sort_by(picture => turn(picture.job.strip, forecast, landings))
  }

  proof permutation_distinct(unsorted, offscreen, picture => picture.job.ticket)
  spec onscreen = kept
  prove onscreen.count(other => not other.is_ready) + offscreen.count(other => not other.is_ready)
    == @held.count(other => not other.is_ready)

  var dropped = List<Picture>(), room = budget, busy = kept.count(picture => not picture.is_ready)
  for at, picture in offscreen {
    invariant total_cost(kept, forecast.page, forecast.view) + room == budget
    invariant if dropped.is_empty() { kept == onscreen + offscreen[..at] }
    invariant every other in dropped {
      cost(other.job.strip, other.job.quality, forecast.page, forecast.view) > room
        or (not other.is_ready and busy >= decoders)
    }

    invariant busy == kept.count(other => not other.is_ready)
    invariant busy
      <= onscreen.count(other => not other.is_ready)
        + offscreen[..at].count(other => not other.is_ready)
    invariant busy <= decoders
      or every other in kept { other.is_ready or forecast.visible.has(other.job.strip) }
    invariant every other in kept { @held.has(other) }
    invariant kept.all_distinct(other => other.job.ticket)
    invariant dropped.all_distinct(other => other.job.ticket)
    invariant every other in dropped {
      every later in offscreen[at..] { other.job.ticket != later.job.ticket }
    }

    invariant every other in kept {
      every later in offscreen[at..] { other.job.ticket != later.job.ticket }
    }

    invariant every other in onscreen { kept.has(other) }
    invariant every other in dropped { not forecast.visible.has(other.job.strip) }
    invariant every other in dropped {
      @held.has(other) and not kept.has(other) and not offscreen[at..].has(other)
    }

    invariant every other in offscreen[..at] { kept.has(other) or dropped.has(other) }
    invariant if forecast.view.height == 0 {
      every other in kept {
        every later in offscreen[at..] { rank(other, last_seen) <= rank(later, last_seen) }
      }
    }

    invariant if forecast.view.height == 0 {
      every other in dropped {
        is_crowded_out(removal(other), kept, forecast, last_seen, budget, decoders)
      }
    }

    bytes = charge(picture.job, forecast)
    if bytes <= room and (picture.is_ready or busy < decoders) {
      kept.push(picture)
      room -= bytes
      if not picture.is_ready { busy += 1 }
    } else {
      dropped.push(picture)
    }
  }

  prove every other in @held { kept.has(other) or dropped.has(other) }
  @held = kept
  dropped.map(removal)
}

// Starts the decodes of an allotment, once `trim` has made room for them.
fn Pictures.decode_ahead(
  edit self,
  decodes: [Wish],
  forecast: Forecast,
  edit tickets: Tickets,
) -> List<Order> {
  proved require @lacks_all(decodes, forecast.visible) and @are_issued(tickets)
  claim are_begun(result, old @held, @held) and are_new(result, old tickets, tickets)
  claim result.size == decodes.size and every at, order in result {
    order.job.strip == decodes[at].strip and order.job.quality == decodes[at].quality
  }

  claim every order in result { not forecast.visible.has(order.job.strip) }
  claim @decode_count() == (old self).decode_count() + decodes.size
  claim total_cost(@held, forecast.page, forecast.view)
    == total_cost(old @held, forecast.page, forecast.view)
      + wished_cost(decodes, forecast.page, forecast.view)

  var orders = List<Order>()
  for at, wish in decodes {
    invariant every later in decodes[at..] { not @covers(later.strip, later.quality) }

    orders.push(@start(tickets.issue(wish.strip, wish.quality)))
  }

  orders
}
