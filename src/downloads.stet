// Starts and cancels downloads.

must only panic explicitly

import ./files { Files }
import ./forecast { Forecast }
import ./landings { LandingStrips }
import ./orders { Changes, Job, Order, Tickets, are_distinct, are_new }
import ./page { Page, Quality, Span }
import ./pictures { Pictures }
import ./wishes { Wish, is_urgent }

pub type Downloads { pub readonly running: List<Job> = [] }
  claim @running.all_distinct(job => job.ticket)

  // No image is downloaded twice over.
  claim every job in @running {
    every other in @running {
      if other.strip == job.strip and other.quality == job.quality { other == job }
    }
  }

pub fn Downloads.new() -> Downloads { Downloads {} }

pub spec fn Downloads.are_issued(self, tickets: Tickets) -> Bool {
  every job in @running { job.ticket <= tickets.last }
}

// Whether each order fetches an open strip, and `after` is `before` with those downloads added.
pub spec fn are_started(orders: [Order], before: [Job], after: [Job], page: Page) -> Bool {
  after == before + orders.map(order => order.job)
    and every order in orders { order.action == :fetch and page.is_open(order.job.strip) }
}

// Whether each order cancels a download that was running `before`, and isn't `after`.
pub spec fn are_stopped(orders: [Order], before: [Job], after: [Job]) -> Bool {
  are_distinct(orders) and every order in orders {
    order.action == :cancel and before.has(order.job) and not after.has(order.job)
  }
}

pub spec fn has_image(jobs: [Job], strip: Size, quality: Quality) -> Bool {
  any job in jobs { job.strip == strip and job.quality == quality }
}

pub fn Downloads.is_fetching(self, strip: Size, quality: Quality) -> Bool {
  @running.any(job => job.strip == strip and job.quality == quality)
}

// Ends the download that has this ticket, if it's still running.
pub fn Downloads.end(edit self, ticket: Int) -> Job? {
  claim every job: Job {
    @running.has(job) == ((old @running).has(job) and job.ticket != ticket)
  }

  claim every job in old @running {
    if job.ticket == ticket { result == job }
  }

  claim if result is some(job) { (old @running).has(job) and job.ticket == ticket }

  @running.remove(try @running.find_where(job => job.ticket == ticket))
}

// Cancels the strip's downloads, even if it's on screen.
pub fn Downloads.cancel(edit self, strip: Size) -> List<Order> {
  claim every job: Job {
    @running.has(job) == ((old @running).has(job) and job.strip != strip)
  }

  claim are_stopped(result, old @running, @running)
  claim every job in old @running {
    @running.has(job) or result.has(Order { action: :cancel, job })
  }

  dropped = @running.filter(job => job.strip == strip)
  @running.retain(job => job.strip != strip)
  dropped.map(job => Order { action: :cancel, job })
}

// Starts what each strip on screen needs next, however many downloads are running.
pub fn Downloads.fetch_visible(
  edit self,
  forecast: Forecast,
  files: Files,
  pictures: Pictures,
  now: Duration,
  edit tickets: Tickets,
) -> List<Order> {
  proved require @are_issued(tickets)
  claim are_new(result, old tickets, tickets)
  claim are_started(result, old @running, @running, forecast.page)
  claim every order in result {
    forecast.visible.has(order.job.strip) and is_useful(order.job, forecast.page, files)
  }

  claim every order in result {
    not has_image(old @running, order.job.strip, order.job.quality)
      and not files.is_waiting_out(order.job.strip, order.job.quality, now)
      and (order.job.quality == :sharp or not pictures.has_outdated_sharp(order.job.strip))
  }

  claim every strip in forecast.visible.first..forecast.visible.end {
    @has_next(strip, forecast, files, pictures, now)
  }

  var orders = List<Order>()
  for strip in forecast.visible.first..forecast.visible.end {
    has_outdated_sharp = pictures.has_outdated_sharp(strip)
    quality =
      files.next_to_fetch(strip, forecast.motion.goal(), now, has_outdated_sharp) else continue
    if forecast.page.is_open(strip) and not @is_fetching(strip, quality) {
      orders.push(@start(tickets.issue(strip, quality)))
    }
  }

  orders
}

// Whether the image that the strip needs next, if it's open and needs one, is being downloaded.
pub spec fn Downloads.has_next(
  self,
  strip: Size,
  forecast: Forecast,
  files: Files,
  pictures: Pictures,
  now: Duration,
) -> Bool {
  has_outdated_sharp = pictures.has_outdated_sharp(strip)
  quality =
    files.next_to_fetch(strip, forecast.motion.goal(), now, has_outdated_sharp) else return true
  not forecast.page.is_open(strip) or @is_fetching(strip, quality)
}

fn Downloads.start(edit self, job: Job) -> Order {
  proved require not has_image(@running, job.strip, job.quality)
  proved require every other in @running { other.ticket < job.ticket }

  @running.push(job)
  Order { action: :fetch, job }
}

// Stops what's in the way, and gives the connections that the screen leaves to the wishes.
pub fn Downloads.follow(
  edit self,
  wanted: [Wish],
  forecast: Forecast,
  landings: LandingStrips,
  files: Files,
  connections: u32,
  edit tickets: Tickets,
) -> Changes {
  proved require wishes.are_sound(wanted, forecast, landings, files)
  proved require wishes.are_urgent_first(wanted, landings) and landings.are_distant(forecast)
  proved require @are_issued(tickets)
  claim are_new(result.starts, old tickets, tickets)
  claim every job in @running {
    (old @running).has(job) or result.starts.has(Order { action: :fetch, job })
  }

  claim are_stopped(result.stops, old @running, @running)
  claim every order in result.starts {
    order.action == :fetch and not forecast.visible.has(order.job.strip) and @running.has(order.job)
  }

  claim are_wished(result.starts, wanted, old @running)

  claim every job in @running { forecast.page.is_open(job.strip) }
  claim every job in old @running {
    @running.has(job) or result.stops.has(Order { action: :cancel, job })
  }

  claim every job in old @running {
    if forecast.visible.has(job.strip) and is_useful(job, forecast.page, files) {
      @running.has(job)
    }
  }

  claim @leaves_room(forecast.visible, connections)
  claim @puts_coming_first(wanted, forecast, landings)
  claim @grants(wanted, forecast.visible, landings, connections)

  cancels = @prune(forecast, landings, files, connections)
  fetches = @fetch_ahead(forecast, landings, wanted, connections, edit tickets)
  swaps = @give_way(forecast, landings, wanted, edit tickets)
  Changes { stops: cancels + swaps.stops, starts: fetches + swaps.starts }
}

// Cancels the downloads that are locked or no longer any use, and the guesses that are in the way
// of a strip on screen.
fn Downloads.prune(
  edit self,
  forecast: Forecast,
  landings: LandingStrips,
  files: Files,
  connections: u32,
) -> List<Order> {
  claim are_stopped(result, old @running, @running)
  claim every job in @running { (old @running).has(job) and forecast.page.is_open(job.strip) }
  claim every job in old @running {
    @running.has(job) or result.has(Order { action: :cancel, job })
  }

  claim every job in old @running {
    if forecast.visible.has(job.strip) and is_useful(job, forecast.page, files) {
      @running.has(job)
    }
  }

  claim @leaves_room(forecast.visible, connections)

  // A guess that's worth finishing is only canceled for want of a connection, and the urgent ones
  // go last. So nothing that follows can start it again.
  claim every job in old @running {
    if is_useful(job, forecast.page, files)
        and wishes.is_worth_finishing(job.strip, job.quality, forecast, landings, files)
        and not @running.has(job) {
      @running.size >= connections
        and (not is_urgent(job.strip, job.quality, landings)
          or not has_minor_guess(@running, forecast.visible, landings))
    }
  }

  useful = @running.filter(job => is_useful(job, forecast.page, files))
  prove useful.all_distinct(job => job.ticket)
  var kept = useful.filter(job => forecast.visible.has(job.strip))
  guesses = useful.filter(job => not forecast.visible.has(job.strip))

  prove guesses.all_distinct(job => job.ticket)
  soonest = guesses.sorted_by(job => forecast.due(job.strip))
  prove soonest.all_distinct(job => job.ticket)
  ranked = soonest.sorted_by(job => rank(job, landings))

  prove ranked.all_distinct(job => job.ticket)
  prove every job in ranked { @running.has(job) and not forecast.visible.has(job.strip) }

  for at, job in ranked {
    invariant kept.all_distinct(other => other.ticket)
    invariant every other in kept {
      @running.has(other) and every later in ranked[at..] { other.ticket != later.ticket }
    }

    invariant if has_minor_guess(kept, forecast.visible, landings) {
      every other in ranked[at..] { not is_urgent(other.strip, other.quality, landings) }
    }

    invariant every other in ranked[..at] {
      if wishes.is_worth_finishing(other.strip, other.quality, forecast, landings, files)
          and not kept.has(other) {
        kept.size >= connections
          and (not is_urgent(other.strip, other.quality, landings)
            or not has_minor_guess(kept, forecast.visible, landings))
      }
    }

    invariant every other in kept { forecast.page.is_open(other.strip) }

    if kept.size < connections
        and wishes.is_worth_finishing(job.strip, job.quality, forecast, landings, files) {
      kept.push(job)
    }
  }

  dropped = @running.filter(job => not kept.has(job))
  prove dropped.all_distinct(job => job.ticket)
  @running = kept
  dropped.map(job => Order { action: :cancel, job })
}

// Guesses give way from the highest rank down. Sharp images go before rough ones, and within each
// quality the landings' go first, starting with the last.
fn rank(job: Job, landings: LandingStrips) -> (Bool, Int) {
  (job.quality == :sharp, landings.place(job.strip) else -1)
}

spec fn has_minor_guess(jobs: [Job], visible: Span, landings: LandingStrips) -> Bool {
  any job in jobs {
    not visible.has(job.strip) and not is_urgent(job.strip, job.quality, landings)
  }
}

fn is_sharp_guess(job: Job, visible: Span) -> Bool {
  job.quality == :sharp and not visible.has(job.strip)
}

pub fn is_useful(job: Job, page: Page, files: Files) -> Bool {
  page.is_open(job.strip) and files.would_improve(job.strip, job.quality)
}

// Whether no guess holds a connection that a strip on screen needs.
pub spec fn Downloads.leaves_room(self, visible: Span, connections: u32) -> Bool {
  @running.size <= connections or every job in @running { visible.has(job.strip) }
}

// Whether each wish is being downloaded, unless there's no connection that it may have.
pub spec fn Downloads.grants(
  self,
  wanted: [Wish],
  visible: Span,
  landings: LandingStrips,
  connections: u32,
) -> Bool {
  every wish in wanted {
    has_image(@running, wish.strip, wish.quality)
      or @running.size >= connections
      or (wish.quality == :sharp and @holds_back_sharp(visible, connections))
      or (wish.quality == :sharp and landings.has(wish.strip) and not @running.is_empty())
  }
}

spec fn Downloads.holds_back_sharp(self, visible: Span, connections: u32) -> Bool {
  (connections > 1 and @running.size >= connections - 1)
    or any job in @running { visible.has(job.strip) }
}

// Starts the first wishes that there are free connections for.
fn Downloads.fetch_ahead(
  edit self,
  forecast: Forecast,
  landings: LandingStrips,
  wanted: [Wish],
  connections: u32,
  edit tickets: Tickets,
) -> List<Order> {
  proved require every wish in wanted {
    not forecast.visible.has(wish.strip) and forecast.page.is_open(wish.strip)
  }

  proved require wishes.are_urgent_first(wanted, landings) and @are_issued(tickets)
  claim are_new(result, old tickets, tickets)
  claim are_started(result, old @running, @running, forecast.page)
  claim every order in result { not forecast.visible.has(order.job.strip) }
  claim result.is_empty() or @running.size <= connections
  claim are_wished(result, wanted, old @running)
  claim every order in result {
    is_urgent(order.job.strip, order.job.quality, landings) or @has_every_urgent(wanted, landings)
  }

  claim @grants(wanted, forecast.visible, landings, connections)

  // A sharp image is large, so as a guess it would take bandwidth from a strip on screen. It would
  // also hold the last connection for long, which a strip that's about to be blank may need.
  is_screen_waiting = @running.any(job => forecast.visible.has(job.strip))
  sharp_limit = if is_screen_waiting {
    0
  } else if connections > 1 {
    connections - 1
  } else {
    connections
  }

  var orders = List<Order>()
  for at, Wish { strip, quality } in wanted {
    invariant @grants(wanted[..at], forecast.visible, landings, connections)

    limit = if quality == :rough {
      connections
    } else if landings.has(strip) {
      min(sharp_limit, 1)  // The reader may never go there, so it only gets a line that's idle.
    } else {
      sharp_limit
    }

    if @running.size < limit and not @is_fetching(strip, quality) {
      orders.push(@start(tickets.issue(strip, quality)))
    }
  }

  orders
}

// Whether each order fetches an image that's wanted, and that wasn't being downloaded `before`.
pub spec fn are_wished(orders: [Order], wanted: [Wish], before: [Job]) -> Bool {
  every order in orders {
    order.action == :fetch
      and wanted.has(Wish { strip: order.job.strip, quality: order.job.quality })
      and not has_image(before, order.job.strip, order.job.quality)
  }
}

spec fn Downloads.has_every_urgent(self, wanted: [Wish], landings: LandingStrips) -> Bool {
  every wish in wanted {
    not is_urgent(wish.strip, wish.quality, landings) or has_image(@running, wish.strip, :rough)
  }
}

// Whether no coming strip's rough image is waiting for a download that matters less.
pub spec fn Downloads.puts_coming_first(
  self,
  wanted: [Wish],
  forecast: Forecast,
  landings: LandingStrips,
) -> Bool {
  every wish in wanted {
    if is_urgent(wish.strip, wish.quality, landings) {
      has_image(@running, wish.strip, :rough)
        or every job in @running { not yields_to(job, wish.strip, forecast, landings) }
    }
  }
}

// Gives each coming strip's rough image that `fetch_ahead` had no connection for the one that's
// held by the download that matters least. Of sharp guesses, that's one behind, and then the
// farthest.
fn Downloads.give_way(
  edit self,
  forecast: Forecast,
  landings: LandingStrips,
  wanted: [Wish],
  edit tickets: Tickets,
) -> Changes {
  proved require @are_issued(tickets)
  claim are_new(result.starts, old tickets, tickets)
  claim @puts_coming_first(wanted, forecast, landings)
  claim are_wished(result.starts, wanted, old @running)
  claim every order in result.starts {
    is_urgent(order.job.strip, order.job.quality, landings) and @running.has(order.job)
  }

  claim are_stopped(result.stops, old @running, @running)
  claim every job in old @running {
    @running.has(job)
      or ((landings.has(job.strip) or is_sharp_guess(job, forecast.visible))
        and result.stops.has(Order { action: :cancel, job }))
  }

  claim every job in @running {
    (old @running).has(job) or result.starts.has(Order { action: :fetch, job })
  }

  claim @running.size == (old @running).size
  claim if (old self).puts_coming_first(wanted, forecast, landings) {
    @running == old @running and result.starts.is_empty()
  }

  var cancels = List<Order>(), fetches = List<Order>()
  for at, Wish { strip, quality } in wanted {
    invariant @puts_coming_first(wanted[..at], forecast, landings)
    invariant every order in fetches {
      is_urgent(order.job.strip, order.job.quality, landings) and @running.has(order.job)
    }

    invariant every job in old @running {
      @running.has(job) or not is_urgent(job.strip, job.quality, landings)
    }

    invariant are_wished(fetches, wanted, old @running)

    if not is_urgent(strip, quality, landings) or @is_fetching(strip, quality) { continue }

    yielding = @running.filter(job => yields_to(job, strip, forecast, landings))
    last = yielding.max_by(job => {
      (rank(job, landings), forecast.is_behind(job.strip), forecast.due(job.strip))
    }) else continue

    proof one_is_removed(@running, last)
    @running.retain(job => job != last)
    cancels.push(Order { action: :cancel, job: last })
    fetches.push(@start(tickets.issue(strip, quality)))
  }

  Changes { stops: cancels, starts: fetches }
}

// Whether the download matters less than the rough image of this coming strip. A nearer sharp guess
// doesn't, since it may be all that its own strip is getting.
fn yields_to(job: Job, strip: Size, forecast: Forecast, landings: LandingStrips) -> Bool {
  if landings.has(job.strip) { return true }

  is_beyond = if forecast.motion.is_upward { job.strip < strip } else { job.strip > strip }
  forecast.is_ahead(strip)
    and is_sharp_guess(job, forecast.visible)
    and (is_beyond or forecast.is_behind(job.strip))
}

proof fn one_is_removed(jobs: [Job], job: Job) {
  require jobs.all_distinct(other => other.ticket)
  claim jobs.filter(other => other != job).size == jobs.size - Int(jobs.has(job))

  if jobs.size > 0 { one_is_removed(jobs[..jobs.size - 1], job) }
}
