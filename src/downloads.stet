// Starts and cancels downloads.

must only panic explicitly

import ./files { Files }
import ./forecast { Forecast }
import ./orders { Job, Order, Tickets }
import ./page { Page, Quality, Span }
import ./wishes { Wish }

pub type Downloads { pub readonly running: List<Job> = [] }

pub fn Downloads.new() -> Downloads { Downloads {} }

// Whether each order fetches an open strip, and `after` is `before` with those downloads added.
pub spec fn are_started(orders: [Order], before: [Job], after: [Job], page: Page) -> Bool {
  after == before + orders.map(order => order.job)
    and every order in orders { order.action == :fetch and page.is_open(order.job.strip) }
}

pub fn Downloads.is_fetching(self, strip: Size, quality: Quality) -> Bool {
  @running.any(job => job.strip == strip and job.quality == quality)
}

// Ends the download that has this ticket, if it's still running.
pub fn Downloads.end(edit self, ticket: Int) -> Job? {
  @running.remove(try @running.find_where(job => job.ticket == ticket))
}

// Starts what each strip on screen needs next, however many downloads are running.
pub fn Downloads.fetch_visible(
  edit self,
  forecast: Forecast,
  files: Files,
  now: Duration,
  edit tickets: Tickets,
) -> List<Order> {
  claim are_started(result, old @running, @running, forecast.page)
  claim every order in result {
    forecast.visible.has(order.job.strip) and is_useful(order.job, forecast.page, files)
  }

  claim every strip in forecast.visible.first..forecast.visible.end {
    @has_next(strip, forecast, files, now)
  }

  var orders = List<Order>()
  for strip in forecast.visible.first..forecast.visible.end {
    quality = files.next_to_fetch(strip, forecast.motion.goal(), now) else continue
    if forecast.page.is_open(strip) and not @is_fetching(strip, quality) {
      orders.push(@start(tickets.issue(strip, quality)))
    }
  }

  orders
}

// Whether the image that the strip needs next, if it's open and needs one, is being downloaded.
pub spec fn Downloads.has_next(
  self,
  strip: Size,
  forecast: Forecast,
  files: Files,
  now: Duration,
) -> Bool {
  quality = files.next_to_fetch(strip, forecast.motion.goal(), now) else return true
  not forecast.page.is_open(strip) or @is_fetching(strip, quality)
}

fn Downloads.start(edit self, job: Job) -> Order {
  @running.push(job)
  Order { action: :fetch, job }
}

// Cancels the downloads that are locked or no longer any use, and the guesses that are in the way
// of a strip on screen.
pub fn Downloads.prune(
  edit self,
  forecast: Forecast,
  files: Files,
  connections: u32,
) -> List<Order> {
  claim every order in result { order.action == :cancel }
  claim every job in @running { forecast.page.is_open(job.strip) }
  claim every job in old @running {
    @running.has(job) or result.has(Order { action: :cancel, job })
  }

  claim every job in old @running {
    if forecast.visible.has(job.strip) and is_useful(job, forecast.page, files) {
      @running.has(job)
    }
  }

  claim @leaves_room(forecast.visible, connections)

  useful = @running.filter(job => is_useful(job, forecast.page, files))
  var kept = useful.filter(job => forecast.visible.has(job.strip))
  guesses = useful.filter(job => not forecast.visible.has(job.strip))

  for job in guesses.sorted_by(job => (job.quality == :sharp, forecast.due(job.strip))) {
    invariant every other in kept { forecast.page.is_open(other.strip) }

    if kept.size < connections
        and wishes.is_worth_finishing(job.strip, job.quality, forecast, files) {
      kept.push(job)
    }
  }

  dropped = @running.filter(job => not kept.has(job))
  @running = kept
  dropped.map(job => Order { action: :cancel, job })
}

pub fn is_useful(job: Job, page: Page, files: Files) -> Bool {
  page.is_open(job.strip) and files.would_improve(job.strip, job.quality)
}

// Whether no guess holds a connection that a strip on screen needs.
pub spec fn Downloads.leaves_room(self, visible: Span, connections: u32) -> Bool {
  @running.size <= connections or every job in @running { visible.has(job.strip) }
}

// Starts the first wishes that there are free connections for.
pub fn Downloads.fetch_ahead(
  edit self,
  forecast: Forecast,
  wishes: [Wish],
  connections: u32,
  edit tickets: Tickets,
) -> List<Order> {
  proved require every wish in wishes { not forecast.visible.has(wish.strip) }
  claim are_started(result, old @running, @running, forecast.page)
  claim every order in result { not forecast.visible.has(order.job.strip) }
  claim result.is_empty() or @running.size <= connections

  // A sharp image is large, so as a guess it would take bandwidth from a strip on screen. It would
  // also hold the last connection for long, which a strip that's about to be blank may need.
  is_screen_waiting = @running.any(job => forecast.visible.has(job.strip))
  sharp_limit = if is_screen_waiting {
    0
  } else if connections > 1 {
    connections - 1
  } else {
    connections
  }

  var orders = List<Order>()
  for Wish { strip, quality } in wishes {
    limit = if quality == :sharp { sharp_limit } else { connections }
    if @running.size < limit and forecast.page.is_open(strip) and not @is_fetching(strip, quality) {
      orders.push(@start(tickets.issue(strip, quality)))
    }
  }

  orders
}

// Downloads that were canceled, and those that took their connections.
pub data Handover { cancels: List<Order>, fetches: List<Order> }

// Gives each rough image ahead that `fetch_ahead` had no connection for the one that's held by a
// sharp image behind, farthest first.
pub fn Downloads.give_way(
  edit self,
  forecast: Forecast,
  wishes: [Wish],
  edit tickets: Tickets,
) -> Handover {
  var cancels = List<Order>(), fetches = List<Order>()
  for Wish { strip, quality } in wishes {
    if quality == :sharp or not forecast.is_ahead(strip) or @is_fetching(strip, quality) {
      continue
    }

    behind = @running.filter(job => is_sharp_behind(job, forecast))
    farthest = behind.max_by(job => forecast.due(job.strip)) else break
    @running.retain(job => job != farthest)
    cancels.push(Order { action: :cancel, job: farthest })
    fetches.push(@start(tickets.issue(strip, quality)))
  }

  Handover { cancels, fetches }
}

fn is_sharp_behind(job: Job, forecast: Forecast) -> Bool {
  job.quality == :sharp and forecast.is_behind(job.strip)
}
