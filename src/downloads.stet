// Starts and cancels downloads.

must only panic explicitly

import ./files { Files }
import ./forecast { Forecast }
import ./orders { Job, Order, Tickets }
import ./page { Quality }
import ./wishes { Wish }

pub type Downloads { pub readonly running: List<Job> = [] }

pub fn Downloads.new() -> Downloads { Downloads {} }

pub fn Downloads.is_fetching(self, strip: Size, quality: Quality) -> Bool {
  @running.any(job => job.strip == strip and job.quality == quality)
}

// Ends the download that has this ticket, if it's still running.
pub fn Downloads.end(edit self, ticket: Int) -> Job? {
  @running.remove(try @running.find_where(job => job.ticket == ticket))
}

// Starts what each strip on screen needs next, however many downloads are running.
pub fn Downloads.fetch_visible(
  edit self,
  forecast: Forecast,
  files: Files,
  now: Duration,
  edit tickets: Tickets,
) -> List<Order> {
  var orders = List<Order>()
  for strip in forecast.visible.first..forecast.visible.end {
    quality = files.next_to_fetch(strip, forecast.motion.goal(), now) else continue
    if forecast.page.is_open(strip) and not @is_fetching(strip, quality) {
      orders.push(@start(tickets.issue(strip, quality)))
    }
  }

  // Filling a blank strip matters more than sharpening another.
  orders.filter(order => order.job.quality == :rough)
    + orders.filter(order => order.job.quality == :sharp)
}

fn Downloads.start(edit self, job: Job) -> Order {
  @running.push(job)
  Order { action: :fetch, job }
}

// Cancels the downloads that are locked or no longer any use, and the guesses that are in the way
// of a strip on screen.
pub fn Downloads.prune(
  edit self,
  forecast: Forecast,
  files: Files,
  connections: u32,
) -> List<Order> {
  var kept = List<Job>(), guesses = List<Job>(), dropped = List<Job>()
  for job in @running {
    if not forecast.page.is_open(job.strip) or not files.would_improve(job.strip, job.quality) {
      dropped.push(job)
    } else if forecast.visible.has(job.strip) {
      kept.push(job)
    } else {
      guesses.push(job)
    }
  }

  for job in guesses.sorted_by(job => (job.quality == :sharp, forecast.due(job.strip))) {
    is_suitable = job.quality == :rough or forecast.motion.goal() == :sharp
    if kept.size < connections and is_suitable and forecast.is_in_reach(job.strip) {
      kept.push(job)
    } else {
      dropped.push(job)
    }
  }

  @running = kept
  dropped.map(job => Order { action: :cancel, job })
}

// Starts the first wishes that there are free connections for.
pub fn Downloads.fetch_ahead(
  edit self,
  forecast: Forecast,
  wishes: [Wish],
  connections: u32,
  edit tickets: Tickets,
) -> List<Order> {
  // A sharp image is large, so as a guess it would take bandwidth from a strip on screen. It would
  // also hold the last connection for long, which a strip that's about to be blank may need.
  is_screen_waiting = @running.any(job => forecast.visible.has(job.strip))
  sharp_limit = if is_screen_waiting {
    0
  } else if connections > 1 {
    connections - 1
  } else {
    connections
  }

  var orders = List<Order>()
  for Wish { strip, quality } in wishes {
    limit = if quality == :sharp { sharp_limit } else { connections }
    if @running.size < limit and forecast.page.is_open(strip) and not @is_fetching(strip, quality) {
      orders.push(@start(tickets.issue(strip, quality)))
    }
  }

  orders
}
