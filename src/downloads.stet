// Starts and cancels downloads.

must only panic explicitly

import ./files { Files }
import ./orders { Job, Order, Tickets }
import ./page { Page, Quality, Span }

pub type Downloads { pub readonly running: List<Job> = [] }

pub fn Downloads.new() -> Downloads { Downloads {} }

pub fn Downloads.is_fetching(self, strip: Size, quality: Quality) -> Bool {
  @running.any(job => job.strip == strip and job.quality == quality)
}

// Ends the download that has this ticket, if it's still running.
pub fn Downloads.end(edit self, ticket: Int) -> Job? {
  @running.remove(try @running.find_where(job => job.ticket == ticket))
}

// Starts what each strip on screen needs next, however many downloads are running.
pub fn Downloads.fetch_visible(
  edit self,
  page: Page,
  visible: Span,
  next: pure fn(Size) -> Quality?,
  edit tickets: Tickets,
) -> List<Order> {
  var orders = List<Order>()
  for strip in visible.first..visible.end {
    quality = next(strip) else continue
    if page.is_open(strip) and not @is_fetching(strip, quality) {
      orders.push(@start(tickets.issue(strip, quality)))
    }
  }

  // Filling a blank strip matters more than sharpening another.
  orders.filter(order => order.job.quality == :rough)
    + orders.filter(order => order.job.quality == :sharp)
}

fn Downloads.start(edit self, job: Job) -> Order {
  @running.push(job)
  Order { action: :fetch, job }
}

// Cancels the downloads that are locked, off screen or no longer any use.
pub fn Downloads.prune(edit self, page: Page, visible: Span, files: Files) -> List<Order> {
  var kept = List<Job>(), orders = List<Order>()
  for job in @running {
    is_useful = page.is_open(job.strip) and files.would_improve(job.strip, job.quality)
    if is_useful and visible.has(job.strip) {
      kept.push(job)
    } else {
      orders.push(Order { action: :cancel, job })
    }
  }

  @running = kept
  orders
}
