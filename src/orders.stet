// What the library tells the program to do.

must only panic explicitly

import ./page { Quality }

// One download or one decode. No two have the same ticket, so a report about a job that was
// canceled can't be mistaken for one about a later try.
pub data Job { ticket: Int, strip: Size, quality: Quality }

pub type Action =
  // Download the image and keep its file. Then report the ticket as finished or failed.
  | fetch
  // Decode the file into a new picture, for a strip that has none. Then report the ticket as
  // finished or failed, and don't draw the picture until it's shown.
  | decode
  // The same, for a strip that has a rough picture, or one from before a correction. Keep drawing
  // that one meanwhile.
  | sharpen
  // Draw the strip with this job's picture from now on, and free the one that it replaces, if any.
  | show
  // Free the strip's picture. Keep its files.
  | release
  // Stop the job, and throw away what it has made so far.
  | cancel

pub data Order { action: Action, job: Job }

// Orders that cancel or release, and orders that start jobs with what those have freed.
pub data Changes { stops: List<Order>, starts: List<Order> }

// Prefetchers share nothing, so each has a serial number, which is the high digits of its tickets.
// These two limits divide up a ticket's 63 bits.
pub type Serial = Int where 0 <= it < 900_000_000
const tickets_each = 10_000_000_000

// The serial number of the only prefetcher that may give out this ticket.
pub spec fn issuer(ticket: Int) -> Int { ticket.floor_div(tickets_each) }

pub type Tickets { pub readonly serial: Serial, pub readonly last: Int }
  claim issuer(@last) == @serial

pub fn Tickets.new(serial: Serial) -> Tickets { Tickets { serial, last: serial * tickets_each } }

pub fn Tickets.issue(edit self, strip: Size, quality: Quality) -> Job {
  if @last + 1 == (@serial + 1) * tickets_each { panic("a prefetcher has used all its tickets") }
  @last += 1
  Job { ticket: @last, strip, quality }
}

// Whether no two of the orders are about the same job.
pub spec fn are_distinct(orders: [Order]) -> Bool { orders.all_distinct(order => order.job.ticket) }

// Whether each order has a ticket of its own, which was issued after `before` and by `after`.
pub spec fn are_new(orders: [Order], before: Tickets, after: Tickets) -> Bool {
  are_distinct(orders)
    and before.last <= after.last
    and every order in orders { before.last < order.job.ticket <= after.last }
}

pub spec fn orders_decode(job: Job, orders: [Order]) -> Bool {
  orders.has(Order { action: :decode, job }) or orders.has(Order { action: :sharpen, job })
}
