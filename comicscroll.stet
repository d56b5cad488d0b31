// Decides which strips of a long vertical comic to fetch, decode, sharpen or release. The program
// that calls it keeps the network, the decoder and the screen.

part account, proofs/corollaries, proofs/plan, proofs/report, rules

must only panic explicitly

import ./src/costs
import ./src/downloads { Downloads }
import ./src/eviction
import ./src/files { Files }
import ./src/forecast { Forecast, near_is_coming }
import ./src/landings { Landing, LandingStrips }
import ./src/link { Link }
import ./src/memory
import ./src/motion { Mode, Motion }
import ./src/orders {
  Changes, Job, Order, Serial, Tickets, are_distinct, are_new, issuer, orders_decode,
}
import ./src/page { Episode, Page, Problem, Quality, Span, StripSize, Viewport }
import ./src/pictures { Picture, Pictures }
import ./src/turns { turn }
import ./src/wishes { Wish }

pub data Limits {
  // The most memory that the pictures of strips that are off screen may take.
  offscreen_bytes: u64,
  // How many downloads may run at once. Strips on screen go over this if they have to, and guesses
  // get what's left, so with 0 nothing is fetched ahead.
  connections: u32,
  // The same for decodes.
  decoders: u32,
}

// New sizes for the strips from `first_strip` on. They move the strips below them, so `view` says
// where the screen is on the changed page.
pub data Resize { first_strip: Int, sizes: List<StripSize>, view: Viewport }

pub type Event =
  // An episode was added at the bottom of the page. Episodes and strips are numbered from 0, in the
  // order that they're added.
  | added(Episode)
  // The page scrolled, or the window changed its height.
  | scrolled(Viewport)
  | resized(Resize)
  // The episode with this number was locked.
  | locked(Int)
  // The episode with this number was unlocked.
  | unlocked(Int)
  // The job with this ticket succeeded.
  | finished(Int)
  // The job with this ticket failed.
  | failed(Int)
  // Nothing happened but time. Send this about ten times a second while there's no other news.
  | tick
  // The places that the reader may jump to, likeliest first and at most 8. This replaces the last
  // list, and nothing else changes it.
  | landings(List<Landing>)
  // The strip with this number has new images. Delete its files before carrying out the orders.
  | corrected(Int)

pub type Prefetcher {
  limits: Limits,
  now: Duration = 0s,
  page: Page = Page.new(),
  view: Viewport = Viewport { top: 0, height: 0 },
  // The strips that are on screen, or that were just before the window was hidden.
  last_seen: Span = Span { first: 0, end: 0 },
  landings: List<Landing> = [],
  motion: Motion = Motion.new(),
  link: Link = Link.new(),
  files: Files = Files.new(),
  downloads: Downloads = Downloads.new(),
  pictures: Pictures = Pictures.new(),
  tickets: Tickets,
}
  // A ticket names one job, so neither a report nor an order can be taken for another job's.
  claim @downloads.are_issued(@tickets) and @pictures.are_issued(@tickets)
  claim every job in @downloads.running {
    every picture in @pictures.held { job.ticket != picture.job.ticket }
  }

  // Nor is a ticket of another prefetcher ever taken for one of this one's jobs.
  claim every job in @downloads.running { issuer(job.ticket) == @tickets.serial }
  claim every picture in @pictures.held { issuer(picture.job.ticket) == @tickets.serial }

// Makes a prefetcher with an empty page. It orders nothing until it's told what's on screen. Give
// each one in a run of the program a different `serial`, so that they have different tickets.
export fn Prefetcher.new(limits: Limits, serial: Serial = 0) -> Prefetcher {
  claim result.limits == limits and result.tickets.serial == serial and result.is_fresh()

  Prefetcher { limits, tickets: Tickets.new(serial) }
}

// Takes in what happened, and returns the orders to carry out, first to last, before the next
// report. `now` is the time on a steady clock, which starts at 0 or later. An event that's refused
// changes nothing.
export fn Prefetcher.report(edit self, event: Event, now: Duration) -> List<Order> fails Problem {
  // The orders that a correction doesn't excuse.
  spec current = apart_from_outdated(result, event, old @pictures)

  // The numbers are those of the rules in NOTES.md, and rules.stet has them in the same order.
  // 1. What I'm looking at comes first.
  claim if succeeds { @puts_screen_first(result) and @advances_screen() }
  claim if succeeds {
    @keeps_screen_downloading(event, old @downloads.running)
      and @keeps_screen_decoding(old @pictures.held, current)
  }

  // 2. What I'm looking at stays.
  claim if succeeds { @releases_only_offscreen(result) }

  // 3. It doesn't eat my memory.
  claim if succeeds { @is_within_budget() }

  // 4. A picture never gets worse.
  claim if succeeds { (old self).shows_nothing_rougher(result) }

  // 5. Nothing locked is fetched.
  claim if succeeds { @fetches_only_open(result) }

  // 6. What I'm coming to goes before what I've left.
  claim if succeeds { @puts_ahead_first(@forecast(), @wishes()) }

  // 7. No download is started over.
  claim if succeeds { restarts_no_download(event, old @downloads.running, result) }

  // 8. An old failure doesn't make me wait.
  claim if succeeds { (old self).keeps_waits(event, result, @files, @now) }

  // 9. Hiding the window doesn't lose my place.
  claim if succeeds { @keeps_place(old @pictures.held, current) }

  // 10. A landing never costs me the place that I'm reading.
  claim if succeeds { @spares_connections(@forecast(), @landing_strips()) }
  claim if succeeds {
    @takes_turns(@forecast(), @landing_strips(), old @pictures.held, current)
  }

  // 11. A landing is ready when I get there.
  claim if succeeds { @fetches_landings(@landing_strips()) }
  claim if succeeds { @has_landings_ready(@forecast(), @landing_strips(), result) }
  claim if succeeds { @has_near_landings_ready(@forecast(), result) }

  // 12. A mistake doesn't come back.
  claim if succeeds and event is :corrected(strip) { @starts_afresh(strip, old @tickets) }
  claim if succeeds { @keeps_outdated_only_on_screen() }

  // 13. I get the correction.
  claim if succeeds { @has_screen_ready() }

  // Beyond those rules, it does fetch ahead, and it wastes no work.
  claim if succeeds { @foresees_near(@forecast()) and @fetches_ahead(@forecast()) }
  claim if succeeds { @starts_only_useful(result) }
  claim if succeeds { restarts_no_decode(event, old @pictures.held, result) }

  // All that is about the library's own account, so account.stet says that it loses track of
  // nothing. It refuses just the mistakes,
  claim fails == is_mistake(event, old @page)
  claim if fails { identical(self, old self) }

  // it has what was reported,
  claim @limits == old @limits and @tickets.serial == old @tickets.serial
  claim if succeeds {
    @view == view_after(event, old @view) and @now == max(old @now, now)
  }

  claim if succeeds { @remembers_screen(old @last_seen) }
  claim if succeeds { keeps_page(event, old @page, @page) }
  claim if succeeds { keeps_landings(event, old @landings, @landings) }
  claim if succeeds { @landing_strips().are_of(@landings, @forecast()) }
  claim if succeeds { (old self).keeps_files(event, @files) }

  // and it has the jobs and the pictures that the orders leave.
  claim if succeeds {
    keeps_account(event, old self, result, self) and @records(result)
  }

  claim if succeeds {
    are_in_sequence(result) and issues_tickets(result, old @tickets, @tickets)
  }

  @change_page(event)
  @advance_to(now)

  // The `spec` and `proof` lines are never built.
  spec before = self
  taken = @take_in(event)
  spec between = self
  planned = @plan()

  proof accounts_join(event, before, taken, between, planned, self)
  proof excuses_join(event, before, taken, between, planned, self, @forecast(), @landing_strips())
  proof nothing_restarts(event, before, taken, between, planned, self)
  taken + planned
}

// What the person at the screen seemed to be doing at the last report.
export fn Prefetcher.mode(self) -> Mode { @motion.mode() }

// How long after the last report the strip is expected on screen, or 0 if it's there. Returns none
// if there's no such strip, or the window is hidden.
export fn Prefetcher.seconds_until(self, strip: Int) -> F64? {
  if not 0 <= strip < @page.strips.size or @view.height == 0 { return none }
  @forecast().due(strip)
}

// The memory that the pictures of strips that are off screen take, including unfinished ones.
export fn Prefetcher.offscreen_bytes(self) -> u64 {
  claim result == costs.total_cost(@pictures.held, @page, @view)

  costs.offscreen_bytes(@pictures.held, @forecast())
}

fn Prefetcher.forecast(self) -> Forecast { Forecast.new(@page, @view, @motion) }

// These are the only events that can be refused, so they're tried before anything else changes.
fn Prefetcher.change_page(edit self, event: Event) fails Problem {
  claim fails == is_mistake(event, old @page)
  claim if succeeds { keeps_page(event, old @page, @page) }

  match event {
    :added(episode) => @page.add(episode)
    :resized(resize) => @page.resize(resize.first_strip, resize.sizes)
    :locked(episode) => @page.set_locked(episode, true)
    :unlocked(episode) => @page.set_locked(episode, false)
    :landings(named) => landings.check(named, @page)
    :corrected(strip) => if not 0 <= strip < @page.strips.size { fail :no_such_strip }
    :scrolled(_) | :finished(_) | :failed(_) | :tick => {}
  }
}

// Reports from several threads may arrive a little out of order, and then no time has passed.
fn Prefetcher.advance_to(edit self, now: Duration) {
  if now <= @now { return }
  @motion.elapse(now - @now)
  if not @downloads.running.is_empty() { @link.work(now - @now) }
  @now = now
}

// Brings the account up to date with the event, and returns the orders that follow from that alone.
fn Prefetcher.take_in(edit self, event: Event) -> List<Order> {
  proved require if event is :corrected(strip) { 0 <= strip < @page.strips.size }
  claim @view == view_after(event, old @view) and keeps_landings(event, old @landings, @landings)
  claim is_taken_in(event, old self, result, self)
  claim @keeps_outdated_only_on_screen() and @releases_only_offscreen(result)

  var orders = List<Order>()
  match event {
    :scrolled(view) => {
      @motion.scroll(@view, view, @landings.any(landing => landing.top(@page) == view.top))
      @view = view
    }
    :resized(resize) => @view = resize.view
    :landings(named) => @landings = named
    :finished(ticket) => orders = @finish(ticket)
    :failed(ticket) => @give_up(ticket)
    :corrected(strip) => orders = @correct(strip)
    :added(_) | :locked(_) | :unlocked(_) | :tick => {}
  }

  spec between = self
  releases = @pictures.release_outdated(@page, @view)
  proof releases_join(event, old self, orders, between, releases, self)
  orders + releases
}

// A job can end just as it's canceled, so here and in `give_up` an unknown ticket is no mistake.
fn Prefetcher.finish(edit self, ticket: Int) -> List<Order> {
  claim is_taken_in(:finished(ticket), old self, result, self) and releases_nothing(result)

  if @downloads.end(ticket) is some(job) {
    @files.store(job.strip, job.quality)
    @link.receive(@page.image_size(job.strip, job.quality).file_bytes)
  }

  orders = @pictures.finish(ticket)
  if orders.first_where(order => order.action == :show) is some(shown) {
    @files.forget_failures(shown.job.strip, shown.job.quality)
  }

  orders
}

fn Prefetcher.give_up(edit self, ticket: Int) {
  claim is_taken_in(:failed(ticket), old self, [], self)

  download = @downloads.end(ticket)
  job = download else @pictures.end(ticket) else return
  @files.lose(job.strip, job.quality, @now, is_decode: download is none)
}

fn Prefetcher.correct(edit self, strip: Size) -> List<Order> {
  claim is_taken_in(:corrected(strip), old self, result, self) and releases_nothing(result)

  @files.forget(strip)
  @downloads.cancel(strip) + @pictures.outdate(strip)
}

// The screen helps itself first, then whatever is in its way is stopped, and guesses get the rest.
// The orders to stop are listed first, so that what they free is free before it's used again.
fn Prefetcher.plan(edit self) -> List<Order> {
  claim is_planned(old self, result, self)
  claim @puts_ahead_first(@forecast(), @wishes())
  claim @foresees_near(@forecast()) and @fetches_ahead(@forecast())
  claim @spares_connections(@forecast(), @landing_strips()) and @fetches_landings(@landing_strips())
  claim @takes_turns(@forecast(), @landing_strips(), old @pictures.held, result)
  claim @has_landings_ready(@forecast(), @landing_strips(), result)
  claim @has_near_landings_ready(@forecast(), result)

  forecast = Forecast.new(@page, @view, @motion)  // `@forecast()` would borrow all of self.
  if @view.height > 0 { @last_seen = forecast.visible }

  decodes = @pictures.decode_visible(forecast, @files, edit @tickets)
  var fetches = @downloads.fetch_visible(forecast, @files, @pictures, @now, edit @tickets)
  fetches.sort_by(order => order.job.quality == :sharp)  // A blank strip goes before a rough one.
  proof screen_is_served(old self, decodes, fetches, self, forecast)
  spec served = self
  for_screen = decodes + fetches

  Limits { offscreen_bytes, connections, decoders } = @limits
  landing_strips = LandingStrips.new(@landings, forecast)
  wanted = wishes.choose(forecast, landing_strips, @files, @link, @now)
  decoding = memory.share_out(
    edit @pictures,
    forecast,
    landing_strips,
    @last_seen,
    @files,
    offscreen_bytes,
    decoders,
    edit @tickets,
  )
  fetching = @downloads.follow(wanted, forecast, landing_strips, @files, connections, edit @tickets)

  spec orders = fetching.stops + decoding.stops + for_screen + decoding.starts + fetching.starts
  proof halves_join(
    old self,
    for_screen,
    served,
    decoding,
    fetching,
    self,
    orders,
    forecast,
    landing_strips,
    wanted,
  )
  proof wishes_are_enough(self, forecast, landing_strips, wanted)
  proof turns_are_kept(self, forecast, landing_strips, old @pictures.held, decoding.stops, orders)

  fetching.stops + decoding.stops + for_screen + decoding.starts + fetching.starts
}
