// The rules of NOTES.md, in the terms that `Prefetcher.report` claims them, and in the same order.

part of comicscroll

// ## 1. What I'm looking at comes first

// No guess is ordered before work for the screen, and none holds a connection or a decoder when
// there aren't enough.
spec fn Prefetcher.puts_screen_first(self, orders: [Order]) -> Bool {
  is_in_order = every later in 0..orders.size {
    every earlier in 0..later {
      if starts_a_job(orders[earlier])
          and starts_a_job(orders[later])
          and @is_on_screen(orders[later].job.strip) {
        @is_on_screen(orders[earlier].job.strip)
      }
    }
  }

  has_connections = @downloads.running.size <= @limits.connections
    or every job in @downloads.running { @is_on_screen(job.strip) }

  has_decoders = @decoders_in_use() <= @limits.decoders
    or every picture in @pictures.held { picture.is_ready or @is_on_screen(picture.job.strip) }

  is_in_order and has_connections and has_decoders
}

// Each open strip on screen has its next step under way. The best file on hand is decoded at once,
// and the download is the one that the strip needs next.
spec fn Prefetcher.advances_screen(self) -> Bool {
  every strip: Size {
    if @is_on_screen(strip) and @page.is_open(strip) {
      @uses_best_file(strip) and @fetches_next(strip)
    }
  }
}

// A download for a strip on screen never gives way. Unless it has ended, it only stops if the strip
// is corrected, is locked or has a file that's as good. `before` is the downloads that there were.
spec fn Prefetcher.keeps_screen_downloading(self, event: Event, before: [Job]) -> Bool {
  every job in before {
    ends(event, job) or event == :corrected(job.strip) or @keeps_for_screen(job)
  }
}

spec fn Prefetcher.keeps_for_screen(self, job: Job) -> Bool {
  not (@is_on_screen(job.strip) and @lacks(job.strip, job.quality)) or @downloads.running.has(job)
}

// Nor does a decode for a strip on screen, unless it's rough and the sharp picture is being shown.
// `before` is the pictures that there were.
spec fn Prefetcher.keeps_screen_decoding(self, before: [Picture], orders: [Order]) -> Bool {
  every order in orders {
    if order.action == :cancel
        and is_decoding(order.job, before)
        and @is_on_screen(order.job.strip) {
      is_overtaken(order.job, orders)
    }
  }
}

// ## 2. What I'm looking at stays

spec fn Prefetcher.releases_only_offscreen(self, orders: [Order]) -> Bool {
  every order in orders {
    if order.action == :release { not @is_on_screen(order.job.strip) }
  }
}

// ## 3. It doesn't eat my memory

spec fn Prefetcher.is_within_budget(self) -> Bool {
  costs.total_cost(@pictures.held, @page, @view) <= @limits.offscreen_bytes
}

// ## 4. A picture never gets worse

// `self` is the prefetcher as it was before the orders.
spec fn Prefetcher.shows_nothing_rougher(self, orders: [Order]) -> Bool {
  every order in orders {
    was_sharp =
      pictures.is_sharp(order.job.strip, @pictures.held) or @has_outdated_sharp(order.job.strip)
    if order.action == :show and was_sharp { order.job.quality == :sharp }
  }
}

// ## 5. Nothing locked is fetched

// No download of a locked strip is ordered, or goes on.
spec fn Prefetcher.fetches_only_open(self, orders: [Order]) -> Bool {
  (every order in orders {
    if order.action == :fetch { @page.is_open(order.job.strip) }
  }) and every job in @downloads.running { @page.is_open(job.strip) }
}

// ## 6. What I'm coming to goes before what I've left

// A rough image that's wanted ahead never waits for the sharp image of a strip that matters less.
spec fn Prefetcher.puts_ahead_first(self, forecast: Forecast, wanted: [Wish]) -> Bool {
  every wish in wanted {
    if wish.quality == :rough and forecast.is_coming(wish.strip) and @could_take_over(wish.strip) {
      @is_fetching(wish.strip, :rough)
    }
  }
}

fn Prefetcher.wishes(self) -> List<Wish> {
  wishes.choose(@forecast(), @landing_strips(), @files, @link, @now)
}

// Whether this offscreen strip is ahead, while a sharp guess beyond it or behind the reader runs.
spec fn Prefetcher.could_take_over(self, strip: Size) -> Bool {
  not @is_behind(strip) and any job in @downloads.running {
    is_beyond = if @motion.is_upward { job.strip < strip } else { job.strip > strip }
    job.quality == :sharp and not @is_on_screen(job.strip) and (is_beyond or @is_behind(job.strip))
  }
}

// ## 7. No download is started over

// A download that was running `before` isn't ordered again, even if the report cancels it first.
spec fn restarts_no_download(event: Event, before: [Job], orders: [Order]) -> Bool {
  every job in before {
    ends(event, job) or event == :corrected(job.strip) or not orders_again(job, orders)
  }
}

spec fn orders_again(job: Job, orders: [Order]) -> Bool {
  any order in orders {
    order.action == :fetch and order.job.strip == job.strip and order.job.quality == job.quality
  }
}

// ## 8. An old failure doesn't make me wait

// An image only waits after a failure of its own, for 0.25 seconds at first and then twice as long
// each time, up to 8. Only its seventh and later failed decodes wait longer, up to 512. That starts
// over when a picture that's as good is shown or the strip is corrected, and at no other time.
// `self` is the prefetcher as it was before.
spec fn Prefetcher.keeps_waits(
  self,
  event: Event,
  orders: [Order],
  after: Files,
  now: Duration,
) -> Bool {
  opaque
  every strip: Size {
    every quality: Quality {
      if @is_failure(event, strip, quality) {
        delay = match @files.last_delay(strip, quality) {
          some(last) => min(last * 2, 8s)
          none => 250ms
        }

        is_decode =
          event is :failed(ticket) and is_decoding(Job { ticket, strip, quality }, @pictures.held)
        decodes = @files.failed_decodes(strip, quality) + Int(is_decode)
        wait = if is_decode and decodes >= 7 { long_wait(decodes) } else { delay }

        250ms <= wait <= (if is_decode { 512s } else { 8s })
          and after.last_delay(strip, quality) == delay
          and after.failed_decodes(strip, quality) == decodes
          and after.retry_at(strip, quality) == now + wait
      } else if shows_as_good(strip, quality, orders) or event == :corrected(strip) {
        has_no_failures(strip, quality, after)
      } else {
        after.last_delay(strip, quality) == @files.last_delay(strip, quality)
          and after.failed_decodes(strip, quality) == @files.failed_decodes(strip, quality)
          and after.retry_at(strip, quality) == @files.retry_at(strip, quality)
      }
    }
  }
}

spec fn long_wait(failed_decodes: Int) -> Duration {
  match failed_decodes {
    7 => 16s
    8 => 32s
    9 => 64s
    10 => 128s
    11 => 256s
    else => 512s
  }
}

spec fn shows_as_good(strip: Size, quality: Quality, orders: [Order]) -> Bool {
  any order in orders {
    order.action == :show
      and order.job.strip == strip
      and (order.job.quality == quality or order.job.quality == :sharp)
  }
}

// ## 9. Hiding the window doesn't lose my place

// A strip that was on screen only gives up its memory or its decoder to those that were on screen
// with it, and no lower down.
spec fn Prefetcher.keeps_place(self, before: [Picture], orders: [Order]) -> Bool {
  opaque
  every order in orders {
    if lets_go(order, before) and @last_seen.has(order.job.strip) {
      Job { strip, quality, .. } = order.job
      above = @pictures.held.filter(picture => @last_seen.first <= picture.job.strip <= strip)
      costs.total_cost(above, @page, @view) + costs.cost(strip, quality, @page, @view)
          > @limits.offscreen_bytes
        or (order.action == :cancel
          and (above.count(picture => not picture.is_ready) >= @limits.decoders
            or is_overtaken(order.job, orders)))
    }
  }
}

// ## 10. A landing never costs me the place that I'm reading

// While a landing has a connection, so has each coming strip's rough image, on either side of the
// screen. `advances_screen` says the same of the strips on screen.
spec fn Prefetcher.spares_connections(self, forecast: Forecast, landings: LandingStrips) -> Bool {
  (every job in @downloads.running { not landings.has(job.strip) }) or every strip: Size {
    if forecast.is_coming(strip) and @lacks(strip, :rough) {
      @is_fetching(strip, :rough)
        or @is_waiting_out(strip, :rough)
        or @may_skip_rough(strip, forecast)
    }
  }
}

// Nor does a landing cost a coming strip its memory. A picture is only let go if it wouldn't fit
// beside those whose turn is no later, and a decode also if the decoders are taken or a sharp one
// has overtaken it. So even with no landings, a library that kept nothing wouldn't pass.
spec fn Prefetcher.takes_turns(
  self,
  forecast: Forecast,
  landings: LandingStrips,
  before: [Picture],
  orders: [Order],
) -> Bool {
  opaque
  keeps_earlier = every order in orders {
    if lets_go(order, before)
        and @fits_in_turn(order.job.strip, order.job.quality, forecast, landings) {
      order.action == :cancel
        and (@decoders_in_use() >= @limits.decoders or is_overtaken(order.job, orders))
    }
  }

  keeps_earlier and @decodes_in_turn(forecast, landings, before, orders)
}

// A coming strip or a landing's is decoded from its best file, if there's a free decoder and it
// fits in its turn. One behind may wait until the reader rests. Room that a report makes by letting
// go of a picture may be left until the next one.
spec fn Prefetcher.decodes_in_turn(
  self,
  forecast: Forecast,
  landings: LandingStrips,
  before: [Picture],
  orders: [Order],
) -> Bool {
  (any order in orders { lets_go(order, before) })
    or @decoders_in_use() >= @limits.decoders
    or every strip: Size {
      is_due = forecast.is_coming(strip) and (@motion.is_at_rest() or not @is_behind(strip))
      if (is_due or landings.has(strip)) and @page.is_open(strip) {
        @uses_best_file(strip)
          or not @fits_in_turn(
            strip,
            if @files.has(strip, :sharp) { :sharp } else { :rough },
            forecast,
            landings,
          )
      }
    }
}

spec fn Prefetcher.fits_in_turn(
  self,
  strip: Size,
  quality: Quality,
  forecast: Forecast,
  landings: LandingStrips,
) -> Bool {
  costs.cost_up_to(@pictures.held, turn(strip, forecast, landings), forecast, landings)
      + costs.cost(strip, quality, @page, @view)
    <= @limits.offscreen_bytes
}

// ## 11. A landing is ready when I get there

// Each strip of a landing has its next image under way. A rough one only waits for a connection,
// and a sharp one for an idle line.
spec fn Prefetcher.fetches_landings(self, landings: LandingStrips) -> Bool {
  every strip in landings.strips {
    is_rough_next = @lacks(strip, :rough) and not @is_waiting_out(strip, :rough)
    @fetches_next(strip)
      or @downloads.running.size >= @limits.connections
      or (not is_rough_next and not @downloads.running.is_empty())
  }
}

// Once the orders have ended outside a skim, each open strip of a landing is drawn sharp, unless
// it's waiting out a failure or has no room.
spec fn Prefetcher.has_landings_ready(
  self,
  forecast: Forecast,
  landings: LandingStrips,
  orders: [Order],
) -> Bool {
  not @has_settled(orders) or every strip in landings.strips {
    if @page.is_open(strip)
        and not @is_waiting_out(strip, :sharp)
        and @fits_in_turn(strip, :sharp, forecast, landings) {
      pictures.is_sharp(strip, @pictures.held)
    }
  }
}

// The same holds however near the landing is. At rest, only the pictures of coming strips can keep
// one of its own that's coming from the budget. This doesn't ask whose turn it is.
spec fn Prefetcher.has_near_landings_ready(self, forecast: Forecast, orders: [Order]) -> Bool {
  not (@has_settled(orders) and @motion.is_at_rest()) or every strip: Size {
    if forecast.is_coming(strip)
        and (any landing in @landings { landing.shows(strip, @page, @view.height) })
        and @page.is_open(strip)
        and not @is_waiting_out(strip, :sharp)
        and costs.coming_cost(@pictures.held, forecast) + costs.cost(strip, :sharp, @page, @view)
          <= @limits.offscreen_bytes {
      pictures.is_sharp(strip, @pictures.held)
    }
  }
}

// Whether the orders have ended outside a skim, though guesses may have a connection and a decoder.
spec fn Prefetcher.has_settled(self, orders: [Order]) -> Bool {
  is_quiet = orders.is_empty() and @downloads.running.is_empty() and @decoders_in_use() == 0
  is_quiet and @limits.connections > 0 and @limits.decoders > 0 and @motion.mode() != :skimming
}

// ## 12. A mistake doesn't come back

// A correction leaves the strip no file to decode, no decode to show and no download that was
// ordered `before`. The account says that they can't return.
spec fn Prefetcher.starts_afresh(self, strip: Size, before: Tickets) -> Bool {
  (every quality: Quality { not @files.has(strip, quality) })
    and (every picture in @pictures.held { picture.job.strip != strip })
    and every job in @downloads.running { job.strip != strip or job.ticket > before.last }
}

// Nor can the reader scroll to an outdated picture.
spec fn Prefetcher.keeps_outdated_only_on_screen(self) -> Bool {
  every job in @pictures.outdated { @is_on_screen(job.strip) }
}

// ## 13. I get the correction

// Once the orders have ended outside a skim, each open strip on screen is drawn sharp, with a
// picture that isn't outdated, unless it's waiting out a failure.
spec fn Prefetcher.has_screen_ready(self) -> Bool {
  is_quiet = @downloads.running.is_empty() and @decoders_in_use() == 0
  not (is_quiet and @motion.mode() != :skimming) or every strip: Size {
    if @is_on_screen(strip) and @page.is_open(strip) and not @is_waiting_out(strip, :sharp) {
      pictures.is_sharp(strip, @pictures.held)
        and every job in @pictures.outdated { job.strip != strip }
    }
  }
}

// ## It does fetch ahead

// A library that never guessed would keep most of those rules. So each strip that's coming has its
// next image under way, unless there's no connection that it may have. This says which images are
// wanted without asking `wishes.choose`.
spec fn Prefetcher.fetches_ahead(self, forecast: Forecast) -> Bool {
  every strip: Size {
    if forecast.is_coming(strip) { @fetches_for(strip, forecast) }
  }
}

spec fn Prefetcher.fetches_for(self, strip: Size, forecast: Forecast) -> Bool {
  is_full = @downloads.running.size >= @limits.connections
  if @lacks(strip, :rough)
      and not @is_waiting_out(strip, :rough)
      and not @may_skip_rough(strip, forecast) {
    @is_fetching(strip, :rough) or (is_full and not @could_take_over(strip))
  } else {
    @fetches_next(strip) or @is_fetching(strip, :sharp) or is_full or @holds_back_sharp()
  }
}

// A sharp guess waits for the screen's downloads, and leaves the last of several connections.
spec fn Prefetcher.holds_back_sharp(self) -> Bool {
  (@limits.connections > 1 and @downloads.running.size >= @limits.connections - 1)
    or any job in @downloads.running { @is_on_screen(job.strip) }
}

// Nor could it get by with estimates that put everything far off. A strip is always coming if it's
// less than three screens ahead, or half of that in a skim.
spec fn Prefetcher.foresees_near(self, forecast: Forecast) -> Bool {
  every strip: Size {
    if @is_near(strip) { forecast.is_coming(strip) }
  }
}

spec fn Prefetcher.is_near(self, strip: Size) -> Bool {
  half_screens = if @motion.mode() == :skimming { 3 } else { 6 }
  strip < @page.strips.size
    and @view.height > 0
    and not @is_on_screen(strip)
    and not @is_behind(strip)
    and 2 * (@page.rows_to(strip, @view) + 1) < half_screens * @view.height
}

// ## No work is wasted

// An image is only fetched if it's lacking and isn't waiting out a failure. A decode is of an open
// strip's best file, so a strip that was released comes back as good.
spec fn Prefetcher.starts_only_useful(self, orders: [Order]) -> Bool {
  every order in orders {
    Job { strip, quality, .. } = order.job
    match order.action {
      :fetch => @lacks(strip, quality)
        and not @is_waiting_out(strip, quality)
        and (quality == :sharp or not @stays_sharp(strip))
      :decode | :sharpen => @page.is_open(strip)
        and @files.has(strip, quality)
        and (quality == :sharp or not @files.has(strip, :sharp))
      :show | :release | :cancel => true
    }
  }
}

// An image that was decoded or being decoded `before` isn't decoded again, even if the report lets
// go of that picture first.
spec fn restarts_no_decode(event: Event, before: [Picture], orders: [Order]) -> Bool {
  every picture in before {
    event == :failed(picture.job.ticket) or not decodes_again(picture.job, orders)
  }
}

spec fn decodes_again(job: Job, orders: [Order]) -> Bool {
  any order in orders {
    order.action is :decode | :sharpen
      and order.job.strip == job.strip
      and order.job.quality == job.quality
  }
}

// ## Terms that several rules use

spec fn Prefetcher.is_on_screen(self, strip: Int) -> Bool { @page.shows(strip, @view) }

spec fn starts_a_job(order: Order) -> Bool { order.action is :fetch | :decode | :sharpen }

spec fn Prefetcher.decoders_in_use(self) -> Int {
  @pictures.held.count(picture => not picture.is_ready)
}

spec fn Prefetcher.uses_best_file(self, strip: Size) -> Bool {
  every quality: Quality {
    not @files.has(strip, quality) or @has_picture(strip, quality)
  }
}

// Whether the strip has a picture that's at least this good, or one is being decoded. An outdated
// picture only counts against an image that would be rougher.
spec fn Prefetcher.has_picture(self, strip: Size, quality: Quality) -> Bool {
  (quality == :rough and @has_outdated_sharp(strip)) or any picture in @pictures.held {
    picture.job.strip == strip and (picture.job.quality == quality or picture.job.quality == :sharp)
  }
}

spec fn Prefetcher.has_outdated_sharp(self, strip: Size) -> Bool {
  any job in @pictures.outdated { job.strip == strip and job.quality == :sharp }
}

// Whether the strip is on screen with an outdated picture that only a sharp one may replace.
spec fn Prefetcher.stays_sharp(self, strip: Size) -> Bool {
  @is_on_screen(strip) and @has_outdated_sharp(strip)
}

spec fn Prefetcher.fetches_next(self, strip: Size) -> Bool {
  is_blank = @lacks(strip, :rough) and not @stays_sharp(strip)
  if is_blank and not @is_waiting_out(strip, :rough) { return @is_fetching(strip, :rough) }

  needs_sharp = is_blank or (@lacks(strip, :sharp) and @motion.mode() != :skimming)
  not needs_sharp or @is_waiting_out(strip, :sharp) or @is_fetching(strip, :sharp)
}

spec fn Prefetcher.is_fetching(self, strip: Size, quality: Quality) -> Bool {
  downloads.has_image(@downloads.running, strip, quality)
}

spec fn Prefetcher.is_waiting_out(self, strip: Size, quality: Quality) -> Bool {
  @files.retry_at(strip, quality) is some(at) and @now < at
}

// Whether the strip is open, and has no file that's this good.
spec fn Prefetcher.lacks(self, strip: Size, quality: Quality) -> Bool {
  @page.is_open(strip) and not @files.has(strip, quality) and not @files.has(strip, :sharp)
}

spec fn is_overtaken(job: Job, orders: [Order]) -> Bool {
  job.quality == :rough and any order in orders {
    order.action == :show and order.job.strip == job.strip and order.job.quality == :sharp
  }
}

spec fn Prefetcher.may_skip_rough(self, strip: Size, forecast: Forecast) -> Bool {
  @motion.mode() != :skimming
    and not @is_waiting_out(strip, :sharp)
    and wishes.should_be_in_time(strip, forecast, @link)
    and every other: Size { not (@is_on_screen(other) and @lacks(other, :sharp)) }
}

spec fn lets_go(order: Order, before: [Picture]) -> Bool {
  order.action == :release or (order.action == :cancel and is_decoding(order.job, before))
}

// Whether the strip is off screen, on the side that the reader is moving away from.
spec fn Prefetcher.is_behind(self, strip: Size) -> Bool {
  placed = @page.strips.get(strip) else return false
  is_above = placed.bottom <= @view.top
  not @is_on_screen(strip) and is_above != @motion.is_upward
}

// `report` also claims that these are the right strips.
fn Prefetcher.landing_strips(self) -> LandingStrips { LandingStrips.new(@landings, @forecast()) }

// The orders, apart from those that stop a job or free a picture that a correction has outdated.
// Those need no other excuse. `before` is the pictures that there were.
spec fn apart_from_outdated(orders: [Order], event: Event, before: Pictures) -> [Order] {
  orders.filter(
    order => not (order.action is :cancel | :release and is_outdated(order.job, event, before))
  )
}
