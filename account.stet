// The rules are judged by the library's own account of the page, the files, the jobs and the
// pictures. These say that it's the account that the program would keep.

part of comicscroll

// Where the account starts.
spec fn Prefetcher.is_fresh(self) -> Bool {
  @now == 0s
    and @view.height == 0
    and @last_seen.first == @last_seen.end
    and @landings.is_empty()
    and @page.strips.is_empty()
    and @page.episode_count == 0
    and @downloads.running.is_empty()
    and @pictures.held.is_empty()
    and @pictures.outdated.is_empty()
    and every strip: Size {
      every quality: Quality {
        not @files.has(strip, quality) and has_no_failures(strip, quality, @files)
      }
    }
}

// The rest only asks whether an order is there. That's enough since none comes twice, a picture is
// shown before it's released, and whatever is stopped is stopped before anything starts.
spec fn are_in_sequence(orders: [Order]) -> Bool {
  orders.all_distinct(order => order) and every later in 0..orders.size {
    every earlier in 0..later {
      stage(orders[earlier]) <= stage(orders[later])
        or (orders[earlier].action == :cancel and orders[later].action == :show)
    }
  }
}

spec fn stage(order: Order) -> Int {
  match order.action {
    :show => 0
    :release | :cancel => 1
    :fetch | :decode | :sharpen => 2
  }
}

// Whether the account has each job that the orders start.
spec fn Prefetcher.records(self, orders: [Order]) -> Bool {
  every order in orders {
    match order.action {
      :fetch => @downloads.running.has(order.job)
      :decode | :sharpen => @pictures.held.has(Picture { job: order.job, is_ready: false })
      :show | :release | :cancel => true
    }
  }
}

// Whether the jobs and the pictures are just those that the event and the orders leave.
spec fn keeps_account(
  event: Event,
  before: Prefetcher,
  orders: [Order],
  after: Prefetcher,
) -> Bool {
  keeps_downloads(event, before.downloads.running, orders, after.downloads.running)
    and keeps_decodes(event, before.pictures.held, orders, after.pictures.held)
    and keeps_pictures(before.pictures, orders, after.pictures)
    and keeps_outdated(event, before.pictures, after.pictures)
    and shows_what_finished(event, before.pictures.held, orders)
    and before.cancels_only_running(event, orders)
}

// Whether the downloads are just those that were ordered, and haven't ended or been canceled.
spec fn keeps_downloads(event: Event, before: [Job], orders: [Order], after: [Job]) -> Bool {
  every job: Job {
    after.has(job)
      == (orders.has(Order { action: :fetch, job })
        or (before.has(job) and goes_on(job, event, orders)))
  }
}

// The same for decodes.
spec fn keeps_decodes(event: Event, before: [Picture], orders: [Order], after: [Picture]) -> Bool {
  every job: Job {
    is_decoding(job, after)
      == (orders_decode(job, orders) or (is_decoding(job, before) and goes_on(job, event, orders)))
  }
}

// Whether a decode is shown as soon as it has finished, and nothing else is.
spec fn shows_what_finished(event: Event, before: [Picture], orders: [Order]) -> Bool {
  every job: Job {
    orders.has(Order { action: :show, job })
      == (event == :finished(job.ticket) and is_decoding(job, before))
  }
}

// Whether the pictures that are drawn are just those that were shown, and haven't been replaced or
// released. Only one that the program has is released.
spec fn keeps_pictures(before: Pictures, orders: [Order], after: Pictures) -> Bool {
  every job: Job {
    is_replaced = any order in orders { order.action == :show and order.job.strip == job.strip }
    was_shown =
      orders.has(Order { action: :show, job }) or (is_drawn(job, before) and not is_replaced)
    if orders.has(Order { action: :release, job }) {
      was_shown and not is_drawn(job, after)
    } else {
      is_drawn(job, after) == was_shown
    }
  }
}

// Whether the outdated pictures are just those that were shown before a correction of their strips.
spec fn keeps_outdated(event: Event, before: Pictures, after: Pictures) -> Bool {
  every job: Job {
    after.outdated.has(job) == (is_drawn(job, after) and is_outdated(job, event, before))
  }
}

// Whether a job or a picture that the strip had before the event is from before a correction.
spec fn is_outdated(job: Job, event: Event, before: Pictures) -> Bool {
  event == :corrected(job.strip) or before.outdated.has(job)
}

// Whether the files are just those that arrived, and haven't failed or been corrected since. `self`
// is the prefetcher as it was before.
spec fn Prefetcher.keeps_files(self, event: Event, after: Files) -> Bool {
  every strip: Size {
    every quality: Quality {
      has_arrived =
        event is :finished(ticket) and @downloads.running.has(Job { ticket, strip, quality })
      is_lost = @is_failure(event, strip, quality) or event == :corrected(strip)
      after.has(strip, quality) == (has_arrived or (@files.has(strip, quality) and not is_lost))
    }
  }
}

spec fn Prefetcher.is_failure(self, event: Event, strip: Size, quality: Quality) -> Bool {
  event is :failed(ticket) and @is_running(Job { ticket, strip, quality })
}

spec fn has_no_failures(strip: Size, quality: Quality, files: Files) -> Bool {
  files.retry_at(strip, quality) is none
    and files.last_delay(strip, quality) is none
    and files.failed_decodes(strip, quality) == 0
}

spec fn Prefetcher.is_running(self, job: Job) -> Bool {
  @downloads.running.has(job) or is_decoding(job, @pictures.held)
}

spec fn goes_on(job: Job, event: Event, orders: [Order]) -> Bool {
  not ends(event, job) and not orders.has(Order { action: :cancel, job })
}

// Whether the program is running each job that's canceled. `self` is the prefetcher as it was
// before the event.
spec fn Prefetcher.cancels_only_running(self, event: Event, orders: [Order]) -> Bool {
  every order in orders {
    if order.action == :cancel { @is_running(order.job) and not ends(event, order.job) }
  }
}

spec fn is_decoding(job: Job, held: [Picture]) -> Bool {
  held.has(Picture { job, is_ready: false })
}

spec fn is_drawn(job: Job, account: Pictures) -> Bool {
  account.held.has(Picture { job, is_ready: true }) or account.outdated.has(job)
}

spec fn ends(event: Event, job: Job) -> Bool {
  event == :finished(job.ticket) or event == :failed(job.ticket)
}

// The rules are judged by the viewport that the program last reported.
spec fn view_after(event: Event, before: Viewport) -> Viewport {
  match event {
    :scrolled(view) => view
    :resized(resize) => resize.view
    else => before
  }
}

// Whether the landings are those that the program last named.
spec fn keeps_landings(event: Event, before: [Landing], after: [Landing]) -> Bool {
  if event is :landings(named) { after == named } else { after == before }
}

// Whether the strips last seen are those on screen, and stay the same while the window is hidden.
spec fn Prefetcher.remembers_screen(self, before: Span) -> Bool {
  every strip: Size {
    @last_seen.has(strip) == if @view.height > 0 { @is_on_screen(strip) } else { before.has(strip) }
  }
}

spec fn keeps_page(event: Event, before: Page, after: Page) -> Bool {
  keeps_locks(event, before, after)
    and keeps_sizes(event, before, after)
    and keeps_episodes(event, before, after)
}

// Whether the strips that are closed are just those whose episodes the program has called locked.
spec fn keeps_locks(event: Event, before: Page, after: Page) -> Bool {
  every strip in 0..after.strips.size {
    is_locked = if before.strips.get(strip) is some(placed) {
      event == :locked(placed.episode)
        or (not before.is_open(strip) and event != :unlocked(placed.episode))
    } else {
      event is :added(episode) and episode.is_locked
    }

    after.is_open(strip) == not is_locked
  }
}

// Whether the page has the sizes that were last reported for each strip, and no other strips.
spec fn keeps_sizes(event: Event, before: Page, after: Page) -> Bool {
  added = if event is :added(episode) { episode.strips.size } else { 0 }
  after.strips.size == before.strips.size + added and every strip, placed in after.strips {
    match event {
      :added(episode) if strip >= before.strips.size =>
        placed.size == episode.strips[strip - before.strips.size]
      :resized(resize) if 0 <= strip - resize.first_strip < resize.sizes.size =>
        placed.size == resize.sizes[strip - resize.first_strip]
      else => placed.size == before.strips[strip].size
    }
  }
}

// Whether episodes are numbered as they're added, and each strip stays in its own. Otherwise a lock
// could cover the wrong strips.
spec fn keeps_episodes(event: Event, before: Page, after: Page) -> Bool {
  after.episode_count == before.episode_count + Int(event is :added(_))
    and every strip, placed in after.strips {
      placed.episode == (before.strips.get(strip)?.episode else before.episode_count)
    }
}

// A library that refused every page would keep all the rules, so this says just what it may refuse.
spec fn is_mistake(event: Event, page: Page) -> Bool {
  match event {
    :added(episode) => any size in episode.strips { size.height == 0 }
    :resized(resize) => resize.first_strip < 0
      or resize.first_strip + resize.sizes.size > page.strips.size
      or any size in resize.sizes { size.height == 0 }
    :locked(episode) | :unlocked(episode) => not 0 <= episode < page.episode_count
    :landings(named) => named.size > 8 or any landing in named {
      not 0 <= landing.strip < page.strips.size or landing.rows < 0
    }
    :corrected(strip) => not 0 <= strip < page.strips.size
    :scrolled(_) | :finished(_) | :failed(_) | :tick => false
  }
}

// Whether each job that the orders start has a ticket that no earlier report gave out.
spec fn issues_tickets(orders: [Order], before: Tickets, after: Tickets) -> Bool {
  before.last <= after.last and every order in orders {
    if starts_a_job(order) { before.last < order.job.ticket <= after.last }
  }
}
