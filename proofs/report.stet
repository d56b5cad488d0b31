// Lemmas for `Prefetcher.report`, whose orders are those of `take_in` and then those of `plan`.

part of comicscroll

// Whether each order shows a picture, or stops what that or a correction has made useless.
spec fn are_for_event(orders: [Order], event: Event, before: Pictures) -> Bool {
  every order in orders {
    order.action == :show
      or (order.action is :cancel | :release and is_outdated(order.job, event, before))
      or (order.action == :cancel and is_overtaken(order.job, orders))
  }
}

// Whether a corrected strip has lost all its work, and any other only what has ended or been
// bettered.
spec fn Prefetcher.drops_only_stale(self, event: Event, before: Prefetcher) -> Bool {
  (every job in before.downloads.running {
    @downloads.running.has(job) == not (ends(event, job) or event == :corrected(job.strip))
  })
    and (every picture in @pictures.held { event != :corrected(picture.job.strip) })
    and every picture in before.pictures.held {
      event == :failed(picture.job.ticket)
        or event == :corrected(picture.job.strip)
        or any other in @pictures.held {
          other.job.strip == picture.job.strip
            and (other.job.quality == picture.job.quality or other.job.quality == :sharp)
        }
    }
}

// What `take_in` does, and each of its helpers for its own event.
spec fn is_taken_in(event: Event, before: Prefetcher, orders: [Order], after: Prefetcher) -> Bool {
  keeps_account(event, before, orders, after)
    and are_in_sequence(orders)
    and are_for_event(orders, event, before.pictures)
    and after.drops_only_stale(event, before)
    and before.shows_nothing_rougher(orders)
    and before.keeps_files(event, after.files)
    and before.keeps_waits(event, orders, after.files, after.now)
}

spec fn releases_nothing(orders: [Order]) -> Bool {
  every order in orders { order.action != :release }
}

proof fn releases_join(
  event: Event,
  before: Prefetcher,
  orders: [Order],
  between: Prefetcher,
  releases: [Order],
  after: Prefetcher,
) {
  require is_taken_in(event, before, orders, between), releases_nothing(orders)
  require identical(after, Prefetcher { ..between, pictures: after.pictures })
  require after.pictures.held == between.pictures.held
  require every job in after.pictures.outdated { between.pictures.outdated.has(job) }
  require are_distinct(releases),
    every order: Order {
      releases.has(order)
        == (order.action == :release
          and between.pictures.outdated.has(order.job)
          and not after.pictures.outdated.has(order.job))
    }

  claim is_taken_in(event, before, orders + releases, after)
}

// What the other lemmas take from the claims of `take_in` and `plan`.
spec fn are_stages(
  event: Event,
  before: Prefetcher,
  taken: [Order],
  between: Prefetcher,
  planned: [Order],
  after: Prefetcher,
) -> Bool {
  keeps_account(event, before, taken, between)
    and (every order in taken { not starts_a_job(order) })
    and before.tickets.last == between.tickets.last
    and keeps_downloads(:tick, between.downloads.running, planned, after.downloads.running)
    and keeps_decodes(:tick, between.pictures.held, planned, after.pictures.held)
    and keeps_pictures(between.pictures, planned, after.pictures)
    and between.pictures.outdated == after.pictures.outdated
    and between.cancels_only_running(:tick, planned)
    and (every order in planned { order.action != :show })
    and issues_tickets(planned, between.tickets, after.tickets)
}

proof fn accounts_join(
  event: Event,
  before: Prefetcher,
  taken: [Order],
  between: Prefetcher,
  planned: [Order],
  after: Prefetcher,
) {
  require are_stages(event, before, taken, between, planned, after)
  require are_in_sequence(taken), are_in_sequence(planned)
  claim keeps_account(event, before, taken + planned, after)
  claim are_in_sequence(taken + planned)

  prove every order in taken { not planned.has(order) }
}

proof fn excuses_join(
  event: Event,
  before: Prefetcher,
  taken: [Order],
  between: Prefetcher,
  planned: [Order],
  after: Prefetcher,
  forecast: Forecast,
  landings: LandingStrips,
) {
  spec orders = apart_from_outdated(taken + planned, event, before.pictures)

  require are_stages(event, before, taken, between, planned, after)
  require are_for_event(taken, event, before.pictures), between.drops_only_stale(event, before)
  require every picture in between.pictures.held {
    if after.is_on_screen(picture.job.strip) { after.pictures.held.has(picture) }
  }

  require after.keeps_place(between.pictures.held, planned)
  require after.takes_turns(forecast, landings, between.pictures.held, planned)

  claim after.keeps_screen_decoding(before.pictures.held, orders)
  claim after.keeps_place(before.pictures.held, orders)
  claim after.takes_turns(forecast, landings, before.pictures.held, orders)

  prove every order in planned {
    lets_go(order, before.pictures.held) == lets_go(order, between.pictures.held)
  }

  prove every order in planned {
    if lets_go(order, between.pictures.held) { orders.has(order) }
  }

  prove every order in planned { not is_overtaken(order.job, planned) }
  prove every order in taken {
    if order.action == :show { orders.has(order) }
  }

  prove every order in orders {
    planned.has(order)
      or order.action == :show
      or (order.action == :cancel and is_overtaken(order.job, orders))
  }
}

proof fn nothing_restarts(
  event: Event,
  before: Prefetcher,
  taken: [Order],
  between: Prefetcher,
  planned: [Order],
  after: Prefetcher,
) {
  require are_stages(event, before, taken, between, planned, after)
  require between.drops_only_stale(event, before), after.starts_only_useful(planned)
  require every quality: Quality {
    if event is :corrected(strip) {
      0 <= strip < after.page.strips.size and not after.files.has(strip, quality)
    }
  }

  require every job in between.downloads.running { not orders_again(job, planned) }
  require every order in planned {
    if order.action is :decode | :sharpen {
      not between.has_picture(order.job.strip, order.job.quality)
    }
  }

  claim restarts_no_download(event, before.downloads.running, taken + planned)
  claim restarts_no_decode(event, before.pictures.held, taken + planned)
  claim if event is :corrected(strip) { after.starts_afresh(strip, before.tickets) }
}
