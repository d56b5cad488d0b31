// Lemmas for `Prefetcher.plan`, whose own proof would be slow with these inside it.

part of comicscroll

// Whether the orders take out of the account just what it has lost.
spec fn are_stops(orders: [Order], before: Prefetcher, after: Prefetcher) -> Bool {
  (every order in orders {
    picture = Picture { job: order.job, is_ready: order.action == :release }
    order.action is :cancel | :release
      and not after.downloads.running.has(order.job)
      and not after.pictures.held.has(picture)
      and (before.pictures.held.has(picture)
        or (order.action == :cancel and before.downloads.running.has(order.job)))
  })
    and (every job in before.downloads.running {
      after.downloads.running.has(job) or orders.has(Order { action: :cancel, job })
    })
    and every picture in before.pictures.held {
      after.pictures.held.has(picture) or orders.has(pictures.removal(picture))
    }
}

// Whether the orders put into the account just what it has gained.
spec fn are_starts(orders: [Order], before: Prefetcher, after: Prefetcher) -> Bool {
  (every order in orders { starts_a_job(order) })
    and after.records(orders)
    and (every job in after.downloads.running {
      before.downloads.running.has(job) or orders.has(Order { action: :fetch, job })
    })
    and every picture in after.pictures.held {
      before.pictures.held.has(picture)
        or (not picture.is_ready and orders_decode(picture.job, orders))
    }
}

proof fn account_is_kept(stops: [Order], starts: [Order], before: Prefetcher, after: Prefetcher) {
  require are_stops(stops, before, after), are_starts(starts, before, after)
  require before.pictures.outdated == after.pictures.outdated

  spec orders = stops + starts
  claim keeps_downloads(:tick, before.downloads.running, orders, after.downloads.running)
  claim keeps_decodes(:tick, before.pictures.held, orders, after.pictures.held)
  claim keeps_pictures(before.pictures, orders, after.pictures)
  claim before.cancels_only_running(:tick, orders)
}

spec fn Prefetcher.is_seen_by(self, forecast: Forecast) -> Bool {
  identical(forecast.page, @page) and forecast.view == @view and identical(forecast.motion, @motion)
}

proof fn screen_is_advanced(state: Prefetcher, forecast: Forecast) {
  require state.is_seen_by(forecast)
  require every strip in forecast.visible.first..forecast.visible.end {
    state.pictures.next_to_decode(strip, forecast.page, state.files) is none
      and state.downloads.has_next(strip, forecast, state.files, state.pictures, state.now)
  }

  claim state.advances_screen()
}

// The guesses leave the screen's work alone.
proof fn screen_stays_served(before: Prefetcher, after: Prefetcher) {
  require before.advances_screen(), before.pictures.outdated == after.pictures.outdated
  require identical(before.page, after.page), identical(before.files, after.files)
  require before.view == after.view, before.now == after.now, identical(before.motion, after.motion)
  require every job in before.downloads.running { after.keeps_for_screen(job) }
  require every picture in before.pictures.held {
    if after.is_on_screen(picture.job.strip) { after.pictures.held.has(picture) }
  }

  claim after.advances_screen()
}

proof fn wishes_are_enough(
  state: Prefetcher,
  forecast: Forecast,
  landings: LandingStrips,
  wanted: [Wish],
) {
  require state.is_seen_by(forecast), landings.are_distant(forecast)
  require state.downloads.puts_coming_first(wanted, forecast, landings)
  require state.downloads.grants(wanted, forecast.visible, landings, state.limits.connections)
  require wishes.has_landings(wanted, landings.strips, forecast, state.files, state.now)
  require wishes.has_coming(wanted, forecast, state.files, state.link, state.now)

  claim state.puts_ahead_first(forecast, wanted)
  claim state.fetches_ahead(forecast)
  claim state.spares_connections(forecast, landings)
  claim state.fetches_landings(landings)

  prove every strip: Size {
    if forecast.is_coming(strip) { not landings.has(strip) }
  }
}

proof fn decodes_are_enough(
  state: Prefetcher,
  forecast: Forecast,
  landings: LandingStrips,
  before: [Picture],
  orders: [Order],
) {
  require state.is_seen_by(forecast)
  require (any order in orders { lets_go(order, before) })
    or memory.is_busy(
      state.pictures, forecast, landings, state.files, state.limits.offscreen_bytes,
      state.limits.decoders,
    )
  claim state.decodes_in_turn(forecast, landings, before, orders)
}

proof fn landings_are_ready(
  state: Prefetcher,
  forecast: Forecast,
  landings: LandingStrips,
  before: [Picture],
  orders: [Order],
) {
  require state.fetches_landings(landings),
    state.decodes_in_turn(forecast, landings, before, orders)
  claim state.has_landings_ready(forecast, landings, orders)
}

proof fn near_landings_are_ready(
  state: Prefetcher,
  forecast: Forecast,
  landings: LandingStrips,
  before: [Picture],
  orders: [Order],
) {
  require state.is_seen_by(forecast)
  require landings.are_of(state.landings, forecast), landings.are_none_if_hidden(forecast)
  require state.fetches_ahead(forecast), state.decodes_in_turn(forecast, landings, before, orders)
  claim state.has_near_landings_ready(forecast, orders)

  if landings.is_any_offscreen {
    costs.coming_go_first(state.pictures.held, forecast, landings)
  }
}

proof fn stops_come_first(stops: [Order], starts: [Order]) {
  require are_distinct(stops), every order in stops { order.action is :cancel | :release }
  require are_distinct(starts), every order in starts { starts_a_job(order) }
  claim are_in_sequence(stops + starts)
}

proof fn near_is_foreseen(state: Prefetcher, forecast: Forecast) {
  require state.is_seen_by(forecast)
  claim state.foresees_near(forecast)

  prove every strip: Size {
    if state.is_near(strip) { forecast.is_coming(strip) }
  } by {
    near_is_coming(forecast, strip)
  }
}
