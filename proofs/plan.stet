// The proof of `Prefetcher.plan`. It serves the screen, and then makes its guesses.

part of comicscroll

// What `plan` does, apart from what it claims of the coming strips and the landings.
spec fn is_planned(before: Prefetcher, orders: [Order], after: Prefetcher) -> Bool {
  keeps_rules = after.puts_screen_first(orders)
    and after.advances_screen()
    and after.keeps_screen_work(before)
    and after.releases_only_offscreen(orders)
    and after.is_within_budget()
    and after.fetches_only_open(orders)
    and after.keeps_place(before.pictures.held, orders)
    and after.starts_only_useful(orders)
    and before.repeats_nothing(orders)

  keeps_rules
    and after.remembers_screen(before.last_seen)
    and after.records(orders)
    and issues_tickets(orders, before.tickets, after.tickets)
    and are_in_sequence(orders)
    and (every order in orders { order.action != :show })
    and keeps_downloads(:tick, before.downloads.running, orders, after.downloads.running)
    and keeps_decodes(:tick, before.pictures.held, orders, after.pictures.held)
    and keeps_pictures(before.pictures, orders, after.pictures)
    and after.pictures.outdated == before.pictures.outdated
    and before.cancels_only_running(:tick, orders)
}

// Whether the strips on screen have kept their pictures, their decodes and their useful downloads.
spec fn Prefetcher.keeps_screen_work(self, before: Prefetcher) -> Bool {
  (every job in before.downloads.running { @keeps_for_screen(job) })
    and every picture in before.pictures.held {
      if @is_on_screen(picture.job.strip) { @pictures.held.has(picture) }
    }
}

// `self` is the prefetcher as it was before the orders.
spec fn Prefetcher.repeats_nothing(self, orders: [Order]) -> Bool {
  (every job in @downloads.running { not orders_again(job, orders) }) and every order in orders {
    if order.action is :decode | :sharpen { not @has_picture(order.job.strip, order.job.quality) }
  }
}

// Whether the two agree on all that `plan` goes by, and doesn't change.
spec fn have_same_facts(before: Prefetcher, after: Prefetcher) -> Bool {
  identical(before.page, after.page)
    and identical(before.files, after.files)
    and identical(before.motion, after.motion)
    and before.view == after.view
    and before.now == after.now
    and before.pictures.outdated == after.pictures.outdated
}

// The first half of `plan` only starts jobs, and those are just what the screen needs.
spec fn is_served(before: Prefetcher, orders: [Order], after: Prefetcher) -> Bool {
  have_same_facts(before, after)
    and are_starts(orders, before, after)
    and are_new(orders, before.tickets, after.tickets)
    and (every order in orders { after.is_on_screen(order.job.strip) })
    and (every job in before.downloads.running { after.downloads.running.has(job) })
    and (every picture in before.pictures.held { after.pictures.held.has(picture) })
    and after.starts_only_useful(orders)
    and before.repeats_nothing(orders)
    and after.advances_screen()
}

// This requires what `decode_visible` and `fetch_visible` claim.
proof fn screen_is_served(
  before: Prefetcher,
  decodes: [Order],
  fetches: [Order],
  after: Prefetcher,
  forecast: Forecast,
) {
  require have_same_facts(before, after), after.is_seen_by(forecast)
  require are_new(decodes + fetches, before.tickets, after.tickets)
  require pictures.are_begun(decodes, before.pictures.held, after.pictures.held)
  require every order in decodes {
    forecast.visible.has(order.job.strip)
      and before.pictures.next_to_decode(order.job.strip, after.page, after.files)
        == order.job.quality
  }

  require every job in before.downloads.running { after.downloads.running.has(job) }
  require every job in after.downloads.running {
    before.downloads.running.has(job) or fetches.has(Order { action: :fetch, job })
  }

  require every order in fetches {
    Job { strip, quality, .. } = order.job
    order.action == :fetch
      and after.downloads.running.has(order.job)
      and forecast.visible.has(strip)
      and downloads.is_useful(order.job, after.page, after.files)
      and not downloads.has_image(before.downloads.running, strip, quality)
      and not after.files.is_waiting_out(strip, quality, after.now)
      and (quality == :sharp or not after.pictures.has_outdated_sharp(strip))
  }

  require every strip in forecast.visible.first..forecast.visible.end {
    after.pictures.next_to_decode(strip, forecast.page, after.files) is none
      and after.downloads.has_next(strip, forecast, after.files, after.pictures, after.now)
  }

  claim is_served(before, decodes + fetches, after)

  prove every order in decodes {
    after.pictures.held.has(Picture { job: order.job, is_ready: false })
  }

  prove after.starts_only_useful(decodes) and after.starts_only_useful(fetches)
  prove after.records(decodes) and after.records(fetches)
}

// What `memory.share_out` claims, apart from whose turn it is.
spec fn are_decodes_shared(
  before: Prefetcher,
  changes: Changes,
  after: Prefetcher,
  forecast: Forecast,
) -> Bool {
  after.is_within_budget()
    and after.pictures.leaves_room(forecast.visible, after.limits.decoders)
    and eviction.are_removed(
      changes.stops, before.pictures.held, after.pictures.held, forecast.visible,
    )
    and (every order in changes.starts {
      order.action is :decode | :sharpen
        and is_decoding(order.job, after.pictures.held)
        and not forecast.visible.has(order.job.strip)
        and before.pictures.next_to_decode(order.job.strip, forecast.page, after.files)
          == order.job.quality
    })
    and (every picture in after.pictures.held {
      before.pictures.held.has(picture)
        or (not picture.is_ready and orders_decode(picture.job, changes.starts))
    })
    and (after.view.height > 0 or every order in changes.stops {
      eviction.is_crowded_out(
        order, after.pictures.held, forecast, after.last_seen, after.limits.offscreen_bytes,
        after.limits.decoders,
      )
    })
}

// What `Downloads.follow` claims, apart from which wishes it grants.
spec fn are_connections_shared(
  before: Prefetcher,
  changes: Changes,
  after: Prefetcher,
  forecast: Forecast,
  wanted: [Wish],
) -> Bool {
  after.downloads.leaves_room(forecast.visible, after.limits.connections)
    and downloads.are_stopped(changes.stops, before.downloads.running, after.downloads.running)
    and downloads.are_wished(changes.starts, wanted, before.downloads.running)
    and (every order in changes.starts { after.downloads.running.has(order.job) })
    and (every job in after.downloads.running {
      after.page.is_open(job.strip)
        and (before.downloads.running.has(job) or changes.starts.has(Order { action: :fetch, job }))
    })
    and every job in before.downloads.running {
      after.keeps_for_screen(job)
        and (after.downloads.running.has(job) or changes.stops.has(Order { action: :cancel, job }))
    }
}

proof fn halves_join(
  before: Prefetcher,
  for_screen: [Order],
  served: Prefetcher,
  decoding: Changes,
  fetching: Changes,
  after: Prefetcher,
  orders: [Order],
  forecast: Forecast,
  landings: LandingStrips,
  wanted: [Wish],
) {
  spec stops = fetching.stops + decoding.stops
  spec starts = for_screen + decoding.starts + fetching.starts

  require orders == stops + starts
  require is_served(before, for_screen, served), have_same_facts(served, after)
  require after.is_seen_by(forecast), after.remembers_screen(before.last_seen)
  require are_decodes_shared(served, decoding, after, forecast)
  require are_connections_shared(served, fetching, after, forecast, wanted)
  require are_new(decoding.starts + fetching.starts, served.tickets, after.tickets)
  require wishes.are_sound(wanted, forecast, landings, after.files)
  require every wish in wanted { not after.is_waiting_out(wish.strip, wish.quality) }

  claim is_planned(before, orders, after)
  claim every order: Order {
    (orders.has(order) and lets_go(order, before.pictures.held)) == decoding.stops.has(order)
  }

  screen_stays_served(served, after)
  prove after.starts_only_useful(decoding.starts) and after.starts_only_useful(fetching.starts)
  prove after.records(for_screen)
  prove every order in fetching.stops {
    before.downloads.running.has(order.job) and not is_decoding(order.job, after.pictures.held)
  }

  prove every order in decoding.stops {
    picture = Picture { job: order.job, is_ready: order.action == :release }
    before.pictures.held.has(picture)
      and not after.pictures.held.has(picture)
      and not after.downloads.running.has(order.job)
  }

  prove every job in after.downloads.running {
    before.downloads.running.has(job)
      or for_screen.has(Order { action: :fetch, job })
      or fetching.starts.has(Order { action: :fetch, job })
  }

  prove every picture in after.pictures.held {
    before.pictures.held.has(picture)
      or (not picture.is_ready
        and (orders_decode(picture.job, for_screen) or orders_decode(picture.job, decoding.starts)))
  }

  // The account has changed by just what the orders say.
  prove are_stops(stops, before, after) and are_starts(starts, before, after)
  account_is_kept(stops, starts, before, after)
  stops_come_first(stops, starts)
  prove every order in fetching.stops { not lets_go(order, before.pictures.held) }
}

// Whether the orders take out of the account just what it has lost.
spec fn are_stops(orders: [Order], before: Prefetcher, after: Prefetcher) -> Bool {
  (every order in orders {
    picture = Picture { job: order.job, is_ready: order.action == :release }
    order.action is :cancel | :release
      and not after.downloads.running.has(order.job)
      and not after.pictures.held.has(picture)
      and (before.pictures.held.has(picture)
        or (order.action == :cancel and before.downloads.running.has(order.job)))
  })
    and (every job in before.downloads.running {
      after.downloads.running.has(job) or orders.has(Order { action: :cancel, job })
    })
    and every picture in before.pictures.held {
      after.pictures.held.has(picture) or orders.has(pictures.removal(picture))
    }
}

// Whether the orders put into the account just what it has gained.
spec fn are_starts(orders: [Order], before: Prefetcher, after: Prefetcher) -> Bool {
  (every order in orders { starts_a_job(order) })
    and after.records(orders)
    and (every job in after.downloads.running {
      before.downloads.running.has(job) or orders.has(Order { action: :fetch, job })
    })
    and every picture in after.pictures.held {
      before.pictures.held.has(picture)
        or (not picture.is_ready and orders_decode(picture.job, orders))
    }
}

proof fn account_is_kept(stops: [Order], starts: [Order], before: Prefetcher, after: Prefetcher) {
  require are_stops(stops, before, after), are_starts(starts, before, after)
  require before.pictures.outdated == after.pictures.outdated

  spec orders = stops + starts
  claim keeps_downloads(:tick, before.downloads.running, orders, after.downloads.running)
  claim keeps_decodes(:tick, before.pictures.held, orders, after.pictures.held)
  claim keeps_pictures(before.pictures, orders, after.pictures)
  claim before.cancels_only_running(:tick, orders)
}

spec fn Prefetcher.is_seen_by(self, forecast: Forecast) -> Bool {
  identical(forecast.page, @page) and forecast.view == @view and identical(forecast.motion, @motion)
}

// The guesses leave the screen's work alone.
proof fn screen_stays_served(before: Prefetcher, after: Prefetcher) {
  require before.advances_screen(), have_same_facts(before, after), after.keeps_screen_work(before)
  claim after.advances_screen()
}

proof fn wishes_are_enough(
  state: Prefetcher,
  forecast: Forecast,
  landings: LandingStrips,
  wanted: [Wish],
) {
  require state.is_seen_by(forecast), landings.are_distant(forecast)
  require state.downloads.puts_coming_first(wanted, forecast, landings)
  require state.downloads.grants(wanted, forecast.visible, landings, state.limits.connections)
  require wishes.has_landings(wanted, landings.strips, forecast, state.files, state.now)
  require wishes.has_coming(wanted, forecast, state.files, state.link, state.now)

  claim state.puts_ahead_first(forecast, wanted)
  claim state.foresees_near(forecast) and state.fetches_ahead(forecast)
  claim state.spares_connections(forecast, landings)
  claim state.fetches_landings(landings)

  near_is_foreseen(state, forecast)
  prove every strip: Size {
    if forecast.is_coming(strip) { not landings.has(strip) }
  }
}

// `stops` is the orders that let go of a picture or a decode that there was `before`.
proof fn turns_are_kept(
  state: Prefetcher,
  forecast: Forecast,
  landings: LandingStrips,
  before: [Picture],
  stops: [Order],
  orders: [Order],
) {
  spec budget = state.limits.offscreen_bytes

  require state.is_seen_by(forecast)
  require landings.are_of(state.landings, forecast), landings.are_none_if_hidden(forecast)
  require state.fetches_ahead(forecast), state.fetches_landings(landings)
  require every order: Order {
    (orders.has(order) and lets_go(order, before)) == stops.has(order)
  }

  require every order in stops {
    costs.is_too_large(
      state.pictures.held, order.job.strip, order.job.quality, forecast, landings, budget,
    ) or (order.action == :cancel and state.decoders_in_use() >= state.limits.decoders)
  }

  require not stops.is_empty()
    or memory.is_busy(
      state.pictures, forecast, landings, state.files, budget, state.limits.decoders,
    )

  claim state.takes_turns(forecast, landings, before, orders)
  claim state.has_landings_ready(forecast, landings, orders)
  claim state.has_near_landings_ready(forecast, orders)

  prove if not stops.is_empty() { orders.has(stops[0]) and lets_go(stops[0], before) }
  prove state.decodes_in_turn(forecast, landings, before, orders)
  landings_are_ready(state, forecast, landings, before, orders)
  near_landings_are_ready(state, forecast, landings, before, orders)
}

proof fn landings_are_ready(
  state: Prefetcher,
  forecast: Forecast,
  landings: LandingStrips,
  before: [Picture],
  orders: [Order],
) {
  require state.fetches_landings(landings),
    state.decodes_in_turn(forecast, landings, before, orders)
  claim state.has_landings_ready(forecast, landings, orders)
}

proof fn near_landings_are_ready(
  state: Prefetcher,
  forecast: Forecast,
  landings: LandingStrips,
  before: [Picture],
  orders: [Order],
) {
  require state.is_seen_by(forecast)
  require landings.are_of(state.landings, forecast), landings.are_none_if_hidden(forecast)
  require state.fetches_ahead(forecast), state.decodes_in_turn(forecast, landings, before, orders)
  claim state.has_near_landings_ready(forecast, orders)

  if landings.is_any_offscreen {
    costs.coming_go_first(state.pictures.held, forecast, landings)
  }
}

proof fn stops_come_first(stops: [Order], starts: [Order]) {
  require are_distinct(stops), every order in stops { order.action is :cancel | :release }
  require are_distinct(starts), every order in starts { starts_a_job(order) }
  claim are_in_sequence(stops + starts)
}

proof fn near_is_foreseen(state: Prefetcher, forecast: Forecast) {
  require state.is_seen_by(forecast)
  claim state.foresees_near(forecast)

  prove every strip: Size {
    if state.is_near(strip) { forecast.is_coming(strip) }
  } by {
    near_is_coming(forecast, strip)
  }
}
