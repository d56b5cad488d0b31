// Three simpler promises that follow from what `Prefetcher.report` claims, so it needn't claim them
// too. They don't ask which job is next or whose turn it is, so they'd catch a slip in saying that.

part of comicscroll

pub proof fn advancing_serves_screen(state: Prefetcher) {
  require state.advances_screen()
  claim state.serves_screen()
}

pub proof fn turns_use_spare_room(
  event: Event,
  before: Pictures,
  orders: [Order],
  state: Prefetcher,
  forecast: Forecast,
  landings: LandingStrips,
) {
  spec current = apart_from_outdated(orders, event, before)

  require state.is_seen_by(forecast), state.takes_turns(forecast, landings, before.held, current)

  claim state.keeps_what_fits(before.held, current)
  claim state.decodes_ahead(forecast, before.held, orders)

  prove every last_turn: Size {
    costs.cost_up_to(state.pictures.held, last_turn, forecast, landings)
      <= costs.total_cost(state.pictures.held, state.page, state.view)
  }
}

// The harm that rule 1 is against: an open strip on screen left blank, or left rough outside a
// skim, with nothing being done about it. The only excuse is a failure that's being waited out.
spec fn Prefetcher.serves_screen(self) -> Bool {
  every strip: Size {
    if @is_on_screen(strip) and @page.is_open(strip) { @serves(strip) }
  }
}

spec fn Prefetcher.serves(self, strip: Size) -> Bool {
  if any job in @downloads.running { job.strip == strip } { return true }

  has_picture = any picture in @pictures.held { picture.job.strip == strip }
  has_sharp = any picture in @pictures.held {
    picture.job.strip == strip and picture.job.quality == :sharp
  }

  is_sharp_waiting = @is_waiting_out(strip, :sharp)
  if has_picture or @stays_sharp(strip) {
    return has_sharp or is_sharp_waiting or @motion.mode() == :skimming
  }

  is_sharp_waiting and @is_waiting_out(strip, :rough)
}

// A library that kept nothing would be within any budget. So a picture only goes if it doesn't fit,
// and a decode also if the decoders are taken or a sharp one has overtaken it.
spec fn Prefetcher.keeps_what_fits(self, before: [Picture], orders: [Order]) -> Bool {
  every order in orders {
    if lets_go(order, before) and @has_room_for(order.job.strip, order.job.quality) {
      order.action == :cancel
        and (@decoders_in_use() >= @limits.decoders or is_overtaken(order.job, orders))
    }
  }
}

// A strip that's coming is decoded from its best file, if there's a free decoder and it
// fits. One behind may wait until the reader rests. Room that a report makes by letting go of a
// picture may be left until the next one.
spec fn Prefetcher.decodes_ahead(
  self,
  forecast: Forecast,
  before: [Picture],
  orders: [Order],
) -> Bool {
  (any order in orders { lets_go(order, before) })
    or @decoders_in_use() >= @limits.decoders
    or every strip: Size {
      if forecast.is_coming(strip)
          and @page.is_open(strip)
          and (@motion.is_at_rest() or not @is_behind(strip)) {
        @uses_best_file(strip)
          or not @has_room_for(strip, if @files.has(strip, :sharp) { :sharp } else { :rough })
      }
    }
}

spec fn Prefetcher.has_room_for(self, strip: Size, quality: Quality) -> Bool {
  costs.total_cost(@pictures.held, @page, @view) + costs.cost(strip, quality, @page, @view)
    <= @limits.offscreen_bytes
}
