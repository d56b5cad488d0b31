// Shares out the budget and the decoders among the strips that are off screen.

must only panic explicitly

import ./allotment { is_allotted }
import ./costs { cost, cost_up_to, is_too_large, total_cost, wished_up_to }
import ./eviction { are_removed, is_crowded_out }
import ./files { Files }
import ./forecast { Forecast }
import ./landings { LandingStrips }
import ./orders { Changes, Tickets, are_new, orders_decode }
import ./page { Span }
import ./pictures { Picture, Pictures }
import ./turns { is_queued, turn }

// Chooses the decodes to start, lets go of what's in their way or over the limits, and starts them.
// turns.stet says who goes first.
pub fn share_out(
  edit pictures: Pictures,
  forecast: Forecast,
  landings: LandingStrips,
  last_seen: Span,
  files: Files,
  budget: u64,
  decoders: u32,
  edit tickets: Tickets,
) -> Changes {
  proved require pictures.are_issued(tickets)
  proved require landings.are_distant(forecast) and landings.are_none_if_hidden(forecast)
  claim are_new(result.starts, old tickets, tickets)
  claim total_cost(pictures.held, forecast.page, forecast.view) <= budget
  claim pictures.leaves_room(forecast.visible, decoders)
  claim are_removed(result.stops, old pictures.held, pictures.held, forecast.visible)
  claim every order in result.starts {
    order.action is :decode | :sharpen
      and pictures.held.has(Picture { job: order.job, is_ready: false })
      and not forecast.visible.has(order.job.strip)
      and (old pictures).next_to_decode(order.job.strip, forecast.page, files) == order.job.quality
  }

  claim every picture in pictures.held {
    (old pictures.held).has(picture)
      or (not picture.is_ready and orders_decode(picture.job, result.starts))
  }

  claim every order in result.stops {
    is_too_large(pictures.held, order.job.strip, order.job.quality, forecast, landings, budget)
      or (order.action == :cancel and pictures.decode_count() >= decoders)
  }

  claim not result.stops.is_empty()
    or is_busy(pictures, forecast, landings, files, budget, decoders)
  claim if forecast.view.height == 0 {
    every order in result.stops {
      is_crowded_out(order, pictures.held, forecast, last_seen, budget, decoders)
    }
  }

  allotted = allotment.choose(pictures, forecast, landings, files, budget, decoders)
  stops = eviction.trim(edit pictures, forecast, landings, last_seen, allotted.bytes_left, decoders)
  spec kept = pictures.held
  starts = allotment.start(edit pictures, allotted.decodes, forecast, edit tickets)

  // The rest is proof, apart from the last line.
  prove every last_turn: Size {
    cost_up_to(pictures.held, last_turn, forecast, landings)
      == cost_up_to(kept, last_turn, forecast, landings)
        + wished_up_to(allotted.decodes, last_turn, forecast, landings)
  } by {
    costs.started_cost(starts, allotted.decodes, last_turn, forecast, landings)
  }

  prove every last_turn: Size {
    if stops.is_empty() {
      cost_up_to(old pictures.held, last_turn, forecast, landings)
        <= cost_up_to(kept, last_turn, forecast, landings)
    }
  } by {
    costs.part_costs_less(old pictures.held, kept, last_turn, forecast, landings)
  }

  prove if stops.is_empty() and pictures.decode_count() < decoders {
    every strip: Size {
      if is_queued(strip, forecast, landings) {
        is_allotted(old pictures, strip, allotted.decodes, budget, forecast, landings, files)
      }
    }
  }

  // A picture that goes wouldn't have fit even without the decodes whose turn is later.
  prove every order in stops {
    last_turn = turn(order.job.strip, forecast, landings)
    cost_up_to(kept, last_turn, forecast, landings)
        + cost(order.job.strip, order.job.quality, forecast.page, forecast.view)
      <= cost_up_to(old pictures.held, last_turn, forecast, landings)
  } by {
    costs.part_costs_less(
      kept + [Picture { job: order.job, is_ready: order.action == :release }],
      old pictures.held,
      turn(order.job.strip, forecast, landings),
      forecast,
      landings,
    )
  }

  Changes { stops, starts }
}

// Whether every decode that's wanted off screen is waiting for a decoder or for room.
pub spec fn is_busy(
  pictures: Pictures,
  forecast: Forecast,
  landings: LandingStrips,
  files: Files,
  budget: u64,
  decoders: u32,
) -> Bool {
  pictures.decode_count() >= decoders or every strip: Size {
    if is_queued(strip, forecast, landings)
        and pictures.next_to_decode(strip, forecast.page, files) is some(quality) {
      is_too_large(pictures.held, strip, quality, forecast, landings, budget)
    }
  }
}
