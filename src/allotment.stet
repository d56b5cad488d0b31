// Chooses which strips to decode off screen.

must only panic explicitly

import ./costs { cost_up_to, is_too_large, total_cost, wished_cost, wished_up_to }
import ./files { Files }
import ./forecast { Forecast }
import ./landings { LandingStrips }
import ./orders { Order, Tickets, are_new }
import ./page { Span }
import ./pictures { Pictures, are_begun }
import ./turns { is_queued, turn }
import ./wishes { Wish }

// Decodes to start ahead of the reader, and the part of the budget that's left for what's held.
pub data Allotment { decodes: List<Wish>, bytes_left: u64 }

// Chooses a decode for each strip in the queue whose picture fits beside those that go before it.
pub fn choose(
  pictures: Pictures,
  forecast: Forecast,
  landings: LandingStrips,
  files: Files,
  budget: u64,
  decoders: u32,
) -> Allotment {
  proved require landings.are_distant(forecast) and landings.are_none_if_hidden(forecast)
  claim wished_cost(result.decodes, forecast.page, forecast.view) + result.bytes_left == budget
  claim result.decodes.is_empty() or result.decodes.size + pictures.decode_count() <= decoders
  claim lacks_all(pictures, result.decodes, forecast.visible)
  claim if forecast.view.height == 0 { result.decodes.is_empty() }
  claim every wish in result.decodes {
    pictures.next_to_decode(wish.strip, forecast.page, files) == wish.quality
  }

  claim spares_earlier(pictures, result.decodes, result.bytes_left, budget, forecast, landings)
  claim result.decodes.size + pictures.decode_count() >= decoders or every strip: Size {
    if is_queued(strip, forecast, landings) {
      is_allotted(pictures, strip, result.decodes, budget, forecast, landings, files)
    }
  }

  var decodes = List<Wish>(), bytes_left = budget
  free_decoders = Int(decoders) - pictures.decode_count()
  if free_decoders <= 0 { return Allotment { decodes, bytes_left } }

  // The room only shrinks from one strip to the next, so a size that didn't fit needn't be tried
  // again.
  var too_large = Int.max_value()
  strips = turns.queue(forecast, landings)
  for at, strip in strips {
    invariant wished_cost(decodes, forecast.page, forecast.view) + bytes_left == budget
    invariant decodes.size <= free_decoders and lacks_all(pictures, decodes, forecast.visible)
    invariant every wish in decodes {
      strips[..at].has(wish.strip)
        and pictures.next_to_decode(wish.strip, forecast.page, files) == wish.quality
    }

    invariant spares_earlier(pictures, decodes, bytes_left, budget, forecast, landings)
    invariant too_large == Int.max_value()
      or (at > 0
        and cost_up_to(pictures.held, turn(strips[at - 1], forecast, landings), forecast, landings)
            + too_large
          > bytes_left)
    invariant every earlier in strips[..at] {
      is_allotted(pictures, earlier, decodes, budget, forecast, landings, files)
    }

    spec own_turn = turn(strip, forecast, landings)
    prove every earlier in 0..own_turn + 1 {
      cost_up_to(pictures.held, earlier, forecast, landings)
        <= cost_up_to(pictures.held, own_turn, forecast, landings)
    } by {
      costs.later_costs_more(pictures.held, earlier, own_turn, forecast, landings)
    }

    prove every wish in decodes { turn(wish.strip, forecast, landings) <= own_turn }
    prove every later: Size {
      if later >= own_turn {
        wished_up_to(decodes, later, forecast, landings) + bytes_left == budget
      }
    } by {
      costs.all_are_wished(decodes, later, forecast, landings)
    }

    if decodes.size >= free_decoders { break }
    quality = pictures.next_to_decode(strip, forecast.page, files) else continue

    bytes = forecast.page.image_size(strip, quality).decoded_bytes
    if bytes >= too_large { continue }

    spoken_for = costs.bytes_before(pictures.held, strip, forecast, landings)
    if bytes <= bytes_left and spoken_for <= bytes_left - bytes {
      decodes.push(Wish { strip, quality })
      bytes_left -= bytes
    } else {
      too_large = bytes
    }
  }

  Allotment { decodes, bytes_left }
}

// Starts the decodes of an allotment, once room has been made for them.
pub fn start(
  edit pictures: Pictures,
  decodes: [Wish],
  forecast: Forecast,
  edit tickets: Tickets,
) -> List<Order> {
  proved require lacks_all(pictures, decodes, forecast.visible) and pictures.are_issued(tickets)
  claim are_begun(result, old pictures.held, pictures.held)
    and are_new(result, old tickets, tickets)
  claim result.size == decodes.size and every at, order in result {
    order.job.strip == decodes[at].strip and order.job.quality == decodes[at].quality
  }

  claim every order in result { not forecast.visible.has(order.job.strip) }
  claim pictures.decode_count() == (old pictures).decode_count() + decodes.size
  claim total_cost(pictures.held, forecast.page, forecast.view)
    == total_cost(old pictures.held, forecast.page, forecast.view)
      + wished_cost(decodes, forecast.page, forecast.view)

  var orders = List<Order>()
  for wish in decodes {
    orders.push(pictures.start(tickets.issue(wish.strip, wish.quality)))
  }

  orders
}

// Whether each decode is for a different offscreen strip, which it would make better.
pub spec fn lacks_all(pictures: Pictures, decodes: [Wish], visible: Span) -> Bool {
  decodes.all_distinct(wish => wish.strip) and every wish in decodes {
    not visible.has(wish.strip) and not pictures.covers(wish.strip, wish.quality)
  }
}

// Whether a strip that has a better file than picture gets its decode, unless it's too large beside
// the pictures and the decodes whose turn is no later.
pub spec fn is_allotted(
  pictures: Pictures,
  strip: Size,
  decodes: [Wish],
  budget: Int,
  forecast: Forecast,
  landings: LandingStrips,
  files: Files,
) -> Bool {
  quality = pictures.next_to_decode(strip, forecast.page, files) else return true
  room = budget - wished_up_to(decodes, turn(strip, forecast, landings), forecast, landings)
  decodes.has(Wish { strip, quality })
    or is_too_large(pictures.held, strip, quality, forecast, landings, room)
}

// Whether each decode leaves room for all the pictures whose turn is earlier.
spec fn spares_earlier(
  pictures: Pictures,
  decodes: [Wish],
  bytes_left: Int,
  budget: Int,
  forecast: Forecast,
  landings: LandingStrips,
) -> Bool {
  every last_turn: Size {
    wished_up_to(decodes, last_turn, forecast, landings) + bytes_left == budget
      or cost_up_to(pictures.held, last_turn, forecast, landings) <= bytes_left
  }
}
