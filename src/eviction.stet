// Chooses which pictures to release, and which decodes to cancel.

must only panic explicitly

import ./costs { charge, cost, cost_up_to, is_too_large, total_cost }
import ./forecast { Forecast }
import ./landings { LandingStrips }
import ./orders { Job, Order, are_distinct }
import ./page { Span }
import ./pictures { Picture, Pictures, removal }
import ./turns { hidden_rank, turn }

// Lets go of the offscreen pictures that matter least, until the rest fit in `budget`. Also cancels
// the guesses that hold a decoder which a strip on screen needs.
pub fn trim(
  edit pictures: Pictures,
  forecast: Forecast,
  landings: LandingStrips,
  last_seen: Span,
  budget: u64,
  decoders: u32,
) -> List<Order> {
  proved require landings.are_none_if_hidden(forecast)
  claim total_cost(pictures.held, forecast.page, forecast.view) <= budget
  claim pictures.leaves_room(forecast.visible, decoders)
    and pictures.decode_count() <= (old pictures).decode_count()
  claim are_removed(result, old pictures.held, pictures.held, forecast.visible)
  claim every picture in pictures.held { (old pictures.held).has(picture) }
  claim if result.is_empty() { is_permutation(pictures.held, old pictures.held) }
  claim every order in result {
    is_too_large(pictures.held, order.job.strip, order.job.quality, forecast, landings, budget)
      or (order.action == :cancel and pictures.decode_count() >= decoders)
  }

  claim if forecast.view.height == 0 {
    every order in result {
      is_crowded_out(order, pictures.held, forecast, last_seen, budget, decoders)
    }
  }

  var kept = pictures.held.filter(picture => forecast.visible.has(picture.job.strip))
  var offscreen = pictures.held.filter(picture => not forecast.visible.has(picture.job.strip))
  prove offscreen.all_distinct(picture => picture.job.ticket)
  spec unsorted = offscreen
  turns.sort_for_keeping(edit offscreen, forecast, landings, last_seen)
  proof permutation_distinct(unsorted, offscreen, picture => picture.job.ticket)

  spec onscreen = kept
  prove every other in onscreen { turn(other.job.strip, forecast, landings) == 0 }
  prove onscreen.count(other => not other.is_ready) + offscreen.count(other => not other.is_ready)
    == pictures.held.count(other => not other.is_ready)

  var dropped = List<Picture>(), room = budget, busy = kept.count(picture => not picture.is_ready)
  for at, picture in offscreen {
    invariant total_cost(kept, forecast.page, forecast.view) + room == budget
    invariant if dropped.is_empty() { kept == onscreen + offscreen[..at] }
    invariant every other in dropped {
      cost_up_to(kept, turn(other.job.strip, forecast, landings), forecast, landings)
            + cost(other.job.strip, other.job.quality, forecast.page, forecast.view)
          > budget
        or (not other.is_ready and busy >= decoders)
    }

    invariant every other in kept {
      every later in offscreen[at..] {
        turn(other.job.strip, forecast, landings) <= turn(later.job.strip, forecast, landings)
      }
    }

    invariant busy == kept.count(other => not other.is_ready)
    invariant busy
      <= onscreen.count(other => not other.is_ready)
        + offscreen[..at].count(other => not other.is_ready)
    invariant busy <= decoders
      or every other in kept { other.is_ready or forecast.visible.has(other.job.strip) }
    invariant every other in kept { pictures.held.has(other) }
    invariant kept.all_distinct(other => other.job.ticket)
    invariant dropped.all_distinct(other => other.job.ticket)
    invariant every other in dropped {
      every later in offscreen[at..] { other.job.ticket != later.job.ticket }
    }

    invariant every other in kept {
      every later in offscreen[at..] { other.job.ticket != later.job.ticket }
    }

    invariant every other in onscreen { kept.has(other) }
    invariant every other in dropped { not forecast.visible.has(other.job.strip) }
    invariant every other in dropped {
      pictures.held.has(other) and not kept.has(other) and not offscreen[at..].has(other)
    }

    invariant every other in offscreen[..at] { kept.has(other) or dropped.has(other) }
    invariant if forecast.view.height == 0 {
      every other in kept {
        every later in offscreen[at..] {
          hidden_rank(other, last_seen) <= hidden_rank(later, last_seen)
        }
      }
    }

    invariant if forecast.view.height == 0 {
      every other in dropped {
        is_crowded_out(removal(other), kept, forecast, last_seen, budget, decoders)
      }
    }

    proof costs.all_cost_most(kept, turn(picture.job.strip, forecast, landings), forecast, landings)
    bytes = charge(picture.job, forecast)
    if bytes <= room and (picture.is_ready or busy < decoders) {
      kept.push(picture)
      room -= bytes
      if not picture.is_ready { busy += 1 }
    } else {
      dropped.push(picture)
    }
  }

  prove every other in pictures.held { kept.has(other) or dropped.has(other) }
  pictures.keep_only(kept)
  dropped.map(removal)
}

// Whether the orders let go of just the pictures that have gone, and none of those is on screen.
pub spec fn are_removed(
  orders: [Order],
  before: [Picture],
  after: [Picture],
  visible: Span,
) -> Bool {
  are_distinct(orders)
    and (every order in orders {
      picture = Picture { job: order.job, is_ready: order.action == :release }
      order.action is :release | :cancel
        and not visible.has(order.job.strip)
        and before.has(picture)
        and not after.has(picture)
    })
    and every picture in before { after.has(picture) or orders.has(removal(picture)) }
}

// Whether a picture that goes, if its strip was last on screen, has no room or no decoder even
// beside just the pictures from the top of that screen down to its own strip.
pub spec fn is_crowded_out(
  order: Order,
  kept: [Picture],
  forecast: Forecast,
  last_seen: Span,
  budget: Int,
  decoders: u32,
) -> Bool {
  Job { strip, quality, .. } = order.job
  above = kept.filter(picture => last_seen.first <= picture.job.strip <= strip)
  not last_seen.has(strip)
    or total_cost(above, forecast.page, forecast.view)
        + cost(strip, quality, forecast.page, forecast.view)
      > budget
    or (order.action == :cancel and above.count(picture => not picture.is_ready) >= decoders)
}
