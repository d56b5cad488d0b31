// Lemmas about the memory that's taken up to a strip's turn.

part of costs

pub proof fn later_costs_more(
  held: [Picture],
  early: Int,
  late: Int,
  forecast: Forecast,
  landings: LandingStrips,
) {
  require early <= late
  claim 0
    <= cost_up_to(held, early, forecast, landings)
    <= cost_up_to(held, late, forecast, landings)

  if held.size > 0 {
    later_costs_more(held[..held.size - 1], early, late, forecast, landings)
  }
}

pub proof fn all_cost_most(
  held: [Picture],
  last_turn: Int,
  forecast: Forecast,
  landings: LandingStrips,
) {
  claim cost_up_to(held, last_turn, forecast, landings)
    <= total_cost(held, forecast.page, forecast.view)
  claim if every picture in held { turn(picture.job.strip, forecast, landings) <= last_turn } {
    cost_up_to(held, last_turn, forecast, landings)
      == total_cost(held, forecast.page, forecast.view)
  }

  if held.size > 0 {
    all_cost_most(held[..held.size - 1], last_turn, forecast, landings)
  }
}

pub proof fn part_costs_less(
  some_of: [Picture],
  held: [Picture],
  last_turn: Int,
  forecast: Forecast,
  landings: LandingStrips,
) {
  require some_of.all_distinct(picture => picture.job.ticket),
    every picture in some_of { held.has(picture) }
  decreases some_of.size
  claim cost_up_to(some_of, last_turn, forecast, landings)
    <= cost_up_to(held, last_turn, forecast, landings)

  if some_of.last() is some(last) and held.find(last) is some(at) {
    part_costs_less(some_of[..some_of.size - 1], held.without(at), last_turn, forecast, landings)
  }
}

pub proof fn all_are_wished(
  wishes: [Wish],
  last_turn: Int,
  forecast: Forecast,
  landings: LandingStrips,
) {
  require every wish in wishes { turn(wish.strip, forecast, landings) <= last_turn }
  claim wished_up_to(wishes, last_turn, forecast, landings)
    == wished_cost(wishes, forecast.page, forecast.view)

  if wishes.size > 0 {
    all_are_wished(wishes[..wishes.size - 1], last_turn, forecast, landings)
  }
}

pub proof fn started_cost(
  orders: [Order],
  wishes: [Wish],
  last_turn: Int,
  forecast: Forecast,
  landings: LandingStrips,
) {
  require orders.size == wishes.size
  require every at, order in orders {
    order.job.strip == wishes[at].strip and order.job.quality == wishes[at].quality
  }

  spec started = orders.map(order => Picture { job: order.job, is_ready: false })
  claim cost_up_to(started, last_turn, forecast, landings)
    == wished_up_to(wishes, last_turn, forecast, landings)

  if orders.size > 0 {
    started_cost(
      orders[..orders.size - 1],
      wishes[..wishes.size - 1],
      last_turn,
      forecast,
      landings,
    )
  }
}

pub proof fn coming_go_first(held: [Picture], forecast: Forecast, landings: LandingStrips) {
  require landings.are_none_if_hidden(forecast), landings.is_any_offscreen
  claim cost_up_to(held, 0, forecast, landings) == coming_cost(held, forecast)

  if held.size > 0 { coming_go_first(held[..held.size - 1], forecast, landings) }
}
