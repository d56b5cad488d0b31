// Says who gets memory first, among the strips that are off screen.
//
// While a landing would show a strip that's off screen, the budget goes in turns:
// - The coming strips share turn 0.
// - The landings' strips follow, with a turn each, in landing order.
// - All the others share the last turn.
// Within a turn, the strip that's due soonest goes first, but a picture that's held has an
// advantage over one that isn't decoded yet.
//
// With no such landing, every strip is in turn 0, so the advantage applies across the edge of the
// coming strips too. That edge moves with each change of pace, and a strip that lost its picture on
// crossing it would soon be decoded again. A landing forces the sharper line, since it has to go
// after every coming strip (rule 10 in NOTES.md) and still before all the others (rule 11).
//
// A hidden window has no coming strips and no landings, and starts no decode. The strips that were
// last on screen go first (rule 9), and then those that are due soonest.

must only panic explicitly

import ./forecast { Forecast, has_guess }
import ./landings { LandingStrips }
import ./page { Span }
import ./pictures { Picture }

// The strip's turn for the budget. The lowest goes first.
pub fn turn(strip: Size, forecast: Forecast, landings: LandingStrips) -> Size {
  claim if landings.are_distant(forecast)
      and landings.are_none_if_hidden(forecast)
      and strip < forecast.page.strips.size {
    result
      == if forecast.visible.has(strip)
          or forecast.is_coming(strip)
          or not landings.is_any_offscreen {
            0
          } else {
            1 + (landings.strips.find(strip) else landings.strips.size)
          }
  }

  if not landings.is_any_offscreen or forecast.is_within_horizon(strip) { return 0 }
  1 + (landings.place(strip) else landings.strips.size)
}

// The strips that may get a new picture off screen, in turn, and the coming ones soonest first.
pub fn queue(forecast: Forecast, landings: LandingStrips) -> List<Size> {
  proved require landings.are_distant(forecast)
  claim result.all_distinct(strip => strip)
  claim every strip: Size { result.has(strip) == is_queued(strip, forecast, landings) }
  claim every later in 0..result.size {
    every earlier in 0..later {
      turn(result[earlier], forecast, landings) <= turn(result[later], forecast, landings)
    }
  }

  guesses = forecast.guesses()
  var strips = List<Size>()
  strips.reserve(guesses.size + landings.strips.size)
  for at, guess in guesses {
    invariant strips.all_distinct(strip => strip)
    invariant every strip in strips {
      forecast.is_coming(strip)
        and not forecast.is_passed(strip)
        and has_guess(guesses[..at], strip)
    }

    invariant every earlier in guesses[..at] {
      forecast.is_passed(earlier.strip) or strips.has(earlier.strip)
    }

    // If it was released, that was for a strip ahead, and the next one would push it out again.
    if not forecast.is_passed(guess.strip) { strips.push(guess.strip) }
  }

  prove every strip in strips {
    turn(strip, forecast, landings) == 0 and not landings.has(strip)
  }

  prove every at, strip in landings.strips { turn(strip, forecast, landings) == at + 1 }
  strips.extend(landings.strips)
  strips
}

pub spec fn is_queued(strip: Size, forecast: Forecast, landings: LandingStrips) -> Bool {
  (forecast.is_coming(strip) and not forecast.is_passed(strip)) or landings.has(strip)
}

// A picture that's held counts as needed this much sooner than one that isn't. Otherwise two strips
// at the edge of the budget would push each other out with every change of pace.
const held_advantage = 2.0

// What a strip has on its side in asking for a new picture's room.
pub data Bid { turn: Size, due: F64 }

pub fn Bid.new(strip: Size, forecast: Forecast, landings: LandingStrips) -> Bid {
  Bid { turn: turn(strip, forecast, landings), due: forecast.due(strip) }
}

// Whether the picture keeps its room against the bid. A landing's strip has its turn to itself, so
// only a coming strip's bid goes by the times.
pub fn Bid.loses_to(self, held: Picture, forecast: Forecast, landings: LandingStrips) -> Bool {
  (@turn > 0 or forecast.due(held.job.strip) <= @due * held_advantage)
    and turn(held.job.strip, forecast, landings) <= @turn
}

// Puts the pictures that are held in the order that they get the budget.
pub fn sort_for_keeping(
  edit offscreen: List<Picture>,
  forecast: Forecast,
  landings: LandingStrips,
  last_seen: Span,
) {
  proved require landings.are_none_if_hidden(forecast)
  claim is_permutation(offscreen, old offscreen)
  claim every later in 0..offscreen.size {
    every earlier in 0..later {
      turn(offscreen[earlier].job.strip, forecast, landings)
        <= turn(offscreen[later].job.strip, forecast, landings)
    }
  }

  claim if forecast.view.height == 0 {
    every later in 0..offscreen.size {
      every earlier in 0..later {
        hidden_rank(offscreen[earlier], last_seen) <= hidden_rank(offscreen[later], last_seen)
      }
    }
  }

  offscreen.sort_by(picture => forecast.due(picture.job.strip))
  if forecast.view.height == 0 {
    offscreen.sort_by(picture => hidden_rank(picture, last_seen))
  } else if landings.is_any_offscreen {
    offscreen.sort_by(picture => turn(picture.job.strip, forecast, landings))
  }
}

// The order in a hidden window. The strips that were last on screen come first, from the top down,
// and a picture that was drawn comes before its strip's decodes. All the other pictures tie.
pub fn hidden_rank(picture: Picture, last_seen: Span) -> Int {
  if not last_seen.has(picture.job.strip) { return Int.max_value() }
  2 * picture.job.strip + Int(not picture.is_ready)
}
