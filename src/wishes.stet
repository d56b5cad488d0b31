// Chooses the images to download ahead of the reader.

must only panic explicitly

import ./files { Files }
import ./forecast { Forecast, Guess }
import ./link { Link }
import ./page { Page, Quality, Span }

pub data Wish { strip: Size, quality: Quality }

// Downloads share the network and readers speed up, so a sharp image needs this many times the time
// that it should take.
const safety_factor = 2.0

// Returns the most urgent first. A blank strip is worse than a rough one, so every rough image
// comes before any sharp one. A strip skips its rough image while the sharp one should be in time.
// If that one stalls, the strip draws nearer, and then gets the rough one after all.
pub fn choose(forecast: Forecast, files: Files, link: Link, now: Duration) -> List<Wish> {
  claim are_sound(result, forecast, files) and are_rough_first(result)
  claim every wish in result { not files.is_resting(wish.strip, wish.quality, now) }

  // Sharp guesses wait for the screen, and a strip that waited with them might be left with
  // nothing.
  Span { first, end } = forecast.visible
  is_screen_sharp = every strip in first..end { not lacks_sharp(strip, forecast.page, files) }
  goal = forecast.motion.goal()

  // The bytes to download until this strip, and all that are due before it, are sharp.
  var backlog = 0.0
  var rough = List<Wish>(), sharp = List<Wish>()
  for Guess { strip, due } in forecast.guesses() {
    if not lacks_sharp(strip, forecast.page, files) { continue }
    backlog += F64(forecast.page.image_size(strip, :sharp).file_bytes)
    next = files.next_to_fetch(strip, goal, now) else continue

    is_in_time = is_screen_sharp and backlog * safety_factor <= link.bytes_per_second() * due
    can_skip_rough = goal == :sharp and is_in_time and not files.is_resting(strip, :sharp, now)
    if next == :sharp or can_skip_rough {
      sharp.push(Wish { strip, quality: :sharp })
    } else {
      rough.push(Wish { strip, quality: :rough })
    }
  }

  rough + sharp
}

// Whether each wish is for an offscreen image whose download would go on once it had begun.
pub spec fn are_sound(wishes: [Wish], forecast: Forecast, files: Files) -> Bool {
  every wish in wishes {
    not forecast.visible.has(wish.strip)
      and forecast.page.is_open(wish.strip)
      and files.would_improve(wish.strip, wish.quality)
      and is_worth_finishing(wish.strip, wish.quality, forecast, files)
  }
}

pub spec fn are_rough_first(wishes: [Wish]) -> Bool {
  every later in 0..wishes.size {
    every earlier in 0..later {
      wishes[earlier].quality == :rough or wishes[later].quality == :sharp
    }
  }
}

// Whether a guess that's being downloaded should go on. That has to cover all that `choose` wishes
// for, or each report would cancel the download and order it again.
pub fn is_worth_finishing(strip: Size, quality: Quality, forecast: Forecast, files: Files) -> Bool {
  is_suitable = quality == :rough or forecast.motion.goal() == :sharp or files.needs_stand_in(strip)
  is_suitable and forecast.is_in_reach(strip)
}

fn lacks_sharp(strip: Size, page: Page, files: Files) -> Bool {
  page.is_open(strip) and files.would_improve(strip, :sharp)
}
