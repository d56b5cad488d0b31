// Chooses the images to download for the coming strips and the landings.

must only panic explicitly

import ./files { Files }
import ./forecast { Forecast, Guess }
import ./landings { LandingStrips }
import ./link { Link }
import ./page { Page, Quality, Span }

pub data Wish { strip: Size, quality: Quality }

// Downloads share the network and readers speed up, so a sharp image needs this many times the time
// that it should take.
const safety_factor = 2.0

// Returns the most urgent first. A blank strip is worse than a rough one, so every rough image
// comes before any sharp one. Of each quality, the coming strips' go before the landings'.
pub fn choose(
  forecast: Forecast,
  landings: LandingStrips,
  files: Files,
  link: Link,
  now: Duration,
) -> List<Wish> {
  proved require landings.are_distant(forecast)
  claim are_sound(result, forecast, landings, files) and are_urgent_first(result, landings)
  claim every wish in result { not files.is_waiting_out(wish.strip, wish.quality, now) }
  claim has_coming(result, forecast, files, link, now)
  claim has_landings(result, landings.strips, forecast, files, now)

  var wanted = for_coming(forecast, landings, files, link, now)
  spec coming = wanted
  for at, strip in landings.strips {
    invariant are_sound(wanted, forecast, landings, files)
    invariant every wish in wanted { not files.is_waiting_out(wish.strip, wish.quality, now) }
    invariant wanted.size >= coming.size and wanted[..coming.size] == coming
    invariant every wish in wanted[coming.size..] { landings.has(wish.strip) }
    invariant has_landings(wanted, landings.strips[..at], forecast, files, now)

    quality = files.next_to_fetch(strip, forecast.motion.goal(), now) else continue
    if forecast.page.is_open(strip) { wanted.push(Wish { strip, quality }) }
  }

  sharp = wanted.filter(wish => wish.quality == :sharp)
  wanted.retain(wish => wish.quality == :rough)
  wanted + sharp
}

// The next image of each coming strip, soonest first. A strip skips its rough image while the sharp
// one should be in time. If that one stalls, the strip draws nearer, and then gets the rough one
// after all.
fn for_coming(
  forecast: Forecast,
  landings: LandingStrips,
  files: Files,
  link: Link,
  now: Duration,
) -> List<Wish> {
  claim are_sound(result, forecast, landings, files)
  claim every wish in result { not files.is_waiting_out(wish.strip, wish.quality, now) }
  claim every wish in result { forecast.is_coming(wish.strip) }
  claim has_coming(result, forecast, files, link, now)

  // Sharp guesses wait for the screen, and a strip that waited with them might be left with
  // nothing.
  Span { first, end } = forecast.visible
  is_screen_sharp = every strip in first..end { not lacks_sharp(strip, forecast.page, files) }
  goal = forecast.motion.goal()

  // The bytes to download until this strip, and all that are due before it, are sharp.
  var backlog = 0.0
  var wanted = List<Wish>()
  guesses = forecast.guesses()
  for at, Guess { strip, due } in guesses {
    invariant backlog >= 0.0
    invariant every guess in guesses[..at] {
      is_wished_for(guess.strip, wanted, forecast, files, link, now)
    }

    invariant are_sound(wanted, forecast, landings, files)
    invariant every wish in wanted { not files.is_waiting_out(wish.strip, wish.quality, now) }
    invariant every wish in wanted { forecast.is_coming(wish.strip) }

    if not lacks_sharp(strip, forecast.page, files) { continue }
    backlog += F64(forecast.page.image_size(strip, :sharp).file_bytes)
    next = files.next_to_fetch(strip, goal, now) else continue

    is_in_time = is_screen_sharp and backlog * safety_factor <= link.bytes_per_second() * due
    can_skip_rough = goal == :sharp and is_in_time and not files.is_waiting_out(strip, :sharp, now)
    prove if is_in_time { should_be_in_time(strip, forecast, link) } by {
      backlog_is_in_time(guesses[at], backlog, forecast, link)
    }

    prove if can_skip_rough { may_skip_rough(strip, forecast, files, link, now) }
    wanted.push(Wish { strip, quality: if can_skip_rough { :sharp } else { next } })
  }

  wanted
}

fn lacks_sharp(strip: Size, page: Page, files: Files) -> Bool {
  page.is_open(strip) and files.would_improve(strip, :sharp)
}

// Whether a guess that's being downloaded should go on. That has to cover all that `choose` wishes
// for, or each report would cancel the download and order it again.
pub fn is_worth_finishing(
  strip: Size,
  quality: Quality,
  forecast: Forecast,
  landings: LandingStrips,
  files: Files,
) -> Bool {
  is_suitable = quality == :rough or forecast.motion.goal() == :sharp or files.needs_stand_in(strip)
  is_suitable and (forecast.is_in_reach(strip) or landings.has(strip))
}

// Whether another download may have to give way to this guess.
pub fn is_urgent(strip: Size, quality: Quality, landings: LandingStrips) -> Bool {
  quality == :rough and not landings.has(strip)
}

// Whether each wish is for an offscreen image whose download would go on once it had begun.
pub spec fn are_sound(
  wishes: [Wish],
  forecast: Forecast,
  landings: LandingStrips,
  files: Files,
) -> Bool {
  every wish in wishes {
    not forecast.visible.has(wish.strip)
      and forecast.page.is_open(wish.strip)
      and files.would_improve(wish.strip, wish.quality)
      and is_worth_finishing(wish.strip, wish.quality, forecast, landings, files)
  }
}

pub spec fn are_urgent_first(wishes: [Wish], landings: LandingStrips) -> Bool {
  every later in 0..wishes.size {
    every earlier in 0..later {
      is_urgent(wishes[earlier].strip, wishes[earlier].quality, landings)
        or not is_urgent(wishes[later].strip, wishes[later].quality, landings)
    }
  }
}

// Whether the image that each of these open strips needs next is wished for.
pub spec fn has_landings(
  wishes: [Wish],
  strips: [Size],
  forecast: Forecast,
  files: Files,
  now: Duration,
) -> Bool {
  every strip in strips {
    if forecast.page.is_open(strip)
        and files.next_to_fetch(strip, forecast.motion.goal(), now) is some(quality) {
      wishes.has(Wish { strip, quality })
    }
  }
}

pub spec fn has_coming(
  wishes: [Wish],
  forecast: Forecast,
  files: Files,
  link: Link,
  now: Duration,
) -> Bool {
  every strip: Size {
    if forecast.is_coming(strip) { is_wished_for(strip, wishes, forecast, files, link, now) }
  }
}

// Whether the image that an open strip needs next is wished for, or the sharp one in its place.
spec fn is_wished_for(
  strip: Size,
  wishes: [Wish],
  forecast: Forecast,
  files: Files,
  link: Link,
  now: Duration,
) -> Bool {
  if not forecast.page.is_open(strip) { return true }
  match files.next_to_fetch(strip, forecast.motion.goal(), now) {
    some(:rough) => wishes.has(Wish { strip, quality: :rough })
      or (wishes.has(Wish { strip, quality: :sharp })
        and may_skip_rough(strip, forecast, files, link, now))
    some(:sharp) => wishes.has(Wish { strip, quality: :sharp })
    none => true
  }
}

spec fn may_skip_rough(
  strip: Size,
  forecast: Forecast,
  files: Files,
  link: Link,
  now: Duration,
) -> Bool {
  forecast.motion.goal() == :sharp
    and not files.is_waiting_out(strip, :sharp, now)
    and should_be_in_time(strip, forecast, link)
    and every other in forecast.visible.first..forecast.visible.end {
      not lacks_sharp(other, forecast.page, files)
    }
}

// Whether the strip's sharp image, by itself, should arrive in half the time that's left.
pub spec fn should_be_in_time(strip: Size, forecast: Forecast, link: Link) -> Bool {
  placed = forecast.page.strips.get(strip) else return false
  F64(placed.size.sharp.file_bytes) * 2.0 <= link.bytes_per_second() * forecast.due(strip)
}

proof fn backlog_is_in_time(guess: Guess, backlog: F64, forecast: Forecast, link: Link) {
  require forecast.is_sound(guess)

  spec bytes = F64(forecast.page.strips[guess.strip].size.sharp.file_bytes)

  require bytes <= backlog, backlog * 2.0 <= link.bytes_per_second() * guess.due

  claim should_be_in_time(guess.strip, forecast, link)

  prove bytes * 2.0 <= backlog * 2.0
}
