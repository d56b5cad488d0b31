// Remembers which images the program has downloaded, and when to try again for those that failed.

must only panic explicitly

import ./page { Quality }

// The wait before another try doubles with each failure. It stops at a length that a reader whose
// connection has come back will put up with.
const first_delay = 250ms
const longest_delay = 8s

// An image that keeps failing to decode is probably damaged, and each try costs a whole download.
// So after six failed decodes, each further one doubles the longest delay, as far as 512 seconds.
const quick_decodes = 6
const most_doublings = 6

// `delay` leaves out those longer waits, so that a failed download doesn't inherit one.
type Retry { at: Duration, delay: Duration, failed_decodes: Int }

pub type Files {
  stored: Set<(Size, Quality)> = Set(),
  retries: Map<(Size, Quality), Retry> = Map(),
}
  claim every _, retry in @retries { first_delay <= retry.delay <= longest_delay }

pub fn Files.new() -> Files { Files {} }

pub spec fn Files.has(self, strip: Size, quality: Quality) -> Bool { @stored.has((strip, quality)) }

// When the image may be asked for again, or none if no failure of it is remembered.
pub spec fn Files.retry_at(self, strip: Size, quality: Quality) -> Duration? {
  @retries.get((strip, quality))?.at
}

// How long the image had to wait after the last failure of it that's remembered, up to 8 seconds.
pub spec fn Files.last_delay(self, strip: Size, quality: Quality) -> Duration? {
  @retries.get((strip, quality))?.delay
}

// How many of the failures that are remembered were of the image's decodes.
pub fn Files.failed_decodes(self, strip: Size, quality: Quality) -> Int {
  @retries.get((strip, quality))?.failed_decodes else 0
}

// The sharpest image of the strip that's ready to decode.
pub fn Files.best(self, strip: Size) -> Quality? {
  if @stored.has((strip, :sharp)) { return :sharp }
  if @stored.has((strip, :rough)) { :rough } else { none }
}

// Whether downloading this image would make the strip any better.
pub fn Files.would_improve(self, strip: Size, quality: Quality) -> Bool {
  best = @best(strip) else return true
  best == :rough and quality == :sharp
}

// Whether the image failed too recently to be asked for again.
pub fn Files.is_waiting_out(self, strip: Size, quality: Quality, now: Duration) -> Bool {
  @retries.get((strip, quality)) is some(retry) and now < retry.at
}

// Whether the strip has no file and its rough image has failed, so that the sharp one stands in.
// That lasts beyond the wait, since the next try may fail too.
pub fn Files.needs_stand_in(self, strip: Size) -> Bool {
  @best(strip) is none and @retries.has((strip, :rough))
}

// The image to download next, on the way to `goal`. A blank strip gets the quickest one that can be
// had, whatever the goal. One that still has a sharp picture from before a correction isn't blank,
// and its rough image could never be shown.
pub fn Files.next_to_fetch(
  self,
  strip: Size,
  goal: Quality,
  now: Duration,
  has_outdated_sharp: Bool = false,
) -> Quality? {
  best = @best(strip)
  is_blank = best is none and not has_outdated_sharp
  if is_blank and not @is_waiting_out(strip, :rough, now) { return :rough }

  needs_sharp = is_blank or (best != :sharp and goal == :sharp)
  if needs_sharp and not @is_waiting_out(strip, :sharp, now) { :sharp } else { none }
}

// The image's failures aren't forgotten here, or one that always arrives damaged would be
// downloaded in a tight loop.
pub fn Files.store(edit self, strip: Size, quality: Quality) { @stored.add((strip, quality)) }

// A picture of this quality is being shown, so the failures of the images that are no better are
// over.
pub fn Files.forget_failures(edit self, strip: Size, quality: Quality) {
  _ = @retries.swap_remove((strip, :rough))
  if quality == :sharp { _ = @retries.swap_remove((strip, :sharp)) }
}

// The strip has new images, which have never been fetched and have never failed.
pub fn Files.forget(edit self, strip: Size) {
  _ = @stored.swap_remove((strip, :rough))
  _ = @stored.swap_remove((strip, :sharp))
  @forget_failures(strip, :sharp)
}

// Records that the image couldn't be downloaded, or that its file couldn't be decoded.
pub fn Files.lose(edit self, strip: Size, quality: Quality, now: Duration, is_decode: Bool) {
  delay = match @retries.get((strip, quality)) {
    some(last) => min(last.delay * 2, longest_delay)
    none => first_delay
  }

  var failed_decodes = @failed_decodes(strip, quality)
  if is_decode { failed_decodes += 1 }
  wait = if is_decode and failed_decodes > quick_decodes {
    longest_delay * (1 << min(failed_decodes - quick_decodes, most_doublings))
  } else {
    delay
  }

  _ = @stored.swap_remove((strip, quality))
  @retries[(strip, quality)] = Retry { at: now + wait, delay, failed_decodes }
}
