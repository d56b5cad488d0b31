// Holds the library to the rules in NOTES.md, as seen by a program that only carries out its
// orders. The program keeps its own account of the page and its memory, and shares no code with the
// library, or with the caller in session.tests.

import random

import /comicscroll { Event, Limits, Prefetcher, Resize }
import /src/landings { Landing }
import /src/motion { Mode }
import /src/orders { Job, Order }
import /src/page { Episode, ImageSize, Quality, StripSize, Viewport }

data Failure { at: Duration, is_decode: Bool }

data Program {
  limits: Limits,
  now: Duration = 0s,
  view: Viewport = Viewport { top: 0, height: 0 },
  // The strips that were on screen when the window was last open.
  last_seen: List<Int> = [],
  landings: List<Landing> = [],
  // Their strips in landing order, apart from those that are on screen or coming.
  landing_strips: List<Int> = [],
  sizes: List<StripSize> = [],
  episode_of: List<Int> = [],
  is_locked: List<Bool> = [],
  downloads: List<Job> = [],
  decodes: List<Job> = [],
  files: Set<(Int, Quality)> = Set(),
  pictures: Map<Int, Quality> = Map(),
  // Each image's failures, since a picture that's as good was last shown.
  failures: Map<(Int, Quality), List<Failure>> = Map(),
  tickets: List<Int> = [],
  // The strips whose pictures were shown before their latest corrections.
  outdated: Set<Int> = Set(),
  // The jobs that were running when their strips were corrected, until they're canceled.
  void: List<Job> = [],
}

fn Program.is_visible(self, strip: Int) -> Bool { @is_visible_from(@view.top, strip) }

fn Program.is_visible_from(self, window_top: Int, strip: Int) -> Bool {
  top = @top_of(strip)
  max(top, window_top) < min(top + @sizes[strip].height, window_top + @view.height)
}

fn Program.top_of(self, strip: Int) -> Int { @sizes[..strip].sum(size => Int(size.height)) }

fn Program.bytes(self, strip: Int, quality: Quality) -> Int {
  if @is_visible(strip) { return 0 }
  size = @sizes[strip]
  if quality == :sharp { size.sharp.decoded_bytes } else { size.rough.decoded_bytes }
}

fn Program.offscreen_bytes(self) -> Int {
  @pictures.map((strip, quality) => @bytes(strip, quality)).sum()
    + @decodes.sum(job => @bytes(job.strip, job.quality))
}

fn Program.obey(edit self, order: Order) {
  job = order.job
  strip: Int = job.strip
  match order.action {
    :fetch => {
      expect not @files.has((strip, job.quality)) and not @files.has((strip, :sharp))
      expect not @downloads.any(other => other.strip == strip and other.quality == job.quality)
      expect not @has_just_failed(strip, job.quality)
      expect job.quality == :sharp or not @has_outdated_sharp(strip)
      @downloads.push(job)
    }
    :decode | :sharpen => {
      expect @best_file(strip) == job.quality and not @is_locked[@episode_of[strip]]
      is_blank = not @pictures.has(strip) and not @decodes.any(other => other.strip == strip)
      expect is_blank == (order.action == :decode)
      @decodes.push(job)

      // What's stopped is stopped first, so the budget holds in the middle of the orders too.
      expect @offscreen_bytes() <= @limits.offscreen_bytes
    }
    :show => {
      was_outdated = @outdated.swap_remove(strip)
      expect @decodes.has(job)
      expect @pictures.get(strip) != :sharp or (was_outdated and job.quality == :sharp)
      @decodes.retain(other => other != job)
      @pictures[strip] = job.quality
      for quality in [job.quality, :rough] { _ = @failures.swap_remove((strip, quality)) }
    }
    :release => {
      expect not @is_visible(strip) and @pictures.swap_remove(strip) == job.quality
      _ = @outdated.swap_remove(strip)
    }
    :cancel => {
      expect @downloads.has(job) or @decodes.has(job) or @void.has(job)
      @void.retain(other => other != job)
      @downloads.retain(other => other != job)
      @decodes.retain(other => other != job)
    }
  }

  if starts_a_job(order) {
    expect not @tickets.has(job.ticket)
    @tickets.push(job.ticket)
  }
}

fn starts_a_job(order: Order) -> Bool { order.action is :fetch | :decode | :sharpen }

fn Program.has_outdated_sharp(self, strip: Int) -> Bool {
  @outdated.has(strip) and @pictures.get(strip) == :sharp
}

// The strip's picture, if it has the latest correction.
fn Program.current_picture(self, strip: Int) -> Quality? {
  if @outdated.has(strip) { none } else { @pictures.get(strip) }
}

// Whether the order stops a job or frees a picture that's from before a correction.
fn Program.is_for_correction(self, order: Order) -> Bool {
  @void.has(order.job) or (order.action == :release and @outdated.has(order.job.strip))
}

// Whether the image's last failure is still being waited out.
fn Program.has_just_failed(self, strip: Int, quality: Quality) -> Bool {
  @failures.get((strip, quality)) is some(failures) and @now < end_of_wait(failures)
}

fn end_of_wait(failures: [Failure]) -> Duration {
  last = failures[failures.size - 1]
  decodes = failures.count(failure => failure.is_decode)
  last.at
    + if last.is_decode and decodes >= 7 {
      [16s, 32s, 64s, 128s, 256s].get(decodes - 7) else 512s
    } else {
      [250ms, 500ms, 1s, 2s, 4s].get(failures.size - 1) else 8s
    }
}

// The only sharp guesses in a skim are stand-ins.
fn Program.check_stand_ins(self, prefetcher: Prefetcher) {
  if prefetcher.mode() != :skimming { return }
  for job in @downloads.filter(job => job.quality == :sharp and not @is_visible(job.strip)) {
    expect @best_file(job.strip) is none and @failures.has((job.strip, :rough))
  }
}

fn Program.check_rules(self, orders: [Order], prefetcher: Prefetcher) {
  is_for_screen = orders.filter(starts_a_job).map(order => @is_visible(order.job.strip))
  expect is_for_screen.reversed().is_sorted()
  expect @downloads.size <= @limits.connections or @downloads.all(job => @is_visible(job.strip))
  expect @decodes.size <= @limits.decoders or @decodes.all(job => @is_visible(job.strip))

  expect @offscreen_bytes() <= @limits.offscreen_bytes
  expect @offscreen_bytes() == prefetcher.offscreen_bytes()
  expect not @downloads.any(job => @is_locked[@episode_of[job.strip]])
  expect @void.is_empty() and @outdated.all(strip => @is_visible(strip))

  for strip in 0..@sizes.size {
    if not @is_visible(strip) or @is_locked[@episode_of[strip]] { continue }
    expect @uses_best_file(strip)
    if (@downloads + @decodes).any(job => job.strip == strip) { continue }

    may_wait = prefetcher.mode() == :skimming or @has_just_failed(strip, :sharp)
    match @current_picture(strip) {
      none if @has_outdated_sharp(strip) => expect may_wait
      none => expect @has_just_failed(strip, :rough) and @has_just_failed(strip, :sharp)
      some(:rough) => expect may_wait
      some(:sharp) => {}
    }
  }
}

fn Program.best_file(self, strip: Int) -> Quality? {
  [Quality.sharp, :rough].first_where(quality => @files.has((strip, quality)))
}

fn Program.uses_best_file(self, strip: Int) -> Bool {
  best = @best_file(strip) else return true
  [best, :sharp].any(quality => {
    @current_picture(strip) == quality
      or @decodes.any(job => job.strip == strip and job.quality == quality)
  })
}

// Outside a skim, the mode says which way the reader is going.
fn Program.is_behind(self, strip: Int, mode: Mode) -> Bool {
  is_above = @sizes[..strip + 1].sum(size => Int(size.height)) <= @view.top
  not @is_visible(strip) and is_above == (mode == :reading)
}

fn Program.is_sharp_behind(self, job: Job, mode: Mode) -> Bool {
  job.quality == :sharp and @is_behind(job.strip, mode)
}

fn Program.lacks(self, strip: Int, quality: Quality) -> Bool {
  not @is_locked[@episode_of[strip]]
    and not @files.has((strip, quality))
    and not @files.has((strip, :sharp))
}

// A guess's download starts within one horizon of its strip, and goes on within two.
fn is_due_within(horizons: F64, strip: Int, prefetcher: Prefetcher) -> Bool {
  horizon = match prefetcher.mode() {
    :reading => 12.0
    :looking_back => 6.0
    :skimming => 3.0
  }

  prefetcher.seconds_until(strip) is some(due) and due <= horizons * horizon
}

// No blank strip that's coming is left waiting while a sharp image is being downloaded behind the
// reader or beyond that strip.
fn Program.check_ahead_goes_first(self, prefetcher: Prefetcher) {
  mode = prefetcher.mode()
  if mode == :skimming { return }

  // Once the screen is sharp, a strip may skip its rough image.
  if not any strip in 0..@sizes.size { @is_visible(strip) and @lacks(strip, :sharp) } { return }

  for strip in 0..@sizes.size {
    could_take_over = @downloads.any(job => {
      is_beyond = if mode == :reading { job.strip > strip } else { job.strip < strip }
      @is_sharp_behind(job, mode) or (job.quality == :sharp and is_beyond)
    })

    if not could_take_over { continue }
    is_coming = not @is_behind(strip, mode) and is_due_within(1.0, strip, prefetcher)
    expect not (is_coming and @awaits_rough(strip))
  }
}

// A download that's still of use never gives way if it's on screen. A guess only does so if its
// connection goes to the screen or to a rough image ahead, and a sharp one behind if it's the
// farthest.
fn Program.check_cancels(self, before: [Job], orders: [Order], prefetcher: Prefetcher) {
  canceled = before.filter(job => not @downloads.has(job) and @lacks(job.strip, job.quality))
  expect not canceled.any(job => @is_visible(job.strip))

  mode = prefetcher.mode()
  guesses = canceled.filter(job => not @landing_strips.has(job.strip))
  gave_way = guesses.filter(job => is_due_within(2.0, job.strip, prefetcher))
  if mode == :skimming or gave_way.is_empty() { return }

  takers = orders.count(order => {
    Job { strip, quality, .. } = order.job
    order.action == :fetch
      and not @landing_strips.has(strip)
      and (@is_visible(strip) or (quality == :rough and not @is_behind(strip, mode)))
  })

  // Those that the screen had started over the limit had no connection to give.
  over_limit = max(before.size - @limits.connections, 0)
  expect gave_way.size <= takers + over_limit and @downloads.size >= @limits.connections
  behind = gave_way.filter(job => @is_sharp_behind(job, mode))
  for kept in @downloads.filter(job => @is_sharp_behind(job, mode)) {
    expect behind.all(job => (job.strip < kept.strip) == (mode == :reading))
  }
}

// The strips off screen that the landings would show, in landing order, however near they are.
fn Program.shown_by_landings(self) -> List<Int> {
  var strips = List<Int>()
  for landing in @landings {
    top = @top_of(landing.strip) + landing.rows
    for strip in landing.strip..@sizes.size {
      if @is_visible_from(top, strip) and not @is_visible(strip) { strips.push_unique(strip) }
    }
  }

  strips
}

// Whether the strip has no file, and its rough image could be ordered but hasn't been.
fn Program.awaits_rough(self, strip: Int) -> Bool {
  @lacks(strip, :rough)
    and not @has_outdated_sharp(strip)
    and not @has_just_failed(strip, :rough)
    and not @downloads.any(job => job.strip == strip and job.quality == :rough)
}

// Landings get their connections in order, between the coming strips' rough and sharp images.
fn Program.check_landings_start(self, orders: [Order], prefetcher: Prefetcher) {
  may_skip_rough = prefetcher.mode() != :skimming
    and not any strip in 0..@sizes.size { @is_visible(strip) and @lacks(strip, :sharp) }
  if not may_skip_rough and @downloads.any(job => @landing_strips.has(job.strip)) {
    for strip in 0..@sizes.size {
      expect not (@awaits_rough(strip) and is_due_within(1.0, strip, prefetcher))
    }
  }

  waiting = @landing_strips.find_where(strip => @awaits_rough(strip))
  expect waiting is none or @downloads.size >= @limits.connections
  for Order { action, job } in orders {
    if action != :fetch or @is_visible(job.strip) { continue }
    if job.quality == :sharp { expect waiting is none }

    place = @landing_strips.find(job.strip) else continue
    expect place < (waiting else Int.max_value())
    if job.quality == :rough { continue }

    expect @downloads == [job]
    expect @files.has((job.strip, :rough)) or @has_just_failed(job.strip, :rough)
    for strip in @landing_strips[..place] {
      expect not @lacks(strip, :sharp)
        or @has_just_failed(strip, :sharp)
        or (prefetcher.mode() == :skimming and @files.has((strip, :rough)))
    }
  }
}

// A landing's download that's still of use only gives way to the screen or to a coming strip's
// rough image. Sharp ones go before any guess, and of each quality the last goes first.
fn Program.check_landings_give_way(self, before: [Job], orders: [Order], prefetcher: Prefetcher) {
  is_skimming = prefetcher.mode() == :skimming
  canceled = before.filter(job => {
    is_stand_in = @best_file(job.strip) is none and @failures.has((job.strip, :rough))
    not @downloads.has(job)
      and @lacks(job.strip, job.quality)
      and (job.quality == :rough or not is_skimming or is_stand_in)
      and (@landing_strips.has(job.strip) or is_due_within(2.0, job.strip, prefetcher))
  })

  takers = orders.count(order => {
    Job { strip, quality, .. } = order.job
    order.action == :fetch
      and (@is_visible(strip) or (quality == :rough and not @landing_strips.has(strip)))
  })

  expect canceled.size <= takers + max(before.size - @limits.connections, 0)
  expect canceled.is_empty() or @downloads.size >= @limits.connections
  for kept in @downloads {
    place = @landing_strips.find(kept.strip) else continue
    for job in canceled {
      other = @landing_strips.find(job.strip) else -1
      expect (job.quality == :sharp, other) > (kept.quality == :sharp, Int(place))
    }
  }
}

// Whether `other` gets the budget and the decoders no later than this coming or landing strip.
fn Program.is_no_later(self, other: Int, strip: Int, prefetcher: Prefetcher) -> Bool {
  end = (@landing_strips.find(strip) else -1) + 1
  @landing_strips[..end].has(other) or is_due_within(1.0, other, prefetcher)
}

// Whether a new picture would fit, if there were none that come later.
fn Program.fits_in_turn(self, strip: Int, quality: Quality, prefetcher: Prefetcher) -> Bool {
  images = @pictures.map((other, shown) => (other, shown))
    + @decodes.map(job => (Int(job.strip), job.quality))
  earlier = images.filter(((other, _)) => @is_no_later(other, strip, prefetcher))
  earlier.sum(((other, held)) => @bytes(other, held)) + @bytes(strip, quality)
    <= @limits.offscreen_bytes
}

// A coming strip or a landing's only loses a picture or a decode to those that come no later.
fn Program.check_turns(self, decodes_before: [Job], stops: [Order], prefetcher: Prefetcher) {
  if @shown_by_landings().is_empty() { return }
  for Order { action, job } in stops {
    if action != :release and not (action == :cancel and decodes_before.has(job)) { continue }
    if not @is_no_later(job.strip, job.strip, prefetcher) { continue }

    busy = @decodes.count(other => @is_no_later(other.strip, job.strip, prefetcher))
    expect not @fits_in_turn(job.strip, job.quality, prefetcher)
      or (action == :cancel and busy >= @limits.decoders)
  }
}

// A picture or a decode, as a hidden window weighs it.
data Held { strip: Int, is_decoding: Bool, ticket: Int, bytes: Int }

// What's held for the strips that were on screen, from the top down.
fn Program.place(self) -> List<Held> {
  @last_seen.flat_map(strip => {
    var held = List<Held>()
    if @pictures.get(strip) is some(quality) {
      held.push(Held { strip, is_decoding: false, ticket: 0, bytes: @bytes(strip, quality) })
    }

    for Job { ticket, quality, .. } in @decodes.filter(job => job.strip == strip) {
      held.push(Held { strip, is_decoding: true, ticket, bytes: @bytes(strip, quality) })
    }

    held
  })
}

// A hidden window keeps each of those that fits, as if there were no other pictures.
fn Program.check_place_is_kept(self, before: [Held]) {
  if @view.height > 0 { return }
  expect @downloads.is_empty()

  var kept = List<Held>()
  for held in before {
    has_room = kept.sum(other => other.bytes) + held.bytes <= @limits.offscreen_bytes
    has_decoder = kept.count(other => other.is_decoding) < @limits.decoders
    if has_room and (has_decoder or not held.is_decoding) { kept.push(held) }
  }

  expect @place() == kept
}

// No report both stops and starts the same work on an image, whether it's a download or a decode.
fn check_nothing_restarts(downloads: [Job], orders: [Order]) {
  for Order { action, job } in orders {
    if action != :cancel { continue }
    expect not orders.any(other => {
      is_same_image = other.job.strip == job.strip and other.job.quality == job.quality
      is_same_image and starts_a_job(other) and (other.action == :fetch) == downloads.has(job)
    })
  }
}

// A step's numbers are small, so that strips, edges and jobs often coincide.
type Step =
  | add(u8)
  | resize(u8)
  | toggle_lock(u8)
  | scroll(i8)
  | jump(u8)
  | change_window(u8)
  | wait(u8)
  | finish(u8)
  | fail_job(u8)
  | damage(u8)
  | wait_out(u8)
  | report_again(u8)
  | make_mistake(u8)
  | name_landings(u8)
  | arrive(u8)
  | correct(u8)

fn size_from(n: Int) -> StripSize {
  StripSize {
    height: u32(1 + n % 7),
    rough: ImageSize { file_bytes: 100, decoded_bytes: u32(n % 3) },
    sharp: ImageSize { file_bytes: u32(n % 4 * 100_000), decoded_bytes: u32(n % 11) },
  }
}

// Does the program's part of a step, and returns the event that reports it.
fn Program.take_step(edit self, step: Step) -> Event {
  jobs = @downloads + @decodes
  match step {
    :add(n) if @sizes.size < 30 => {
      episode = Episode {
        strips: List.filled_by(n % 8, i => size_from(n + i)),
        is_locked: n % 5 == 4,
      }

      @sizes += episode.strips
      @episode_of.grow_to(@sizes.size, @is_locked.size)
      @is_locked.push(episode.is_locked)
      :added(episode)
    }
    :resize(n) if not @sizes.is_empty() => {
      first_strip = n % @sizes.size
      sizes = List.filled_by(min(1 + n / 64, @sizes.size - first_strip), i => size_from(n / 3 + i))
      for offset, size in sizes { @sizes[first_strip + offset] = size }
      @view.top += Int(n % 3) - 1
      :resized(Resize { first_strip, sizes, view: @view })
    }
    :toggle_lock(n) if not @is_locked.is_empty() => {
      episode = n % @is_locked.size
      @is_locked[episode] = not @is_locked[episode]
      if @is_locked[episode] { :locked(episode) } else { :unlocked(episode) }
    }
    :scroll(rows) => @look_at(@view.top + rows % 8, @view.height)
    :jump(n) => @look_at(Int(n % 100) - 5, @view.height)
    :name_landings(n) if not @sizes.is_empty() => {
      @landings = List.filled_by(n % 9, i => Landing {
        strip: (Int(n) * 7 + i * i * 5) % @sizes.size,
        rows: (n / 9 + i) % 10,
      })

      :landings(@landings)
    }
    :arrive(n) if not @landings.is_empty() => {
      landing = @landings[n % @landings.size]
      @look_at(@top_of(landing.strip) + landing.rows, @view.height)
    }
    :correct(n) if not @sizes.is_empty() => {
      // Half the time, it's a strip that's on screen or has a job.
      busy = @last_seen + jobs.map(job => Int(job.strip))
      @correct(if n < 128 and not busy.is_empty() { busy[n % busy.size] } else { n % @sizes.size })
    }
    :change_window(n) => @look_at(@view.top, n % 16)
    :finish(n) if not jobs.is_empty() => @finish(jobs[n % jobs.size])
    :fail_job(n) if not jobs.is_empty() => @fail_job(jobs[n % jobs.size])
    :damage(n) if not jobs.is_empty() => {
      job = jobs[n % jobs.size]
      if @decodes.has(job) { @fail_job(job) } else { @finish(job) }
    }
    :wait_out(n) => {
      // To the end of the next wait, or just short of it.
      ends = @failures.values().map(failures => end_of_wait(failures)).filter(end => end > @now)
      if ends.min() is some(end) { @now = end - Int(n % 2) * 1us }
      :tick
    }
    :report_again(n) => {
      ended = @tickets.filter(ticket => not jobs.any(job => job.ticket == ticket))
      ticket = ended.reversed().get(n / 2 % 8) else -1
      if n % 2 == 0 { :finished(ticket) } else { :failed(ticket) }
    }
    :wait(n) => {
      @now += Int(n) * 10ms
      :tick
    }
    else => :tick
  }
}

fn Program.finish(edit self, job: Job) -> Event {
  if @downloads.has(job) { @files.add((job.strip, job.quality)) }
  @downloads.retain(other => other != job)
  :finished(job.ticket)
}

fn Program.fail_job(edit self, job: Job) -> Event {
  _ = @files.swap_remove((job.strip, job.quality))
  failure = Failure { at: @now, is_decode: @decodes.has(job) }
  @failures.get_or_insert((job.strip, job.quality), []).push(failure)
  @downloads.retain(other => other != job)
  @decodes.retain(other => other != job)
  :failed(job.ticket)
}

fn Program.look_at(edit self, top: Int, height: u32) -> Event {
  @view = Viewport { top, height }
  :scrolled(@view)
}

// With the strip's files and jobs gone from the lists, `obey` allows no decode or show of them.
fn Program.correct(edit self, strip: Int) -> Event {
  for quality in Quality.all {
    _ = @files.swap_remove((strip, quality))
    _ = @failures.swap_remove((strip, quality))
  }

  @void = (@downloads + @decodes).filter(job => job.strip == strip)
  @downloads.retain(job => job.strip != strip)
  @decodes.retain(job => job.strip != strip)
  if @pictures.has(strip) { @outdated.add(strip) }
  :corrected(strip)
}

// An event that has to be refused, though some of it is right.
fn Program.mistake(self, n: Int) -> Event {
  flawed: List<StripSize> = [size_from(n), StripSize { ..size_from(n), height: 0 }]
  view = Viewport { top: n, height: 5 }
  fine = Landing { strip: 0, rows: 0 }
  match n % 11 {
    0 => :added(Episode { strips: flawed, is_locked: true })
    1 => :resized(Resize { first_strip: 0, sizes: flawed, view })
    2 => :resized(Resize { first_strip: -1, sizes: [size_from(n)], view })
    3 => :resized(Resize {
      first_strip: @sizes.size - 1,
      sizes: [size_from(n), size_from(n)],
      view,
    })
    4 => :locked(@is_locked.size)
    5 => :landings(List.filled(9, fine))
    6 => :landings([fine, Landing { strip: @sizes.size, rows: 0 }])
    7 => :landings([fine, Landing { strip: 1, rows: -1 }])
    8 => :corrected(@sizes.size)
    9 => :corrected(-1)
    else => :unlocked(-1)
  }
}

fn Program.play(edit self, step: Step, edit prefetcher: Prefetcher) {
  if step is :make_mistake(n) { expect prefetcher.report(@mistake(n), @now + 1m) fails _ }

  top_before = @view.top
  event = @take_step(step)
  if @view.height > 0 {
    @last_seen =
      List.filled_by(@sizes.size, strip => Int(strip)).filter(strip => @is_visible(strip))
  }

  before = @downloads
  orders = prefetcher.report(event, @now)
  @landing_strips = @shown_by_landings().filter(strip => not is_due_within(1.0, strip, prefetcher))
  if step is :arrive(_) and 0 < @view.height < (@view.top - top_before).abs() {
    expect prefetcher.mode() == :reading
  }

  // A finished decode takes the place of its strip's other pictures, and what's from before a
  // correction goes, before any picture makes room.
  last = orders.find_last_where(order => order.action == :show or @is_for_correction(order))
  first = (last else -1) + 1
  expect orders[..first].all(order => event is :finished(_) or @is_for_correction(order))
  for_current_images = orders.filter(order => not @void.has(order.job))
  for order in orders[..first] { @obey(order) }
  place = @place()
  decodes = @decodes
  for order in orders[first..] { @obey(order) }

  // A decode that has finished stays in the list until it's shown.
  expect not @decodes.any(job => event == :finished(job.ticket))
  @check_rules(orders, prefetcher)
  @check_stand_ins(prefetcher)
  @check_place_is_kept(place)
  @check_ahead_goes_first(prefetcher)
  @check_cancels(before, orders, prefetcher)
  @check_landings_start(orders, prefetcher)
  @check_landings_give_way(before, orders, prefetcher)
  @check_turns(decodes, orders[first..], prefetcher)
  check_nothing_restarts(before, for_current_images)
}

// The claims are each about one report, so they'd allow work that goes round in circles. A reader
// who stops, on a line that works, has to end up with a sharp screen and a library that's quiet.
fn Program.come_to_rest(edit self, edit prefetcher: Prefetcher) {
  @now += 512s
  for _ in 0..2 {
    @play(:wait(0), edit prefetcher)

    // Each strip has at most two downloads and two decodes to do.
    for _ in 0..4 * @sizes.size {
      if @is_idle() { break }
      @play(:finish(0), edit prefetcher)
    }
  }

  expect @is_idle() and prefetcher.report(:tick, @now).is_empty()
  for strip in 0..@sizes.size {
    if @is_locked[@episode_of[strip]] { continue }
    if @is_visible(strip) { expect @current_picture(strip) == :sharp }
    if not @is_near(strip) or @limits.connections == 0 { continue }

    expect @best_file(strip) == :sharp
    has_room = @offscreen_bytes() + @bytes(strip, :sharp) <= @limits.offscreen_bytes
    if has_room and @limits.decoders > 0 { expect @pictures.get(strip) == :sharp }
  }

  for strip in @shown_by_landings() {
    if @is_locked[@episode_of[strip]] or @limits.connections == 0 { continue }

    expect @best_file(strip) == :sharp
    if @fits_in_turn(strip, :sharp, prefetcher) and @limits.decoders > 0 {
      expect @pictures.get(strip) == :sharp
    }
  }
}

fn Program.is_idle(self) -> Bool { @downloads.is_empty() and @decodes.is_empty() }

// Whether the strip would be visible after a move of one screen, either way.
fn Program.is_near(self, strip: Int) -> Bool {
  top = @top_of(strip)
  reach = Int(@view.height)
  max(top, @view.top - reach) < min(top + @sizes[strip].height, @view.top + 2 * reach)
}

fn run(budget: u8, connections: u8, decoders: u8, steps: [Step]) {
  limits = Limits {
    offscreen_bytes: budget % 40,
    connections: connections % 6,
    decoders: decoders % 4,
  }

  var program = Program { limits }, prefetcher = Prefetcher.new(limits)

  opening: List<Step> = [:add(7), :add(23), :change_window(8)]
  for step in opening + steps { program.play(step, edit prefetcher) }
  program.come_to_rest(edit prefetcher)
}

test "the rules hold after any steps" (
  budget: u8,
  connections: u8,
  decoders: u8,
  steps: List<Step>,
) {
  run(budget, connections, decoders, steps)
}

// For each step, `choose` is given the roll of a die with this many sides, and a number to use.
fn draw_steps(
  edit rng: random.Rng,
  count: Int,
  sides: Int,
  choose: fn(Int, u8) -> Step,
) -> List<Step> {
  var steps = List<Step>()
  for _ in 0..count {
    n = u8(rng.below(256))
    steps.push(choose(rng.below(sides), n))
  }

  steps
}

fn run_with_any_limits(edit rng: random.Rng, steps: [Step]) {
  run(u8(rng.below(256)), u8(rng.below(256)), u8(rng.below(256)), steps)
}

// Generated lists are short, and seldom finish enough jobs to fill the budget.
test "the rules hold through a long session" (seed: u64) {
  var rng = random.new(seed)
  steps = draw_steps(edit rng, count: 300, sides: 31, (roll, n) => match roll {
    0 => :add(n)
    1 => :resize(n)
    2 => :toggle_lock(n)
    3 => :jump(n)
    4 => :change_window(n)
    5 => :fail_job(n)
    6 => :report_again(n)
    7..=9 => :wait(n)
    10..=15 => :scroll(i8.wrap(n))
    16 => :make_mistake(n)
    else => :finish(n)
  })

  run_with_any_limits(edit rng, steps)
}

// Those sessions seldom fail one image twice. This one has two strips on screen and no budget, so
// each return to the window decodes them again.
test "the rules hold on a bad line, in a window that comes and goes" (seed: u64) {
  var rng = random.new(seed)
  steps = draw_steps(edit rng, count: 200, sides: 8, (roll, n) => match roll {
    0 => :change_window(n % 2 * 2)
    1..=2 => :wait(n)
    3..=4 => :fail_job(n)
    else => :finish(n)
  })

  opening: List<Step> = [:change_window(2)]
  run(0, 0, 1, opening + steps)
}

// In this one a picture is seldom shown, so an image's decodes fail many times over.
test "the rules hold while files arrive damaged" (seed: u64) {
  var rng = random.new(seed)
  steps = draw_steps(edit rng, count: 300, sides: 100, (roll, n) => match roll {
    0 => :correct(0)
    1..=2 => :finish(n)
    3..=6 => :change_window(min(n % 4, 1))
    7..=16 => :fail_job(n)
    17..=50 => :wait_out(n)
    else => :damage(n)
  })

  opening: List<Step> = [:change_window(1)]
  run(0, u8(rng.below(2)), 1, opening + steps)
}

// Nor do they often hide a window that has pictures, or change the page while it's hidden.
test "the rules hold in a window that's often hidden" (seed: u64) {
  var rng = random.new(seed)
  steps = draw_steps(edit rng, count: 200, sides: 16, (roll, n) => match roll {
    0 => :change_window(0)
    1..=2 => :change_window(n)
    3 => :resize(n)
    4..=5 => :scroll(i8.wrap(n))
    6 => :fail_job(n)
    7 => :wait(n)
    else => :finish(n)
  })

  run_with_any_limits(edit rng, steps)
}

// In a small window most of the page isn't coming, so there the landings compete with the rest.
test "the rules hold for a reader who has landings" (seed: u64) {
  var rng = random.new(seed)
  steps = draw_steps(edit rng, count: 200, sides: 32, (roll, n) => match roll {
    0..=1 => :name_landings(n)
    2 => :arrive(n)
    3 => :jump(n)
    4 => :change_window(n % 6)
    5 => :resize(n)
    6 => :toggle_lock(n)
    7 => :make_mistake(n)
    8..=9 => :fail_job(n)
    10..=12 => :wait(n)
    13..=16 => :scroll(i8.wrap(n))
    else => :finish(n)
  })

  opening: List<Step> = [:add(15), :add(31), :change_window(3)]
  run_with_any_limits(edit rng, opening + steps)
}

test "the rules hold while strips are corrected" (seed: u64) {
  var rng = random.new(seed)
  steps = draw_steps(edit rng, count: 200, sides: 32, (roll, n) => match roll {
    0..=3 => :correct(n)
    4 => :name_landings(n)
    5 => :jump(n)
    6 => :change_window(n % 8)
    7 => :resize(n)
    8 => :toggle_lock(n)
    9 => :report_again(n)
    10..=11 => :fail_job(n)
    12..=13 => :wait(n)
    14..=16 => :scroll(i8.wrap(n))
    else => :finish(n)
  })

  opening: List<Step> = [:add(15), :change_window(5)]
  run_with_any_limits(edit rng, opening + steps)
}
