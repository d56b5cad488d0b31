// The comic as one tall page: where each strip lies, and which episodes are locked.

must only panic explicitly

// Each strip can be had as a small preview or in full.
pub type Quality = rough | sharp

// The bytes that one quality of a strip takes, as a download and as pixels in memory.
pub data ImageSize { file_bytes: u32, decoded_bytes: u32 }

// `height` is in the pixels that the page scrolls by, and is the same at both qualities.
pub data StripSize { height: u32, rough: ImageSize, sharp: ImageSize }

pub data Episode { strips: List<StripSize>, is_locked: Bool }

// The rows of the page that are on screen. `top` may be past either end of the page, as in an
// elastic scroll, and a `height` of 0 means that the window is hidden.
pub data Viewport { top: Int, height: u32 }

pub type Problem =
  | no_such_episode
  | no_such_strip
  | strip_without_height
  | too_many_landings
  | landing_above_strip

Problem is Shown {
  fn text(self) -> Text {
    match self {
      :no_such_episode => "that episode hasn't been added"
      :no_such_strip => "that strip hasn't been added"
      :strip_without_height => "a strip has to be at least one pixel high"
      :too_many_landings => "there can't be more than 8 landings"
      :landing_above_strip => "a landing's rows have to be 0 or more"
    }
  }
}

// A strip covers the rows from `top` up to, but not including, `bottom`.
pub data Strip { size: StripSize, episode: Size, top: Size = 0, bottom: Size = 0 }

// Strips and episodes are numbered from 0, in the order that they were added.
pub type Page {
  pub readonly strips: List<Strip> = [],
  pub readonly episode_count: Size = 0,
  pub readonly locked: Set<Int> = Set(),
}
  claim are_stacked(@strips, @strips.size)
  claim every strip in @strips { strip.episode < @episode_count }
  claim every episode in @locked { episode < @episode_count }

// Whether the first `count` strips lie edge to edge, each as high as was reported.
pub spec fn are_stacked(strips: [Strip], count: Int) -> Bool {
  0 <= count <= strips.size and every i in 0..count {
    strips[i].top == (if i == 0 { 0 } else { strips[i - 1].bottom })
      and strips[i].bottom == strips[i].top + strips[i].size.height
  }
}

pub fn Page.new() -> Page { Page {} }

// Adds an episode at the bottom of the page.
pub fn Page.add(edit self, episode: Episode) fails Problem {
  claim if fails { identical(self, old self) }
  claim every strip in 0..(old @strips).size { @is_open(strip) == (old self).is_open(strip) }
  claim every strip in (old @strips).size..@strips.size { @is_open(strip) == not episode.is_locked }

  check_heights(episode.strips)

  first = @strips.size
  number = @episode_count
  for size in episode.strips { @strips.push(Strip { size, episode: number }) }
  stack(edit @strips, first)

  if episode.is_locked { @locked.add(number) }
  @episode_count += 1
}

// Replaces the sizes of a run of strips, which moves all the strips below them.
pub fn Page.resize(edit self, first: Int, sizes: [StripSize]) fails Problem {
  claim if fails { identical(self, old self) }
  claim every strip: Size { @is_open(strip) == (old self).is_open(strip) }

  if not 0 <= first <= @strips.size - sizes.size { fail :no_such_strip }
  check_heights(sizes)

  for offset, size in sizes { @strips[first + offset].size = size }
  stack(edit @strips, first)
}

pub fn Page.set_locked(edit self, episode: Int, is_locked: Bool) fails Problem {
  if not 0 <= episode < @episode_count { fail :no_such_episode }
  if is_locked { @locked.add(episode) } else { _ = @locked.swap_remove(episode) }
}

// An episode of strips with no height would be on screen all at once, and so be fetched whole.
fn check_heights(sizes: [StripSize]) fails Problem {
  if sizes.any(size => size.height == 0) { fail :strip_without_height }
}

// Places each strip from `first` on just below the one before it.
fn stack(edit strips: [Strip], first: Size) {
  proved require are_stacked(strips, first)
  claim are_stacked(strips, strips.size)
  claim every i in 0..strips.size {
    strips[i].episode == (old strips)[i].episode and strips[i].size == (old strips)[i].size
  }

  for i in first..strips.size {
    top = if i == 0 { 0 } else { strips[i - 1].bottom }
    strips[i].top = top
    strips[i].bottom =
      Size.of(top + strips[i].size.height) else panic("the page is over 2^56 pixels")
  }
}

// Whether the strip exists, and its episode isn't locked.
pub fn Page.is_open(self, strip: Size) -> Bool {
  strip < @strips.size and not @locked.has(@strips[strip].episode)
}

pub fn Page.image_size(self, strip: Size, quality: Quality) -> ImageSize {
  size = @strip(strip).size
  match quality {
    :rough => size.rough
    :sharp => size.sharp
  }
}

// How many rows lie between the strip and the viewport.
pub fn Page.gap(self, strip: Size, view: Viewport) -> F64 {
  claim if strip < @strips.size { result == F64(min(@rows_to(strip, view), Int.max_value())) }

  // Only a viewport that's some 2^63 rows off the page saturates, and then no strip is in reach.
  Strip { top, bottom, .. } = @strip(strip)
  F64(max((top - view.height).saturating_sub(view.top), view.top.saturating_sub(bottom)))
}

pub spec fn Page.rows_to(self, strip: Int, view: Viewport) -> Int {
  placed = @strips.get(strip) else return 0
  max(placed.top - view.top - view.height, view.top - placed.bottom)
}

fn Page.strip(self, number: Size) -> Strip {
  @strips.get(number) else panic("a strip's number comes from the page, which never loses one")
}

// The strips from `first` up to, but not including, `end`.
pub data Span { first: Size, end: Size }

pub fn Span.has(self, strip: Size) -> Bool { @first <= strip < @end }

// Whether the strip exists, and has a row in the viewport.
pub spec fn Page.shows(self, strip: Int, view: Viewport) -> Bool {
  0 <= strip < @strips.size
    and view.height > 0
    and @strips[strip].top < view.top + view.height
    and view.top < @strips[strip].bottom
}

pub fn Page.visible(self, view: Viewport) -> Span {
  claim every strip: Size { result.has(strip) == @shows(strip, view) }
  claim result.first <= result.end <= @strips.size
  claim every strip, placed in @strips { (strip < result.first) == (placed.bottom <= view.top) }

  proof strips_are_in_order(@strips, @strips.size)
  first = @strips.partition_point(strip => strip.bottom <= view.top)
  if view.height == 0 { return Span { first, end: first } }

  // Subtracting the height can't overflow, where adding it to the viewport's top could.
  Span { first, end: @strips.partition_point(strip => strip.top - view.height < view.top) }
}

pub proof fn strips_are_in_order(strips: [Strip], count: Int) {
  require are_stacked(strips, count)
  claim every j in 0..count {
    every i in 0..j { strips[i].bottom <= strips[j].top }
  }

  if count > 0 { strips_are_in_order(strips, count - 1) }
}
