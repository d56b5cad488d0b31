import ./samples { episode_of, page_of, screen_at, strip_of }

fn visible_strips(page: Page, view: Viewport) -> List<Int> {
  span = page.visible(view)
  List.filled_by(page.strips.size, i => i).filter(i => span.has(i))
}

test "one row on screen makes a strip visible, and touching the edge doesn't" {
  page = page_of(4)
  expect visible_strips(page, screen_at(1000)) == [1]
  expect visible_strips(page, screen_at(999)) == [0, 1]
  expect visible_strips(page, screen_at(1001)) == [1, 2]
}

test "nothing is visible off the page, or in a hidden window" {
  page = page_of(4)
  top = each(Int.min_value(), -1000, 4000, Int.max_value())
  expect visible_strips(page, screen_at(top)).is_empty()
  expect visible_strips(page, Viewport { top: 500, height: 0 }).is_empty()
}

test "an episode starts where the one before it ends" {
  var page = page_of(2)
  page.add(episode_of(0))
  page.add(episode_of(1))
  expect page.strips.map(strip => (strip.episode, strip.top)) == [(0, 0), (0, 1000), (2, 2000)]
}

test "resizing a strip moves those below it" {
  var page = page_of(3)
  page.resize(1, [strip_of(50)])
  expect page.strips.map(strip => strip.bottom) == [1000, 1050, 2050]
}

test "a lock covers just its own episode, and can come and go" {
  var page = page_of(1)
  page.add(episode_of(1, is_locked: true))
  expect page.is_open(0) and not page.is_open(1) and not page.is_open(2)

  page.set_locked(0, true)
  page.set_locked(1, false)
  expect not page.is_open(0) and page.is_open(1)
}

test "a bad change is refused whole" {
  var page = page_of(2)
  sizes = [strip_of(5), strip_of(0)]
  expect page.add(Episode { strips: sizes, is_locked: true }) fails :strip_without_height
  expect page.resize(0, sizes) fails :strip_without_height
  expect page.resize(each(-1, 2, Int.max_value()), [strip_of(5)]) fails :no_such_strip
  expect page.set_locked(each(-1, 1), true) fails :no_such_episode
  expect page == page_of(2)
}

test "each strip of a run gets its own size" {
  var page = page_of(5)
  page.resize(1, [strip_of(10), strip_of(20), strip_of(30)])
  expect page.strips.map(strip => strip.bottom) == [1000, 1010, 1030, 1060, 2060]
}
