import ./src/samples { episode_of, screen_at, strip_of }

// Tickets count up from 1, and an order reads as "#1 fetch 0 rough".
fn Prefetcher.tell(edit self, event: Event, now: Duration = 0s) -> List<Text> {
  @report(event, now).map(order => {
    "#{order.job.ticket} {order.action.name} {order.job.strip} {order.job.quality.name}"
  })
}

// A prefetcher for one episode of 100 strips.
fn on_demand() -> Prefetcher {
  var prefetcher = Prefetcher.new()
  _ = prefetcher.tell(:added(episode_of(100)))
  prefetcher
}

test "a strip on screen is fetched rough, and then sharp" {
  var prefetcher = on_demand()
  expect prefetcher.tell(:scrolled(screen_at(0))) == ["#1 fetch 0 rough"]
  expect prefetcher.tell(:tick).is_empty()
  expect prefetcher.tell(:finished(1)) == ["#2 fetch 0 sharp"]
  expect prefetcher.tell(:finished(2)).is_empty()
}

test "a download that's left behind is canceled, and a late report of it is ignored" {
  var prefetcher = on_demand()
  _ = prefetcher.tell(:scrolled(screen_at(0)))
  expect prefetcher.tell(:scrolled(screen_at(50_000))) == ["#1 cancel 0 rough", "#2 fetch 50 rough"]
  expect prefetcher.tell(:scrolled(screen_at(0))) == ["#2 cancel 50 rough", "#3 fetch 0 rough"]
  expect prefetcher.tell(each(Event.finished(1), Event.failed(1))).is_empty()
}

test "a locked strip isn't fetched even on screen, and locking one stops its download" {
  var prefetcher = Prefetcher.new()
  _ = prefetcher.tell(:added(episode_of(1, is_locked: true)))
  expect prefetcher.tell(:scrolled(screen_at(0))).is_empty()
  expect prefetcher.tell(:unlocked(0)) == ["#1 fetch 0 rough"]
  expect prefetcher.tell(:locked(0)) == ["#1 cancel 0 rough"]
}

test "a failed download is tried again after a wait, which a clock that steps back can't undo" {
  var prefetcher = on_demand()
  _ = prefetcher.tell(:scrolled(screen_at(0)), 10s)
  expect prefetcher.tell(:failed(1), 10s) == ["#2 fetch 0 sharp"]
  expect prefetcher.tell(:failed(2), 1s).is_empty()
  expect prefetcher.tell(:tick, 10.2s).is_empty()
  expect prefetcher.tell(:tick, 10.3s) == ["#3 fetch 0 rough"]
}

test "a rough download is dropped once the sharp one has arrived" {
  var prefetcher = on_demand()
  _ = prefetcher.tell(:scrolled(screen_at(0)))
  _ = prefetcher.tell(:failed(1))
  expect prefetcher.tell(:tick, 1s) == ["#3 fetch 0 rough"]
  expect prefetcher.tell(:finished(2), 1s) == ["#3 cancel 0 rough"]
}

test "a strip that shrinks brings the next one on screen" {
  var prefetcher = on_demand()
  _ = prefetcher.tell(:scrolled(screen_at(0)))
  resize = Resize { first_strip: 0, sizes: [strip_of(400)], view: screen_at(0) }
  expect prefetcher.tell(:resized(resize)) == ["#2 fetch 1 rough"]
}

test "an event that's refused changes nothing, not even the viewport or the time" {
  var prefetcher = on_demand()
  resize = Resize { first_strip: 100, sizes: [strip_of(400)], view: screen_at(0) }
  expect prefetcher.report(:resized(resize), 1s) fails :no_such_strip
  expect prefetcher == on_demand()
}
