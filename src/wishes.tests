import ./samples { episode_of, motion_at, page_of, screen_at }

// A network that has delivered this many bytes in each of the last 30 seconds.
fn link_at(bytes_per_second: u32) -> Link {
  var link = Link.new()
  for _ in 0..300 {
    link.work(100ms)
    link.receive(bytes_per_second / 10)
  }

  link
}

fn sharp_screen() -> Files {
  var files = Files.new()
  files.store(0, :sharp)
  files
}

// The wishes at the top of the page. At rest, strips 1, 2 and 3 are due in 0, 4 and 8 seconds.
fn wishes_at(speed: Int, link: Link, files: Files, page: Page = page_of(4)) -> Text {
  view = screen_at(0)
  motion = motion_at(speed)
  forecast = Forecast.new(page, view, motion)
  choose(forecast, LandingStrips.new([], forecast), files, link, 0s)
    .map(wish => "{wish.strip} {wish.quality.name}")
    .join(", ")
}

test "the faster the network, the nearer the strips that skip their rough image" {
  expect wishes_at(0, link_at(20_000), sharp_screen()) == "1 rough, 2 rough, 3 rough"
  expect wishes_at(0, link_at(180_000), sharp_screen()) == "1 rough, 2 rough, 3 sharp"
  expect wishes_at(0, link_at(5_000_000), sharp_screen()) == "1 rough, 2 sharp, 3 sharp"
}

test "no strip skips its rough image while the screen isn't sharp" {
  expect wishes_at(0, link_at(5_000_000), Files.new()) == "1 rough, 2 rough, 3 rough"
}

test "a skim gets rough images on any network" {
  expect wishes_at(5000, link_at(100_000_000), sharp_screen()) == "1 rough, 2 rough, 3 rough"
}

test "blank strips are filled before a nearer one is sharpened" {
  var files = sharp_screen()
  files.store(1, :rough)
  expect wishes_at(0, link_at(20_000), files) == "2 rough, 3 rough, 1 sharp"
}

test "a strip whose sharp image just failed gets the rough one" {
  var files = sharp_screen()
  files.lose(2, :sharp, 0s, is_decode: false)
  expect wishes_at(0, link_at(5_000_000), files) == "1 rough, 2 rough, 3 sharp"
}

test "locked strips aren't wished for, and don't count as being in the way" {
  var page = page_of(3)
  page.add(episode_of(1))
  page.set_locked(0, true)
  expect wishes_at(0, link_at(60_000), sharp_screen(), page) == "3 sharp"
}
