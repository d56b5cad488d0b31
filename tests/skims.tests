// Sessions with the demo's strips, in which a skim slows down without stopping.

import ./session { Program, open_at }

fn Program.glide(edit self, rows: Int, frames: Int) {
  for _ in 0..frames { @read_at(@top + rows, 16ms) }
}

test "a crawl after a drag of the scroll bar is reading, with a sharp screen" {
  var program = open_at(0)
  program.glide(1600, frames: 60)
  program.glide(3, frames: 75)
  expect program.prefetcher.mode() == :reading and program.top == 96_225
  expect [96, 97].all(strip => program.pictures.get(strip) == :sharp)
  expect program.prefetcher.seconds_until(100) is some(due) and 10.0 <= due <= 15.0

  for _ in 75..625 {
    program.glide(3, frames: 1)
    expect program.prefetcher.mode() == :reading
  }
}

test "a skim goes on at 0.875 screens a second" {
  var program = open_at(0)
  program.glide(64, frames: 50)
  for _ in 0..625 {
    program.glide(14, frames: 1)
    expect program.prefetcher.mode() == :skimming
  }
}
