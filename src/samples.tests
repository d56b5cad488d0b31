// Strips and pages that the tests share.

import ./motion { Motion }
import ./page { Episode, ImageSize, Page, StripSize, Viewport }

pub fn strip_of(height: u32) -> StripSize {
  StripSize {
    height,
    rough: ImageSize { file_bytes: 10_000, decoded_bytes: 100 },
    sharp: ImageSize { file_bytes: 200_000, decoded_bytes: 1000 },
  }
}

// An episode whose strips are each as high as the screen.
pub fn episode_of(count: Size, is_locked: Bool = false) -> Episode {
  Episode { strips: List.filled(count, strip_of(1000)), is_locked }
}

// An episode whose strips have the demo's bytes.
pub fn demo_episode(count: Size, height: u32 = 1000, is_locked: Bool = false) -> Episode {
  size = StripSize {
    height,
    rough: ImageSize { file_bytes: 15_000, decoded_bytes: 256_000 },
    sharp: ImageSize { file_bytes: 250_000, decoded_bytes: 4_096_000 },
  }

  Episode { strips: List.filled(count, size), is_locked }
}

pub fn page_of(count: Size) -> Page {
  var page = Page.new()
  page.add(episode_of(count))
  page
}

pub fn screen_at(top: Int) -> Viewport { Viewport { top, height: 1000 } }

// The motion after 30 seconds at a steady speed, in pixels a second.
pub fn motion_at(speed: Int) -> Motion {
  var motion = Motion.new()
  for _ in 0..3000 {
    motion.elapse(10ms)
    motion.scroll(screen_at(0), screen_at(speed / 100))
  }

  motion
}
