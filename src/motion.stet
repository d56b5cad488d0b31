// Tells steady reading from skimming or looking back. Distances are in screens, so that the same
// gesture means the same in any window.

must only panic explicitly

import ./page { Quality, Viewport }
import ./trail { Trail }

pub type Mode =
  // Moving down at a pace at which panels can be read, or resting after that.
  | reading
  // Moving too fast to read, either down or up.
  | skimming
  // Moving up at a pace at which panels can be read, or resting after that.
  | looking_back

// Most people read in flicks of up to a screen, with a rest after each. So a skim takes more than
// that without a rest. It ends at a lower speed than it starts, so that the mode doesn't flutter.
const skim_starts = 1.5
const skim_ends = 0.8
const rest = 400ms

// A shorter move the other way is a slip or a bounce, and not a change of direction.
const turn_distance = 0.15

// A longer move in one report comes from the scroll bar or the list of episodes.
const jump_distance = 3.0

// A move that ends exactly at a landing is a click from nearer, unless it could be a page key's.
const click_distance = 1.0

// The pace is averaged over several flicks and their rests.
const burst_seconds = 1.0
const pace_seconds = 5.0

pub type Motion {
  // Screens a second in either direction, since the last rest or skim.
  burst: F64 = 0.0,
  // The burst takes longer to fade the faster it was, so this can end a skim too.
  trail: Trail = Trail.new(),
  // Screens a second in either direction, leaving out skims.
  pace: F64 = 0.0,
  // The distance since the page last moved the other way, negative if upward.
  run: F64 = 0.0,
  // How far the page has come back from the farthest that it got in the direction of travel.
  setback: F64 = 0.0,
  still_for: Duration = rest,
  // Whether the last move was a jump, and there's been no rest since.
  has_just_jumped: Bool = false,
  is_fast: Bool = false,
  pub readonly is_upward: Bool = false,
}

pub fn Motion.new() -> Motion { Motion {} }

pub fn Motion.mode(self) -> Mode {
  if @is_fast { :skimming } else if @is_upward { :looking_back } else { :reading }
}

// Nobody can see detail in a skim, and there's no time to download it.
pub fn Motion.goal(self) -> Quality {
  if @is_fast { :rough } else { :sharp }
}

// Screens a second, in the direction of travel.
pub fn Motion.speed(self) -> F64 {
  if @is_fast { @burst } else { @pace }
}

// Whether the page is moving, and has gone a whole screen since it last turned round or jumped.
pub fn Motion.is_under_way(self) -> Bool { not @is_at_rest() and @run.abs() >= 1.0 }

pub fn Motion.is_at_rest(self) -> Bool { @still_for >= rest }

pub fn Motion.elapse(edit self, time: Duration) {
  @still_for += time
  @pace *= (-time.float_seconds() / pace_seconds).exp()
  @burst *= (-time.float_seconds() / burst_seconds).exp()
  @trail.elapse(time)
  if @is_at_rest() { (@burst, @has_just_jumped) = (0.0, false) }
  if @is_fast and (@burst < skim_ends or @trail.is_under(skim_ends)) {
    (@burst, @is_fast) = (0.0, false)
  }
}

// `is_at_landing` says that the move ends exactly where the program said that the reader may jump.
pub fn Motion.scroll(edit self, from: Viewport, to: Viewport, is_at_landing: Bool = false) {
  // When the window changes its height, the page moves without anyone scrolling it.
  if from.height != to.height or to.height == 0 or from.top == to.top { return }

  distance = (F64(to.top) - F64(from.top)) / F64(to.height)
  @has_just_jumped = if is_at_landing {
    distance.abs() > click_distance
  } else {
    distance.abs() > jump_distance and not (@has_just_jumped or @is_fast)
  }

  if @has_just_jumped {
    // Someone who jumps to a place means to read down from there.
    (@burst, @run, @setback, @is_fast, @is_upward) = (0.0, 0.0, 0.0, false, false)
  } else {
    // However far the scroll bar is dragged, it only says that this is a skim.
    @travel(distance.clamp(-jump_distance, jump_distance))
  }

  @still_for = 0s
}

fn Motion.travel(edit self, distance: F64) {
  @run = if (distance < 0.0) == (@run < 0.0) { @run + distance } else { distance }
  @setback = max(@setback + if @is_upward { distance } else { -distance }, 0.0)
  if @setback > turn_distance { (@setback, @is_upward) = (0.0, not @is_upward) }

  @trail.add(distance.abs())
  @burst += distance.abs() / burst_seconds
  @is_fast = @burst > if @is_fast { skim_ends } else { skim_starts }
  if not @is_fast { @pace += distance.abs() / pace_seconds }
}
