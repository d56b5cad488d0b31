// How far the page has moved in the last second, in either direction.

must only panic explicitly

// The total is rounded, and that mustn't make an exact distance come out short.
const rounding = 1e-9

data Move { at: Duration, screens: F64 }

// The moves are oldest first, and those that come at one time count as one.
pub type Trail { now: Duration = 0s, moves: Deque<Move> = Deque(), screens: F64 = 0.0 }

pub fn Trail.new() -> Trail { Trail {} }

pub fn Trail.is_under(self, screens: F64) -> Bool { @screens < screens - rounding }

pub fn Trail.add(edit self, screens: F64) {
  @screens += screens
  if edit @moves.last() is some(last) and last.at == @now {
    last.screens += screens
  } else {
    @moves.push_back(Move { at: @now, screens })
  }
}

pub fn Trail.elapse(edit self, time: Duration) {
  @now += time
  while @moves.first() is some(oldest) and @now - oldest.at > 1s {
    @screens -= oldest.screens
    @moves.pop_front()
  }

  if @moves.is_empty() { @screens = 0.0 }
}
