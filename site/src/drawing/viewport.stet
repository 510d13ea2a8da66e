// The stretch of time that's on show.

const narrowest = 10

// It runs from one mark to another, and can never be empty or leave the counts.
pub type Viewport { pub readonly from: Size, pub readonly to: Size, pub readonly last_mark: Size }
  claim @from < @to <= @last_mark

// Returns the nearest viewport to the one that's asked for.
pub fn Viewport.new(from: Int, length: Int, last_mark: Size) -> Viewport {
  require last_mark > 0

  fitted = min(max(length, narrowest), last_mark)
  start = from.clamp(0, last_mark - fitted)
  Viewport { from: start, to: start + fitted, last_mark }
}

pub fn Viewport.whole(last_mark: Size) -> Viewport { Viewport(0, last_mark, last_mark) }

// Leaves a margin on each side, to compare with.
pub fn Viewport.around(from: Size, to: Size, last_mark: Size) -> Viewport {
  margin = max((to - from) / 6, narrowest)
  Viewport(from - margin, to - from + 2 * margin, last_mark)
}

pub fn Viewport.length(self) -> Size { @to - @from }

pub fn Viewport.is_whole(self) -> Bool { @length() == @last_mark }

pub fn Viewport.is_narrowest(self) -> Bool { @length() <= narrowest }

pub fn Viewport.nearest(self, mark: Int) -> Size { mark.clamp(@from, @to) }

// Returns the mark that's this fraction of the way across.
pub fn Viewport.mark_at(self, fraction: F64) -> Size {
  @from + (fraction * F64(@length())).round().to_int_clamped(0, @length())
}

pub fn Viewport.moved(self, minutes: Int) -> Viewport {
  Viewport(@from + minutes, @length(), @last_mark)
}

// Moves just far enough to show `mark`.
pub fn Viewport.reaching(self, mark: Size) -> Viewport { @moved(mark - @nearest(mark)) }

// Zooms in if `scale` is over 1, and keeps `anchor` in its place.
pub fn Viewport.zoomed(self, scale: F64, anchor: Size) -> Viewport {
  rounded = (F64(@length()) / scale).round()
  length = max(rounded.to_int_clamped(0, @last_mark), narrowest)
  before = F64(anchor - @from) * F64(length) / F64(@length())
  Viewport(anchor - before.round().to_int_clamped(0, length), length, @last_mark)
}

test "zooming keeps the anchor in its place, and stops at the limits" {
  start = Viewport(100, 400, 1000)
  expect start.zoomed(2.0, 200) == Viewport { from: 150, to: 350, last_mark: 1000 }
  expect start.zoomed(0.1, 200).is_whole()
  expect start.zoomed(900.0, 500) == Viewport { from: 490, to: 500, last_mark: 1000 }
  expect start.zoomed(1.0001, 200) == start
}

test "moving stops at the ends, and keeps the length" {
  expect Viewport(100, 400, 1000).moved(900) == Viewport { from: 600, to: 1000, last_mark: 1000 }
  expect Viewport(100, 400, 1000).reaching(90).from == 90
  expect Viewport.around(0, 3, 3).is_whole()
}
