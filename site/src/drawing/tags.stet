// Places the caliper's two labels, so that they stay on the chart and off each other.
import ./paths { Point }

pub const height = 24.0
const margin = 10.0

pub data Tag { text: Text, left: F64, top: F64, width: F64 }

// `limit` is the chart's bottom right corner.
fn centered(text: Str, center: Point, limit: Point) -> Tag {
  width = width_of(text)
  left = max(min(center.x - width / 2.0, limit.x - width), 0.0)
  top = max(min(center.y - height / 2.0, limit.y - height), 0.0)
  Tag { text, left, top, width }
}

fn width_of(text: Str) -> F64 { F64(text.size) * 6.6 + 20.0 }

// This one goes above the middle of its arm, and to the right of the upright.
pub fn for_wait(text: Str, corner: Point, halfway: Point, limit: Point) -> Tag {
  x = max(halfway.x, corner.x + margin + width_of(text) / 2.0)
  centered(text, Point { x, y: halfway.y - 2.0 * margin }, limit)
}

// This one goes to the left of the upright if there's room, and gives way to the other.
pub fn for_backlog(text: Str, middle: Point, other: Tag?, limit: Point) -> Tag {
  offset = width_of(text) / 2.0 + margin
  x = if middle.x > 2.0 * offset { middle.x - offset } else { middle.x + offset }
  tag = centered(text, Point { ..middle, x }, limit)
  obstacle = other else return tag
  if not tag.overlaps(obstacle) { return tag }
  step = height + margin / 2.0
  has_room_below = obstacle.top + step + height <= limit.y
  Tag { ..tag, top: if has_room_below { obstacle.top + step } else { obstacle.top - step } }
}

fn Tag.overlaps(self, other: Tag) -> Bool {
  @left < other.left + other.width
    and other.left < @left + @width
    and (@top - other.top).abs() < height
}

test "the tags stay on the chart, and never overlap" (x: u8, y: u8, across: u8, down: u8) {
  limit = Point { x: 256.0, y: 256.0 }
  corner = Point { x: F64(x), y: F64(y) }
  halfway = Point { x: corner.x + F64(across), y: corner.y + F64(down) }
  wait = for_wait("about 4 h 4 min", corner, halfway, limit)
  backlog = for_backlog("100,824 jobs", Point { ..corner, y: halfway.y }, wait, limit)
  expect not backlog.overlaps(wait)
  for tag in [wait, backlog] {
    expect 0.0 <= tag.left <= limit.x - tag.width and 0.0 <= tag.top <= limit.y - height
  }
}
