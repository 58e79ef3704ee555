// A straight piece of a line. It has one cell at each step along its longer axis: the one nearest
// to the true line. A tie goes to the larger coordinate, so the cells are the same from either end.
import ./grid { Area, Point, Span }

pub data Segment { from: Point, to: Point }

// The pieces of a line through these points. The last point is a piece too, so one is enough.
pub fn through(points: [Point]) -> List<Segment> {
  List.filled_by(points.size, at => {
    Segment { from: points[at], to: points.get(at + 1) else points[at] }
  })
}

pub fn Segment.bounds(self) -> Area { Area.between(@from, @to) }

pub fn Segment.length(self) -> i128 { max(@across().abs(), @down().abs()) }

// An area's columns or rows, whichever this steps along.
pub fn Segment.steps_in(self, area: Area) -> Span {
  if @is_wide() { area.columns } else { area.rows }
}

// The cell at one of its steps.
pub fn Segment.cell(self, at: Int) -> Point {
  if @is_wide() {
    Point { x: at, y: nearest(@from.y, @down(), i128(at) - @from.x, @across()) }
  } else {
    Point { x: nearest(@from.x, @across(), i128(at) - @from.y, @down()), y: at }
  }
}

fn Segment.across(self) -> i128 { i128(@to.x) - @from.x }

fn Segment.down(self) -> i128 { i128(@to.y) - @from.y }

fn Segment.is_wide(self) -> Bool { @across().abs() >= @down().abs() }

// Rounds `start + distance * done / whole` to the nearest Int, and a tie to the larger one.
fn nearest(start: Int, distance: i128, done: i128, whole: i128) -> Int {
  if done == 0 { return start }
  halves = (2 * distance).mul_div(done, whole, :floor) else panic("`done` is a part of `whole`")
  Int(start + (halves + 1).floor_div(2))
}
