import ./grid { Point }
import ./helpers { at }
import ./model { Sketch }
import ./stroke { Stroke }

fn check_against_model(stroke: Stroke) {
  expect Set.of(stroke.footprint().regions.map(id => (id.x, id.y))) == model.painted_regions(stroke)
}

test "a stroke counts the regions where a plain map gets a tile" (sketch: Sketch) {
  if sketch is not :fill(_, _) { check_against_model(sketch.stroke()) }
}

// Within two cells of a region's border, where a line may just touch a corner.
type Border = Int where -3 <= it <= 3
type Beside = Int where -2 <= it <= 2
data NearBorder { border: Border, beside: Beside }

fn NearBorder.coordinate(self) -> Int { @border * 512 + @beside }

test "a line counts just the regions that it passes through" (ends: [(NearBorder, NearBorder); 3]) {
  check_against_model(:line('#', ends.map(((x, y)) => at(x.coordinate(), y.coordinate()))))
}

// An area that fills this many columns and rows of regions, and has a margin of cells around that.
fn regions(columns: Int, rows: Int, margin: Int = 0) -> Area {
  Area.between(at(-margin, -margin), at(columns * 512 - 1 + margin, rows * 512 - 1 + margin))
}

fn count(stroke: Stroke) -> Int { stroke.footprint().regions.size }

test "a block may paint in 4,096 regions, and no more" {
  expect count(:block('x', regions(64, 64))) == 4096
  expect count(:block('x', regions(17, 241))) fails TooLarge {}
}

test "a room counts each region once, and none for a blank floor or wall" {
  expect count(:room('#', '.', regions(64, 64))) == 4096
  expect count(:room('#', '.', regions(64, 64, margin: 1))) fails TooLarge {}
  expect count(:room(' ', '.', regions(64, 64, margin: 1))) == 4096
  expect count(:room('#', ' ', regions(1025, 1025))) == 4096
  expect count(:room('#', ' ', regions(1025, 1026))) fails TooLarge {}
}

test "a line counts each region once, however often it comes back" {
  (start, end) = (at(0, 0), at(2097151, 2097151))
  expect count(:line('x', [start, end, start, end])) == 4096
  expect count(:line('x', [start, end, start, at(-1, 0)])) fails TooLarge {}
}

test "a stroke that's longer than 4,096 regions is refused, unless it erases" (a: Point, b: Point) {
  area = Area.between(a, b)
  is_long = max((i128(a.x) - b.x).abs(), (i128(a.y) - b.y).abs()) >= 4096 * 512
  for stroke in [Stroke.line('x', [a, b]), :block('x', area), :room('#', ' ', area)] {
    if is_long { expect count(stroke) fails TooLarge {} }
  }

  for stroke in [Stroke.line(' ', [a, b]), :block(' ', area), :room(' ', ' ', area)] {
    expect count(stroke) == 0
  }
}
