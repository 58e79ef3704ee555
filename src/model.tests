// A slow, plain map to compare the real one with. It doesn't keep patches or regions, and
// shares only its types with the program.
import ./grid { Area, Point, Span }
import ./stroke { Stroke }
import ./tiles { Tile }

// The cells that aren't blank.
pub data Model { cells: Map<Point, u8> = Map() }

pub fn Model.at(self, point: Point) -> u8 { @cells.get(point) else ' ' }

pub fn Model.set(edit self, point: Point, tile: u8) {
  if tile == ' ' { _ = @cells.swap_remove(point) } else { @cells[point] = tile }
}

pub fn Model.printed(self, area: Area) -> Text {
  var text = ""
  for y in area.rows.first..=area.rows.last {
    for x in area.columns.first..=area.columns.last { text.push_char(Char(@at(Point { x, y }))) }
    text.push('\n')
  }

  text
}

// Returns false if the stroke is refused.
pub fn Model.apply(edit self, stroke: Stroke) -> Bool {
  match stroke {
    :line(tile, points) => {
      for point in points { @set(point, tile) }
      for at in 1..points.size { @line(tile, points[at - 1], points[at]) }
    }
    :block(tile, area) => @room(tile, tile, area)
    :room(wall, floor, area) => @room(wall, floor, area)
    :fill(tile, start) => return @fill(tile, start)
  }

  true
}

// A fill is endless if it gets further from the origin than any paint is.
fn Model.fill(edit self, tile: u8, start: Point) -> Bool {
  target = @at(start)
  if target == tile { return true }
  furthest = @cells.map((point, _) => max(point.x.abs(), point.y.abs())).max() else 0
  var seen = Set<Point>(), pending: List<Point> = [start]
  while pending.pop() is some(point) {
    if seen.has(point) or @at(point) != target { continue }
    if max(point.x.abs(), point.y.abs()) > furthest { return false }
    seen.add(point)
    for (x, y) in [(0, 1), (0, -1), (1, 0), (-1, 0)] {
      pending.push(Point { x: point.x + x, y: point.y + y })
    }
  }

  for point in seen { @set(point, tile) }
  true
}

fn Model.line(edit self, tile: u8, from: Point, to: Point) {
  steps = max((to.x - from.x).abs(), (to.y - from.y).abs())
  for step in 1..steps {
    x = from.x + (2 * (to.x - from.x) * step + steps).floor_div(2 * steps)
    y = from.y + (2 * (to.y - from.y) * step + steps).floor_div(2 * steps)
    @set(Point { x, y }, tile)
  }
}

fn Model.room(edit self, wall: u8, floor: u8, area: Area) {
  Area { columns, rows } = area
  for y in rows.first..=rows.last {
    for x in columns.first..=columns.last {
      is_inside = columns.first < x < columns.last and rows.first < y < rows.last
      @set(Point { x, y }, if is_inside { floor } else { wall })
    }
  }
}

// A plain history, which keeps the whole map from before and after each stroke.
pub data Game {
  map: Model = Model {},
  strokes: Int = 0,
  standing: List<Past> = [],  // The newest is last.
  undone: List<Past> = [],    // The oldest is last.
}

pub data Past { number: Int, word: Text, before: Model, after: Model }

// Returns false if the stroke is refused.
pub fn Game.apply(edit self, stroke: Stroke) -> Bool {
  before = copy @map
  if not @map.apply(stroke) { return false }
  if @map == before { return true }

  word = match stroke {
    :line(_, _) => "paint"
    :block(_, _) => "block"
    :room(_, _, _) => "room"
    :fill(_, _) => "fill"
  }

  @strokes += 1
  @undone.clear()
  @standing.push(Past { number: @strokes, word, before, after: @map })
  if @standing.size == 101 { _ = @standing.remove(0) }
  true
}

pub fn Game.undo(edit self) -> Past? {
  past = try @standing.pop()
  @map = past.before
  @undone.push(past)
  past
}

pub fn Game.redo(edit self) -> Past? {
  past = try @undone.pop()
  @map = past.after
  @standing.push(past)
  past
}

// Drops the oldest strokes. It refuses if that would leave a gap before one that can be redone.
pub fn Game.forget(edit self, count: Int) -> List<Past>? {
  var game = copy self, forgotten = List<Past>(), has_gap = false
  for _ in 0..count {
    has_gap = game.standing.is_empty()
    forgotten.push(if has_gap { try game.undone.pop() } else { game.standing.remove(0) })
  }

  if has_gap and not game.undone.is_empty() { return none }
  self = game
  forgotten
}

// Its number and word, the corners around what it changed, and how many patches and regions.
pub fn Past.describe(self) -> Text {
  painted = @before.cells.keys() + @after.cells.keys()
  cells = painted.filter(cell => @before.at(cell) != @after.at(cell))
  (xs, ys) = (cells.map(cell => cell.x).sorted(), cells.map(cell => cell.y).sorted())
  counts = [32, 512].map(side => {
    Set.of(cells.map(cell => (cell.x.floor_div(side), cell.y.floor_div(side)))).size
  })

  "{@number} {@word} {xs[0]},{ys[0]} {xs[xs.size - 1]},{ys[ys.size - 1]} {counts[0]} {counts[1]}"
}

// A stroke to generate. It has few tiles and stays near the origin, so that strokes overlap. Four
// regions meet there, and it reaches four patches of each.
pub type Sketch =
  | line(Ink, Spot, Spot, Spot)
  | block(Ink, Spot, Spot)
  | room(Ink, Ink, Spot, Spot)
  | fill(Ink, Spot)

pub type Sketches = List<Sketch> where it.size <= 8

pub table Ink | tile: Tile {
  wall        | '#'
  floor       | '.'
  blank       | ' '
}

pub const reach = 40
pub type Near = Int where -reach <= it <= reach
pub data Spot { x: Near, y: Near }

fn Spot.point(self) -> Point { Point { x: @x, y: @y } }

pub const sketched_area = area(Spot { x: -reach, y: -reach }, Spot { x: reach, y: reach })

pub fn area(a: Spot, b: Spot) -> Area {
  Area {
    columns: Span { first: min(a.x, b.x), last: max(a.x, b.x) },
    rows: Span { first: min(a.y, b.y), last: max(a.y, b.y) },
  }
}

pub fn Sketch.stroke(self) -> Stroke {
  match self {
    :line(ink, a, b, c) => :line(ink.tile, [a.point(), b.point(), c.point()])
    :block(ink, a, b) => :block(ink.tile, area(a, b))
    :room(edge, inside, a, b) => :room(edge.tile, inside.tile, area(a, b))
    :fill(ink, a) => :fill(ink.tile, a.point())
  }
}

// The regions in which a line, a block or a room puts a tile other than blank.
pub fn painted_regions(stroke: Stroke) -> Set<(Int, Int)> {
  var model = Model {}
  _ = model.apply(stroke)
  Set.of(model.cells.map((point, _) => (point.x.floor_div(512), point.y.floor_div(512))))
}
