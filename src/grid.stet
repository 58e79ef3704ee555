// Where things are. The endless map is cut into square patches of cells, and the patches are
// grouped into square regions. x grows to the right, and y grows downward.

pub const patch_side = 32   // in cells
pub const region_side = 16  // in patches

pub data Point { x: Int, y: Int }
pub data PatchId { x: Int, y: Int }
pub data RegionId { x: Int, y: Int }

// A cell's column or row within its patch.
pub type Offset = Int where 0 <= it < patch_side

// A patch's place within its region, counted row by row.
pub type Slot = Int where 0 <= it < region_side * region_side

pub Point is Shown, FromText {
  misfit = "must be X,Y, such as 12,-40"

  fn text(self) -> Text { "{@x},{@y}" }

  fn read(text: Str) -> Point? {
    (x, y) = text.cut(',')
    Point { x: try x.to_int(), y: try (try y).to_int() }
  }
}

// The column or row of patches that a cell's x or y falls in.
pub fn patch_index(coordinate: Int) -> Int { coordinate.floor_div(patch_side) }

pub fn offset(coordinate: Int) -> Offset { coordinate.floor_mod(patch_side) }

pub fn Point.patch(self) -> PatchId { PatchId { x: patch_index(@x), y: patch_index(@y) } }

pub fn PatchId.region(self) -> RegionId {
  RegionId { x: @x.floor_div(region_side), y: @y.floor_div(region_side) }
}

pub fn PatchId.slot(self) -> Slot {
  @y.floor_mod(region_side) * region_side + @x.floor_mod(region_side)
}

pub fn RegionId.patch(self, slot: Slot) -> PatchId {
  claim result.region() == self and result.slot() == slot

  PatchId { x: @x * region_side + slot % region_side, y: @y * region_side + slot / region_side }
}

// No two cells are stored in the same place.
pub proof fn each_cell_has_its_own_place(a: Point, b: Point) {
  require a.patch().region() == b.patch().region(), a.patch().slot() == b.patch().slot()
  require offset(a.x) == offset(b.x), offset(a.y) == offset(b.y)
  claim a == b
}

// A run of columns or rows. It includes both ends, so that it can reach the largest Int.
pub data Span { first: Int, last: Int } where first <= last

pub fn Span.between(a: Int, b: Int) -> Span { Span { first: min(a, b), last: max(a, b) } }

pub fn Span.has(self, n: Int) -> Bool { @first <= n <= @last }

fn Span.covers(self, other: Span) -> Bool { @has(other.first) and @has(other.last) }

fn Span.join(self, other: Span) -> Span {
  Span { first: min(@first, other.first), last: max(@last, other.last) }
}

// The columns or rows of patches that these cells fall in.
pub fn Span.patches(self) -> Span {
  Span { first: patch_index(@first), last: patch_index(@last) }
}

// The columns or rows of regions that these cells fall in.
pub fn Span.regions(self) -> Span {
  Span { first, last } = @patches()
  Span { first: first.floor_div(region_side), last: last.floor_div(region_side) }
}

// The first and last offsets that these cells cover, in one of their `patches`.
pub fn Span.offsets_in(self, patch: Int) -> (Offset, Offset) {
  require @patches().has(patch)
  claim every at in 0..patch_side {
    (result.0 <= at <= result.1) == (@first <= patch * patch_side + at <= @last)
  }

  first = if patch == patch_index(@first) { offset(@first) } else { 0 }
  last = if patch == patch_index(@last) { offset(@last) } else { patch_side - 1 }
  (first, last)
}

// All but its two ends.
pub fn Span.inside(self) -> Span? {
  if @first == @last or @first + 1 == @last { return none }
  Span { first: @first + 1, last: @last - 1 }
}

// Those of these cells that are in one column or row of regions.
pub fn Span.part_in(self, region: Int) -> Span {
  start = region * region_side * patch_side
  Span { first: max(@first, start), last: min(@last, start + (region_side * patch_side - 1)) }
}

// A rectangle of cells.
pub data Area { columns: Span, rows: Span }

// The rectangle that has these opposite corners.
pub fn Area.between(a: Point, b: Point) -> Area {
  Area { columns: Span.between(a.x, b.x), rows: Span.between(a.y, b.y) }
}

pub spec fn Area.has(self, cell: Point) -> Bool { @columns.has(cell.x) and @rows.has(cell.y) }

// Its top left and bottom right cells, as they're typed.
pub Area is Shown {
  fn text(self) -> LogLine {
    "{@columns.first},{@rows.first} {@columns.last},{@rows.last}"
  }
}

pub fn PatchId.area(self) -> Area {
  claim every cell: Point { result.has(cell) == (cell.patch() == self) }

  square(@x, @y, patch_side)
}

pub fn RegionId.area(self) -> Area {
  claim every cell: Point { result.has(cell) == (cell.patch().region() == self) }

  square(@x, @y, region_side * patch_side)
}

// One square of a grid that has this many cells to each side.
fn square(column: Int, row: Int, side: Int) -> Area {
  corner = Point { x: column * side, y: row * side }
  Area.between(corner, Point { x: corner.x + (side - 1), y: corner.y + (side - 1) })
}

pub fn Area.top_left(self) -> Point { Point { x: @columns.first, y: @rows.first } }

pub fn Area.bottom_right(self) -> Point { Point { x: @columns.last, y: @rows.last } }

// The smallest rectangle around this one and any other.
pub fn Area.join(self, other: Area?) -> Area {
  more = other else return self
  Area { columns: @columns.join(more.columns), rows: @rows.join(more.rows) }
}

pub fn Area.covers(self, other: Area) -> Bool {
  @columns.covers(other.columns) and @rows.covers(other.rows)
}

pub fn Area.touches_patch(self, patch: PatchId) -> Bool {
  @columns.patches().has(patch.x) and @rows.patches().has(patch.y)
}

pub fn Area.touches_region(self, region: RegionId) -> Bool {
  // Passing over a region that it doesn't touch loses none of the area's cells.
  claim every cell: Point {
    if @has(cell) and cell.patch().region() == region { result }
  }

  first = @top_left().patch().region()
  last = @bottom_right().patch().region()
  first.x <= region.x <= last.x and first.y <= region.y <= last.y
}

pub fn Area.part_in(self, region: RegionId) -> Area? {
  // It has just the cells that are both in the area and in the region.
  claim every cell: Point {
    (result is some(part) and part.has(cell)) == (@has(cell) and cell.patch().region() == region)
  }

  if not @touches_region(region) { return none }
  Area { columns: @columns.part_in(region.x), rows: @rows.part_in(region.y) }
}
