// A square of cells, which is the unit that's read and written.
import ./grid { Area, Offset, Point, Span, patch_side }
import ./tiles { Tile, blank }

const cell_count = patch_side * patch_side
const blank_cells: List<Tile> = List.filled(cell_count, blank)

// The cells are in rows, from the top.
pub type Patch { cells: List<Tile> } where cells.size == cell_count

// A choice of a patch's cells. It has a word for each row, whose bit x stands for column x.
pub type Mask = [u32; patch_side]

pub const no_cells: Mask = [0; patch_side]

pub fn Patch.blank() -> Patch { Patch { cells: List.filled(cell_count, blank) } }

pub fn Patch.is_blank(self) -> Bool {
  claim result == @has_no_paint()

  @cells == blank_cells  // This is much quicker than going a cell at a time.
}

pub fn Patch.tile_at(self, x: Offset, y: Offset) -> Tile { @cells[y * patch_side + x] }

pub fn Patch.row(self, y: Offset) -> [Tile] { @cells[y * patch_side..(y + 1) * patch_side] }

pub fn Patch.paint(edit self, mask: Mask, tile: Tile) {
  for y, bits in mask {
    if bits == 0 { continue }
    edit row = @cells[y * patch_side..(y + 1) * patch_side]
    for x in 0..patch_side {
      row[x] = if ((bits >> x) & 1) == 1 { tile } else { row[x] }
    }
  }
}

pub fn Patch.cells_holding(self, tile: Tile) -> Mask {
  var mask = no_cells
  for y in 0..patch_side {
    for x, cell in @row(y) { mask[y] |= u32(cell == tile) << x }
  }

  mask
}

pub fn Patch.has_paint_under(self, mask: Mask) -> Bool {
  for y, blanks in @cells_holding(blank) {
    if (mask[y] & ~blanks) != 0 { return true }
  }

  false
}

// The smallest rectangle around the cells that differ, if the top left cell is at `corner`.
pub fn Patch.differences(self, other: Patch, corner: Point) -> Area? {
  var bounds: Area? = none
  for y in 0..patch_side {
    (ours, theirs) = (@row(y), other.row(y))
    if ours == theirs { continue }

    var left = 0, right = patch_side - 1
    while ours[left] == theirs[left] { left += 1 }
    while ours[right] == theirs[right] { right -= 1 }
    columns = Span.between(corner.x + left, corner.x + right)
    bounds = Area { columns, rows: Span.between(corner.y + y, corner.y + y) }.join(bounds)
  }

  bounds
}

pub spec fn Patch.has_no_paint(self) -> Bool {
  every tile in @cells { tile == ' ' }
}

pub spec fn Patch.is_packed_as(self, packed: [u8]) -> Bool {
  tiles.is_well_formed(packed) and tiles.expanded(packed) == @cells
}

pub fn Patch.pack(self) -> List<u8> {
  claim @is_packed_as(result)

  tiles.pack(@cells)
}

pub fn Patch.unpack(packed: [u8]) -> Patch? {
  claim every patch: Patch { patch.is_packed_as(packed) == (result == patch) }

  cells = try tiles.unpack(packed)
  if cells.size == cell_count { Patch { cells } } else { none }
}

// A patch reads back from its bytes with every cell as it was.
pub proof fn a_patch_reads_back(patch: Patch) { claim Patch.unpack(patch.pack()) == patch }
