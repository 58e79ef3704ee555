// A coat of paint: one tile, and the cells that get it. It takes a bit for each cell of the patches
// that it touches, so a stroke can be laid out whole and then saved one region at a time.
import ./grid { Area, PatchId, Point, RegionId, Slot, offset, patch_side }
import ./patch { Mask, no_cells }
import ./tiles { Tile }

pub type Coat { pub readonly tile: Tile, pub readonly masks: Map<RegionId, Map<Slot, Mask>> }

pub fn Coat.new(tile: Tile) -> Coat { Coat { tile, masks: Map() } }

pub fn Coat.mask(self, id: PatchId) -> Mask {
  @masks.get(id.region())?.get(id.slot()) else no_cells
}

fn Coat.mask_to_edit(edit self, id: PatchId) -> edit Mask {
  @masks.get_or_insert(id.region(), Map()).get_or_insert(id.slot(), no_cells)
}

pub fn Coat.add_cells(edit self, id: PatchId, cells: Mask) {
  edit mask = @mask_to_edit(id)
  for y, bits in cells { mask[y] |= bits }
}

pub fn Coat.add_area(edit self, area: Area) {
  (columns, rows) = (area.columns.patches(), area.rows.patches())
  for y in rows.first..=rows.last {
    (top, bottom) = area.rows.offsets_in(y)
    for x in columns.first..=columns.last {
      (left, right) = area.columns.offsets_in(x)
      bits = (u32.max_value() <<% left) & (u32.max_value() >> (patch_side - 1 - right))
      edit mask = @mask_to_edit(PatchId { x, y })
      for row in top..=bottom { mask[row] |= bits }
    }
  }
}

// Adds the cell nearest to the straight line at each step along its longer axis. A tie goes to the
// larger coordinate, so the line has the same cells whichever end it's drawn from.
pub fn Coat.add_line(edit self, from: Point, to: Point) {
  (across, down) = (i128(to.x) - from.x, i128(to.y) - from.y)
  steps = max(across.abs(), down.abs())
  var at = from, x_error = steps, y_error = steps
  loop {
    @mask_to_edit(at.patch())[offset(at.y)] |= u32(1) << offset(at.x)
    if at == to { break }
    at.x += advance(edit x_error, across, steps)
    at.y += advance(edit y_error, down, steps)
  }
}

// Takes one of the `steps` that cover `distance`, and returns how many cells that moves. `error`
// is how far into its cell the true line is, where a whole cell is `2 * steps`.
fn advance(edit error: i128, distance: i128, steps: i128) -> Int {
  error += 2 * distance
  moved = if error < 0 { -1 } else if error >= 2 * steps { 1 } else { 0 }
  error -= 2 * steps * moved
  moved
}
