// A coat of paint: one tile, and the cells that get it. It takes a bit for each cell of the patches
// that it touches, so a stroke can be laid out whole and then saved one region at a time.
import ./grid { Area, PatchId, Point, RegionId, Slot, offset, patch_side }
import ./patch { Mask, no_cells }
import ./tiles { Tile, blank }

pub type Coat { pub readonly tile: Tile, pub readonly masks: Map<RegionId, Map<Slot, Mask>> }
  // Only an eraser ever grows past 4,096 regions, even while it's being laid out.
  claim @tile == blank or @masks.size <= 4096

pub fn Coat.new(tile: Tile) -> Coat { Coat { tile, masks: Map() } }

pub fn Coat.mask(self, id: PatchId) -> Mask {
  @masks.get(id.region())?.get(id.slot()) else no_cells
}

fn Coat.mask_to_edit(edit self, id: PatchId) -> edit Mask {
  @masks.get_or_insert(id.region(), Map()).get_or_insert(id.slot(), no_cells)
}

pub fn Coat.add_cells(edit self, id: PatchId, cells: Mask) {
  edit mask = @mask_to_edit(id)
  for y, bits in cells { mask[y] |= bits }
}

pub fn Coat.add_area(edit self, area: Area) {
  (columns, rows) = (area.columns.patches(), area.rows.patches())
  for y in rows.first..=rows.last {
    (top, bottom) = area.rows.offsets_in(y)
    for x in columns.first..=columns.last {
      (left, right) = area.columns.offsets_in(x)
      bits = (u32.max_value() <<% left) & (u32.max_value() >> (patch_side - 1 - right))
      edit mask = @mask_to_edit(PatchId { x, y })
      for row in top..=bottom { mask[row] |= bits }
    }
  }
}

// Adds the cell nearest to the straight line at each step along its longer axis. A tie goes to the
// larger coordinate, so the line has the same cells whichever end it's drawn from. It skips the
// steps that aren't level with any of `parts`, which have to lie between the two ends.
pub fn Coat.add_line(edit self, from: Point, to: Point, parts: [Area]) {
  (across, down) = (i128(to.x) - from.x, i128(to.y) - from.y)
  is_wide = across.abs() >= down.abs()
  for span in Set.of(parts.map(part => if is_wide { part.columns } else { part.rows })) {
    for at in span.first..=span.last {
      cell = if is_wide {
        Point { x: at, y: nearest(from.y, down, i128(at) - from.x, across) }
      } else {
        Point { x: nearest(from.x, across, i128(at) - from.y, down), y: at }
      }

      @mask_to_edit(cell.patch())[offset(cell.y)] |= u32(1) << offset(cell.x)
    }
  }
}

// Rounds `start + distance * done / whole` to the nearest Int, and a tie to the larger one.
fn nearest(start: Int, distance: i128, done: i128, whole: i128) -> Int {
  if done == 0 { return start }
  halves = (2 * distance).mul_div(done, whole, :floor) else panic("`done` is a part of `whole`")
  Int(start + (halves + 1).floor_div(2))
}
