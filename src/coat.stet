// A coat of paint: one tile, and the cells that get it. It takes a bit for each cell of the patches
// that it touches, so a stroke can be laid out whole and then saved one region at a time.
import ./footprint { TooLarge, max_regions }
import ./grid { Area, PatchId, RegionId, Slot, offset, patch_side }
import ./patch { Mask, no_cells }
import ./segment { Segment }
import ./tiles { Tile, blank }

pub type Coat { pub readonly tile: Tile, pub readonly masks: Map<RegionId, Map<Slot, Mask>> }
  // Only an eraser ever grows past 4,096 regions, even while it's being laid out.
  claim @tile == blank or @masks.size <= 4096

pub fn Coat.new(tile: Tile) -> Coat { Coat { tile, masks: Map() } }

pub fn Coat.mask(self, id: PatchId) -> Mask {
  @masks.get(id.region())?.get(id.slot()) else no_cells
}

fn Coat.mask_to_edit(edit self, id: PatchId) -> edit Mask fails TooLarge {
  if @masks.size == max_regions and @tile != blank and not @masks.has(id.region()) {
    fail TooLarge {}
  }

  @masks.get_or_insert(id.region(), Map()).get_or_insert(id.slot(), no_cells)
}

pub fn Coat.add_cells(edit self, id: PatchId, cells: Mask) {
  edit mask = @mask_to_edit(id)
  for y, bits in cells { mask[y] |= bits }
}

pub fn Coat.add_area(edit self, area: Area) {
  (columns, rows) = (area.columns.patches(), area.rows.patches())
  for y in rows.first..=rows.last {
    (top, bottom) = area.rows.offsets_in(y)
    for x in columns.first..=columns.last {
      (left, right) = area.columns.offsets_in(x)
      bits = (u32.max_value() <<% left) & (u32.max_value() >> (patch_side - 1 - right))
      edit mask = @mask_to_edit(PatchId { x, y })
      for row in top..=bottom { mask[row] |= bits }
    }
  }
}

// It skips the steps that aren't level with any of `parts`, which have to lie between the two ends.
pub fn Coat.add_segment(edit self, segment: Segment, parts: [Area]) {
  for span in Set.of(parts.map(part => segment.steps_in(part))) {
    for at in span.first..=span.last {
      cell = segment.cell(at)
      @mask_to_edit(cell.patch())[offset(cell.y)] |= u32(1) << offset(cell.x)
    }
  }
}
